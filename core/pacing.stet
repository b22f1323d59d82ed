// Moves the curve from frame to frame, slowly enough that the picture doesn't pump.

import ./blips { HeldCeiling, Role }
import ./choosing {
  affordable_ceiling, curve_with, dark_limit, ideal_knee, is_detailed_enough, lowest_ceiling,
  lowest_knee,
}
import ./curve { Curve, PanelLight }
import ./panel { Panel, max_peak_nits }
import ./picture { Frame, nit }
import ./planning { Plan }
import ./rules
import ./survey { Survey }

const percent_per_second = 25

pub type FramesPerSecond = u16 where it > 0

pub type CapNits = Int where 1 <= it <= max_peak_nits

// How a frame's curve follows from the one before.
pub type Change =
  // It was chosen afresh, for the first frame or a new scene.
  | cut
  // It moved slowly, or not at all.
  | eased
  // Its ceiling had to drop faster than that, to keep within the budget.
  | forced
  // Its ceiling rose faster than that, toward the one from before a lone blip that just ended.
  | restored

// What one frame asked of the curve.
pub data Demand { brightest: u32, affordable_ceiling: PanelLight }

// A frame's curve, and what the pacer has to remember of the frame.
data Choice { curve: Curve, change: Change, demand: Demand }

// A knee that a frame could have, and the highest ceiling that it could then afford.
data KneeOption { knee: PanelLight, affordable_ceiling: PanelLight }

pub type Pacer {
  pub readonly panel: Panel,
  pub readonly frames_per_second: FramesPerSecond,
  // It's kept as it was set, and out of `recent`, so that it leaves no wait once it's lifted.
  pub cap: CapNits? = none,
  pub readonly previous: Curve? = none,
  pub readonly held: HeldCeiling = HeldCeiling.new(0),
  // The scene's last second. The curve heads for what would suit all of those frames, so that it
  // holds still through a flicker or a strobe.
  pub readonly recent: Deque<Demand> = Deque(),
}
  claim @recent.size <= @frames_per_second and @recent.is_empty() == (@previous is none)
  claim if @previous is some(curve) {
    curve.peak == @panel.peak()
      and curve.dark_limit == dark_limit(@panel)
      and curve.knee >= lowest_knee(@panel)
      and curve.ceiling <= @held.within_budget <= @held.before_blip
  }
  claim every demand in @recent { demand.affordable_ceiling >= 2 * dark_limit(@panel) }

pub fn Pacer.new(panel: Panel, frames_per_second: FramesPerSecond) -> Pacer {
  Pacer { panel, frames_per_second }
}

pub spec fn Pacer.without_cap(self) -> Pacer { Pacer { ..self, cap: none } }

// The cap as a ceiling that the panel can have, or the peak if there's none.
pub fn Pacer.highest_ceiling(self) -> PanelLight {
  claim result == rules.highest_level_under(@panel, @cap)

  nits = @cap else return @panel.peak()
  (nits * nit).clamp(lowest_ceiling(@panel), @panel.peak())
}

// Surveys a frame in just enough detail for `next`. A frame that's within the budget needs only its
// highlights sorted into bins, and most frames are like the one before.
pub fn Pacer.survey(self, frame: Frame, role: Role, plan: Plan) -> Survey {
  claim result.is_of(@panel.costs, frame.pixels()) and result.is_in_range()
  claim result.floor <= lowest_knee(@panel)
  claim choosing.has_enough_detail(@panel, @next_knee(result.brightest, role, plan), result)

  if not @was_over_budget() {
    quick = Survey.of(frame, @panel.costs, lowest_knee(@panel))
    if is_detailed_enough(@panel, @next_knee(quick.brightest, role, plan), quick) { return quick }
  }

  Survey.of(frame, @panel.costs, dark_limit(@panel))
}

pub fn Pacer.was_over_budget(self) -> Bool {
  @recent.last() is some(demand) and demand.affordable_ceiling < @panel.peak()
}

// Chooses the next frame's curve, and adds the frame to the scene's last second.
pub fn Pacer.next(edit self, survey: Survey, role: Role, plan: Plan = Plan {}) -> (Curve, Change) {
  proved require survey.is_in_range()

  Choice { curve, change, demand } = @choose(survey, role, plan)
  @remember(role, demand, curve, change)
  (curve, change)
}

fn Pacer.choose(self, survey: Survey, role: Role, plan: Plan) -> Choice {
  spec wanted_knee = @next_knee(survey.brightest, role, plan)
  proved require survey.is_in_range()
  claim lowest_knee(@panel) <= result.curve.knee <= wanted_knee
  claim result.curve.peak == @panel.peak() and result.curve.dark_limit == dark_limit(@panel)
  claim result.demand.brightest == survey.brightest
    and result.demand.affordable_ceiling
      == choosing.surveyed_ceiling(@panel, result.curve.knee, survey)
  claim (result.change is :cut) == (role is :cut or @previous is none)
  claim if role is not :cut and @previous is some(before) {
    moves_slowly(before, result.curve, result.change, @frames_per_second)
      and (result.change is :forced)
        == (result.demand.affordable_ceiling < fastest_fall(before.ceiling, @frames_per_second))
  }

  claim result.curve.ceiling <= @highest_ceiling()
    or (result.change is :eased
      and @previous is some(before)
      and result.curve.ceiling == fastest_fall(before.ceiling, @frames_per_second))

  claim if result.curve.knee == wanted_knee {
    @allows(role, result.demand, plan, result.curve, result.change)
  } by {
    cases role
  }

  claim if result.curve.knee != wanted_knee {
    affordable = choosing.surveyed_ceiling(@panel, wanted_knee, survey)
    result.change is :eased | :forced
      and @lets_the_knee_wait(result.demand, plan, result.curve, wanted_knee, affordable)
  }

  wanted = KneeOption.of(@panel, @next_knee(survey.brightest, role, plan), survey)
  planned_ceiling = plan.ceiling(@panel, wanted.knee)
  KneeOption { knee, affordable_ceiling: frame_limit } = if role is :ordinary {
    @wait_for_ceiling(wanted, planned_ceiling, survey, plan)
  } else {
    wanted
  }

  (ceiling, change) = if role.is_held() and @previous is some(before) {
    @ceiling_when_held(role, before.ceiling, frame_limit)
  } else {
    // If the knee is waiting, the ceiling still heads for what the wanted one needs.
    scene_limit = min(frame_limit, min(wanted.affordable_ceiling, planned_ceiling))
    @next_ceiling(frame_limit, scene_limit, role is :cut)
  }

  demand = Demand { brightest: survey.brightest, affordable_ceiling: frame_limit }
  Choice { curve: curve_with(@panel, knee, ceiling), change, demand }
}

fn Pacer.remember(edit self, role: Role, demand: Demand, curve: Curve, change: Change) {
  proved require curve.peak == @panel.peak(), curve.dark_limit == dark_limit(@panel)
  proved require curve.knee >= lowest_knee(@panel), curve.ceiling <= demand.affordable_ceiling
  proved require if role is :in_lone_blip and change is not :cut {
    curve.ceiling <= @held.within_budget <= @held.before_blip
  }

  claim @panel == old @panel and @frames_per_second == old @frames_per_second and @cap == old @cap
  claim @previous == curve and @remembers(old self, role, demand, curve, change)

  var counted = demand
  if role is :in_lone_blip and change is not :cut {
    @held = @held.lowered(demand.affordable_ceiling, @highest_ceiling())

    // It asks for nothing, but takes its turn, so that no other frame counts for over a second.
    counted = Demand { brightest: 0, affordable_ceiling: @panel.peak() }
  } else {
    @held = HeldCeiling.new(curve.ceiling)
  }

  @previous = curve
  if change is :cut { @recent.clear() }
  @recent.push_back(counted)
  if @recent.size > @frames_per_second { _ = @recent.pop_front() }
}

fn KneeOption.of(panel: Panel, knee: PanelLight, survey: Survey) -> KneeOption {
  proved require survey.is_in_range()

  KneeOption { knee, affordable_ceiling: affordable_ceiling(panel, knee, survey) }
}

// A higher knee draws more power, so it may need a lower ceiling. The ceiling keeps up with that
// easily, unless its steps are so small that rounding matters. Then the knee has to wait for it, or
// a drop could be forced in a scene that was previewed.
fn Pacer.wait_for_ceiling(
  self,
  wanted: KneeOption,
  planned_ceiling: PanelLight,
  survey: Survey,
  plan: Plan,
) -> KneeOption {
  proved require survey.is_in_range()

  before = @previous else return wanted
  if not plan.has_previews or wanted.knee <= before.knee { return wanted }

  unmoved = KneeOption.of(@panel, before.knee, survey)
  lowest = step_toward(0, before.ceiling, @frames_per_second)
  outruns_this_frame =
    wanted.affordable_ceiling < lowest and before.ceiling <= unmoved.affordable_ceiling
  outruns_plan = planned_ceiling < lowest and before.ceiling <= plan.ceiling(@panel, before.knee)
  if outruns_this_frame or outruns_plan { unmoved } else { wanted }
}

pub fn Pacer.next_knee(self, brightest: u32, role: Role, plan: Plan) -> PanelLight {
  spec earlier = if role is :cut { 0 } else { brightest_of(@recent.items()) }
  claim lowest_knee(@panel) <= result <= @panel.peak()
  claim if role is not :cut and @previous is some(before) {
    is_slow(before.knee, result, @frames_per_second)
  }

  claim if role.is_held() and @previous is some(before) {
    result == before.knee
  } else {
    heads_for(
      ideal_knee(@panel, max(earlier, max(brightest, plan.brightest()))),
      if role is :cut { none } else { @previous?.knee },
      result,
      @frames_per_second,
    )
  }

  if role.is_held() and @previous is some(before) { return before.knee }

  coming = max(brightest, plan.brightest())
  if role is :cut { return ideal_knee(@panel, coming) }

  var recent_brightest = coming
  for done, demand in @recent {
    invariant recent_brightest == max(coming, brightest_of(@recent.items()[..done]))

    recent_brightest = max(recent_brightest, demand.brightest)
  }

  step_toward(ideal_knee(@panel, recent_brightest), @previous?.knee, @frames_per_second)
}

// `frame_limit` is the highest ceiling that this frame can afford, and only it can force a drop.
// `scene_limit` suits the planned frames too. The ceiling eases toward that, or toward the cap or a
// recent frame's demand if one is lower.
fn Pacer.next_ceiling(
  self,
  frame_limit: PanelLight,
  scene_limit: PanelLight,
  is_cut: Bool,
) -> (PanelLight, Change) {
  proved require scene_limit <= frame_limit
  claim (result.1 is :cut) == (is_cut or @previous is none)
  claim if not is_cut and @previous is some(before) {
    is_slow(before.ceiling, result.0, @frames_per_second) == (result.1 is :eased)
      and (result.1 is :eased or (result.1 is :forced and result.0 < before.ceiling))
      and (result.1 is :forced) == (frame_limit < fastest_fall(before.ceiling, @frames_per_second))
  }

  claim result.0 <= frame_limit
  claim if result.1 is :eased {
    heads_for(
      min(min(scene_limit, @highest_ceiling()), lowest_ceiling_of(@recent.items())),
      @previous?.ceiling,
      result.0,
      @frames_per_second,
    )
  } else {
    result.0 == min(@highest_ceiling(), if result.1 is :cut { scene_limit } else { frame_limit })
  }

  highest = @highest_ceiling()
  var target = min(scene_limit, highest)
  if is_cut or @previous is none { return (target, :cut) }

  for done, demand in @recent {
    invariant target == min(min(scene_limit, highest), lowest_ceiling_of(@recent.items()[..done]))

    target = min(target, demand.affordable_ceiling)
  }

  eased = step_toward(target, @previous?.ceiling, @frames_per_second)
  if eased > frame_limit { (min(frame_limit, highest), :forced) } else { (eased, :eased) }
}

// Heads for the ceiling from before a lone blip, as far as the budget and the cap allow. A drop for
// the budget lasts until the follower, so that a burst of flashes doesn't pump.
fn Pacer.ceiling_when_held(
  self,
  role: Role,
  before: PanelLight,
  frame_limit: PanelLight,
) -> (PanelLight, Change) {
  claim (result.1 is :forced) == (frame_limit < fastest_fall(before, @frames_per_second))

  held = if role is :in_lone_blip { @held.within_budget } else { @held.before_blip }
  target = min(held, min(frame_limit, @highest_ceiling()))
  eased = step_toward(target, before, @frames_per_second)
  restored = min(target, @held.within_caps)
  if role is :after_lone_blip and eased < restored { return (restored, :restored) }

  if eased > frame_limit { (target, :forced) } else { (eased, :eased) }
}

// One frame's move toward a target. The first frame of a scene goes straight there.
fn step_toward(
  target: PanelLight,
  previous: PanelLight?,
  frames_per_second: FramesPerSecond,
) -> PanelLight {
  claim if previous is some(before) { is_slow(before, result, frames_per_second) }
  claim heads_for(target, previous, result, frames_per_second)
  claim if previous is some(before) and target <= before {
    result == max(target, fastest_fall(before, frames_per_second))
  }

  claim if previous is some(before) and target >= before {
    result == min(target, fastest_rise(before, frames_per_second))
  }

  from = previous else return target
  step = max(from * percent_per_second / (100 * Int(frames_per_second)), 1)
  Int(target).clamp(from - step, from + step)
}

// Whether this is the right curve to follow the pacer's last one, for a frame with this demand.
pub spec fn Pacer.allows(
  self,
  role: Role,
  latest: Demand,
  plan: Plan,
  curve: Curve,
  change: Change,
) -> Bool {
  earlier = if change is :cut { [] } else { @recent.items() }
  if role.is_held() and change is not :cut {
    held = if role is :in_lone_blip { @held.within_budget } else { @held.before_blip }
    target = min(held, min(latest.affordable_ceiling, @highest_ceiling()))
    before = @previous else return false
    eased_up = fastest_rise(before.ceiling, @frames_per_second)
    reached =
      min(target, if role is :in_lone_blip { eased_up } else { max(eased_up, @held.within_caps) })

    // Only a new cap can put the target further down than an eased frame may go.
    curve.knee == before.knee
      and curve.ceiling <= latest.affordable_ceiling
      and curve.ceiling
        == if change is :eased {
          max(reached, fastest_fall(before.ceiling, @frames_per_second))
        } else {
          reached
        }
  } else {
    change is not :restored
      and follows(
        @panel,
        @highest_ceiling(),
        earlier + [latest],
        plan,
        @previous,
        curve,
        change,
        @frames_per_second,
      )
  }
}

// The one exception. The curve suited this frame, or the planned ones, but wouldn't if the knee
// rose as it should, however fast the ceiling eased down. So only the ceiling moves.
pub spec fn Pacer.lets_the_knee_wait(
  self,
  latest: Demand,
  plan: Plan,
  curve: Curve,
  higher_knee: PanelLight,
  affordable_with_it: Int,
) -> Bool {
  before = @previous else return false
  lowest = fastest_fall(before.ceiling, @frames_per_second)
  plan.has_previews
    and curve.knee == before.knee
    and before.knee < higher_knee <= @panel.peak()
    and curve.ceiling
      == if lowest <= latest.affordable_ceiling {
        lowest
      } else {
        min(latest.affordable_ceiling, @highest_ceiling())
      }
    and ((before.ceiling <= latest.affordable_ceiling and affordable_with_it < lowest)
      or (before.ceiling <= plan.ceiling(@panel, before.knee)
        and plan.ceiling(@panel, higher_knee) < lowest))
}

// Whether the pacer is what the earlier one became by fitting that frame.
pub spec fn Pacer.remembers(
  self,
  before: Pacer,
  role: Role,
  latest: Demand,
  curve: Curve,
  change: Change,
) -> Bool {
  earlier = if change is :cut { [] } else { before.recent.items() }
  counts = role is not :in_lone_blip or change is :cut
  counted = if counts { latest } else { Demand { brightest: 0, affordable_ceiling: @panel.peak() } }
  within_budget = min(before.held.within_budget, latest.affordable_ceiling)
  within_caps = min(before.held.within_caps, before.highest_ceiling())
  @recent.items() == (earlier + [counted]).last_items(@frames_per_second)
    and @held.before_blip == if counts { curve.ceiling } else { before.held.before_blip }
    and @held.within_budget == if counts { curve.ceiling } else { within_budget }
    and @held.within_caps == if counts { curve.ceiling } else { within_caps }
}

// Neither setting moves quickly, apart from a drop in the ceiling that's reported as `:forced`, or
// a rise that's reported as `:restored`.
pub spec fn moves_slowly(
  before: Curve,
  after: Curve,
  change: Change,
  frames_per_second: Int,
) -> Bool {
  is_slow(before.knee, after.knee, frames_per_second)
    and is_slow(before.ceiling, after.ceiling, frames_per_second) == (change is :eased)
    and (change is :eased
      or change == if after.ceiling < before.ceiling { :forced } else { :restored })
}

// At most a quarter of the value in a second's frames, or the smallest step that there is.
spec fn is_slow(before: Int, after: Int, frames_per_second: Int) -> Bool {
  distance = (after - before).abs()
  distance <= 1 or 4 * frames_per_second * distance <= before
}

// The lowest that a ceiling can ease to in one frame.
pub spec fn fastest_fall(before: Int, frames_per_second: FramesPerSecond) -> Int {
  before - max(before / (4 * frames_per_second), 1)
}

// The highest that a ceiling can ease to in one frame.
pub spec fn fastest_rise(before: Int, frames_per_second: FramesPerSecond) -> Int {
  before + max(before / (4 * frames_per_second), 1)
}

// The curve goes as fast as it may toward the best one that suits the cap, the planned frames and
// all of these, the last of which is being shown. A forced ceiling lands on the one that this frame
// can afford, or on the cap if that's lower.
pub spec fn follows(
  panel: Panel,
  cap: Int,
  demands: [Demand],
  plan: Plan,
  before: Curve?,
  after: Curve,
  change: Change,
  frames_per_second: Int,
) -> Bool {
  latest = demands.last() else return false
  knee = ideal_knee(panel, max(brightest_of(demands), plan.brightest()))
  from = if change is :cut { none } else { before }
  lowest_knee(panel) <= after.knee <= panel.peak()
    and after.ceiling <= latest.affordable_ceiling
    and heads_for(knee, from?.knee, after.knee, frames_per_second)
    and if change is :forced {
      after.ceiling == min(latest.affordable_ceiling, cap)
    } else {
      ceiling = min(cap, min(lowest_ceiling_of(demands), plan.ceiling(panel, after.knee)))
      heads_for(ceiling, from?.ceiling, after.ceiling, frames_per_second)
    }
}

// It reaches the target, or else takes the longest slow step toward it.
spec fn heads_for(target: Int, before: Int?, after: Int, frames_per_second: Int) -> Bool {
  from = before else return after == target
  after == target
    or (from < after < target and not is_slow(from, after + 1, frames_per_second))
    or (target < after < from and not is_slow(from, after - 1, frames_per_second))
}

spec fn brightest_of(demands: [Demand]) -> u32 {
  last = demands.last() else return 0
  max(brightest_of(demands[..demands.size - 1]), last.brightest)
}

spec fn lowest_ceiling_of(demands: [Demand]) -> Int {
  last = demands.last() else return Int.max_value()
  min(lowest_ceiling_of(demands[..demands.size - 1]), last.affordable_ceiling)
}
