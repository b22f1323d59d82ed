// Fits very bright pictures to a television's peak brightness and power budget, keeping colors
// steady and the picture from pumping.
//
// Make one `Mapper` for each stream of video, and give its `fit` each frame in order. If you
// have frames before they're due, give them to `preview` first.

pub module

import ./core/blips { Phase, Role }
import ./core/choosing { Outline }
import ./core/curve
import ./core/cuts { Clues }
import ./core/likeness { History }
import ./core/mapping
import ./core/pacing { Pacer }
import ./core/panel
import ./core/picture
import ./core/planning { Plan }
import ./core/previews { Preview }
import ./core/rules
import ./core/survey { Survey }

pub type Demand = pacing.Demand

pub type PanelLight = curve.PanelLight

// Light is linear, and counted in thousandths of a nit.
pub const nit = picture.nit

pub type Pixel = picture.Pixel
pub type Frame = picture.Frame
pub type InvalidFrame = picture.InvalidFrame
pub type Panel = panel.Panel
pub type PeakNits = panel.PeakNits
pub type Costs = panel.Costs
pub type MilliwattsPerNit = panel.MilliwattsPerNit
pub type FramesPerSecond = pacing.FramesPerSecond
pub type CapNits = pacing.CapNits
pub type Curve = curve.Curve
pub type Change = pacing.Change
pub type TooManyPreviews = previews.TooManyPreviews

// Whether a frame starts a new scene. If the film's metadata doesn't say, the mapper guesses.
pub type Scene = previews.Scene

// What was done to a frame.
pub data Settings {
  // `curve.map` gives exactly what came out for each pixel that went in.
  curve: Curve,
  change: Change,
  // The highest level that went in.
  brightest_input: u32,
  // The modeled power of what came out, rounded up.
  milliwatts: Int,
}

pub type Mapper {
  pacer: Pacer,
  history: History,
  waiting: Deque<Preview> = Deque(),
  blip_phase: Phase = :clear,
}
  claim @history.frames_remembered == @pacer.frames_per_second
  claim @waiting.size <= 10 * @pacer.frames_per_second
  claim @blip_phase.frames_to_follower() <= @waiting.size

// Round the frame rate to a whole number, such as 24 for 23.976.
pub fn Mapper.new(panel: Panel, frames_per_second: FramesPerSecond) -> Mapper {
  claim result.panel() == panel and result.frames_per_second() == frames_per_second
  claim result.last_curve() is none and result.last_second() == [] and result.signatures() == []
  claim result.previews() == [] and result.cap() is none and result.frames_since_return() is none

  Mapper { pacer: Pacer.new(panel, frames_per_second), history: History.new(frames_per_second) }
}

pub fn Mapper.panel(self) -> Panel { @pacer.panel }

pub spec fn Mapper.frames_per_second(self) -> Int { @pacer.frames_per_second }

pub spec fn Mapper.last_curve(self) -> Curve? { @pacer.previous }

// What each of the scene's latest frames asked of the curve, oldest first.
pub spec fn Mapper.last_second(self) -> [pacing.Demand] { @pacer.recent.items() }

// How the light was spread in the latest frames, whatever their scenes, newest first.
pub spec fn Mapper.signatures(self) -> [likeness.Signature] { @history.recent.items() }

// From the latest return to the latest frame that was fitted, if that's no more than a second.
pub spec fn Mapper.frames_since_return(self) -> Size? { @history.frames_since_return }

// The previews that are waiting, oldest first.
internal spec fn Mapper.previews(self) -> [Preview] { @waiting.items() }

// Whether the latest frame that was fitted is in a blip. Its follower is then still waiting.
pub spec fn Mapper.is_in_blip(self) -> Bool { @blip_phase is :in_blip(_, _) }

pub fn Mapper.previews_waiting(self) -> Size { @waiting.size }

// Tells the mapper of the next frame that it hasn't seen, which is to be fitted after those that
// are waiting. It fails, and changes nothing, if ten seconds of previews are waiting.
pub fn Mapper.preview(edit self, frame: Frame, scene: Scene = :unknown) fails TooManyPreviews {
  claim fails == ((old self).previews().size == 10 * @frames_per_second())
  claim if fails { identical(self, old self) }
  claim @has_the_same_past(old self)
    and @blip_phase == old @blip_phase
    and @cap() == (old self).cap()
  claim if succeeds {
    @previews().last() is some(latest)
      and @previews() == (old self).previews() + [latest]
      and latest.scene == scene
      and latest.signature == likeness.signature_of(frame)
      and latest.outline.is_of(@panel(), frame.pixels())
  }

  if @waiting.size >= previews.max_seconds * Int(@pacer.frames_per_second) {
    fail TooManyPreviews {}
  }

  is_likely_costly = @waiting.last()?.outline.is_costly() else @pacer.was_over_budget()
  outline = Frozen.of(Outline.of(frame, @panel(), is_likely_costly))
  signature = @history.sample(frame)
  is_like_previous =
    @waiting.last() is some(last) and not likeness.are_unlike(last.signature, signature)
  @waiting.push_back(Preview { scene, signature, is_like_previous, outline })
}

// Call this if the frames that were previewed aren't coming after all, as after a seek.
pub fn Mapper.discard_previews(edit self) {
  claim @previews() == [] and @has_the_same_past(old self) and @cap() == (old self).cap()

  @waiting.clear()
  @blip_phase = @blip_phase.given_up()
}

// The cap, just as it was set.
pub fn Mapper.cap(self) -> CapNits? { @pacer.cap }

// Limits the ceiling, as for a night setting. A cap below the panel's lowest possible ceiling
// counts as that ceiling. In the middle of a scene the ceiling eases to a new cap, so that the
// picture doesn't jump.
pub fn Mapper.set_cap(edit self, nits: CapNits) {
  claim @cap() == nits and @differs_only_in_its_cap(old self)

  @pacer.cap = nits
}

// The ceiling recovers at its usual speed, or at the next cut.
pub fn Mapper.lift_cap(edit self) {
  claim @cap() is none and @differs_only_in_its_cap(old self)

  @pacer.cap = none
}

spec fn Mapper.differs_only_in_its_cap(self, other: Mapper) -> Bool {
  @has_the_same_past(other) and @previews() == other.previews() and @blip_phase == other.blip_phase
}

// Whether the two remember the same of the frames that have been fitted.
pub spec fn Mapper.has_the_same_past(self, other: Mapper) -> Bool {
  identical(@pacer.without_cap(), other.pacer.without_cap())
    and @signatures() == other.signatures()
    and @frames_since_return() == other.frames_since_return()
}

// Replaces the frame's light with what the panel should show. It uses up the oldest preview, if one
// is waiting, and goes by that one's mark unless `scene` says new or same.
pub fn Mapper.fit(edit self, edit frame: Frame, scene: Scene = :unknown) -> Settings {
  spec input = (old frame).pixels()
  spec fits = rules.keeps_the_peak((old self).panel(), input)
    and rules.keeps_the_budget((old self).panel(), input)
  spec latest = Demand {
    brightest: result.brightest_input,
    affordable_ceiling: choosing.plain_ceiling(result.curve, (old self).panel(), input),
  }

  spec cap = rules.highest_level_under((old self).panel(), (old self).cap())
  spec mark = if scene is :unknown and (old self).previews().first() is some(own) {
    own.scene
  } else {
    scene
  }

  claim @previews() == (old self).previews()[min(1, (old self).previews().size)..]
  claim @panel() == (old self).panel() and @frames_per_second() == (old self).frames_per_second()
  claim @last_curve() == result.curve and @cap() == (old self).cap()
  claim never panics except [over_budget]
  claim terminates
  claim result.curve.peak == @panel().peak_nits * 1000
  claim result.curve.dark_limit == @panel().full_screen_white() / 4
  claim result.brightest_input == picture.highest_level(input)

  // The curve keeps the frame within the budget, and what comes out is measured too.
  claim @panel().affords(choosing.load_under(result.curve, @panel().costs, input), input.size)
  claim rules.keeps_the_budget(@panel(), frame.pixels())
  claim panel.is_power_of(result.milliwatts, @panel().costs.total_load(frame.pixels()), input.size)

  // That the floats are exact for every curve and pixel is the one thing that's left to tests.
  claim if floats_are_exact(result.curve, input) {
    rules.is_plain_answer(result.curve, input, frame.pixels())
      and rules.keeps_the_peak(@panel(), frame.pixels())
      and rules.keeps_the_ceiling(result.curve.ceiling, frame.pixels())
      and rules.keeps_grays_in_order(input, frame.pixels())
      and rules.keeps_dark_tones(@panel(), input, frame.pixels())
      and rules.keeps_colors(input, frame.pixels())
  }

  // A film that starts under a cap stays under it. A ceiling can only be above a cap that came
  // later, while it's easing down as fast as it may.
  claim if ((old self).last_curve()?.ceiling else 0) <= cap { result.curve.ceiling <= cap }
  claim result.curve.ceiling <= cap
    or (result.change is :eased
      and (old self).last_curve() is some(before)
      and result.curve.ceiling == pacing.fastest_fall(before.ceiling, @pacer.frames_per_second))

  // Whatever is done with the cap, only the budget forces a drop.
  claim if result.change is :forced {
    (old self).last_curve() is some(before)
      and latest.affordable_ceiling < pacing.fastest_fall(before.ceiling, @pacer.frames_per_second)
  }

  // At a cut, a picture that the panel can show as it is gets a curve that leaves it alone, if its
  // scene's waiting frames fit too, and no cap dims it.
  claim if result.change is :cut and fits and @plan().fits(@panel()) and cap == @panel().peak() {
    result.brightest_input <= result.curve.unchanged_up_to()
  }

  // A ceiling jumps only as far as it has to, since any higher one would be above the cap, or spend
  // the whole budget, in this frame or, at a cut, in one that's waiting.
  claim if result.change is :cut | :forced {
    choosing.is_affordable_ceiling(result.curve.ceiling, result.curve, @panel(), input)
      or (result.curve.ceiling == cap and cap < @panel().peak())
      or (result.change is :cut and @plan().needs(@panel(), result.curve))
  }

  // Unless the caller says, a cut is a frame that's unlike every one in the last second, apart from
  // a blip's frames, what may be a strobe's next flash, and a step in a fade-out that leaves
  // something above the dark tones.
  claim (result.change is :cut)
    == ((old self).last_curve() is none
      or mark is :new
      or (mark is :unknown
        and not @is_in_blip()
        and likeness.is_unlike_all(old frame, (old self).signatures())
        and not @may_be_another_flash()
        and not (@could_be_fading_out() and result.brightest_input > result.curve.dark_limit)))
  claim @signatures() == ([likeness.signature_of(old frame)] + (old self).signatures()).first_items(
    @frames_per_second()
  )
  claim @frames_since_return()
    == if likeness.is_return(old frame, (old self).signatures()) {
      0
    } else if (old self).frames_since_return() is some(frames) and frames < @frames_per_second() {
      frames + 1
    } else {
      none
    }

  // So without previews, no cut is guessed for a second after a return, whatever a strobe's flashes
  // are like. At one frame a second there are no returns.
  claim if (old self).previews() == []
      and @frames_since_return() is not none
      and @frames_per_second() > 1 {
    (result.change is :cut) == (mark is :new or (old self).last_curve() is none)
  }

  // Unless it belongs to an earlier blip or follows one, a frame starts a blip just when the
  // previews show that it does.
  claim if not (old self).is_in_blip() {
    @is_in_blip()
      == (mark is not :new
        and (old self).signatures().first() is some(before)
        and likeness.are_unlike(before, likeness.signature_of(old frame))
        and any follower in 0..@previews().size {
          blips.is_blip(before, @previews(), 0, follower, @frames_per_second())
        })
  }

  // Without previews, nothing is planned or held.
  claim if (old self).previews() == [] {
    @plan().frames.is_empty() and not @plan().has_previews and @role() is :ordinary
  }

  // The picture doesn't pump, and a restore goes no higher than the ceiling from before its blip.
  claim if result.change is not :cut {
    (old self).last_curve() is some(before)
      and pacing.moves_slowly(before, result.curve, result.change, @frames_per_second())
  }

  claim if result.change is :restored {
    @role() is :after_lone_blip and result.curve.ceiling <= (old self).pacer.held.before_blip
  }

  // Nor does it go above a cap that any of its blip was fitted under.
  claim if @role() is :in_lone_blip and result.change is not :cut {
    @pacer.held.within_caps <= min((old self).pacer.held.within_caps, cap)
  }

  claim if result.change is :restored { result.curve.ceiling <= (old self).pacer.held.within_caps }

  // However a blip's light comes and goes, the ceiling never jumps up within it.
  claim if @is_in_blip() and (old self).last_curve() is some(before) {
    result.curve.ceiling <= pacing.fastest_rise(before.ceiling, @pacer.frames_per_second)
  }

  // The curve keeps up with the scene's last second and its waiting frames, and so recovers from
  // anything before them. But it's held through a lone blip, as far as the budget and the cap let
  // it.
  claim choosing.is_affordable_ceiling(latest.affordable_ceiling, result.curve, @panel(), input)
  claim (old self).pacer.allows(@role(), latest, @plan(), result.curve, result.change)
    or (result.change is :eased | :forced
      and (old self).lets_the_knee_wait(latest, @plan(), result.curve, input))
  claim @pacer.remembers((old self).pacer, @role(), latest, result.curve, result.change)

  previewed = @waiting.pop_front()?.scene else :unknown
  told = if scene is :unknown { previewed } else { scene }

  // The history sees every frame, so that it can take over if the caller stops saying.
  is_unfamiliar = @history.observe(frame)
  prove not @history.recent.is_empty()
  @blip_phase = @blip_phase.next(@history.recent, @waiting, @pacer.frames_per_second, length => {
    Plan.new(@waiting, @history, length, @pacer.panel, @pacer.frames_per_second).next_blip
  })

  is_cut = told is :new or (told is :unknown and @seems_a_cut(frame, is_unfamiliar))
  if is_cut { @blip_phase = :clear }

  role = if is_cut { Role.cut } else { @role() }
  plan = @plan()
  survey = @pacer.survey(frame, role, plan)
  spec wanted_knee = @pacer.next_knee(survey.brightest, role, plan)
  (chosen, change) = @pacer.next(survey, role, plan)
  spec wanted = Curve { ..chosen, knee: wanted_knee }
  prove identical(@plan(), plan)
  prove change is :cut or @role() == role
  proof {
    choosing.a_lower_knee_needs_no_more_detail(@panel(), chosen.knee, wanted.knee, survey)
    choosing.a_survey_gives_the_right_ceiling(@panel(), chosen, survey, input)
    choosing.a_survey_gives_the_right_ceiling(@panel(), wanted, survey, input)
  }

  proof if change is :cut and fits and plan.fits(@panel()) {
    // Nothing but a cap can then keep the ceiling from the peak.
    choosing.a_frame_that_fits_affords_the_peak(@panel(), chosen, input)
    prove plan.ceiling(@panel(), chosen.knee) == @panel().peak()
    prove chosen.ceiling == cap
  }

  load = mapping.map_frame(chosen, @panel().costs, survey, edit frame)

  proof if floats_are_exact(chosen, input) {
    rules.the_plain_answer_keeps_the_rules(@panel(), chosen, input, frame.pixels())
  }

  milliwatts = panel.milliwatts(load, frame.pixel_count())
  proof panel.rounding_keeps_the_budget(@panel(), milliwatts, load, input.size)
  if milliwatts > @panel().budget_milliwatts {
    over_budget(proof_only(floats_are_exact(chosen, input)))
  }

  Settings { curve: chosen, change, brightest_input: survey.brightest, milliwatts }
}

spec fn Mapper.lets_the_knee_wait(
  self,
  latest: Demand,
  plan: Plan,
  curve: Curve,
  input: [Pixel],
) -> Bool {
  knee = @pacer.next_knee(latest.brightest, :ordinary, plan)
  affordable = choosing.plain_ceiling(Curve { ..curve, knee }, @panel(), input)
  @pacer.lets_the_knee_wait(latest, plan, curve, knee, affordable)
}

// The latest frame's role, unless it's a cut.
fn Mapper.role(self) -> Role { @blip_phase.role() }

// The waiting frames that the latest frame's curve is meant to suit.
fn Mapper.plan(self) -> Plan {
  Plan.new(@waiting, @history, @blip_phase.frames_to_follower(), @panel(), @pacer.frames_per_second)
}

// The guess for the latest frame.
fn Mapper.seems_a_cut(self, frame: Frame, is_unfamiliar: Bool) -> Bool {
  clues = Clues {
    recent: @history.recent,
    is_unfamiliar,
    is_in_blip: @blip_phase is :in_blip(_, _),
    is_within_a_second_of_a_return: @history.frames_since_return is not none,
    waiting: @waiting,
    next: 0,
  }

  panel = @panel()
  clues.suggest_a_cut(panel, @pacer.frames_per_second, () => {
    Survey.of(frame, panel.costs, panel.peak()).brightest
  })
}

spec fn Mapper.may_be_another_flash(self) -> Bool {
  @frames_since_return() is not none
    and @signatures().get(1) is some(before)
    and blips.may_yet_be_a_blip(before, @previews(), @frames_per_second())
}

spec fn Mapper.could_be_fading_out(self) -> Bool {
  cuts.could_be_fading_out(@history.recent, @pacer.frames_per_second)
}

// Whether the vector code's arithmetic gives the plain answer for each of these pixels.
pub spec fn floats_are_exact(curve: Curve, pixels: [Pixel]) -> Bool {
  every pixel in pixels { mapping.is_exact(curve, pixel) }
}

// Its caller has to prove that only an inexact float could lead here.
fn over_budget(floats_were_exact: ProofOnly<Bool>) -> never {
  proved require not floats_were_exact

  panic("a mapped frame is over the power budget")
}
