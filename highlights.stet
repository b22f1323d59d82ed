// Fits very bright pictures to a television's peak brightness and power budget, keeping colors
// steady and the picture from pumping.
//
// Make one `Mapper` for each stream of video, and give its `fit` each frame in order. If you
// have frames before they're due, give them to `preview` first.

pub module

part core/promises, core/proofs/fitting

import ./core/blips { Phase, Role }
import ./core/choosing { Outline }
import ./core/curve
import ./core/cuts { Clues }
import ./core/likeness { History }
import ./core/mapping
import ./core/pacing { Pacer }
import ./core/panel { is_power_of, milliwatts, rounding_keeps_the_budget }
import ./core/picture
import ./core/planning { Plan }
import ./core/previews { Preview }
import ./core/rules
import ./core/survey { Survey }

pub type Demand = pacing.Demand

pub type PanelLight = curve.PanelLight

// Light is linear, and counted in thousandths of a nit.
pub const nit = picture.nit

pub type Pixel = picture.Pixel
pub type Frame = picture.Frame
pub type InvalidFrame = picture.InvalidFrame
pub type Panel = panel.Panel
pub type PeakNits = panel.PeakNits
pub type Costs = panel.Costs
pub type MilliwattsPerNit = panel.MilliwattsPerNit
pub type FramesPerSecond = pacing.FramesPerSecond
pub type CapNits = pacing.CapNits
pub type Curve = curve.Curve
pub type Change = pacing.Change
pub type TooManyPreviews = previews.TooManyPreviews

// Whether a frame starts a new scene. If the film's metadata doesn't say, the mapper guesses.
pub type Scene = previews.Scene

// What was done to a frame.
pub data Settings {
  // `curve.map` gives exactly what came out for each pixel that went in.
  curve: Curve,
  change: Change,
  // The highest level that went in.
  brightest_input: u32,
  // The modeled power of what came out, rounded up.
  milliwatts: Int,
}

pub type Mapper {
  pacer: Pacer,
  history: History,
  waiting: Deque<Preview> = Deque(),
  blip_phase: Phase = :clear,
}
  claim @history.frames_remembered == @pacer.frames_per_second
  claim @waiting.size <= 10 * @pacer.frames_per_second
  claim @blip_phase.frames_to_follower() <= @waiting.size

// Round the frame rate to a whole number, such as 24 for 23.976.
pub fn Mapper.new(panel: Panel, frames_per_second: FramesPerSecond) -> Mapper {
  claim result.panel() == panel and result.frames_per_second() == frames_per_second
  claim result.last_curve() is none and result.last_second() == [] and result.signatures() == []
  claim result.previews() == [] and result.cap() is none and result.frames_since_return() is none

  Mapper { pacer: Pacer.new(panel, frames_per_second), history: History.new(frames_per_second) }
}

pub fn Mapper.panel(self) -> Panel { @pacer.panel }

pub spec fn Mapper.frames_per_second(self) -> Int { @pacer.frames_per_second }

pub spec fn Mapper.last_curve(self) -> Curve? { @pacer.previous }

// What each of the scene's latest frames asked of the curve, oldest first.
pub spec fn Mapper.last_second(self) -> [pacing.Demand] { @pacer.recent.items() }

// How the light was spread in the latest frames, whatever their scenes, newest first.
pub spec fn Mapper.signatures(self) -> [likeness.Signature] { @history.recent.items() }

// From the latest return to the latest frame that was fitted, if that's no more than a second.
pub spec fn Mapper.frames_since_return(self) -> Size? { @history.frames_since_return }

// The previews that are waiting, oldest first.
internal spec fn Mapper.previews(self) -> [Preview] { @waiting.items() }

// Whether the latest frame that was fitted is in a blip. Its follower is then still waiting.
pub spec fn Mapper.is_in_blip(self) -> Bool { @blip_phase is :in_blip(_, _) }

pub fn Mapper.previews_waiting(self) -> Size { @waiting.size }

// Tells the mapper of the next frame that it hasn't seen, which is to be fitted after those that
// are waiting. It fails, and changes nothing, if ten seconds of previews are waiting.
pub fn Mapper.preview(edit self, frame: Frame, scene: Scene = :unknown) fails TooManyPreviews {
  claim fails == ((old self).previews().size == 10 * @frames_per_second())
  claim if fails { identical(self, old self) }
  claim @has_the_same_past(old self)
    and @blip_phase == old @blip_phase
    and @cap() == (old self).cap()
  claim if succeeds {
    @previews().last() is some(latest)
      and @previews() == (old self).previews() + [latest]
      and latest.scene == scene
      and latest.signature == likeness.signature_of(frame)
      and latest.outline.is_of(@panel(), frame.pixels())
  }

  if @waiting.size >= previews.max_seconds * Int(@pacer.frames_per_second) {
    fail TooManyPreviews {}
  }

  is_likely_costly = @waiting.last()?.outline.is_costly() else @pacer.was_over_budget()
  outline = Frozen.of(Outline.of(frame, @panel(), is_likely_costly))
  signature = @history.sample(frame)
  is_like_previous =
    @waiting.last() is some(last) and not likeness.are_unlike(last.signature, signature)
  @waiting.push_back(Preview { scene, signature, is_like_previous, outline })
}

// Call this if the frames that were previewed aren't coming after all, as after a seek.
pub fn Mapper.discard_previews(edit self) {
  claim @previews() == [] and @has_the_same_past(old self) and @cap() == (old self).cap()

  @waiting.clear()
  @blip_phase = @blip_phase.given_up()
}

// The cap, just as it was set.
pub fn Mapper.cap(self) -> CapNits? { @pacer.cap }

// Limits the ceiling, as for a night setting. A cap below the panel's lowest possible ceiling
// counts as that ceiling. In the middle of a scene the ceiling eases to a new cap, so that the
// picture doesn't jump.
pub fn Mapper.set_cap(edit self, nits: CapNits) {
  claim @cap() == nits and @differs_only_in_its_cap(old self)

  @pacer.cap = nits
}

// The ceiling recovers at its usual speed, or at the next cut.
pub fn Mapper.lift_cap(edit self) {
  claim @cap() is none and @differs_only_in_its_cap(old self)

  @pacer.cap = none
}

spec fn Mapper.differs_only_in_its_cap(self, other: Mapper) -> Bool {
  @has_the_same_past(other) and @previews() == other.previews() and @blip_phase == other.blip_phase
}

// Whether the two remember the same of the frames that have been fitted.
pub spec fn Mapper.has_the_same_past(self, other: Mapper) -> Bool {
  identical(@pacer.without_cap(), other.pacer.without_cap())
    and @signatures() == other.signatures()
    and @frames_since_return() == other.frames_since_return()
}

// Replaces the frame's light with what the panel should show. It uses up the oldest preview, if one
// is waiting, and goes by that one's mark unless `scene` says new or same. What's proved about it
// is in core/promises.stet.
pub fn Mapper.fit(edit self, edit frame: Frame, scene: Scene = :unknown) -> Settings {
  spec fit = Fit { before: old self, scene, input: old frame, settings: result }
  claim never panics except [over_budget]
  claim terminates
  claim fit.uses_one_preview_and_keeps_the_setup(self)
  claim fit.reports_what_it_did(self, frame)
  claim fit.keeps_the_budget(frame)
  claim fit.keeps_the_cap()
  claim fit.keeps_the_pixel_rules_if_floats_are_exact(frame)
  claim fit.is_forced_only_by_the_budget()
  claim fit.leaves_a_fitting_picture_alone(@plan())
  claim fit.jumps_no_further_than_it_must(@plan())
  claim fit.finds_cuts(self)
  claim fit.guesses_no_cut_in_a_strobe(self)
  claim fit.finds_blips(self)
  claim fit.plans_and_holds_only_with_previews(self, @plan())
  claim fit.remembers_the_frame(self)
  claim fit.does_not_pump(self)
  claim fit.restores_within_limits(self)
  claim fit.keeps_up_with_the_scene(self, @plan())

  role = @take_in(frame, scene)
  plan = @plan()
  survey = @pacer.survey(frame, role, plan)
  spec pacer_before = @pacer
  (chosen, change) = @pacer.next(survey, role, plan)
  prove identical(@plan(), plan)
  proof the_survey_suits_the_curve(pacer_before, role, plan, survey, chosen, frame.pixels())

  power = apply(chosen, @panel(), survey, edit frame)
  Settings { curve: chosen, change, brightest_input: survey.brightest, milliwatts: power }
}

// Uses up the frame's preview, adds the frame to the history, and finds its part in the film.
fn Mapper.take_in(edit self, frame: Frame, scene: Scene) -> Role {
  claim identical(@pacer, old @pacer) and (result is :cut or result == @role())

  previewed = @waiting.pop_front()?.scene else :unknown
  mark = if scene is :unknown { previewed } else { scene }

  // The history sees every frame, so that guessing can take over if the caller stops saying.
  is_unfamiliar = @history.observe(frame)
  @blip_phase = @blip_phase.next(@history.recent, @waiting, @pacer.frames_per_second, length => {
    Plan.new(@waiting, @history, length, @pacer.panel, @pacer.frames_per_second).next_blip
  })

  is_cut = mark is :new or (mark is :unknown and @seems_a_cut(frame, is_unfamiliar))
  if not is_cut { return @blip_phase.role() }

  @blip_phase = :clear
  :cut
}

// The waiting frames that the latest frame's curve is meant to suit.
fn Mapper.plan(self) -> Plan {
  Plan.new(@waiting, @history, @blip_phase.frames_to_follower(), @panel(), @pacer.frames_per_second)
}

// The guess for the latest frame.
fn Mapper.seems_a_cut(self, frame: Frame, is_unfamiliar: Bool) -> Bool {
  clues = Clues {
    recent: @history.recent,
    is_unfamiliar,
    is_in_blip: @blip_phase is :in_blip(_, _),
    is_within_a_second_of_a_return: @history.frames_since_return is not none,
    waiting: @waiting,
    next: 0,
  }

  panel = @panel()
  clues.suggest_a_cut(panel, @pacer.frames_per_second, () => {
    Survey.of(frame, panel.costs, panel.peak()).brightest
  })
}

// Maps the frame, and returns the power of what came out.
fn apply(curve: Curve, panel: Panel, survey: Survey, edit frame: Frame) -> Int {
  spec input = (old frame).pixels()
  proved require survey.is_of(panel.costs, input)
  proved require curve.peak == panel.peak(), curve.dark_limit == panel.full_screen_white() / 4
  proved require panel.affords(choosing.load_under(curve, panel.costs, input), input.size)
  claim never panics except [over_budget]
  claim rules.keeps_the_budget(panel, frame.pixels())
  claim is_power_of(result, panel.costs.total_load(frame.pixels()), input.size)
  claim if floats_are_exact(curve, input) {
    rules.keeps_the_pixel_rules(panel, curve, input, frame.pixels())
  }

  load = mapping.map_frame(curve, panel.costs, survey, edit frame)
  proof if floats_are_exact(curve, input) {
    rules.the_plain_answer_keeps_the_rules(panel, curve, input, frame.pixels())
  }

  power = milliwatts(load, frame.pixel_count())
  proof rounding_keeps_the_budget(panel, power, load, input.size)
  if power > panel.budget_milliwatts { over_budget(proof_only(floats_are_exact(curve, input))) }

  power
}

// Whether the vector code's arithmetic gives the plain answer for each of these pixels.
pub spec fn floats_are_exact(curve: Curve, pixels: [Pixel]) -> Bool {
  every pixel in pixels { mapping.is_exact(curve, pixel) }
}

// Its caller has to prove that only an inexact float could lead here.
fn over_budget(floats_were_exact: ProofOnly<Bool>) -> never {
  proved require not floats_were_exact

  panic("a mapped frame is over the power budget")
}
