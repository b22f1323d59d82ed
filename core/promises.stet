// What `Mapper.fit` is proved to do. None of this is ever run.

part of highlights

// What one call of `fit` was given, and what it returned. A promise that needs more is also passed
// the mapper `after` the call, the frame's `output`, or the `plan` that the curve was meant to
// suit.
spec data Fit { before: Mapper, scene: Scene, input: Frame, settings: Settings }

spec fn Fit.uses_one_preview_and_keeps_the_setup(self, after: Mapper) -> Bool {
  after.previews() == @before.previews()[min(1, @before.previews().size)..]
    and after.panel() == @panel()
    and after.frames_per_second() == @rate()
    and after.cap() == @before.cap()
}

spec fn Fit.reports_what_it_did(self, after: Mapper, output: Frame) -> Bool {
  load = @panel().costs.total_load(output.pixels())
  after.last_curve() == @curve()
    and @curve().peak == @panel().peak_nits * 1000
    and @curve().dark_limit == @panel().full_screen_white() / 4
    and @settings.brightest_input == picture.highest_level(@pixels())
    and is_power_of(@settings.milliwatts, load, @pixels().size)
}

// The curve keeps the frame within the budget, and what comes out is measured too.
spec fn Fit.keeps_the_budget(self, output: Frame) -> Bool {
  @panel().affords(choosing.load_under(@curve(), @panel().costs, @pixels()), @pixels().size)
    and rules.keeps_the_budget(@panel(), output.pixels())
}

// A film that starts under a cap stays under it. A ceiling can only be above a cap that came later,
// while it's easing down as fast as it may.
spec fn Fit.keeps_the_cap(self) -> Bool {
  @curve().ceiling <= @cap()
    or (@change() is :eased
      and @before.last_curve() is some(last)
      and last.ceiling > @cap()
      and @curve().ceiling == pacing.fastest_fall(last.ceiling, @rate()))
}

// That the floats are exact for every curve and pixel is the one thing that's left to tests.
spec fn Fit.keeps_the_pixel_rules_if_floats_are_exact(self, output: Frame) -> Bool {
  not floats_are_exact(@curve(), @pixels())
    or rules.keeps_the_pixel_rules(@panel(), @curve(), @pixels(), output.pixels())
}

// Whatever is done with the cap, only the budget forces a drop.
spec fn Fit.is_forced_only_by_the_budget(self) -> Bool {
  @change() is not :forced
    or (@before.last_curve() is some(last)
      and @demand().affordable_ceiling < pacing.fastest_fall(last.ceiling, @rate()))
}

// At a cut, a picture that the panel can show as it is gets a curve that leaves it alone, if its
// scene's waiting frames fit too, and no cap dims it.
spec fn Fit.leaves_a_fitting_picture_alone(self, plan: Plan) -> Bool {
  fits = rules.keeps_the_peak(@panel(), @pixels()) and rules.keeps_the_budget(@panel(), @pixels())
  if @change() is :cut and fits and plan.fits(@panel()) and @cap() == @panel().peak() {
    @settings.brightest_input <= @curve().unchanged_up_to()
  } else {
    true
  }
}

// A ceiling jumps only as far as it has to, since any higher one would be above the cap, or spend
// the whole budget, in this frame or, at a cut, in one that's waiting.
spec fn Fit.jumps_no_further_than_it_must(self, plan: Plan) -> Bool {
  @change() is :eased | :restored
    or choosing.is_affordable_ceiling(@curve().ceiling, @curve(), @panel(), @pixels())
    or (@curve().ceiling == @cap() and @cap() < @panel().peak())
    or (@change() is :cut and plan.needs(@panel(), @curve()))
}

// Unless the caller says, a cut is a frame that's unlike every one in the last second, apart from a
// blip's frames, what may be a strobe's next flash, and a step in a fade-out that leaves something
// above the dark tones.
spec fn Fit.finds_cuts(self, after: Mapper) -> Bool {
  may_be_another_flash = after.frames_since_return() is not none
    and after.signatures().get(1) is some(last)
    and blips.may_yet_be_a_blip(last, after.previews(), @rate())
  is_fading_with_lights_on = cuts.could_be_fading_out(after.history.recent, @rate())
    and @settings.brightest_input > @curve().dark_limit
  (@change() is :cut)
    == (@is_first_or_marked_new()
      or (@mark() is :unknown
        and not after.is_in_blip()
        and likeness.is_unlike_all(@input, @before.signatures())
        and not may_be_another_flash
        and not is_fading_with_lights_on))
}

// So without previews, no cut is guessed for a second after a return, whatever a strobe's flashes
// are like. At one frame a second there are no returns.
spec fn Fit.guesses_no_cut_in_a_strobe(self, after: Mapper) -> Bool {
  if @before.previews() == [] and after.frames_since_return() is not none and @rate() > 1 {
    (@change() is :cut) == @is_first_or_marked_new()
  } else {
    true
  }
}

// Unless it belongs to an earlier blip or follows one, a frame starts a blip just when the previews
// show that it does.
spec fn Fit.finds_blips(self, after: Mapper) -> Bool {
  starts_one = @mark() is not :new
    and @before.signatures().first() is some(last)
    and likeness.are_unlike(last, likeness.signature_of(@input))
    and any follower in 0..after.previews().size {
      blips.is_blip(last, after.previews(), 0, follower, @rate())
    }

  @before.is_in_blip() or after.is_in_blip() == starts_one
}

spec fn Fit.plans_and_holds_only_with_previews(self, after: Mapper, plan: Plan) -> Bool {
  @before.previews() != []
    or (plan.frames.is_empty() and not plan.has_previews and after.role() is :ordinary)
}

spec fn Fit.remembers_the_frame(self, after: Mapper) -> Bool {
  signatures = [likeness.signature_of(@input)] + @before.signatures()
  frames_since_return = if likeness.is_return(@input, @before.signatures()) {
    some(0)
  } else if @before.frames_since_return() is some(frames) and frames < @rate() {
    some(frames + 1)
  } else {
    none
  }

  after.signatures() == signatures.first_items(@rate())
    and after.frames_since_return() == frames_since_return
    and after.pacer.remembers(@before.pacer, after.role(), @demand(), @curve(), @change())
}

// The curve moves slowly unless it's reported to jump. However a blip's light comes and goes, the
// ceiling never jumps up within it.
spec fn Fit.does_not_pump(self, after: Mapper) -> Bool {
  last = @before.last_curve() else return @change() is :cut
  (@change() is :cut or pacing.moves_slowly(last, @curve(), @change(), @rate()))
    and (not after.is_in_blip() or @curve().ceiling <= pacing.fastest_rise(last.ceiling, @rate()))
}

// A restore goes no higher than the ceiling from before its blip, nor above a cap that any of the
// blip was fitted under.
spec fn Fit.restores_within_limits(self, after: Mapper) -> Bool {
  held = @before.pacer.held
  notes_the_cap = after.role() is not :in_lone_blip
    or @change() is :cut
    or after.pacer.held.within_caps <= min(held.within_caps, @cap())
  notes_the_cap
    and (@change() is not :restored
      or (after.role() is :after_lone_blip
        and @curve().ceiling <= min(held.before_blip, held.within_caps)))
}

// The curve keeps up with the scene's last second and its waiting frames, and so recovers from
// anything before them. But it's held through a lone blip, as far as the budget and the cap let it.
spec fn Fit.keeps_up_with_the_scene(self, after: Mapper, plan: Plan) -> Bool {
  choosing.is_affordable_ceiling(@demand().affordable_ceiling, @curve(), @panel(), @pixels())
    and (@before.pacer.allows(after.role(), @demand(), plan, @curve(), @change())
      or (@change() is :eased | :forced and @lets_the_knee_wait(plan)))
}

spec fn Fit.lets_the_knee_wait(self, plan: Plan) -> Bool {
  knee = @before.pacer.next_knee(@settings.brightest_input, :ordinary, plan)
  affordable = choosing.plain_ceiling(Curve { ..@curve(), knee }, @panel(), @pixels())
  @before.pacer.lets_the_knee_wait(@demand(), plan, @curve(), knee, affordable)
}

// The terms that the promises use.

spec fn Fit.panel(self) -> Panel { @before.panel() }
spec fn Fit.rate(self) -> FramesPerSecond { @before.pacer.frames_per_second }
spec fn Fit.pixels(self) -> [Pixel] { @input.pixels() }
spec fn Fit.curve(self) -> Curve { @settings.curve }
spec fn Fit.change(self) -> Change { @settings.change }
spec fn Fit.cap(self) -> Int { rules.highest_level_under(@panel(), @before.cap()) }

spec fn Fit.mark(self) -> Scene {
  if @scene is :unknown and @before.previews().first() is some(own) { own.scene } else { @scene }
}

spec fn Fit.is_first_or_marked_new(self) -> Bool { @before.last_curve() is none or @mark() is :new }

spec fn Fit.demand(self) -> Demand {
  Demand {
    brightest: @settings.brightest_input,
    affordable_ceiling: choosing.plain_ceiling(@curve(), @panel(), @pixels()),
  }
}

// The latest frame's role, unless it's a cut.
spec fn Mapper.role(self) -> Role { @blip_phase.role() }
