// Why an outline gives the same ceiling as the survey that it came from, for every knee.

part of choosing

// `Loads.at_most`, in exact arithmetic, for its first few bins.
spec fn Loads.bound(self, curve: Curve, end: Int) -> Int {
  require 0 <= end <= @by_bin.size
  decreases end

  if end == 0 { return @below_first_bin }
  @bound(curve, end - 1) + bin_bound(curve, @first_bin + end - 1, @by_bin[end - 1])
}

spec fn Loads.are_of(self, survey: Survey, panel: Panel) -> Bool {
  end = @first_bin + @by_bin.size
  @pixel_count == survey.pixel_count
    and @under_dim_curve == bound(dim_curve(panel, lowest_knee(panel)), survey)
    and @under_lowest_knee == bound(bright_curve(panel, lowest_knee(panel)), survey)
    and @first_bin == bins.of(u32(lowest_knee(panel)))
    and @below_first_bin == survey.unmarked_load + survey.loads[..@first_bin].sum()
    and @by_bin == survey.loads[@first_bin..end]
    and every bin in end..bins.count { survey.loads[bin] == 0 }
}

proof fn sum_is_in_range(loads: [i128]) {
  require every load in loads { 0 <= load <= 1 << 102 }
  decreases loads.size
  claim 0 <= loads.sum() <= loads.size * (1 << 102)

  if not loads.is_empty() { sum_is_in_range(loads[..loads.size - 1]) }
}

spec fn Outline.is_from(self, survey: Survey, panel: Panel) -> Bool {
  is_within =
    bound(bright_curve(panel, panel.peak()), survey) <= panel.allowed_load(survey.pixel_count)
  @brightest == survey.brightest and match @loads {
    some(loads) =>
      not is_within and survey.floor <= dark_limit(panel) and loads.are_of(survey, panel)
    none => is_within and survey.floor <= lowest_knee(panel)
  }
}

proof fn outline_is_true(outline: Outline, panel: Panel, survey: Survey, pixels: [Pixel]) {
  require survey.is_of(panel.costs, pixels), survey.is_in_range(), outline.is_from(survey, panel)
  claim outline.is_of(panel, pixels)

  prove every knee in lowest_knee(panel)..=panel.peak() {
    outline.affordable_ceiling(panel, knee)
      == plain_ceiling(bright_curve(panel, knee), panel, pixels)
  } by {
    // The outline agrees with the survey, and the survey with the pixels.
    one_knee(outline, panel, knee, survey)
    a_survey_gives_the_right_ceiling(panel, bright_curve(panel, knee), survey, pixels)
  }

  if outline.brightest <= panel.peak() {
    bound_is_plain(bright_curve(panel, panel.peak()), panel.costs, survey, pixels)
    bound_is_exact(bright_curve(panel, panel.peak()), panel.costs, pixels, bins.count)
  }
}

proof fn one_knee(outline: Outline, panel: Panel, knee: PanelLight, survey: Survey) {
  require lowest_knee(panel) <= knee <= panel.peak(),
    survey.is_in_range(),
    outline.is_from(survey, panel)
  claim has_enough_detail(panel, knee, survey)
  claim outline.affordable_ceiling(panel, knee) == surveyed_ceiling(panel, knee, survey)

  bound_rises_with_the_knee(bright_curve(panel, knee), panel.peak(), survey.loads, bins.count)
  if outline.loads is some(loads) {
    dim_bound_has_no_knee(panel, knee, survey.loads, bins.count)
    loads_give_the_bound(loads, panel, knee, survey, bins.count)
  }
}

proof fn loads_give_the_bound(
  loads: Loads,
  panel: Panel,
  knee: PanelLight,
  survey: Survey,
  end: Int,
) {
  require lowest_knee(panel) <= knee <= panel.peak(), loads.are_of(survey, panel)
  require loads.first_bin <= end <= bins.count
  decreases end

  spec curve = bright_curve(panel, knee)
  claim survey.unmarked_load + bound_before(curve, survey.loads, end)
    == loads.bound(curve, min(end - loads.first_bin, loads.by_bin.size))

  if end > loads.first_bin {
    loads_give_the_bound(loads, panel, knee, survey, end - 1)
  } else {
    low_bins_count_whole(curve, u32(lowest_knee(panel)), survey.loads, end)
  }
}

proof fn low_bins_count_whole(curve: Curve, level: u32, loads: [i128], end: Int) {
  require level <= curve.unchanged_up_to(), loads.size == bins.count, 0 <= end <= bins.of(level)
  decreases end
  claim bound_before(curve, loads, end) == loads[..end].sum()

  if end > 0 {
    low_bins_count_whole(curve, level, loads, end - 1)
    prove bins.levels(end - 1).1 <= level
  }
}

proof fn dim_bound_has_no_knee(panel: Panel, knee: PanelLight, loads: [i128], end: Int) {
  require lowest_knee(panel) <= knee <= panel.peak(),
    loads.size == bins.count,
    0 <= end <= bins.count
  decreases end
  claim bound_before(dim_curve(panel, knee), loads, end)
    == bound_before(dim_curve(panel, lowest_knee(panel)), loads, end)

  if end > 0 {
    dim_bound_has_no_knee(panel, knee, loads, end - 1)

    // Both curves are the dim shoulder alone.
    is_a_shoulder(dim_curve(panel, knee), bins.levels(end - 1).1)
    is_a_shoulder(dim_curve(panel, lowest_knee(panel)), bins.levels(end - 1).1)
  }
}

proof fn bound_rises_with_the_knee(curve: Curve, knee: PanelLight, loads: [i128], end: Int) {
  require curve.ceiling == curve.peak, curve.knee <= knee <= curve.peak
  require loads.size == bins.count, 0 <= end <= bins.count, every load in loads { load >= 0 }
  decreases end
  claim bound_before(curve, loads, end) <= bound_before(Curve { ..curve, knee }, loads, end)

  if end > 0 {
    bound_rises_with_the_knee(curve, knee, loads, end - 1)
    a_higher_knee_is_never_darker(curve, knee, bins.levels(end - 1).1)
    prove bin_bound(curve, end - 1, loads[end - 1])
      <= bin_bound(Curve { ..curve, knee }, end - 1, loads[end - 1])
  }
}

pub proof fn a_lower_knee_needs_no_more_detail(
  panel: Panel,
  lower: PanelLight,
  higher: PanelLight,
  survey: Survey,
) {
  require lowest_knee(panel) <= lower <= higher <= panel.peak()
  require survey.is_in_range(),
    survey.floor <= lowest_knee(panel),
    has_enough_detail(panel, higher, survey)
  claim has_enough_detail(panel, lower, survey)

  bound_rises_with_the_knee(bright_curve(panel, lower), higher, survey.loads, bins.count)
}
