// Why what the pacer finds from a survey is true of the frame's own pixels.

part of highlights

// The survey was taken in enough detail for the knee that the pacer wanted. The curve's may be
// lower, if it had to wait.
proof fn the_survey_suits_the_curve(
  pacer: Pacer,
  role: Role,
  plan: Plan,
  survey: Survey,
  curve: Curve,
  pixels: [Pixel],
) {
  spec panel = pacer.panel
  spec knee = pacer.next_knee(survey.brightest, role, plan)

  require curve.peak == panel.peak(), curve.dark_limit == choosing.dark_limit(panel)
  require choosing.lowest_knee(panel) <= curve.knee <= knee
  require survey.is_of(panel.costs, pixels), survey.floor <= choosing.lowest_knee(panel)
  require choosing.has_enough_detail(panel, knee, survey)

  spec limit = choosing.surveyed_ceiling(panel, curve.knee, survey)
  spec wanted = Curve { ..curve, knee }
  claim limit == choosing.plain_ceiling(curve, panel, pixels)
  claim choosing.is_affordable_ceiling(limit, curve, panel, pixels)
  claim if curve.ceiling <= limit {
    panel.affords(choosing.load_under(curve, panel.costs, pixels), pixels.size)
  }

  claim choosing.surveyed_ceiling(panel, knee, survey)
    == choosing.plain_ceiling(wanted, panel, pixels)
  claim if picture.highest_level(pixels) <= curve.knee and rules.keeps_the_budget(panel, pixels) {
    limit == panel.peak()
  }

  claim if plan.fits(panel) { plan.ceiling(panel, curve.knee) == panel.peak() }

  choosing.a_lower_knee_needs_no_more_detail(panel, curve.knee, knee, survey)
  choosing.a_survey_gives_the_right_ceiling(panel, curve, survey, pixels)
  choosing.a_survey_gives_the_right_ceiling(panel, wanted, survey, pixels)
  if picture.highest_level(pixels) <= curve.knee and rules.keeps_the_budget(panel, pixels) {
    choosing.a_frame_that_fits_affords_the_peak(panel, curve, pixels)
  }
}
