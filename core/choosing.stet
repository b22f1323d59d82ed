// Chooses the best curve for one frame, without regard to the frames around it.

part outline, proofs/choosing, proofs/outline

import ./bins
import ./curve {
  Curve, PanelLight, a_higher_knee_is_never_darker, curve_rises, is_a_shoulder, shoulders_bend_down,
  tones_follow_the_ceiling,
}
import ./panel { Costs, Panel }
import ./picture { Frame, Pixel }
import ./proofs/estimates { is_close }
import ./survey { Survey, are_loads, blocks_where, sum_by_mark }

// A quarter of full-screen white. The dim shoulder tends to twice this, so it never takes more than
// half of the budget, and the other half keeps some contrast in a scene that's bright all over.
pub fn dark_limit(panel: Panel) -> PanelLight { panel.full_screen_white() / 4 }

// At this ceiling, a curve is the dim shoulder alone, which any frame can afford.
pub fn lowest_ceiling(panel: Panel) -> PanelLight { 2 * dark_limit(panel) }

// A picture that's past the peak needs a lower knee the further past it is. For one that fits, the
// knee is as low as leaves it unchanged, so that a new highlight finds a shoulder and isn't
// clipped.
pub fn ideal_knee(panel: Panel, brightest: u32) -> PanelLight {
  claim panel.peak() / 2 <= result <= panel.peak()
  claim if brightest <= panel.peak() { result >= brightest }

  max(panel.peak() / 2, panel.peak() - (panel.peak() - brightest).abs())
}

// The lowest that a knee can be. Only a lowered ceiling changes anything darker.
pub fn lowest_knee(panel: Panel) -> PanelLight { panel.peak() / 2 }

pub fn curve_with(panel: Panel, knee: PanelLight, ceiling: PanelLight) -> Curve {
  require panel.peak() / 2 <= knee <= panel.peak(), lowest_ceiling(panel) <= ceiling <= panel.peak()

  Curve { ..bright_curve(panel, knee), ceiling }
}

// The curve with this knee that saves no power.
fn bright_curve(panel: Panel, knee: PanelLight) -> Curve {
  require panel.peak() / 2 <= knee <= panel.peak()

  Curve { dark_limit: dark_limit(panel), knee, ceiling: panel.peak(), peak: panel.peak() }
}

// The curve that saves the most. Its knee makes no difference to it.
fn dim_curve(panel: Panel, knee: PanelLight) -> Curve {
  require panel.peak() / 2 <= knee <= panel.peak()

  Curve { ..bright_curve(panel, knee), ceiling: lowest_ceiling(panel) }
}

// Whether a survey tells `affordable_ceiling` all that one with a lower floor would. It does if
// every curve that has to be tried leaves its unmarked blocks alone.
pub fn is_detailed_enough(panel: Panel, knee: PanelLight, survey: Survey) -> Bool {
  require panel.peak() / 2 <= knee <= panel.peak()
  proved require survey.is_in_range()
  claim result == has_enough_detail(panel, knee, survey)

  if survey.floor <= dark_limit(panel) { return true }
  survey.floor <= knee
    and load_at_most(bright_curve(panel, knee), survey) <= panel.allowed_load(survey.pixel_count)
}

// The highest ceiling that the frame is sure to afford with this knee.
pub fn affordable_ceiling(panel: Panel, knee: PanelLight, survey: Survey) -> PanelLight {
  require panel.peak() / 2 <= knee <= panel.peak()
  proved require survey.is_in_range()
  claim never panics
  claim result == surveyed_ceiling(panel, knee, survey)
  claim 2 * dark_limit(panel) <= result <= panel.peak()

  allowed = panel.allowed_load(survey.pixel_count)
  bright_load = load_at_most(bright_curve(panel, knee), survey)
  if bright_load <= allowed { return panel.peak() }

  dim_load = load_at_most(dim_curve(panel, knee), survey)
  ceiling_between(panel, dim_load, bright_load, allowed)
}

// The highest ceiling that's allowed, given a frame's load at the lowest one and at the peak.
fn ceiling_between(panel: Panel, dim_load: i128, bright_load: i128, allowed: i128) -> PanelLight {
  spec span = panel.peak() - 2 * dark_limit(panel)
  proved require 0 <= dim_load, allowed <= 1 << 98, bright_load <= 1 << 120
  claim result == 2 * dark_limit(panel) + estimates.rise(dim_load, bright_load, allowed, span)
  claim 2 * dark_limit(panel) <= result <= panel.peak()

  if bright_load <= allowed { return panel.peak() }

  // Any frame can afford this. On a tiny budget, rounding may keep the bound from showing it.
  lowest = lowest_ceiling(panel)
  if dim_load >= allowed { return lowest }

  // Every tone moves in a straight line as the ceiling goes from one to the other, so the load does
  // too.
  lowest + Int((allowed - dim_load) * (panel.peak() - lowest) / (bright_load - dim_load))
}

// An upper bound on the frame's load under a curve. No pixel in a bin goes in below the bin's
// lowest level, or comes out above what its highest does. If the curve leaves the unmarked blocks
// alone, the bound is less than 1% too high.
fn load_at_most(curve: Curve, survey: Survey) -> i128 {
  proved require survey.is_in_range()
  claim result == bound(curve, survey)
    and 0 <= result <= (bins.count + 1) * panel.max_pixel_load * survey.pixel_count
  claim never panics

  var total = survey.unmarked_load
  for bin, load in survey.loads {
    invariant 0 <= total <= (bin + 1) * panel.max_pixel_load * survey.pixel_count

    total += bin_load_at_most(curve, bin, load)
  }

  total
}

inline fn bin_load_at_most(curve: Curve, bin: bins.Bin, load: i128) -> i128 {
  proved require 0 <= load <= 1 << 102
  claim result == bin_bound(curve, bin, load) and 0 <= result <= load

  if load == 0 { return 0 }

  (lowest, highest) = bins.levels(bin)
  shown = curve.at(highest)
  if shown >= lowest { load } else { (load * shown + lowest - 1) / lowest }
}

// The frame's load, if the plain curve maps it.
pub spec fn load_under(curve: Curve, costs: Costs, pixels: [Pixel]) -> Int {
  claim result >= 0

  pixels.sum(pixel => costs.load(curve.map(pixel)))
}

// With this curve's knee, the frame can afford every ceiling up to `limit`, and has next to nothing
// to spare at any above it.
pub spec fn is_affordable_ceiling(limit: Int, curve: Curve, panel: Panel, pixels: [Pixel]) -> Bool {
  opaque
  every ceiling in curve.lowest_ceiling()..=curve.peak {
    load = load_under(Curve { ..curve, ceiling }, panel.costs, pixels)
    if ceiling <= limit {
      panel.affords(load, pixels.size)
    } else {
      panel.is_nearly_spent(load, pixels.size)
    }
  }
}

// The ceiling for this curve's knee, if every pixel is sorted into its bin and none is skipped.
pub spec fn plain_ceiling(curve: Curve, panel: Panel, pixels: [Pixel]) -> Int {
  opaque
  dim = plain_bound(curve.dimmest(), panel.costs, pixels, bins.count)
  bright = plain_bound(curve.brightest(), panel.costs, pixels, bins.count)
  allowed = panel.budget_milliwatts * 1000 * pixels.size
  curve.lowest_ceiling() + estimates.rise(dim, bright, allowed, curve.peak - curve.lowest_ceiling())
}

// What's true of any curve that's at or below the ceiling that a survey gives.
pub proof fn a_survey_gives_the_right_ceiling(
  panel: Panel,
  curve: Curve,
  survey: Survey,
  pixels: [Pixel],
) {
  require curve.peak == panel.peak(),
    curve.dark_limit == dark_limit(panel),
    curve.knee >= lowest_knee(panel)
  require survey.is_of(panel.costs, pixels), has_enough_detail(panel, curve.knee, survey)

  spec limit = surveyed_ceiling(panel, curve.knee, survey)
  claim is_affordable_ceiling(limit, curve, panel, pixels)
  claim if curve.ceiling <= limit {
    panel.affords(load_under(curve, panel.costs, pixels), pixels.size)
  }

  // Skipping blocks changes nothing.
  claim limit == plain_ceiling(curve, panel, pixels)

  prove every ceiling in curve.lowest_ceiling()..=curve.peak {
    load = load_under(Curve { ..curve, ceiling }, panel.costs, pixels)
    if ceiling <= limit {
      panel.affords(load, pixels.size)
    } else {
      panel.is_nearly_spent(load, pixels.size)
    }
  } by {
    one_ceiling(panel, Curve { ..curve, ceiling }, limit, survey, pixels)
  }

  // The dim curve's bound only matters if the survey goes down to the dark tones.
  if survey.floor <= curve.dark_limit {
    bound_is_plain(curve.dimmest(), panel.costs, survey, pixels)
  }

  bound_is_plain(curve.brightest(), panel.costs, survey, pixels)
}

pub proof fn a_frame_that_fits_affords_the_peak(panel: Panel, curve: Curve, pixels: [Pixel]) {
  require picture.highest_level(pixels) <= curve.knee
  require panel.affords(panel.costs.total_load(pixels), pixels.size)
  claim plain_ceiling(curve, panel, pixels) == curve.peak

  bound_is_exact(curve.brightest(), panel.costs, pixels, bins.count)
}

// However suddenly the picture changes, there's always a curve to fall back on.
pub proof fn any_frame_affords_the_lowest_ceiling(panel: Panel, curve: Curve, pixel: Pixel) {
  require curve.dark_limit == dark_limit(panel), curve.ceiling == curve.lowest_ceiling()
  claim panel.costs.load(curve.map(pixel)) <= panel.budget_milliwatts * 1000

  spec shown = curve.map(pixel)
  spec white = panel.full_screen_white()
  prove shown.red <= white and shown.green <= white and shown.blue <= white
}
