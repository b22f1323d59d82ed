// Why the totals in a survey's bins tell the load under any curve, to within 1%. Each fact is shown
// for a pixel, then for a bin, and then for a frame.

part of choosing

// `load_at_most`, in exact arithmetic.
spec fn bound(curve: Curve, survey: Survey) -> Int {
  survey.unmarked_load + bound_before(curve, survey.loads, bins.count)
}

spec fn bound_before(curve: Curve, loads: [i128], end: Int) -> Int {
  require 0 <= end <= loads.size, loads.size == bins.count
  decreases end

  if end == 0 {
    0
  } else {
    bound_before(curve, loads, end - 1) + bin_bound(curve, end - 1, loads[end - 1])
  }
}

spec fn bin_bound(curve: Curve, bin: bins.Bin, load: Int) -> Int {
  (lowest, highest) = bins.levels(bin)
  shown = curve.at(highest)
  if load == 0 or shown >= lowest { load } else { (load * shown + lowest - 1) / lowest }
}

// A bin's load is multiplied by this, and divided by its lowest level.
spec fn gain(curve: Curve, bin: bins.Bin) -> Int {
  (lowest, highest) = bins.levels(bin)
  min(curve.at(highest), lowest)
}

// `is_detailed_enough` and `affordable_ceiling`, likewise.
pub spec fn has_enough_detail(panel: Panel, knee: PanelLight, survey: Survey) -> Bool {
  require lowest_knee(panel) <= knee <= panel.peak()

  survey.floor <= dark_limit(panel)
    or (survey.floor <= knee
      and bound(bright_curve(panel, knee), survey) <= panel.allowed_load(survey.pixel_count))
}

pub spec fn surveyed_ceiling(panel: Panel, knee: PanelLight, survey: Survey) -> Int {
  require lowest_knee(panel) <= knee <= panel.peak()

  ceiling_for(bright_curve(panel, knee), survey, panel.allowed_load(survey.pixel_count))
}

spec fn ceiling_for(curve: Curve, survey: Survey, allowed: Int) -> Int {
  dim = bound(curve.dimmest(), survey)
  bright = bound(curve.brightest(), survey)
  curve.lowest_ceiling() + estimates.rise(dim, bright, allowed, curve.peak - curve.lowest_ceiling())
}

proof fn pixel_load(curve: Curve, costs: Costs, pixel: Pixel) {
  spec level = pixel.level()
  spec load = costs.load(curve.map(pixel))
  claim load * level <= costs.load(pixel) * curve.at(level) <= (load + costs.white()) * level
  claim costs.load(pixel) <= costs.white() * level
  claim load <= costs.load(pixel)
  claim if level <= curve.unchanged_up_to() { load == costs.load(pixel) }

  spec shown = curve.map(pixel)
  spec top = curve.at(level)
  prove shown.red <= pixel.red and shown.green <= pixel.green and shown.blue <= pixel.blue
  prove if level <= curve.unchanged_up_to() { shown == pixel }
  prove shown.red * level <= top * pixel.red <= (shown.red + 1) * level
  prove shown.green * level <= top * pixel.green <= (shown.green + 1) * level
  prove shown.blue * level <= top * pixel.blue <= (shown.blue + 1) * level
}

proof fn shoulder_gain(curve: Curve, level: u32) {
  require curve == curve.dimmest() or curve == curve.brightest()

  spec bin = bins.of(level)
  spec lowest = bins.levels(bin).0
  claim is_close(gain(curve, bin) * level, lowest, curve.at(level), 1)

  spec highest = bins.levels(bin).1
  bins.a_level_is_within_its_bin(level)
  curve_rises(curve, level, highest)
  shoulders_bend_down(curve, level, highest)
}

spec fn mixed_gain(curve: Curve, bin: bins.Bin) -> Int {
  curve.between(gain(curve.dimmest(), bin), gain(curve.brightest(), bin))
}

proof fn level_gain(curve: Curve, level: u32) {
  spec bin = bins.of(level)
  spec scale = bins.levels(bin).0 * (curve.peak - curve.lowest_ceiling())
  claim is_close(mixed_gain(curve, bin) * level, scale, curve.at(level), 2)

  shoulder_gain(curve.dimmest(), level)
  shoulder_gain(curve.brightest(), level)
  tones_follow_the_ceiling(curve, level)
  estimates.mix(
    gain(curve.dimmest(), bin),
    gain(curve.brightest(), bin),
    level,
    bins.levels(bin).0,
    curve.dimmest().at(level),
    curve.brightest().at(level),
    curve.at(level),
    curve.peak - curve.ceiling,
    curve.ceiling - curve.lowest_ceiling(),
  )
}

proof fn pixel_estimate(curve: Curve, costs: Costs, pixel: Pixel) {
  spec bin = bins.of(pixel.level())
  spec scale = bins.levels(bin).0 * (curve.peak - curve.lowest_ceiling())
  claim is_close(
    mixed_gain(curve, bin) * costs.load(pixel),
    scale,
    costs.load(curve.map(pixel)),
    3 * costs.white(),
  )

  level_gain(curve, pixel.level())
  pixel_load(curve, costs, pixel)
  if pixel.level() > 0 {
    estimates.level_to_load(
      mixed_gain(curve, bin),
      scale,
      pixel.level(),
      curve.at(pixel.level()),
      costs.load(pixel),
      costs.load(curve.map(pixel)),
      costs.white(),
    )
  }
}

proof fn members_estimate(curve: Curve, costs: Costs, bin: bins.Bin, pixels: [Pixel]) {
  require every pixel in pixels { bins.of(pixel.level()) == bin }
  decreases pixels.size

  spec scale = bins.levels(bin).0 * (curve.peak - curve.lowest_ceiling())
  claim is_close(
    mixed_gain(curve, bin) * costs.total_load(pixels),
    scale,
    load_under(curve, costs, pixels),
    3 * costs.white() * pixels.size,
  )

  if pixels.last() is some(last) {
    spec rest = pixels[..pixels.size - 1]
    members_estimate(curve, costs, bin, rest)
    pixel_estimate(curve, costs, last)
    prove costs.total_load(pixels) == costs.total_load(rest) + costs.load(last)
    estimates.add(
      mixed_gain(curve, bin) * costs.total_load(rest),
      mixed_gain(curve, bin) * costs.load(last),
      scale,
      load_under(curve, costs, rest),
      costs.load(curve.map(last)),
      3 * costs.white() * rest.size,
      3 * costs.white(),
    )
  }
}

proof fn black_has_no_load(costs: Costs, bin: bins.Bin, pixels: [Pixel]) {
  require every pixel in pixels { bins.of(pixel.level()) == bin }
  claim if bins.levels(bin).0 == 0 { costs.total_load(pixels) == 0 }
}

proof fn bin_bound_rounds_up(curve: Curve, bin: bins.Bin, load: Int) {
  spec lowest = bins.levels(bin).0

  require lowest > 0, load > 0

  claim 0 <= bin_bound(curve, bin, load) * lowest - gain(curve, bin) * load < lowest
}

proof fn bin_estimate(curve: Curve, costs: Costs, bin: bins.Bin, pixels: [Pixel]) {
  require every pixel in pixels { bins.of(pixel.level()) == bin }

  spec dim = bin_bound(curve.dimmest(), bin, costs.total_load(pixels))
  spec bright = bin_bound(curve.brightest(), bin, costs.total_load(pixels))
  claim dim <= bright
  claim is_close(
    curve.between(dim, bright),
    curve.peak - curve.lowest_ceiling(),
    load_under(curve, costs, pixels),
    4 * costs.white() * pixels.size,
  )

  spec load = costs.total_load(pixels)
  spec lowest = bins.levels(bin).0
  if load == 0 {
    mapping_adds_no_load(curve, costs, pixels)
  } else {
    black_has_no_load(costs, bin, pixels)
    members_estimate(curve, costs, bin, pixels)

    // The bound is rounded up under each shoulder.
    bin_bound_rounds_up(curve.dimmest(), bin, load)
    bin_bound_rounds_up(curve.brightest(), bin, load)
    estimates.round_up(
      gain(curve.dimmest(), bin),
      gain(curve.brightest(), bin),
      load,
      lowest,
      dim,
      bright,
      curve.peak - curve.ceiling,
      curve.ceiling - curve.lowest_ceiling(),
      load_under(curve, costs, pixels),
      3 * costs.white() * pixels.size,
      4 * costs.white() * pixels.size,
    )
  }
}

proof fn bins_estimate(curve: Curve, costs: Costs, loads: [i128], pixels: [Pixel], end: Int) {
  require loads.size == bins.count, are_loads(loads, costs, pixels), 0 <= end <= bins.count
  decreases end

  spec dim = bound_before(curve.dimmest(), loads, end)
  spec bright = bound_before(curve.brightest(), loads, end)
  spec counted = bins.members_before(pixels, end)
  claim dim <= bright
  claim is_close(
    curve.between(dim, bright),
    curve.peak - curve.lowest_ceiling(),
    load_under(curve, costs, counted),
    4 * costs.white() * counted.size,
  )

  if end == 0 {
    bins.every_pixel_has_a_bin(pixels)
  } else {
    bins_estimate(curve, costs, loads, pixels, end - 1)
    bin_estimate(curve, costs, end - 1, bins.members(pixels, end - 1))
    bins.sum_by_bin(pixels, end - 1, pixel => costs.load(curve.map(pixel)))
  }
}

proof fn mapping_adds_no_load(curve: Curve, costs: Costs, pixels: [Pixel]) {
  decreases pixels.size
  claim load_under(curve, costs, pixels) <= costs.total_load(pixels)
  claim if every pixel in pixels { pixel.level() <= curve.unchanged_up_to() } {
    load_under(curve, costs, pixels) == costs.total_load(pixels)
  }

  if pixels.last() is some(last) {
    mapping_adds_no_load(curve, costs, pixels[..pixels.size - 1])
    pixel_load(curve, costs, last)
  }
}

proof fn frame_estimate(curve: Curve, costs: Costs, survey: Survey, pixels: [Pixel]) {
  require survey.is_of(costs, pixels)

  spec dim = bound(curve.dimmest(), survey)
  spec bright = bound(curve.brightest(), survey)
  spec whole = curve.peak - curve.lowest_ceiling()
  spec load = load_under(curve, costs, pixels)
  claim dim <= bright and load * whole <= curve.between(dim, bright)
  claim if survey.floor <= curve.dark_limit {
    is_close(curve.between(dim, bright), whole, load, 4 * costs.white() * pixels.size)
  }

  spec marked = blocks_where(pixels, survey.floor, true)
  bins_estimate(curve, costs, survey.loads, marked, bins.count)
  bins.every_pixel_has_a_bin(marked)
  mapping_adds_no_load(curve, costs, blocks_where(pixels, survey.floor, false))
  sum_by_mark(pixels, survey.floor, pixel => costs.load(curve.map(pixel)))
  estimates.add_unmarked(
    bound_before(curve.dimmest(), survey.loads, bins.count),
    bound_before(curve.brightest(), survey.loads, bins.count),
    curve.peak - curve.ceiling,
    curve.ceiling - curve.lowest_ceiling(),
    load_under(curve, costs, marked),
    4 * costs.white() * marked.size,
    4 * costs.white() * pixels.size,
    survey.unmarked_load,
    load_under(curve, costs, blocks_where(pixels, survey.floor, false)),
  )
}

proof fn dimmest_is_affordable(panel: Panel, curve: Curve, pixels: [Pixel]) {
  require curve.dark_limit == dark_limit(panel), curve.ceiling == curve.lowest_ceiling()
  decreases pixels.size
  claim panel.affords(load_under(curve, panel.costs, pixels), pixels.size)

  if pixels.last() is some(last) {
    dimmest_is_affordable(panel, curve, pixels[..pixels.size - 1])
    any_frame_affords_the_lowest_ceiling(panel, curve, last)
  }
}

proof fn one_ceiling(panel: Panel, curve: Curve, chosen: Int, survey: Survey, pixels: [Pixel]) {
  spec allowed = panel.budget_milliwatts * 1000 * pixels.size
  spec load = load_under(curve, panel.costs, pixels)

  require survey.is_of(panel.costs, pixels), curve.dark_limit == dark_limit(panel)
  require survey.floor <= curve.dark_limit or bound(curve.brightest(), survey) <= allowed
  require chosen == ceiling_for(curve, survey, allowed)

  claim if curve.ceiling <= chosen { panel.affords(load, pixels.size) }
  claim if curve.ceiling > chosen { panel.is_nearly_spent(load, pixels.size) }

  frame_estimate(curve, panel.costs, survey, pixels)
  estimates.solve(
    bound(curve.dimmest(), survey),
    bound(curve.brightest(), survey),
    allowed,
    curve.peak - curve.ceiling,
    curve.ceiling - curve.lowest_ceiling(),
    chosen - curve.lowest_ceiling(),
    load,
    4 * panel.costs.white() * pixels.size,
  )
  if curve.ceiling == curve.lowest_ceiling() { dimmest_is_affordable(panel, curve, pixels) }
}

spec fn plain_bound(curve: Curve, costs: Costs, pixels: [Pixel], end: Int) -> Int {
  require 0 <= end <= bins.count
  decreases end

  if end == 0 { return 0 }
  plain_bound(curve, costs, pixels, end - 1)
    + bin_bound(curve, end - 1, costs.total_load(bins.members(pixels, end - 1)))
}

proof fn bound_is_plain(curve: Curve, costs: Costs, survey: Survey, pixels: [Pixel]) {
  require survey.is_of(costs, pixels), survey.floor <= curve.unchanged_up_to()
  claim bound(curve, survey) == plain_bound(curve, costs, pixels, bins.count)

  bins_are_plain(curve, costs, survey.loads, survey.floor, pixels, bins.count)
}

proof fn bins_are_plain(
  curve: Curve,
  costs: Costs,
  loads: [i128],
  floor: Int,
  pixels: [Pixel],
  end: Int,
) {
  require loads.size == bins.count, are_loads(loads, costs, blocks_where(pixels, floor, true))
  require floor <= curve.unchanged_up_to(), 0 <= end <= bins.count
  decreases end

  spec unmarked = blocks_where(pixels, floor, false)
  claim plain_bound(curve, costs, pixels, end)
    == bound_before(curve, loads, end) + costs.total_load(bins.members_before(unmarked, end))

  if end > 0 {
    bins_are_plain(curve, costs, loads, floor, pixels, end - 1)
    bins.sum_by_bin(unmarked, end - 1, pixel => costs.load(pixel))
    bin_is_plain(curve, costs, floor, pixels, end - 1)
  }
}

// A bin that has an unmarked pixel is counted whole, so it doesn't matter where that pixel's load
// is.
proof fn bin_is_plain(curve: Curve, costs: Costs, floor: Int, pixels: [Pixel], bin: bins.Bin) {
  require floor <= curve.unchanged_up_to()

  spec marked = bins.members(blocks_where(pixels, floor, true), bin)
  spec unmarked = bins.members(blocks_where(pixels, floor, false), bin)
  claim bin_bound(curve, bin, costs.total_load(bins.members(pixels, bin)))
    == bin_bound(curve, bin, costs.total_load(marked)) + costs.total_load(unmarked)

  sum_by_mark(pixels, floor, pixel => if bins.of(pixel.level()) == bin {
    costs.load(pixel)
  } else {
    0
  })

  prove costs.total_load(bins.members(pixels, bin))
    == costs.total_load(marked) + costs.total_load(unmarked)
  if unmarked.first() is some(pixel) {
    bins.a_level_is_within_its_bin(pixel.level())
    curve_rises(curve, pixel.level(), bins.levels(bin).1)
  }
}

proof fn bound_is_exact(curve: Curve, costs: Costs, pixels: [Pixel], end: Int) {
  require 0 <= end <= bins.count, every pixel in pixels { pixel.level() <= curve.unchanged_up_to() }
  decreases end
  claim plain_bound(curve, costs, pixels, end) == costs.total_load(bins.members_before(pixels, end))

  if end > 0 {
    bound_is_exact(curve, costs, pixels, end - 1)
    bins.sum_by_bin(pixels, end - 1, pixel => costs.load(pixel))
    if bins.members(pixels, end - 1).first() is some(pixel) {
      prove pixel.level() <= curve.unchanged_up_to() and bins.of(pixel.level()) == end - 1
      bins.a_level_is_within_its_bin(pixel.level())
      curve_rises(curve, pixel.level(), bins.levels(end - 1).1)
    }
  }
}
