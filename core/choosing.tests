import random

import ./panel { Costs }
import ./picture { Frame, Pixel, nit }
import ./samples {
  any_panel, any_tight_panel, brighter_television, is_within_budget, noise, patches,
  total_microwatts,
}

fn curve_for(panel: Panel, pixels: [Pixel]) -> Curve {
  survey = Survey.of(Frame.of_pixels(pixels), panel.costs, dark_limit(panel))
  knee = ideal_knee(panel, survey.brightest)
  curve_with(panel, knee, affordable_ceiling(panel, knee, survey))
}

test "the knee is highest for a picture that just fits" {
  expect ideal_knee(brighter_television, 0) == 500 * nit
  expect ideal_knee(brighter_television, 800 * nit) == 800 * nit
  expect ideal_knee(brighter_television, 1000 * nit) == 1000 * nit
  expect ideal_knee(brighter_television, 1100 * nit) == 900 * nit
  expect ideal_knee(brighter_television, u32.max_value()) == 500 * nit
}

test "a small highlight gets the whole peak" {
  pixels = List.filled(99, Pixel.gray(20 * nit)) + [Pixel.gray(4000 * nit)]
  expect curve_for(brighter_television, pixels).ceiling == 1000 * nit
}

test "a screen of one bright color uses 99% to 100% of the budget" (extra: u32) {
  light = u32(260 * nit + extra % (each(100, 10_000, 1_000_000) * nit))
  pixel = each(Pixel.gray(light), Pixel { red: 0, green: 0, blue: 3 * light })
  shown = curve_for(brighter_television, [pixel]).map(pixel)
  expect 297_000_000 <= total_microwatts(brighter_television, [shown]) <= 300_000_000
}

test "a wall that's just over the budget doesn't crush the lamp in front of it" {
  lamp = Pixel.gray(4000 * nit)
  within = curve_for(brighter_television, List.filled(999, Pixel.gray(248 * nit)) + [lamp])
  over = curve_for(brighter_television, List.filled(999, Pixel.gray(253 * nit)) + [lamp])
  expect within.ceiling == 1000 * nit and over.ceiling < 1000 * nit
  expect over.map(lamp).level() >= within.map(lamp).level() / 100 * 97
}

test "any frame can afford its curve, on any panel" (seed: Int, extra: u8, costs: Costs) {
  var rng = random.new(seed)
  panel = any_panel(edit rng, costs)
  for bits in [8, 24, 32] {
    pixels = noise(edit rng, 1 + Int(extra), bits)
    curve = curve_for(panel, pixels)
    expect is_within_budget(panel, pixels.map(pixel => curve.map(pixel)))
  }
}

// A ceiling between two others is found from their bounds, so those can't count on any rounding.
test "the bound is never below the load, even before rounding, for a lone pixel at either end of any bin" {
  curve = Curve { dark_limit: 40, knee: 500 * nit, ceiling: each(80, 1000 * nit), peak: 1000 * nit }
  for bin in 1..bins.count {
    (lowest, highest) = bins.levels(bin)
    for level in [lowest, highest] {
      pixel = Pixel.gray(level)
      survey = Survey.of(Frame.of_pixels([pixel]), brighter_television.costs, 0)
      bound = load_at_most(curve, survey)
      expect bound >= brighter_television.costs.load(curve.map(pixel))
      expect bound * lowest
        >= i128(brighter_television.costs.load(pixel)) * min(curve.at(level), lowest)
    }
  }
}

test "an outline gives the same ceiling as the frame itself, for any knee" (
  seed: Int,
  costs: Costs,
  is_likely_costly: Bool,
) {
  var rng = random.new(seed)
  panel = any_tight_panel(edit rng, costs)
  pixels = patches(edit rng, 1 + rng.below(200), rng.below(panel.peak()))
  frame = Frame.of_pixels(pixels)

  outline = Outline.of(frame, panel, is_likely_costly)
  survey = Survey.of(frame, costs, 0)
  expect outline.brightest == survey.brightest
  for rise in [0, 1, rng.below(lowest_knee(panel)), lowest_knee(panel)] {
    knee = lowest_knee(panel) + rise
    expect outline.affordable_ceiling(panel, knee) == affordable_ceiling(panel, knee, survey)
  }
}

test "an outline knows of a frame that only a high knee takes over the budget" {
  pixels = List.filled(72, Pixel.gray(0)) + List.filled(28, Pixel.gray(1000 * nit))
  outline = Outline.of(Frame.of_pixels(pixels), brighter_television, each(false, true))
  expect outline.affordable_ceiling(brighter_television, 500 * nit) == 1000 * nit
  expect outline.affordable_ceiling(brighter_television, 1000 * nit) < 900 * nit
}
