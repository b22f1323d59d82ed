import random

import ./samples { noise, television }

fn expect_plain_answer(costs: Costs, pixels: [Pixel]) {
  var loads = List<i128>.filled(bins.count, 0)
  for pixel in pixels { loads[bins.of(pixel.level())] += costs.load(pixel) }

  survey = Survey.of(Frame.of_pixels(pixels), costs)
  expect survey.pixel_count == pixels.size and survey.loads == loads
  expect pixels.map(pixel => pixel.level()).max() == survey.brightest
}

test "vectors match the plain version at any size" (seed: Int, extra: u8, costs: Costs) {
  var rng = random.new(seed)
  expect_plain_answer(costs, noise(edit rng, 1 + Int(extra), 32))
}

test "a frame of several bands is surveyed to its last pixel" {
  var rng = random.new(1)
  expect_plain_answer(television.costs, noise(edit rng, band_size + 77, 24))
}

test "the brightest light on the costliest panel doesn't overflow" {
  pixels = List.filled(2 * band_size, Pixel.gray(u32.max_value()))
  expect_plain_answer(Costs { red: 5000, green: 5000, blue: 5000 }, pixels)
}
