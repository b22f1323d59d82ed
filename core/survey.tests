import random

import ./samples { noise, patches, television }

fn expect_plain_answer(costs: Costs, pixels: [Pixel], floor: PanelLight = 0) {
  var loads = List<i128>.filled(bins.count, 0), unmarked_load: i128 = 0
  var marks = List<u64>.filled(pixels.size.ceil_div(stretch_size), 0)
  for i, block in pixels.chunks(block_size) {
    if block.any(pixel => pixel.level() > floor) {
      marks[i / 64] |= u64(1) << (i % 64)
      for pixel in block { loads[bins.of(pixel.level())] += costs.load(pixel) }
    } else {
      unmarked_load += block.sum(pixel => costs.load(pixel))
    }
  }

  survey = Survey.of(Frame.of_pixels(pixels), costs, floor)
  expect survey.pixel_count == pixels.size and survey.loads == loads
  expect survey.marks == marks and survey.unmarked_load == unmarked_load
  expect pixels.map(pixel => pixel.level()).max() == survey.brightest
}

test "vectors match the plain version at any size" (seed: Int, extra: u8, costs: Costs) {
  var rng = random.new(seed)
  for bits in [8, 18, 32] {
    expect_plain_answer(costs, noise(edit rng, 1 + Int(extra), bits))
  }
}

test "only blocks that pass the floor are marked" (seed: Int, floor: PanelLight, costs: Costs) {
  var rng = random.new(seed)
  expect_plain_answer(costs, patches(edit rng, 1 + rng.below(2 * stretch_size), floor), floor)
}

test "loads are exact on both sides of the limit of 32 bits" (costs: Costs, extra: u8) {
  cheapest = Costs { red: 1, green: 1, blue: 1 }
  panel_costs = each(costs, cheapest)
  level = tally.small_limit(panel_costs) + u32(each(0, 1))
  expect_plain_answer(panel_costs, List.filled(block_size + Int(extra), Pixel.gray(level)))
}

test "a frame of several bands is surveyed to its last pixel" {
  var rng = random.new(1)
  expect_plain_answer(television.costs, noise(edit rng, band_size + 77, 24))
  expect_plain_answer(television.costs, patches(edit rng, band_size + 77, 500_000), 500_000)
}

test "the brightest light on the costliest panel doesn't overflow" {
  costs = Costs { red: 5000, green: 5000, blue: 5000 }
  expect_plain_answer(costs, List.filled(2 * band_size, Pixel.gray(u32.max_value())))
  expect_plain_answer(costs, List.filled(stretch_size, Pixel.gray(16_000_000)), 16_000_000)
}
