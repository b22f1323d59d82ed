// The shapes that vector code works in. A *row* is one vector's worth of pixels, which is also a
// cache line of each plane. A *block* is several rows, so that their work overlaps.

import masks { Lane16 }

import ./panel { Costs }
import ./picture { pixels_of }

pub const lanes = 16
pub const rows = 4
pub const block_size = rows * lanes

// Floats hold and divide levels exactly only below this, which is 16,777 nits.
pub const level_limit = 1 << 24

// In pixels. The processor's own prefetching stops at the end of each page.
const prefetch_distance = 1024

// Starts loading a row that comes well after the one at `start`.
pub inline fn prefetch(plane: [u32], start: Size) { plane.prefetch(start + prefetch_distance) }

pub inline fn prefetch_block(red: [u32], green: [u32], blue: [u32], start: Size) {
  for row in 0..rows {
    prefetch(red, start + row * lanes)
    prefetch(green, start + row * lanes)
    prefetch(blue, start + row * lanes)
  }
}

// The highest level in one lane of a block.
pub inline fn lane_top(red: [u32], green: [u32], blue: [u32], lane: Lane16) -> u32 {
  require red.size == block_size, green.size == block_size, blue.size == block_size

  max(
    max(level_at(red, green, blue, lane), level_at(red, green, blue, lane + lanes)),
    max(level_at(red, green, blue, lane + 2 * lanes), level_at(red, green, blue, lane + 3 * lanes)),
  )
}

pub inline fn level_at(red: [u32], green: [u32], blue: [u32], i: Size) -> u32 {
  require i < red.size, i < green.size, i < blue.size

  max(red[i], max(green[i], blue[i]))
}

// Whether no level in a block is above `limit`. The claim is what frees later arithmetic of its
// guards, and callers don't use it if this is marked `inline`.
pub fn is_within(red: [u32], green: [u32], blue: [u32], limit: u32) -> Bool {
  require red.size == block_size, green.size == block_size, blue.size == block_size
  claim if result {
    every k in 0..block_size { max(red[k], max(green[k], blue[k])) <= limit }
  }

  claim result or any k in 0..block_size { max(red[k], max(green[k], blue[k])) > limit }

  masks.bitmask_x16(lane => lane_top(red, green, blue, lane) > limit) == 0
}

// Adds up each lane of one plane of a block.
pub inline fn lane_sums(plane: [u32]) -> [u32; lanes] {
  require plane.size == block_size, plane.all(light => light < level_limit)
  claim every k in 0..lanes { result[k] == lane_sum(plane, k) }
  claim result.sum() == plane.sum() by { lanes_add_up(plane, result) }

  var sums = [u32(0); lanes]
  for k in 0..lanes {
    sums[k] = plane[k] + plane[k + lanes] + plane[k + 2 * lanes] + plane[k + 3 * lanes]
  }

  sums
}

pub spec fn lane_sum(plane: [u32], k: Int) -> Int {
  require plane.size == block_size, 0 <= k < lanes

  plane[k] + plane[k + lanes] + plane[k + 2 * lanes] + plane[k + 3 * lanes]
}

pub proof fn lanes_add_up(plane: [u32], sums: [u32]) {
  require plane.size == block_size, sums.size == lanes
  require every k in 0..lanes { sums[k] == lane_sum(plane, k) }
  claim sums.sum() == plane.sum()

  prove every n in 0..=lanes {
    sums[..n].sum()
      == plane[..n].sum()
        + plane[lanes..lanes + n].sum()
        + plane[2 * lanes..2 * lanes + n].sum()
        + plane[3 * lanes..3 * lanes + n].sum()
  }
}

// The load of some light in each channel, wherever it's shown.
pub spec fn load_of_planes(costs: Costs, red: [u32], green: [u32], blue: [u32]) -> Int {
  costs.red * red.sum() + costs.green * green.sum() + costs.blue * blue.sum()
}

pub proof fn extend_planes(
  costs: Costs,
  red: [u32],
  green: [u32],
  blue: [u32],
  start: Int,
  end: Int,
) {
  require 0 <= start <= end <= red.size, green.size == red.size, blue.size == red.size
  claim load_of_planes(costs, red[..end], green[..end], blue[..end])
    == load_of_planes(costs, red[..start], green[..start], blue[..start])
      + load_of_planes(costs, red[start..end], green[start..end], blue[start..end])
}

pub proof fn planes_add_up(costs: Costs, red: [u32], green: [u32], blue: [u32]) {
  require green.size == red.size, blue.size == red.size
  decreases red.size
  claim costs.total_load(pixels_of(red, green, blue)) == load_of_planes(costs, red, green, blue)

  if red.size > 0 {
    spec last = red.size - 1
    planes_add_up(costs, red[..last], green[..last], blue[..last])
  }
}

// Each channel's light, added up in each lane. A load is linear, so the costs can wait until the
// end. A lane has room for 256 rows of levels below `level_limit`.
pub type LightSums {
  red: [u32; lanes] = [0; lanes],
  green: [u32; lanes] = [0; lanes],
  blue: [u32; lanes] = [0; lanes],
}

pub spec fn LightSums.total_load(self, costs: Costs) -> Int {
  load_of_planes(costs, @red, @green, @blue)
}

pub spec fn LightSums.is_at_most(self, limit: Int) -> Bool {
  every k in 0..lanes {
    @red[k] <= limit and @green[k] <= limit and @blue[k] <= limit
  }
}

pub fn LightSums.new() -> LightSums {
  claim result.is_at_most(0)
  claim every costs: Costs { result.total_load(costs) == 0 }

  LightSums {}
}

pub inline fn LightSums.add_row(edit self, red: [u32], green: [u32], blue: [u32]) {
  require red.size >= lanes, green.size >= lanes, blue.size >= lanes
  claim every k in 0..lanes {
    @red[k] == old @red[k] + red[k]
      and @green[k] == old @green[k] + green[k]
      and @blue[k] == old @blue[k] + blue[k]
  }

  claim every costs: Costs {
    @total_load(costs)
      == (old self).total_load(costs)
        + load_of_planes(costs, red[..lanes], green[..lanes], blue[..lanes])
  }

  for k in 0..lanes {
    invariant @red.sum() == (old @red).sum() + red[..k].sum()
    invariant @green.sum() == (old @green).sum() + green[..k].sum()
    invariant @blue.sum() == (old @blue).sum() + blue[..k].sum()

    @red[k] += red[k]
    @green[k] += green[k]
    @blue[k] += blue[k]
  }
}

pub inline fn LightSums.load(self, costs: Costs) -> Int {
  claim result == @total_load(costs)

  var load = 0
  for k in 0..lanes {
    invariant load == load_of_planes(costs, @red[..k], @green[..k], @blue[..k])

    load += Int(costs.red) * @red[k] + Int(costs.green) * @green[k] + Int(costs.blue) * @blue[k]
  }

  load
}
