// The shapes that vector code works in. A *row* is one vector's worth of pixels, which is also a
// cache line of each plane. A *block* is several rows, so that their work overlaps.

import masks

import ./panel { Costs }

pub const lanes = 16
pub const rows = 4
pub const block_size = rows * lanes

// Floats hold and divide levels exactly only below this, which is 16,777 nits.
pub const level_limit = 1 << 24

// The processor's own prefetching stops at each page. Half or twice this distance is slower.
const prefetch_distance = 1024

// Starts loading a row that comes well after the one at `start`.
pub inline fn prefetch(red: [u32], green: [u32], blue: [u32], start: Size) {
  red.prefetch(start + prefetch_distance)
  green.prefetch(start + prefetch_distance)
  blue.prefetch(start + prefetch_distance)
}

pub inline fn any_above(levels: [u32; lanes], limit: u32) -> Bool {
  masks.bitmask_x16(k => levels[k] > limit) != 0
}

// Each channel's light, added up in each lane. A load is linear, so the costs can wait until the
// end. Callers add few enough rows that a lane never wraps.
pub type LightSums {
  red: [u32; lanes] = [0; lanes],
  green: [u32; lanes] = [0; lanes],
  blue: [u32; lanes] = [0; lanes],
}

pub fn LightSums.new() -> LightSums { LightSums {} }

pub inline fn LightSums.add_row(edit self, red: [u32], green: [u32], blue: [u32]) {
  require red.size >= lanes, green.size >= lanes, blue.size >= lanes

  for k in 0..lanes {
    @red[k] +%= red[k]
    @green[k] +%= green[k]
    @blue[k] +%= blue[k]
  }
}

pub inline fn LightSums.load(self, costs: Costs) -> Int {
  var load = 0
  for k in 0..lanes {
    load += Int(costs.red) * @red[k] + Int(costs.green) * @green[k] + Int(costs.blue) * @blue[k]
  }

  load
}
