// Adds up one band's load by bin. Vectors work out each pixel's bin and load, and then plain code
// adds them in, which is most of the cost of a survey.

import ./bins
import ./blocks { block_size, level_limit }
import ./panel { Costs }
import ./picture { Pixel }

// Any more, and their load could overflow.
pub const max_pixels = 1 << 17

type Place = u32 where it < bins.count

pub type Tally {
  // Neighbors often share a bin, and each addition to one total has to wait for the last. So they
  // take turns between two, which is nearly twice as fast on a flat picture. With grain, four
  // are slower.
  totals: [[Int; bins.count]; 2] = [[0; bins.count]; 2],
  // Scratch space, which is here so that it isn't cleared for each block.
  places: [Place; block_size] = [0; block_size],
  small_loads: [u32; block_size] = [0; block_size],
}

pub inline fn Tally.new() -> Tally { Tally {} }

pub inline fn Tally.add_pixel(edit self, costs: Costs, pixel: Pixel) {
  @totals[0][bins.of(pixel.level())] += costs.load(pixel)
}

pub inline fn Tally.add_block(edit self, costs: Costs, red: [u32], green: [u32], blue: [u32]) {
  require red.size == block_size, green.size == block_size, blue.size == block_size

  var places = [u32(0); block_size], loads = [0; block_size]
  for k in 0..block_size {
    pixel = Pixel { red: red[k], green: green[k], blue: blue[k] }
    places[k] = bins.of(pixel.level())
    loads[k] = costs.load(pixel)
  }

  for k in 0..block_size { @totals[k % 2][places[k]] += loads[k] }
}

// Up to this level, a pixel's load fits in 32 bits, and a float can find its bin. On a large
// television it's about 3,500 nits.
pub fn small_limit(costs: Costs) -> u32 {
  min(u32.max_value() / (costs.red + costs.green + costs.blue), level_limit - 1)
}

// A quicker `add_block`, for one with no level above `small_limit`. So no load wraps, and nor does
// a total of `max_pixels` loads.
pub inline fn Tally.add_small_block(
  edit self,
  costs: Costs,
  red: [u32],
  green: [u32],
  blue: [u32],
) {
  require red.size == block_size, green.size == block_size, blue.size == block_size

  for k in 0..block_size {
    @places[k] = bins.of_small(max(red[k], max(green[k], blue[k])))
    @small_loads[k] = costs.red *% red[k] +% costs.green *% green[k] +% costs.blue *% blue[k]
  }

  for k in 0..block_size { @totals[k % 2][@places[k]] +%= Int(@small_loads[k]) }
}

// The load in each bin, up to the one that holds `brightest`.
pub inline fn Tally.loads(self, brightest: u32) -> List<Int> {
  List.filled_by(bins.of(brightest) + 1, bin => @totals[0][bin] + @totals[1][bin])
}
