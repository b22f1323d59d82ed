// Adds up one band's load by bin. Vectors work out each pixel's slot and load, and then plain code
// adds them in, which is most of the cost of a survey.

part proofs/tally

import ./bins
import ./blocks { block_size, level_limit }
import ./panel { Costs, max_pixel_load }
import ./picture { Pixel, pixels_of }

// The most pixels for one tally. Any more, and their load could overflow.
pub const max_pixels = 1 << 17

// The pixels that a loop adds in one pass. Unrolled much further, it can be over twice as slow,
// depending on where its code lands.
const group_size = 4

// A vector finds a level's bin by converting it to a float, and taking five bits of the exponent
// and seven of the fraction. That *slot* is different for each bin, apart from black, which has no
// load.
const slot_count = 32 * bins.per_stop
type Slot = u32 where it < slot_count

// From `bins.per_stop` up, the slots are in the order of the bins, and this far ahead of them.
const slot_offset = 5 * bins.per_stop

inline fn slot_of_exact(level: F32) -> Slot { (level.bits() >> 16) % slot_count }

// Clearing a level's low bytes keeps it from being rounded into the next bin. It also leaves few
// enough values for the build to try them all (proofs/tally.stet).
inline fn slot_of(level: u32) -> Slot {
  slot_of_exact(F32(if level < level_limit { top_bytes(level) } else { level & ~0xffff }))
}

inline fn slot_of_small(level: u32) -> Slot {
  require level < level_limit

  slot_of_exact(F32(i32(top_bytes(level))))
}

inline fn top_bytes(level: u32) -> u32 {
  if level < 1 << 16 { level } else { level & ~0xff }
}

// Neighbors often share a bin, and each addition to one total has to wait for the last. So they
// take turns between two, which is nearly twice as fast on a flat picture. With grain, four are
// slower.
type Totals = [[Int; padded_count]; 2]

// If a slot's two totals were a whole number of pages apart, the processor would take them for the
// same one, and wait after all.
const padded_count = slot_count + 256

pub type Tally {
  totals: Totals = [[0; padded_count]; 2],
  // Scratch space, which is here so that it isn't cleared for each block.
  slots: [Slot; block_size] = [0; block_size],
  loads: [Int; block_size] = [0; block_size],
  small_loads: [u32; block_size] = [0; block_size],
  pub readonly added: ProofOnly<List<Pixel>> = proof_only([]),
}

// Whether the totals are those of the pixels that have been added.
pub spec fn Tally.is_right(self, costs: Costs) -> Bool { are_totals(@totals, costs, @added) }

pub inline fn Tally.new() -> Tally {
  claim result.added == [] and every costs: Costs { result.is_right(costs) }

  Tally {}
}

// Adds the first block of these planes, which may be short. Its size isn't a constant, so its loops
// aren't unrolled (see `group_size`).
pub inline fn Tally.add_first_block(
  edit self,
  costs: Costs,
  red: [u32],
  green: [u32],
  blue: [u32],
) {
  require green.size == red.size, blue.size == red.size

  spec block = pixels_of(red, green, blue)[..min(red.size, block_size)]
  proved require @is_right(costs), @added.size + block.size <= max_pixels
  claim @is_right(costs) and @added == old @added + block

  size = min(red.size, block_size)
  for k in 0..size {
    invariant every i in 0..k {
      @slots[i] == slot_of(block[i].level()) and @loads[i] == costs.load(block[i])
    }

    pixel = Pixel { red: red[k], green: green[k], blue: blue[k] }
    @slots[k] = slot_of(pixel.level())
    @loads[k] = costs.load(pixel)
  }

  for k in 0..size {
    invariant are_totals(@totals, costs, @added + block[..k])

    proof add_pixel(costs, @added, block, k)
    @totals[k % 2][@slots[k]] += @loads[k]
  }

  @added = proof_only(@added + block)
}

// Up to this level, a pixel's load fits in 32 bits, and its level in a float. On a large television
// it's about 3,500 nits.
pub fn small_limit(costs: Costs) -> u32 {
  claim result < level_limit
  claim Int(result) * costs.red + Int(result) * costs.green + Int(result) * costs.blue < 1 << 32

  min(u32.max_value() / (costs.red + costs.green + costs.blue), level_limit - 1)
}

// A quicker way to add a whole block that's within `small_limit`.
pub inline fn Tally.add_small_block(
  edit self,
  costs: Costs,
  red: [u32],
  green: [u32],
  blue: [u32],
) {
  require red.size == block_size, green.size == block_size, blue.size == block_size
  require every k in 0..block_size { max(red[k], max(green[k], blue[k])) <= small_limit(costs) }
  spec block = pixels_of(red, green, blue)
  proved require @is_right(costs), @added.size + block.size <= max_pixels
  claim @is_right(costs) and @added == old @added + block

  for k in 0..block_size {
    invariant every i in 0..k {
      @slots[i] == slot_of(block[i].level()) and @small_loads[i] == costs.load(block[i])
    }

    @slots[k] = slot_of_small(max(red[k], max(green[k], blue[k])))
    @small_loads[k] = costs.red * red[k] + costs.green * green[k] + costs.blue * blue[k]
  }

  for first in 0..block_size by group_size {
    invariant are_totals(@totals, costs, @added + block[..first])

    for k in 0..group_size {
      invariant are_totals(@totals, costs, @added + block[..first + k])

      proof add_pixel(costs, @added, block, first + k)
      @totals[k % 2][@slots[first + k]] += @small_loads[first + k]
    }
  }

  @added = proof_only(@added + block)
}

// The load in each bin, up to the one that holds `brightest`.
pub inline fn Tally.by_bin(self, brightest: u32) -> List<Int> {
  claim result.size == bins.of(brightest) + 1
  claim every costs: Costs {
    if @is_right(costs) {
      every bin, load in result { load == costs.total_load(bins.members(@added, bin)) }
    }
  } by {
    prove every bin in 0..bins.count {
      costs.total_load(bins.members(@added, bin))
        == if bin == 0 { 0 } else { slot_load(costs, @added, slot_for(bin)) }
    } by {
      slot_holds_its_bin(costs, @added, bin)
    }
  }

  var loads = List.filled(bins.of(brightest) + 1, 0)
  for level in 1..min(bins.per_stop, loads.size) { loads[level] = @total(slot_of(u32(level))) }
  for bin in bins.per_stop..loads.size { loads[bin] = @total(u32(bin + slot_offset)) }
  loads
}

inline fn Tally.total(self, slot: Slot) -> Int { @totals[0][slot] + @totals[1][slot] }
