// Sorts levels into bins on a logarithmic scale. A bin's levels share their top eight bits, so they
// differ by less than 1%.

pub const per_stop = 128  // A stop is a doubling of the light.
pub const count = 26 * per_stop

pub type Bin = Int where 0 <= it < count

pub inline fn of(level: u32) -> u32 {
  dropped_bits = (level >> 8).bit_width()
  u32(dropped_bits) * per_stop + (level >> dropped_bits)
}

// The lowest and the highest level in a bin.
pub fn levels(bin: Bin) -> (u32, u32) {
  dropped_bits = max(bin / per_stop - 1, 0)
  top_bits = bin - dropped_bits * per_stop
  (u32(top_bits << dropped_bits), u32(((top_bits + 1) << dropped_bits) - 1))
}
