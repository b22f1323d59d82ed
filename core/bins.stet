// Sorts levels into bins on a logarithmic scale. A bin's levels share their top eight bits, so they
// differ by less than 1%.

import ./picture { Pixel }

pub const per_stop = 128  // A stop is a doubling of the light.
pub const count = 26 * per_stop

pub type Bin = Int where 0 <= it < count

pub inline fn of(level: u32) -> u32 {
  claim result < count

  dropped_bits = (level >> 8).bit_width()
  u32(dropped_bits) * per_stop + (level >> dropped_bits)
}

// The lowest and the highest level in a bin.
pub fn levels(bin: Bin) -> (u32, u32) {
  claim result.0 <= result.1 and 128 * result.1 <= 129 * result.0

  dropped_bits = max(bin / per_stop - 1, 0)
  top_bits = bin - dropped_bits * per_stop
  (u32(top_bits << dropped_bits), u32(((top_bits + 1) << dropped_bits) - 1))
}

pub proof fn a_level_is_within_its_bin(level: u32) {
  claim levels(of(level)).0 <= level <= levels(of(level)).1
}

pub proof fn bins_rise(darker: u32, brighter: u32) {
  require darker <= brighter
  claim of(darker) <= of(brighter)
}

pub spec fn members(pixels: [Pixel], bin: Int) -> [Pixel] {
  pixels.filter(pixel => of(pixel.level()) == bin)
}

// The members of all the bins before `end`.
pub spec fn members_before(pixels: [Pixel], end: Int) -> [Pixel] {
  pixels.filter(pixel => of(pixel.level()) < end)
}

pub proof fn sum_by_bin(pixels: [Pixel], bin: Int, f: fn(Pixel) -> Int) {
  claim members_before(pixels, bin + 1).sum(f)
    == members_before(pixels, bin).sum(f) + members(pixels, bin).sum(f)
  claim members_before(pixels, bin + 1).size
    == members_before(pixels, bin).size + members(pixels, bin).size
}

pub proof fn every_pixel_has_a_bin(pixels: [Pixel]) {
  claim members_before(pixels, 0) == [] and members_before(pixels, count) == pixels
}
