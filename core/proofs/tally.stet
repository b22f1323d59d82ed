// Why a tally's slots hold the loads of the bins.

part of tally

// The prover doesn't know a float's bits, so the build works out every case that's needed. A value
// of this type can't be made unless they all pass.
type CheckedSlots { tops: u32 }
  where tops <= 1 << 16
    and (every top in 1..tops { has_its_bins_slot(u32(top)) })
    and (every top in 256..tops {
      has_its_bins_slot(u32(top << 8)) and has_its_bins_slot(u32(top << 16))
    })

const checked_slots = CheckedSlots { tops: 1 << 16 }

fn has_its_bins_slot(level: u32) -> Bool {
  bin_in(slot_of_exact(F32(level))) == bins.of(level)
    and (level < bins.per_stop or slot_of_exact(F32(level)) == bins.of(level) + slot_offset)
}

// Below `bins.per_stop`, a bin has just one level. This puts it together again from its float.
fn bin_in(slot: Slot) -> Int {
  exponent = Int(slot / bins.per_stop + 1) % 32
  if exponent < 7 {
    (bins.per_stop + slot % bins.per_stop) >> (7 - exponent)
  } else {
    Int(slot) - slot_offset
  }
}

spec fn slot_for(bin: bins.Bin) -> Int {
  if bin < bins.per_stop { slot_of(u32(bin)) } else { bin + slot_offset }
}

proof fn slots_match_bins(level: u32) {
  require level > 0
  claim slot_of(level) == slot_for(bins.of(level)) and bin_in(slot_of(level)) == bins.of(level)

  prove checked_slots.tops == 1 << 16

  // Without its low bytes, a level is one of those that were tried, and is in the same bin.
  if level >= level_limit {
    prove level & ~0xffff == (level >> 16) << 16
      and bins.of(level & ~0xffff) == bins.of(level) by bits
  } else if level >= 1 << 16 {
    prove level & ~0xff == (level >> 8) << 8 and bins.of(level & ~0xff) == bins.of(level) by bits
  }
}

spec fn slot_load(costs: Costs, pixels: [Pixel], slot: Int) -> Int {
  claim 0 <= result <= max_pixel_load * pixels.size

  pixels.sum(pixel => if slot_of(pixel.level()) == slot { costs.load(pixel) } else { 0 })
}

spec fn are_totals(totals: Totals, costs: Costs, pixels: [Pixel]) -> Bool {
  every slot in 0..slot_count {
    totals[0][slot] >= 0
      and totals[1][slot] >= 0
      and totals[0][slot] + totals[1][slot] == slot_load(costs, pixels, slot)
  }
}

proof fn add_pixel(costs: Costs, earlier: [Pixel], block: [Pixel], k: Int) {
  require 0 <= k < block.size
  claim every slot in 0..slot_count {
    slot_load(costs, earlier + block[..k + 1], slot)
      == slot_load(costs, earlier + block[..k], slot)
        + if slot_of(block[k].level()) == slot { costs.load(block[k]) } else { 0 }
  }
}

proof fn slot_holds_its_bin(costs: Costs, pixels: [Pixel], bin: bins.Bin) {
  decreases pixels.size
  claim costs.total_load(bins.members(pixels, bin))
    == if bin == 0 { 0 } else { slot_load(costs, pixels, slot_for(bin)) }

  if pixels.last() is some(last) {
    slot_holds_its_bin(costs, pixels[..pixels.size - 1], bin)
    if last.level() > 0 { slots_match_bins(last.level()) }
    prove bin == 0 or bin_in(u32(slot_for(bin))) == bin
  }
}
