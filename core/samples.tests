// What several modules' tests share.

import random
import ./panel { Costs, Panel }
import ./picture { Pixel }

// It can show 1,000 nits in a highlight, and 250 on the whole screen.
pub const television = Panel {
  peak_nits: 1000,
  budget_milliwatts: 300_000,
  costs: Costs { red: 350, green: 300, blue: 550 },
}

// Each power of two up to 2^bits is as likely as any other, so shadows come up as often as
// highlights.
pub fn any_light(edit rng: random.Rng, bits: Int) -> u32 {
  u32(rng.below(1 << rng.below(bits + 1)))
}

pub fn noise(edit rng: random.Rng, pixel_count: Size, bits: Int) -> List<Pixel> {
  var pixels = List<Pixel>()
  for _ in 0..pixel_count {
    pixels.push(Pixel {
      red: any_light(edit rng, bits),
      green: any_light(edit rng, bits),
      blue: any_light(edit rng, bits),
    })
  }

  pixels
}
