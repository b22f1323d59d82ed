// What several modules' tests share.

import random
import ./panel { Costs, Panel }
import ./picture { Frame, Pixel, nit }

// README.md's. It can show 1,000 nits in a highlight, and 200 on the whole screen.
pub const television = Panel {
  peak_nits: 1000,
  budget_milliwatts: 240_000,
  costs: Costs { red: 350, green: 300, blue: 550 },
}

// It can show 250 nits on the whole screen.
pub const brighter_television = Panel { ..television, budget_milliwatts: 300_000 }

// A lamp, which is the first pixel, in front of a wall.
pub fn wall(nits: Int, lamp_nits: Int = 4000) -> Frame {
  lamp = Pixel.gray(u32(lamp_nits * nit))
  Frame.of_pixels([lamp] + List.filled(99, Pixel.gray(u32(nits * nit))))
}

// Each power of two up to 2^bits is as likely as any other, so shadows come up as often as
// highlights.
pub fn any_light(edit rng: random.Rng, bits: Int) -> u32 {
  u32(rng.below(1 << rng.below(bits + 1)))
}

pub fn noise(edit rng: random.Rng, pixel_count: Size, bits: Int) -> List<Pixel> {
  var pixels = List<Pixel>()
  for _ in 0..pixel_count {
    pixels.push(Pixel {
      red: any_light(edit rng, bits),
      green: any_light(edit rng, bits),
      blue: any_light(edit rng, bits),
    })
  }

  pixels
}

// Runs of pixels that reach `limit` and no further, with runs of brighter ones between them. A run
// may be one pixel or many blocks.
pub fn patches(edit rng: random.Rng, pixel_count: Size, limit: Int) -> List<Pixel> {
  var pixels = List<Pixel>(), is_bright = rng.below(2) == 0
  while pixels.size < pixel_count {
    level = u32(if is_bright { limit + 1 + any_light(edit rng, 25) } else { limit })
    for _ in 0..=any_light(edit rng, 12) {
      var channels = [u32(rng.below(level + 1)), u32(rng.below(level + 1)), level]
      channels.swap(2, rng.below(3))
      pixels.push(Pixel { red: channels[0], green: channels[1], blue: channels[2] })
    }

    is_bright = not is_bright
  }

  pixels.truncate(pixel_count)
  pixels
}

// The power model, written out apart from the package's own code. The unit is a microwatt for each
// pixel of the frame.
pub fn total_microwatts(panel: Panel, pixels: [Pixel]) -> Int {
  red = pixels.sum(pixel => Int(pixel.red))
  green = pixels.sum(pixel => Int(pixel.green))
  blue = pixels.sum(pixel => Int(pixel.blue))
  red * panel.costs.red + green * panel.costs.green + blue * panel.costs.blue
}

pub fn is_within_budget(panel: Panel, pixels: [Pixel]) -> Bool {
  total_microwatts(panel, pixels) <= Int(panel.budget_milliwatts) * 1000 * pixels.size
}

// Its budget is anything from nothing to more than it could use, and usually tight.
pub fn any_panel(edit rng: random.Rng, costs: Costs) -> Panel {
  peak_nits = 1 + Int(any_light(edit rng, 14)) % 16_000
  Panel { peak_nits, budget_milliwatts: any_light(edit rng, 24), costs }
}

// Its budget is at most this share of what a full screen at its peak would draw.
pub fn any_tight_panel(edit rng: random.Rng, costs: Costs, percent: Int = 100) -> Panel {
  panel = any_panel(edit rng, costs)
  full_power = Int(costs.red + costs.green + costs.blue) * panel.peak_nits
  Panel { ..panel, budget_milliwatts: u32(rng.below(full_power * percent / 100 + 1)) }
}
