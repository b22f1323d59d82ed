// A made-up film of 12 seconds: a street at night, where a fireball goes up, then snow in the sun,
// and then the street again.

import highlights { Frame, Pixel, nit }

pub const frames_per_second = 24
pub const frame_count = 12 * frames_per_second

// Light in nits.
data Glow { red: F64, green: F64, blue: F64 }

const black = Glow { red: 0.0, green: 0.0, blue: 0.0 }
const sky_blue = Glow { red: 0.3, green: 0.55, blue: 1.0 }
const warm_white = Glow { red: 1.0, green: 0.9, blue: 0.7 }
const snow_white = Glow { red: 0.95, green: 0.97, blue: 1.0 }
const orange = Glow { red: 1.0, green: 0.3, blue: 0.04 }

fn Glow.plus(self, color: Glow, nits: F64) -> Glow {
  Glow {
    red: @red + color.red * nits,
    green: @green + color.green * nits,
    blue: @blue + color.blue * nits,
  }
}

pub fn frame(number: Int, width: Size, height: Size) -> Frame {
  seconds = F64(number) / F64(frames_per_second)
  pixels = List.filled_by(width * height, i => {
    // The screen is 16 units wide and 9 high.
    x = 16.0 * F64(i % width) / F64(width)
    y = 9.0 * F64(i / width) / F64(height)
    glow = if 8.0 <= seconds < 10.0 { snow(x, y) } else { street(x, y, seconds) }
    Pixel { red: light(glow.red), green: light(glow.green), blue: light(glow.blue) }
  })

  Frame.of_pixels(pixels)
}

fn light(nits: F64) -> u32 {
  u32((nits * F64(nit)).to_int() else panic("the film's light is finite"))
}

fn street(x: F64, y: F64, seconds: F64) -> Glow {
  is_building = y > 4.5 + 1.5 * (2.4 * (x / 2.0).floor()).sin()
  is_window = is_building and (6.3 * x).sin() > 0.5 and (6.3 * y).sin() > 0.5
  backdrop = if is_window {
    black.plus(warm_white, 50.0)
  } else {
    black.plus(sky_blue, if is_building { 1.0 } else { 4.0 + 2.0 * y })
  }

  // The fireball swells and dies away between the first and the fifth second.
  fire = max(1.0 - (seconds - 3.0).abs() / 2.0, 0.0)
  backdrop
    .plus(warm_white, 4000.0 * spot(x - 2.0, y - 2.0, 0.3))
    .plus(orange, 10_000.0 * fire * spot(x - 10.5, y - 4.5, 0.1 + 5.0 * fire))
}

fn snow(x: F64, y: F64) -> Glow {
  if y > 4.5 + 0.8 * (0.6 * x).sin() {
    return black.plus(snow_white, 900.0 + 500.0 * (3.0 * y + 1.5 * (0.8 * x).sin()).sin())
  }

  black.plus(sky_blue, 400.0 + 100.0 * y).plus(warm_white, 9000.0 * spot(x - 12.0, y - 1.8, 0.8))
}

// Falls from 1 at the center to nearly 0 a little past the radius.
fn spot(x: F64, y: F64, radius: F64) -> F64 {
  (-((x * x + y * y) / (radius * radius)).powi(2)).exp()
}
