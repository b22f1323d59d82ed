// A made-up 4K film of ten seconds, with smooth gradients, motion and grain.

import highlights { Frame, nit }
import parallel

pub const width = 3840
pub const height = 2160
pub const frames_per_second = 60
pub const frames_per_scene = 100

// The backdrop runs from `low` to `high` nits, and `warmth` is how far it leans from blue to red.
pub table Scene | low: F32 | high: F32 | warmth: F32 | highlight: Highlight | bar_height: Int {
  night_street  | 0.5      | 45.0      | -0.4        | :lamps               | 0
  kitchen       | 20.0     | 300.0     | 0.3         | :window              | 0
  beach         | 150.0    | 1100.0    | -0.15       | :glints              | 0
  night_harbor  | 1.0      | 30.0      | 0.2         | :lamps               | 0
  wide_library  | 20.0     | 300.0     | 0.4         | :window              | 276
  market        | 80.0     | 700.0     | 0.1         | :glints              | 0
}

// Each is repeated on a grid. Its sizes are in pixels.
pub table Highlight | nits: F32 | spacing: F32 | radius: F32 {
  lamps             | 4000.0    | 700.0        | 24.0
  window            | 2500.0    | 4000.0       | 480.0
  glints            | 10_000.0  | 230.0        | 7.0
}

// Draws one of a scene's frames over whatever the frame held.
pub fn draw(scene: Scene, number: Int, edit frame: Frame) {
  require frame.pixel_count() == width * height

  edit red = frame.red[..]
  edit green = frame.green[..]
  edit blue = frame.blue[..]
  parallel.each_index(height, y => {
    edit reds = red.chunk(y, width)
    edit greens = green.chunk(y, width)
    edit blues = blue.chunk(y, width)
    if scene.bar_height <= y < height - scene.bar_height {
      draw_row(scene, number, y, edit reds, edit greens, edit blues)
    } else {
      reds.fill(0)
      greens.fill(0)
      blues.fill(0)
    }
  })
}

simd fn draw_row(
  scene: Scene,
  number: Int,
  y: Int,
  edit red: [u32],
  edit green: [u32],
  edit blue: [u32],
) {
  require red.size == width, green.size == width, blue.size == width

  (low, high, warmth) = (scene.low, scene.high, scene.warmth)
  (nits, spacing, radius) = (scene.highlight.nits, scene.highlight.spacing, scene.highlight.radius)
  pan = 9.0 * F32(number)
  down = F32(y) + 1000.0 + 2.0 * F32(number)
  seed = u32.wrap((number * height + y) * width)
  for x in 0..width {
    across = F32(i32(x)) + pan
    shade = 0.55 * wave(across / 2900.0 + down / 9000.0) + 0.45 * wave(down / 2300.0)
    backdrop = low + (high - low) * shade * shade
    glow = spot(from_middle(across, spacing) / radius, from_middle(down, spacing) / radius)
    light = (backdrop + (nits - backdrop) * glow) * F32(nit)
    tint = warmth + 0.6 * (wave(across / 1700.0 - down / 2600.0) - 0.5)
    noise = scramble(seed +% u32(x))
    red[x] = with_grain(light * (1.0 + at_most(tint, 0.0)), noise)
    green[x] = with_grain(light * (0.95 - 0.4 * tint.abs()), noise >> 10)
    blue[x] = with_grain(light * (1.0 + at_most(-tint, 0.0)), noise >> 20)
  }
}

inline fn at_most(value: F32, limit: F32) -> F32 {
  if value < limit { value } else { limit }
}

// Rises smoothly from 0 to 1 and falls back, once in each turn.
inline fn wave(turns: F32) -> F32 {
  ramp = 2.0 * from_middle(turns, 1.0).abs()
  ramp * ramp * (3.0 - 2.0 * ramp)
}

// How far a position is from the middle of its cell in a grid.
inline fn from_middle(position: F32, spacing: F32) -> F32 {
  position - ((position / spacing).floor() + 0.5) * spacing
}

// A rounded square of radius 1, with a soft edge.
inline fn spot(x: F32, y: F32) -> F32 {
  at_most(3.0 - 3.0 * at_most(x * x * x * x + y * y * y * y, 1.0), 1.0)
}

inline fn scramble(n: u32) -> u32 {
  first = (n ^ (n >> 16)) *% 0x7feb_352d
  second = (first ^ (first >> 15)) *% 0x846c_a68b
  second ^ (second >> 16)
}

// Takes up to 8% off the light, by the noise's lowest ten bits.
inline fn with_grain(light: F32, noise: u32) -> u32 {
  u32((light * (1.0 - F32(i32(noise & 1023)) * 0.00008)).to_int_clamped(0, 10_000 * nit))
}
