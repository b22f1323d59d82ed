// Applies a curve in F64, for a panel that's too bright for narrow.stet.

import ./blocks { block_size, level_limit, load_of_planes }
import ./curve { Curve, low_tones_are_unchanged }
import ./panel { Costs }
import ./picture { Pixel, pixel_at }

// Maps whole blocks, up to the first that reaches `level_limit`. Returns how many pixels that was,
// and their load.
pub simd fn map_blocks(
  curve: Curve,
  costs: Costs,
  edit red: [u32],
  edit green: [u32],
  edit blue: [u32],
) -> (Size, Int) {
  require green.size == red.size, blue.size == red.size
  claim result.0 <= red.size
  claim result.1 == load_of_planes(costs, red[..result.0], green[..result.0], blue[..result.0])
  claim every i in 0..red.size {
    was = pixel_at(old red, old green, old blue, i)
    if i < result.0 {
      is_mapped(curve, was, pixel_at(red, green, blue, i))
    } else {
      pixel_at(red, green, blue, i) == was
    }
  }

  var load = 0, start: Size = 0
  while start + block_size <= red.size {
    invariant start <= red.size and 0 <= load <= start * panel.max_pixel_load
    invariant load == load_of_planes(costs, red[..start], green[..start], blue[..start])
    invariant every i in 0..red.size {
      was = pixel_at(old red, old green, old blue, i)
      if i < start {
        is_mapped(curve, was, pixel_at(red, green, blue, i))
      } else {
        pixel_at(red, green, blue, i) == was
      }
    }

    blocks.prefetch_block(red, green, blue, start)
    edit reds = red[start..start + block_size]
    edit greens = green[start..start + block_size]
    edit blues = blue[start..start + block_size]
    brightest = block_brightest(reds, greens, blues)
    if brightest >= level_limit { break }
    spec input = picture.pixels_of(reds, greens, blues)
    if brightest > curve.unchanged_up_to() {
      map_block(curve, edit reds, edit greens, edit blues)
    } else {
      prove every pixel in input { is_mapped(curve, pixel, pixel) } by {
        low_tones_are_unchanged(curve, pixel)
      }
    }

    load += block_load(costs, reds, greens, blues)

    proof blocks.extend_planes(costs, red, green, blue, start, start + block_size)
    start += block_size
  }

  (start, load)
}

inline fn block_brightest(red: [u32], green: [u32], blue: [u32]) -> u32 {
  require red.size == block_size, green.size == block_size, blue.size == block_size
  claim every k in 0..block_size { pixel_at(red, green, blue, k).level() <= result }

  var brightest: u32 = 0
  for k in 0..block_size {
    brightest = max(brightest, Pixel { red: red[k], green: green[k], blue: blue[k] }.level())
  }

  brightest
}

inline fn block_load(costs: Costs, red: [u32], green: [u32], blue: [u32]) -> Int {
  require red.size == block_size, green.size == block_size, blue.size == block_size
  claim result == load_of_planes(costs, red, green, blue)
  claim 0 <= result <= block_size * panel.max_pixel_load

  var load = 0
  for k in 0..block_size {
    invariant load == load_of_planes(costs, red[..k], green[..k], blue[..k])

    load += costs.load(Pixel { red: red[k], green: green[k], blue: blue[k] })
  }

  load
}

// Vectors can't divide integers, so `map_lane` multiplies by a reciprocal in F64 and rounds down.
// That gives exactly the integer quotient:
//
// - Each quotient goes through at most five roundings, of at most 2^-53 of its size each.
// - The reciprocal is made too large by eight such units, so the result is between 3 and 13 units
//   too large, and can't fall below the whole number that it should round down to.
// - Each dividend is below 2^48, so the next whole number is more than 32 units away.
const nudge = 1.0 + 1.0 / F64(1 << 50)

// Does `Curve.map` for a block whose levels are all below `level_limit`.
inline fn map_block(curve: Curve, edit red: [u32], edit green: [u32], edit blue: [u32]) {
  require red.size == block_size, green.size == block_size, blue.size == block_size
  proved require every k in 0..block_size { pixel_at(red, green, blue, k).level() < level_limit }
  claim every k in 0..block_size {
    is_mapped(curve, pixel_at(old red, old green, old blue, k), pixel_at(red, green, blue, k))
  }

  for k in 0..block_size {
    shown = map_lane(curve, Pixel { red: red[k], green: green[k], blue: blue[k] })
    (red[k], green[k], blue[k]) = (shown.red, shown.green, shown.blue)
  }
}

// Whether a lane's floats give the plain answer for this pixel. As in narrow.stet, that they always
// do is left to tests.
pub fn is_exact(curve: Curve, pixel: Pixel) -> Bool {
  pixel.level() >= level_limit or map_lane(curve, pixel) == curve.map(pixel)
}

pub spec fn is_mapped(curve: Curve, before: Pixel, after: Pixel) -> Bool {
  opaque
  not is_exact(curve, before) or after == curve.map(before)
}

inline fn map_lane(curve: Curve, pixel: Pixel) -> Pixel {
  dark_limit = F64(curve.dark_limit)
  knee = F64(curve.knee)
  dim_room = curve.lowest_ceiling() - curve.dark_limit
  bright_room = curve.peak - curve.knee
  dim_share = F64(curve.peak - curve.ceiling)
  bright_share = F64(curve.ceiling - curve.lowest_ceiling())
  over_shares = nudge / (dim_share + bright_share)

  // Where a divisor could be 0, its dividend is 0 too, so `max(…, 1)` changes no answer.
  level = F64(i32.wrap(max(pixel.level(), 1)))
  dim_base = if level < dark_limit { level } else { dark_limit }
  bright_base = if level < knee { level } else { knee }
  dim_excess = level - dim_base
  bright_excess = level - bright_base
  dim_divisor = dim_excess + F64(max(dim_room, 1))
  bright_divisor = bright_excess + F64(max(bright_room, 1))

  // One division serves all three divisors, since 1 / a is b * c / (a * b * c).
  both_divisors = dim_divisor * bright_divisor
  over_all = nudge / (both_divisors * level)
  over_both = over_all * level
  over_level = over_all * both_divisors

  dim = dim_base + (dim_excess * F64(dim_room) * bright_divisor * over_both).floor()
  bright = bright_base + (bright_excess * F64(bright_room) * dim_divisor * over_both).floor()
  gain = ((dim * dim_share + bright * bright_share) * over_shares).floor() * over_level
  Pixel {
    red: scale(pixel.red, gain),
    green: scale(pixel.green, gain),
    blue: scale(pixel.blue, gain),
  }
}

// Below `level_limit`, nothing here wraps or is clamped. These are the conversions that vectors
// have.
inline fn scale(light: u32, gain: F64) -> u32 {
  u32((F64(i32.wrap(light)) * gain).to_int_clamped(0, level_limit))
}
