// Applies a curve in F32, which has twice the lanes of F64, and still gives exactly the integer
// answers. Every level here is a whole number that an F32 holds exactly. Only quotients are
// estimated, and each is then corrected by its exact remainder.

part proofs/narrow

import ./blocks {
  LightSums, block_size, is_within, lane_sums, lanes, level_at, level_limit, load_of_planes, rows,
}
import ./curve { Curve, low_tones_are_unchanged }
import ./panel { Costs }
import ./picture { Pixel, pixel_at }

// No quotient is larger than the peak. Below this, which is 4,194 nits, an estimate that has been
// rounded twice, by at most 2^-24 of its size each time, is off by less than a half.
const peak_limit = 1 << 22

// The most pixels for one call. Any more, and their sums could overflow.
pub const max_pixels = lanes * ((1 << 32) / peak_limit)

// An F32 near this has no bits for a fraction. So adding it rounds a number to the nearest whole
// one, and leaves that in the low bits of the sum.
const rounder: F32 = 12_582_912.0

type Row = [u32; lanes]
type Block = [[F32; lanes]; rows]
type Scaled = u32 where it < peak_limit

// A knee below half of the peak could take a divisor past `level_limit`. A mapper never chooses
// one.
pub fn suits(curve: Curve) -> Bool { curve.peak < peak_limit and 2 * curve.knee >= curve.peak }

// Maps whole blocks, up to the first that reaches `level_limit`. Returns how many pixels that was,
// and their load.
pub simd fn map_blocks(
  curve: Curve,
  costs: Costs,
  edit red: [u32],
  edit green: [u32],
  edit blue: [u32],
) -> (Size, Int) {
  require suits(curve), red.size <= max_pixels, green.size == red.size, blue.size == red.size
  claim result.0 <= red.size
  claim result.1 == load_of_planes(costs, red[..result.0], green[..result.0], blue[..result.0])
  claim every i in 0..red.size {
    was = pixel_at(old red, old green, old blue, i)
    if i < result.0 {
      is_mapped(curve, was, pixel_at(red, green, blue, i))
    } else {
      pixel_at(red, green, blue, i) == was
    }
  }

  var sums = LightSums.new(), start: Size = 0
  while start + block_size <= red.size {
    invariant start <= red.size and start % block_size == 0
    invariant sums.is_at_most(start / lanes * (peak_limit - 1))
    invariant sums.total_load(costs)
      == load_of_planes(costs, red[..start], green[..start], blue[..start])
    invariant every i in 0..red.size {
      was = pixel_at(old red, old green, old blue, i)
      if i < start {
        is_mapped(curve, was, pixel_at(red, green, blue, i))
      } else {
        pixel_at(red, green, blue, i) == was
      }
    }

    reds = red[start..start + block_size]
    greens = green[start..start + block_size]
    blues = blue[start..start + block_size]
    if is_within(reds, greens, blues, u32(curve.unchanged_up_to())) {
      proof blocks.extend_planes(costs, red, green, blue, start, start + block_size)
      prove every i in start..start + block_size {
        is_mapped(curve, pixel_at(red, green, blue, i), pixel_at(red, green, blue, i))
      } by {
        prove pixel_at(reds, greens, blues, i - start).level() <= curve.unchanged_up_to()
        low_tones_are_unchanged(curve, pixel_at(red, green, blue, i))
      }

      blocks.prefetch_block(red, green, blue, start)
      sums.add_row(lane_sums(reds), lane_sums(greens), lane_sums(blues))
      start += block_size
      continue
    }

    passes_knee = not is_within(reds, greens, blues, u32(curve.knee))
    if passes_knee and not is_within(reds, greens, blues, level_limit - 1) { break }

    (red_sums, green_sums, blue_sums) =
      map_block(curve, passes_knee, edit red, edit green, edit blue, start)
    proof blocks.extend_planes(costs, red, green, blue, start, start + block_size)
    sums.add_row(red_sums, green_sums, blue_sums)
    start += block_size
  }

  (start, sums.load(costs))
}

// Returns the sum in each lane of each plane.
inline fn map_block(
  curve: Curve,
  passes_knee: Bool,
  edit red: [u32],
  edit green: [u32],
  edit blue: [u32],
  start: Size,
) -> (Row, Row, Row) {
  require start + block_size <= red.size, green.size == red.size, blue.size == red.size
  spec end = start + block_size
  proved require every k in 0..block_size {
    level_at(red[start..end], green[start..end], blue[start..end], k)
      <= if passes_knee { level_limit - 1 } else { curve.knee }
  }

  claim is_summed(result.0, old red, red, start)
  claim is_summed(result.1, old green, green, start)
  claim is_summed(result.2, old blue, blue, start)
  claim every i in start..end {
    is_mapped(curve, pixel_at(old red, old green, old blue, i), pixel_at(red, green, blue, i))
  }

  reds = red[start..start + block_size]
  greens = green[start..start + block_size]
  blues = blue[start..start + block_size]
  spec input = picture.pixels_of(reds, greens, blues)
  var levels: Block = [[0.0; lanes]; rows], inverses: Block = [[0.0; lanes]; rows]
  for row in 0..rows {
    for k in 0..lanes {
      invariant every i in 0..row * lanes + k {
        holds_level(curve, input[i], levels[i / lanes][i % lanes], inverses[i / lanes][i % lanes])
      }

      levels[row][k] = float_level(curve, level_at(reds, greens, blues, row * lanes + k))
      inverses[row][k] = 1.0 / levels[row][k]
    }
  }

  var shown = copy levels
  if passes_knee {
    for row in 0..rows {
      for k in 0..lanes { shown[row][k] = bright_shoulder(curve, levels[row][k]) }
    }
  }

  spec bright = shown
  prove every row in 0..rows {
    every k in 0..lanes {
      identical(
        bright[row][k],
        if passes_knee { bright_shoulder(curve, levels[row][k]) } else { levels[row][k] },
      )
    }
  }

  if curve.ceiling < curve.peak {
    for row in 0..rows {
      invariant is_mixed(curve, shown, bright, levels, inverses, row * lanes)

      for k in 0..lanes {
        invariant is_mixed(curve, shown, bright, levels, inverses, row * lanes + k)

        dim = dim_shoulder(curve, levels[row][k], inverses[row][k])
        shown[row][k] = mix(curve, dim, shown[row][k])
      }
    }
  }

  red_sums = scale_block(edit red, start, shown, levels, inverses)
  green_sums = scale_block(edit green, start, shown, levels, inverses)
  blue_sums = scale_block(edit blue, start, shown, levels, inverses)
  (red_sums, green_sums, blue_sums)
}

// What `map_block` does in one lane.
fn map_lane(curve: Curve, passes_knee: Bool, pixel: Pixel) -> Pixel {
  level = float_level(curve, pixel.level())
  inverse = 1.0 / level
  shown = shown_level(curve, passes_knee, level, inverse)
  Pixel {
    red: scale(pixel.red, shown, level, inverse),
    green: scale(pixel.green, shown, level, inverse),
    blue: scale(pixel.blue, shown, level, inverse),
  }
}

fn shown_level(curve: Curve, passes_knee: Bool, level: F32, inverse: F32) -> F32 {
  bright = if passes_knee { bright_shoulder(curve, level) } else { level }
  if curve.ceiling == curve.peak { return bright }
  mix(curve, dim_shoulder(curve, level, inverse), bright)
}

// Whether a lane's floats give the plain answer for this pixel, whatever else is in its block. They
// always should, but the prover can't follow a rounding that's exact, so that's left to tests.
pub fn is_exact(curve: Curve, pixel: Pixel) -> Bool {
  if pixel.level() >= level_limit { return true }

  plain = curve.map(pixel)
  map_lane(curve, true, pixel) == plain
    and (pixel.level() > curve.knee or map_lane(curve, false, pixel) == plain)
}

pub spec fn is_mapped(curve: Curve, before: Pixel, after: Pixel) -> Bool {
  opaque
  not is_exact(curve, before) or after == curve.map(before)
}

// A darker pixel is treated as if it were at the dark limit, whose gain is 1. That also keeps 0
// from being a divisor.
inline fn float_level(curve: Curve, level: u32) -> F32 {
  larger(to_float(level), F32(max(curve.dark_limit, 1)))
}

// Past its knee, a shoulder is `limit - room² / (excess + room)`, rounded down. That's the formula
// in curve.stet, with a dividend that's the same for every pixel.
inline fn bright_shoulder(curve: Curve, level: F32) -> F32 {
  room = F32(curve.peak - curve.knee)

  // With no room the dividend is 0, so `max(…, 1)` changes no answer.
  divisor = larger(level, F32(curve.knee)) + F32(max(curve.peak - curve.knee, 1) - curve.knee)
  guess = -(room * room) / divisor + rounder
  smaller(level, round_down(guess, -room, room, divisor) + (F32(curve.peak) - rounder))
}

// This shoulder's room is its knee, so its divisor is the level itself.
inline fn dim_shoulder(curve: Curve, level: F32, inverse: F32) -> F32 {
  room = F32(curve.dark_limit)
  guess = inverse.mul_add(-(room * room), rounder)
  round_down(guess, -room, room, level) + (2.0 * room - rounder)
}

inline fn mix(curve: Curve, dim: F32, bright: F32) -> F32 {
  part = F32(curve.ceiling - curve.lowest_ceiling())
  whole = F32(curve.peak - curve.lowest_ceiling())
  gap = bright - dim
  rise = gap.mul_add(part / whole, rounder) - rounder
  mixed = dim + rise
  if is_too_high(rise, gap, part, whole) { mixed - 1.0 } else { mixed }
}

// Multiplies one plane of a block by `shown / level`, rounding down. Returns the sum in each lane.
inline fn scale_block(
  edit plane: [u32],
  start: Size,
  shown: Block,
  levels: Block,
  inverses: Block,
) -> Row {
  require start + block_size <= plane.size
  spec answer = range_list(0, block_size).map(
    i => scale(
      (old plane)[start + i],
      shown[i / lanes][i % lanes],
      levels[i / lanes][i % lanes],
      inverses[i / lanes][i % lanes],
    )
  )
  claim is_summed(result, old plane, plane, start)
  claim every i in 0..block_size {
    plane[start + i] == scale(
      (old plane)[start + i],
      shown[i / lanes][i % lanes],
      levels[i / lanes][i % lanes],
      inverses[i / lanes][i % lanes],
    )
  }

  var scaled = [[Scaled(0); lanes]; rows], sums = [u32(0); lanes]
  for row in 0..rows {
    invariant every i in 0..plane.size {
      plane[i] == if start <= i < start + row * lanes { answer[i - start] } else { (old plane)[i] }
    }

    at = start + row * lanes
    blocks.prefetch(plane, at)
    for k in 0..lanes {
      invariant every i in 0..row * lanes + k { scaled[i / lanes][i % lanes] == answer[i] }

      scaled[row][k] = scale(plane[at + k], shown[row][k], levels[row][k], inverses[row][k])
    }

    for k in 0..lanes { plane[at + k] = scaled[row][k] }
  }

  for k in 0..lanes {
    sums[k] = scaled[0][k] + scaled[1][k] + scaled[2][k] + scaled[3][k]
  }

  proof blocks.lanes_add_up(plane[start..start + block_size], sums)
  sums
}

inline fn scale(light: u32, shown: F32, level: F32, inverse: F32) -> Scaled {
  guess = to_float(light).mul_add(shown * inverse, rounder)

  // `larger` changes nothing, but it shows that this isn't NaN, which `bits` would test for.
  larger(round_down(guess, to_float(light), shown, level), rounder).bits() % peak_limit
}

// Rounds `a * b / divisor` down, given a guess that's one of the whole numbers on either side of
// it. The guess and the result both include `rounder`.
inline fn round_down(guess: F32, a: F32, b: F32, divisor: F32) -> F32 {
  if is_too_high(guess - rounder, a, b, divisor) { guess - 1.0 } else { guess }
}

// Whether `quotient * divisor > a * b`, exactly, for whole numbers with `a * b` within ±2^46.
//
// The rounded product is taken from both sides. What's left on the right is its rounding error,
// which is exact. What's left on the left is exact too, unless it's past ±2^24, and then it's too
// far from the right for rounding to matter.
inline fn is_too_high(quotient: F32, a: F32, b: F32, divisor: F32) -> Bool {
  product = a * b
  quotient.mul_add(divisor, -product) > a.mul_add(b, -product)
}

// Below `level_limit`, nothing wraps. AVX2 converts only signed numbers.
inline fn to_float(light: u32) -> F32 { F32(i32.wrap(light)) }

// These are one instruction each, since they don't look for NaN.
inline fn larger(a: F32, b: F32) -> F32 {
  if a > b { a } else { b }
}

inline fn smaller(a: F32, b: F32) -> F32 {
  if a < b { a } else { b }
}
