import random
import ./blocks { level_limit }
import ./samples { noise, patches, television }

const highest_peak = 16_000_000
const highest_narrow_peak = (1 << 22) - 1

fn expect_plain_answer(curve: Curve, costs: Costs, pixels: [Pixel], floor: Int = 0) {
  var frame = Frame.of_pixels(pixels)
  surveyed = Survey.of(frame, costs, floor)
  load = map_frame(curve, costs, surveyed, edit frame)

  var expected_load: i128 = 0
  for i, pixel in pixels {
    expected = curve.map(pixel)
    expect frame.pixel(i) == expected
    expect is_exact(curve, pixel) and wide.is_exact(curve, pixel)
    expected_load += costs.load(expected)
  }

  expect load == expected_load
}

// The ends of a range are where divisors reach 0, so they come up half the time.
fn any_between(edit rng: random.Rng, low: Int, high: Int) -> Int {
  match rng.below(4) {
    0 => low
    1 => high
    else => low + rng.below(high - low + 1)
  }
}

// Each test that calls this runs once with a curve that suits F32, and once with any curve at all.
fn any_curve(edit rng: random.Rng) -> Curve {
  is_narrow = each(true, false)
  peak = any_between(edit rng, 1, if is_narrow { highest_narrow_peak } else { highest_peak })
  dark_limit = any_between(edit rng, 0, (peak - 1) / 2)
  lowest_knee = max(2 * dark_limit, if is_narrow { peak.ceil_div(2) } else { 0 })
  knee = any_between(edit rng, lowest_knee, peak)
  Curve { dark_limit, knee, ceiling: any_between(edit rng, 2 * dark_limit, peak), peak }
}

test "vectors match the plain version on any curve and size" (seed: Int, extra: u8, costs: Costs) {
  var rng = random.new(seed)
  curve = any_curve(edit rng)
  for bits in [24, 25, 32] {
    expect_plain_answer(curve, costs, noise(edit rng, block_size + Int(extra), bits))
  }
}

test "vectors match around each bend of the curve, and at their own limit" (seed: Int) {
  var rng = random.new(seed)
  curve = any_curve(edit rng)
  edges: List<Int> = [curve.dark_limit, curve.knee, curve.peak, level_limit]
  for edge in edges {
    first = max(edge - block_size, 1)
    pixels = List.filled_by(2 * block_size, i => {
      Pixel { red: u32(first + i), green: u32(first + i - 1), blue: 1 }
    })

    expect_plain_answer(curve, television.costs, pixels)
  }
}

// Returns the light whose product with `shown` is just short of a multiple of `level`.
fn nearest_miss(shown: Int, level: Int) -> u32 {
  var remainder = level, next_remainder = shown, factor = 0, next_factor = 1
  while next_remainder > 0 {
    quotient = remainder / next_remainder
    (remainder, next_remainder) = (next_remainder, remainder - quotient * next_remainder)
    (factor, next_factor) = (next_factor, factor - quotient * next_factor)
  }

  u32((-factor).floor_mod(level))
}

test "vectors don't round up a quotient that's as near to whole as it can be" (seed: Int) {
  var rng = random.new(seed), pixels = List<Pixel>()
  curve = any_curve(edit rng)
  for _ in 0..block_size {
    level = u32(level_limit - 1 - rng.below(1 << 20))
    pixels.push(Pixel { red: level, green: nearest_miss(curve.at(level), level), blue: 0 })
  }

  expect_plain_answer(curve, television.costs, pixels)
}

// An estimate is furthest off where the quotient is largest.
test "vectors match where every channel comes out near the peak" (seed: Int) {
  var rng = random.new(seed), pixels = List<Pixel>()
  curve = any_curve(edit rng)
  for _ in 0..2 * block_size {
    level = u32(any_between(edit rng, curve.peak, level_limit - 1))
    pixels.push(Pixel {
      red: level - 1,
      green: level - u32(rng.below(level / 64 + 1)),
      blue: level,
    })
  }

  expect_plain_answer(curve, television.costs, pixels)
}

test "the sums of the brightest output don't wrap" {
  peak = each(highest_narrow_peak, highest_narrow_peak + 1)
  curve = Curve { dark_limit: 0, knee: peak, ceiling: peak, peak }
  pixels = List.filled(narrow.max_pixels + block_size, Pixel.gray(level_limit - 1))
  expect_plain_answer(curve, Costs { red: 5000, green: 5000, blue: 5000 }, pixels, highest_peak)
}

test "a frame of several bands is mapped to its last pixel" {
  var rng = random.new(1)
  curve = Curve { dark_limit: 62_500, knee: 500_000, ceiling: 700_000, peak: 1_000_000 }
  expect_plain_answer(curve, television.costs, noise(edit rng, 2 * survey.band_size + 77, 24))
}

test "blocks are skipped only if the curve leaves them alone" (seed: Int, costs: Costs) {
  var rng = random.new(seed)
  curve = any_curve(edit rng)
  floor = min(curve.unchanged_up_to() + rng.below(2), highest_peak)
  expect_plain_answer(
    curve,
    costs,
    patches(edit rng, 1 + rng.below(2 * stretch_size), floor),
    floor,
  )
}

test "marks are followed through a frame of several bands" {
  var rng = random.new(1)
  curve = Curve { dark_limit: 62_500, knee: 500_000, ceiling: 1_000_000, peak: 1_000_000 }
  pixels = patches(edit rng, survey.band_size + job_size + 77, curve.knee)
  expect_plain_answer(curve, television.costs, pixels, curve.knee)
}

// A shoulder divides the square of its room by `excess + room`.
test "floats are exact where a shoulder's quotient is whole, or all but whole" (seed: Int) {
  var rng = random.new(seed)
  curve = any_curve(edit rng)
  for (knee, limit) in [(curve.dark_limit, curve.lowest_ceiling()), (curve.knee, curve.peak)] {
    room = limit - knee
    for _ in 0..16 {
      divisor = room * room / any_between(edit rng, room * room / level_limit + 1, room + 1)
      for level in knee - room + divisor..=knee - room + divisor + 1 {
        expect is_exact(curve, Pixel.gray(u32(max(level, 0))))
      }
    }
  }
}
