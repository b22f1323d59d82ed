import ./picture { Pixel }
import ./samples { noise }

// Which frames are unfamiliar, in a film whose frames are each one gray.
fn unfamiliar_in(lights: [Int]) -> List<Int> {
  var history = History.new(4), found = List<Int>()
  for i, light in lights {
    if history.observe(Frame.of_pixels([Pixel.gray(u32(light))])) { found.push(i) }
  }

  found
}

const night = 5 * nit
const day = 400 * nit

test "a change from night to day is unfamiliar, and so is the change back" {
  expect unfamiliar_in([night, night, day, day, day, day, night]) == [0, 2, 6]
}

test "only the first flash of a strobe is unfamiliar" {
  expect unfamiliar_in([night, day, night, night, night, day, night, day]) == [0, 1]
}

test "a quick fade stays familiar" {
  expect unfamiliar_in(List.filled_by(12, i => day * (12 - i) / 12)) == [0]
}

test "noise near black stays familiar" { expect unfamiliar_in([0, 900, 3, 200]) == [0] }

test "a picture that only moves stays familiar" (seed: Int) {
  var rng = random.new(seed), history = History.new(1)
  var pixels = noise(edit rng, 4096, 24)
  _ = history.observe(Frame.of_pixels(pixels))
  rng.shuffle(edit pixels)
  expect not history.observe(Frame.of_pixels(pixels))
}

test "a change is seen beside a black border" {
  var history = History.new(1)
  for light in [night, day] {
    pixels =
      List.filled_by(8 * sample_count, i => Pixel.gray(if i % 8 == 0 { 0 } else { u32(light) }))
    expect history.observe(Frame.of_pixels(pixels))
  }
}

fn plain_signature(frame: Frame) -> List<Int> {
  var rng = random.new(0), samples = List<Int>()
  for i in 0..sample_count {
    index = (i * frame.pixel_count() + rng.below(frame.pixel_count())) / sample_count
    samples.push(bins.of(max(frame.pixel(index).level(), nit)))
  }

  samples.sorted()
}

test "it matches the plain version, even as the frames change size" (seed: Int) {
  var rng = random.new(seed), history = History.new(2), plain = List<List<Int>>()
  for _ in 0..6 {
    frame = Frame.of_pixels(noise(edit rng, [1, 50, 1500][rng.below(3)], 16 + rng.below(17)))
    current = plain_signature(frame)
    is_new = plain.last_items(2).all(earlier => {
      List.filled_by(sample_count, i => (earlier[i] - current[i]).abs()).sum() > 128 * sample_count
    })

    expect history.observe(frame) == is_new
    expect history.recent[0].map(bin => Int(bin)) == current
    plain.push(current)
  }
}
