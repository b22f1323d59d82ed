import ./picture { Pixel }
import ./samples { noise }

// Which frames are cuts, in a film whose frames are each one gray.
fn cuts_in(lights: [Int]) -> List<Int> {
  var detector = CutDetector.new(4), cuts = List<Int>()
  for i, light in lights {
    if detector.observe(Frame.of_pixels([Pixel.gray(u32(light))])) { cuts.push(i) }
  }

  cuts
}

const night = 5 * nit
const day = 400 * nit

test "a change from night to day is a cut, and so is the change back" {
  expect cuts_in([night, night, day, day, day, day, night]) == [0, 2, 6]
}

test "only the first flash of a strobe is a cut" {
  expect cuts_in([night, day, night, night, night, day, night, day]) == [0, 1]
}

test "a quick fade isn't a cut" {
  expect cuts_in(List.filled_by(12, i => day * (12 - i) / 12)) == [0]
}

test "noise near black isn't a cut" { expect cuts_in([0, 900, 3, 200]) == [0] }

test "motion isn't a cut" (seed: Int) {
  var rng = random.new(seed), detector = CutDetector.new(1)
  var pixels = noise(edit rng, 4096, 24)
  _ = detector.observe(Frame.of_pixels(pixels))
  rng.shuffle(edit pixels)
  expect not detector.observe(Frame.of_pixels(pixels))
}

test "a cut is seen beside a black border" {
  var detector = CutDetector.new(1)
  for light in [night, day] {
    pixels =
      List.filled_by(8 * sample_count, i => Pixel.gray(if i % 8 == 0 { 0 } else { u32(light) }))
    expect detector.observe(Frame.of_pixels(pixels))
  }
}

fn plain_signature(frame: Frame) -> List<Int> {
  var rng = random.new(0), samples = List<Int>()
  for i in 0..sample_count {
    index = (i * frame.pixel_count() + rng.below(frame.pixel_count())) / sample_count
    samples.push(bins.of(max(frame.pixel(index).level(), nit)))
  }

  samples.sorted()
}

test "it matches the plain version, even as the frames change size" (seed: Int) {
  var rng = random.new(seed), detector = CutDetector.new(2), history = List<List<Int>>()
  for _ in 0..6 {
    frame = Frame.of_pixels(noise(edit rng, [1, 50, 1500][rng.below(3)], 16 + rng.below(17)))
    current = plain_signature(frame)
    is_cut = history.last_items(2).all(earlier => {
      List.filled_by(sample_count, i => (earlier[i] - current[i]).abs()).sum() > 128 * sample_count
    })

    expect detector.observe(frame) == is_cut
    expect detector.recent[0].map(bin => Int(bin)) == current
    history.push(current)
  }
}
