// Times `Mapper.fit` on full-size frames, and fails unless every pixel matches the plain version.
// Ordinary tests run vector code a lane at a time, so this is what checks the real instructions.

import highlights { Costs, Curve, Frame, Mapper, Panel, Pixel, nit }
import random

const rounds = 9

const television = Panel {
  peak_nits: 1000,
  budget_milliwatts: 240_000,
  costs: Costs { red: 350, green: 300, blue: 550 },
}

table Screen | title: Str | pixel_count: Size {
  full_hd    | "1080p"    | 1920 * 1080
  four_k     | "4K"       | 3840 * 2160
  eight_k    | "8K"       | 7680 * 4320
}

type Picture = shadows | white | noise | gray_ramp

type Mismatch { input: Pixel, output: Pixel, curve: Curve }

Mismatch is Shown {
  fn text(self) -> Text {
    "{@input} came out as {@output}, and not {@curve.map(@input)}, under {@curve}"
  }
}

fn main() {
  for screen in Screen.all {
    for picture in Picture.all {
      (fit_time, plain_time) = measure(draw(picture, screen.pixel_count))
      Console.print("{screen.title} {picture.name}: fit {fit_time}, plain curve alone {plain_time}")
    }
  }
}

fn draw(picture: Picture, pixel_count: Size) -> Frame {
  var rng = random.new(1)
  red = plane(picture, pixel_count, edit rng)
  green = plane(picture, pixel_count, edit rng)
  Frame.new(red, green, plane(picture, pixel_count, edit rng))
}

fn plane(picture: Picture, pixel_count: Size, edit rng: random.Rng) -> List<u32> {
  List.filled_by(pixel_count, i => match picture {
    :shadows => u32(rng.below(50 * nit))
    :white => u32(10_000 * nit)
    :noise => u32(rng.below(10_000 * nit))
    :gray_ramp => u32(i % (1 << 24))  // At 8K, this has every level that vectors handle.
  })
}

// Returns the median time of a fit, and the time that the plain version took to check one.
fn measure(input: Frame) -> (Duration, Duration) {
  var mapper = Mapper.new(television, 60), output = copy input
  curve = mapper.fit(edit output).curve
  plain_start = Clock.monotonic()
  check_against_plain(curve, input, output)
  plain_time = Clock.monotonic() - plain_start

  var times = List<Duration>()
  for _ in 0..rounds {
    output = input
    start = Clock.monotonic()
    _ = mapper.fit(edit output)
    times.push(Clock.monotonic() - start)
  }

  (times.sorted()[rounds / 2], plain_time)
}

fn check_against_plain(curve: Curve, input: Frame, output: Frame) {
  for i in 0..input.pixel_count() {
    if output.pixel(i) != curve.map(input.pixel(i)) {
      fail Mismatch { input: input.pixel(i), output: output.pixel(i), curve }
    }
  }
}
