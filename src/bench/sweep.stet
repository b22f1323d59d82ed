// Tries the vector code's floats, which no proof covers, on every level that they handle.

import highlights { Costs, Curve, Frame, Mapper, Panel, Pixel, nit }
import random

const level_count = 1 << 24

// The ends of the F32 code's range and of the F64 code's, and some usual peaks between them.
const peaks: List<Int> = [1, 600, 2000, 4000, 4194, 4195, 10_000, 16_000]

pub type Mismatch { input: Pixel, output: Pixel, curve: Curve }

Mismatch is Shown {
  fn text(self) -> Text {
    "{@input} came out as {@output}, and not {@curve.map(@input)}, under {@curve}"
  }
}

pub fn run() {
  var rng = random.new(1)
  input = every_level(edit rng)
  for peak_nits in peaks {
    // The first budget never lowers the ceiling. The others do, by a little or a lot.
    for percent in [100, 40, 1 + rng.below(30)] {
      costs = Costs { red: 350, green: 300, blue: 550 }
      var mapper =
        Mapper.new(Panel { peak_nits, budget_milliwatts: u32(12 * percent * peak_nits), costs }, 60)

      // The frame before sets the knee.
      light = u32(peak_nits * nit / 2 + rng.below(peak_nits * nit / 2))
      var before = Frame.new([light], [0], [0]), output = copy input
      _ = mapper.fit(edit before)
      curve = mapper.fit(edit output, :same).curve
      check_against_plain(curve, input, output)
      Console.print("{curve}")
    }
  }
}

// An estimate is furthest off for a channel that's nearly the strongest, so green always is.
fn every_level(edit rng: random.Rng) -> Frame {
  red = List.filled_by(level_count, level => u32(level))
  green = List.filled_by(level_count, level => u32(level - rng.below(level / 64 + 1)))
  Frame.new(red, green, List.filled_by(level_count, level => u32(rng.below(level + 1))))
}

pub fn check_against_plain(curve: Curve, input: Frame, output: Frame) {
  for i in 0..input.pixel_count() {
    if output.pixel(i) != curve.map(input.pixel(i)) {
      fail Mismatch { input: input.pixel(i), output: output.pixel(i), curve }
    }
  }
}
