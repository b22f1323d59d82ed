// The rules in NOTES.md that are about one frame, in terms of the pixels that go in and come out.

import ./choosing { load_under }
import ./curve { Curve, a_brighter_gray_is_never_darker }
import ./panel { Panel }
import ./picture { Pixel }

pub spec fn keeps_the_budget(panel: Panel, output: [Pixel]) -> Bool {
  microwatts = output.sum(
    pixel => panel.costs.red * pixel.red
      + panel.costs.green * pixel.green
      + panel.costs.blue * pixel.blue
  )
  microwatts <= panel.budget_milliwatts * 1000 * output.size
}

pub spec fn keeps_the_peak(panel: Panel, output: [Pixel]) -> Bool {
  every pixel in output {
    max(pixel.red, max(pixel.green, pixel.blue)) <= panel.peak_nits * 1000
  }
}

// A cap counts as no less than the lowest possible ceiling, which is twice the dark tones' limit.
pub spec fn highest_level_under(panel: Panel, cap: Int?) -> Int {
  min(max((cap else panel.peak_nits) * 1000, panel.full_screen_white() / 4 * 2), panel.peak())
}

pub spec fn keeps_the_ceiling(ceiling: Int, output: [Pixel]) -> Bool {
  every pixel in output { max(pixel.red, max(pixel.green, pixel.blue)) <= ceiling }
}

pub spec fn keeps_grays_in_order(input: [Pixel], output: [Pixel]) -> Bool {
  output.size == input.size and every i, darker in input {
    every j, brighter in input {
      if is_gray(darker) and is_gray(brighter) and darker.red <= brighter.red {
        is_gray(output[i]) and output[i].red <= output[j].red
      }
    }
  }
}

spec fn is_gray(pixel: Pixel) -> Bool { pixel.red == pixel.green and pixel.green == pixel.blue }

pub spec fn keeps_dark_tones(panel: Panel, input: [Pixel], output: [Pixel]) -> Bool {
  output.size == input.size and every i, pixel in input {
    if 4 * pixel.level() <= panel.full_screen_white() { output[i] == pixel }
  }
}

// No pixel gets brighter, and each channel keeps its ratio to the strongest one, to within a
// thousandth of a nit.
pub spec fn keeps_colors(input: [Pixel], output: [Pixel]) -> Bool {
  output.size == input.size and every i, pixel in input { is_same_color(pixel, output[i]) }
}

spec fn is_same_color(before: Pixel, after: Pixel) -> Bool {
  level = before.level()
  after.level() <= level
    and (level == 0
      or (0 <= before.red * after.level() - after.red * level < level
        and 0 <= before.green * after.level() - after.green * level < level
        and 0 <= before.blue * after.level() - after.blue * level < level))
}

pub spec fn is_plain_answer(curve: Curve, input: [Pixel], output: [Pixel]) -> Bool {
  output.size == input.size and every i, pixel in input { output[i] == curve.map(pixel) }
}

// All of the rules that say what becomes of each pixel.
pub spec fn keeps_the_pixel_rules(
  panel: Panel,
  curve: Curve,
  input: [Pixel],
  output: [Pixel],
) -> Bool {
  is_plain_answer(curve, input, output)
    and keeps_the_peak(panel, output)
    and keeps_the_ceiling(curve.ceiling, output)
    and keeps_grays_in_order(input, output)
    and keeps_dark_tones(panel, input, output)
    and keeps_colors(input, output)
}

pub proof fn the_plain_answer_keeps_the_rules(
  panel: Panel,
  curve: Curve,
  input: [Pixel],
  output: [Pixel],
) {
  require curve.peak == panel.peak(), curve.dark_limit == panel.full_screen_white() / 4
  require is_plain_answer(curve, input, output)
  claim panel.costs.total_load(output) == load_under(curve, panel.costs, input)
  claim keeps_the_peak(panel, output) and keeps_grays_in_order(input, output)
  claim keeps_dark_tones(panel, input, output) and keeps_colors(input, output)
  claim keeps_the_ceiling(curve.ceiling, output)

  prove every pixel in input { is_same_color(pixel, curve.map(pixel)) }

  prove every pixel in input {
    if pixel.level() <= curve.dark_limit { curve.map(pixel) == pixel }
  }

  prove every i, darker in input {
    every j, brighter in input {
      if is_gray(darker) and is_gray(brighter) and darker.red <= brighter.red {
        is_gray(output[i]) and output[i].red <= output[j].red
      }
    }
  } by {
    a_brighter_gray_is_never_darker(curve, darker.red, brighter.red)
  }
}
