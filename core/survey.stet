// Estimates each pixel's power before it's mapped, with vectors, on all cores. The totals for each
// level are enough to choose a curve without reading the frame again.
//
// Sorting pixels into bins costs more than reading them, and in most frames the curve leaves most
// of them alone. So a survey has a *floor*. A block with nothing above it is only added up.

import parallel

import ./bins
import ./blocks { LightSums, any_above, block_size, lanes, rows }
import ./curve { PanelLight }
import ./panel { Costs }
import ./picture { Frame, Pixel }

// The pixels in one job for a core. Any more, and their load could overflow.
pub const band_size = 1 << 17

// A *stretch* has a block for each bit of a u64.
pub const stretch_size = 64 * block_size
pub const stretches_per_band = band_size / stretch_size

// Neighbors often share a bin, and each addition to one total has to wait for the last. So they
// take turns among several totals, which is twice as fast on a flat picture.
const totals_per_bin = 4

pub data Survey {
  pixel_count: Size,
  brightest: u32,
  floor: PanelLight,
  // For each stretch, a bit for each block that has a pixel above the floor.
  marks: List<u64>,
  // The load of the unmarked blocks.
  unmarked_load: i128,
  // The load of the marked blocks' pixels in each bin, if they were shown as they are.
  loads: List<i128>,
} where loads.size == bins.count and marks.size == pixel_count.ceil_div(stretch_size)

data BandSurvey { brightest: u32, unmarked_load: Int, loads: List<Int> }

pub fn Survey.of(frame: Frame, costs: Costs, floor: PanelLight) -> Survey {
  var marks = List<u64>.filled(frame.pixel_count().ceil_div(stretch_size), 0)
  var bands = List.filled(frame.pixel_count().ceil_div(band_size), BandSurvey {
    brightest: 0,
    unmarked_load: 0,
    loads: [],
  })

  parallel.each_index(bands.size, band => {
    bands[band] = survey_band(
      costs,
      floor,
      frame.red.chunk_up_to(band, band_size),
      frame.green.chunk_up_to(band, band_size),
      frame.blue.chunk_up_to(band, band_size),
      edit marks.chunk_up_to(band, stretches_per_band),
    )
  })

  var brightest: u32 = 0, unmarked_load: i128 = 0, loads = List<i128>.filled(bins.count, 0)
  for band in bands {
    brightest = max(brightest, band.brightest)
    unmarked_load += band.unmarked_load
    for bin, load in band.loads { loads[bin] += load }
  }

  Survey { pixel_count: frame.pixel_count(), brightest, floor, marks, unmarked_load, loads }
}

// The plain fixed-point version, which defines the answer.
fn plain_survey_band(
  costs: Costs,
  floor: PanelLight,
  red: [u32],
  green: [u32],
  blue: [u32],
  edit marks: [u64],
) -> BandSurvey {
  require red.size <= band_size, green.size == red.size, blue.size == red.size
  require marks.size == red.size.ceil_div(stretch_size)

  var band = BandSurvey { brightest: 0, unmarked_load: 0, loads: List.filled(bins.count, 0) }
  marks.fill(0)
  for block in 0..red.size.ceil_div(block_size) {
    pixels = List.filled_by(min(block_size, red.size - block * block_size), k => {
      i = block * block_size + k
      Pixel { red: red[i], green: green[i], blue: blue[i] }
    })

    is_marked = pixels.any(pixel => pixel.level() > floor)
    if is_marked { marks[block / 64] |= u64(1) << (block % 64) }
    for pixel in pixels {
      band.brightest = max(band.brightest, pixel.level())
      if is_marked {
        band.loads[bins.of(pixel.level())] += costs.load(pixel)
      } else {
        band.unmarked_load += costs.load(pixel)
      }
    }
  }

  band
}

simd fn survey_band(
  costs: Costs,
  floor: PanelLight,
  red: [u32],
  green: [u32],
  blue: [u32],
  edit marks: [u64],
) -> BandSurvey {
  require red.size <= band_size, green.size == red.size, blue.size == red.size
  require marks.size == red.size.ceil_div(stretch_size)
  tested claim same as plain_survey_band

  var totals = List.filled(bins.count * totals_per_bin, 0), unmarked_load = 0
  var brightest = [u32(0); lanes], places = [u32(0); block_size], loads = [0; block_size]
  for stretch in 0..marks.size {
    var sums = LightSums.new(), marked: u64 = 0
    for block in 0..64 {
      start = stretch * stretch_size + block * block_size
      if start + block_size > red.size { break }

      var tops = [u32(0); lanes]
      for row in 0..rows {
        blocks.prefetch(red, green, blue, start + row * lanes)
        for k in 0..lanes {
          i = start + row * lanes + k
          tops[k] = max(tops[k], max(red[i], max(green[i], blue[i])))
        }
      }

      for k in 0..lanes { brightest[k] = max(brightest[k], tops[k]) }
      if any_above(tops, u32(floor)) {
        marked |= u64(1) << block
        for k in 0..block_size {
          pixel = Pixel { red: red[start + k], green: green[start + k], blue: blue[start + k] }
          places[k] = bins.of(pixel.level()) * totals_per_bin + u32(k % totals_per_bin)
          loads[k] = costs.load(pixel)
        }

        for k in 0..block_size { totals[places[k]] += loads[k] }
      } else {
        for row in 0..rows {
          at = start + row * lanes
          sums.add_row(red[at..], green[at..], blue[at..])
        }
      }
    }

    marks[stretch] = marked
    unmarked_load += sums.load(costs)
  }

  end = red.size.round_down(block_size)
  var last_marks = List<u64>.filled(Int(end < red.size), 0)
  var band = plain_survey_band(costs, floor, red[end..], green[end..], blue[end..], edit last_marks)
  for mark in last_marks { marks[end / stretch_size] |= mark << (end / block_size % 64) }
  for level in brightest { band.brightest = max(band.brightest, level) }
  band.unmarked_load += unmarked_load
  for bin in 0..bins.count { band.loads[bin] += totals.chunk(bin, totals_per_bin).sum() }
  band
}
