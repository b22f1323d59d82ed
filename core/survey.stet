// Estimates each pixel's power before it's mapped, with vectors, on all cores. The totals for each
// level are enough to choose a curve without reading the frame again.

import parallel

import ./bins
import ./panel { Costs }
import ./picture { Frame, Pixel }

// The pixels in one job for a core. Any more, and their load could overflow.
const band_size = 1 << 17
const block_size = 64

// Neighbors often share a bin, and each addition to one total has to wait for the last. So they
// take turns among several totals, which is twice as fast on a flat picture.
const totals_per_bin = 4

pub data Survey {
  pixel_count: Size,
  brightest: u32,
  // The load of the pixels in each bin, if they were shown as they are.
  loads: List<i128>,
} where loads.size == bins.count

data BandSurvey { brightest: u32, loads: List<Int> }

pub fn Survey.of(frame: Frame, costs: Costs) -> Survey {
  bands = parallel.filled_by(frame.pixel_count().ceil_div(band_size), band => {
    survey_band(
      costs,
      frame.red.chunk_up_to(band, band_size),
      frame.green.chunk_up_to(band, band_size),
      frame.blue.chunk_up_to(band, band_size),
    )
  })

  var brightest: u32 = 0, loads = List<i128>.filled(bins.count, 0)
  for band in bands {
    brightest = max(brightest, band.brightest)
    for bin, load in band.loads { loads[bin] += load }
  }

  Survey { pixel_count: frame.pixel_count(), brightest, loads }
}

// The plain fixed-point version, which defines the answer.
fn plain_survey_band(costs: Costs, red: [u32], green: [u32], blue: [u32]) -> BandSurvey {
  require red.size <= band_size, green.size == red.size, blue.size == red.size

  var band = BandSurvey { brightest: 0, loads: List.filled(bins.count, 0) }
  for i in 0..red.size {
    pixel = Pixel { red: red[i], green: green[i], blue: blue[i] }
    band.brightest = max(band.brightest, pixel.level())
    band.loads[bins.of(pixel.level())] += costs.load(pixel)
  }

  band
}

simd fn survey_band(costs: Costs, red: [u32], green: [u32], blue: [u32]) -> BandSurvey {
  require red.size <= band_size, green.size == red.size, blue.size == red.size
  tested claim same as plain_survey_band

  var brightest: u32 = 0, totals = List.filled(bins.count * totals_per_bin, 0), start: Size = 0
  var places = [u32(0); block_size], loads = [0; block_size]
  while start + block_size <= red.size {
    for k in 0..block_size {
      pixel = Pixel { red: red[start + k], green: green[start + k], blue: blue[start + k] }
      brightest = max(brightest, pixel.level())
      places[k] = bins.of(pixel.level()) * totals_per_bin + u32(k % totals_per_bin)
      loads[k] = costs.load(pixel)
    }

    for k in 0..block_size { totals[places[k]] += loads[k] }
    start += block_size
  }

  var band = plain_survey_band(costs, red[start..], green[start..], blue[start..])
  band.brightest = max(band.brightest, brightest)
  for bin in 0..bins.count { band.loads[bin] += totals.chunk(bin, totals_per_bin).sum() }
  band
}
