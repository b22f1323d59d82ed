// Applies a curve to a frame and measures the load of the result, with vectors, on all cores.

import parallel
import ./blocks { block_size }
import ./curve { Curve }
import ./narrow
import ./panel { Costs }
import ./picture { Frame, Pixel }
import ./wide

const band_size = 1 << 16  // The pixels in one job for a core.

// Returns the load of the mapped frame.
pub fn map_frame(curve: Curve, costs: Costs, edit frame: Frame) -> i128 {
  var loads = List<i128>.filled(frame.pixel_count().ceil_div(band_size), 0)
  edit red = frame.red[..]
  edit green = frame.green[..]
  edit blue = frame.blue[..]
  parallel.each_index(loads.size, band => {
    loads[band] = map_band(
      curve,
      costs,
      edit red.chunk_up_to(band, band_size),
      edit green.chunk_up_to(band, band_size),
      edit blue.chunk_up_to(band, band_size),
    )
  })

  loads.sum()
}

// The plain fixed-point version, which defines the answer.
fn plain_map_band(
  curve: Curve,
  costs: Costs,
  edit red: [u32],
  edit green: [u32],
  edit blue: [u32],
) -> i128 {
  require green.size == red.size, blue.size == red.size

  var load: i128 = 0
  for i in 0..red.size {
    shown = curve.map(Pixel { red: red[i], green: green[i], blue: blue[i] })
    (red[i], green[i], blue[i]) = (shown.red, shown.green, shown.blue)
    load += costs.load(shown)
  }

  load
}

fn map_band(
  curve: Curve,
  costs: Costs,
  edit red: [u32],
  edit green: [u32],
  edit blue: [u32],
) -> i128 {
  require green.size == red.size, blue.size == red.size
  tested claim same as plain_map_band

  var load: i128 = 0, start: Size = 0
  while start < red.size {
    end = min(start + narrow.max_pixels, red.size)
    edit reds = red[start..end]
    edit greens = green[start..end]
    edit blues = blue[start..end]
    (done, vector_load) = if narrow.suits(curve) {
      narrow.map_blocks(curve, costs, edit reds, edit greens, edit blues)
    } else {
      wide.map_blocks(curve, costs, edit reds, edit greens, edit blues)
    }

    // Vectors stop at a block that's too short or too bright for them.
    next = min(done + block_size, reds.size)
    load += vector_load
    load += plain_map_band(
      curve,
      costs,
      edit reds[done..next],
      edit greens[done..next],
      edit blues[done..next],
    )
    start += next
  }

  load
}
