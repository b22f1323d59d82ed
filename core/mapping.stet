// Applies a curve to a frame and measures the load of the result, with vectors, on all cores.

import masks
import parallel

import ./blocks { block_size }
import ./curve { Curve }
import ./narrow
import ./panel { Costs }
import ./picture { Frame, Pixel }
import ./survey { Survey, stretch_size }
import ./wide

// The pixels in one job for a core.
const stretches_per_job = 8
const job_size = stretches_per_job * stretch_size

// Returns the load of the mapped frame. The survey has to be of this frame, with these costs.
pub fn map_frame(curve: Curve, costs: Costs, survey: Survey, edit frame: Frame) -> i128 {
  require survey.pixel_count == frame.pixel_count()

  // If the curve leaves the unmarked blocks alone, they needn't even be read.
  skips_unmarked = survey.floor <= curve.unchanged_up_to()
  var loads = List<i128>.filled(frame.pixel_count().ceil_div(job_size), 0)
  edit red = frame.red[..]
  edit green = frame.green[..]
  edit blue = frame.blue[..]
  parallel.each_index(loads.size, job => {
    edit reds = red.chunk_up_to(job, job_size)
    edit greens = green.chunk_up_to(job, job_size)
    edit blues = blue.chunk_up_to(job, job_size)
    loads[job] = if skips_unmarked {
      marks = survey.marks.chunk_up_to(job, stretches_per_job)
      map_marked(curve, costs, marks, edit reds, edit greens, edit blues)
    } else {
      map_band(curve, costs, edit reds, edit greens, edit blues)
    }
  })

  loads.sum() + if skips_unmarked { survey.unmarked_load } else { 0 }
}

// Maps each run of marked blocks, and returns their load.
fn map_marked(
  curve: Curve,
  costs: Costs,
  marks: [u64],
  edit red: [u32],
  edit green: [u32],
  edit blue: [u32],
) -> i128 {
  require green.size == red.size, blue.size == red.size

  var load: i128 = 0
  for stretch, marked in marks {
    var firsts = marked & ~(marked <<% 1), lasts = marked & ~(marked >> 1)
    for _ in 0..firsts.count_ones() {
      start = stretch * stretch_size + masks.first_set_bit(firsts) * block_size
      end = min(stretch * stretch_size + (masks.first_set_bit(lasts) + 1) * block_size, red.size)
      load += map_band(
        curve,
        costs,
        edit red[start..end],
        edit green[start..end],
        edit blue[start..end],
      )
      (firsts, lasts) = (masks.clear_first_set_bit(firsts), masks.clear_first_set_bit(lasts))
    }
  }

  load
}

// The plain fixed-point version, which defines the answer.
fn plain_map_band(
  curve: Curve,
  costs: Costs,
  edit red: [u32],
  edit green: [u32],
  edit blue: [u32],
) -> i128 {
  require green.size == red.size, blue.size == red.size

  var load: i128 = 0
  for i in 0..red.size {
    shown = curve.map(Pixel { red: red[i], green: green[i], blue: blue[i] })
    (red[i], green[i], blue[i]) = (shown.red, shown.green, shown.blue)
    load += costs.load(shown)
  }

  load
}

fn map_band(
  curve: Curve,
  costs: Costs,
  edit red: [u32],
  edit green: [u32],
  edit blue: [u32],
) -> i128 {
  require green.size == red.size, blue.size == red.size
  tested claim same as plain_map_band

  var load: i128 = 0, start: Size = 0
  while start < red.size {
    end = min(start + narrow.max_pixels, red.size)
    edit reds = red[start..end]
    edit greens = green[start..end]
    edit blues = blue[start..end]
    (done, vector_load) = if narrow.suits(curve) {
      narrow.map_blocks(curve, costs, edit reds, edit greens, edit blues)
    } else {
      wide.map_blocks(curve, costs, edit reds, edit greens, edit blues)
    }

    // Vectors stop at a block that's too short or too bright for them.
    next = min(done + block_size, reds.size)
    load += vector_load
    load += plain_map_band(
      curve,
      costs,
      edit reds[done..next],
      edit greens[done..next],
      edit blues[done..next],
    )
    start += next
  }

  load
}
