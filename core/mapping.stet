// Applies a curve to a frame and measures the load of the result, with vectors, on all cores.

part proofs/mapping

import masks
import parallel

import ./blocks { block_size }
import ./curve { Curve }
import ./narrow
import ./panel { Costs }
import ./picture { Frame, Pixel, pixel_at, pixels_of, pixels_of_part }
import ./survey { Survey, stretch_size }
import ./wide

// The pixels in one job for a core.
const stretches_per_job = 8
const job_size = stretches_per_job * stretch_size

// Whether the vector code's floats give the plain answer for this pixel. They always should, but
// that's only tested, so a claim about what comes out has this as its condition.
pub fn is_exact(curve: Curve, pixel: Pixel) -> Bool {
  if narrow.suits(curve) { narrow.is_exact(curve, pixel) } else { wide.is_exact(curve, pixel) }
}

pub spec fn are_mapped(curve: Curve, before: [Pixel], after: [Pixel]) -> Bool {
  after.size == before.size
    and every i, pixel in before { not is_exact(curve, pixel) or after[i] == curve.map(pixel) }
}

// Returns the load of the mapped frame. The survey has to be of this frame, with these costs.
pub fn map_frame(curve: Curve, costs: Costs, survey: Survey, edit frame: Frame) -> i128 {
  require survey.pixel_count == frame.pixel_count()

  // If the curve leaves the unmarked blocks alone, they needn't even be read.
  skips_unmarked = survey.floor <= curve.unchanged_up_to()
  var loads = List<i128>.filled(frame.pixel_count().ceil_div(job_size), 0)
  edit red = frame.red[..]
  edit green = frame.green[..]
  edit blue = frame.blue[..]
  parallel.each_index(loads.size, job => {
    edit reds = red.chunk_up_to(job, job_size)
    edit greens = green.chunk_up_to(job, job_size)
    edit blues = blue.chunk_up_to(job, job_size)
    loads[job] = if skips_unmarked {
      marks = survey.marks.chunk_up_to(job, stretches_per_job)
      map_marked(curve, costs, marks, edit reds, edit greens, edit blues)
    } else {
      map_band(curve, costs, edit reds, edit greens, edit blues)
    }
  })

  loads.sum() + if skips_unmarked { survey.unmarked_load } else { 0 }
}

// Maps each run of marked blocks, and returns their load.
fn map_marked(
  curve: Curve,
  costs: Costs,
  marks: [u64],
  edit red: [u32],
  edit green: [u32],
  edit blue: [u32],
) -> i128 {
  require green.size == red.size, blue.size == red.size

  var load: i128 = 0
  for stretch, marked in marks {
    var firsts = marked & ~(marked <<% 1), lasts = marked & ~(marked >> 1)
    for _ in 0..firsts.count_ones() {
      start = stretch * stretch_size + masks.first_set_bit(firsts) * block_size
      end = min(stretch * stretch_size + (masks.first_set_bit(lasts) + 1) * block_size, red.size)
      load += map_band(
        curve,
        costs,
        edit red[start..end],
        edit green[start..end],
        edit blue[start..end],
      )
      (firsts, lasts) = (masks.clear_first_set_bit(firsts), masks.clear_first_set_bit(lasts))
    }
  }

  load
}

// The plain fixed-point version, which defines the answer.
fn plain_map_band(
  curve: Curve,
  costs: Costs,
  edit red: [u32],
  edit green: [u32],
  edit blue: [u32],
) -> i128 {
  require green.size == red.size, blue.size == red.size
  claim result == costs.total_load(pixels_of(red, green, blue))
  claim every i in 0..red.size {
    pixel_at(red, green, blue, i) == curve.map(pixel_at(old red, old green, old blue, i))
  }

  var load: i128 = 0
  for i in 0..red.size {
    invariant load == blocks.load_of_planes(costs, red[..i], green[..i], blue[..i])
    invariant 0 <= load <= i * panel.max_pixel_load
    invariant every k in 0..red.size {
      was = pixel_at(old red, old green, old blue, k)
      pixel_at(red, green, blue, k) == if k < i { curve.map(was) } else { was }
    }

    shown = curve.map(Pixel { red: red[i], green: green[i], blue: blue[i] })
    (red[i], green[i], blue[i]) = (shown.red, shown.green, shown.blue)
    proof blocks.extend_planes(costs, red, green, blue, i, i + 1)
    load += costs.load(shown)
  }

  proof blocks.planes_add_up(costs, red, green, blue)
  load
}

// Tests would run the proved claims too if they were here, and so compare far fewer calls.
fn map_band(
  curve: Curve,
  costs: Costs,
  edit red: [u32],
  edit green: [u32],
  edit blue: [u32],
) -> i128 {
  require green.size == red.size, blue.size == red.size
  tested claim same as plain_map_band

  vector_map_band(curve, costs, edit red, edit green, edit blue)
}

fn vector_map_band(
  curve: Curve,
  costs: Costs,
  edit red: [u32],
  edit green: [u32],
  edit blue: [u32],
) -> i128 {
  require green.size == red.size, blue.size == red.size
  spec input = pixels_of(old red, old green, old blue)
  claim are_mapped(curve, input, pixels_of(red, green, blue))
  claim result == costs.total_load(pixels_of(red, green, blue))

  var load: i128 = 0, start: Size = 0
  while start < red.size {
    invariant is_mapped_up_to(start, curve, costs, input, pixels_of(red, green, blue), load)
    decreases red.size - start

    spec before = (red, green, blue)
    end = min(start + narrow.max_pixels, red.size)
    edit reds = red[start..end]
    edit greens = green[start..end]
    edit blues = blue[start..end]
    (done, vector_load) = if narrow.suits(curve) {
      narrow.map_blocks(curve, costs, edit reds, edit greens, edit blues)
    } else {
      wide.map_blocks(curve, costs, edit reds, edit greens, edit blues)
    }

    spec between = (red, green, blue)
    proof {
      blocks.planes_add_up(costs, reds[..done], greens[..done], blues[..done])
      prove are_mapped(
        curve,
        pixels_of(
          before.0[start..start + done],
          before.1[start..start + done],
          before.2[start..start + done],
        ),
        pixels_of(reds[..done], greens[..done], blues[..done]),
      )
      map_run(curve, costs, input, before, between, start, start + done, load)
    }

    // Vectors stop at a block that's too short or too bright for them.
    next = min(done + block_size, reds.size)
    load += vector_load
    spec load_between = load
    load += plain_map_band(
      curve,
      costs,
      edit reds[done..next],
      edit greens[done..next],
      edit blues[done..next],
    )
    proof map_run(
      curve,
      costs,
      input,
      between,
      (red, green, blue),
      start + done,
      start + next,
      load_between,
    )
    start += next
  }

  load
}
