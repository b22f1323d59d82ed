// Applies a curve to a frame and measures the load of the result, with vectors, on all cores.

part proofs/mapping

import masks
import parallel

import ./blocks { block_size }
import ./curve { Curve, PanelLight }
import ./narrow
import ./panel { Costs }
import ./picture { Frame, Pixel, pixel_at, pixels_of, pixels_of_part }
import ./survey { Survey, are_marks, blocks_where, is_marked, join_blocks, stretch_size }
import ./wide

// The pixels in one job for a core.
const stretches_per_job = 8
const job_size = stretches_per_job * stretch_size

// Whether the vector code's floats give the plain answer for this pixel. They always should, but
// that's only tested, so a claim about what comes out has this as its condition.
pub fn is_exact(curve: Curve, pixel: Pixel) -> Bool {
  tested claim result

  if narrow.suits(curve) { narrow.is_exact(curve, pixel) } else { wide.is_exact(curve, pixel) }
}

pub spec fn are_mapped(curve: Curve, before: [Pixel], after: [Pixel]) -> Bool {
  after.size == before.size
    and every i, pixel in before { not is_exact(curve, pixel) or after[i] == curve.map(pixel) }
}

// Returns the load of the mapped frame.
pub fn map_frame(curve: Curve, costs: Costs, survey: Survey, edit frame: Frame) -> i128 {
  require survey.pixel_count == frame.pixel_count()
  spec input = (old frame).pixels()
  proved require survey.is_of(costs, input)
  claim are_mapped(curve, input, frame.pixels()) and result == costs.total_load(frame.pixels())

  // If the curve leaves the unmarked blocks alone, they needn't even be read.
  skips_unmarked = survey.floor <= curve.unchanged_up_to()
  spec floor = if skips_unmarked { survey.floor } else { -1 }
  var loads = List<i128>.filled(frame.pixel_count().ceil_div(job_size), 0)
  edit red = frame.red[..]
  edit green = frame.green[..]
  edit blue = frame.blue[..]
  proof no_block_is_skipped(input)
  parallel.each_index(loads.size, job => {
    invariant is_done(
      job * blocks_per_job,
      curve,
      costs,
      floor,
      input,
      pixels_of(red, green, blue),
      loads[..job].sum(),
    )
    invariant every i in 0..job { 0 <= loads[i] <= job_size * panel.max_pixel_load }

    proof marks_of_job(survey.marks, survey.floor, input, job)
    spec before = (red, green, blue)
    spec loads_before = loads
    edit reds = red.chunk_up_to(job, job_size)
    edit greens = green.chunk_up_to(job, job_size)
    edit blues = blue.chunk_up_to(job, job_size)
    spec part = pixels_of(reds, greens, blues)
    proof {
      pixels_of_part(
        (old frame).red,
        (old frame).green,
        (old frame).blue,
        job * job_size,
        job * job_size + part.size,
      )
      prove part == input[job * job_size..job * job_size + part.size]
      no_block_is_skipped(part)
    }

    loads[job] = if skips_unmarked {
      marks = survey.marks.chunk_up_to(job, stretches_per_job)
      map_marked(curve, costs, survey.floor, marks, edit reds, edit greens, edit blues)
    } else {
      map_band(curve, costs, edit reds, edit greens, edit blues)
    }

    proof {
      finish_job(
        curve,
        costs,
        floor,
        input,
        before,
        (red, green, blue),
        job,
        loads_before[..job].sum(),
        loads[job],
      )
    }
  })

  loads.sum() + if skips_unmarked { survey.unmarked_load } else { 0 }
}

// Maps each run of marked blocks, and returns their load. That the marks are true can't be
// required, since a parallel job can't count on what the others have left alone.
fn map_marked(
  curve: Curve,
  costs: Costs,
  floor: PanelLight,
  marks: [u64],
  edit red: [u32],
  edit green: [u32],
  edit blue: [u32],
) -> i128 {
  require floor <= curve.unchanged_up_to(), green.size == red.size, blue.size == red.size
  spec input = pixels_of(old red, old green, old blue)
  spec are_true = are_marks(marks, floor, input)
  proved require marks.size == red.size.ceil_div(stretch_size), are_within(marks, red.size)
  claim 0 <= result <= input.size * panel.max_pixel_load
  claim if are_true {
    are_mapped(curve, input, pixels_of(red, green, blue))
      and result
        == costs.total_load(pixels_of(red, green, blue)) - skipped_load(costs, floor, input)
  }

  var load: i128 = 0
  for stretch, marked in marks {
    spec base = 64 * stretch

    invariant if are_true {
      is_done(base, curve, costs, floor, input, pixels_of(red, green, blue), load)
    }

    var firsts = marked & ~(marked <<% 1), lasts = marked & ~(marked >> 1)
    spec var from = 64 * stretch
    while firsts != 0 {
      invariant are_runs(marked, from - 64 * stretch, firsts, lasts)
      invariant 0 <= load <= min(from * block_size, red.size) * panel.max_pixel_load
      invariant if are_true {
        is_done(from, curve, costs, floor, input, pixels_of(red, green, blue), load)
      }

      decreases firsts

      spec first = 64 * stretch + masks.first_set_bit(firsts)
      spec after = 64 * stretch + masks.first_set_bit(lasts) + 1
      spec before = (red, green, blue)
      spec load_before = load
      proof next_run(marked, from - 64 * stretch, firsts, lasts)
      start = stretch * stretch_size + masks.first_set_bit(firsts) * block_size
      end = min(stretch * stretch_size + (masks.first_set_bit(lasts) + 1) * block_size, red.size)
      load += map_band(
        curve,
        costs,
        edit red[start..end],
        edit green[start..end],
        edit blue[start..end],
      )
      proof if are_true {
        marks_of_stretch(marks, floor, input, stretch)
        skip_blocks(
          from,
          first,
          curve,
          costs,
          floor,
          input,
          pixels_of(before.0, before.1, before.2),
          load_before,
        )
        map_run(
          curve,
          costs,
          input,
          before,
          (red, green, blue),
          start,
          end,
          load_before + skipped_load(costs, floor, input[..start]),
        )
        same_marks(input, floor, first, after, true)
      }

      (firsts, lasts) = (masks.clear_first_set_bit(firsts), masks.clear_first_set_bit(lasts))
      spec from = after
    }

    proof if are_true {
      next_run(marked, from - 64 * stretch, firsts, lasts)
      marks_of_stretch(marks, floor, input, stretch)
      skip_blocks(
        from,
        64 * stretch + 64,
        curve,
        costs,
        floor,
        input,
        pixels_of(red, green, blue),
        load,
      )
    }
  }

  load
}

// The plain fixed-point version, which defines the answer.
fn plain_map_band(
  curve: Curve,
  costs: Costs,
  edit red: [u32],
  edit green: [u32],
  edit blue: [u32],
) -> i128 {
  require green.size == red.size, blue.size == red.size
  claim result == costs.total_load(pixels_of(red, green, blue))
  claim every i in 0..red.size {
    pixel_at(red, green, blue, i) == curve.map(pixel_at(old red, old green, old blue, i))
  }

  var load: i128 = 0
  for i in 0..red.size {
    invariant load == blocks.load_of_planes(costs, red[..i], green[..i], blue[..i])
    invariant every k in 0..red.size {
      was = pixel_at(old red, old green, old blue, k)
      pixel_at(red, green, blue, k) == if k < i { curve.map(was) } else { was }
    }

    shown = curve.map(Pixel { red: red[i], green: green[i], blue: blue[i] })
    (red[i], green[i], blue[i]) = (shown.red, shown.green, shown.blue)
    proof blocks.extend_planes(costs, red, green, blue, i, i + 1)
    load += costs.load(shown)
  }

  load
}

// Tests would run the proved claims too if they were here, and so compare far fewer calls.
fn map_band(
  curve: Curve,
  costs: Costs,
  edit red: [u32],
  edit green: [u32],
  edit blue: [u32],
) -> i128 {
  require green.size == red.size, blue.size == red.size
  tested claim same as plain_map_band

  vector_map_band(curve, costs, edit red, edit green, edit blue)
}

fn vector_map_band(
  curve: Curve,
  costs: Costs,
  edit red: [u32],
  edit green: [u32],
  edit blue: [u32],
) -> i128 {
  require green.size == red.size, blue.size == red.size
  spec input = pixels_of(old red, old green, old blue)
  claim are_mapped(curve, input, pixels_of(red, green, blue))
  claim result == costs.total_load(pixels_of(red, green, blue))

  var load: i128 = 0, start: Size = 0
  while start < red.size {
    // Each pass maps one more run.
    invariant is_mapped_up_to(start, curve, costs, input, pixels_of(red, green, blue), load)
    decreases red.size - start

    spec before = (red, green, blue)
    end = min(start + narrow.max_pixels, red.size)
    edit reds = red[start..end]
    edit greens = green[start..end]
    edit blues = blue[start..end]
    (done, vector_load) = if narrow.suits(curve) {
      narrow.map_blocks(curve, costs, edit reds, edit greens, edit blues)
    } else {
      wide.map_blocks(curve, costs, edit reds, edit greens, edit blues)
    }

    spec between = (red, green, blue)
    proof {
      blocks.planes_add_up(costs, reds[..done], greens[..done], blues[..done])
      prove are_mapped(
        curve,
        pixels_of(
          before.0[start..start + done],
          before.1[start..start + done],
          before.2[start..start + done],
        ),
        pixels_of(reds[..done], greens[..done], blues[..done]),
      )
      map_run(curve, costs, input, before, between, start, start + done, load)
    }

    // Vectors stop at a block that's too short or too bright for them.
    next = min(done + block_size, reds.size)
    load += vector_load
    spec load_between = load
    load += plain_map_band(
      curve,
      costs,
      edit reds[done..next],
      edit greens[done..next],
      edit blues[done..next],
    )
    proof map_run(
      curve,
      costs,
      input,
      between,
      (red, green, blue),
      start + done,
      start + next,
      load_between,
    )
    start += next
  }

  load
}
