// Why mapping a frame a run at a time maps all of it, and adds up its load.

part of mapping

// The pixels before `done` have been mapped, and have this load. The rest haven't been touched.
spec fn is_mapped_up_to(
  done: Int,
  curve: Curve,
  costs: Costs,
  input: [Pixel],
  pixels: [Pixel],
  load: Int,
) -> Bool {
  0 <= done <= input.size
    and pixels.size == input.size
    and are_mapped(curve, input[..done], pixels[..done])
    and pixels[done..] == input[done..]
    and load == costs.total_load(pixels[..done])
}

type Planes = ([u32], [u32], [u32])

// Nothing has changed outside `start..end`.
spec fn is_edit_of(before: Planes, after: Planes, size: Int, start: Int, end: Int) -> Bool {
  before.0.size == size
    and before.1.size == size
    and before.2.size == size
    and after.0.size == size
    and after.1.size == size
    and after.2.size == size
    and every i in 0..size {
      start <= i < end
        or pixel_at(after.0, after.1, after.2, i) == pixel_at(before.0, before.1, before.2, i)
    }
}

spec fn run_of(planes: Planes, start: Int, end: Int) -> [Pixel] {
  require 0 <= start <= end <= planes.0.size,
    planes.1.size == planes.0.size,
    planes.2.size == planes.0.size

  pixels_of(planes.0[start..end], planes.1[start..end], planes.2[start..end])
}

proof fn map_run(
  curve: Curve,
  costs: Costs,
  input: [Pixel],
  before: Planes,
  after: Planes,
  start: Int,
  end: Int,
  load: Int,
) {
  require is_edit_of(before, after, input.size, start, end)
  require is_mapped_up_to(start, curve, costs, input, pixels_of(before.0, before.1, before.2), load)
  require start <= end <= input.size,
    are_mapped(curve, run_of(before, start, end), run_of(after, start, end))
  claim is_mapped_up_to(
    end,
    curve,
    costs,
    input,
    pixels_of(after.0, after.1, after.2),
    load + costs.total_load(run_of(after, start, end)),
  )

  spec was = pixels_of(before.0, before.1, before.2)
  spec now = pixels_of(after.0, after.1, after.2)
  pixels_of_part(before.0, before.1, before.2, start, end)
  pixels_of_part(after.0, after.1, after.2, start, end)
  prove now[..start] == was[..start] and now[end..] == was[end..]
  join_mapped(curve, input, now, start, end)
}

proof fn join_mapped(curve: Curve, input: [Pixel], pixels: [Pixel], start: Int, end: Int) {
  require 0 <= start <= end <= input.size, pixels.size == input.size
  require are_mapped(curve, input[..start], pixels[..start]),
    are_mapped(curve, input[start..end], pixels[start..end])
  claim are_mapped(curve, input[..end], pixels[..end])
}

spec fn skipped_load(costs: Costs, floor: Int, pixels: [Pixel]) -> Int {
  costs.total_load(blocks_where(pixels, floor, false))
}

// Every pixel is above a floor of -1.
proof fn no_block_is_skipped(pixels: [Pixel]) {
  decreases pixels.size
  claim blocks_where(pixels, -1, false) == []

  if pixels.size > 0 {
    no_block_is_skipped(pixels[..(pixels.size - 1) / block_size * block_size])
  }
}

// No block past the end is marked.
spec fn are_within(marks: [u64], size: Int) -> Bool {
  every stretch, word in marks {
    every bit in 0..64 {
      not has_bit(word, bit) or (64 * stretch + bit) * block_size < size
    }
  }
}

proof fn marks_of_job(marks: [u64], floor: Int, pixels: [Pixel], job: Int) {
  spec start = job * job_size
  spec end = min(start + job_size, pixels.size)
  spec first = job * stretches_per_job
  spec words = marks[first..min(first + stretches_per_job, marks.size)]

  require 0 <= start < pixels.size
  require marks.size == pixels.size.ceil_div(stretch_size), are_marks(marks, floor, pixels)

  claim are_marks(words, floor, pixels[start..end]) and are_within(words, end - start)
}

proof fn marks_of_stretch(marks: [u64], floor: Int, pixels: [Pixel], stretch: Int) {
  require 0 <= stretch < marks.size, are_marks(marks, floor, pixels)
  claim every block in 64 * stretch..64 * stretch + 64 {
    is_marked(pixels, floor, block) == has_bit(marks[stretch], block - 64 * stretch)
  }
}

// The blocks before this one have been mapped or skipped, and `load` is that of the mapped ones.
spec fn is_done(
  block: Int,
  curve: Curve,
  costs: Costs,
  floor: Int,
  input: [Pixel],
  pixels: [Pixel],
  load: Int,
) -> Bool {
  done = min(block * block_size, input.size)
  block >= 0
    and is_mapped_up_to(
      done,
      curve,
      costs,
      input,
      pixels,
      load + skipped_load(costs, floor, input[..done]),
    )
}

proof fn same_marks(pixels: [Pixel], floor: Int, first: Int, after: Int, marked: Bool) {
  require 0 <= first <= after,
    every block in first..after { is_marked(pixels, floor, block) == marked }
  decreases after

  spec start = min(first * block_size, pixels.size)
  spec end = min(after * block_size, pixels.size)
  claim blocks_where(pixels[..end], floor, false)
    == blocks_where(pixels[..start], floor, false) + if marked { [] } else { pixels[start..end] }

  if after > first { same_marks(pixels, floor, first, after - 1, marked) }
}

// The curve would have left an unmarked block as it is.
proof fn skip_blocks(
  first: Int,
  after: Int,
  curve: Curve,
  costs: Costs,
  floor: Int,
  input: [Pixel],
  pixels: [Pixel],
  load: Int,
) {
  require floor <= curve.unchanged_up_to(), is_done(first, curve, costs, floor, input, pixels, load)
  require first <= after, every block in first..after { not is_marked(input, floor, block) }
  claim is_done(after, curve, costs, floor, input, pixels, load)

  spec start = min(first * block_size, input.size)
  spec end = min(after * block_size, input.size)
  same_marks(input, floor, first, after, false)
  prove pixels[start..end] == input[start..end] and pixels[end..] == input[end..]
  prove every i in start..end { curve.map(input[i]) == input[i] }
}

// `firsts` and `lasts` have the two ends of each run of set bits, from the bit `from` on.
spec fn are_runs(marked: u64, from: Int, firsts: u64, lasts: u64) -> Bool {
  0 <= from <= 64
    and not (has_bit(marked, from - 1) and has_bit(marked, from))
    and (every k in 0..64 {
      has_bit(firsts, k) == (k >= from and has_bit(marked, k) and not has_bit(marked, k - 1))
    })
    and every k in 0..64 {
      has_bit(lasts, k) == (k >= from and has_bit(marked, k) and not has_bit(marked, k + 1))
    }
}

proof fn next_run(marked: u64, from: Int, firsts: u64, lasts: u64) {
  require are_runs(marked, from, firsts, lasts)

  spec first = masks.first_set_bit(firsts)
  spec last = masks.first_set_bit(lasts)
  claim from <= first and every k in from..first { not has_bit(marked, k) }
  claim if firsts != 0 {
    first <= last < 64
      and (every k in first..last + 1 { has_bit(marked, k) })
      and are_runs(
        marked,
        last + 1,
        masks.clear_first_set_bit(firsts),
        masks.clear_first_set_bit(lasts),
      )
  }

  prove every k in from..first { not has_bit(marked, k) }
  if firsts != 0 {
    prove first <= last
    prove every k in first..last + 1 { has_bit(marked, k) }
  }
}

const blocks_per_job = job_size / block_size

proof fn finish_job(
  curve: Curve,
  costs: Costs,
  floor: Int,
  input: [Pixel],
  before: Planes,
  after: Planes,
  job: Int,
  load: Int,
  job_load: Int,
) {
  spec start = job * job_size
  spec end = min(start + job_size, input.size)

  require 0 <= start < input.size, is_edit_of(before, after, input.size, start, end)
  require is_done(
    job * blocks_per_job,
    curve,
    costs,
    floor,
    input,
    pixels_of(before.0, before.1, before.2),
    load,
  )
  require are_mapped(curve, run_of(before, start, end), run_of(after, start, end))
  require job_load
    == costs.total_load(run_of(after, start, end)) - skipped_load(costs, floor, input[start..end])

  claim is_done(
    (job + 1) * blocks_per_job,
    curve,
    costs,
    floor,
    input,
    pixels_of(after.0, after.1, after.2),
    load + job_load,
  )

  map_run(
    curve,
    costs,
    input,
    before,
    after,
    start,
    end,
    load + skipped_load(costs, floor, input[..start]),
  )
  join_blocks(input, floor, start, end, false)
}
