// Why mapping a frame a run at a time maps all of it, and adds up its load.

part of mapping

// The pixels before `done` have been mapped, and have this load. The rest haven't been touched.
spec fn is_mapped_up_to(
  done: Int,
  curve: Curve,
  costs: Costs,
  input: [Pixel],
  pixels: [Pixel],
  load: Int,
) -> Bool {
  0 <= done <= input.size
    and pixels.size == input.size
    and are_mapped(curve, input[..done], pixels[..done])
    and pixels[done..] == input[done..]
    and load == costs.total_load(pixels[..done])
}

spec fn run_of(planes: ([u32], [u32], [u32]), start: Int, end: Int) -> [Pixel] {
  require 0 <= start <= end <= planes.0.size,
    planes.1.size == planes.0.size,
    planes.2.size == planes.0.size

  pixels_of(planes.0[start..end], planes.1[start..end], planes.2[start..end])
}

proof fn map_run(
  curve: Curve,
  costs: Costs,
  input: [Pixel],
  before: ([u32], [u32], [u32]),
  after: ([u32], [u32], [u32]),
  start: Int,
  end: Int,
  load: Int,
) {
  require before.0.size == input.size, before.1.size == input.size, before.2.size == input.size
  require after.0.size == input.size, after.1.size == input.size, after.2.size == input.size
  require is_mapped_up_to(start, curve, costs, input, pixels_of(before.0, before.1, before.2), load)
  require start <= end <= input.size,
    are_mapped(curve, run_of(before, start, end), run_of(after, start, end))
  require every i in 0..input.size {
    start <= i < end
      or pixel_at(after.0, after.1, after.2, i) == pixel_at(before.0, before.1, before.2, i)
  }

  claim is_mapped_up_to(
    end,
    curve,
    costs,
    input,
    pixels_of(after.0, after.1, after.2),
    load + costs.total_load(run_of(after, start, end)),
  )

  spec was = pixels_of(before.0, before.1, before.2)
  spec now = pixels_of(after.0, after.1, after.2)
  pixels_of_part(before.0, before.1, before.2, start, end)
  pixels_of_part(after.0, after.1, after.2, start, end)
  prove now[..start] == was[..start] and now[end..] == was[end..]
  prove was[start..end] == input[start..end] and was[end..] == input[end..]
  join_mapped(curve, input, now, start, end)
}

proof fn join_mapped(curve: Curve, input: [Pixel], pixels: [Pixel], start: Int, end: Int) {
  require 0 <= start <= end <= input.size, pixels.size == input.size
  require are_mapped(curve, input[..start], pixels[..start]),
    are_mapped(curve, input[start..end], pixels[start..end])
  claim are_mapped(curve, input[..end], pixels[..end])

  prove every i in start..end {
    input[i] == input[start..end][i - start] and pixels[i] == pixels[start..end][i - start]
  }
}
