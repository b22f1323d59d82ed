expect Frame.new([], [], []) fails :empty
expect Frame.new([1], [1, 2], [1]) fails :uneven_planes
expect Frame.new([1], [1], []) fails :uneven_planes

test "a frame holds the pixels that it was made of" (first: Pixel, second: Pixel) {
  frame = Frame.of_pixels([first, second])
  expect frame.pixel_count() == 2
  expect frame.pixel(0) == first and frame.pixel(1) == second
}
