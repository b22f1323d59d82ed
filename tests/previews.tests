import highlights { Change, FramesPerSecond, Mapper, Scene, TooManyPreviews }

import ../core/samples { television, wall }

test "ten seconds of previews may wait, and one more is refused and changes nothing" {
  rate = each(1, 24, 60)
  var mapper = Mapper.new(television, FramesPerSecond(rate))
  for _ in 0..10 * rate { mapper.preview(wall(5)) }

  before = copy mapper
  expect mapper.preview(wall(800), :new) fails TooManyPreviews {}
  expect mapper.previews_waiting() == 10 * rate and mapper == before

  var frame = wall(5)
  _ = mapper.fit(edit frame)
  mapper.preview(wall(5))
  expect mapper.previews_waiting() == 10 * rate
}

test "a frame that isn't the one previewed is still fitted, and previews can be discarded" {
  var mapper = Mapper.new(television, 24)
  for _ in 0..240 { mapper.preview(wall(5)) }

  var frame = wall(5)
  _ = mapper.fit(edit frame)
  frame = wall(800)
  settings = mapper.fit(edit frame, :same)
  expect settings.change == :forced and settings.curve.ceiling == 255_669
  expect settings.milliwatts <= 240_000 and mapper.previews_waiting() == 238

  mapper.discard_previews()
  expect mapper.previews_waiting() == 0
  frame = wall(5)
  expect mapper.fit(edit frame, :new).change == :cut and frame.red[0] == 937_500
}

// What happens to a frame of this wall, after one of 5 nits.
fn change_to(nits: Int, previewed_as: Scene, fitted_as: Scene) -> Change {
  var mapper = Mapper.new(television, 24), frame = wall(5)
  _ = mapper.fit(edit frame)
  frame = wall(nits)
  mapper.preview(frame, previewed_as)
  mapper.fit(edit frame, fitted_as).change
}

test "a preview's mark applies unless the fit says new or same" {
  expect change_to(5, :new, :unknown) == :cut
  expect change_to(5, :new, :same) == :eased
  expect change_to(5, :same, :new) == :cut
  expect change_to(50, :same, :unknown) == :eased
  expect change_to(50, :unknown, :unknown) == :cut
}
