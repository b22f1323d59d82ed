// Marks, and what follows a cut. Fades and strobes have their own files.

import highlights { FramesPerSecond, Mapper }

import ../core/samples { brighter_television, wall }
import ./player { show }

test "the caller's word on cuts overrides the guess" {
  var mapper = Mapper.new(brighter_television, 24)
  expect show(edit mapper, wall(5), :same).settings.change == :cut
  expect show(edit mapper, wall(5)).settings.change == :eased
  expect show(edit mapper, wall(5), :new).settings.change == :cut
  expect show(edit mapper, wall(900), :same).settings.change == :forced
  expect show(edit mapper, wall(900)).settings.change == :eased
  expect show(edit mapper, wall(50)).settings.change == :cut
}

test "a lamp takes as long to recover from a flash at any frame rate" {
  rate = FramesPerSecond(each(24, 60, 120, 240))
  var mapper = Mapper.new(brighter_television, rate)
  dimmed = show(edit mapper, wall(3000), :new).settings.curve.ceiling

  // After a second's wait, a second at 25% compounds to 28%.
  for _ in 1..2 * rate { _ = show(edit mapper, wall(5), :same) }
  expect show(edit mapper, wall(5), :same).settings.curve.ceiling * 100 / dimmed == 128
}
