import highlights { Mapper }

import ./player { jumps, play, television, wall, walls }

test "a lamp holds still through a dark frame" {
  shown = play(walls([(30, 800), (1, 0), (30, 800)]))
  expect jumps(shown) == [(1, :cut)] and shown.all(each => each.lamp() == 244_341)
}

test "two flashes less than a second apart are a strobe, and the lamp holds after the first" {
  shown = play(walls([(30, 5), (1, 800), (23, 5), (1, 800), (24, 5)]))
  expect jumps(shown) == [(1, :cut), (31, :forced)]
  for i, each in shown {
    expect each.lamp() == if i < 30 { 937_500 } else { 244_341 }
  }
}

test "a run of a whole second is no blip" {
  shown = play(walls([(30, 5), (24, 800), (30, 5)]))
  expect jumps(shown) == [(1, :cut), (31, :cut), (55, :cut)]
  for i, each in shown {
    expect each.lamp() == if 30 <= i < 54 { 244_341 } else { 937_500 }
  }
}

test "a flash whose follower hasn't been previewed is fitted as it is without previews" {
  film = walls([(30, 5), (1, 800), (30, 5)])
  expect play(film, 1) == play(film, 0)
  expect jumps(play(film, 1)) == [(1, :cut), (31, :cut)]
}

test "a run is no blip if any of it, or its follower, is marked new" {
  var film = walls([(30, 5), (2, 800), (30, 5)])
  marked = each(31, 32, 33)
  film[marked - 1].scene = :new
  expect jumps(play(film))
    == if marked == 31 { [(1, :cut), (31, :cut)] } else { [(1, :cut), (31, :cut), (marked, :cut)] }
}

test "planning ignores a waiting run until it's too long to be a blip" {
  expect play(walls([(5, 5), (23, 800)], :same))[0].lamp() == 937_500
  expect play(walls([(5, 5), (24, 800)], :same))[0].lamp() == 244_341
}

test "planning takes in a blip's follower, and the frames between two blips" {
  between = play(walls([(5, 200), (1, 0), (3, 200), (3, 350), (3, 200), (1, 0), (30, 200)]))
  follower = play(walls([(5, 200), (1, 0), (1, 350), (30, 200)]))
  for shown in [between, follower] {
    expect jumps(shown) == [(1, :cut)] and shown[0].settings.curve.ceiling == 465_484
  }
}

// It has fitted a dark wall, and then the first of three bright frames.
fn in_a_flash() -> Mapper {
  var mapper = Mapper.new(television, 24)
  for nits in [5, 800, 800, 800, 5, 5] { mapper.preview(wall(nits)) }
  for nits in [5, 800] {
    var frame = wall(nits)
    _ = mapper.fit(edit frame)
  }

  mapper
}

test "no frame of a blip is guessed to be a cut, until the previews are discarded" {
  var mapper = in_a_flash(), frame = wall(60)
  has_seeked = each(false, true)
  if has_seeked { mapper.discard_previews() }
  expect (mapper.fit(edit frame).change is :cut) == has_seeked
}

test "a fit that says new ends a blip" {
  var mapper = in_a_flash(), frame = wall(800)
  expect mapper.fit(edit frame, :new).change == :cut
  for nits in [800, 5, 5] {
    frame = wall(nits)
    expect mapper.fit(edit frame).change == :eased and frame.red[0] == 244_341
  }
}
