import highlights { Frame, Mapper, Pixel, Scene, nit }

import ../core/samples { television, wall }
import ./player { Marked, jumps, play, walls }

test "the curve is restored straight after a flash" {
  (ahead, scene) = each((240, Scene.unknown), (2, Scene.unknown), (240, Scene.same))
  shown = play(walls([(30, 5), (1, 800), (30, 5)], scene), ahead)
  expect jumps(shown) == [(1, :cut), (31, :forced), (32, :restored)]
  for i, each in shown {
    expect each.lamp() == if i == 30 { 244_341 } else { 937_500 }
  }
}

test "a flash that dies away isn't restored until it's over" {
  shown = play(walls([(30, 5), (1, 800), (1, 350), (30, 5)]))
  expect jumps(shown) == [(1, :cut), (31, :forced), (33, :restored)]
  expect shown[30..32].all(each => each.settings.curve.ceiling == 255_669)
  expect shown[32].settings.curve.ceiling == 1000 * nit
}

test "a lamp drops once and comes back once in a burst of lightning" {
  burst = List.filled_by(22, i => (1, if i % 2 == 0 { 800 } else { 5 }))
  shown = play(walls([(30, 20)] + burst + [(48, 20)], each(Scene.unknown, Scene.same)), 48)
  expect jumps(shown) == [(1, :cut), (31, :forced), (53, :restored)]
  for i, each in shown {
    expect each.lamp() == if 30 <= i < 52 { 244_341 } else { 937_500 }
  }
}

test "the longest blip is a frame short of a second" {
  shown = play(walls([(30, 5), (23, 800), (30, 5)]))
  expect jumps(shown) == [(1, :cut), (31, :forced), (54, :restored)]
  for i, each in shown {
    expect each.lamp() == if 30 <= i < 53 { 244_341 } else { 937_500 }
  }
}

test "two flashes a second apart are each lone" {
  shown = play(walls([(30, 5), (1, 800), (24, 5), (1, 800), (24, 5)]))
  expect jumps(shown) == [(1, :cut), (31, :forced), (32, :restored), (56, :forced), (57, :restored)]
}

test "a strobe's first flash is lone if the second isn't known yet, and the second is not" {
  shown = play(walls([(30, 5), (1, 800), (23, 5), (1, 800), (24, 5)]), 2)
  expect jumps(shown) == [(1, :cut), (31, :forced), (32, :restored), (55, :forced)]
}

test "flashes on either side of a cut are each lone" {
  var film = walls([(30, 5), (1, 800), (6, 5), (1, 800), (30, 5)])
  film[34].scene = :new
  expect jumps(play(film))
    == [(1, :cut), (31, :forced), (32, :restored), (35, :cut), (38, :forced), (39, :restored)]
}

test "a lone flash doesn't move the knee, then or later" {
  night = List.filled(30, Marked { frame: wall(5, 900) })
  shown = play(night + walls([(5, 800)]) + night)
  expect shown.all(each => each.settings.curve.knee == 900 * nit)
  expect shown[35..].all(each => each.frame == wall(5, 900))
}

test "a lone blip doesn't make the one-second hold any longer" {
  steady = play(walls([(1, 350), (40, 190)]))
  broken = play(walls([(1, 350), (5, 190), (10, 0), (25, 190)]))
  expect broken.map(each => each.settings.curve) == steady.map(each => each.settings.curve)
}

test "a lamp holds still through a dark frame" {
  shown = play(walls([(30, 800), (1, 0), (30, 800)]))
  expect jumps(shown) == [(1, :cut)] and shown.all(each => each.lamp() == 244_341)
}

test "two flashes less than a second apart are a strobe, and the lamp holds after the first" {
  shown = play(walls([(30, 5), (1, 800), (23, 5), (1, 800), (24, 5)]))
  expect jumps(shown) == [(1, :cut), (31, :forced)]
  for i, each in shown {
    expect each.lamp() == if i < 30 { 937_500 } else { 244_341 }
  }
}

test "a run of a whole second is no blip" {
  shown = play(walls([(30, 5), (24, 800), (30, 5)]))
  expect jumps(shown) == [(1, :cut), (31, :cut), (55, :cut)]
  for i, each in shown {
    expect each.lamp() == if 30 <= i < 54 { 244_341 } else { 937_500 }
  }
}

test "a flash whose follower hasn't been previewed is fitted as it is without previews" {
  film = walls([(30, 5), (1, 800), (30, 5)])
  expect play(film, 1) == play(film, 0)
  expect jumps(play(film, 1)) == [(1, :cut), (31, :cut)]
}

test "a run is no blip if any of it, or its follower, is marked new" {
  var film = walls([(30, 5), (2, 800), (30, 5)])
  marked = each(31, 32, 33)
  film[marked - 1].scene = :new
  expect jumps(play(film))
    == if marked == 31 { [(1, :cut), (31, :cut)] } else { [(1, :cut), (31, :cut), (marked, :cut)] }
}

test "planning ignores a waiting run until it's too long to be a blip" {
  expect play(walls([(5, 5), (23, 800)], :same))[0].lamp() == 937_500
  expect play(walls([(5, 5), (24, 800)], :same))[0].lamp() == 244_341
}

test "planning takes in a blip's follower, and the frames between two blips" {
  between = play(walls([(5, 200), (1, 0), (3, 200), (3, 350), (3, 200), (1, 0), (30, 200)]))
  follower = play(walls([(5, 200), (1, 0), (1, 350), (30, 200)]))
  for shown in [between, follower] {
    expect jumps(shown) == [(1, :cut)] and shown[0].settings.curve.ceiling == 465_484
  }
}

test "a follower is restored only as far as it can afford" {
  shown = play(walls([(30, 190), (1, 800), (30, 350)]), 2)
  expect jumps(shown) == [(1, :cut), (31, :forced), (32, :restored)]

  ceilings = shown.map(each => each.settings.curve.ceiling)
  expect ceilings[29] == 1000 * nit and ceilings[30] == 255_669
  expect ceilings[31..].all(ceiling => ceiling == 465_484)
}

test "a blip's highlights are clipped if it's previewed, since it keeps the knee" {
  lamps = [Pixel.gray(4000 * nit), Pixel.gray(1100 * nit)]
  lit = Marked { frame: Frame.of_pixels(lamps + List.filled(98, Pixel.gray(60 * nit))) }
  night = List.filled(30, Marked { frame: wall(20, 1000) })
  film = night + List.filled(12, lit) + night

  previewed = play(film)
  expect jumps(previewed) == [(1, :cut)]
  for each in previewed[30..42] {
    expect each.settings.curve.knee == 1000 * nit
    expect each.frame.red[..2] == [1000 * nit, 1000 * nit]
  }

  blind = play(film, 0)
  expect jumps(blind) == [(1, :cut), (31, :cut)]
  for each in blind[30..42] {
    expect each.settings.curve.knee == 500 * nit and each.frame.red[..2] == [937_500, 772_727]
  }
}

test "a flash that builds up is no blip" {
  gradual = play(walls([(30, 5), (1, 9), (1, 17), (1, 800), (30, 5)]))
  expect jumps(gradual) == [(1, :cut), (33, :cut)]
  expect gradual[32..34].all(each => each.lamp() == 244_341)

  sudden = play(walls([(30, 5), (1, 9), (1, 800), (30, 5)]))
  expect jumps(sudden) == [(1, :cut), (32, :forced), (33, :restored)]
  expect sudden[32].lamp() == 937_500
}

test "a flash hides a cut to a scene like it, so the scene before is planned for both" {
  hidden = play(walls([(30, 5), (1, 800), (12, 5), (48, 800)]))
  expect jumps(hidden) == [(1, :cut)] and hidden.all(each => each.lamp() == 244_341)

  found = play(walls([(43, 5), (48, 800)]))
  expect jumps(found) == [(1, :cut), (44, :cut)]
  expect found[..43].all(each => each.lamp() == 937_500) and found[43].lamp() == 244_341
}

// It has fitted a dark wall, and then the first of three bright frames.
fn in_a_flash() -> Mapper {
  var mapper = Mapper.new(television, 24)
  for nits in [5, 800, 800, 800, 5, 5] { mapper.preview(wall(nits)) }
  for nits in [5, 800] {
    var frame = wall(nits)
    _ = mapper.fit(edit frame)
  }

  mapper
}

test "no frame of a blip is guessed to be a cut, until the previews are discarded" {
  var mapper = in_a_flash(), frame = wall(60)
  has_seeked = each(false, true)
  if has_seeked { mapper.discard_previews() }
  expect (mapper.fit(edit frame).change is :cut) == has_seeked
}

test "nothing is restored once the previews are discarded" {
  var mapper = in_a_flash()
  mapper.discard_previews()
  for _ in 0..4 {
    var frame = wall(5)
    expect mapper.fit(edit frame).change == :eased and frame.red[0] < 300 * nit
  }
}

test "a fit that says new ends a blip" {
  var mapper = in_a_flash(), frame = wall(800)
  expect mapper.fit(edit frame, :new).change == :cut
  for nits in [800, 5, 5] {
    frame = wall(nits)
    expect mapper.fit(edit frame).change == :eased and frame.red[0] == 244_341
  }
}
