import highlights { nit }

import ../core/samples { wall }
import ./player { Marked, jumps, play, walls }

test "a slow brightening starts with the curve that it ends with" {
  film = List.filled_by(36, i => Marked { frame: wall(100 + 20 * i) })
  shown = play(film)
  expect jumps(shown) == [(1, :cut)]
  for each in shown {
    expect each.settings.curve.knee == 500 * nit and each.settings.curve.ceiling == 255_669
    expect each.lamp() == 244_341
  }

  blind = play(film, 0)
  expect blind[0].lamp() == 937_500
  expect jumps(blind)[..3] == [(1, :cut), (6, :forced), (7, :forced)]
}

test "the ceiling starts down as soon as a brighter frame is previewed, at its usual speed" {
  film = walls([(100, 190), (10, 350)])
  near = play(film, 13)
  expect near[..88].all(each => each.settings.curve.ceiling == 1000 * nit)
  expect near[88].settings.curve.ceiling == 989_584
  expect near[100].settings.curve.ceiling == 465_484
  expect jumps(near) == [(1, :cut), (101, :forced)]

  far = play(film, 96)
  expect far.find_where(each => each.settings.curve.ceiling != 1000 * nit) == 5
  expect far.find_last_where(each => each.settings.curve.ceiling != 465_484) == 77
  expect jumps(far) == [(1, :cut)]
}

test "the knee leaves room for a coming highlight, unless that's in the next scene" {
  var film = List.filled_by(48, i => Marked { frame: wall(20, if i < 24 { 1000 } else { 4000 }) })
  shown = play(film)
  expect jumps(shown) == [(1, :cut)]
  for i, each in shown {
    expect each.settings.curve.knee == 500 * nit
    expect each.lamp() == if i < 24 { 750_000 } else { 937_500 }
  }

  film[24].scene = :new
  told = play(film)
  expect jumps(told) == [(1, :cut), (25, :cut)]
  expect told[..24].all(each => each.frame == wall(20, 1000))
}

test "planning stops at a guessed cut, but not if the frame is marked the same scene" {
  guessed = play(walls([(30, 5), (30, 800)]))
  expect jumps(guessed) == [(1, :cut), (31, :cut)] and guessed[29].lamp() == 937_500

  told = play(walls([(30, 5), (30, 800)], :same))
  expect jumps(told) == [(1, :cut)] and told[0].lamp() == 244_341
}

test "planning goes past a return to a scene within a second, which is no cut" {
  var film = walls([(5, 800), (5, 5), (30, 800)])
  film[5].scene = :new
  expect jumps(play(film)) == [(1, :cut), (6, :cut)]
}

test "planning goes past a fade-out's steps while a lamp stays lit" {
  fade = List.filled_by(13, i => Marked { frame: wall(120 - 10 * i, 1000) })
  shown = play(fade + List.filled(30, Marked { frame: wall(0) }))
  expect jumps(shown) == [(1, :cut)] and shown[0].settings.curve.knee == 500 * nit
}

test "a waiting frame lowers the ceiling just as far as it needs with the scene's knee" {
  bright = Marked { frame: wall(350, 800) }
  alone = play([bright], 0)[0].settings.curve
  expect alone.knee == 800 * nit and alone.ceiling < 500 * nit
  expect play([Marked { frame: wall(190, 800) }, bright])[0].settings.curve == alone
}
