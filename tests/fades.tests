import highlights { FramesPerSecond, Scene, nit }

import ./player { Marked, jumps, play, wall, walls }

test "a lamp doesn't flare in a fade-out whose pictures are each held for three frames" {
  steps = [700, 600, 500, 400, 300, 200, 102].map(nits => (3, nits))
  runs = [(30, 800)] + steps + [(48, 0)]
  ahead = each(0, 240)
  shown = play(walls(runs), ahead)
  expect jumps(shown) == [(1, :cut)] and shown == play(walls(runs, :same), ahead)
  for each in shown[..54] { expect each.lamp() == 244_341 }

  // A second after the last of the brightest frames, the ceiling starts its usual recovery.
  expect shown[54].lamp() == 246_821 and shown[98].lamp() == 385_770
}

test "a step carries on a fade for a quarter of a second, rounded up to whole frames" {
  (rate, quarter) = each((3, 1), (24, 6), (25, 7), (60, 15))
  held = each(quarter, quarter + 1)
  shown = play(walls([(rate, 800), (held, 500), (1, 200)]), 0, rate: FramesPerSecond(rate))
  expect shown[rate + held].settings.change == if held == quarter { :eased } else { :cut }
}

// It takes half a second, evenly in the PQ signal, so its first step is over a stop.
fn quick_fade_out(scene: Scene) -> List<Marked> {
  var film = walls([(30, 500)], scene)
  for (lamp_nits, nits) in [(1003, 173), (248, 56), (56, 16), (10, 4), (1, 0)] {
    film.grow_by(2, Marked { frame: wall(nits, lamp_nits), scene })
  }

  film + List.filled(10, Marked { frame: wall(0, 0), scene })
}

test "a fade that starts with a step of over a stop is taken for a cut, even with previews" {
  shown = play(quick_fade_out(:unknown), each(0, 240))
  expect jumps(shown) == [(1, :cut), (31, :cut), (37, :cut), (39, :cut)]
  expect shown[30].lamp() == 999 * nit
}

test "a lamp only dims in a quick fade-out that's marked the same scene" {
  shown = play(quick_fade_out(:same), each(0, 240))
  expect jumps(shown) == [(1, :cut)]
  expect shown[29].lamp() == 314_164 and shown[30].lamp() == 264_914
  expect shown.map(each => each.lamp()).reversed().is_sorted()
}

test "no step carries on a fade at two frames a second, though one does at three" {
  film = walls([(3, 800), (1, 500), (1, 200)])
  slow = play(film, 0, rate: 2)
  expect jumps(slow) == [(1, :cut), (5, :cut)]
  expect slow[4].settings.curve.ceiling == 944_436 and slow[4].lamp() == 885_756

  faster = play(film, 0, rate: 3)
  expect jumps(faster) == [(1, :cut)] and faster[4].lamp() == 244_341
}
