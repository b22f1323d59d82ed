import highlights { FramesPerSecond }

import ./player { jumps, play, walls }

test "a lamp doesn't flare in a fade-out whose pictures are each held for three frames" {
  steps = [700, 600, 500, 400, 300, 200, 102].map(nits => (3, nits))
  runs = [(30, 800)] + steps + [(48, 0)]
  ahead = each(0, 240)
  shown = play(walls(runs), ahead)
  expect jumps(shown) == [(1, :cut)] and shown == play(walls(runs, :same), ahead)
  for each in shown[..54] { expect each.lamp() == 244_341 }

  // A second after the last of the brightest frames, the ceiling starts its usual recovery.
  expect shown[54].lamp() == 246_821 and shown[98].lamp() == 385_770
}

test "a step carries on a fade for a quarter of a second, rounded up to whole frames" {
  (rate, quarter) = each((3, 1), (24, 6), (25, 7), (60, 15))
  held = each(quarter, quarter + 1)
  shown = play(walls([(rate, 800), (held, 500), (1, 200)]), 0, rate: FramesPerSecond(rate))
  expect shown[rate + held].settings.change == if held == quarter { :eased } else { :cut }
}
