// For a second after a return, no cut is guessed for what may be one more flash.

import ./player { jumps, play, walls }

test "a lamp stays down through an uneven strobe that wasn't previewed" {
  round = [(1, 800), (15, 5), (1, 150), (15, 5)]
  shown = play(walls([(30, 5)] + List.filled_by(6 * round.size, i => round[i % round.size])), 0)
  expect jumps(shown)[..2] == [(1, :cut), (31, :cut)]
  expect jumps(shown)[2..].map(((number, _)) => number) == [63, 95, 127, 159, 191]
  for (number, change) in jumps(shown)[2..] {
    ceilings = shown[number - 2..number].map(each => each.settings.curve.ceiling)
    expect change == :forced and ceilings == [274_900, 255_669]
  }

  expect shown[30..].all(each => 244_341 <= each.lamp() <= 262_250)
}
