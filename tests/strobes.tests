// For a second after a return, no cut is guessed for what may be one more flash.

import highlights { FramesPerSecond }
import random

import ./player { jumps, play, walls }

test "a lamp stays down through an uneven strobe that wasn't previewed" {
  round = [(1, 800), (15, 5), (1, 150), (15, 5)]
  shown = play(walls([(30, 5)] + List.filled_by(6 * round.size, i => round[i % round.size])), 0)
  expect jumps(shown)[..2] == [(1, :cut), (31, :cut)]
  expect jumps(shown)[2..].map(((number, _)) => number) == [63, 95, 127, 159, 191]
  for (number, change) in jumps(shown)[2..] {
    ceilings = shown[number - 2..number].map(each => each.settings.curve.ceiling)
    expect change == :forced and ceilings == [274_900, 255_669]
  }

  expect shown[30..].all(each => 244_341 <= each.lamp() <= 262_250)
}

test "without previews, no strobe has a cut after its first return, however uneven its flashes" (
  seed: Int,
) {
  var rng = random.new(seed)
  rate = 2 + rng.below(23)
  room = 5 << rng.below(6)

  // A flash is any run of frames that are much brighter or darker than the room, so it may have an
  // afterglow. The room returns at least once a second.
  var runs: List<(Int, Int)> = [(rate, room)], returns = List<Int>()
  for _ in 0..5 {
    period = [rate, 2 + rng.below(rate - 1)][rng.below(2)]
    length = 1 + rng.below(period - 1)
    runs.push((period - length, room))
    for _ in 0..length {
      runs.push((1, if rng.below(5) == 0 { 0 } else { (3 * room) << rng.below(7) }))
    }

    returns.push(runs.sum(((count, _)) => count))
  }

  shown = play(walls(runs + [(1, room)]), 0, rate: FramesPerSecond(rate))
  for i in returns[0]..shown.size {
    expect shown[i].settings.change is :eased | :forced

    was = Int(shown[i - 1].lamp())
    expect shown[i].lamp() - was <= was / (4 * rate)
  }
}
