// A lamp holds still through a strobe. For a second after a return, no cut is guessed for what may
// be one more flash.

import highlights { Change, FramesPerSecond, Mapper, Scene }
import random

import ../core/samples { brighter_television, television, wall }
import ./player { Shown, jumps, play, show, walls }

test "a lamp stays down through an uneven strobe that wasn't previewed" {
  round = [(1, 800), (15, 5), (1, 150), (15, 5)]
  shown = play(walls([(30, 5)] + List.filled_by(6 * round.size, i => round[i % round.size])), 0)
  expect jumps(shown)[..2] == [(1, :cut), (31, :cut)]
  expect jumps(shown)[2..].map(((number, _)) => number) == [63, 95, 127, 159, 191]
  for (number, change) in jumps(shown)[2..] {
    ceilings = shown[number - 2..number].map(each => each.settings.curve.ceiling)
    expect change == :forced and ceilings == [274_900, 255_669]
  }

  expect shown[30..].all(each => 244_341 <= each.lamp() <= 262_250)
}

test "without previews, no strobe has a cut after its first return, however uneven its flashes" (
  seed: Int,
) {
  var rng = random.new(seed)
  rate = 2 + rng.below(23)
  room = 5 << rng.below(6)

  // A flash is any run of frames that are much brighter or darker than the room, so it may have an
  // afterglow. The room returns at least once a second.
  var runs: List<(Int, Int)> = [(rate, room)], returns = List<Int>()
  for _ in 0..5 {
    period = [rate, 2 + rng.below(rate - 1)][rng.below(2)]
    length = 1 + rng.below(period - 1)
    runs.push((period - length, room))
    for _ in 0..length {
      runs.push((1, if rng.below(5) == 0 { 0 } else { (3 * room) << rng.below(7) }))
    }

    returns.push(runs.sum(((count, _)) => count))
  }

  shown = play(walls(runs + [(1, room)]), 0, rate: FramesPerSecond(rate))
  for i in returns[0]..shown.size {
    expect shown[i].settings.change is :eased | :forced

    was = Int(shown[i - 1].lamp())
    expect shown[i].lamp() - was <= was / (4 * rate)
  }
}

test "without previews, a real cut is missed for just a second after a return" {
  later = play(walls([(30, 5), (1, 800), (25, 5), (48, 60)]), 0)
  expect jumps(later) == [(1, :cut), (31, :cut), (57, :cut)]

  sooner = play(walls([(30, 5), (1, 800), (24, 5), (48, 60)]), 0)
  expect jumps(sooner) == [(1, :cut), (31, :cut)] and sooner[55].lamp() == 246_821
}

test "a cut soon after a return is found if the previews show that it's no blip" {
  var film = walls([(30, 5), (1, 800), (24, 5), (48, 60)])
  expect jumps(play(film, 24)) == [(1, :cut), (31, :forced), (32, :restored), (56, :cut)]
  expect jumps(play(film, 23)) == [(1, :cut), (31, :forced), (32, :restored)]

  film[56].scene = :new
  expect jumps(play(film, 2)) == [(1, :cut), (31, :forced), (32, :restored), (56, :cut), (57, :cut)]
}

test "a return counts whatever its mark, and a frame that's marked new is still a cut" {
  var film = walls([(30, 5), (1, 800), (10, 5), (10, 60), (10, 190)])
  mark = each(Scene.new, Scene.same)
  film[31].scene = mark
  film[51].scene = :new
  cuts = jumps(play(film, 0)).filter(((_, change)) => change is :cut).map(((number, _)) => number)
  expect cuts == if mark is :new { [1, 31, 32, 52] } else { [1, 31, 52] }
}

test "a seek just after a flash is only a cut if the next frame is marked new" {
  var mapper = Mapper.new(television, 24), shown = List<Shown>()
  for marked in walls([(30, 5), (1, 800), (5, 5)]) { shown.push(show(edit mapper, marked.frame)) }
  expect jumps(shown) == [(1, :cut), (31, :cut)]

  for _ in 0..10 { mapper.preview(wall(5)) }
  mapper.discard_previews()

  (scene, change, lamp) =
    each((Scene.unknown, Change.eased, 244_341), (Scene.new, Change.cut, 937_500))
  after_seek = show(edit mapper, wall(60), scene)
  expect after_seek.settings.change == change and after_seek.lamp() == lamp
}

test "a flash's afterglow is taken for a cut, but only before the strobe's first return" {
  round = [(1, 800), (1, 100), (4, 5)]
  shown = play(walls([(30, 5)] + List.filled_by(6 * round.size, i => round[i % round.size])), 0)
  expect jumps(shown) == [(1, :cut), (31, :cut), (32, :cut), (37, :forced)]
  expect shown[30].lamp() == 244_341 and shown[31..36].all(each => each.lamp() == 937_500)
  expect shown[36..].all(each => each.lamp() == 244_341)
}

test "a lamp doesn't pump with a strobe behind it" {
  var mapper = Mapper.new(brighter_television, 24)
  _ = show(edit mapper, wall(5))
  lamp = show(edit mapper, wall(900)).lamp()
  for i in 1..72 {
    expect show(edit mapper, wall(if i % 6 == 0 { 900 } else { 5 })).lamp() == lamp
  }
}

test "a flash is a cut only if the last second had no flash or return, at any frame rate" {
  rate = FramesPerSecond(each(24, 60, 120))

  // The frame after each flash is a return, unless that flash opens the film.
  flashes: List<(Int, Change)> = if each(false, true) {
    [(rate + 1, :cut)]
  } else {
    [(rate, :eased), (rate + 1, :eased), (rate + 2, :cut)]
  }

  var mapper = Mapper.new(brighter_television, rate)
  _ = show(edit mapper, wall(900))
  for (period, change) in flashes {
    for _ in 1..period { _ = show(edit mapper, wall(5), :same) }
    expect show(edit mapper, wall(900)).settings.change == change
  }
}
