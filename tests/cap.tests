import highlights { CapNits, Change, FramesPerSecond, Mapper, Panel, Scene, nit }
import random

import ../core/samples { television, wall }
import ./player { CapChange, Marked, Shown, any_cap_changes, cap_at, jumps, play, show, walls }

fn play_under(nits: CapNits, film: [Marked], ahead: Int = 0) -> List<Shown> {
  play(film, ahead, caps: [CapChange { frame: 1, nits }])
}

fn ceilings(shown: [Shown]) -> List<Int> { shown.map(each => Int(each.settings.curve.ceiling)) }

test "a cap dims a night scene's lamp, and leaves its wall alone" {
  var mapper = Mapper.new(television, 24)
  expect mapper.cap() is none
  mapper.set_cap(400)
  expect mapper.cap() == 400

  shown = play_under(400, walls([(10, 20)]))
  expect jumps(shown) == [(1, :cut)]
  for each in shown {
    expect each.settings.curve.knee == 500 * nit and each.settings.curve.ceiling == 400 * nit
    expect each.lamp() == 378_750 and each.frame.red[1] == 20 * nit
    expect each.settings.milliwatts == 28_305
  }
}

test "a cap dims even a picture that the panel could show as it is" {
  film = [Marked { frame: wall(150, 800) }]
  expect play(film, 0)[0].frame == wall(150, 800)

  shown = play_under(400, film)[0]
  expect shown.settings.curve.knee == 800 * nit and shown.settings.curve.ceiling == 400 * nit
  expect shown.lamp() == 331_250 and shown.frame.red[1] == 105_555
}

test "recovery stops at the cap" {
  film = walls([(1, 800)]) + walls([(99, 5)], :same)
  shown = play_under(400, film)
  expect jumps(shown) == [(1, :cut)] and shown[..68] == play(film, 0)[..68]

  levels = ceilings(shown)
  expect levels[..25].all(level => level == 255_669)
  expect levels[25] == 258_332 and levels[67] == 399_180
  expect levels[68..].all(level => level == 400 * nit)
}

test "a restore stops at the cap" {
  shown = play_under(400, walls([(30, 5), (1, 800), (30, 5)]), 61)
  expect jumps(shown) == [(1, :cut), (31, :forced), (32, :restored)]
  expect ceilings(shown)[30..32] == [255_669, 400 * nit]
  for i, each in shown { expect (each.lamp() == 378_750) == (i != 30) }
}

test "planning starts from the cap" {
  shown = play_under(500, walls([(100, 190), (10, 350)]), 13)
  expect jumps(shown) == [(1, :cut)]

  levels = ceilings(shown)
  expect levels[..88].all(level => level == 500 * nit) and levels[88] == 494_792
  expect levels[94..].all(level => level == 465_484)
}

test "a cap is changed and lifted between programs, and the previews stay" {
  var mapper = Mapper.new(television, 24)
  mapper.set_cap(400)
  for i in 0..30 {
    mapper.preview(wall(20), if i == 10 or i == 20 { :new } else { :unknown })
  }

  expect_a_program(edit mapper, 378_750)
  mapper.set_cap(600)
  expect mapper.cap() == 600 and mapper.previews_waiting() == 20
  expect_a_program(edit mapper, 565_000)
  mapper.lift_cap()
  expect mapper.cap() is none and mapper.previews_waiting() == 10
  expect_a_program(edit mapper, 937_500)
}

fn expect_a_program(edit mapper: Mapper, lamp: u32) {
  for i in 0..10 {
    var frame = wall(20)
    expect mapper.fit(edit frame).change == if i == 0 { :cut } else { :eased }
    expect frame.red[0] == lamp
  }
}

test "a cap counts as no less than the lowest ceiling, and no more than the peak" {
  nits = CapNits(each(1, 40, 100, 1000, 16_000))
  var mapper = Mapper.new(television, 24), frame = wall(20)
  mapper.set_cap(nits)
  ceiling = mapper.fit(edit frame).curve.ceiling
  expect (ceiling, frame.red[0])
    == if nits <= 100 { (100_000, 99_375) } else { (1_000_000, 937_500) }
  expect frame.red[1] == 20 * nit and mapper.cap() == nits
}

test "a cap that's at or above the peak changes nothing" {
  film = walls([(30, 5), (1, 800), (30, 5), (10, 350), (40, 190)], :same)
  ahead = each(0, 13)
  caps = [CapChange { frame: each(1, 31), nits: CapNits(each(1000, 16_000)) }]
  expect play(film, ahead, caps: caps) == play(film, ahead)
}

test "a cap is from 1 to 16,000 nits" { expect CapNits.of(each(-1, 0, 16_001)) is none }

test "a seek keeps the cap" {
  var mapper = Mapper.new(television, 24), frame = wall(20)
  mapper.set_cap(400)
  for _ in 0..10 { mapper.preview(wall(800)) }

  mapper.discard_previews()
  expect mapper.cap() == 400
  expect mapper.fit(edit frame).change == :cut and frame.red[0] == 378_750
}

test "the ceiling eases down to a cap that's set in the middle of a scene" {
  shown = play(walls([(120, 20)]), each(0, 240), caps: [CapChange { frame: 11, nits: 400 }])
  expect jumps(shown) == [(1, :cut)]

  levels = ceilings(shown)
  expect levels[9..12] == [1000 * nit, 989_584, 979_276]
  expect levels.find(400 * nit) == 97 and levels[97..].all(level => level == 400 * nit)
}

test "the ceiling starts up as soon as a cap is lifted, and gets all the way back" {
  caps = [CapChange { frame: 1, nits: 400 }, CapChange { frame: 11, nits: none }]
  shown = play(walls([(120, 20)]), each(0, 240), caps: caps)
  expect jumps(shown) == [(1, :cut)]
  expect ceilings(shown)[9..11] == [400 * nit, 404_166]
  expect shown[98..].all(each => each.lamp() == 937_500)
}

test "a cut or a forced drop takes the ceiling the rest of the way to a new cap" {
  (scene, change) = each((Scene.new, Change.cut), (Scene.same, Change.forced))
  film = walls([(20, 190)]) + walls([(1, 350)], scene)
  shown = play(film, 0, caps: [CapChange { frame: 11, nits: 400 }])
  expect jumps(shown) == [(1, :cut), (21, change)] and ceilings(shown)[20] == 400 * nit
}

test "the ceiling goes on easing down to a new cap through a dark blip" {
  caps = [CapChange { frame: each(25, 31, 35, 41), nits: 400 }]
  shown = play(walls([(30, 100), (10, 0), (30, 100)]), caps: caps)
  expect jumps(shown) == [(1, :cut)]
  expect ceilings(shown) == ceilings(play(walls([(70, 100)]), caps: caps))
}

test "a restore passes neither a cap that's set in its flash, nor one that's lifted in it" {
  (before, during): (CapNits?, CapNits?) = if each(true, false) { (none, 400) } else { (400, none) }
  caps = [CapChange { frame: 1, nits: before }, CapChange { frame: 32, nits: during }]
  shown = play(walls([(30, 5), (2, 800), (30, 5)]), caps: caps)
  expect jumps(shown) == [(1, :cut), (31, :forced), (33, :restored)]
  expect ceilings(shown)[32] == 400 * nit
}

test "the ceiling eases back up when a cap is lifted in a dark blip" {
  caps = [CapChange { frame: 31, nits: 400 }, CapChange { frame: 53, nits: none }]
  shown = play(walls([(30, 100), (23, 0), (30, 100)]), caps: caps)
  expect jumps(shown) == [(1, :cut)]

  levels = ceilings(shown)
  expect levels[51..54] == [794_250, 802_523, 810_882]
  expect levels[73] < 1000 * nit and levels[74..].all(level => level == 1000 * nit)
}

test "a restore stops at a cap that came and went in its flash" {
  caps = [CapChange { frame: 32, nits: 400 }, CapChange { frame: 33, nits: none }]
  shown = play(walls([(30, 5), (3, 800), (30, 5)]), caps: caps)
  expect jumps(shown) == [(1, :cut), (31, :forced), (34, :restored)]
  expect ceilings(shown)[30..35] == [255_669, 255_669, 255_669, 400 * nit, 404_166]
}

test "however caps come and go, the ceiling never jumps above one that its blip was fitted under" (
  seed: Int,
) {
  var rng = random.new(seed)
  rate = 2 + rng.below(11)
  blip = List.filled_by(1 + rng.below(rate - 1), _ => (1, [0, 20, 350, 800][rng.below(4)]))
  film = walls([(3, 100)] + blip + [(3, 100)])
  changes = any_cap_changes(edit rng, film.size, 1100, one_in: 3, lifts_one_in: 2)
  caps = List.filled_by(film.size, i => CapChange { frame: i + 1, nits: cap_at(changes, i + 1) })

  levels = ceilings(play(film, film.size, rate: FramesPerSecond(rate), caps: caps))
  follower = 3 + blip.size
  for i in 1..film.size {
    if levels[i] - levels[i - 1] > levels[i - 1] / (4 * rate) {
      expect i == follower
      expect caps[3..=follower].filter_map(each => each.nits).all(nits => levels[i] <= nits * nit)
    }
  }
}

test "the lowest ceiling is half of the peak on a panel with power to spare" {
  var mapper = Mapper.new(Panel { ..television, budget_milliwatts: 1_200_000 }, 24)
  mapper.set_cap(100)
  shown = show(edit mapper, wall(20))
  expect shown.settings.change == :cut and shown.settings.curve.ceiling == 500 * nit
  expect shown.lamp() == 484_375 and mapper.cap() == 100
}
