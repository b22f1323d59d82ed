import highlights { Frame, FramesPerSecond, Mapper, Pixel, Scene, nit }
import random

import ../core/samples { brighter_television, wall }
import ./player { Marked, jumps, play, show, walls }

test "a lamp doesn't flare in a fade-out whose pictures are each held for three frames" {
  steps = [700, 600, 500, 400, 300, 200, 102].map(nits => (3, nits))
  runs = [(30, 800)] + steps + [(48, 0)]
  ahead = each(0, 240)
  shown = play(walls(runs), ahead)
  expect jumps(shown) == [(1, :cut)] and shown == play(walls(runs, :same), ahead)
  for each in shown[..54] { expect each.lamp() == 244_341 }

  // A second after the last of the brightest frames, the ceiling starts its usual recovery.
  expect shown[54].lamp() == 246_821 and shown[98].lamp() == 385_770
}

test "a step carries on a fade for a quarter of a second, rounded up to whole frames" {
  (rate, quarter) = each((3, 1), (24, 6), (25, 7), (60, 15))
  held = each(quarter, quarter + 1)
  shown = play(walls([(rate, 800), (held, 500), (1, 200)]), 0, rate: FramesPerSecond(rate))
  expect shown[rate + held].settings.change == if held == quarter { :eased } else { :cut }
}

// It takes half a second, evenly in the PQ signal, so its first step is over a stop.
fn quick_fade_out(scene: Scene) -> List<Marked> {
  var film = walls([(30, 500)], scene)
  for (lamp_nits, nits) in [(1003, 173), (248, 56), (56, 16), (10, 4), (1, 0)] {
    film.grow_by(2, Marked { frame: wall(nits, lamp_nits), scene })
  }

  film + List.filled(10, Marked { frame: wall(0, 0), scene })
}

test "a fade that starts with a step of over a stop is taken for a cut, even with previews" {
  shown = play(quick_fade_out(:unknown), each(0, 240))
  expect jumps(shown) == [(1, :cut), (31, :cut), (37, :cut), (39, :cut)]
  expect shown[30].lamp() == 999 * nit
}

test "a lamp only dims in a quick fade-out that's marked the same scene" {
  shown = play(quick_fade_out(:same), each(0, 240))
  expect jumps(shown) == [(1, :cut)]
  expect shown[29].lamp() == 314_164 and shown[30].lamp() == 264_914
  expect shown.map(each => each.lamp()).reversed().is_sorted()
}

test "no step carries on a fade at two frames a second, though one does at three" {
  film = walls([(3, 800), (1, 500), (1, 200)])
  slow = play(film, 0, rate: 2)
  expect jumps(slow) == [(1, :cut), (5, :cut)]
  expect slow[4].settings.curve.ceiling == 944_436 and slow[4].lamp() == 885_756

  faster = play(film, 0, rate: 3)
  expect jumps(faster) == [(1, :cut)] and faster[4].lamp() == 244_341
}

test "a lamp doesn't jump when the room around it fades to black" {
  var mapper = Mapper.new(brighter_television, 24)
  lamp = show(edit mapper, wall(960)).lamp()
  for step in reverse 0..24 { expect show(edit mapper, wall(40 * step)).lamp() == lamp }
}

// The pictures of a fade-out that takes this many steps. A wall of any light, perhaps with grain
// and black bars, fades evenly in light or in a video signal. It ends in black or in a dim scene,
// and lamps may stay lit in front of it. With a pace above 1, it starts slowly and speeds up.
fn any_fade_out(edit rng: random.Rng, steps: Size, pace: F64) -> List<Frame> {
  gamma = [1.0, 2.4][rng.below(2)]
  grain = [0.0, 0.08][rng.below(2)]
  brightest = (250 * nit) << rng.below(5)
  dimmest = [0, 10 * nit][rng.below(2)]
  var spots = List<(F64, F64)>(), steady = List.filled(rng.below(20), Pixel.gray(0))
  for _ in 0..40 {
    spots.push((F64(brightest - rng.below(brightest / 2)), F64(rng.below(dimmest + 1))))
  }

  for _ in 0..rng.below(3) { steady.push(Pixel.gray(u32(rng.below(4000 * nit)))) }

  var pictures = List<Frame>()
  for step in reverse 0..=steps {
    share = (1.0 - (F64(steps - step) / F64(steps)).pow(pace)).pow(gamma)
    var pixels = copy steady
    for (from, to) in spots {
      light = to + (from - to) * share * (1.0 - grain * rng.float())
      pixels.push(Pixel.gray(u32(light.to_int() else panic("a fade's light is finite"))))
    }

    pictures.push(Frame.of_pixels(pixels))
  }

  pictures
}

test "a viewer sees the same fade-out, whether or not the caller says that it isn't a cut" (
  seed: Int,
) {
  var rng = random.new(seed)

  // A film's pictures are repeated if the screen is faster. The fade takes 0.5 to 2 seconds.
  films = [(24, 12), (24, 24), (25, 25), (60, 24), (60, 60), (120, 24)]
  cartoons = [(24, 8), (24, 10), (25, 8), (30, 8), (50, 8), (60, 10)]
  (rate, film_rate) = each(films, cartoons)[rng.below(6)]
  steps = film_rate.ceil_div(2) + rng.below(3 * film_rate / 2)
  pictures = any_fade_out(edit rng, steps, each(1.0, 2.0))

  var guessing = Mapper.new(brighter_television, FramesPerSecond(rate)), told = copy guessing
  for number in 0..pictures.size * rate / film_rate {
    picture = pictures[number * film_rate / rate]
    expect show(edit guessing, picture).frame == show(edit told, picture, :same).frame
  }
}

test "the scene after a fade through black starts with its own curve" {
  var mapper = Mapper.new(brighter_television, 24), fresh = copy mapper
  for step in reverse 0..=12 {
    _ = show(edit mapper, Frame.of_pixels([Pixel.gray(u32(80 * step * nit))]))
  }

  expect show(edit mapper, wall(5)).frame == show(edit fresh, wall(5)).frame
}

test "a cut to a dark scene is found, even if the scene before it was dimming or flickering" {
  rate = each(24, 60)
  (dimming, flicker) = each((0, 0), (600, 0), (0, 200))
  var mapper = Mapper.new(brighter_television, FramesPerSecond(rate))
  for i in 0..rate {
    _ = show(edit mapper, wall(900 - dimming * i / rate - flicker * (i % 3) / 2))
  }

  expect show(edit mapper, wall(40)).settings.change == :cut
}
