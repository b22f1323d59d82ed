// A scene that was previewed in full has no forced drop, except in a blip.

import highlights { Costs, Frame, FramesPerSecond, Mapper, Panel, Pixel, nit }
import random

import ../core/likeness { History, Signature, are_unlike }
import ../core/samples { any_tight_panel, television }
import ./player { Marked, any_cap_changes, any_mark, change_cap, jumps, play }

// Its light drifts, and sometimes jumps for a frame or for good. Its brightest pixel is often near
// the peak, so that the knee moves.
fn any_film(edit rng: random.Rng, size: Size, peak: Int) -> List<Marked> {
  var film = List<Marked>(), light = rng.below(peak), lamp = peak
  for _ in 0..size {
    light = if rng.below(10) == 0 {
      peak >> rng.below(8)
    } else {
      light * (80 + rng.below(41)) / 100
    }

    if rng.below(6) == 0 { lamp = rng.below(2 * peak) }
    level = if rng.below(8) == 0 { rng.below(peak) >> rng.below(8) } else { light }
    pixels = [Pixel.gray(u32(lamp))] + List.filled(9, Pixel.gray(u32(level)))
    scene = any_mark(edit rng, same: 4, unknown: 15)
    film.push(Marked { frame: Frame.of_pixels(pixels), scene })
  }

  film
}

// Whether it's in any short run that's followed by a frame like the one before the run.
fn could_be_in_blip(signatures: [Signature], number: Int, rate: Int) -> Bool {
  for before in max(number - rate + 1, 0)..number {
    after = signatures[before + 1..].first_items(rate)
    if after.find_where(each => not are_unlike(signatures[before], each)) is some(length)
        and number <= before + length {
      return true
    }
  }

  false
}

test "no drop is forced outside a blip, even if the scene before was wrongly previewed" (
  seed: Int,
  costs: Costs,
) {
  has_caps = each(false, true)
  var rng = random.new(seed)
  panel = any_tight_panel(edit rng, costs)
  rate = 1 + rng.below(5)
  film = any_film(edit rng, 10 * rate, panel.peak())
  wrong = any_film(edit rng, rng.below(rate + 1), panel.peak())
  caps = any_cap_changes(edit rng, film.size, panel.peak_nits, one_in: 4, lifts_one_in: 2)

  var mapper = Mapper.new(panel, FramesPerSecond(rate)), history = History.new(1)
  for marked in wrong + film[wrong.size..] { mapper.preview(marked.frame, marked.scene) }

  signatures = film.map(marked => history.sample(marked.frame))
  var is_truly_previewed = false, has_forced_drop = false
  for number, marked in film[..=film.size - rate] {
    if has_caps { change_cap(edit mapper, caps, number + 1) }

    var frame = copy marked.frame
    change = mapper.fit(edit frame).change
    if change is :forced and not could_be_in_blip(signatures, number, rate) {
      has_forced_drop = true
    }

    if change is :cut {
      expect not (is_truly_previewed and has_forced_drop)
      (is_truly_previewed, has_forced_drop) = (number >= wrong.size, false)
    }
  }
}

// With so little light and so many frames, the curve moves by a thousandth of a nit in each.
test "rounding doesn't let a rising knee force a drop, or stop it from rising" {
  panel = Panel { peak_nits: 1, budget_milliwatts: 240, costs: television.costs }
  steady = List.filled(27, Pixel.gray(nit)) + List.filled(73, Pixel.gray(0))
  glint = Marked { frame: Frame.of_pixels([Pixel.gray(4 * nit)] + steady[1..]) }
  var film = [glint] + List.filled(each(167, 240), Marked { frame: Frame.of_pixels(steady) })
  film.push(Marked { ..glint, scene: :new })

  shown = play(film, film.size, panel, 120)
  expect jumps(shown) == [(1, :cut), (film.size, :cut)]

  // It's held for a second, and then free to rise by one in each frame.
  free_frames = film.size - 122
  expect shown[film.size - 2].settings.curve.knee >= 500 + free_frames * 9 / 10
}
