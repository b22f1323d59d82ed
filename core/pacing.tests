import ./picture { Frame, Pixel, nit }
import ./samples { brighter_television, wall }

fn surveyed(frame: Frame) -> Survey {
  Survey.of(frame, brighter_television.costs, dark_limit(brighter_television))
}

test "a cut forgets the scene before it" {
  var pacer = Pacer.new(brighter_television, 24)
  (first, change) = pacer.next(surveyed(wall(10, 800)), :ordinary)
  expect change == :cut and first.knee == 800 * nit and first.ceiling == 1000 * nit
  _ = pacer.next(surveyed(wall(3000)), :cut)
  expect pacer.next(surveyed(wall(10, 800)), :cut) == (first, :cut)
}

test "a flash drops the ceiling at once, and it waits a second and then takes five to recover" {
  rate = FramesPerSecond(each(24, 60))
  night = surveyed(wall(10))
  var pacer = Pacer.new(brighter_television, rate)
  _ = pacer.next(night, :ordinary)
  (dropped, change) = pacer.next(surveyed(wall(3000)), :ordinary)
  expect change == :forced and dropped.ceiling < 300 * nit

  for _ in 0..rate { expect pacer.next(night, :ordinary) == (dropped, :eased) }
  for _ in 0..5 * rate {
    expect dropped.ceiling < pacer.next(night, :ordinary).0.ceiling < 1000 * nit
  }

  for _ in 0..rate / 2 { _ = pacer.next(night, :ordinary) }
  expect pacer.next(night, :ordinary).0.ceiling == 1000 * nit
}

test "the curve holds still through a strobe" {
  period = each(2, 7, 24)
  night = surveyed(wall(10, 600))
  flash = surveyed(wall(900, 900))
  var pacer = Pacer.new(brighter_television, 24)
  (first, _) = pacer.next(flash, :ordinary)
  for i in 1..72 {
    expect pacer.next(if i % period == 0 { flash } else { night }, :ordinary) == (first, :eased)
  }
}

test "a lamp that lights up moves the knee slowly, and gets there" {
  var pacer = Pacer.new(brighter_television, 25)
  _ = pacer.next(surveyed(wall(10, 800)), :ordinary)
  lit = surveyed(wall(10))
  expect pacer.next(lit, :ordinary).0.knee == 792 * nit
  for _ in 0..50 { _ = pacer.next(lit, :ordinary) }
  expect pacer.next(lit, :ordinary).0.knee == 500 * nit
}

test "the knee waits a second after a lamp dims, and then rises all the way back" {
  rate = FramesPerSecond(each(24, 120))
  var pacer = Pacer.new(brighter_television, rate)
  expect pacer.next(surveyed(wall(10)), :ordinary).0.knee == 500 * nit

  dimmed = surveyed(wall(10, 900))
  for _ in 0..rate { expect pacer.next(dimmed, :ordinary).0.knee == 500 * nit }
  for _ in 0..2 * rate {
    expect 500 * nit < pacer.next(dimmed, :ordinary).0.knee < 900 * nit
  }

  for _ in 0..rate / 2 { _ = pacer.next(dimmed, :ordinary) }
  expect pacer.next(dimmed, :ordinary).0.knee == 900 * nit
}

// With so little light and so many frames, the curve moves by a thousandth of a nit in each.
test "a curve that suits a planned frame keeps suiting it as the knee rises, despite rounding" {
  panel = Panel { peak_nits: 1, budget_milliwatts: 240, costs: brighter_television.costs }
  lit = Frame.of_pixels(List.filled(27, Pixel.gray(nit)) + List.filled(73, Pixel.gray(0)))
  plan = Plan { has_previews: true, frames: [Frozen.of(choosing.Outline.of(lit, panel, true))] }
  var pacer = Pacer.new(panel, 120)
  _ = pacer.next(speck(panel, 4 * nit), :cut, plan)

  dark = speck(panel, 0)
  for _ in 0..700 {
    (curve, change) = pacer.next(dark, :ordinary, plan)
    expect change == :eased and curve.ceiling <= plan.ceiling(panel, curve.knee)
  }

  expect pacer.previous?.knee == nit
}

fn speck(panel: Panel, light: u32) -> Survey {
  Survey.of(Frame.of_pixels([Pixel.gray(light)] + List.filled(99, Pixel.gray(0))), panel.costs, 0)
}
