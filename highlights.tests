// The rules in NOTES.md, checked on the frames that a caller gets back.

import random

import ./core/bins
import ./core/survey { Survey, stretch_size }
import ./core/samples {
  any_light, any_panel, is_within_budget, noise, patches, television, total_microwatts,
}

fn Mapper.show(edit self, pixels: [Pixel], scene: Scene) -> (List<Pixel>, Settings) {
  var frame = Frame.of_pixels(pixels)
  settings = @fit(edit frame, scene)
  (List.filled_by(pixels.size, i => frame.pixel(i)), settings)
}

fn expect_rules_within_a_frame(panel: Panel, pixels: [Pixel], shown: [Pixel], settings: Settings) {
  expect_rules_of_any_curve(panel, pixels, shown, settings)

  // The ceiling jumps no further than the budget needs, apart from rounding.
  if settings.change is not :eased and settings.curve.ceiling < panel.peak() {
    higher = Curve { ..settings.curve, ceiling: settings.curve.ceiling + 1 }
    load = total_microwatts(panel, pixels.map(pixel => higher.map(pixel)))
    rounding = total_microwatts(panel, [Pixel.gray(4)])
    expect load / pixels.size + rounding >= Int(panel.budget_milliwatts) * 990
  }
}

// These hold even if the curve was chosen for other frames too.
fn expect_rules_of_any_curve(panel: Panel, pixels: [Pixel], shown: [Pixel], settings: Settings) {
  expect is_within_budget(panel, shown)
  expect settings.milliwatts == total_microwatts(panel, shown).ceil_div(1000 * shown.size)

  var grays = List<(u32, u32)>()
  for i, pixel in pixels {
    Pixel { red, green, blue } = shown[i]
    expect max(red, max(green, blue)) <= panel.peak_nits * 1000
    expect shown[i] == settings.curve.map(pixel)
    if pixel.level() <= panel.full_screen_white() / 4 { expect shown[i] == pixel }
    if pixel == Pixel.gray(pixel.red) { grays.push((pixel.red, red)) }
  }

  expect grays.sorted().map(((_, light)) => light).is_sorted()
}

test "every frame of a wild film keeps the rules, on any panel" (
  seed: Int,
  scenes: [Scene; 6],
  costs: Costs,
  rate: FramesPerSecond,
) {
  var rng = random.new(seed)
  panel = any_panel(edit rng, costs)
  var mapper = Mapper.new(panel, rate)
  for scene in scenes {
    bits = rng.below(33)
    var pixels = noise(edit rng, 1 + rng.below(100), bits)
    for _ in 0..rng.below(100) { pixels.push(Pixel.gray(any_light(edit rng, bits))) }

    (shown, settings) = mapper.show(pixels, scene)
    expect_rules_within_a_frame(panel, pixels, shown, settings)
  }
}

// Every pixel goes in its bin, and nothing is skipped. The pacer doesn't read the marks.
fn plain_survey(costs: Costs, pixels: [Pixel]) -> Survey {
  var loads = List<i128>.filled(bins.count, 0), brightest: u32 = 0
  for pixel in pixels {
    loads[bins.of(pixel.level())] += costs.load(pixel)
    brightest = max(brightest, pixel.level())
  }

  marks = List.filled(pixels.size.ceil_div(stretch_size), u64.max_value())
  Survey { pixel_count: pixels.size, brightest, floor: 0, marks, unmarked_load: 0, loads }
}

test "skipping blocks changes no answer, as a film goes in and out of its budget" (
  seed: Int,
  is_cut: [Bool; 6],
  costs: Costs,
) {
  var rng = random.new(seed)
  peak_nits = any_panel(edit rng, costs).peak_nits
  white_cost = Int(costs.red + costs.green + costs.blue)
  budget_milliwatts = u32(rng.below(white_cost * peak_nits / 2 + 1))
  panel = Panel { peak_nits, budget_milliwatts, costs }
  rate = FramesPerSecond(1 + rng.below(3))

  var mapper = Mapper.new(panel, rate), plain = Pacer.new(panel, rate)
  for starts_scene in is_cut {
    var pixels = List<Pixel>()
    for limit in [panel.full_screen_white() / 4, rng.below(panel.peak()), panel.peak() / 2] {
      pixels += patches(edit rng, 1 + rng.below(200), limit)
      pixels += List.filled(rng.below(200), Pixel.gray(u32(limit)))
    }

    (shown, settings) = mapper.show(pixels, if starts_scene { :new } else { :same })
    expect (settings.curve, settings.change)
      == plain.next(plain_survey(costs, pixels), if starts_scene { :cut } else { :ordinary })
    expect_rules_within_a_frame(panel, pixels, shown, settings)
  }
}

test "a jump from black to a full screen keeps the rules, on the most extreme panels" {
  cost = MilliwattsPerNit(each(1, 5000))
  panel = Panel {
    peak_nits: each(1, 16_000),
    budget_milliwatts: each(0, 1, 300_000, u32.max_value()),
    costs: Costs { red: cost, green: cost, blue: cost },
  }

  var mapper = Mapper.new(panel, 60)
  for light in [0, each(1, 16_777_215, u32.max_value())] {
    pixels = List.filled(65, Pixel.gray(light))
    (shown, settings) = mapper.show(pixels, :same)
    expect_rules_within_a_frame(panel, pixels, shown, settings)
  }
}

test "a scene that the panel can show as it is comes out unchanged" {
  pixels = List.filled(90, Pixel.gray(100 * nit)) + List.filled(10, Pixel.gray(1000 * nit))
  var mapper = Mapper.new(television, 24)
  (shown, settings) = mapper.show(pixels, :new)
  expect shown == pixels
  expect settings.milliwatts == 228_000 and settings.brightest_input == 1000 * nit
}

type FilmRate = FramesPerSecond where 24 <= it <= 240

// This looks at what a viewer would see, and not at the curve's settings.
test "steady patches move under 60% a second, unless they dim to keep the budget" (
  seed: Int,
  rate: FilmRate,
) {
  grays = [100, 250, 600, 900].map(nits => Pixel.gray(u32(nits * nit)))
  var rng = random.new(seed), mapper = Mapper.new(television, rate), before = List<Pixel>()
  for _ in 0..4 {
    pixels = grays + List.filled(20, Pixel.gray(u32(rng.below((200 * nit) << rng.below(6)))))
    for _ in 0..1 + rng.below(90) {
      (shown, settings) = mapper.show(pixels, :same)
      for i, was in before {
        rise = Int(shown[i].green) - was.green
        limit = Int(was.green) * 60 / (100 * Int(rate))
        expect rise <= limit
        expect -rise <= limit or (settings.change == :forced and settings.milliwatts >= 297_000)
      }

      before = copy shown[..grays.size]
    }
  }
}

test "a lamp takes as long to recover from a flash at any frame rate" {
  rate = FramesPerSecond(each(24, 60, 120, 240))
  var mapper = Mapper.new(television, rate)
  dimmed = mapper.show(room(3000), :new).1.curve.ceiling

  // After a second's wait, a second at 25% compounds to 28%.
  for _ in 1..2 * rate { _ = mapper.show(room(5), :same) }
  expect mapper.show(room(5), :same).1.curve.ceiling * 100 / dimmed == 128
}

fn room(wall_nits: u32) -> List<Pixel> {
  [Pixel.gray(4000 * nit)] + List.filled(99, Pixel.gray(wall_nits * nit))
}

test "the caller's word on cuts overrides the guess" {
  var mapper = Mapper.new(television, 24)
  expect mapper.show(room(5), :same).1.change == :cut
  expect mapper.show(room(5), :unknown).1.change == :eased
  expect mapper.show(room(5), :new).1.change == :cut
  expect mapper.show(room(900), :same).1.change == :forced
  expect mapper.show(room(900), :unknown).1.change == :eased
  expect mapper.show(room(50), :unknown).1.change == :cut
}

test "a lamp doesn't pump with a strobe behind it" {
  var mapper = Mapper.new(television, 24)
  _ = mapper.show(room(5), :unknown)
  lamp = mapper.show(room(900), :unknown).0[0]
  for i in 1..72 {
    expect mapper.show(room(if i % 6 == 0 { 900 } else { 5 }), :unknown).0[0] == lamp
  }
}

test "a flash is a cut only if the last second had no flash or return, at any frame rate" {
  rate = FramesPerSecond(each(24, 60, 120))

  // The frame after each flash is a return, unless that flash opens the film.
  flashes: List<(Int, Change)> = if each(false, true) {
    [(rate + 1, :cut)]
  } else {
    [(rate, :eased), (rate + 1, :eased), (rate + 2, :cut)]
  }

  var mapper = Mapper.new(television, rate)
  _ = mapper.show(room(900), :unknown)
  for (period, change) in flashes {
    for _ in 1..period { _ = mapper.show(room(5), :same) }
    expect mapper.show(room(900), :unknown).1.change == change
  }
}

test "a lamp doesn't jump when the room around it fades to black" {
  var mapper = Mapper.new(television, 24)
  lamp = mapper.show(room(960), :unknown).0[0]
  for step in reverse 0..24 {
    expect mapper.show(room(u32(40 * step)), :unknown).0[0] == lamp
  }
}

// The pictures of a fade-out that takes this many steps. A wall of any light, perhaps with grain
// and black bars, fades evenly in light or in a video signal. It ends in black or in a dim scene,
// and lamps may stay lit in front of it. With a pace above 1, it starts slowly and speeds up.
fn any_fade_out(edit rng: random.Rng, steps: Size, pace: F64) -> List<List<Pixel>> {
  gamma = [1.0, 2.4][rng.below(2)]
  grain = [0.0, 0.08][rng.below(2)]
  brightest = (250 * nit) << rng.below(5)
  dimmest = [0, 10 * nit][rng.below(2)]
  var wall = List<(F64, F64)>(), steady = List.filled(rng.below(20), Pixel.gray(0))
  for _ in 0..40 {
    wall.push((F64(brightest - rng.below(brightest / 2)), F64(rng.below(dimmest + 1))))
  }

  for _ in 0..rng.below(3) { steady.push(Pixel.gray(u32(rng.below(4000 * nit)))) }

  var pictures = List<List<Pixel>>()
  for step in reverse 0..=steps {
    share = (1.0 - (F64(steps - step) / F64(steps)).pow(pace)).pow(gamma)
    var pixels = copy steady
    for (from, to) in wall {
      light = to + (from - to) * share * (1.0 - grain * rng.float())
      pixels.push(Pixel.gray(u32(light.to_int() else panic("a fade's light is finite"))))
    }

    pictures.push(pixels)
  }

  pictures
}

test "a viewer sees the same fade-out, whether or not the caller says that it isn't a cut" (
  seed: Int,
) {
  var rng = random.new(seed)

  // A film's pictures are repeated if the screen is faster. The fade takes 0.5 to 2 seconds.
  films = [(24, 12), (24, 24), (25, 25), (60, 24), (60, 60), (120, 24)]
  cartoons = [(24, 8), (24, 10), (25, 8), (30, 8), (50, 8), (60, 10)]
  (rate, film_rate) = each(films, cartoons)[rng.below(6)]
  steps = film_rate.ceil_div(2) + rng.below(3 * film_rate / 2)
  pictures = any_fade_out(edit rng, steps, each(1.0, 2.0))

  var guessing = Mapper.new(television, FramesPerSecond(rate)), told = copy guessing
  for number in 0..pictures.size * rate / film_rate {
    pixels = pictures[number * film_rate / rate]
    expect guessing.show(pixels, :unknown).0 == told.show(pixels, :same).0
  }
}

test "the scene after a fade through black starts with its own curve" {
  var mapper = Mapper.new(television, 24), fresh = copy mapper
  for step in reverse 0..=12 {
    _ = mapper.show([Pixel.gray(u32(80 * step * nit))], :unknown)
  }

  expect mapper.show(room(5), :unknown).0 == fresh.show(room(5), :unknown).0
}

test "a cut to a dark scene is found, even if the scene before it was dimming or flickering" {
  rate = each(24, 60)
  (dimming, flicker) = each((0, 0), (600, 0), (0, 200))
  var mapper = Mapper.new(television, FramesPerSecond(rate))
  for i in 0..rate {
    _ = mapper.show(room(u32(900 - dimming * i / rate - flicker * (i % 3) / 2)), :unknown)
  }

  expect mapper.show(room(40), :unknown).1.change == :cut
}

type Caps = no_cap | one_cap | changing

test "whatever was previewed, rightly or wrongly, or capped, every frame keeps the rules" (
  seed: Int,
  costs: Costs,
) {
  caps = each(Caps.all)
  var rng = random.new(seed)
  panel = any_panel(edit rng, costs)
  rate = 1 + rng.below(5)
  pictures = List.filled_by(3, _ => {
    bits = rng.below(33)
    noise(edit rng, 1 + rng.below(10), bits)
      + List.filled_by(5, _ => Pixel.gray(any_light(edit rng, bits)))
  })

  marks: List<Scene> = [:new, :same, :same] + List.filled(9, Scene.unknown)
  var mapper = Mapper.new(panel, FramesPerSecond(rate))
  var coming = Deque<Int>()
  var curves = List<Curve>()
  if caps is :one_cap { mapper.set_cap(CapNits(1 + rng.below(panel.peak_nits))) }
  for _ in 0..16 {
    if caps is :changing {
      match rng.below(6) {
        0 => mapper.lift_cap()
        1 | 2 => mapper.set_cap(CapNits(1 + rng.below(panel.peak_nits)))
        else => {}
      }
    }

    while coming.size < rng.below(2 * rate + 2) {
      choice = rng.below(pictures.size)
      mapper.preview(Frame.of_pixels(pictures[choice]), marks[rng.below(marks.size)])
      coming.push_back(if rng.below(4) == 0 { rng.below(pictures.size) } else { choice })
    }

    pixels = pictures[coming.pop_front() else 0]
    (shown, settings) = mapper.show(pixels, marks[rng.below(marks.size)])
    expect_rules_of_any_curve(panel, pixels, shown, settings)
    if mapper.cap() is some(nits) and (caps is :one_cap or settings.change is not :eased) {
      expect shown.all(pixel => pixel.level() <= max(nits * nit, panel.full_screen_white() / 4 * 2))
    }

    if settings.change is not :cut { expect_no_pumping(curves, settings, rate) }
    if settings.change is :cut { curves.clear() }
    curves.push(settings.curve)
  }
}

// The earlier curves are those of the same scene.
fn expect_no_pumping(earlier: [Curve], settings: Settings, rate: Int) {
  (before, after) = (earlier[earlier.size - 1], settings.curve)
  expect (after.knee - before.knee).abs() <= max(before.knee / (4 * rate), 1)

  step = max(before.ceiling / (4 * rate), 1)
  rise = after.ceiling - before.ceiling
  expect (settings.change is :forced) == (rise < -step)
  expect (settings.change is :restored) == (rise > step)
  if settings.change is :restored {
    expect earlier.last_items(rate).any(curve => curve.ceiling >= after.ceiling)
  }
}
