// The rules that must always hold, checked on the frames that a caller gets back. Tests
// of one feature, such as fades or the cap, are in tests/.

import random

import ./core/bins
import ./core/survey { Survey, stretch_size }
import ./core/samples {
  any_light, any_panel, any_tight_panel, brighter_television, is_within_budget, noise, patches,
  total_microwatts,
}
import ./tests/player { CapChange, any_cap_changes, any_mark, change_cap }

fn Mapper.show(edit self, pixels: [Pixel], scene: Scene) -> (List<Pixel>, Settings) {
  var frame = Frame.of_pixels(pixels)
  settings = @fit(edit frame, scene)
  (List.filled_by(pixels.size, i => frame.pixel(i)), settings)
}

fn expect_rules_within_a_frame(panel: Panel, pixels: [Pixel], shown: [Pixel], settings: Settings) {
  expect_rules_of_any_curve(panel, pixels, shown, settings)

  // The ceiling jumps no further than the budget needs, apart from rounding.
  if settings.change is not :eased and settings.curve.ceiling < panel.peak() {
    higher = Curve { ..settings.curve, ceiling: settings.curve.ceiling + 1 }
    load = total_microwatts(panel, pixels.map(pixel => higher.map(pixel)))
    rounding = total_microwatts(panel, [Pixel.gray(4)])
    expect load / pixels.size + rounding >= Int(panel.budget_milliwatts) * 990
  }
}

// These hold even if the curve was chosen for other frames too.
fn expect_rules_of_any_curve(panel: Panel, pixels: [Pixel], shown: [Pixel], settings: Settings) {
  expect is_within_budget(panel, shown)
  expect settings.milliwatts == total_microwatts(panel, shown).ceil_div(1000 * shown.size)

  var grays = List<(u32, u32)>()
  for i, pixel in pixels {
    Pixel { red, green, blue } = shown[i]
    expect max(red, max(green, blue)) <= panel.peak_nits * 1000
    expect shown[i] == settings.curve.map(pixel)
    if pixel.level() <= panel.full_screen_white() / 4 { expect shown[i] == pixel }
    if pixel == Pixel.gray(pixel.red) { grays.push((pixel.red, red)) }
  }

  expect grays.sorted().map(((_, light)) => light).is_sorted()
}

test "every frame of a wild film keeps the rules, on any panel" (
  seed: Int,
  scenes: [Scene; 6],
  costs: Costs,
  rate: FramesPerSecond,
) {
  var rng = random.new(seed)
  panel = any_panel(edit rng, costs)
  var mapper = Mapper.new(panel, rate)
  for scene in scenes {
    bits = rng.below(33)
    var pixels = noise(edit rng, 1 + rng.below(100), bits)
    for _ in 0..rng.below(100) { pixels.push(Pixel.gray(any_light(edit rng, bits))) }

    (shown, settings) = mapper.show(pixels, scene)
    expect_rules_within_a_frame(panel, pixels, shown, settings)
  }
}

// Every pixel goes in its bin, and nothing is skipped. The pacer doesn't read the marks.
fn plain_survey(costs: Costs, pixels: [Pixel]) -> Survey {
  var loads = List<i128>.filled(bins.count, 0), brightest: u32 = 0
  for pixel in pixels {
    loads[bins.of(pixel.level())] += costs.load(pixel)
    brightest = max(brightest, pixel.level())
  }

  marks = List.filled(pixels.size.ceil_div(stretch_size), u64.max_value())
  Survey { pixel_count: pixels.size, brightest, floor: 0, marks, unmarked_load: 0, loads }
}

test "skipping blocks changes no answer, as a film goes in and out of its budget" (
  seed: Int,
  is_cut: [Bool; 6],
  costs: Costs,
) {
  var rng = random.new(seed)
  panel = any_tight_panel(edit rng, costs, percent: 50)
  rate = FramesPerSecond(1 + rng.below(3))

  var mapper = Mapper.new(panel, rate), plain = Pacer.new(panel, rate)
  for starts_scene in is_cut {
    var pixels = List<Pixel>()
    for limit in [panel.full_screen_white() / 4, rng.below(panel.peak()), panel.peak() / 2] {
      pixels += patches(edit rng, 1 + rng.below(200), limit)
      pixels += List.filled(rng.below(200), Pixel.gray(u32(limit)))
    }

    (shown, settings) = mapper.show(pixels, if starts_scene { :new } else { :same })
    expect (settings.curve, settings.change)
      == plain.next(plain_survey(costs, pixels), if starts_scene { :cut } else { :ordinary })
    expect_rules_within_a_frame(panel, pixels, shown, settings)
  }
}

test "a jump from black to a full screen keeps the rules, on the most extreme panels" {
  cost = MilliwattsPerNit(each(1, 5000))
  panel = Panel {
    peak_nits: each(1, 16_000),
    budget_milliwatts: each(0, 1, 300_000, u32.max_value()),
    costs: Costs { red: cost, green: cost, blue: cost },
  }

  var mapper = Mapper.new(panel, 60)
  for light in [0, each(1, 16_777_215, u32.max_value())] {
    pixels = List.filled(65, Pixel.gray(light))
    (shown, settings) = mapper.show(pixels, :same)
    expect_rules_within_a_frame(panel, pixels, shown, settings)
  }
}

test "a scene that the panel can show as it is comes out unchanged" {
  pixels = List.filled(90, Pixel.gray(100 * nit)) + List.filled(10, Pixel.gray(1000 * nit))
  var mapper = Mapper.new(brighter_television, 24)
  (shown, settings) = mapper.show(pixels, :new)
  expect shown == pixels
  expect settings.milliwatts == 228_000 and settings.brightest_input == 1000 * nit
}

type FilmRate = FramesPerSecond where 24 <= it <= 240

// This looks at what a viewer would see, and not at the curve's settings.
test "steady patches move under 60% a second, unless they dim to keep the budget" (
  seed: Int,
  rate: FilmRate,
) {
  grays = [100, 250, 600, 900].map(nits => Pixel.gray(u32(nits * nit)))
  var rng = random.new(seed), mapper = Mapper.new(brighter_television, rate), before = List<Pixel>()
  for _ in 0..4 {
    pixels = grays + List.filled(20, Pixel.gray(u32(rng.below((200 * nit) << rng.below(6)))))
    for _ in 0..1 + rng.below(90) {
      (shown, settings) = mapper.show(pixels, :same)
      for i, was in before {
        rise = Int(shown[i].green) - was.green
        limit = Int(was.green) * 60 / (100 * Int(rate))
        expect rise <= limit
        expect -rise <= limit or (settings.change == :forced and settings.milliwatts >= 297_000)
      }

      before = copy shown[..grays.size]
    }
  }
}

type Caps = no_cap | one_cap | changing

test "whatever was previewed, rightly or wrongly, or capped, every frame keeps the rules" (
  seed: Int,
  costs: Costs,
) {
  caps = each(Caps.all)
  var rng = random.new(seed)
  panel = any_panel(edit rng, costs)
  rate = 1 + rng.below(5)
  pictures = List.filled_by(3, _ => {
    bits = rng.below(33)
    noise(edit rng, 1 + rng.below(10), bits)
      + List.filled_by(5, _ => Pixel.gray(any_light(edit rng, bits)))
  })

  var mapper = Mapper.new(panel, FramesPerSecond(rate))
  var coming = Deque<Int>()
  var curves = List<Curve>()
  frame_count = 16
  changes: List<CapChange> = match caps {
    :no_cap => []
    :one_cap => [CapChange { frame: 1, nits: CapNits(1 + rng.below(panel.peak_nits)) }]
    :changing => any_cap_changes(edit rng, frame_count, panel.peak_nits, one_in: 2, lifts_one_in: 3)
  }

  for number in 1..=frame_count {
    change_cap(edit mapper, changes, number)
    while coming.size < rng.below(2 * rate + 2) {
      choice = rng.below(pictures.size)
      mapper.preview(Frame.of_pixels(pictures[choice]), any_mark(edit rng, same: 2, unknown: 9))
      coming.push_back(if rng.below(4) == 0 { rng.below(pictures.size) } else { choice })
    }

    pixels = pictures[coming.pop_front() else 0]
    (shown, settings) = mapper.show(pixels, any_mark(edit rng, same: 2, unknown: 9))
    expect_rules_of_any_curve(panel, pixels, shown, settings)
    if mapper.cap() is some(nits) and (caps is :one_cap or settings.change is not :eased) {
      expect shown.all(pixel => pixel.level() <= max(nits * nit, panel.full_screen_white() / 4 * 2))
    }

    if settings.change is not :cut { expect_no_pumping(curves, settings, rate) }
    if settings.change is :cut { curves.clear() }
    curves.push(settings.curve)
  }
}

// The earlier curves are those of the same scene.
fn expect_no_pumping(earlier: [Curve], settings: Settings, rate: Int) {
  (before, after) = (earlier[earlier.size - 1], settings.curve)
  expect (after.knee - before.knee).abs() <= max(before.knee / (4 * rate), 1)

  step = max(before.ceiling / (4 * rate), 1)
  rise = after.ceiling - before.ceiling
  expect (settings.change is :forced) == (rise < -step)
  expect (settings.change is :restored) == (rise > step)
  if settings.change is :restored {
    expect earlier.last_items(rate).any(curve => curve.ceiling >= after.ceiling)
  }
}
