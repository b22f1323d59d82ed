// Times `Mapper.fit`, on a 4K film or on still pictures. Ordinary tests run vector code a lane at a
// time, so this also checks the real instructions: every pixel of a still has to match the plain
// version, and the film prints a digest of all its pixels and settings.

import highlights { CapNits, Costs, Frame, Mapper, Panel, Pixel, nit }
import parallel
import random

import ./ahead
import ./film { Scene }
import ./sweep { check_against_plain }

const rounds = 9
const night_cap = 400

const television = Panel {
  peak_nits: 1000,
  budget_milliwatts: 240_000,
  costs: Costs { red: 350, green: 300, blue: 550 },
}

// It's too bright for F32, so it gets the other vector code.
const billboard = Panel { ..television, peak_nits: 10_000, budget_milliwatts: 2_400_000 }

table Screen | title: Str | pixel_count: Size {
  tiny       | "10x10"    | 10 * 10
  full_hd    | "1080p"    | 1920 * 1080
  four_k     | "4K"       | 3840 * 2160
  eight_k    | "8K"       | 7680 * 4320
}

type Picture = shadows | white | noise | gray_ramp | blinding

fn main() -> u8 {
  match Env.args() {
    ["film"] => play_film()
    ["capped"] => play_film(night_cap)
    ["ahead"] => ahead.run(television)
    ["stills"] => show_stills()
    ["sweep"] => sweep.run()
    else => {
      Log.line("usage: bench film | bench capped | bench ahead | bench stills | bench sweep")
      return 2
    }
  }

  0
}

// Only `fit` is timed. Each picture is drawn into the same frame, as a decoder would.
fn play_film(cap: CapNits? = none) {
  black = List.filled(film.width * film.height, u32(0))
  var frame = Frame.new(black, black, black)
  var mapper = Mapper.new(television, film.frames_per_second)
  if cap is some(nits) { mapper.set_cap(nits) }

  var total = 0s, digest: u64 = 0
  for scene in Scene.all {
    var time = 0s, milliwatts = 0
    for number in 0..film.frames_per_scene {
      film.draw(scene, number, edit frame)
      start = Clock.monotonic()
      settings = mapper.fit(edit frame)
      time += Clock.monotonic() - start

      milliwatts += settings.milliwatts
      for byte in "{settings}".bytes { digest = stir(digest, byte) }
      for row in parallel.filled_by(film.height, y => row_digest(frame, y)) {
        digest = stir(digest, row)
      }
    }

    watts = milliwatts / film.frames_per_scene / 1000
    Console.print("{scene.name}: {time / film.frames_per_scene} a frame, at {watts} W")
    total += time
  }

  Console.print("whole film: {total}")
  Console.print("digest: {digest.hex(16)}")
}

fn stir(digest: u64, value: u64) -> u64 { (digest.rotate_left(5) ^ value) *% 0x9e37_79b9_7f4a_7c15 }

fn row_digest(frame: Frame, y: Int) -> u64 {
  var digest: u64 = 0
  for i in y * film.width..(y + 1) * film.width {
    Pixel { red, green, blue } = frame.pixel(i)
    digest = stir(digest, u64(red) ^ (u64(green) << 20) ^ (u64(blue) <<% 40))
  }

  digest
}

fn show_stills() {
  for screen in Screen.all {
    for picture in Picture.all { show(television, screen, picture) }
  }

  show(billboard, :eight_k, :gray_ramp)
  show(television, :eight_k, :gray_ramp, 150)  // The budget alone would allow about 200 nits.
}

fn show(panel: Panel, screen: Screen, picture: Picture, cap: CapNits? = none) {
  (fit_time, plain_time) = measure(panel, draw(picture, screen.pixel_count), cap)
  title = "{screen.title} {picture.name} at {cap else panel.peak_nits} nits"
  Console.print("{title}: fit {fit_time}, plain curve alone {plain_time}")
}

fn draw(picture: Picture, pixel_count: Size) -> Frame {
  var rng = random.new(1)
  red = plane(picture, pixel_count, edit rng)
  green = plane(picture, pixel_count, edit rng)
  Frame.new(red, green, plane(picture, pixel_count, edit rng))
}

fn plane(picture: Picture, pixel_count: Size, edit rng: random.Rng) -> List<u32> {
  List.filled_by(pixel_count, i => match picture {
    :shadows => u32(rng.below(50 * nit))
    :white => u32(10_000 * nit)
    :noise => u32(rng.below(10_000 * nit))
    :gray_ramp => u32(i % (1 << 24))  // At 8K, this has every level that vectors handle.
    :blinding => u32(rng.below(1 << 32))
  })
}

// Returns the median time of a fit, and the time that the plain version took to check one.
fn measure(panel: Panel, input: Frame, cap: CapNits?) -> (Duration, Duration) {
  var mapper = Mapper.new(panel, 60), output = copy input
  if cap is some(nits) { mapper.set_cap(nits) }

  curve = mapper.fit(edit output).curve
  if cap is some(nits) and curve.ceiling != nits * nit { panic("the ceiling isn't at the cap") }

  plain_start = Clock.monotonic()
  check_against_plain(curve, input, output)
  plain_time = Clock.monotonic() - plain_start

  var times = List<Duration>()
  for _ in 0..rounds {
    output = input
    start = Clock.monotonic()
    _ = mapper.fit(edit output)
    times.push(Clock.monotonic() - start)
  }

  (times.sorted()[rounds / 2], plain_time)
}
