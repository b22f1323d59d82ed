// Times previewing ten seconds ahead and fitting, against fitting alone.

import highlights { Frame, Mapper, Panel, nit }

import ./film { Scene, frames_per_scene, frames_per_second }

const seconds_ahead = 10

// After the film come two long scenes. The night is the quickest to fit. The day is the most work
// for planning, since it's all over the budget and its knee keeps moving.
type Reel = film | long_night | long_day

const frame_count = 900

pub fn run(panel: Panel) {
  for reel in Reel.all { play(panel, reel) }
}

// The two mappers take turns, so that a busy machine slows both alike. Drawing isn't timed.
fn play(panel: Panel, reel: Reel) {
  black = List.filled(film.width * film.height, u32(0))
  var frame = Frame.new(black, black, black)
  var blind = Mapper.new(panel, frames_per_second), seeing = copy blind
  var alone = 0s, together = 0s, previewed = 0, forced = 0
  for number in 0..frame_count {
    while previewed < min(number + seconds_ahead * frames_per_second, frame_count) {
      draw(reel, previewed, edit frame)
      together += time(() => seeing.preview(frame))
      previewed += 1
    }

    draw(reel, number, edit frame)
    together += time(() => {
      if seeing.fit(edit frame).change is :forced { forced += 1 }
    })

    draw(reel, number, edit frame)
    alone += time(() => { _ = blind.fit(edit frame) })
  }

  ratio = (together.float_seconds() / alone.float_seconds()).to_fixed(2)
  Console.print(
    "{reel.name}: {alone} alone, {together} with previews ({ratio} times), {forced} forced"
  )
}

fn time<E>(work: fn() fails E) -> Duration fails E {
  start = Clock.monotonic()
  work()
  Clock.monotonic() - start
}

fn draw(reel: Reel, number: Int, edit frame: Frame) {
  match reel {
    :film => {
      scene = Scene.all[number / frames_per_scene % Scene.all.size]
      film.draw(scene, number % frames_per_scene, edit frame)
    }
    :long_night => film.draw(:night_street, number, edit frame)
    :long_day => {
      film.draw(:beach, number, edit frame)
      limit = u32(1490 * nit - number * nit / 4)
      clip(edit frame.red, limit)
      clip(edit frame.green, limit)
      clip(edit frame.blue, limit)
    }
  }
}

fn clip(edit plane: [u32], limit: u32) {
  plane.parallel_chunks(film.width, (_, edit row) => {
    for edit light in row { light = min(light, limit) }
  })
}
