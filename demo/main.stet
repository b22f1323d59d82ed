// Plays a made-up film on a 1,000-nit television, and prints the settings once a second.

import highlights { Costs, Mapper, Panel, Settings, nit }

import ./film

const television = Panel {
  peak_nits: 1000,
  budget_milliwatts: 240_000,
  costs: Costs { red: 350, green: 300, blue: 550 },
}

fn main() {
  var mapper = Mapper.new(television, film.frames_per_second)
  Console.print(row(["second", "nits in", "knee", "ceiling", "watts", "change"]))
  for number in 0..film.frame_count {
    var frame = film.frame(number, 96, 54)
    settings = mapper.fit(edit frame)  // The frame now holds what the panel should show.
    if number % film.frames_per_second == 0 {
      Console.print(describe(number / film.frames_per_second, settings))
    }
  }
}

fn describe(second: Int, settings: Settings) -> Text {
  row([
    "{second}",
    "{settings.brightest_input / nit}",
    "{settings.curve.knee / nit}",
    "{settings.curve.ceiling / nit}",
    "{settings.milliwatts / 1000}",
    settings.change.name,
  ])
}

fn row(cells: [Text]) -> Text { cells.map(cell => cell.pad_start(8)).join(" ") }
