// Plays small films through the package, as a player that sees ahead would.

import highlights { CapNits, Change, Frame, FramesPerSecond, Mapper, Panel, Scene, Settings }

import ../core/samples { television, wall }

pub data Marked { frame: Frame, scene: Scene = :unknown }

// A film of runs, each a count of frames and their wall's nits.
pub fn walls(runs: [(Int, Int)], scene: Scene = :unknown) -> List<Marked> {
  runs.flat_map(((count, nits)) => List.filled(count, Marked { frame: wall(nits), scene }))
}

pub data Shown { frame: Frame, settings: Settings }

pub fn Shown.lamp(self) -> u32 { @frame.red[0] }

pub fn show(edit mapper: Mapper, take frame: Frame, scene: Scene = :unknown) -> Shown {
  settings = mapper.fit(edit frame, scene)
  Shown { frame, settings }
}

// It's made just before this frame is fitted, counting from 1. With no nits, it lifts the cap.
pub data CapChange { frame: Int, nits: CapNits? }

pub fn change_cap(edit mapper: Mapper, cap: CapNits?) {
  if cap is some(nits) { mapper.set_cap(nits) } else { mapper.lift_cap() }
}

// Keeps `ahead` previews waiting at each fit, or as many as are left.
pub fn play(
  film: [Marked],
  ahead: Int = 240,
  panel: Panel = television,
  rate: FramesPerSecond = 24,
  caps: [CapChange] = [],
) -> List<Shown> {
  var mapper = Mapper.new(panel, rate), shown = List<Shown>()
  for number, marked in film {
    for coming in film[number + mapper.previews_waiting()..min(number + ahead, film.size)] {
      mapper.preview(coming.frame, coming.scene)
    }

    for change in caps {
      if change.frame == number + 1 { change_cap(edit mapper, change.nits) }
    }

    shown.push(show(edit mapper, marked.frame, if ahead == 0 { marked.scene } else { :unknown }))
  }

  shown
}

// The frames that weren't eased, counting from 1.
pub fn jumps(shown: [Shown]) -> List<(Int, Change)> {
  var found = List<(Int, Change)>()
  for i, each in shown {
    if each.settings.change is not :eased { found.push((i + 1, each.settings.change)) }
  }

  found
}
