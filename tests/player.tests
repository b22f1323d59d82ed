// Plays small films through the package, as a player that sees ahead would.

import highlights { CapNits, Change, Frame, FramesPerSecond, Mapper, Panel, Scene, Settings }
import random

import ../core/samples { television, wall }

pub data Marked { frame: Frame, scene: Scene = :unknown }

// For each frame that's marked new, about this many are marked the same scene, or not marked.
pub fn any_mark(edit rng: random.Rng, same: Int, unknown: Int) -> Scene {
  drawn = rng.below(1 + same + unknown)
  if drawn == 0 { :new } else if drawn <= same { :same } else { :unknown }
}

// A film of runs, each a count of frames and their wall's nits.
pub fn walls(runs: [(Int, Int)], scene: Scene = :unknown) -> List<Marked> {
  runs.flat_map(((count, nits)) => List.filled(count, Marked { frame: wall(nits), scene }))
}

pub data Shown { frame: Frame, settings: Settings }

pub fn Shown.lamp(self) -> u32 { @frame.red[0] }

pub fn show(edit mapper: Mapper, take frame: Frame, scene: Scene = :unknown) -> Shown {
  settings = mapper.fit(edit frame, scene)
  Shown { frame, settings }
}

// It's made just before this frame is fitted, counting from 1. With no nits, it lifts the cap.
pub data CapChange { frame: Int, nits: CapNits? }

// Makes the changes that are due just before this frame.
pub fn change_cap(edit mapper: Mapper, caps: [CapChange], frame: Int) {
  for change in caps.filter(change => change.frame == frame) {
    if change.nits is some(nits) { mapper.set_cap(nits) } else { mapper.lift_cap() }
  }
}

pub fn cap_at(caps: [CapChange], frame: Int) -> CapNits? {
  caps.last_where(change => change.frame <= frame)?.nits
}

// About one frame in `one_in` has a change, and one change in `lifts_one_in` lifts the cap.
pub fn any_cap_changes(
  edit rng: random.Rng,
  frame_count: Size,
  highest_nits: Int,
  one_in: Int,
  lifts_one_in: Int,
) -> List<CapChange> {
  var caps = List<CapChange>()
  for frame in 1..=frame_count {
    if rng.below(one_in) > 0 { continue }

    nits = if rng.below(lifts_one_in) == 0 { none } else { CapNits(1 + rng.below(highest_nits)) }
    caps.push(CapChange { frame, nits })
  }

  caps
}

// Keeps `ahead` previews waiting at each fit, or as many as are left.
pub fn play(
  film: [Marked],
  ahead: Int = 240,
  panel: Panel = television,
  rate: FramesPerSecond = 24,
  caps: [CapChange] = [],
) -> List<Shown> {
  var mapper = Mapper.new(panel, rate), shown = List<Shown>()
  for number, marked in film {
    for coming in film[number + mapper.previews_waiting()..min(number + ahead, film.size)] {
      mapper.preview(coming.frame, coming.scene)
    }

    change_cap(edit mapper, caps, number + 1)
    shown.push(show(edit mapper, marked.frame, if ahead == 0 { marked.scene } else { :unknown }))
  }

  shown
}

// The frames that weren't eased, counting from 1.
pub fn jumps(shown: [Shown]) -> List<(Int, Change)> {
  var found = List<(Int, Change)>()
  for i, each in shown {
    if each.settings.change is not :eased { found.push((i + 1, each.settings.change)) }
  }

  found
}
