// Guesses whether a frame that has no mark starts a new scene. The guess is `Clues.suggest_a_cut`.
// Fitting and planning both go by it, so that a plan ends where its scene will.

import ./bins
import ./blips
import ./choosing { dark_limit }
import ./likeness { History, Signature, are_unlike, sample_count }
import ./panel { Panel }
import ./previews { Preview }

// What's known of a frame, and of those around it.
pub data Clues {
  // The last second's signatures, starting with the frame's own.
  recent: read Deque<Signature>,
  // It's unlike every frame in the second before it.
  is_unfamiliar: Bool,
  is_in_blip: Bool,
  is_within_a_second_of_a_return: Bool,
  // The frames after it are those that are waiting from position `next` on.
  waiting: read Deque<Preview>,
  next: Size,
}

// Finding the frame's brightest level may take a pass over its pixels, so it's asked for last.
pub fn Clues.suggest_a_cut(
  self,
  panel: Panel,
  frames_per_second: u16,
  brightest: fn() -> u32,
) -> Bool {
  // Going by the last frame alone would make a cut of both ends of every flash in a strobe.
  if not @is_unfamiliar or @is_in_blip { return false }

  // A flash can't be told from a cut as it starts. Soon after a return it's taken for a flash,
  // unless the previews show that it isn't.
  may_be_another_flash = @is_within_a_second_of_a_return
    and @recent.size >= 2
    and blips.judge_run(@recent[1], @waiting, @next, frames_per_second) is :undecided
  if may_be_another_flash { return false }

  // A jump in the curve would show on whatever stays lit through a fade-out. But once only dark
  // tones are left it can't be seen, and counting that as a cut gives the next scene a fresh curve.
  not (could_be_fading_out(@recent, frames_per_second) and brightest() > dark_limit(panel))
}

// Whether a waiting frame will seem a cut when it's fitted. It has to start a run that the previews
// show to be lasting.
pub fn will_seem_a_cut(
  waiting: Deque<Preview>,
  position: Size,
  history: History,
  panel: Panel,
  frames_per_second: u16,
) -> Bool {
  require position < waiting.size

  preview = waiting[position]
  second = history.frames_remembered
  var recent = copy history.recent
  for i in max(position - second, 0)..position {
    likeness.push_newest(edit recent, waiting[i].signature, second)
  }

  is_unfamiliar = likeness.is_unfamiliar(preview.signature, recent)
  likeness.push_newest(edit recent, preview.signature, second)
  clues = Clues {
    recent,
    is_unfamiliar,
    is_in_blip: false,
    // A return only matters to a run that's undecided, so the waiting ones needn't be found.
    is_within_a_second_of_a_return: false,
    waiting,
    next: position + 1,
  }

  clues.suggest_a_cut(panel, frames_per_second, () => preview.outline.brightest)
}

// Near the bottom of a fade, even a small step is more than a stop. So this asks whether the newest
// frame is like the one before it, once each rank is allowed to lose as much light again as it did
// in the quarter of a second before. That's two steps, even at eight pictures a second.
pub fn could_be_fading_out(recent: Deque<Signature>, frames_per_second: Size) -> Bool {
  claim never panics

  if recent.size < 2 { return false }

  (current, last) = (recent[0], recent[1])
  earlier = recent[min(1 + frames_per_second.ceil_div(4), recent.size - 1)]
  var faded = copy last
  for rank in 0..sample_count {
    lost = light_of(earlier[rank]) - light_of(last[rank])
    if lost > 0 and current[rank] < last[rank] {
      dimmest = bins.of(u32(max(light_of(last[rank]) - lost, 0)))
      faded[rank] = max(current[rank], u16(dimmest))
    }
  }

  not are_unlike(faded, current)
}

fn light_of(bin: bins.Bin) -> Int { bins.levels(bin).0 }
