// Tells a blip, such as a flash or a dark frame, from a lasting change in the picture.
//
// A *run* is a series of frames that are all unlike the frame before them. It's a *blip* if it's
// shorter than a second, and its *follower* is like that frame again.

import ./likeness { Signature, are_unlike }
import ./previews { Preview }

pub type Run =
  // It holds the follower's position among the waiting frames.
  | blip(Size)
  // The previews end too soon to tell.
  | undecided
  | lasting

// Judges a run whose second frame, if it has one, is waiting at `next`.
pub fn judge_run(
  before: Signature,
  waiting: Deque<Preview>,
  next: Size,
  frames_per_second: u16,
) -> Run {
  claim every follower: Size {
    (result == :blip(follower))
      == is_blip(before, waiting.items(), next, follower, frames_per_second)
  }

  claim if next == 0 {
    (result is :undecided) == may_yet_be_a_blip(before, waiting.items(), frames_per_second)
  }

  for position in next..next + frames_per_second - 1 {
    if position >= waiting.size { return :undecided }
    if waiting[position].scene is :new { return :lasting }
    if not are_unlike(before, waiting[position].signature) { return :blip(position) }
  }

  :lasting
}

pub spec fn is_blip(
  before: Signature,
  waiting: [Preview],
  next: Int,
  follower: Int,
  frames_per_second: Int,
) -> Bool {
  length = 1 + follower - next
  0 <= next <= follower < waiting.size
    and length < frames_per_second
    and waiting[follower].scene is not :new
    and not are_unlike(before, waiting[follower].signature)
    and every i in next..follower { carries_on(before, waiting[i]) }
}

// Whether a run that starts just before the waiting frames takes in all of them, and is still
// short.
pub spec fn may_yet_be_a_blip(
  before: Signature,
  waiting: [Preview],
  frames_per_second: Int,
) -> Bool {
  1 + waiting.size < frames_per_second and every preview in waiting { carries_on(before, preview) }
}

spec fn carries_on(before: Signature, preview: Preview) -> Bool {
  preview.scene is not :new and are_unlike(before, preview.signature)
}

// A blip whose first frame has been fitted.
pub data Blip {
  // From the latest frame that was fitted. It's above 0 in the blip, 0 at its follower, and then
  // below.
  frames_to_follower: Int,
  // No other blip was known within a second of it, in its scene. Otherwise it's part of a strobe.
  is_lone: Bool,
}

// This is 0 unless the latest frame is in a blip.
pub fn frames_to_follower(blip: Blip?) -> Size { max(blip?.frames_to_follower else 0, 0) }

// A blip is forgotten once a second separates it from the latest frame.
pub fn Blip.a_frame_later(self, frames_per_second: u16) -> Blip? {
  if @frames_to_follower <= 1 - Int(frames_per_second) { return none }

  Blip { ..self, frames_to_follower: @frames_to_follower - 1 }
}

// The length of the blip that starts with the newest of the recent frames, if one does.
pub fn starting_now(
  recent: Deque<Signature>,
  waiting: Deque<Preview>,
  frames_per_second: u16,
) -> Size? {
  if waiting.is_empty() or recent.size < 2 or not are_unlike(recent[1], recent[0]) { return none }

  :blip(follower) = judge_run(recent[1], waiting, 0, frames_per_second) else return none
  follower + 1
}
