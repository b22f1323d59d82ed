// Tells a blip, such as a flash or a dark frame, from a lasting change in the picture, and keeps
// track of the latest one.
//
// A *run* is a series of frames that are all unlike the frame before them. It's a *blip* if it's
// shorter than a second, and its *follower* is like that frame again.

import ./curve { PanelLight }
import ./likeness { Signature, are_unlike }
import ./previews { Preview }

pub type Run =
  // It holds the follower's position among the waiting frames.
  | blip(Size)
  // The previews end too soon to tell.
  | undecided
  | lasting

// Judges a run whose second frame, if it has one, is waiting at `next`.
pub fn judge_run(
  before: Signature,
  waiting: Deque<Preview>,
  next: Size,
  frames_per_second: u16,
) -> Run {
  claim every follower: Size {
    (result == :blip(follower))
      == is_blip(before, waiting.items(), next, follower, frames_per_second)
  }

  claim if next == 0 {
    (result is :undecided) == may_yet_be_a_blip(before, waiting.items(), frames_per_second)
  }

  for position in next..next + frames_per_second - 1 {
    if position >= waiting.size { return :undecided }
    if waiting[position].scene is :new { return :lasting }
    if not are_unlike(before, waiting[position].signature) { return :blip(position) }
  }

  :lasting
}

pub spec fn is_blip(
  before: Signature,
  waiting: [Preview],
  next: Int,
  follower: Int,
  frames_per_second: Int,
) -> Bool {
  length = 1 + follower - next
  0 <= next <= follower < waiting.size
    and length < frames_per_second
    and waiting[follower].scene is not :new
    and not are_unlike(before, waiting[follower].signature)
    and every i in next..follower { carries_on(before, waiting[i]) }
}

// Whether a run that starts just before the waiting frames takes in all of them, and is still
// short.
pub spec fn may_yet_be_a_blip(
  before: Signature,
  waiting: [Preview],
  frames_per_second: Int,
) -> Bool {
  1 + waiting.size < frames_per_second and every preview in waiting { carries_on(before, preview) }
}

spec fn carries_on(before: Signature, preview: Preview) -> Bool {
  preview.scene is not :new and are_unlike(before, preview.signature)
}

// A frame's part in the film. A strobe's frames are ordinary. A pacer's first frame is a cut,
// whatever its role.
pub type Role = cut | ordinary | in_lone_blip | after_lone_blip

// Whether the frame keeps the knee from before a lone blip. Its ceiling only heads for the one from
// then, as far as the budget and the cap allow.
pub fn Role.is_held(self) -> Bool { self is :in_lone_blip | :after_lone_blip }

// A blip is lone if no other was known within a second of it, in its scene.
pub type Kind = lone | strobe

// Where the latest frame that was fitted stands, relative to its scene's latest blip.
pub type Phase =
  // The scene has had no blip, or a second separates the frame from the last one.
  | clear
  | in_blip(kind: Kind, frames_to_follower: FramesAhead)
  | at_follower(kind: Kind)
  // The blip's follower was this many frames ago, or the blip was given up then.
  | over(frames_ago: Size)

pub type FramesAhead = Size where it > 0

// This is 0 unless the frame is in a blip.
pub fn Phase.frames_to_follower(self) -> Size {
  if self is :in_blip(_, frames) { frames } else { 0 }
}

// The frame's role, unless it's a cut.
pub table Phase.role(self) -> Role {
  :in_blip(:lone, _)  => :in_lone_blip
  :at_follower(:lone) => :after_lone_blip
  else                => :ordinary
}

// The phase of the next frame, which is the newest of the recent ones. If that starts a blip,
// `next_blip` is given its length, and finds where the scene's next one starts among the waiting
// frames.
pub fn Phase.next(
  self,
  recent: Deque<Signature>,
  waiting: Deque<Preview>,
  frames_per_second: u16,
  next_blip: fn(Size) -> Size?,
) -> Phase {
  aged = @a_frame_later(frames_per_second)
  if aged is :in_blip(_, _) | :at_follower(_) { return aged }

  length = starting_now(recent, waiting, frames_per_second) else return aged
  follower = length - 1
  is_lone = aged is :clear
    and not (next_blip(length) is some(start) and start - follower < frames_per_second)
  :in_blip(if is_lone { :lone } else { :strobe }, length)
}

// Ends a blip that's under way. It has no follower, but still makes a strobe of one that comes
// soon.
pub fn Phase.given_up(self) -> Phase {
  if self is :in_blip(_, _) { :over(0) } else { self }
}

fn Phase.a_frame_later(self, frames_per_second: u16) -> Phase {
  frames_ago = match self {
    :clear => return :clear
    :in_blip(kind, 1) => return :at_follower(kind)
    :in_blip(kind, frames) => return :in_blip(kind, frames - 1)
    :at_follower(_) => 1
    :over(frames) => frames + 1
  }

  if frames_ago < frames_per_second { :over(frames_ago) } else { :clear }
}

// The length of the blip that starts with the newest of the recent frames, if one does.
fn starting_now(
  recent: Deque<Signature>,
  waiting: Deque<Preview>,
  frames_per_second: u16,
) -> Size? {
  if waiting.is_empty() or recent.size < 2 or not are_unlike(recent[1], recent[0]) { return none }

  :blip(follower) = judge_run(recent[1], waiting, 0, frames_per_second) else return none
  follower + 1
}

// The ceiling to go back to after a lone blip, and what the blip's frames so far have left of it.
// Outside a lone blip, all three are just the latest frame's ceiling.
pub data HeldCeiling {
  before_blip: PanelLight,
  // As much of it as every frame could afford. The ceiling heads for this until the follower.
  within_budget: PanelLight,
  // As much of it as every frame's cap allowed. A restore stops here.
  within_caps: PanelLight,
}

pub fn HeldCeiling.new(ceiling: PanelLight) -> HeldCeiling {
  HeldCeiling { before_blip: ceiling, within_budget: ceiling, within_caps: ceiling }
}

// What's left after one more frame of a lone blip.
pub fn HeldCeiling.lowered(self, affordable: PanelLight, cap: PanelLight) -> HeldCeiling {
  HeldCeiling {
    ..self,
    within_budget: min(@within_budget, affordable),
    within_caps: min(@within_caps, cap),
  }
}
