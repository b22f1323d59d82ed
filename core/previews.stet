// What's kept of the frames that are coming.

import ./choosing { Outline }
import ./likeness { Signature }

// How many seconds of previews may wait.
pub const max_seconds = 10

// Whether a frame starts a new scene. If the film's metadata doesn't say, the mapper guesses.
pub type Scene = new | same | unknown

pub data Preview {
  scene: Scene,
  signature: Signature,
  // Whether it's like the preview before it. Planning would otherwise ask that again at every fit.
  is_like_previous: Bool,
  outline: Frozen<Outline>,
}

pub data TooManyPreviews {}

TooManyPreviews is Shown {
  fn text(self) -> Text { "{max_seconds} seconds of previews are already waiting" }
}
