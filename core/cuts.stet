// Guesses where scenes start, from how a frame's light is spread between dark and bright. That
// ignores motion. It also misses a cut between scenes that are lit alike, but those need much the
// same curve.

import random

import ./bins
import ./picture { Frame, nit }

const sample_count = 1024

// The bins of a sample of a frame's pixels, from darkest to brightest.
type Signature = List<u32>

pub type CutDetector { frames_remembered: Size, recent: Deque<Signature> = Deque() }

pub fn CutDetector.new(frames_remembered: Size) -> CutDetector { CutDetector { frames_remembered } }

// Returns true if the frame is unlike all of the recent ones. Comparing it with only the last would
// make a cut of both ends of every flash in a strobe.
pub fn CutDetector.observe(edit self, frame: Frame) -> Bool {
  current = signature(frame)
  is_cut = @recent.all(earlier => are_unlike(earlier, current))
  @recent.push_back(current)
  if @recent.size > @frames_remembered { _ = @recent.pop_front() }
  is_cut
}

// Whether samples of the same rank are more than a stop apart, on average.
fn are_unlike(first: Signature, second: Signature) -> Bool {
  var distance = 0
  for rank, bin in first { distance += (Int(bin) - second[rank]).abs() }
  distance > sample_count * bins.per_stop
}

fn signature(frame: Frame) -> Signature {
  // Evenly spaced samples could all fall in a few columns. The fixed seed scatters them in the same
  // way in every frame.
  var rng = random.new(0), samples = List<u32>()
  for i in 0..sample_count {
    index = (i * frame.pixel_count() + rng.below(frame.pixel_count())) / sample_count

    // Noise near black spans many stops that nobody sees.
    samples.push(bins.of(max(frame.pixel(index).level(), nit)))
  }

  samples.sort_by_int(bin => bin)
  samples
}
