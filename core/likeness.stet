// Tells whether frames are alike, from how their light is spread between dark and bright. That
// ignores motion. It also can't tell apart scenes that are lit alike, but those need much the same
// curve.

import random

import ./bins
import ./picture { Frame, nit }

pub const sample_count = 1024

// The bins of a sample of a frame's pixels, from darkest to brightest.
pub type Signature = [SampledBin; sample_count]
type SampledBin = u16 where it < bins.count

// The latest frames that were fitted, whatever their scenes.
pub type History {
  pub readonly frames_remembered: Size,
  // The newest is first, since it's the likeliest to match.
  pub readonly recent: Deque<Signature> = Deque(),
  // It's 0 if the newest frame is a return, and none if the latest was over `frames_remembered`
  // ago.
  pub readonly frames_since_return: Size? = none,
  // Which pixels are sampled, in a frame of `pixel_count`.
  pixel_count: Size = 0,
  positions: List<Size> = [],
}
  claim @recent.size <= @frames_remembered
  claim if @recent.is_empty() { @frames_since_return is none }
  claim @pixel_count == 0
    or (@pixel_count <= 1 << 48 and @positions == sample_positions(@pixel_count))

pub fn History.new(frames_remembered: Size) -> History { History { frames_remembered } }

// Adds a frame, and returns whether it's unfamiliar.
pub fn History.observe(edit self, frame: Frame) -> Bool {
  claim result == is_unlike_all(frame, (old @recent).items())
  claim never panics
  claim @frames_remembered == old @frames_remembered
  claim @recent.items()
    == ([signature_of(frame)] + (old @recent).items()).first_items(@frames_remembered)
  claim @frames_since_return
    == if is_return(frame, (old @recent).items()) { 0 } else { (old self).aged_return() }

  current = @sample(frame)
  is_steady = @recent.first() is some(last) and not are_unlike(last, current)
  seems_new = not is_steady and is_unfamiliar(current, @recent)
  @frames_since_return = if is_steady or seems_new { @aged_return() } else { 0 }
  push_newest(edit @recent, current, @frames_remembered)
  seems_new
}

// What `frames_since_return` becomes after a frame that isn't a return.
fn History.aged_return(self) -> Size? {
  frames = try @frames_since_return
  if frames < @frames_remembered { frames + 1 } else { none }
}

// An *unfamiliar* frame is unlike all of the recent ones.
pub fn is_unfamiliar(current: Signature, recent: Deque<Signature>) -> Bool {
  recent.all(earlier => are_unlike(earlier, current))
}

// Puts a signature first, and drops the oldest if there are then too many.
pub fn push_newest(edit recent: Deque<Signature>, current: Signature, limit: Size) {
  proved require recent.size <= limit
  claim recent.items() == ([current] + (old recent).items()).first_items(limit)

  recent.push_front(current)
  if recent.size > limit { _ = recent.pop_back() }
}

// Takes a frame's signature, without counting the frame as a recent one.
pub fn History.sample(edit self, frame: Frame) -> Signature {
  claim result == signature_of(frame)
  claim never panics
  claim @frames_remembered == old @frames_remembered and @recent == old @recent
  claim @frames_since_return == old @frames_since_return

  if frame.pixel_count() != @pixel_count {
    @pixel_count = frame.pixel_count()
    @positions = sample_positions(@pixel_count)
  }

  signature(frame, @positions)
}

pub spec fn is_unlike_all(frame: Frame, signatures: [Signature]) -> Bool {
  every earlier in signatures { are_unlike(earlier, signature_of(frame)) }
}

// A *return*, such as the end of a flash, is unlike the frame before it but like another recent
// one.
pub spec fn is_return(frame: Frame, signatures: [Signature]) -> Bool {
  signatures.first() is some(last)
    and are_unlike(last, signature_of(frame))
    and not is_unlike_all(frame, signatures)
}

pub spec fn signature_of(frame: Frame) -> Signature {
  signature(frame, sample_positions(frame.pixel_count()))
}

// Whether samples of the same rank are more than a stop apart, on average.
pub fn are_unlike(first: Signature, second: Signature) -> Bool {
  var distance = 0
  for rank in 0..sample_count { distance += (Int(first[rank]) - second[rank]).abs() }
  distance > sample_count * bins.per_stop
}

// Evenly spaced samples could all fall in a few columns. The fixed seed scatters them in the same
// way in every frame.
fn sample_positions(pixel_count: Size) -> List<Size> {
  require 0 < pixel_count <= 1 << 48  // No list is longer.
  claim result.size == sample_count and every position in result { position < pixel_count }
  claim never panics

  var rng = random.new(0), positions = List<Size>()
  for i in 0..sample_count {
    positions.push((i * pixel_count + rng.below(pixel_count)) / sample_count)
  }

  positions
}

fn signature(frame: Frame, positions: [Size]) -> Signature {
  proved require positions.size == sample_count
  proved require every position in positions { position < frame.pixel_count() }
  claim never panics

  // Each read misses the cache. They overlap if the loop does little else, and more on several
  // cores.
  var samples = [u32(0); sample_count]
  samples.parallel_chunks(sample_count / 4, (start, edit chunk) => {
    for i in 0..chunk.size { chunk[i] = frame.pixel(positions[start + i]).level() }
  })

  // Noise near black spans many stops that nobody sees.
  for edit sample in samples { sample = bins.of(max(sample, nit)) }

  counting_sort(samples)
}

fn counting_sort(samples: [u32; sample_count]) -> Signature {
  proved require every bin in samples { bin < bins.count }
  claim never panics

  var ranks = [u16(0); bins.count], total: u16 = 0
  for done, bin in samples {
    invariant every b in 0..bins.count { ranks[b] == samples[..done].count(sample => sample == b) }

    ranks[bin] += 1
  }

  for bin, edit rank in ranks {
    invariant total == below(samples, bin)
    invariant every b in 0..bins.count {
      ranks[b] == if b < bin { below(samples, b) } else { samples.count(sample => sample == b) }
    }

    proof count_bin(samples, bin)
    (rank, total) = (total, total + rank)
  }

  var sorted = [SampledBin(0); sample_count]
  for done, bin in samples {
    invariant every b in 0..bins.count {
      ranks[b] == below(samples, b) + samples[..done].count(sample => sample == b)
    }

    sorted[ranks[bin]] = u16(bin)
    ranks[bin] += 1
  }

  sorted
}

spec fn below(samples: [u32], bin: Int) -> Int { samples.count(sample => sample < bin) }

proof fn count_bin(samples: [u32], bin: Int) {
  claim below(samples, bin + 1) == below(samples, bin) + samples.count(sample => sample == bin)
}
