// Why a survey that's made a block and a band at a time is true of the whole frame.

part of survey

pub proof fn sum_by_mark(pixels: [Pixel], floor: Int, f: fn(Pixel) -> Int) {
  decreases pixels.size

  spec marked = blocks_where(pixels, floor, true)
  spec unmarked = blocks_where(pixels, floor, false)
  claim pixels.sum(f) == marked.sum(f) + unmarked.sum(f)
  claim pixels.size == marked.size + unmarked.size

  if pixels.size > 0 {
    sum_by_mark(pixels[..(pixels.size - 1) / block_size * block_size], floor, f)
  }
}

// The first `done` pixels have been split into the marked ones and the load of the rest.
spec fn is_split(
  pixels: [Pixel],
  floor: Int,
  done: Int,
  costs: Costs,
  marked: [Pixel],
  unmarked_load: Int,
) -> Bool {
  opaque
  0 <= done <= pixels.size
    and marked == blocks_where(pixels[..done], floor, true)
    and unmarked_load == costs.total_load(blocks_where(pixels[..done], floor, false))
}

proof fn split_block(
  pixels: [Pixel],
  floor: Int,
  start: Int,
  costs: Costs,
  marked: [Pixel],
  unmarked_load: Int,
) {
  require start % block_size == 0, is_split(pixels, floor, start, costs, marked, unmarked_load)

  spec end = min(start + block_size, pixels.size)
  claim 0 <= start <= pixels.size
    and if is_marked(pixels, floor, start / block_size) {
      is_split(pixels, floor, end, costs, marked + pixels[start..end], unmarked_load)
    } else {
      is_split(
        pixels,
        floor,
        end,
        costs,
        marked,
        unmarked_load + costs.total_load(pixels[start..end]),
      )
    }

  unfold is_split(pixels, floor, start, costs, marked, unmarked_load)
}

pub proof fn next_block(pixels: [Pixel], floor: Int, start: Int, marked: Bool) {
  require start % block_size == 0, 0 <= start < pixels.size

  spec end = min(start + block_size, pixels.size)
  claim blocks_where(pixels[..end], floor, marked)
    == blocks_where(pixels[..start], floor, marked)
      + if is_marked(pixels, floor, start / block_size) == marked { pixels[start..end] } else { [] }
}

proof fn is_marked_by_planes(
  pixels: [Pixel],
  floor: Int,
  start: Int,
  red: [u32],
  green: [u32],
  blue: [u32],
) {
  require start % block_size == 0, 0 <= start <= pixels.size - block_size
  require red.size == block_size, green.size == block_size, blue.size == block_size
  require pixels_of(red, green, blue) == pixels[start..start + block_size]
  claim is_marked(pixels, floor, start / block_size)
    == any k in 0..block_size { max(red[k], max(green[k], blue[k])) > floor }
}

// A stretch's marks for the blocks before `end`.
spec fn is_word(word: u64, pixels: [Pixel], floor: Int, stretch: Int, end: Int) -> Bool {
  every bit in 0..64 {
    has_bit(word, bit)
      == (64 * stretch + bit < end and is_marked(pixels, floor, 64 * stretch + bit))
  }
}

proof fn mark_block(word: u64, pixels: [Pixel], floor: Int, stretch: Int, bit: Int) {
  spec block = 64 * stretch + bit

  require 0 <= bit < 64, is_word(word, pixels, floor, stretch, block)

  claim is_word(
    if is_marked(pixels, floor, block) { word | (u64(1) << bit) } else { word },
    pixels,
    floor,
    stretch,
    block + 1,
  )
}

proof fn mark_last_block(marks: [u64], pixels: [Pixel], floor: Int) {
  spec block = pixels.size / block_size

  require floor >= 0, marks.size == pixels.size.ceil_div(stretch_size)
  require every i in 0..marks.size { is_word(marks[i], pixels, floor, i, block) }

  claim is_marked(pixels, floor, block) == (highest_level(pixels[block * block_size..]) > floor)
  claim if is_marked(pixels, floor, block) {
    block / 64 < marks.size
      and are_marks(
        marks.with_item_at(block / 64, marks[block / 64] | (u64(1) << (block % 64))),
        floor,
        pixels,
      )
  } else {
    are_marks(marks, floor, pixels)
  }
}

// Each lane is at least the levels that it has seen, and no lane is above them all.
spec fn are_highest(highest: [u32; lanes], pixels: [Pixel], done: Int) -> Bool {
  0 <= done <= pixels.size
    and (every i in 0..done { pixels[i].level() <= highest[i % lanes] })
    and every k in 0..lanes { highest[k] <= highest_level(pixels) }
}

proof fn raise_highest(
  before: [u32; lanes],
  after: [u32; lanes],
  pixels: [Pixel],
  start: Int,
  red: [u32],
  green: [u32],
  blue: [u32],
) {
  require start % block_size == 0, 0 <= start <= pixels.size - block_size
  require red.size == block_size, green.size == block_size, blue.size == block_size
  require pixels_of(red, green, blue) == pixels[start..start + block_size]
  require are_highest(before, pixels, start)
  require every k in 0..lanes {
    after[k] == max(before[k], blocks.lane_top(red, green, blue, k))
  }

  claim are_highest(after, pixels, start + block_size)
}

proof fn add_to_run(costs: Costs, pixels: [Pixel], start: Int, i: Int) {
  require 0 <= start <= i < pixels.size
  claim highest_level(pixels[start..i + 1])
    == max(highest_level(pixels[start..i]), pixels[i].level())
  claim costs.total_load(pixels[start..i + 1])
    == costs.total_load(pixels[start..i]) + costs.load(pixels[i])
}

proof fn found_highest(highest: [u32; lanes], pixels: [Pixel], end: Int, level: Int) {
  require are_highest(highest, pixels, end), every k in 0..lanes { highest[k] <= level }
  require highest_level(pixels[end..]) <= level <= highest_level(pixels)
  claim level == highest_level(pixels)
}

proof fn finish_band(
  costs: Costs,
  pixels: [Pixel],
  floor: Int,
  marks: [u64],
  marked: [Pixel],
  unmarked_load: Int,
) {
  require marks.size == pixels.size.ceil_div(stretch_size), are_marks(marks, floor, pixels)
  require is_split(pixels, floor, pixels.size, costs, marked, unmarked_load)
  claim marked == blocks_where(pixels, floor, true)
  claim unmarked_load == costs.total_load(blocks_where(pixels, floor, false))
  claim every bin in bins.of(highest_level(pixels)) + 1..bins.count {
    bins.members(marked, bin) == []
  }

  claim if every word in marks { word == 0 } { marked == [] }

  blocks_are_of_the_frame(pixels, floor, highest_level(pixels))
  prove every pixel in marked { bins.of(pixel.level()) <= bins.of(highest_level(pixels)) } by {
    bins.bins_rise(pixel.level(), highest_level(pixels))
  }

  if every word in marks { word == 0 } {
    prove every i, pixel in pixels { pixel.level() <= floor } by {
      prove not has_bit(marks[i / stretch_size], i / block_size % 64)
    }
  }
}

proof fn blocks_are_of_the_frame(pixels: [Pixel], floor: Int, limit: Int) {
  require every pixel in pixels { pixel.level() <= limit }
  decreases pixels.size
  claim every pixel in blocks_where(pixels, floor, true) { pixel.level() <= limit }
  claim if limit <= floor { blocks_where(pixels, floor, true) == [] }

  if pixels.size > 0 {
    blocks_are_of_the_frame(pixels[..(pixels.size - 1) / block_size * block_size], floor, limit)
  }
}

spec fn band_of(pixels: [Pixel], band: Int) -> [Pixel] {
  require band >= 0

  pixels[min(band * band_size, pixels.size)..min((band + 1) * band_size, pixels.size)]
}

// A run of blocks is marked in the same way by itself as it is in the frame.
pub proof fn marks_of_part(pixels: [Pixel], floor: Int, start: Int, end: Int, block: Int) {
  require start % block_size == 0, 0 <= start <= end <= pixels.size, block >= 0
  require end == pixels.size or start + (block + 1) * block_size <= end
  claim is_marked(pixels[start..end], floor, block)
    == is_marked(pixels, floor, start / block_size + block)
}

proof fn join_marks(before: [u64], after: [u64], floor: Int, pixels: [Pixel], band: Int) {
  spec start = band * stretches_per_band
  spec end = min(start + stretches_per_band, after.size)

  require 0 <= band * band_size < pixels.size
  require after.size == pixels.size.ceil_div(stretch_size), before.size == after.size
  require are_marks(before[..start], floor, pixels), after[..start] == before[..start]
  require are_marks(after[start..end], floor, band_of(pixels, band))

  claim are_marks(after[..end], floor, pixels)
}

pub proof fn join_blocks(pixels: [Pixel], floor: Int, start: Int, end: Int, marked: Bool) {
  require start % block_size == 0, 0 <= start <= end <= pixels.size
  decreases end
  claim blocks_where(pixels[..end], floor, marked)
    == blocks_where(pixels[..start], floor, marked)
      + blocks_where(pixels[start..end], floor, marked)

  if end > start {
    spec last = (end - 1) / block_size * block_size
    join_blocks(pixels, floor, start, last, marked)
  }
}

proof fn join_band(costs: Costs, floor: Int, pixels: [Pixel], number: Int) {
  require 0 <= number * band_size < pixels.size

  spec before = pixels[..number * band_size]
  spec band = band_of(pixels, number)
  spec after = pixels[..min((number + 1) * band_size, pixels.size)]
  claim highest_level(after) == max(highest_level(before), highest_level(band))
  claim costs.total_load(blocks_where(after, floor, false))
    == costs.total_load(blocks_where(before, floor, false))
      + costs.total_load(blocks_where(band, floor, false))
  claim every bin in 0..bins.count {
    costs.total_load(bins.members(blocks_where(after, floor, true), bin))
      == costs.total_load(bins.members(blocks_where(before, floor, true), bin))
        + costs.total_load(bins.members(blocks_where(band, floor, true), bin))
  }

  prove after == before + band
  join_blocks(pixels, floor, before.size, after.size, false)
  join_blocks(pixels, floor, before.size, after.size, true)
}

spec fn is_plain_total(
  brightest: Int,
  unmarked_load: Int,
  loads: [Int],
  costs: Costs,
  seen: [Pixel],
  marked: [Pixel],
  unmarked: [Pixel],
) -> Bool {
  brightest == highest_level(seen)
    and unmarked_load == costs.total_load(unmarked)
    and loads.size == bins.count
    and every bin, load in loads { load == costs.total_load(bins.members(marked, bin)) }
}

proof fn add_to_bins(costs: Costs, earlier: [Pixel], block: [Pixel], k: Int) {
  require 0 <= k < block.size
  claim every bin in 0..bins.count {
    costs.total_load(bins.members(earlier + block[..k + 1], bin))
      == costs.total_load(bins.members(earlier + block[..k], bin))
        + if bins.of(block[k].level()) == bin { costs.load(block[k]) } else { 0 }
  }
}

// If this claim were on `survey_band` itself, tests would run its others too, which takes minutes.
pub fn vectors_match_the_plain_survey(
  costs: Costs,
  floor: PanelLight,
  red: [u32],
  green: [u32],
  blue: [u32],
  edit marks: [u64],
) -> BandSurvey {
  require red.size <= band_size, green.size == red.size, blue.size == red.size
  require marks.size == red.size.ceil_div(stretch_size)
  claim same as plain_survey_band

  spec pixels = pixels_of(red, green, blue)
  found = survey_band(costs, floor, red, green, blue, edit marks)
  prove every other: BandSurvey {
    if other.is_of(costs, floor, pixels) { other == found }
  } by {
    only_one_survey(other, found, costs, floor, pixels)
  }

  prove every other: List<u64> {
    if other.size == marks.size and are_marks(other, floor, pixels) { other == marks }
  } by {
    only_one_marking(other, marks, floor, pixels)
  }

  found
}

proof fn only_one_survey(
  first: BandSurvey,
  second: BandSurvey,
  costs: Costs,
  floor: Int,
  pixels: [Pixel],
) {
  require first.is_of(costs, floor, pixels), second.is_of(costs, floor, pixels)
  claim first == second
}

proof fn only_one_marking(first: [u64], second: [u64], floor: Int, pixels: [Pixel]) {
  require first.size == second.size,
    are_marks(first, floor, pixels),
    are_marks(second, floor, pixels)
  claim first == second

  prove every i in 0..first.size { first[i] == second[i] } by { same_bits(first[i], second[i]) }
}

proof fn same_bits(first: u64, second: u64) {
  require every bit in 0..64 { has_bit(first, bit) == has_bit(second, bit) }
  claim first == second by bits
}
