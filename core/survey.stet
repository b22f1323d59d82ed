// Estimates each pixel's power before it's mapped, with vectors, on all cores. The totals for each
// level are enough to choose a curve without reading the frame again.
//
// Sorting pixels into bins costs more than reading them, and in most frames the curve leaves most
// of them alone. So a survey has a *floor*. A block with nothing above it is only added up.

part proofs/survey

import parallel

import ./bins
import ./blocks { LightSums, block_size, is_within, lane_sums, lanes }
import ./curve { PanelLight }
import ./panel { Costs }
import ./picture { Frame, Pixel, highest_level, pixels_of }
import ./tally { Tally }

// The pixels in one job for a core.
pub const band_size = tally.max_pixels

// A *stretch* has a block for each bit of a u64.
pub const stretch_size = 64 * block_size
pub const stretches_per_band = band_size / stretch_size

pub data Survey {
  pixel_count: Size,
  brightest: u32,
  floor: PanelLight,
  // For each stretch, a bit for each block that has a pixel above the floor.
  marks: List<u64>,
  // The load of the unmarked blocks.
  unmarked_load: i128,
  // The load of the marked blocks' pixels in each bin, if they were shown as they are.
  loads: List<i128>,
} where loads.size == bins.count and marks.size == pixel_count.ceil_div(stretch_size)

// Whether this is a true survey of these pixels.
pub spec fn Survey.is_of(self, costs: Costs, pixels: [Pixel]) -> Bool {
  @pixel_count == pixels.size
    and @brightest == highest_level(pixels)
    and are_marks(@marks, @floor, pixels)
    and @unmarked_load == costs.total_load(blocks_where(pixels, @floor, false))
    and are_loads(@loads, costs, blocks_where(pixels, @floor, true))
}

// Enough to show that arithmetic on its loads doesn't overflow.
pub spec fn Survey.is_in_range(self) -> Bool {
  limit = panel.max_pixel_load * @pixel_count
  0 <= @unmarked_load <= limit and every load in @loads { 0 <= load <= limit }
}

pub spec fn are_marks(marks: [u64], floor: Int, pixels: [Pixel]) -> Bool {
  every stretch, word in marks {
    every bit in 0..64 {
      has_bit(word, bit) == is_marked(pixels, floor, 64 * stretch + bit)
    }
  }
}

pub spec fn are_loads(loads: [i128], costs: Costs, pixels: [Pixel]) -> Bool {
  every bin, load in loads { load == costs.total_load(bins.members(pixels, bin)) }
}

// Whether a block has a pixel above the floor. One that's past the end doesn't.
pub spec fn is_marked(pixels: [Pixel], floor: Int, block: Int) -> Bool {
  any i in max(block, 0) * block_size..min((block + 1) * block_size, pixels.size) {
    pixels[i].level() > floor
  }
}

// The pixels of the blocks that are marked, or of those that aren't.
pub spec fn blocks_where(pixels: [Pixel], floor: Int, marked: Bool) -> [Pixel] {
  decreases pixels.size
  claim result.size <= pixels.size
  claim marked or every pixel in result { pixel.level() <= floor }

  if pixels.is_empty() { return [] }
  block = (pixels.size - 1) / block_size
  start = block * block_size
  blocks_where(pixels[..start], floor, marked)
    + if is_marked(pixels, floor, block) == marked { pixels[start..] } else { [] }
}

// Its loads start at `first_bin`, and have no zeros at either end.
data BandSurvey {
  brightest: u32 = 0,
  unmarked_load: Int = 0,
  first_bin: Size = 0,
  loads: List<Int> = [],
}

spec fn BandSurvey.load(self, bin: Int) -> Int {
  if 0 <= bin - @first_bin < @loads.size { @loads[bin - @first_bin] } else { 0 }
}

spec fn BandSurvey.is_trimmed(self) -> Bool {
  if @loads.is_empty() { @first_bin == 0 } else { @loads[0] != 0 and @loads[@loads.size - 1] != 0 }
}

spec fn BandSurvey.is_of(self, costs: Costs, floor: Int, pixels: [Pixel]) -> Bool {
  marked = blocks_where(pixels, floor, true)
  @brightest == highest_level(pixels)
    and @unmarked_load == costs.total_load(blocks_where(pixels, floor, false))
    and @is_trimmed()
    and @first_bin + @loads.size <= bins.count
    and every bin in 0..bins.count { @load(bin) == costs.total_load(bins.members(marked, bin)) }
}

fn BandSurvey.new(brightest: u32, unmarked_load: Int, loads: [Int]) -> BandSurvey {
  claim result.brightest == brightest and result.unmarked_load == unmarked_load
  claim result.is_trimmed()
  claim result.first_bin + result.loads.size <= loads.size
  claim every bin in 0..bins.count {
    result.load(bin) == if bin < loads.size { loads[bin] } else { 0 }
  }

  end = (loads.find_last_where(load => load != 0) else -1) + 1
  first_bin = loads.find_where(load => load != 0) else 0
  BandSurvey { brightest, unmarked_load, first_bin, loads: copy loads[first_bin..end] }
}

pub fn Survey.of(frame: Frame, costs: Costs, floor: PanelLight) -> Survey {
  spec pixels = frame.pixels()
  claim result.is_of(costs, pixels) and result.is_in_range() and result.floor == floor

  var marks = List<u64>.filled(frame.pixel_count().ceil_div(stretch_size), 0)
  var bands = List.filled(frame.pixel_count().ceil_div(band_size), BandSurvey {})
  parallel.each_index(bands.size, band => {
    invariant every i in 0..band { bands[i].is_of(costs, floor, band_of(pixels, i)) }
    invariant are_marks(marks[..min(band * stretches_per_band, marks.size)], floor, pixels)

    spec earlier = marks
    bands[band] = survey_band(
      costs,
      floor,
      frame.red.chunk_up_to(band, band_size),
      frame.green.chunk_up_to(band, band_size),
      frame.blue.chunk_up_to(band, band_size),
      edit marks.chunk_up_to(band, stretches_per_band),
    )
    proof {
      picture.pixels_of_part(
        frame.red,
        frame.green,
        frame.blue,
        band * band_size,
        min((band + 1) * band_size, pixels.size),
      )
      join_marks(earlier, marks, floor, pixels, band)
    }
  })

  var brightest: u32 = 0, unmarked_load: i128 = 0, loads = List<i128>.filled(bins.count, 0)
  for number, band in bands {
    spec done = pixels[..min(number * band_size, pixels.size)]

    invariant brightest == highest_level(done)
    invariant unmarked_load == costs.total_load(blocks_where(done, floor, false))
    invariant loads.size == bins.count and are_loads(loads, costs, blocks_where(done, floor, true))

    spec earlier = loads
    proof join_band(costs, floor, pixels, number)
    brightest = max(brightest, band.brightest)
    unmarked_load += band.unmarked_load
    for i, load in band.loads {
      invariant every bin in 0..bins.count {
        loads[bin] == earlier[bin] + if bin < band.first_bin + i { band.load(bin) } else { 0 }
      }

      loads[band.first_bin + i] += load
    }
  }

  Survey { pixel_count: frame.pixel_count(), brightest, floor, marks, unmarked_load, loads }
}

// The plain fixed-point version, which defines the answer.
fn plain_survey_band(
  costs: Costs,
  floor: PanelLight,
  red: [u32],
  green: [u32],
  blue: [u32],
  edit marks: [u64],
) -> BandSurvey {
  require red.size <= band_size, green.size == red.size, blue.size == red.size
  require marks.size == red.size.ceil_div(stretch_size)
  spec all = pixels_of(red, green, blue)
  claim result.is_of(costs, floor, all) and are_marks(marks, floor, all)

  var brightest: u32 = 0, unmarked_load = 0, loads = List.filled(bins.count, 0)
  marks.fill(0)
  for block in 0..red.size.ceil_div(block_size) {
    spec start = min(block * block_size, red.size)
    spec marked = blocks_where(all[..start], floor, true)
    spec unmarked = blocks_where(all[..start], floor, false)

    invariant is_plain_total(brightest, unmarked_load, loads, costs, all[..start], marked, unmarked)
    invariant every i in 0..marks.size { is_word(marks[i], all, floor, i, block) }

    pixels = List.filled_by(min(block_size, red.size - block * block_size), k => {
      i = block * block_size + k
      Pixel { red: red[i], green: green[i], blue: blue[i] }
    })

    is_marked = pixels.any(pixel => pixel.level() > floor)
    proof {
      prove pixels == all[start..start + pixels.size]
      next_block(all, floor, start, true)
      next_block(all, floor, start, false)
    }

    if is_marked { marks[block / 64] |= u64(1) << (block % 64) }
    for k, pixel in pixels {
      invariant is_plain_total(
        brightest,
        unmarked_load,
        loads,
        costs,
        all[..start + k],
        if is_marked { marked + pixels[..k] } else { marked },
        if is_marked { unmarked } else { unmarked + pixels[..k] },
      )

      proof add_to_bins(costs, marked, pixels, k)
      brightest = max(brightest, pixel.level())
      if is_marked {
        loads[bins.of(pixel.level())] += costs.load(pixel)
      } else {
        unmarked_load += costs.load(pixel)
      }
    }
  }

  BandSurvey.new(brightest, unmarked_load, loads)
}

simd fn survey_band(
  costs: Costs,
  floor: PanelLight,
  red: [u32],
  green: [u32],
  blue: [u32],
  edit marks: [u64],
) -> BandSurvey {
  require red.size <= band_size, green.size == red.size, blue.size == red.size
  require marks.size == red.size.ceil_div(stretch_size)
  spec pixels = pixels_of(red, green, blue)
  claim result.is_of(costs, floor, pixels) and are_marks(marks, floor, pixels)

  small_limit = tally.small_limit(costs)
  var binned = Tally.new(), unmarked_load = 0, highest = [u32(0); lanes]
  for stretch in 0..marks.size {
    spec before = min(stretch * stretch_size, red.size / block_size * block_size)

    invariant is_split(pixels, floor, before, costs, binned.added, unmarked_load)
      and binned.is_right(costs)
    invariant are_highest(highest, pixels, before)
    invariant every i in 0..stretch { is_word(marks[i], pixels, floor, i, red.size / block_size) }

    var sums = LightSums.new(), marked: u64 = 0
    for block in 0..min(red.size / block_size - 64 * stretch, 64) {
      spec done = stretch * stretch_size + block * block_size

      invariant is_split(
        pixels,
        floor,
        done,
        costs,
        binned.added,
        unmarked_load + sums.total_load(costs),
      ) and binned.is_right(costs)
      invariant are_highest(highest, pixels, done)
      invariant sums.is_at_most(block * blocks.rows * (blocks.level_limit - 1))
      invariant is_word(marked, pixels, floor, stretch, 64 * stretch + block)

      start = stretch * stretch_size + block * block_size
      reds = red[start..start + block_size]
      greens = green[start..start + block_size]
      blues = blue[start..start + block_size]
      blocks.prefetch_block(red, green, blue, start)
      spec earlier = highest
      for k in 0..lanes {
        highest[k] = max(highest[k], blocks.lane_top(reds, greens, blues, k))
      }

      proof {
        picture.pixels_of_part(red, green, blue, start, start + block_size)
        raise_highest(earlier, highest, pixels, start, reds, greens, blues)
        split_block(
          pixels,
          floor,
          start,
          costs,
          binned.added,
          unmarked_load + sums.total_load(costs),
        )
        mark_block(marked, pixels, floor, stretch, block)
        blocks.planes_add_up(costs, reds, greens, blues)
        is_marked_by_planes(pixels, floor, start, reds, greens, blues)
      }

      if is_within(reds, greens, blues, u32(floor)) {
        sums.add_row(lane_sums(reds), lane_sums(greens), lane_sums(blues))
        continue
      }

      marked |= u64(1) << block
      if is_within(reds, greens, blues, small_limit) {
        binned.add_small_block(costs, reds, greens, blues)
      } else {
        proof picture.pixels_of_part(red, green, blue, start, red.size)
        binned.add_first_block(costs, red[start..], green[start..], blue[start..])
      }
    }

    marks[stretch] = marked
    unmarked_load += sums.load(costs)
  }

  // The last block may be short.
  end = red.size.round_down(block_size)
  var brightest: u32 = 0, last_load = 0
  for i in end..red.size {
    invariant brightest == highest_level(pixels[end..i])
      and last_load == costs.total_load(pixels[end..i])

    pixel = Pixel { red: red[i], green: green[i], blue: blue[i] }
    proof add_to_run(costs, pixels, end, i)
    brightest = max(brightest, pixel.level())
    last_load += costs.load(pixel)
  }

  spec last_brightest = brightest
  proof {
    picture.pixels_of_part(red, green, blue, end, red.size)
    split_block(pixels, floor, end, costs, binned.added, unmarked_load)
    mark_last_block(marks, pixels, floor)
  }

  if brightest > floor {
    marks[end / stretch_size] |= u64(1) << (end / block_size % 64)
    binned.add_first_block(costs, red[end..], green[end..], blue[end..])
  } else {
    unmarked_load += last_load
  }

  prove are_marks(marks, floor, pixels)
  prove is_split(pixels, floor, red.size, costs, binned.added, unmarked_load)
  for k, level in highest {
    invariant last_brightest <= brightest <= highest_level(pixels)
      and every i in 0..k { highest[i] <= brightest }

    brightest = max(brightest, level)
  }

  proof {
    found_highest(highest, pixels, end, brightest)
    finish_band(costs, pixels, floor, marks, binned.added, unmarked_load)
  }

  if marks.all(marked => marked == 0) { return BandSurvey { brightest, unmarked_load } }

  BandSurvey.new(brightest, unmarked_load, binned.by_bin(brightest))
}
