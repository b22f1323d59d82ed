// What holds partway through mapping a block.

part of narrow

spec fn holds_level(curve: Curve, pixel: Pixel, level: F32, inverse: F32) -> Bool {
  identical(level, float_level(curve, pixel.level())) and identical(inverse, 1.0 / level)
}

// The dim shoulder has been mixed into the first `done` pixels of a block.
spec fn is_mixed(
  curve: Curve,
  shown: Block,
  bright: Block,
  levels: Block,
  inverses: Block,
  done: Int,
) -> Bool {
  every row in 0..rows {
    every k in 0..lanes {
      dim = dim_shoulder(curve, levels[row][k], inverses[row][k])
      identical(
        shown[row][k],
        if row * lanes + k < done { mix(curve, dim, bright[row][k]) } else { bright[row][k] },
      )
    }
  }
}

// Only the block at `start` has changed, and these are its sums.
spec fn is_summed(sums: Row, before: [u32], after: [u32], start: Int) -> Bool {
  end = start + block_size
  0 <= start
    and end <= after.size
    and before.size == after.size
    and after[..start] == before[..start]
    and after[end..] == before[end..]
    and sums.sum() == after[start..end].sum()
    and every k in 0..lanes { sums[k] <= rows * (peak_limit - 1) }
}
