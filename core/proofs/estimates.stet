// The algebra behind choosing.stet's proofs. A curve is `dim_part` parts of the dim shoulder to
// `bright_part` of the bright one.

// `estimate / scale` is at least the value, and at most 1/128 more than the value and its slack.
pub spec fn is_close(estimate: Int, scale: Int, value: Int, slack: Int) -> Bool {
  value * scale <= estimate and 128 * estimate <= 129 * (value + slack) * scale
}

pub proof fn add(
  first: Int,
  second: Int,
  scale: Int,
  first_value: Int,
  second_value: Int,
  first_slack: Int,
  second_slack: Int,
) {
  require is_close(first, scale, first_value, first_slack),
    is_close(second, scale, second_value, second_slack)
  claim is_close(first + second, scale, first_value + second_value, first_slack + second_slack)
}

pub proof fn mix(
  dim_gain: Int,
  bright_gain: Int,
  level: Int,
  scale: Int,
  dim: Int,
  bright: Int,
  mixed: Int,
  dim_part: Int,
  bright_part: Int,
) {
  spec whole = dim_part + bright_part

  require dim_part >= 0, bright_part >= 0, scale >= 0
  require is_close(dim_gain * level, scale, dim, 1), is_close(bright_gain * level, scale, bright, 1)
  require mixed * whole <= dim * dim_part + bright * bright_part < (mixed + 1) * whole

  claim is_close((dim_gain * dim_part + bright_gain * bright_part) * level, scale * whole, mixed, 2)
}

// A pixel's load shrinks as its level does.
pub proof fn level_to_load(
  gain: Int,
  scale: Int,
  level: Int,
  shown: Int,
  load: Int,
  shown_load: Int,
  white: Int,
) {
  require level > 0, scale >= 0, 0 <= load <= white * level
  require shown_load * level <= load * shown <= (shown_load + white) * level
  require is_close(gain * level, scale, shown, 2)
  claim is_close(gain * load, scale, shown_load, 3 * white)
}

// Rounding each shoulder's bound up keeps it a bound, and takes one more unit of slack.
pub proof fn round_up(
  dim_gain: Int,
  bright_gain: Int,
  load: Int,
  divisor: Int,
  dim: Int,
  bright: Int,
  dim_part: Int,
  bright_part: Int,
  value: Int,
  slack: Int,
  more_slack: Int,
) {
  spec whole = dim_part + bright_part
  spec mixed = dim * dim_part + bright * bright_part

  require dim_part >= 0, bright_part >= 0, load >= 0, dim_gain <= bright_gain, more_slack > slack
  require 0 <= dim * divisor - dim_gain * load < divisor
  require 0 <= bright * divisor - bright_gain * load < divisor
  require is_close(
    (dim_gain * dim_part + bright_gain * bright_part) * load,
    divisor * whole,
    value,
    slack,
  )

  claim dim <= bright and is_close(mixed, whole, value, more_slack)

  cancel(value * whole, mixed, divisor)
}

// The unmarked blocks are counted as they went in, which is exact if the curve leaves them alone.
pub proof fn add_unmarked(
  dim: Int,
  bright: Int,
  dim_part: Int,
  bright_part: Int,
  value: Int,
  slack: Int,
  more_slack: Int,
  unmarked: Int,
  shown: Int,
) {
  spec whole = dim_part + bright_part
  spec mixed = (unmarked + dim) * dim_part + (unmarked + bright) * bright_part

  require whole >= 0, 0 <= shown <= unmarked, slack <= more_slack
  require is_close(dim * dim_part + bright * bright_part, whole, value, slack)

  claim (value + shown) * whole <= mixed
  claim if shown == unmarked { is_close(mixed, whole, value + shown, more_slack) }
}

// The most parts of the bright shoulder, out of `whole`, that the bounds allow.
pub spec fn rise(dim: Int, bright: Int, allowed: Int, whole: Int) -> Int {
  if bright <= allowed { return whole }
  if dim >= allowed { return 0 }
  (allowed - dim) * whole / (bright - dim)
}

pub proof fn solve(
  dim: Int,
  bright: Int,
  allowed: Int,
  dim_part: Int,
  bright_part: Int,
  chosen: Int,
  load: Int,
  slack: Int,
) {
  spec whole = dim_part + bright_part
  spec mixed = dim * dim_part + bright * bright_part

  require dim_part >= 0, bright_part >= 0, whole > 0, dim <= bright, load * whole <= mixed
  require chosen == rise(dim, bright, allowed, whole)

  claim if 0 < bright_part <= chosen { load <= allowed }
  claim if bright_part > chosen and is_close(mixed, whole, load, slack) {
    128 * allowed <= 129 * (load + slack)
  }
}

proof fn cancel(a: Int, b: Int, factor: Int) {
  require factor > 0, a * factor <= b * factor
  claim a <= b
}
