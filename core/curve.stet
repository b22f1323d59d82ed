// The tone curve, in plain fixed-point arithmetic.
//
// A curve is a mix of two shoulders. The *bright* one is the best that the panel's peak allows, and
// the *dim* one is so low that any frame can afford it. The ceiling says how far the mix is from
// the dim one to the bright one.
//
// A single shoulder with a moving limit would be simpler, but to save a little power on a large
// area it would first have to crush every highlight above that area. In a mix, all tones above the
// dark ones share the saving, so a small change in the picture needs only a small one in the curve.

import ./panel { max_peak_nits }
import ./picture { Pixel, nit }

pub type PanelLight = Int where 0 <= it <= max_peak_nits * nit

pub data Curve {
  // Levels up to this are never changed. The dim shoulder starts here, and tends to twice this.
  dark_limit: PanelLight,
  // The bright shoulder starts here, and tends to `peak`.
  knee: PanelLight,
  // Nothing comes out brighter than this. It's below `peak` only to save power, or for a cap.
  ceiling: PanelLight,
  peak: PanelLight,
}
  where 2 * dark_limit < peak
    and 2 * dark_limit <= knee <= peak
    and 2 * dark_limit <= ceiling <= peak

// At this ceiling, the curve is the dim shoulder alone.
pub fn Curve.lowest_ceiling(self) -> PanelLight { 2 * @dark_limit }

// The level that the panel shows for a level in the film.
pub fn Curve.at(self, level: u32) -> u32 {
  claim result <= @ceiling and result <= level
  claim if level <= @unchanged_up_to() { result == level }

  dim = shoulder(@dark_limit, @lowest_ceiling(), level)
  bright = shoulder(@knee, @peak, level)
  u32(mix(dim, bright, @ceiling - @lowest_ceiling(), @peak - @lowest_ceiling()))
}

// Pixels up to this level come out as they went in.
pub fn Curve.unchanged_up_to(self) -> PanelLight {
  if @ceiling == @peak { @knee } else { @dark_limit }
}

// Dims all three channels by the same ratio, which keeps the pixel's hue and saturation.
pub fn Curve.map(self, pixel: Pixel) -> Pixel {
  level = pixel.level()
  if level == 0 { return pixel }

  shown = Int(@at(level))
  Pixel {
    red: u32(shown * pixel.red / level),
    green: u32(shown * pixel.green / level),
    blue: u32(shown * pixel.blue / level),
  }
}

// Follows `level` up to the knee, and then bends toward the limit, with no corner.
fn shoulder(knee: PanelLight, limit: PanelLight, level: u32) -> PanelLight {
  require knee <= limit
  claim min(level, knee) <= result <= min(level, limit)

  if level <= knee { return level }

  excess = level - knee
  room = limit - knee
  knee + excess * room / (excess + room)
}

// The point that's `part / whole` of the way from `dim` to `bright`.
fn mix(dim: PanelLight, bright: PanelLight, part: PanelLight, whole: PanelLight) -> Int {
  require part <= whole, whole > 0

  (dim * (whole - part) + bright * part) / whole
}

pub proof fn no_pixel_is_above_the_peak(curve: Curve, pixel: Pixel) {
  spec shown = curve.map(pixel)
  claim shown.red <= curve.peak and shown.green <= curve.peak and shown.blue <= curve.peak
}

pub proof fn low_tones_are_unchanged(curve: Curve, pixel: Pixel) {
  require pixel.level() <= curve.unchanged_up_to()
  claim curve.map(pixel) == pixel
}

pub proof fn a_gray_stays_gray(curve: Curve, light: u32) {
  claim curve.map(Pixel.gray(light)) == Pixel.gray(curve.at(light))
}

pub proof fn a_brighter_gray_is_never_darker(curve: Curve, darker: u32, brighter: u32) {
  require darker <= brighter
  claim curve.map(Pixel.gray(darker)).level() <= curve.map(Pixel.gray(brighter)).level()

  curve_rises(curve, darker, brighter)
}

pub proof fn curve_rises(curve: Curve, darker: u32, brighter: u32) {
  require darker <= brighter
  claim curve.at(darker) <= curve.at(brighter)

  spec lowest = curve.lowest_ceiling()

  // Both shoulders rise, so a fixed mix of them does.
  shoulder_rises(curve.dark_limit, lowest, darker, brighter)
  shoulder_rises(curve.knee, curve.peak, darker, brighter)
  mix_rises(
    shoulder(curve.dark_limit, lowest, darker),
    shoulder(curve.dark_limit, lowest, brighter),
    shoulder(curve.knee, curve.peak, darker),
    shoulder(curve.knee, curve.peak, brighter),
    curve.ceiling - lowest,
    curve.peak - lowest,
  )
}

proof fn mix_rises(
  dim: PanelLight,
  next_dim: PanelLight,
  bright: PanelLight,
  next_bright: PanelLight,
  part: PanelLight,
  whole: PanelLight,
) {
  require dim <= next_dim, bright <= next_bright, part <= whole, whole > 0
  claim mix(dim, bright, part, whole) <= mix(next_dim, next_bright, part, whole)
}

proof fn shoulder_rises(knee: PanelLight, limit: PanelLight, darker: u32, brighter: u32) {
  require knee <= limit, darker <= brighter
  claim shoulder(knee, limit, darker) <= shoulder(knee, limit, brighter)

  if darker > knee {
    spec room = limit - knee
    spec excess = darker - knee
    spec next_excess = brighter - knee
    spec rise = excess * room / (excess + room)
    prove rise <= next_excess * room / (next_excess + room)
  }
}

pub proof fn a_higher_knee_is_never_darker(curve: Curve, knee: PanelLight, level: u32) {
  require curve.ceiling == curve.peak, curve.knee <= knee <= curve.peak
  claim curve.at(level) <= Curve { ..curve, knee }.at(level)

  shoulder_rises_with_its_knee(curve.knee, knee, curve.peak, level)
}

proof fn shoulder_rises_with_its_knee(
  lower: PanelLight,
  higher: PanelLight,
  limit: PanelLight,
  level: u32,
) {
  require lower <= higher <= limit
  claim shoulder(lower, limit, level) <= shoulder(higher, limit, level)

  if level > higher {
    spec gap = higher - lower
    spec excess = level - higher
    spec room = limit - higher
    spec rise = shoulder(lower, limit, level) - higher
    prove (rise + gap) * (excess + room + 2 * gap) <= (excess + gap) * (room + gap)
    prove rise * (excess + room) <= excess * room
  }
}

// Each channel keeps its ratio to the strongest one, to within a thousandth of a nit.
pub proof fn colors_keep_their_proportions(curve: Curve, pixel: Pixel) {
  require pixel.level() > 0

  spec shown = curve.map(pixel)
  claim 0 <= pixel.red * shown.level() - shown.red * pixel.level() < pixel.level()
  claim 0 <= pixel.green * shown.level() - shown.green * pixel.level() < pixel.level()
  claim 0 <= pixel.blue * shown.level() - shown.blue * pixel.level() < pixel.level()
}

pub spec fn Curve.dimmest(self) -> Curve { Curve { ..self, ceiling: @lowest_ceiling() } }
pub spec fn Curve.brightest(self) -> Curve { Curve { ..self, ceiling: @peak } }

// What's `dim` at the lowest ceiling and `bright` at the highest, times the distance between those.
pub spec fn Curve.between(self, dim: Int, bright: Int) -> Int {
  dim * (@peak - @ceiling) + bright * (@ceiling - @lowest_ceiling())
}

pub proof fn tones_follow_the_ceiling(curve: Curve, level: u32) {
  spec dim = curve.dimmest().at(level)
  spec bright = curve.brightest().at(level)
  spec whole = curve.peak - curve.lowest_ceiling()
  claim dim <= bright
  claim curve.at(level) * whole <= curve.between(dim, bright) < (curve.at(level) + 1) * whole

  is_a_shoulder(curve, level)
}

pub proof fn is_a_shoulder(curve: Curve, level: u32) {
  claim curve.dimmest().at(level) == shoulder(curve.dark_limit, curve.lowest_ceiling(), level)
  claim curve.brightest().at(level) == shoulder(curve.knee, curve.peak, level)
}

// Apart from rounding, a shoulder takes at least as large a share off a brighter level.
pub proof fn shoulders_bend_down(curve: Curve, darker: u32, brighter: u32) {
  require curve == curve.dimmest() or curve == curve.brightest(), darker <= brighter
  claim curve.at(brighter) * darker <= (curve.at(darker) + 1) * brighter

  // At either end, the curve is one shoulder alone.
  is_a_shoulder(curve, darker)
  is_a_shoulder(curve, brighter)
  shoulder_bends_down(curve.dark_limit, curve.lowest_ceiling(), darker, brighter)
  shoulder_bends_down(curve.knee, curve.peak, darker, brighter)
}

proof fn shoulder_bends_down(knee: PanelLight, limit: PanelLight, darker: u32, brighter: u32) {
  require knee <= limit, darker <= brighter
  claim shoulder(knee, limit, brighter) * darker <= (shoulder(knee, limit, darker) + 1) * brighter

  if darker > knee {
    spec room = limit - knee
    spec excess = darker - knee
    spec next_excess = brighter - knee
    spec rise = shoulder(knee, limit, darker) - knee + 1
    spec next_rise = shoulder(knee, limit, brighter) - knee
    prove rise <= excess and excess * room < rise * (excess + room)
    prove next_rise * (excess + room) <= next_excess * room
    prove next_rise * excess * (excess + room) <= rise * next_excess * (excess + room)
    prove next_rise * excess <= rise * next_excess
    prove next_rise - rise <= next_excess - excess
  }
}
