// A panel's limits, and the model of the power that it draws.
//
// A pixel's *load* is the microwatts that the panel would draw with that color on the whole screen.
// A frame's load is the sum of its pixels', and its power is their mean. Budgets are compared as
// loads, so that nothing is rounded.

import ./picture { Pixel, nit }

// This keeps the panel's light within 24 bits, which the vector code needs to divide exactly.
pub const max_peak_nits = 16_000

pub type PeakNits = Int where 1 <= it <= max_peak_nits

// What one channel draws for each nit, when it's lit on the whole screen. A large television's is
// about 400. The upper limit keeps a pixel's load within 46 bits, and a u32 is quicker than an Int
// for vectors to multiply.
pub type MilliwattsPerNit = u32 where 1 <= it <= 5000

pub const max_pixel_load = 3 * 5000 * ((1 << 32) - 1)

pub data Costs { red: MilliwattsPerNit, green: MilliwattsPerNit, blue: MilliwattsPerNit }

pub fn Costs.load(self, pixel: Pixel) -> Int {
  Int(@red) * pixel.red + Int(@green) * pixel.green + Int(@blue) * pixel.blue
}

pub spec fn Costs.white(self) -> Int { @red + @green + @blue }

pub spec fn Costs.total_load(self, pixels: [Pixel]) -> Int {
  claim 0 <= result <= max_pixel_load * pixels.size

  pixels.sum(pixel => @load(pixel))
}

// The budget is for making light, so it leaves out what the set draws on a black screen.
pub data Panel { peak_nits: PeakNits, budget_milliwatts: u32, costs: Costs }

pub fn Panel.peak(self) -> Int { @peak_nits * nit }

// The greatest load that a frame of this size may have.
pub fn Panel.allowed_load(self, pixel_count: Size) -> i128 {
  i128(@budget_milliwatts) * 1000 * pixel_count
}

pub spec fn Panel.affords(self, load: Int, pixel_count: Int) -> Bool {
  load <= @budget_milliwatts * 1000 * pixel_count
}

// At least 99% of the budget. Rounding can cost up to a white of four thousandths of a nit.
pub spec fn Panel.is_nearly_spent(self, load: Int, pixel_count: Int) -> Bool {
  load + 4 * @costs.white() * pixel_count >= @budget_milliwatts * 990 * pixel_count
}

// The brightest white that the panel can show on the whole screen.
pub fn Panel.full_screen_white(self) -> Int {
  spec white_cost = @costs.red + @costs.green + @costs.blue
  claim 0 <= result <= @peak() and result * white_cost <= @budget_milliwatts * 1000
  claim result == @peak() or (result + 1) * white_cost > @budget_milliwatts * 1000

  min(@peak(), Int(@allowed_load(1)) / @costs.load(Pixel.gray(1)))
}

// A frame's power, rounded up.
pub fn milliwatts(load: i128, pixel_count: Size) -> Int {
  require load >= 0, pixel_count > 0
  proved require load <= max_pixel_load * pixel_count
  claim never panics
  claim is_power_of(result, load, pixel_count)

  load_per_milliwatt = i128(pixel_count) * 1000
  Int((load + load_per_milliwatt - 1) / load_per_milliwatt)
}

pub spec fn is_power_of(power: Int, load: Int, pixel_count: Int) -> Bool {
  (power - 1) * 1000 * pixel_count < load <= power * 1000 * pixel_count
}

pub proof fn rounding_keeps_the_budget(panel: Panel, power: Int, load: Int, pixel_count: Int) {
  require pixel_count > 0, is_power_of(power, load, pixel_count)
  claim (power <= panel.budget_milliwatts) == panel.affords(load, pixel_count)
}
