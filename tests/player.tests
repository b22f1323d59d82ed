// Plays small films through the package, as a player that sees ahead would.

import highlights { Costs, Frame, Mapper, Panel, Pixel, nit }

// The README's. It can show 1,000 nits in a highlight, and 200 on the whole screen.
pub const television = Panel {
  peak_nits: 1000,
  budget_milliwatts: 240_000,
  costs: Costs { red: 350, green: 300, blue: 550 },
}

// A lamp, which is the first pixel, in front of a wall.
pub fn wall(nits: Int, lamp_nits: Int = 4000) -> Frame {
  lamp = Pixel.gray(u32(lamp_nits * nit))
  Frame.of_pixels([lamp] + List.filled(99, Pixel.gray(u32(nits * nit))))
}
