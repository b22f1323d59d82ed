// What several modules' tests share.

import ./panel { Costs, Panel }

// It can show 1,000 nits in a highlight, and 250 on the whole screen.
pub const television = Panel {
  peak_nits: 1000,
  budget_milliwatts: 300_000,
  costs: Costs { red: 350, green: 300, blue: 550 },
}
