import ./samples { brighter_television }

expect brighter_television.costs.load(Pixel { red: 1, green: 10, blue: 100 }) == 350 + 3000 + 55_000

test "full-screen white is limited by the budget or the peak, whichever is lower" {
  expect brighter_television.full_screen_white() == 250 * nit
  expect Panel { ..brighter_television, peak_nits: 200 }.full_screen_white() == 200 * nit
  expect Panel { ..brighter_television, budget_milliwatts: 0 }.full_screen_white() == 0
}

test "power is rounded up, so a frame that's over the budget never seems to be within it" {
  allowed = brighter_television.allowed_load(64)
  expect milliwatts(allowed, 64) == 300_000
  expect milliwatts(allowed + 1, 64) == 300_001
}
