test "the bins cover every level in order, and each is less than 1% wide" {
  var next = 0
  for bin in 0..count {
    (lowest, highest) = levels(bin)
    expect lowest == next and of(lowest) == bin and of(highest) == bin
    expect highest - lowest <= lowest / 128
    next = Int(highest) + 1
  }

  expect next == 1 << 32
}

test "a level is within its bin" (level: u32) {
  (lowest, highest) = levels(of(level))
  expect lowest <= level <= highest
}
