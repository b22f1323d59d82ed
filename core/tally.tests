const costs = Costs { red: 1, green: 2, blue: 3 }

test "both ends of every bin are tallied in that bin" {
  var tally = Tally.new(), expected = List<Int>()
  for bin in 0..bins.count {
    (lowest, highest) = bins.levels(bin)
    tally.add_first_block(costs, [lowest, 0], [0, highest], [0, 0])
    expected.push(Int(lowest) + 2 * Int(highest))
  }

  expect tally.by_bin(u32.max_value()) == expected
}

test "a small block's slots are the same" {
  for bin in 0..=bins.of(level_limit - 1) {
    (lowest, highest) = bins.levels(bin)
    expect slot_of_exact(F32(lowest)) == slot_of(lowest)
    expect slot_of_exact(F32(highest)) == slot_of(lowest)
    expect slot_of_small(highest) == slot_of(lowest)
  }
}
