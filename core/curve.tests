const open = Curve { dark_limit: 50 * nit, knee: 500 * nit, ceiling: 1000 * nit, peak: 1000 * nit }

test "with power to spare, only what's above the knee is compressed" {
  expect open.at(500 * nit) == 500 * nit
  expect open.at(1000 * nit) == 750 * nit
  expect open.at(10_000 * nit) == 975 * nit
}

test "there's no corner at the knee" { expect open.at(501 * nit) == 500_998 }

test "a lower ceiling dims everything above the dark tones" {
  halfway = Curve { ..open, ceiling: 550 * nit }
  expect halfway.at(50 * nit) == 50 * nit
  expect halfway.at(250 * nit) == 170 * nit
  expect halfway.at(1000 * nit) == 423_750
}

test "an orange flame stays the same orange" {
  flame = Pixel { red: 10_000 * nit, green: 4000 * nit, blue: 0 }
  expect open.map(flame) == Pixel { red: 975 * nit, green: 390 * nit, blue: 0 }
}

test "a curve with no room at all gives black" (pixel: Pixel) {
  expect Curve { ..open, dark_limit: 0, ceiling: 0 }.map(pixel) == Pixel.gray(0)
}
