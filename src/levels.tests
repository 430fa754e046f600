const largest = Amount.units(Int.max_value())

expect level_of(0.01) == 0
expect level_of(largest) == 64_512
expect level_of(14_000) - level_of(7000) == per_doubling

test "every price of three significant digits comes back from its level" {
  scale = Int(10).pow(each(0..16))
  for digits in 1..1000 {
    price = Amount.units(digits * scale)
    expect price_near(level_of(price), 0.01, largest) == price
  }
}

expect price_near(level_of(6991.37), 1, 10_000) == 6990
expect price_near(level_of(6991.37), 6991.37, 10_000) == 6991.37
expect price_near(level_of(6999), 1, 6999) == 6999
expect price_near(70_000, 1, largest) == largest
expect price_near(-2000, 0.01, 1) == 0.01

test "every level is rounded as logarithms and powers of ten would round it" {
  for level in -5000..70_000 {
    cents = (F64(level) / 1024.0).exp2()
    step = F64(10).pow(max(cents.log10().floor() - 2.0, 0.0))
    rounded = ((cents / step).round() * step).round()
    expect price_near(level, 0.01, largest).units == rounded.to_int_clamped(1, largest.units)
  }
}
