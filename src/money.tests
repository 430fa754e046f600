fn january(day: Int) -> Date { Date.of(2027, 1, day) else panic("January has that day") }

fn pesos(day: Int, per_base: Ratio) -> Rate {
  Rate { currency: "ARS", date: january(day), per_base }
}

test "a rate holds from its date until the next one, for at most a week" {
  rates = Rates.new("USD", [pesos(10, 1100), pesos(5, 1000)])
  expect rates.on("ARS", january(4)) is none
  expect rates.on("ARS", january(each(5, 9))) == 1000
  expect rates.on("ARS", january(each(10, 17))) == 1100
  expect rates.on("ARS", january(18)) is none
}

test "monthly rates can be given a longer life" {
  expect Rates.new("USD", [pesos(1, 1000)], max_age_days: 31).on("ARS", january(31)) == 1000
}

test "only the base currency needs no rate" {
  rates = Rates.new("USD", [pesos(5, 1000)])
  expect rates.on("USD", january(1)) == 1
  expect rates.on("MXN", january(5)) is none
}

test "rates that make no sense are refused" {
  expect Rates.new("USD", [pesos(5, each(0, -1))]) fails BadRate { fault: :not_positive, .. }
  expect Rates.new("ARS", [pesos(5, 2)]) fails BadRate { fault: :base_is_not_one, .. }
  expect Rates.new("USD", [pesos(5, 2), pesos(6, 2), pesos(5, 3)]) fails BadRate {
    fault: :conflicting,
    ..,
  }
}

test "a rate may be repeated" {
  expect Rates.new("USD", [pesos(5, 2), pesos(5, 2)]).on("ARS", january(5)) == 2
}

expect "{BadRate { rate: pesos(5, 0), fault: :not_positive }}"
  == "the rate for ARS on 2027-01-05 isn't above zero"

expect Currency.of(each("mxn", "MX", "PESO", "")) is none

expect convert(500_000, 1000, 1100) == 550_000
expect convert(100, 3, 2) == 66.67
expect convert(Amount.units(Int.max_value()), 1, 2) is none

test "a conversion is the decimal library's" (price: Amount, from: Ratio, to: Ratio) {
  if from > 0 {
    expect convert(price, from, to) == price.mul_div_decimal(to, from, :half_even)
  }
}

test "half a cent goes to the even one" {
  (price, half): (Amount, Amount) = each((0.01, 0), (0.03, 0.02), (0.05, 0.02), (0.07, 0.04))
  expect convert(price, 2, 1) == half
}
