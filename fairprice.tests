import ./tests/fixtures {
  appraisal, asking, counts, days_ago, five, galaxy, market, offer, posted, range, suggested,
  suggestion, today, usual_range,
}

fn honest() -> List<Listing> { asking(1, [4600, 4800, 5000, 5200, 5400]) }

test "five sellers support a range" {
  found = suggestion(honest())
  expect found.range == range(4680, 4990, 5330)
  expect found.scope == :exact and found.counts == counts(5, 5, 5)
}

test "four sellers support no range, unless the policy allows it" {
  four = honest()[..4]
  expect appraisal(four) == :too_few_sellers(counts(4, 4, 4))
  expect suggestion(four, Policy { min_sellers: 4 }).counts.used == 4
}

test "a policy may ask for more sellers than any market has" {
  expect appraisal(honest(), Policy { min_sellers: Int.max_value() })
    == :too_few_sellers(counts(5, 5, 5))
}

test "an empty market or an unknown family has no comparables" {
  expect appraisal([]) == :too_few_sellers(Counts {})
  expect appraisal(honest(), phone: Phone { ..galaxy(), family: "Pixel" })
    == :too_few_sellers(Counts {})
}

test "if everyone asks one price, that's the whole range, to the cent" {
  price: Amount = each(2.01, 4987.65, Amount.units(Int.max_value()))
  expect suggestion(asking(1, [price; 5])).range == range(price, price, price)
}

test "the search stops at the first scope that has enough sellers" {
  var listings = honest() + [offer(6, 7000)]
  listings[0].phone.region = "Jalisco"
  listings[5].phone.model = "A55"
  found = suggestion(listings)
  expect found.scope == :other_regions and found.counts.items == 5
}

test "the strongest comparables are the newest and the most alike" {
  var listings = honest()
  listings[4].posted = days_ago(30)
  listings[3].phone.region = "Jalisco"
  listings[2].phone.condition = :worn
  limit = each(0, 3, 99)
  found = suggested(market(listings).appraise(galaxy(), limit))
  expected: List<(Int, Strength)> = [(2, 1), (1, 1), (4, 0.8), (3, 0.6), (5, 0.5)]
  expect found.strongest.map(one => (Int(one.id), one.weight)) == expected.first_items(limit)
}

test "a comparable gives its converted price beside its adjusted one" {
  rates = Rates.new("USD", [Rate { currency: "MXN", date: today, per_base: 20 }])
  listings = honest() + [Listing { ..offer(6, 245), currency: "USD" }]
  found = suggested(Market.new(listings, rates, "MXN", today).appraise(galaxy()))
  expect found.strongest[0].converted_price == 4900 and found.strongest[0].adjusted_price == 4900
}

test "fresh prices count for more than old ones" {
  var listings = asking(1, [4000, 4000, 4000, 5000, 5000, 5000])
  expect suggestion(listings).range.price == 4470
  for edit older in listings[..3] { older.posted = days_ago(60) }

  // The weighted mean is 4782, but with a fifth of the weight, the old prices are pulled in too.
  expect suggestion(listings).range.price == 4940
}

test "a listing's age sets its scope and its weight, which never falls below 1%" {
  (age_days, max_age_days, scope, weight): (Int, Size, Scope, Strength) = each(
    (30, 90, :exact, 0.5),
    (31, 90, :older, 0.49),
    (90, 90, :older, 0.13),
    (900, 1000, :older, 0.01),
  )
  found = suggestion(posted(age_days, five()), Policy { max_age_days })
  expect found.range == usual_range and found.counts == counts(5, 5, 5) and found.scope == scope
  expect found.strongest.map(one => one.weight) == List.filled(5, weight)
}

test "a listing is stale after 90 days" {
  stale = posted(91, five())
  expect appraisal(stale) == :too_few_sellers(counts(0, 0, 0))
  expect market(stale).set_aside == stale.map(one => SetAside { id: one.id, reason: :stale })
}

test "blank regions match each other" {
  var listings = five()
  for at, edit listing in listings {
    listing.phone.region = if at < 3 { "" } else { " " }
  }

  found = suggestion(listings, phone: Phone { ..galaxy(), region: "" })
  expect found.scope == :exact and found.counts == counts(5, 5, 5) and found.range == usual_range
}

test "a zero-width space makes another family" {
  expect appraisal(five(), phone: Phone { ..galaxy(), family: "Galaxy A5x\u{200B}" })
    == :too_few_sellers(counts(0, 0, 0))
}

test "a market needs today's rate for its own currency" {
  failure = NoRate { currency: "MXN", date: today }
  expect Market.new(honest(), Rates.new("USD", []), "MXN", today) fails NoRate {
    currency: "MXN",
    ..,
  }

  expect "{failure}" == "there's no recent rate for MXN on 2027-01-08"
}
