// Which prices a fence believes.

import fairprice { Amount, Listing, Phone, Scope }
import ./fixtures {
  a57, appraisal, asking, counts, five, from_seller, galaxy, in_sonora, market, range, rising,
  suggested, suggestion, times, usual_range,
}

test "a price at just 1.5 times the median, or two thirds of it, is believed" {
  (most, other, expected) = each(
    (Amount(8550), Amount(12_825), range(8550, 8640, 8900)),
    (Amount(12_825), Amount(8550), range(12_300, 12_700, 12_825)),
  )
  found = suggestion(asking(1, [most, most, most, most, other]))
  expect found.range == expected and found.scope == :exact
  expect found.counts == counts(5, 5, 5)
}

test "a price that's 0.3% past 1.5 times the median isn't believed" {
  expect appraisal(asking(1, [8550, 8550, 8550, 8550, 12_860])) == :too_few_sellers(counts(5, 5, 4))
}

const dear_five: List<Amount> = [9500, 9800, 10_000, 10_200, 10_500]
const near_ten_thousand = range(9710, 10_000, 10_300)

test "five jokes don't beat twenty-five honest sellers, of whom twenty ask 9,999" {
  listings =
    asking(1, dear_five) + asking(6, times(20, 9999), in_sonora()) + asking(26, times(5, 500))
  (phone, scope, expected_counts, expected) = each(
    (galaxy(), Scope.exact, counts(10, 10, 5), range(9620, 9990, 10_400)),
    (in_sonora(), Scope.other_regions, counts(30, 30, 25), near_ten_thousand),
    (a57(), Scope.related_models, counts(30, 30, 25), near_ten_thousand),
  )
  found = suggestion(listings, phone: phone)
  expect found.range == expected and found.scope == scope and found.counts == expected_counts
}

test "jokes from another region don't overrule a region where most sellers ask 9,999" {
  local = rising(15, 9300, 100) + times(60, 9999)
  found = suggestion(asking(1, local) + asking(76, times(15, 500), in_sonora()))
  expect found.range == near_ten_thousand
  expect found.scope == :exact and found.counts == counts(75, 75, 75)
}

test "jokes don't set an unlisted model's price in a large market where most sellers ask 9,999" {
  listings = asking(1, rising(500, 9500, 2))
    + asking(501, times(9000, 9999), in_sonora())
    + asking(9501, times(600, 500))
  made = market(listings)
  for max_strongest in [5, 20] {
    found = suggested(made.appraise(a57(), max_strongest))
    expect found.range == near_ten_thousand
    expect found.scope == :related_models and found.counts == counts(10_100, 10_100, 9500)
  }
}

test "the first fence stands if too few ordinary prices back the doubtful ones" {
  jokes = times(20, 999_999) + times(4, 1_000_000)
  found = suggestion(five() + asking(6, jokes))
  expect found.range == usual_range
  expect found.scope == :exact and found.counts == counts(29, 29, 5)
}

test "the first fence stands if it believes just half of the prices, and not if it believes fewer" {
  (doubtful, expected_counts, expected) =
    each((5, counts(20, 20, 10), range(500, 500, 500)), (6, counts(21, 21, 11), near_ten_thousand))
  found = suggestion(asking(1, dear_five + times(doubtful, 9999) + times(10, 500)))
  expect found.range == expected and found.scope == :exact and found.counts == expected_counts
}

test "prices that the country rules out don't count toward a local fence's half" {
  local = dear_five + times(6, 9999) + times(10, 5000) + times(3, 50)
  found = suggestion(asking(1, local) + asking(25, times(20, 7200), in_sonora()))
  expect found.range == near_ten_thousand
  expect found.scope == :exact and found.counts == counts(24, 24, 11)
}

test "one seller's vote can make a region settle an unlisted model's dispute the other way" {
  a55 = Listing { ..from_seller(5000, 5001, 500), phone: Phone { ..in_sonora(), model: "A55" } }
  made = market(asking(1, rising(500, 9500, 2) + times(2499, 500) + times(2001, 9999)) + [a55])
  for max_strongest in [5, 20] {
    here = suggested(made.appraise(a57(), max_strongest))
    expect here.scope == :related_models and here.counts == counts(5001, 5000, 2501)
    expect here.range == near_ten_thousand

    there = suggested(made.appraise(Phone { ..a57(), region: "Sonora" }, max_strongest))
    expect there.scope == :related_models and there.counts == counts(5001, 5000, 2500)
    expect there.range == range(500, 500, 500)
  }
}

test "a seller's lighter listing doesn't replace their heaviest when that's outside the fence" {
  larger = Listing { ..from_seller(5, 6, 5000), phone: Phone { ..galaxy(), storage_gb: 256 } }
  expect appraisal(five()[..4] + asking(5, [50_000]) + [larger])
    == :too_few_sellers(counts(6, 5, 4))

  found = suggestion(five()[..4] + [larger])
  expect found.scope == :near_storage and found.counts == counts(5, 5, 5)
  expect found.range == range(4630, 4780, 4930)
}
