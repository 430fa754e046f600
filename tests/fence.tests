// Which prices a fence believes.

import fairprice { Amount, Counts, Listing, Market, Phone, PriceRange, Rates, Scope }
import ./fixtures { appraisal, asking, galaxy, suggestion, today }

test "a price at just 1.5 times the median, or two thirds of it, is believed" {
  (most, other, expected) = each(
    (Amount(8550), Amount(12_825), PriceRange { low: 8550, price: 8640, high: 8900 }),
    (Amount(12_825), Amount(8550), PriceRange { low: 12_300, price: 12_700, high: 12_825 }),
  )
  found = suggestion(asking(1, [most, most, most, most, other]))
  expect found.range == expected and found.scope == :exact
  expect found.counts == Counts { items: 5, sellers: 5, used: 5 }
}

test "one that's 0.3% farther isn't" {
  expect appraisal(asking(1, [8550, 8550, 8550, 8550, 12_860]))
    == :too_few_sellers(Counts { items: 5, sellers: 5, used: 4 })
}

const dear_five: List<Amount> = [9500, 9800, 10_000, 10_200, 10_500]
const near_ten_thousand = PriceRange { low: 9710, price: 10_000, high: 10_300 }

fn times(count: Size, price: Amount) -> List<Amount> { List.filled(count, price) }

fn sonora() -> Phone { Phone { ..galaxy(), region: "Sonora" } }

fn a57() -> Phone { Phone { ..galaxy(), model: "A57" } }

fn in_sonora(first_id: Int, prices: [Amount]) -> List<Listing> {
  asking(first_id, prices).map(listing => Listing { ..listing, phone: sonora() })
}

fn counts(sellers: Size, used: Size) -> Counts { Counts { items: sellers, sellers, used } }

test "five jokes don't beat twenty-five honest sellers, of whom twenty ask 9,999" {
  listings = asking(1, dear_five) + in_sonora(6, times(20, 9999)) + asking(26, times(5, 500))
  (phone, scope, expected_counts, range) = each(
    (galaxy(), Scope.exact, counts(10, 5), PriceRange { low: 9620, price: 9990, high: 10_400 }),
    (sonora(), Scope.other_regions, counts(30, 25), near_ten_thousand),
    (a57(), Scope.related_models, counts(30, 25), near_ten_thousand),
  )
  found = suggestion(listings, phone: phone)
  expect found.range == range and found.scope == scope and found.counts == expected_counts
}

test "nor do jokes from another region overrule a sound local answer" {
  local = List.filled_by(15, at => Amount(9300 + 100 * at)) + times(60, 9999)
  found = suggestion(asking(1, local) + in_sonora(76, times(15, 500)))
  expect found.range == near_ten_thousand
  expect found.scope == :exact and found.counts == counts(75, 75)
}

test "nor do they set an unlisted model's price in a large market, however it's asked for" {
  listings = asking(1, List.filled_by(500, at => Amount(9500 + 2 * at)))
    + in_sonora(501, times(9000, 9999))
    + asking(9501, times(600, 500))
  market = Market.new(listings, Rates.new("MXN", []), "MXN", today)
  for max_strongest in [5, 20] {
    :suggested(found) = market.appraise(a57(), max_strongest) else panic("no range was offered")
    expect found.range == near_ten_thousand
    expect found.scope == :related_models and found.counts == counts(10_100, 9500)
  }
}

test "the first fence stands if too few ordinary prices back the doubtful ones" {
  jokes = times(20, 999_999) + times(4, 1_000_000)
  found = suggestion(asking(1, [4600, 4700, 4800, 4900, 5000]) + asking(6, jokes))
  expect found.range == PriceRange { low: 4640, price: 4800, high: 4960 }
  expect found.scope == :exact and found.counts == counts(29, 5)
}

test "it stands if it believes just half of the prices, and not if it believes fewer" {
  (doubtful, expected_counts, range) = each(
    (5, counts(20, 10), PriceRange { low: 500, price: 500, high: 500 }),
    (6, counts(21, 11), near_ten_thousand),
  )
  found = suggestion(asking(1, dear_five + times(doubtful, 9999) + times(10, 500)))
  expect found.range == range and found.scope == :exact and found.counts == expected_counts
}
