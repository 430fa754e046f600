// Which prices a fence believes.

import fairprice { Amount, Counts, PriceRange }
import ./fixtures { appraisal, asking, suggestion }

test "a price at just 1.5 times the median, or two thirds of it, is believed" {
  (most, other, expected) = each(
    (Amount(8550), Amount(12_825), PriceRange { low: 8550, price: 8640, high: 8900 }),
    (Amount(12_825), Amount(8550), PriceRange { low: 12_300, price: 12_700, high: 12_825 }),
  )
  found = suggestion(asking(1, [most, most, most, most, other]))
  expect found.range == expected and found.scope == :exact
  expect found.counts == Counts { items: 5, sellers: 5, used: 5 }
}

test "one that's 0.3% farther isn't" {
  expect appraisal(asking(1, [8550, 8550, 8550, 8550, 12_860]))
    == :too_few_sellers(Counts { items: 5, sellers: 5, used: 4 })
}
