// Dates and listings for the tests to start from.

import fairprice { Appraisal, Guide, Market, Policy, Rates, Suggestion }
import time { Date }
import /src/listing { Listing, ListingId, Phone, SellerId }
import /src/money { Amount }

pub const today = Date { year: 2027, month: 1, day: 8 }

pub fn days_ago(days: Int) -> Date { today.plus_days(-days) else panic("that's a date") }

pub fn galaxy() -> Phone {
  Phone { family: "Galaxy A5x", model: "A54", storage_gb: 128, condition: :good, region: "Yucatán" }
}

// A listing from today, by a seller who has no others.
pub fn offer(id: Int, price: Amount) -> Listing {
  Listing {
    id: ListingId(id),
    seller: SellerId(id),
    phone: galaxy(),
    price,
    currency: "MXN",
    posted: today,
  }
}

// Each price has a seller of its own.
pub fn asking(first_id: Int, prices: [Amount]) -> List<Listing> {
  List.filled_by(prices.size, at => offer(first_id + at, prices[at]))
}

// The answer from listings in pesos. Asking for more comparables takes a search, so this also
// checks any answer that's stored.
pub fn suggestion(
  listings: [Listing],
  policy: Policy = Policy {},
  phone: Phone = galaxy(),
  guide: Guide = Guide.empty(),
) -> Suggestion {
  market = Market.new(listings, Rates.new("MXN", []), "MXN", today, policy, guide)
  :suggested(found) = market.appraise(phone) else panic("no range was offered")
  :suggested(searched) = market.appraise(phone, 6) else panic("a search found no range")
  expect found == Suggestion { ..searched, strongest: searched.strongest.first_items(5) }
  found
}

pub fn appraisal(listings: [Listing], policy: Policy = Policy {}) -> Appraisal {
  Market.new(listings, Rates.new("MXN", []), "MXN", today, policy).appraise(galaxy())
}
