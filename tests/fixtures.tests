// Listings, markets and expected answers that the tests share. Prices are in pesos.

import fairprice {
  Amount, Appraisal, Counts, Guide, Listing, ListingId, Market, Phone, Policy, PriceRange, Rates,
  SellerId, Suggestion,
}
import random { Rng }
import time { Date }

pub const today = Date { year: 2027, month: 1, day: 8 }

pub fn days_ago(days: Int) -> Date { today.plus_days(-days) else panic("that's a date") }

// This is what's listed and asked about, unless a test says otherwise.
pub fn galaxy() -> Phone {
  Phone { family: "Galaxy A5x", model: "A54", storage_gb: 128, condition: :good, region: "Yucatán" }
}

pub fn in_sonora() -> Phone { Phone { ..galaxy(), region: "Sonora" } }

// Nobody lists this model.
pub fn a57() -> Phone { Phone { ..galaxy(), model: "A57" } }

// A listing from today, by a seller who has no others.
pub fn offer(id: Int, price: Amount) -> Listing {
  Listing {
    id: ListingId(id),
    seller: SellerId(id),
    phone: galaxy(),
    price,
    currency: "MXN",
    posted: today,
  }
}

pub fn from_seller(seller: Int, id: Int, price: Amount, age_days: Int = 0) -> Listing {
  Listing { ..offer(id, price), seller: SellerId(seller), posted: days_ago(age_days) }
}

// Each price has a seller of its own, whose number is the listing's id.
pub fn asking(first_id: Int, prices: [Amount], phone: Phone = galaxy()) -> List<Listing> {
  List.filled_by(prices.size, at => Listing { ..offer(first_id + at, prices[at]), phone })
}

pub fn times(count: Size, price: Amount) -> List<Amount> { List.filled(count, price) }

// Returns `count` prices that start at `first` and go up by `gap`.
pub fn rising(count: Size, first: Int, gap: Int) -> List<Amount> {
  List.filled_by(count, at => Amount(first + gap * at))
}

pub fn posted(age_days: Int, listings: [Listing]) -> List<Listing> {
  listings.map(listing => Listing { ..listing, posted: days_ago(age_days) })
}

// These are just enough for a range, which is `usual_range`.
pub fn five() -> List<Listing> { asking(1, [4600, 4700, 4800, 4900, 5000]) }

pub const usual_range = PriceRange { low: 4640, price: 4800, high: 4960 }

// These ask from 4,600 to 5,000, and are up to `max_age_days` old.
pub fn any_honest(edit rng: Rng, count: Size, max_age_days: Size) -> List<Listing> {
  List.filled_by(count, id => Listing {
    ..offer(id, Amount(4600 + rng.below(401))),
    posted: days_ago(rng.below(max_age_days + 1)),
  })
}

// Adds honest listings from another region.
pub fn with_country(local: [Listing], count: Size) -> List<Listing> {
  var rng = random.new(1)
  var elsewhere = any_honest(edit rng, count, 0)
  for edit listing in elsewhere { listing.phone.region = "Jalisco" }
  elsewhere + local
}

pub fn range(low: Amount, price: Amount, high: Amount) -> PriceRange {
  PriceRange { low, price, high }
}

pub fn counts(items: Size, sellers: Size, used: Size) -> Counts { Counts { items, sellers, used } }

pub fn market(
  listings: [Listing],
  policy: Policy = Policy {},
  guide: Guide = Guide.empty(),
) -> Market {
  Market.new(listings, Rates.new("MXN", []), "MXN", today, policy, guide)
}

// Asking for more than five comparables takes a search, so this also checks any stored answer.
pub fn appraisal(
  listings: [Listing],
  policy: Policy = Policy {},
  phone: Phone = galaxy(),
  guide: Guide = Guide.empty(),
) -> Appraisal {
  made = market(listings, policy, guide)
  var searched = made.appraise(phone, 6)
  if edit searched is :suggested(found) { found.strongest.truncate(5) }
  expect made.appraise(phone) == searched
  searched
}

pub fn suggestion(
  listings: [Listing],
  policy: Policy = Policy {},
  phone: Phone = galaxy(),
  guide: Guide = Guide.empty(),
) -> Suggestion {
  suggested(appraisal(listings, policy, phone, guide))
}

pub fn suggested(answer: Appraisal) -> Suggestion {
  :suggested(found) = answer else panic("no range was offered")
  found
}
