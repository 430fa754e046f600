// Dates and listings for the tests to start from.

import time { Date }
import /src/listing { Listing, ListingId, Phone, SellerId }
import /src/money { Amount }

pub const today = Date { year: 2027, month: 1, day: 8 }

pub fn days_ago(days: Int) -> Date { today.plus_days(-days) else panic("that's a date") }

pub fn galaxy() -> Phone {
  Phone { family: "Galaxy A5x", model: "A54", storage_gb: 128, condition: :good, region: "Yucatán" }
}

// A listing from today, by a seller who has no others.
pub fn offer(id: Int, price: Amount) -> Listing {
  Listing {
    id: ListingId(id),
    seller: SellerId(id),
    phone: galaxy(),
    price,
    currency: "MXN",
    posted: today,
  }
}
