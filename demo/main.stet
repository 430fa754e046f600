// Prices a phone in Córdoba from a dozen listings, in pesos and dollars, some of them no good.

import fairprice {
  Amount, Appraisal, Currency, Listing, ListingId, Market, Phone, Rate, Rates, SellerId,
}
import time { Date }

const today = Date { year: 2027, month: 1, day: 8 }

fn main() { Console.print(report()) }

fn report() -> Text {
  rates = Rates.new("USD", [
    Rate { currency: "ARS", date: days_ago(45), per_base: 1400 },
    Rate { currency: "ARS", date: days_ago(14), per_base: 1470 },
    Rate { currency: "ARS", date: days_ago(6), per_base: 1500 },
  ])

  market = Market.new(listings(), rates, "ARS", today)
  var lines = describe(market.appraise(galaxy("Córdoba"), max_strongest: 3))
  for one in market.set_aside { lines.push("Set aside listing {one.id}: {one.reason.name}") }
  lines.join("\n")
}

fn describe(appraisal: Appraisal) -> List<Text> {
  match appraisal {
    :too_few_sellers(counts) => ["No range, since only {counts.used} sellers support one."]
    :suggested(found) => {
      var lines: List<Text> = [
        "Ask {found.range.price} ARS, or from {found.range.low} to {found.range.high}.",
        "Used {found.counts.used} of {found.counts.sellers} sellers, in scope {found.scope.name}.",
      ]

      for one in found.strongest {
        lines.push("  Listing {one.id}: {one.adjusted_price} ARS, with weight {one.weight}")
      }

      lines
    }
  }
}

fn listings() -> List<Listing> {
  [
    listing(1, 101, 450_000, "ARS", 12, "Córdoba"),
    listing(2, 101, 430_000, "ARS", 1, "Córdoba"),
    listing(3, 102, 270, "USD", 3, "cordoba"),
    listing(4, 103, 399_000, "ARS", 10, "Córdoba"),
    listing(5, 104, 420_000, "ARS", 44, "Córdoba"),
    listing(6, 105, 380_000, "ARS", 2, "Santa Fe"),
    listing(7, 106, 310, "USD", 5, "Mendoza"),
    listing(8, 107, 1234, "ARS", 0, "Córdoba"),
    listing(9, 108, 9_999_999, "ARS", 0, "Córdoba"),
    listing(10, 109, 280, "ARS", 4, "Córdoba"),  // The seller meant dollars.
    listing(11, 110, 250_000, "ARS", 200, "Córdoba"),
    listing(12, 111, 1500, "BRL", 2, "Misiones"),
  ]
}

fn listing(
  id: Int,
  seller: Int,
  price: Amount,
  currency: Currency,
  age_days: Int,
  region: Str,
) -> Listing {
  Listing {
    id: ListingId(id),
    seller: SellerId(seller),
    phone: galaxy(region),
    price,
    currency,
    posted: days_ago(age_days),
  }
}

fn galaxy(region: Str) -> Phone {
  Phone { family: "Galaxy A5x", model: "A54", storage_gb: 128, condition: :good, region }
}

fn days_ago(days: Int) -> Date { today.plus_days(-days) else panic("that's a date") }
