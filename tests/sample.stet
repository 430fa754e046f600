// Makes up an Argentine classifieds site, with its jokes, reposts, dollars and falling peso.

import fairprice {
  Amount, Condition, Currency, Guide, GuideEntry, Listing, ListingId, Market, Name, Phone, Policy,
  PriceStep, Rate, Rates, Ratio, SellerId,
}
import random { Rng }
import time { Date }

// Everything that a Market is made from.
pub data Sample {
  listings: List<Listing>,
  rates: List<Rate>,
  rate_life_days: Size = 7,
  base: Currency = "USD",
  currency: Currency = "ARS",
  today: Date = days_ago(0),
  policy: Policy = Policy {},
  guide: List<GuideEntry> = [],
}

pub fn Sample.market(self) -> Market {
  rates = Rates.new(@base, @rates, @rate_life_days)
  Market.new(@listings, rates, @currency, @today, @policy, Guide.new(@guide))
}

pub fn Sample.random(edit rng: Rng, size: Size, families: Int) -> Sample {
  var listings = List<Listing>()
  for id in 0..size {
    var listing = any_listing(edit rng, id, size, families)
    if id > 0 and rng.chance(0.2) { make_repost(edit listing, listings[rng.below(id)], edit rng) }
    listings.push(listing)
  }

  // There are no rates at weekends, or during one gap that's too long to bridge.
  var rates = List<Rate>()
  for age in 0..120 {
    if age % 7 >= 5 or 70 <= age < 80 { continue }
    rates.push(Rate {
      currency: "ARS",
      date: days_ago(age),
      per_base: Ratio(pesos_per_dollar(age)),
    })
  }

  Sample { listings, rates }
}

// A market for little but `base_phone`. Its sellers come in factions who agree on a region, an age
// and roughly a price, so a region is often at odds with the country, or one seller with the rest.
pub fn Sample.with_factions(edit rng: Rng, size: Size) -> Sample {
  regions = ["Salta", "Jujuy", "Chaco"]
  region_count = 1 + rng.below(regions.size)
  var listings = List<Listing>()
  while listings.size < size {
    var phone = Phone { ..base_phone(), region: regions[rng.below(region_count)] }
    if rng.chance(0.1) { phone.storage_gb = 256 }
    if rng.chance(0.1) { phone.model = "Pro" }
    posted = days_ago(pick(edit rng, [0, 0, 20, 45, 85]))
    price = pick(edit rng, [500.0, 2222.0, 4800.0, 4800.0, 4800.0, 7000.0, 9999.0, 16_000.0])
    spread = pick(edit rng, [0.0, 0.05, 0.3])
    for _ in 0..min(1 + rng.below(pick(edit rng, [2, 12])), size - listings.size) {
      listings.push(Listing {
        id: ListingId(listings.size),
        seller: SellerId(listings.size),
        phone,
        price: Amount((price * (spread * rng.normal()).exp()).to_int() else panic("it's small")),
        currency: "ARS",
        posted,
      })
    }
  }

  Sample { listings, rates: [], base: "ARS", policy: Policy { min_sellers: 1 + rng.below(6) } }
}

// A common phone in every sample's first family.
pub fn base_phone() -> Phone {
  Phone { family: "Family 0", model: "Base", storage_gb: 128, condition: :good, region: "Salta" }
}

pub fn any_phone(edit rng: Rng, families: Int) -> Phone {
  Phone {
    // allow(slow-guard): a name is a few bytes.
    family: "Family {rng.below(families)}",
    model: pick(edit rng, ["Base", "base ", "BASE", "Pro"]),
    storage_gb: pick(edit rng, [u16(64), 128, 128, 128, 256]),
    condition: pick(edit rng, [Condition.for_parts, :worn, :good, :good, :good, :like_new]),
    region: pick(edit rng, ["Córdoba", "cordoba", "CORDOBA", "Salta"]),
  }
}

// Returns phones of the first family. Every other one is a model that nobody has listed.
pub fn listed_and_unlisted_phones(edit rng: Rng, count: Size) -> List<Phone> {
  List.filled_by(count, at => {
    phone = any_phone(edit rng, 1)
    if at % 2 == 0 { phone } else { Phone { ..phone, model: "Unlisted" } }
  })
}

// A step from a cent to far more than any honest price. Most are round, as prices are.
pub fn any_step(edit rng: Rng) -> PriceStep {
  digits = if rng.chance(0.7) { pick(edit rng, [1, 2, 5]) } else { 1 + rng.below(99) }
  Amount.units(digits * Int(10).pow(rng.below(9)))
}

// A guide to the first two families, in no order, and often with gaps. Its values may be far enough
// apart to take a price out of range. Nobody lists the model New.
pub fn any_guide(edit rng: Rng) -> List<GuideEntry> {
  (share_given, share_extreme) = (pick(edit rng, [0.3, 0.8, 1.0]), pick(edit rng, [0.0, 0.0, 0.5]))
  var entries = List<GuideEntry>()
  for entry in full_guide() {
    value = if rng.chance(share_extreme) {
      pick(edit rng, [1, 1_000_000])
    } else {
      50 + rng.below(100)
    }

    if rng.chance(share_given) { entries.push(revalued(entry, _ => value)) }
  }

  rng.shuffle(edit entries)
  entries
}

fn full_guide() -> List<GuideEntry> {
  families: List<Name?> = [none, "FAMILY 0", " Family 1"]
  models: List<Name> = ["Báse", "pro ", "New"]
  var entries = List<GuideEntry>()
  for family in families {
    for size in [u16(64), 128, 256] { entries.push(:storage(family, size, 1)) }
    for condition in Condition.all { entries.push(:condition(family, condition, 1)) }
    if family is some(name) {
      for model in models { entries.push(:model(name, model, 1)) }
    }
  }

  entries
}

pub fn revalued(entry: GuideEntry, change: fn(Int) -> Int) -> GuideEntry {
  match entry {
    :model(family, model, value) => :model(family, model, change(value))
    :storage(family, size, value) => :storage(family, size, change(value))
    :condition(family, condition, value) => :condition(family, condition, change(value))
  }
}

fn any_listing(edit rng: Rng, id: Int, sellers: Int, families: Int) -> Listing {
  age = rng.below(pick(edit rng, [3, 40, 100])) - Int(rng.chance(0.05))
  dollars = (300.0 * (0.2 * rng.normal()).exp()).to_int() else panic("it's a few hundred")
  currency = if rng.chance(0.03) { "UYU" } else { pick(edit rng, ["ARS", "ARS", "USD"]) }
  honest = Amount(if currency == "ARS" { dollars * pesos_per_dollar(age) } else { dollars })
  Listing {
    id: ListingId(id),
    seller: SellerId(rng.below(sellers)),
    phone: any_phone(edit rng, families),
    price: if rng.chance(0.15) { pick(edit rng, jokes) } else { honest },
    // allow(slow-guard): a currency is three bytes.
    currency,
    posted: days_ago(age),
    fingerprint: if rng.chance(0.3) { "imei-{id}" } else { "" },
  }
}

const jokes: List<Amount> = [
  -1, 0, 1, 5, 123, 333, 999, 1111, 12_345, 444_444, 999_999_999, 90_000_000_000_000_000,
]

fn make_repost(edit listing: Listing, original: Listing, edit rng: Rng) {
  match rng.below(4) {
    0 => listing.id = original.id
    1 => listing.fingerprint = original.fingerprint
    else => {
      listing.seller = original.seller
      listing.phone = Phone { ..original.phone, region: listing.phone.region }
    }
  }
}

fn pesos_per_dollar(age_days: Int) -> Int { 1500 - 2 * age_days }

fn days_ago(days: Int) -> Date {
  Date { year: 2027, month: 1, day: 8 }.plus_days(-days) else panic("that's a date")
}

pub fn pick<T: Copy>(edit rng: Rng, choices: [T]) -> T { choices[rng.below(choices.size)] }
