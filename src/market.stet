// Prepares a day's listings once, so that each appraisal is a lookup, or a search within one
// family.

import parallel
import time { Date }
import ./appraisal { Appraisal, Counts }
import ./batch { Product }
import ./cache { Cache }
import ./family { Family }
import ./intake { Intake, lookahead }
import ./listing { Listing, ListingId, Phone }
import ./money { Currency, Rates }
import ./names { Names, Profile }
import ./policy { Policy }
import ./reposts { Reposts, grade_count, position_of, region_of }
import ./screening { Reason, Terms }
import ./shelf { Freshness, Item, Offer, Run, Shelf, Variant }

// A snapshot of the listings on one day, with their prices adjusted to one currency.
pub type Market {
  names: Names,
  families: Map<u32, Family>,
  policy: Policy,
  pub readonly set_aside: List<SetAside>,  // In the order they were given.
}
  claim every _, one in @families { one.min_sellers == @policy.min_sellers }

// A listing that no appraisal will use.
pub data SetAside { id: ListingId, reason: Reason }

// Without today's rate for the market's own currency, no price can be adjusted.
pub data NoRate { currency: Currency, date: Date }

NoRate is Shown {
  fn text(self) -> Text { "there's no recent rate for {@currency} on {@date}" }
}

pub fn Market.new(
  listings: [Listing],
  rates: Rates,
  currency: Currency,
  today: Date,
  policy: Policy = Policy {},
) -> Market fails NoRate {
  rate = rates.on(currency, today) else fail NoRate { currency, date: today }
  var names = Names.new(listings.size)
  terms = Terms { rates, today, target_rate: rate, max_age_days: policy.max_age_days }
  (rows, buckets) = Intake.read(listings, terms, edit names)
  merged = Reposts.find(listings, rows, buckets)

  // Each family's products, in the order that its shelf has them.
  var products = Map<u32, List<Size>>()
  for number in 0..rows.products.size {
    products.get_or_insert(rows.products.key_at(number).family, []).push(number)
  }

  (set_aside, made) = parallel.both_complete(
    () => list_set_aside(rows, merged, listings.size),
    () => parallel.filled_by(
      products.size,
      at => Family.new(shelve(rows, merged, products.value_at(at), policy), policy.min_sellers),
    ),
  )
  var families = Map<u32, Family>()
  for at, one in take made { families[products.key_at(at)] = one }
  Market { names, families, policy, set_aside }
}

// Suggests a price for a phone, and lists up to `max_strongest` of the comparables that it used.
pub fn Market.appraise(self, phone: Phone, max_strongest: Size = 5) -> Appraisal {
  claim if result is :suggested(suggestion) { suggestion.counts.used >= @policy.min_sellers }

  listed = @families.get(@names.find(phone.family)) else return :too_few_sellers(Counts {})
  wanted = Profile {
    model: @names.find(phone.model),
    region: @names.find(phone.region),
    storage_gb: phone.storage_gb,
    grade: phone.condition.grade,
  }

  listed.appraise(wanted, max_strongest).appraisal
}

fn list_set_aside(rows: Intake, merged: Reposts, size: Size) -> List<SetAside> {
  // Every listing is written, and then kept or overwritten, since a branch would often be
  // mispredicted.
  var set_aside =
    List.filled(size - merged.kept + 1, SetAside { id: ListingId(0), reason: :future_dated })
  var count = 0
  for at in u32(0)..u32(size) {
    row = rows.row(at)
    set_aside[count] = SetAside { id: row.id, reason: row.reason() }
    count += Int((not row.is_usable()) | merged.is_replaced(at))
  }

  set_aside.truncate(count)
  set_aside
}

// Puts the items of one family's products on a shelf.
fn shelve(rows: Intake, merged: Reposts, products: [Size], policy: Policy) -> Shelf {
  var variants = List<(Variant, Run)>(), size = 0
  var entries = List.filled(products.sum(number => merged.stocks[number].size()), u64(0))
  for number in products.sorted_by(number => rows.products.key_at(number).model) {
    invariant shelf.are_in_order(variants, size)

    Product { model, storage_gb, .. } = rows.products.key_at(number)
    for grade in 0..grade_count {
      invariant shelf.are_in_order(variants, size)

      start = size
      for entry in merged.stocks[number].get(grade) {
        entries[size] = entry
        size += Int(not merged.is_replaced(position_of(entry)))
      }

      if size > start {
        variants.push(
          (
            Variant { model, storage_gb, grade: u8(grade) },
            Run { start: u32(start), end: u32(size) },
          )
        )
      }
    }
  }

  var freshness = Cache<u32, Freshness>.new(min(size, 1000), (u32.max_value(), 1))
  Shelf.new(variants, size, at => {
    if entries.get(at + lookahead) is some(later) { rows.prefetch(position_of(later)) }
    row = rows.row(position_of(entries[at]))
    age = row.age_days()
    Item {
      offer: Offer { id: row.id, seller: row.seller, adjusted_price: row.adjusted_price },
      region: region_of(entries[at]),
      freshness: freshness.get_or_put(age, age, () => policy.freshness(age)),
      is_older: age > policy.fresh_days,
      is_doubtful: row.is_doubtful(),
    }
  })
}
