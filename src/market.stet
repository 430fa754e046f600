// Prepares a day's listings once, so that each appraisal only has to scan one family.

import time { Date }
import ./appraisal { Appraisal, Counts }
import ./family { Family }
import ./listing { Listing, ListingId, Phone }
import ./money { Currency, Rates }
import ./names { Names, Profile }
import ./policy { Policy }
import ./reposts
import ./screening { Reason, Target, Usable }
import ./shelf { Item, Offer, Shelf, Variant }

// A snapshot of the listings on one day, with their prices adjusted to one currency.
pub type Market {
  names: Names,
  families: Map<u32, Family>,
  policy: Policy,
  pub readonly set_aside: List<SetAside>,  // In the order they were given.
}

// A listing that no appraisal will use.
pub data SetAside { id: ListingId, reason: Reason }

// Without today's rate for the market's own currency, no price can be adjusted.
pub data NoRate { currency: Currency, date: Date }

NoRate is Shown {
  fn text(self) -> Text { "there's no recent rate for {@currency} on {@date}" }
}

pub fn Market.new(
  listings: [Listing],
  rates: Rates,
  currency: Currency,
  today: Date,
  policy: Policy = Policy {},
) -> Market fails NoRate {
  rate = rates.on(currency, today) else fail NoRate { currency, date: today }
  target = Target { today, rate }

  var names = Names.new()
  profiles = listings.map(listing => names.add(listing.phone))
  var verdicts = listings.map(listing => screening.screen(listing, rates, target, policy))
  reposts.set_aside(listings, profiles, edit verdicts)

  var stocked = Map<u32, List<(Variant, Item)>>(), set_aside = List<SetAside>()
  for at, listing in listings {
    (number, profile) = profiles[at]
    match verdicts[at] {
      :usable(usable) =>
        stocked.get_or_insert(number, []).push(item(listing, profile, usable, policy))
      :set_aside(reason) => set_aside.push(SetAside { id: listing.id, reason })
    }
  }

  var families = Map<u32, Family>()
  for number, items in take stocked {
    families[number] = Family.new(shelve(items), policy.min_sellers)
  }

  Market { names, families, policy, set_aside }
}

// Suggests a price for a phone, and lists up to `max_strongest` of the comparables that it used.
pub fn Market.appraise(self, phone: Phone, max_strongest: Size = 5) -> Appraisal {
  tested claim if result is :suggested(suggestion) { suggestion.counts.used >= @policy.min_sellers }

  (number, wanted) = @names.find(phone)
  listed = @families.get(number) else return :too_few_sellers(Counts {})
  listed.appraise(wanted, @policy.min_sellers, max_strongest)
}

fn item(listing: Listing, profile: Profile, usable: Usable, policy: Policy) -> (Variant, Item) {
  Profile { model, storage_gb, grade, region, .. } = profile
  item = Item {
    offer: Offer { id: listing.id, seller: listing.seller, adjusted_price: usable.adjusted_price },
    region,
    freshness: policy.freshness(usable.age_days),
    is_older: usable.age_days > policy.fresh_days,
    is_doubtful: usable.is_doubtful,
  }

  (Variant { model, storage_gb, grade }, item)
}

fn shelve(take items: List<(Variant, Item)>) -> Shelf {
  items.sort_by(
    ((variant, item)) => (variant.model, variant.storage_gb, variant.grade, item.region)
  )
  sizes = items.chunks_by(((variant, _)) => variant).map(run => (run[0].0, Size(run.size)))
  Shelf.new(sizes, row => items[row].1)
}
