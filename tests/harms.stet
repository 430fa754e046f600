// Looks for the harm that a suggestion must never do, using only the listings and the answers.

import fairprice { Comparable, Listing, Market, Phone }
import time
import ./sample { Sample }

// Returns the first harm that's found in the suggestions for some phones.
pub fn first_harm(given: Sample, market: Market, phones: [Phone]) -> Text? {
  by_id = given.listings.group_by(listing => Int(listing.id))
  for phone in phones {
    if harm(given, by_id, market, phone) is some(found) { return "{found}, for {phone}" }
    if harm_against_country(given, market, phone) is some(found) { return "{found}, for {phone}" }
  }

  none
}

fn harm(given: Sample, by_id: Map<Int, List<Listing>>, market: Market, phone: Phone) -> Text? {
  // The usual call may get a stored answer. Asking for every comparable always takes a search.
  :suggested(found) = market.appraise(phone) else return none
  :suggested(full) =
    market.appraise(phone, given.listings.size) else return "a search finds too few sellers"
  used = full.strongest
  if found.counts.used != used.size or found.strongest != used.first_items(5) {
    return "the count or the comparables aren't of the prices that were used"
  }

  if Set.of(used.map(one => one.seller)).size != used.size { return "a seller counts twice" }
  if used.size < given.policy.min_sellers { return "too few sellers support a range" }
  if not found.range.low <= found.range.price <= found.range.high {
    return "a range is out of order"
  }

  if used.all(one => one.adjusted_price > found.range.low) { return "a range starts too low" }
  if used.all(one => one.adjusted_price < found.range.high) { return "a range ends too high" }

  var ids = Set<Int>(), fingerprints = Map<Text, Int>()
  for one in used {
    id = Int(one.id)
    copies = by_id.get(id) else return "no listing has the id {id}"
    if not copies.any(listing => can_be_used(given, listing, one)) {
      return "listing {id} is stale, or has no rate"
    }

    if not ids.add(id) { return "listing {id} counts twice" }
    for listing in copies {
      if listing.fingerprint != "" and fingerprints.get_or_insert(listing.fingerprint, id) != id {
        return "the phone in listing {id} counts twice"
      }
    }
  }

  none
}

// A region with no listings gets the country's answer, which lists every price that it believes.
fn harm_against_country(given: Sample, market: Market, phone: Phone) -> Text? {
  :suggested(country) =
    market.appraise(Phone { ..phone, region: "Nowhere" }, given.listings.size) else return none
  if country.scope is not :other_regions { return none }

  believed = Set.of(country.strongest.map(one => one.id))
  for max_strongest in [5, given.listings.size] {
    :suggested(found) =
      market.appraise(phone, max_strongest) else return "the country has a range, and a region none"
    if Int(found.scope) > Int(country.scope) { return "a search went further than it had to" }
    if believed.size / 3 >= given.policy.min_sellers
        and found.strongest.any(one => not believed.has(one.id)) {
      return "a price is used that the country doesn't believe"
    }
  }

  none
}

fn can_be_used(given: Sample, listing: Listing, used: Comparable) -> Bool {
  has_rate = listing.currency == given.base
    or given.rates.any(
      rate => rate.currency == listing.currency
        and 0 <= time.days_between(rate.date, listing.posted) <= given.rate_life_days
    )

  listing.seller == used.seller
    and 0 <= time.days_between(listing.posted, given.today) <= given.policy.max_age_days
    and has_rate
}
