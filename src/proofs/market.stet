// Why what's proved of a shelf's rows holds of the listings that they came from.

part of market

spec fn is_for_a_listing(offer: Offer, listings: [Listing], terms: Terms) -> Bool {
  listings.get(offer.source) is some(listing)
    and listing.id == offer.id
    and listing.seller == offer.seller
    and terms.admits(listing, offer.converted_price)
}

spec fn are_traceable(rows: [u32], shelf: Shelf, listings: [Listing]) -> Bool {
  every row in rows {
    row < shelf.offers.size and shelf.offers[row].source < listings.size
  }
}

// The listings and prices of some of a shelf's rows.
spec fn prices_of(rows: [u32], shelf: Shelf, mine: Variant, listings: [Listing]) -> [Used] {
  require are_traceable(rows, shelf, listings)

  rows.map(row => Used {
    at: shelf.offers[row].source,
    listing: listings[shelf.offers[row].source],
    variant: shelf.variant_of(row) else mine,
    converted_price: shelf.offers[row].converted_price,
    adjusted_price: shelf.price(row, mine),
  })
}

proof fn rules_are_kept(
  found: Finding,
  shelf: Shelf,
  mine: Variant,
  listings: [Listing],
  terms: Terms,
  min_sellers: Int,
) {
  require found.is_sound(shelf, mine, min_sellers), are_traceable(found.used, shelf, listings)
  require every offer in shelf.offers { is_for_a_listing(offer, listings, terms) }

  spec used = prices_of(found.used, shelf, mine, listings)
  claim rules.are_admitted(used, listings, terms)
  claim rules.is_within(found.appraisal, used)
  claim rules.are_different_sellers(used)
  claim rules.has_enough(found.appraisal, used, min_sellers)
  claim rules.is_counted(found.appraisal, used) and rules.lists_only(found.appraisal, used)

  prove every i in 0..used.size { shelf.seller(found.used[i]) == used[i].listing.seller }
}

proof fn corrections_are_exact(
  found: Finding,
  shelf: Shelf,
  mine: Variant,
  listings: [Listing],
  given: Guide,
  min_sellers: Int,
) {
  require found.is_sound(shelf, mine, min_sellers), are_traceable(found.used, shelf, listings)
  require shelf.guide.is_from(given)

  spec used = prices_of(found.used, shelf, mine, listings)
  claim rules.are_corrected(used, shelf.guide, mine)
  claim if given.has_equal_values() or rules.is_from_my_own_phone(found.appraisal) {
    rules.are_only_converted(used)
  }

  prove if given.has_equal_values() { shelf.guide.has_equal_values() }
}

// Different sellers have different listings, and only one listing stands for an item.
proof fn items_differ(used: [Used], listings: [Listing], terms: Terms, items: [u32]) {
  require rules.are_admitted(used, listings, terms), rules.are_different_sellers(used)
  require rules.are_items(items, listings)
  require every one in used { items.get(one.at) is some(item) and item == one.at }
  claim rules.are_different_items(used, items)
}
