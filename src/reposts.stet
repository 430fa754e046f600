// Works out which listings advertise the same item, and which one stands for it.

import graph { UnionFind }
import ./listing { Listing, ListingId, SellerId }
import ./names { Profile }
import ./screening { Verdict }

// Sets aside all but the newest usable listing of each item.
pub fn set_aside(listings: [Listing], profiles: [(u32, Profile)], edit verdicts: [Verdict]) {
  require profiles.size == listings.size, verdicts.size == listings.size

  var newest: List<u32?> = List.filled(listings.size, none)
  for at, item in item_numbers(listings, profiles) {
    if verdicts[at] is :set_aside(_) { continue }

    if newest[item] is some(rival) {
      if is_older(listings[at], listings[rival]) {
        verdicts[at] = :set_aside(:repost)
        continue
      }

      verdicts[rival] = :set_aside(:repost)
    }

    newest[item] = u32(at)
  }
}

fn is_older(a: Listing, b: Listing) -> Bool { (a.posted, a.id) < (b.posted, b.id) }

// The condition and the region are left out, since sellers change them to reach more buyers.
data Stock { seller: SellerId, family: u32, model: u32, storage_gb: u16 }

// Gives the same number to listings that are linked, directly or through others. Even a listing
// that can't be used may show that two others are for one item.
fn item_numbers(listings: [Listing], profiles: [(u32, Profile)]) -> List<Size> {
  var items = UnionFind.new()
  var by_id = Map<ListingId, Size>(), by_stock = Map<Stock, Size>()
  var by_fingerprint = Map<Str, Size>()
  for at, listing in listings {
    (family, Profile { model, storage_gb, .. }) = profiles[at]
    stock = Stock { seller: listing.seller, family, model, storage_gb }
    _ = items.union(at, by_stock.get_or_insert(stock, at))
    _ = items.union(at, by_id.get_or_insert(listing.id, at))
    if not listing.fingerprint.is_blank() {
      _ = items.union(at, by_fingerprint.get_or_insert(listing.fingerprint, at))
    }
  }

  items.labels(listings.size)
}
