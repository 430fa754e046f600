// Reads listings in batches, each on one core, into rows that later steps can reach in one read.

import ./cache { Cache, mixed }
import ./groups { Groups }
import ./listing { Listing, ListingId, SellerId }
import ./money { Amount }
import ./names { Names }
import ./screening { Reason, Screener, Terms, Verdict }

// A position within a batch fits in a u16, and so does the number of anything that it has.
pub const batch_size = 1 << 16

// A listing's place in the input.
pub type Position = u32

// What's needed of a listing, in 32 bytes. `region` is its batch's number for it, less one.
pub type Row {
  pub readonly id: ListingId,
  pub readonly seller: SellerId,
  pub readonly adjusted_price: Amount,
  // If it's usable, this is twice its age, and one more if it's doubtful. Otherwise it's
  // `unusable` plus its Reason.
  standing: u32,
  pub readonly region: u16,
  pub readonly grade: u8,
}

// No two dates are half this many days apart.
const unusable: u32 = 1 << 30

inline fn Row.new(listing: Listing, region: u16, verdict: Verdict) -> Row {
  (adjusted_price, standing) = match verdict {
    :usable(usable) => (usable.adjusted_price, 2 * u32(usable.age_days) + u32(usable.is_doubtful))
    :set_aside(reason) => (Amount(0), unusable + u32(Int(reason)))
  }

  grade = listing.phone.condition.grade
  Row { id: listing.id, seller: listing.seller, adjusted_price, standing, region, grade }
}

pub inline fn Row.is_usable(self) -> Bool { @standing < unusable }

// An unusable row counts as older than any usable one.
pub inline fn Row.age_days(self) -> u32 { @standing / 2 }

pub inline fn Row.is_doubtful(self) -> Bool { @standing % 2 == 1 }

// Why the row is set aside, if it is. Nothing but being a repost can be wrong with a usable one.
pub inline fn Row.reason(self) -> Reason {
  Reason.all[if @is_usable() { Int(Reason.repost) } else { Int(@standing) - unusable }]
}

// One seller's listings of a product are all for the same item. The condition and the region are
// left out, since sellers change them to reach more buyers.
pub data Product { family: u32, model: u32, storage_gb: u16 }

// Names are numbered within the batch. `by_product` has the positions for each of `products`.
pub data Batch {
  rows: List<Row>,
  phone_names: Names,
  regions: Names,
  products: List<Product>,
  by_product: Groups<u16>,
}

// A listing's texts may be anywhere in memory, so they're asked for this many listings early.
const lookahead = 24

pub fn Batch.read(listings: [Listing], terms: Terms) -> Batch {
  require listings.size <= batch_size

  var screener = Screener.new(terms, listings.size)
  var phone_names = Names.new(listings.size), regions = Names.new(listings.size / 32)
  var products = Map<Product, u16>()
  var recent_products = Cache<u64, u16>.new(min(listings.size, 16_000), (0, 0))
  var product_numbers = List.filled(listings.size, u16(0))
  rows = List.filled_by(listings.size, at => {
    listings.prefetch(at + 2 * lookahead)
    if listings.get(at + lookahead) is some(later) {
      later.phone.family.bytes.prefetch(0)
      later.phone.model.bytes.prefetch(0)
      later.phone.region.bytes.prefetch(0)
      later.currency.bytes.prefetch(0)
    }

    listing = listings[at]
    product = Product {
      family: phone_names.number(listing.phone.family),
      model: phone_names.number(listing.phone.model),
      storage_gb: listing.phone.storage_gb,
    }

    // A batch's numbers for names are from 1 to 2^17.
    packed = (u64(product.family) << 40) | (u64(product.model) << 16) | u64(product.storage_gb)
    product_numbers[at] = recent_products.get_or_put(
      packed,
      mixed(packed, 0),
      () => products.get_or_insert(product, u16(products.size)),
    )
    Row.new(listing, u16(regions.number(listing.phone.region) - 1), screener.screen(listing))
  })

  by_product = Groups.new(listings.size, products.size, at => product_numbers[at], at => u16(at))
  Batch { rows, phone_names, regions, products: products.keys(), by_product }
}
