// Reads listings in batches, each on one core, into rows that later steps can reach in one read.

import ./buckets { Buckets }
import ./cache { hash_of }
import ./groups { Groups, are_different }
import ./listing { Listing, ListingId, SellerId }
import ./money { Amount }
import ./names { Names }
import ./screening { Reason, Screener, Terms, Verdict }

// A position within a batch fits in a u16, and so does the number of anything that it has.
pub const batch_size = 1 << 16

// A listing's place in the input.
pub type Position = u32

// What's needed of a listing, in 32 bytes. `region` is its batch's number for it, less one.
pub type Row {
  pub readonly id: ListingId,
  pub readonly seller: SellerId,
  pub readonly converted_price: Amount,
  // If it's usable, this is twice its age, and one more if it's doubtful. Otherwise it's
  // `unusable` plus its Reason.
  standing: u32,
  pub readonly region: u16,
  pub readonly grade: u8,
}

// No two dates are half this many days apart.
const unusable: u32 = 1 << 30

inline fn Row.new(listing: Listing, region: u16, verdict: Verdict) -> Row {
  (converted_price, standing) = match verdict {
    :usable(usable) => (usable.converted_price, 2 * u32(usable.age_days) + u32(usable.is_doubtful))
    :set_aside(reason) => (Amount(0), unusable + u32(Int(reason)))
  }

  grade = listing.phone.condition.grade
  Row { id: listing.id, seller: listing.seller, converted_price, standing, region, grade }
}

// Whether a row is for a listing, and is only usable if the terms admit that.
pub spec fn Row.is_for(self, listing: Listing, terms: Terms) -> Bool {
  @id == listing.id
    and @seller == listing.seller
    and (not @is_usable() or terms.admits(listing, @converted_price))
}

pub spec fn are_for(rows: [Row], listings: [Listing], terms: Terms) -> Bool {
  rows.size == listings.size and every at in 0..rows.size { rows[at].is_for(listings[at], terms) }
}

pub inline fn Row.is_usable(self) -> Bool { @standing < unusable }

// An unusable row counts as older than any usable one.
pub inline fn Row.age_days(self) -> u32 { @standing / 2 }

// An unusable row is neither of these.
pub inline fn Row.is_doubtful(self) -> Bool { @is_usable() & (@standing % 2 == 1) }
pub inline fn Row.is_ordinary(self) -> Bool { @is_usable() & (@standing % 2 == 0) }

// Why the row is set aside, if it is. Nothing but being a repost can be wrong with a usable one.
pub inline fn Row.reason(self) -> Reason {
  Reason.all[if @is_usable() { Int(Reason.repost) } else { Int(@standing) - unusable }]
}

// One seller's listings of a product are all for the same item. The condition and the region are
// left out, since sellers change them to reach more buyers.
pub data Product { family: u32, model: u32, storage_gb: u16 }

// A batch's numbers for names are at most 2^17.
inline fn Product.packed(self) -> u64 {
  (u64(@family) << 40) | (u64(@model) << 16) | u64(@storage_gb)
}

fn Product.unpacked(packed: u64) -> Product {
  Product {
    family: u32(packed >> 40),
    model: u32((packed >> 16) % (1 << 24)),
    storage_gb: u16.wrap(packed),
  }
}

// Names are numbered within the batch. `by_product` has the positions for each of `products`, and
// `doubtful` has those of the usable listings whose prices are doubtful.
pub data Batch {
  rows: List<Row>,
  phone_names: Names,
  regions: Names,
  products: List<Product>,
  by_product: Groups<u16>,
  doubtful: List<u16>,
  buckets: Buckets,
}

// Whether the listing at a place in a batch can be found by its id, and by any fingerprint.
pub spec fn is_in_buckets(listing: Listing, at: Int, filled: Buckets, count: Int) -> Bool {
  buckets.has_key(filled.ids, count, u32.wrap(hash_of(Int(listing.id))), at)
    and (listing.fingerprint.is_blank()
      or buckets.has_key(
        filled.fingerprints,
        count,
        buckets.hash_of_bytes(listing.fingerprint),
        at,
      ))
}

// A listing's texts may be anywhere in memory, so they're asked for this many listings early.
const lookahead = 24

pub fn Batch.read(listings: [Listing], terms: Terms, bucket_count: Size) -> Batch {
  require listings.size <= batch_size
  claim are_for(result.rows, listings, terms) and are_different(result.by_product.items)
  claim every at, listing in listings { is_in_buckets(listing, at, result.buckets, bucket_count) }

  var screener = Screener.new(terms, listings.size)
  var phone_names = Names.new(listings.size), regions = Names.new(listings.size / 32)
  var packed_products = List.filled(listings.size, u64(0))
  var fingerprints = List<(u32, u16)>(), doubtful = List<u16>()
  rows = List.filled_by(listings.size, at => {
    invariant every done in 0..at {
      listings[done].fingerprint.is_blank()
        or fingerprints.has((buckets.hash_of_bytes(listings[done].fingerprint), u16(done)))
    }

    listings.prefetch(at + 2 * lookahead)
    if listings.get(at + lookahead) is some(later) {
      later.phone.family.bytes.prefetch(0)
      later.phone.model.bytes.prefetch(0)
      later.phone.region.bytes.prefetch(0)
      later.currency.bytes.prefetch(0)
      later.fingerprint.bytes.prefetch(0)
    }

    listing = listings[at]
    if has_fingerprint(listing) {
      fingerprints.push((buckets.hash_of_bytes(listing.fingerprint), u16(at)))
    }

    packed_products[at] = Product {
      family: phone_names.number(listing.phone.family),
      model: phone_names.number(listing.phone.model),
      storage_gb: listing.phone.storage_gb,
    }.packed()

    row = Row.new(listing, u16(regions.number(listing.phone.region) - 1), screener.screen(listing))
    if row.is_doubtful() { doubtful.push(u16(at)) }
    row
  })

  phone_names.forget_recent()
  regions.forget_recent()

  // In the loop above, the listings would keep pushing this table out of the cache.
  var products = Map<u64, u16>()
  product_numbers =
    packed_products.map(packed => products.get_or_insert(packed, u16(products.size)))
  by_product = Groups.new(listings.size, products.size, at => product_numbers[at], at => u16(at))
  ids = rows.map(row => u32.wrap(hash_of(Int(row.id))))
  filled = Buckets {
    ids: buckets.fill(ids.size, bucket_count, at => (ids[at], u16(at))),
    fingerprints: buckets.fill(fingerprints.size, bucket_count, at => fingerprints[at]),
  }

  Batch {
    rows,
    phone_names,
    regions,
    products: products.map((packed, _) => Product.unpacked(packed)),
    by_product,
    doubtful,
    buckets: filled,
  }
}

// One printable byte is enough to show that it isn't blank.
inline fn has_fingerprint(listing: Listing) -> Bool {
  listing.fingerprint.get(0) is some(byte)
    and (byte is '!'..='~' or not listing.fingerprint.is_blank())
}
