// Finds the listings that share an id or a fingerprint.
//
// Most share neither, and a table of them all wouldn't fit in a cache. So they're split into small
// buckets by a hash, and only those whose hash comes up twice in a bucket are compared. A poor hash
// would make that slower, and not wrong.

import parallel
import ./batch { Position, batch_size }
import ./cache { mixed }
import ./groups { Groups }
import ./intake { Intake }
import ./listing { Listing, ListingId }

// Two listings of one item.
pub data Link { first: Position, second: Position }

// Links each listing to the first with its id, and to the first with its fingerprint.
pub fn find(listings: [Listing], rows: Intake) -> List<List<Link>> {
  bucket_count = (listings.size / bucket_size).clamp(1, max_buckets)
  batches = parallel.map(listings.chunks(batch_size).list(), part => hash_batch(part, bucket_count))
  parallel.filled_by(bucket_count, bucket => {
    var links = List<Link>()
    var first_by_id = Map<ListingId, Position>()
    by_id = suspects(batches.size, at => batches[at].ids.get(bucket))
    first_by_id.reserve(by_id.size)
    rows.each_row(by_id, (at, row) => link(edit links, first_by_id.get_or_insert(row.id, at), at))

    var first_by_fingerprint = Map<Str, Position>()
    by_fingerprint = suspects(batches.size, at => batches[at].fingerprints.get(bucket))
    first_by_fingerprint.reserve(by_fingerprint.size)
    fingerprints = by_fingerprint.map(at => listings[at].fingerprint[..])
    for fingerprint in fingerprints { fingerprint.bytes.prefetch(0) }
    for turn, at in by_fingerprint {
      link(edit links, first_by_fingerprint.get_or_insert(fingerprints[turn], at), at)
    }

    links
  })
}

inline fn link(edit links: List<Link>, first: Position, second: Position) {
  if first != second { links.push(Link { first, second }) }
}

// In a bucket of this size, about 3% of the tags come up twice by chance.
const bucket_size = 2048

// Each batch has a count for every bucket, so more would cost more than they saved.
const max_buckets = 4096

// `tag` is the part of a hash that didn't choose the bucket, and `at` is a position in a batch.
data Entry { tag: u16, at: u16 }

data Hashes { ids: Groups<Entry>, fingerprints: Groups<Entry> }

fn hash_batch(listings: [Listing], bucket_count: Size) -> Hashes {
  var ids = List<u32>(), prints = List<(u32, u16)>()
  for at, listing in listings {
    if listings.get(at + 24) is some(later) { later.fingerprint.bytes.prefetch(0) }
    ids.push(u32(mixed(0, u64.wrap(Int(listing.id))) >> 32))
    if listing.fingerprint.size > 0 and not listing.fingerprint.is_blank() {
      prints.push((hash_of(listing.fingerprint), u16(at)))
    }
  }

  Hashes {
    ids: Groups.new(
      ids.size,
      bucket_count,
      at => (Int(ids[at] >> 16) * bucket_count) >> 16,
      at => Entry { tag: u16.wrap(ids[at]), at: u16(at) },
    ),
    fingerprints: Groups.new(
      prints.size,
      bucket_count,
      at => (Int(prints[at].0 >> 16) * bucket_count) >> 16,
      at => Entry { tag: u16.wrap(prints[at].0), at: prints[at].1 },
    ),
  }
}

inline fn hash_of(bytes: [u8]) -> u32 {
  var hash: u64 = 0
  for at in 0..bytes.size by 8 { hash = mixed(hash, bytes[at..].load_le64_padded()) }
  u32(hash >> 32)
}

// Returns the positions whose tag comes up more than once in a bucket, given each batch's part of
// it.
inline fn suspects(batch_count: Size, part: fn(Int) -> [Entry]) -> List<Position> {
  var seen = [u64(0); 1024], repeated = [u64(0); 1024], size = 0
  for number in 0..batch_count {
    size += part(number).size
    for entry in part(number) {
      (word, bit) = (entry.tag / 64, u64(1) << Int(entry.tag % 64))
      repeated[word] |= seen[word] & bit
      seen[word] |= bit
    }
  }

  var found = List.filled(size, u32(0)), count = 0
  for number in 0..batch_count {
    for entry in part(number) {
      found[count] = u32(number * batch_size) + u32(entry.at)
      count += Int((repeated[entry.tag / 64] >> Int(entry.tag % 64)) & 1)
    }
  }

  found.truncate(count)
  found
}
