// Finds the listings that share an id or a fingerprint.

import parallel
import ./batch { Position, batch_size }
import ./buckets { Buckets, Entry }
import ./intake { Intake }
import ./listing { Listing, ListingId }
import ./repeats

// Two listings of one item.
pub data Link { first: Position, second: Position }

// Links each listing to the first with its id, and to the first with its fingerprint. `batches` has
// each batch's buckets.
pub fn find(listings: [Listing], rows: Intake, batches: [Buckets]) -> List<List<Link>> {
  parallel.filled_by(buckets.count_for(listings.size), bucket => {
    by_id = suspects(batches.size, at => batches[at].ids.get(bucket))
    by_fingerprint = suspects(batches.size, at => batches[at].fingerprints.get(bucket))
    fingerprints = by_fingerprint.map(at => listings[at].fingerprint[..])
    for fingerprint in fingerprints { fingerprint.bytes.prefetch(0) }

    var links = List<Link>()
    links.reserve((by_id.size + by_fingerprint.size) / 2)
    ids = by_id.map(at => rows.row(at).id)
    link_equal(edit links, by_id, ids)
    link_equal(edit links, by_fingerprint, fingerprints)
    links
  })
}

inline fn link_equal<K: Key + Copy>(edit links: List<Link>, positions: [Position], keys: [K]) {
  var firsts = Map<K, Position>()
  firsts.reserve(keys.size)
  for turn, second in positions {
    first = firsts.get_or_insert(keys[turn], second)
    if first != second { links.push(Link { first, second }) }
  }
}

// Returns the positions in a bucket that may share a key, given each batch's part of it.
inline fn suspects(batch_count: Size, part: fn(Int) -> [Entry]) -> List<Position> {
  var size = 0
  for number in 0..batch_count { size += part(number).size }

  var tags = List.filled(size, u16(0)), positions = List.filled(size, Position(0)), start = 0
  for number in 0..batch_count {
    entries = part(number)
    first = u32(number * batch_size)
    edit some_tags = tags[start..start + entries.size]
    edit some_positions = positions[start..start + entries.size]
    for at, entry in entries {
      (some_tags[at], some_positions[at]) = (entry.tag, first | u32(entry.at))
    }

    start += entries.size
  }

  repeats.suspects(size, at => tags[at]).map(at => positions[at])
}
