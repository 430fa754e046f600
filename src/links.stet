// Finds the listings that share an id, a fingerprint, or a seller and a product.

part proofs/links

import parallel
import ./batch { Position, batch_size }
import ./buckets { Buckets, Entry }
import ./cache { hash_of }
import ./intake { Intake, are_in_buckets }
import ./listing { Listing, SellerId }
import ./repeats
import ./rules

// Two listings of one item.
pub data Link { first: Position, second: Position }

// Whether two listings are the same one, or are each linked to the same one.
pub spec fn are_linked(links: [Link], a: Position, b: Position) -> Bool {
  any first: Position { leads(links, first, a) and leads(links, first, b) }
}

pub spec fn leads(links: [Link], first: Position, second: Position) -> Bool {
  first == second or links.has(Link { first, second })
}

// Links each of one product's listings to its seller's best, which is a link's `first`.
pub inline fn by_seller(
  positions: [Position],
  sellers: [SellerId],
  is_better: fn(Position, Position) -> Bool,
) -> List<Link> {
  proved require positions.size == sellers.size
  claim every j in 0..sellers.size {
    every i in 0..j {
      if sellers[i] == sellers[j] { are_linked(result, positions[i], positions[j]) }
    }
  }

  turns = repeats.suspects(sellers.size, turn => hash_of(Int(sellers[turn])))
  var best = Map<SellerId, Position>(), losers = List<(Position, u32)>()
  best.reserve(turns.size)
  for done, turn in turns {
    invariant every earlier in turns[..done] {
      best.position(sellers[earlier]) is some(seller)
        and (best.value_at(seller) == positions[earlier]
          or losers.has((positions[earlier], u32.wrap(seller))))
    }

    at = positions[turn]
    seller = best.position_or_insert(sellers[turn], at)
    held = best.value_at(seller)
    if held == at { continue }
    (loser, winner) = if is_better(at, held) { (held, at) } else { (at, held) }
    losers.push((loser, u32(seller)))
    best.value_at(seller) = winner
  }

  links = losers.map(((second, seller)) => Link { first: best.value_at(seller), second })
  prove every turn in turns {
    best.get(sellers[turn]) is some(first) and leads(links, first, positions[turn])
  }

  links
}

// Links each listing to the first with its id, and to the first with its fingerprint. `batches` has
// each batch's buckets.
pub fn find(listings: [Listing], intake: Intake, batches: [Buckets]) -> List<List<Link>> {
  proved require are_in_buckets(listings, batches) and has_ids_of(intake, listings)
  claim every b in 0..listings.size {
    every a in 0..b {
      if rules.share_a_key(listings[a], listings[b]) {
        any part in result { are_linked(part, u32(a), u32(b)) }
      }
    }
  }

  count = buckets.count_for(listings.size)
  parts = parallel.filled_by(count, bucket => find_in(bucket, listings, intake, batches))
  prove every b in 0..listings.size {
    every a in 0..b {
      if rules.share_a_key(listings[a], listings[b]) {
        any part in parts { are_linked(part, u32(a), u32(b)) }
      }
    }
  } by {
    bucket = shared_bucket(listings[a], listings[b], count)
    prove 0 <= bucket < count and are_linked(parts[bucket], u32(a), u32(b))
  }

  parts
}

pub spec fn has_ids_of(intake: Intake, listings: [Listing]) -> Bool {
  intake.all.size == listings.size < 1 << 32
    and every at, listing in listings { intake.all[at].id == listing.id }
}

fn find_in(bucket: Size, listings: [Listing], intake: Intake, batches: [Buckets]) -> List<Link> {
  spec count = buckets.count_for(listings.size)
  proved require are_in_buckets(listings, batches) and has_ids_of(intake, listings)
  claim every b in 0..listings.size {
    every a in 0..b {
      if rules.share_a_key(listings[a], listings[b])
          and shared_bucket(listings[a], listings[b], count) == bucket {
        are_linked(result, u32(a), u32(b))
      }
    }
  }

  by_id = suspects(batches.size, at => batches[at].ids.get(bucket))
  by_fingerprint = suspects(batches.size, at => batches[at].fingerprints.get(bucket))
  prove every b in 0..listings.size {
    every a in 0..b {
      if listings[a].id == listings[b].id
          and shared_bucket(listings[a], listings[b], count) == bucket {
        by_id.has(u32(a)) and by_id.has(u32(b))
      }
    }
  }

  prove every b in 0..listings.size {
    every a in 0..b {
      if listings[a].id != listings[b].id
          and rules.share_a_key(listings[a], listings[b])
          and shared_bucket(listings[a], listings[b], count) == bucket {
        by_fingerprint.has(u32(a)) and by_fingerprint.has(u32(b))
      }
    }
  }

  fingerprints = by_fingerprint.map(at => listings[at].fingerprint[..])
  for fingerprint in fingerprints { fingerprint.bytes.prefetch(0) }

  var links = List<Link>()
  links.reserve((by_id.size + by_fingerprint.size) / 2)
  ids = by_id.map(at => intake.row(at).id)
  link_equal(edit links, by_id, ids)
  link_equal(edit links, by_fingerprint, fingerprints)
  links
}

inline fn link_equal<K: Key + Copy>(edit links: List<Link>, positions: [Position], keys: [K]) {
  proved require keys.size == positions.size
  claim every link in old links { links.has(link) }
  claim every i in 0..keys.size {
    every j in 0..keys.size {
      if keys[i] == keys[j] { are_linked(links, positions[i], positions[j]) }
    }
  }

  var firsts = Map<K, Position>()
  firsts.reserve(keys.size)
  for turn, second in positions {
    invariant every done in 0..turn {
      firsts.get(keys[done]) is some(held) and leads(links, held, positions[done])
    }

    first = firsts.get_or_insert(keys[turn], second)
    if first != second { links.push(Link { first, second }) }
  }
}

// Returns the positions in a bucket that may share a key, given each batch's part of it.
inline fn suspects(batch_count: Size, part: fn(Int) -> [Entry]) -> List<Position> {
  claim every m in 0..batch_count {
    every n in 0..batch_count {
      every a in part(m) {
        every b in part(n) {
          if a.tag == b.tag and (m != n or a.at != b.at) {
            result.has(u32.wrap(m * batch_size + a.at))
          }
        }
      }
    }
  }

  var size = 0
  for number in 0..batch_count { size += part(number).size }

  var tags = List.filled(size, u16(0)), positions = List.filled(size, Position(0)), start = 0
  for number in 0..batch_count {
    invariant tags.size == size and positions.size == size and 0 <= start <= size
    invariant every done in 0..number {
      every entry in part(done) { is_copied(entry, done, tags[..start], positions[..start]) }
    }

    entries = part(number)
    first = u32(number * batch_size)
    edit some_tags = tags[start..start + entries.size]
    edit some_positions = positions[start..start + entries.size]
    for at, entry in entries {
      (some_tags[at], some_positions[at]) = (entry.tag, first | u32(entry.at))
    }

    start += entries.size
  }

  repeats.suspects(size, at => tags[at]).map(at => positions[at])
}
