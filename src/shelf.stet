// Holds one family's items in columns, and searches them with vectors.

import masks
import ./estimate { Weight }
import ./levels { Level }
import ./listing { ListingId, SellerId }
import ./money { Amount }
import ./names { Profile }
import ./scope { Differences, Scope, bound, flag, incomparable, similarity }

pub data Offer {
  id: ListingId,
  seller: SellerId,
  adjusted_price: Amount,
  level: Level,
  is_doubtful: Bool,
  weight: Weight,  // On a shelf, this depends only on its age.
}

pub data Item { profile: Profile, is_older: Bool, offer: Offer }

// The rows are in order of seller, so a search can tell sellers apart without a hash table.
pub type Shelf {
  offers: List<Offer>,
  models: List<u32>,
  regions: List<u32>,
  storage_gb: List<u16>,
  grades: List<u8>,
  age_flags: List<Differences>,
}
  where models.size == offers.size
    and regions.size == offers.size
    and storage_gb.size == offers.size
    and grades.size == offers.size
    and age_flags.size == offers.size

pub fn Shelf.new(take items: List<Item>) -> Shelf {
  items.sort_by_int(item => Int(item.offer.seller))
  Shelf {
    offers: items.map(item => item.offer),
    models: items.map(item => item.profile.model),
    regions: items.map(item => item.profile.region),
    storage_gb: items.map(item => item.profile.storage_gb),
    grades: items.map(item => item.profile.grade),
    age_flags: items.map(item => flag(:older, item.is_older)),
  }
}

// Returns how each row differs from `wanted`, which serves every scope.
pub simd fn Shelf.compare(self, wanted: Profile) -> List<Differences> {
  var differences = List.filled(@offers.size, incomparable)
  for row in 0..@offers.size {
    grade_gap = max(@grades[row], wanted.grade) - min(@grades[row], wanted.grade)
    less_storage = min(@storage_gb[row], wanted.storage_gb)
    storage_gap = max(@storage_gb[row], wanted.storage_gb) - less_storage
    too_far = if (grade_gap > 1) | (storage_gap > less_storage) { incomparable } else { 0 }
    differences[row] = too_far
      | @age_flags[row]
      | flag(:other_regions, @regions[row] != wanted.region)
      | flag(:near_condition, grade_gap != 0)
      | flag(:near_storage, storage_gap != 0)
      | flag(:related_models, @models[row] != wanted.model)
  }

  differences
}

// A seller's vote is their strongest offer, with its weight lowered by how it differs.
pub data Matches { item_count: Size, votes: List<Offer> }

// Finds the items in a scope, and gives each seller one vote, so that nobody can flood the result.
pub simd fn Shelf.matches(self, differences: [Differences], reach: Scope) -> Matches {
  require differences.size == @offers.size
  tested claim every at in 1..result.votes.size {
    result.votes[at - 1].seller < result.votes[at].seller
  }

  limit = bound(reach)
  var votes = List<Offer>(), item_count = 0
  for start in 0..differences.size by lanes {
    var mask = mask_below(differences[start..], limit)
    item_count += mask.count_ones()
    while mask != 0 {
      row = start + masks.first_set_bit(mask)
      weight = Int(@offers[row].weight) * similarity[differences[row]] / 100
      cast(edit votes, Offer { ..@offers[row], weight: i16(weight) })
      mask = masks.clear_first_set_bit(mask)
    }
  }

  Matches { item_count, votes }
}

const lanes = 64

// Returns a bit for each of the first `lanes` rows, which is set if the row is below `limit`.
inline fn mask_below(rows: [Differences], limit: Differences) -> u64 {
  if rows.size >= lanes { return masks.bitmask_x64(lane => rows[lane] < limit) }

  var mask: u64 = 0
  for lane, row in rows { mask |= u64(row < limit) << lane }
  mask
}

inline fn cast(edit votes: List<Offer>, vote: Offer) {
  if edit votes.last() is some(last) and last.seller == vote.seller {
    if is_stronger(vote, last) { last = vote }
    return
  }

  votes.push(vote)
}

// Ties go to the higher id, so that the order of the listings doesn't matter.
pub inline fn is_stronger(a: Offer, b: Offer) -> Bool { (a.weight, a.id) > (b.weight, b.id) }
