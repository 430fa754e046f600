// Holds one family's items in columns, and searches them with vectors.

import masks
import ./estimate { Weight }
import ./levels { Level }
import ./listing { ListingId, SellerId }
import ./money { Amount }
import ./names { Profile }
import ./scope { Differences, Scope, bound, flag, incomparable, similarity }

pub data Offer {
  id: ListingId,
  seller: SellerId,
  adjusted_price: Amount,
  level: Level,
  is_doubtful: Bool,
  freshness: u8,  // In percent.
}

pub data Item { profile: Profile, is_older: Bool, offer: Offer }

// The rows are in order of seller, so a search can tell sellers apart without a hash table.
pub type Shelf {
  pub readonly offers: List<Offer>,
  models: List<u32>,
  regions: List<u32>,
  storage_gb: List<u16>,
  grades: List<u8>,
  age_flags: List<Differences>,
}
  where models.size == offers.size
    and regions.size == offers.size
    and storage_gb.size == offers.size
    and grades.size == offers.size
    and age_flags.size == offers.size

pub fn Shelf.new(take items: List<Item>) -> Shelf {
  items.sort_by_int(item => Int(item.offer.seller))
  Shelf {
    offers: items.map(item => item.offer),
    models: items.map(item => item.profile.model),
    regions: items.map(item => item.profile.region),
    storage_gb: items.map(item => item.profile.storage_gb),
    grades: items.map(item => item.profile.grade),
    age_flags: items.map(item => flag(:older, item.is_older)),
  }
}

const lanes = 64

// Returns how each row differs from `wanted`, which serves every scope. It's padded to whole
// vectors.
pub simd fn Shelf.compare(self, wanted: Profile) -> List<Differences> {
  var padded = List.filled(@offers.size.round_up(lanes), incomparable)
  edit differences = padded[..@offers.size]
  for row in 0..@offers.size {
    grade_gap = max(@grades[row], wanted.grade) - min(@grades[row], wanted.grade)
    less_storage = min(@storage_gb[row], wanted.storage_gb)
    storage_gap = max(@storage_gb[row], wanted.storage_gb) - less_storage
    too_far = if (grade_gap > 1) | (storage_gap > less_storage) { incomparable } else { 0 }
    differences[row] = too_far
      | @age_flags[row]
      | flag(:other_regions, @regions[row] != wanted.region)
      | flag(:near_condition, grade_gap != 0)
      | flag(:near_storage, storage_gap != 0)
      | flag(:related_models, @models[row] != wanted.model)
  }

  padded
}

// The listing that speaks for a seller.
pub data Vote { row: u32, weight: Weight }

pub data Matches { item_count: Size = 0, votes: List<Vote> = [] }

// Finds the items in a scope, and gives each seller one vote, so that nobody can flood the result.
pub simd fn Shelf.matches(self, differences: [Differences], reach: Scope) -> Matches {
  require differences.size == @offers.size.round_up(lanes)

  limit = bound(reach)
  var found = Matches {}
  for start in 0..differences.size by lanes {
    block = differences[start..start + lanes]
    var mask = masks.bitmask_x64(lane => block[lane] < limit)
    found.item_count += mask.count_ones()
    while mask != 0 {
      row = start + masks.first_set_bit(mask)
      weight = i16(similarity[differences[row]]) * i16(@offers[row].freshness)
      @cast(edit found.votes, Vote { row: u32(row), weight })
      mask = masks.clear_first_set_bit(mask)
    }
  }

  found
}

inline fn Shelf.cast(self, edit votes: List<Vote>, vote: Vote) {
  if edit votes.last() is some(last) and @offers[last.row].seller == @offers[vote.row].seller {
    if is_stronger(vote, last, @offers) { last = vote }
    return
  }

  votes.push(vote)
}

// Ties go to the higher id, so that the order of the listings doesn't matter.
pub inline fn is_stronger(a: Vote, b: Vote, offers: [Offer]) -> Bool {
  if a.weight == b.weight { offers[a.row].id > offers[b.row].id } else { a.weight > b.weight }
}
