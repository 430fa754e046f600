// Holds one family's items in columns, in an order that makes every scope a few runs of rows.

part proofs/shelf

import masks
import ./cache { hash_of }
import ./corrections { Correction, FamilyGuide }
import ./levels { Level, max_level }
import ./listing { ListingId, SellerId }
import ./money { Amount }
import ./names { Profile }
import ./repeats
import ./scope { Differences, flag, incomparable, similarity }
import ./vectors { lanes }
import ./votes { Votes, Weight }

// The parts of an item that are only read for the few that an answer names. `source` is its
// listing's place in the input.
pub data Offer {
  id: ListingId,
  seller: SellerId,
  converted_price: Amount,
  source: ProofOnly<u32> = proof_only(0),
}

// The percentage of its weight that an item's age has left it.
pub type Freshness = u8 where 1 <= it <= 100

pub data Item { offer: Offer, region: u32, freshness: Freshness, is_older: Bool, is_doubtful: Bool }

// Items of one variant can differ only in their region and age.
pub data Variant { model: u32, storage_gb: u16, grade: u8 }

pub inline fn Variant.of(phone: Profile) -> Variant {
  Variant { model: phone.model, storage_gb: phone.storage_gb, grade: phone.grade }
}

// The rows from `start` up to `end`.
pub data Run { start: u32, end: u32 }

pub inline fn Run.size(self) -> Size { @end - @start }

// The rows are in order of variant, and then of region. Reposts were merged, so a seller has at
// most one row for each model and storage size.
//
// Every column but `offers` has a vector of unused rows at its end, so that a run can be read in
// whole vectors.
pub type Shelf {
  pub readonly variants: List<(Variant, Run)>,
  pub readonly offers: List<Offer>,
  pub readonly regions: List<u32>,
  pub readonly levels: List<Level>,
  marks: List<u16>,
  // The sellers who have several rows are numbered from 1, and the others' rows have 0.
  pub readonly repeat_sellers: List<u32>,
  pub readonly repeat_seller_count: Size,
  pub readonly guide: FamilyGuide,
}
  claim are_in_order(@variants, @offers.size) and end_at(@variants, @offers.size)
  claim are_by_model(@variants)
  claim @levels.size == @offers.size + lanes
    and @regions.size == @levels.size
    and @repeat_sellers.size == @levels.size
  claim every offer in @offers { offer.converted_price > 0 }
  claim has_one_offer_each(@variants, @offers)
  claim are_numbered(@offers, @repeat_sellers)
  claim every level in @levels { level <= max_level }
  claim every marks in @marks { (marks & freshness_bits) <= 100 }

// Whether each variant's run comes after the one before, and they're all within `size` rows.
pub spec fn are_in_order(variants: [(Variant, Run)], size: Int) -> Bool {
  (every (_, run) in variants { run.start <= run.end <= size }) and every j in 0..variants.size {
    every i in 0..j { variants[i].1.end <= variants[j].1.start }
  }
}

pub spec fn end_at(variants: [(Variant, Run)], size: Int) -> Bool {
  if variants.last() is some((_, run)) { run.end == size } else { size == 0 }
}

pub spec fn are_by_model(variants: [(Variant, Run)]) -> Bool {
  every j in 0..variants.size {
    every i in 0..j { variants[i].0.model <= variants[j].0.model }
  }
}

// Whether no seller has two offers of one model and storage size.
pub spec fn has_one_offer_each(variants: [(Variant, Run)], offers: [Offer]) -> Bool {
  every (a, a_rows) in variants {
    every (b, b_rows) in variants {
      a.model != b.model or a.storage_gb != b.storage_gb or share_no_seller(offers, a_rows, b_rows)
    }
  }
}

// Whether no row of one run has the seller of a different row of the other.
pub spec fn share_no_seller(offers: [Offer], a: Run, b: Run) -> Bool {
  every i in Int(a.start)..min(a.end, offers.size) {
    every j in Int(b.start)..min(b.end, offers.size) {
      i == j or offers[i].seller != offers[j].seller
    }
  }
}

// Whether these are some of its variants, in order.
pub spec fn Shelf.has_variants(self, some_variants: [(Variant, Run)]) -> Bool {
  are_in_order(some_variants, @offers.size) and every one in some_variants { @variants.has(one) }
}

pub spec fn Shelf.is_in_one_variant(self, run: Run) -> Bool {
  (run.start == 0 and run.end == 0) or any (_, whole) in @variants {
    whole.start <= run.start <= whole.end and run.end <= whole.end
  }
}

// Whether every vote that still counts is for one of the rows, and at its level.
pub spec fn Shelf.has_cast(self, votes: Votes) -> Bool {
  every at in 0..votes.size {
    votes.weights[at] == 0
      or (votes.rows[at] < @offers.size and votes.levels[at] == @levels[votes.rows[at]])
  }
}

pub spec fn Shelf.variant_of(self, row: Int) -> Variant? {
  opaque

  @variants.first_where(((_, run)) => row < run.end)?.0
}

// A row's adjusted price for my phone, or 0 if it has none.
pub spec fn Shelf.price(self, row: Int, mine: Variant) -> Amount {
  opaque

  claim result >= 0 and (result == 0 or 0 <= row < @offers.size)

  if @offers.get(row) is some(offer) and @variant_of(row) is some(listed) {
    @guide.corrected(offer.converted_price, listed, mine)
  } else {
    0
  }
}

// Whether every vote that still counts is for a row that has an adjusted price, and at its level.
pub spec fn Shelf.has_priced(self, votes: Votes, mine: Variant) -> Bool {
  every at in 0..votes.size {
    votes.weights[at] == 0 or @is_priced_at(votes.rows[at], mine, votes.levels[at])
  }
}

pub spec fn Shelf.is_priced_at(self, row: u32, mine: Variant, level: Level) -> Bool {
  price = @price(row, mine)
  price > 0
    and ((price == @offers[row].converted_price and level == @levels[row])
      or if levels.level_of(price) returns found { found == level })
}

// Whether no two of the votes that still count are from one seller.
pub spec fn Shelf.has_one_vote_each(self, votes: Votes) -> Bool {
  every j in 0..votes.size {
    every i in 0..j {
      votes.weights[i] == 0
        or votes.weights[j] == 0
        or @seller(votes.rows[i]) != @seller(votes.rows[j])
    }
  }
}

pub spec fn Shelf.are_different_sellers(self, rows: [u32]) -> Bool {
  every j in 0..rows.size {
    every i in 0..j { @seller(rows[i]) != @seller(rows[j]) }
  }
}

pub spec fn Shelf.seller(self, row: Int) -> SellerId? { @offers.get(row)?.seller }

// A row's marks are its freshness, and these bits.
const freshness_bits: u16 = 127
const older_bit: u16 = 128
const doubtful_bit: u16 = 256

// Takes the variants with their runs, and a way to get the item for each of `size` rows. `expected`
// tells proofs what those items' offers are.
pub inline fn Shelf.new(
  take variants: List<(Variant, Run)>,
  size: Size,
  item_at: fn(Int) -> Item,
  expected: ProofOnly<List<Offer>>,
  take guide: FamilyGuide,
) -> Shelf {
  proved require are_in_order(variants, size) and end_at(variants, size) and are_by_model(variants)
  proved require expected.size == size
  proved require every row in 0..size {
    if item_at(row) returns item { item.offer == expected[row] }
  }

  proved require has_one_offer_each(variants, expected)
  claim result.offers == expected and identical(result.guide, guide)

  var regions = List.filled(size + lanes, u32(0))
  var price_levels = List.filled(size + lanes, Level(0)), marks = List.filled(size + lanes, u16(0))
  offers = List.filled_by(size, row => {
    item = item_at(row)
    regions[row] = item.region
    price_levels[row] = levels.level_of(item.offer.converted_price)
    marks[row] = u16(item.freshness)
      | (older_bit * u16(item.is_older))
      | (doubtful_bit * u16(item.is_doubtful))
    item.offer
  })

  (repeat_sellers, repeat_seller_count) = number_repeat_sellers(offers)
  Shelf {
    variants,
    offers,
    regions,
    levels: price_levels,
    marks,
    repeat_sellers,
    repeat_seller_count,
    guide,
  }
}

// Whether any two rows of one seller have the same number, and it isn't 0.
spec fn are_numbered(offers: [Offer], numbers: [u32]) -> Bool {
  numbers.size == offers.size + lanes and every j in 0..offers.size {
    every i in 0..j {
      if offers[i].seller == offers[j].seller { numbers[i] == numbers[j] and numbers[i] != 0 }
    }
  }
}

fn number_repeat_sellers(offers: [Offer]) -> (List<u32>, Size) {
  claim are_numbered(offers, result.0)

  var numbers = List.filled(offers.size + lanes, u32(0)), count: u32 = 0
  var first_rows = Map<SellerId, u32>()
  suspects = repeats.suspects(offers.size, row => hash_of(Int(offers[row].seller)))
  first_rows.reserve(suspects.size)
  for done, row in suspects {
    invariant every seller, first in first_rows {
      first < offers.size and offers[first].seller == seller
    }

    invariant every earlier in suspects[..done] {
      first_rows.get(offers[earlier].seller) is some(first)
        and (first == earlier or (numbers[first] != 0 and numbers[earlier] == numbers[first]))
    }

    first = first_rows.get_or_insert(offers[row].seller, row)
    if first == row { continue }
    if numbers[first] == 0 {
      count += 1
      numbers[first] = count
    }

    numbers[row] = numbers[first]
  }

  (numbers, count)
}

// Returns how a variant's items differ from a phone, apart from their region and age.
pub inline fn Variant.differences(self, wanted: Profile) -> Differences {
  claim if result < scope.bound(:near_condition) {
    @model == wanted.model and @storage_gb == wanted.storage_gb
  }

  grade_gap = max(@grade, wanted.grade) - min(@grade, wanted.grade)
  less_storage = min(@storage_gb, wanted.storage_gb)
  storage_gap = max(@storage_gb, wanted.storage_gb) - less_storage
  too_far = if (grade_gap > 1) | (storage_gap > less_storage) { incomparable } else { 0 }
  too_far
    | flag(:near_condition, grade_gap != 0)
    | flag(:near_storage, storage_gap != 0)
    | flag(:related_models, @model != wanted.model)
}

pub fn Shelf.variants_of(self, model: u32) -> [(Variant, Run)] {
  claim @has_variants(result) and every (variant, _) in result { variant.model == model }

  rest = @variants[@variants.partition_point(((variant, _)) => variant.model < model)..]
  rest[..rest.partition_point(((variant, _)) => variant.model == model)]
}

// Asks for the start of a run in every column at once, so that the waits for memory overlap.
pub inline fn Shelf.prefetch(self, run: Run, with_sellers: Bool = false) {
  for row in Int(run.start)..min(run.end, run.start + 4 * lanes) + lanes by lanes {
    @regions.prefetch(row)
    @regions.prefetch(row + lanes / 2)
    @levels.prefetch(row)
    @marks.prefetch(row)
    if with_sellers {
      @repeat_sellers.prefetch(row)
      @repeat_sellers.prefetch(row + lanes / 2)
    }
  }
}

// Returns the part of one variant's run that's from a region.
pub inline fn Shelf.in_region(self, run: Run, region: u32) -> Run {
  claim run.start <= result.start <= run.end and run.start <= result.end <= run.end

  regions = @regions[run.start..run.end]
  Run {
    start: run.start + u32(regions.partition_point(other => other < region)),
    end: run.start + u32(regions.partition_point(other => other <= region)),
  }
}

// Returns the rows at the start of a variant's run that are from a region.
pub inline fn Shelf.leading(self, run: Run, region: u32) -> Run {
  claim result.start == run.start and min(run.start, run.end) <= result.end <= run.end
  claim every row in result.start..result.end { @regions.get(row) == region }

  var end = Int(run.start)
  while end < run.end {
    block = @regions[end..end + lanes]
    same = (~masks.bitmask_x32(k => block[k] == region)).trailing_zeros()
    end += same
    if same < lanes { break }
  }

  Run { start: run.start, end: u32(min(end, run.end)) }
}

// Adds a vote for each row of a run, whose variant has `differences` from the phone. With
// `fresh_only`, the older ones are withdrawn.
pub inline fn Shelf.gather(
  self,
  edit into: Votes,
  run: Run,
  differences: Differences,
  region: u32,
  fresh_only: Bool = false,
) {
  proved require run.start <= run.end <= @offers.size and @has_cast(into)
  claim into.size == old into.size + run.size() and @has_cast(into)
  claim every at in 0..old into.size { into.rows[at] == (old into).rows[at] }
  claim every at in old into.size..into.size { into.rows[at] == run.start + at - old into.size }

  near = u16(similarity[differences])
  far = u16(similarity[differences | flag(:other_regions, true)])
  excluded = if fresh_only { older_bit } else { 0 }
  for start in Int(run.start)..Int(run.end) by lanes {
    invariant into.size == old into.size + min(start, run.end) - run.start and @has_cast(into)

    regions = @regions[start..start + lanes]
    marks = @marks[start..start + lanes]
    var price_levels = [Level(0); lanes], doubts = [u16(0); lanes], weights = [Weight(0); lanes]
    price_levels.copy_from(@levels[start..start + lanes])
    for k in 0..lanes {
      percent = if regions[k] == region { near } else { far }
      weight = i16.wrap((marks[k] & freshness_bits) *% percent)
      weights[k] = if (marks[k] & excluded) == 0 { weight } else { 0 }
      doubts[k] = marks[k] & doubtful_bit
    }

    into.add(u32(start), min(run.end - start, lanes), price_levels, doubts, weights)
  }
}

// Moves each vote to the level of its adjusted price, or withdraws it if it has none. Sellers have
// to be counted first, and each left with one vote, so that no other listing replaces such a price.
pub fn Shelf.correct(self, edit votes: Votes, mine: Variant) {
  proved require @has_cast(votes)
  claim @has_priced(votes, mine)
  claim votes.size == old votes.size and votes.rows == old votes.rows
  claim every at in 0..votes.size {
    votes.weights[at] == if @price(votes.rows[at], mine) > 0 { (old votes).weights[at] } else { 0 }
  }

  if @guide.is_empty() { return }

  var run = Run { start: 0, end: 0 }, correction = Correction {}
  for at in 0..votes.size {
    invariant every row in run.start..run.end {
      @variant_of(row) is some(listed) and correction.is_for(@guide, listed, mine)
    }

    invariant every later in at..votes.size {
      votes.weights[later] == (old votes).weights[later]
        and (votes.weights[later] == 0 or votes.levels[later] == (old votes).levels[later])
    }

    invariant every done in 0..at {
      (votes.weights[done] == 0 or @is_priced_at(votes.rows[done], mine, votes.levels[done]))
        and votes.weights[done]
          == if @price(votes.rows[done], mine) > 0 { (old votes).weights[done] } else { 0 }
    }

    if votes.weights[at] == 0 { continue }
    row = votes.rows[at]
    if not run.start <= row < run.end {
      (variant, rows) = @variant_at(row)
      (run, correction) = (rows, @guide.correction(variant, mine))
    }

    if correction.changes_nothing() { continue }
    match correction.apply(@offers[row].converted_price) {
      some(price) => votes.set_level(at, levels.level_of(price))
      none => votes.withdraw(at)
    }
  }
}

// Returns a row's price once it's corrected for my phone. Its vote mustn't have been withdrawn.
pub inline fn Shelf.adjusted_price(self, row: u32, mine: Variant) -> Amount {
  claim result == @price(row, mine)

  if @guide.is_empty() { @offers[row].converted_price } else { @corrected_price(row, mine) }
}

// Likewise for its level.
pub inline fn Shelf.adjusted_level(self, row: u32, mine: Variant) -> Level {
  if @guide.is_empty() { @levels[row] } else { levels.level_of(@corrected_price(row, mine)) }
}

fn Shelf.corrected_price(self, row: u32, mine: Variant) -> Amount {
  claim result == @price(row, mine)

  @guide.correction(@variant_at(row).0, mine).apply(@offers[row].converted_price)
    else panic("a vote with no price is withdrawn")
}

inline fn Shelf.variant_at(self, row: u32) -> (Variant, Run) {
  claim @variant_of(row) == result.0
  claim every other in result.1.start..result.1.end { @variant_of(other) == result.0 }

  @variants[@variants.partition_point(((_, run)) => run.end <= row)]
}

// A vote, as it's ranked against others.
pub data Pick { row: u32, weight: Weight }

// Ties go to the higher id, so that the order of the listings doesn't matter.
pub inline fn Shelf.is_stronger(self, a: Pick, b: Pick) -> Bool {
  if a.weight == b.weight { @offers[a.row].id > @offers[b.row].id } else { a.weight > b.weight }
}
