// Broadens a search until enough sellers support a range, and works out that range.

import ./estimate { Estimate }
import ./fence { Fence }
import ./levels
import ./listing { ListingId, SellerId }
import ./money { Amount }
import ./names { Profile }
import ./policy { Positive }
import ./scope { Scope }
import ./shelf { Matches, Offer, Shelf, is_stronger }

// A refusal has the counts of the broadest scope.
pub type Appraisal = suggested(Suggestion) | too_few_sellers(Counts)

pub data Suggestion {
  range: PriceRange,
  scope: Scope,  // The narrowest that had enough sellers.
  counts: Counts,
  strongest: List<Comparable>,  // The heaviest first.
}

// The center, and one spread to each side of it. That usually covers two thirds of the weight.
pub data PriceRange { low: Amount, price: Amount, high: Amount }

pub data Counts {
  items: Size = 0,    // The comparable items in the scope.
  sellers: Size = 0,  // Their different sellers, who each contribute one price.
  used: Size = 0,     // Those whose price was believed.
}

// This is 1 for an exact match that was posted today.
pub type Strength = Decimal(4)

pub data Comparable { id: ListingId, seller: SellerId, adjusted_price: Amount, weight: Strength }

pub fn appraise(
  shelf: Shelf,
  wanted: Profile,
  min_sellers: Positive,
  max_strongest: Size,
) -> Appraisal {
  claim if result is :suggested(suggestion) { suggestion.counts.used >= min_sellers }
  claim if result is :too_few_sellers(found) { found.used < min_sellers }

  differences = shelf.compare(wanted)
  var counts = Counts {}
  for scope in Scope.all {
    Matches { item_count, votes } = shelf.matches(differences, scope)
    counts = Counts { items: item_count, sellers: votes.size }
    evidence = Evidence.among(votes) else continue
    counts.used = evidence.votes.size
    if counts.used >= min_sellers {
      range = evidence.range()
      strongest = evidence.strongest(max_strongest)
      return :suggested(Suggestion { range, scope, counts, strongest })
    }
  }

  :too_few_sellers(counts)
}

// The votes whose prices are believed, which are those inside the fence.
type Evidence { fence: Fence, votes: List<Offer> }

// Only ordinary prices place the fence, so doubtful ones can't vouch for each other, however many
// there are. Returns none if there's no ordinary price.
fn Evidence.among(take votes: List<Offer>) -> Evidence? {
  ordinary = votes.filter_map(vote => if vote.is_doubtful { none } else { some(vote.level) })
  if ordinary.is_empty() { return none }

  fence = Fence.around(ordinary)
  votes.retain(vote => fence.offset_of(vote.level) is not none)
  Evidence { fence, votes }
}

fn Evidence.range(self) -> PriceRange {
  require not @votes.is_empty()
  claim result.low <= result.price <= result.high
  claim any vote in @votes { vote.adjusted_price <= result.low }
  claim any vote in @votes { vote.adjusted_price >= result.high }

  prices = @votes.map(vote => vote.adjusted_price)
  lowest = prices.min() else never
  highest = prices.max() else never

  offsets = @votes.map(vote => @fence.offset_of(vote.level) else panic("it's inside the fence"))
  Estimate { center, spread } =
    Estimate.of(offsets, @votes.map(vote => vote.weight), @fence.deviation)
  level = Int(@fence.median) + center
  price = levels.price_near(level, lowest, highest)
  PriceRange {
    low: levels.price_near(level - spread, lowest, price),
    price,
    high: levels.price_near(level + spread, price, highest),
  }
}

fn Evidence.strongest(self, limit: Size) -> List<Comparable> {
  var kept = Heap<Offer>()  // The weakest is first.
  for vote in @votes {
    if kept.size < limit {
      kept.push(vote, (a, b) => is_stronger(b, a))
    } else if kept.peek() is some(weakest) and is_stronger(vote, weakest) {
      kept.replace_first(vote, (a, b) => is_stronger(b, a))
    }
  }

  var ranked = kept.into_list()
  ranked.sort_with(is_stronger)
  ranked.map(vote => {
    Offer { id, seller, adjusted_price, .. } = vote
    Comparable { id, seller, adjusted_price, weight: Strength.units(vote.weight) }
  })
}
