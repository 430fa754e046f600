// Broadens a search until enough sellers support a range, and works out that range.

import ./estimate { Estimate }
import ./fence { Fence, Offset }
import ./levels
import ./listing { ListingId, SellerId }
import ./money { Amount }
import ./names { Profile }
import ./policy { Positive }
import ./scope { Scope }
import ./shelf { Offer, Shelf, Vote, is_stronger }

// A refusal has the counts of the broadest scope.
pub type Appraisal = suggested(Suggestion) | too_few_sellers(Counts)

pub data Suggestion {
  range: PriceRange,
  scope: Scope,  // The narrowest that had enough sellers.
  counts: Counts,
  strongest: List<Comparable>,  // The heaviest first.
}

// The center, and one spread to each side of it. That usually covers two thirds of the weight.
pub data PriceRange { low: Amount, price: Amount, high: Amount }

pub data Counts {
  items: Size = 0,    // The comparable items in the scope.
  sellers: Size = 0,  // Their different sellers, who each contribute one price.
  used: Size = 0,     // Those whose price was believed.
}

// This is 1 for an exact match that was posted today.
pub type Strength = Decimal(4)

pub data Comparable { id: ListingId, seller: SellerId, adjusted_price: Amount, weight: Strength }

pub fn appraise(
  shelf: Shelf,
  wanted: Profile,
  min_sellers: Positive,
  max_strongest: Size,
) -> Appraisal {
  claim if result is :suggested(suggestion) { suggestion.counts.used >= min_sellers }
  claim if result is :too_few_sellers(found) { found.used < min_sellers }

  differences = shelf.compare(wanted)
  var counts = Counts {}
  for scope in Scope.all {
    matches = shelf.matches(differences, scope)
    counts = Counts { items: matches.item_count, sellers: matches.votes.size }
    evidence = Evidence.among(matches.votes, shelf.offers) else continue
    counts.used = evidence.votes.size
    if counts.used >= min_sellers {
      range = evidence.range(shelf.offers)
      strongest = evidence.strongest(shelf.offers, max_strongest)
      return :suggested(Suggestion { range, scope, counts, strongest })
    }
  }

  :too_few_sellers(counts)
}

// The votes whose prices are believed, and each one's offset from the fence's median.
type Evidence { fence: Fence, votes: List<Vote> = [], offsets: List<Offset> = [] }

// Only ordinary prices place the fence, so doubtful ones can't vouch for each other, however many
// there are. Returns none if there's no ordinary price.
fn Evidence.among(votes: [Vote], offers: [Offer]) -> Evidence? {
  ordinary = votes.filter_map(vote => {
    offer = offers[vote.row]
    if offer.is_doubtful { none } else { some(offer.level) }
  })

  if ordinary.is_empty() { return none }

  var evidence = Evidence { fence: Fence.around(ordinary) }
  for vote in votes {
    offset = evidence.fence.offset_of(offers[vote.row].level) else continue
    evidence.votes.push(vote)
    evidence.offsets.push(offset)
  }

  evidence
}

fn Evidence.range(self, offers: [Offer]) -> PriceRange {
  require not @votes.is_empty()
  claim result.low <= result.price <= result.high
  claim any vote in @votes { offers[vote.row].adjusted_price <= result.low }
  claim any vote in @votes { offers[vote.row].adjusted_price >= result.high }

  prices = @votes.map(vote => offers[vote.row].adjusted_price)
  lowest = prices.min() else never
  highest = prices.max() else never

  Estimate { center, spread } =
    Estimate.of(@offsets, @votes.map(vote => vote.weight), @fence.deviation)
  level = Int(@fence.median) + center
  price = levels.price_near(level, lowest, highest)
  PriceRange {
    low: levels.price_near(level - spread, lowest, price),
    price,
    high: levels.price_near(level + spread, price, highest),
  }
}

fn Evidence.strongest(self, offers: [Offer], limit: Size) -> List<Comparable> {
  var kept = Heap<Vote>()  // The weakest is first.
  for vote in @votes {
    if kept.size < limit {
      kept.push(vote, (a, b) => is_stronger(b, a, offers))
    } else if kept.peek() is some(weakest) and is_stronger(vote, weakest, offers) {
      kept.replace_first(vote, (a, b) => is_stronger(b, a, offers))
    }
  }

  var ranked = kept.into_list()
  ranked.sort_with((a, b) => is_stronger(a, b, offers))
  ranked.map(vote => {
    Offer { id, seller, adjusted_price, .. } = offers[vote.row]
    Comparable { id, seller, adjusted_price, weight: Strength.units(vote.weight) }
  })
}
