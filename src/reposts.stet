// Works out which listings advertise the same item, and which one stands for it.

import parallel
import sorted/numbers
import ./batch { Position }
import ./intake { Intake, Share }
import ./links { Link }
import ./listing { Condition, Listing, SellerId }

// A product's newest usable listing from each seller, by grade. Each entry has a region above a
// position, and they're in order.
pub data Stock { by_grade: [List<u64>; grade_count] }

pub const grade_count = 5

pub inline fn position_of(entry: u64) -> Position { u32.wrap(entry) }
pub inline fn region_of(entry: u64) -> u32 { u32(entry >> 32) }

// `stocks` has one for each of the intake's products. A listing in a stock may still be a repost
// by its id or its fingerprint.
pub type Reposts { pub readonly stocks: List<Stock>, replaced: List<u64> }

// Whether another listing stands for this one's item.
pub inline fn Reposts.is_replaced(self, at: Position) -> Bool {
  (@replaced[at / 64] >> Int(at % 64)) & 1 == 1
}

pub fn Reposts.find(listings: [Listing], rows: Intake) -> Reposts {
  linked = links.find(listings, rows)
  by_seller =
    parallel.filled_by(rows.products.size, at => one_per_seller(rows, rows.products.value_at(at)))

  // This is a union-find whose roots are the best listings. Even a listing that can't be used may
  // show that two others are for one item.
  var items = Items.new(listings.size), stocks = List<Stock>()
  for (stock, beaten) in take by_seller {
    stocks.push(stock)
    for link in beaten { items.replace(link.first, link.second) }
  }

  for part in linked {
    for link in part {
      (a, b) = (items.best(link.first), items.best(link.second))
      if a == b { continue }
      if is_better(rows, a, b) { items.replace(b, a) } else { items.replace(a, b) }
    }
  }

  Reposts { stocks, replaced: take items.replaced }
}

// A usable listing is better than an unusable one. Then the newer is, then the one with the higher
// id, and then the later in the input.
inline fn is_better(rows: Intake, a: Position, b: Position) -> Bool {
  (rows.row(b).age_days(), rows.row(a).id, a) > (rows.row(a).age_days(), rows.row(b).id, b)
}

// Returns a product's stock, and a link from each of its other listings to a better one.
fn one_per_seller(rows: Intake, shares: [Share]) -> (Stock, List<Link>) {
  positions = rows.positions(shares)
  var best = Map<SellerId, Position>(), beaten = List<Link>()
  best.reserve(positions.size)
  rows.each_row(positions, (at, row) => {
    edit held = best.get_or_insert(row.seller, at)
    if held != at {
      (loser, winner) = if is_better(rows, at, held) { (held, at) } else { (at, held) }
      beaten.push(Link { first: loser, second: winner })
      held = winner
    }
  })

  var stock = Stock { by_grade: [List<u64>(); grade_count] }
  for _, at in best {
    row = rows.row(at)
    if row.is_usable() {
      stock.by_grade[row.grade].push((u64(rows.region(at)) << 32) | u64(at))
    }
  }

  for edit entries in stock.by_grade { numbers.sort_u64s(edit entries) }
  (stock, beaten)
}

// If a listing's bit in `replaced` is set, `betters` has a better listing of the same item.
type Items { betters: List<Position>, replaced: List<u64> }

fn Items.new(size: Size) -> Items {
  Items { betters: List.filled(size, 0), replaced: List.filled(size.ceil_div(64), 0) }
}

inline fn Items.replace(edit self, at: Position, better: Position) {
  @betters[at] = better
  @replaced[at / 64] |= u64(1) << Int(at % 64)
}

inline fn Items.best(edit self, at: Position) -> Position {
  var best = at
  while (@replaced[best / 64] >> Int(best % 64)) & 1 == 1 { best = @betters[best] }

  var step = at
  while step != best { step = replace(edit @betters[step], best) }
  best
}
