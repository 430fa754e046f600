// Works out which listings advertise the same item, and which one stands for it.

part proofs/reposts

import parallel
import sorted/numbers
import ./batch { Position, Row }
import ./buckets { Buckets }
import ./cache { hash_of }
import ./groups { Groups }
import ./intake { Intake, Share }
import ./links { Link }
import ./listing { Condition, Listing, SellerId }
import ./repeats
import ./rules

// A product's newest usable listing from each seller, in a group for each grade. Each entry has a
// region above a position, and they're in order.
pub type Stock = Groups<u64>

pub const grade_count = 5

pub inline fn position_of(entry: u64) -> Position { u32.wrap(entry) }
pub inline fn region_of(entry: u64) -> u32 { u32(entry >> 32) }

// Whether every entry is for a usable row, and no two are from one seller.
pub spec fn is_stock(entries: [u64], rows: [Row]) -> Bool {
  (every entry in entries {
    position_of(entry) < rows.size and rows[position_of(entry)].is_usable()
  })
    and every j in 0..entries.size {
      every i in 0..j {
        rows[position_of(entries[i])].seller != rows[position_of(entries[j])].seller
      }
    }
}

// `stocks` has one for each of the intake's products. A listing in a stock may still be a repost
// by its id or its fingerprint. `kept` is the number that aren't.
//
// For proofs, `items` has the listing that stands for each one.
pub type Reposts {
  pub readonly stocks: List<Stock>,
  pub readonly kept: Size,
  replaced: List<u64>,
  pub readonly items: ProofOnly<List<Position>>,
}
  claim every at, item in @items { item == at or not is_clear(@replaced, at) }

// Whether another listing stands for this one's item.
pub inline fn Reposts.is_replaced(self, at: Position) -> Bool {
  claim result != @stands(at)

  has_bit(@replaced, at)
}

pub spec fn Reposts.stands(self, at: Position) -> Bool { is_clear(@replaced, at) }

pub spec fn Reposts.has_stocks_of(self, rows: Intake) -> Bool {
  every stock in @stocks { is_stock(stock.items, rows.all) }
}

pub fn Reposts.find(listings: [Listing], rows: Intake, take batches: List<Buckets>) -> Reposts {
  proved require intake.are_in_buckets(listings, batches) and links.has_ids_of(rows, listings)
  claim result.has_stocks_of(rows) and rules.are_items(result.items, listings)

  by_seller =
    parallel.filled_by(rows.products.size, at => one_per_seller(rows, rows.products.value_at(at)))

  var items = Items.new(listings.size)
  (_, linked) = parallel.both_complete(
    () => {
      for (_, beaten) in by_seller {
        invariant items.roots.size == listings.size

        for link in beaten { items.replace(link.first, link.second) }
      }
    },
    () => links.find(listings, rows, batches),
  )

  kept = by_seller.sum(((stock, _)) => stock.size()) - items.join_all(rows, linked)

  var stocks = List<Stock>()
  for (stock, _) in take by_seller {
    invariant every earlier in stocks { is_stock(earlier.items, rows.all) }

    stocks.push(stock)
  }

  Reposts { stocks, kept, replaced: take items.replaced, items: items.roots }
}

// A usable listing is better than an unusable one. Then the newer is, then the one with the higher
// id, and then the later in the input.
inline fn is_better(rows: Intake, a: Position, b: Position) -> Bool {
  (rows.row(b).age_days(), rows.row(a).id, a) > (rows.row(a).age_days(), rows.row(b).id, b)
}

// Returns a product's stock, and a link from each of its other listings to its seller's best.
fn one_per_seller(rows: Intake, shares: [Share]) -> (Stock, List<Link>) {
  claim is_stock(result.0.items, rows.all)

  positions = rows.positions(shares)
  var entries = List.filled(positions.size, u64(0)), grades = List.filled(positions.size, u8(0))
  sellers = rows.map_rows(
    positions.size,
    turn => positions[turn],
    (turn, row) => {
      invariant every done in 0..turn {
        position_of(entries[done]) == positions[done]
          and positions[done] < rows.all.size
          and (grades[done] == dropped or rows.all[positions[done]].is_usable())
      }

      entries[turn] = (u64(rows.region(positions[turn])) << 32) | u64(positions[turn])
      grades[turn] = if row.is_usable() { row.grade } else { dropped }
      row.seller
    },
  )

  prove every turn in 0..positions.size { sellers[turn] == rows.all[positions[turn]].seller }
  beaten = drop_all_but_best(rows, positions, sellers, edit grades)
  (stock_of(entries, grades, rows.all), beaten)
}

// Drops each seller's listings but the best, and returns a link from each of those to it.
inline fn drop_all_but_best(
  rows: Intake,
  positions: [Position],
  sellers: [SellerId],
  edit grades: [u8],
) -> List<Link> {
  proved require grades.size == sellers.size
  claim every turn in 0..grades.size {
    grades[turn] == dropped or grades[turn] == (old grades)[turn]
  }

  claim every j in 0..grades.size {
    every i in 0..j {
      grades[i] == dropped or grades[j] == dropped or sellers[i] != sellers[j]
    }
  }

  suspects = repeats.suspects(sellers.size, turn => hash_of(Int(sellers[turn])))
  var best = Map<SellerId, u32>(), losers = List<(u32, u32)>()
  best.reserve(suspects.size)
  for done, turn in suspects {
    invariant every other in 0..grades.size {
      grades[other] == dropped or grades[other] == (old grades)[other]
    }

    invariant every earlier in suspects[..done] {
      grades[earlier] == dropped or best.get(sellers[earlier]) == earlier
    }

    seller = best.position_or_insert(sellers[turn], turn)
    held = best.value_at(seller)
    if held == turn { continue }
    wins = is_better(rows, positions[turn], positions[held])
    (loser, winner) = if wins { (held, turn) } else { (turn, held) }
    losers.push((positions[loser], u32(seller)))
    grades[loser] = dropped
    best.value_at(seller) = winner
  }

  losers.map(((first, seller)) => Link { first, second: positions[best.value_at(seller)] })
}

// Makes a stock of the entries that weren't dropped.
inline fn stock_of(
  take entries: List<u64>,
  take grades: List<u8>,
  rows: ProofOnly<List<Row>>,
) -> Stock {
  proved require entries.size == grades.size and is_stock_once_dropped(entries, grades, rows)
  claim is_stock(result.items, rows)

  spec all = entries
  spec all_grades = grades
  spec var turns: List<Int> = []
  var kept = 0
  for turn in 0..entries.size {
    invariant 0 <= kept <= turn
      and turns.size == kept
      and entries.size == all.size
      and grades.size == all.size
    invariant every at in 0..kept {
      0 <= turns[at] < turn and entries[at] == all[turns[at]] and all_grades[turns[at]] != dropped
    }

    // No entry is kept twice.
    invariant every j in 0..kept {
      every i in 0..j { turns[i] < turns[j] }
    }

    (entries[kept], grades[kept]) = (entries[turn], grades[turn])
    spec turns = if grades[kept] != dropped { turns + [turn] } else { turns }
    kept += Int(grades[kept] != dropped)
  }

  prove is_stock(entries[..kept], rows)
  var stock = Groups.new(kept, grade_count, at => grades[at], at => entries[at])
  spec unsorted = stock.items
  for grade in 0..grade_count {
    invariant is_permutation(stock.items, unsorted)

    numbers.sort_u64s(edit stock.get(grade))
  }

  stock
}

// This stands in for the grade of a listing that's set aside.
const dropped: u8 = grade_count

// This is a union-find whose roots are the best listings. Even a listing that can't be used may
// show that two others are for one item.
//
// If a listing's bit in `replaced` is set, `betters` has a better listing of the same item.
// For proofs, `roots` has the best.
type Items { betters: List<Position>, replaced: List<u64>, roots: ProofOnly<List<Position>> }
  claim @roots.size == @betters.size and @roots.size <= 64 * @replaced.size
  claim every at, root in @roots {
    if is_clear(@replaced, at) { root == at } else { @roots.get(@betters[at]) == root }
  }

fn Items.new(size: Size) -> Items {
  require size < 1 << 32
  claim result.roots.size == size

  Items {
    betters: List.filled(size, 0),
    replaced: List.filled(size.ceil_div(64), 0),
    roots: proof_only(range_list(0, size).map(at => u32.wrap(at))),
  }
}

inline fn Items.replace(edit self, at: Position, better: Position) {
  require at < @betters.size and better < @betters.size and not has_bit(@replaced, at)
  claim @keeps_together(old self) and @has_joined(Link { first: at, second: better })

  spec before = @roots
  @betters[at] = better
  @replaced[at / 64] |= u64(1) << Int(at % 64)
  @roots = proof_only(before.map(root => if root == at { before[better] } else { root }))
}

inline fn Items.best(self, at: Position) -> Position {
  require at < @betters.size
  claim result == @roots[at] and @roots.get(result) == result

  var best = at
  while has_bit(@replaced, best) { best = @betters[best] }
  best
}

// Joins the items of every link, and returns the number of usable listings that this replaces.
inline fn Items.join_all(edit self, rows: Intake, linked: [List<Link>]) -> Size {
  claim @roots.size == old @roots.size
  claim every part in linked {
    every link in part { @has_joined(link) }
  }

  // Most links are within one seller's stock, and say nothing new.
  news = parallel.map(linked, part => part.filter(link => @best(link.first) != @best(link.second)))
  spec start = self
  var count = 0
  for turn, part in news {
    invariant @keeps_together(start)
    invariant every earlier in news[..turn] {
      every link in earlier { @has_joined(link) }
    }

    spec before = self
    for link in part {
      rows.prefetch(@shorten(link.first))
      rows.prefetch(@shorten(link.second))
    }

    for done, link in part {
      invariant @keeps_together(before) and every earlier in part[..done] { @has_joined(earlier) }

      if @join(rows, link) is some(loser) and rows.row(loser).is_usable() { count += 1 }
    }
  }

  count
}

// Returns the listing that's newly replaced, unless the two were already one item.
fn Items.join(edit self, rows: Intake, link: Link) -> Position? {
  claim @keeps_together(old self) and @has_joined(link)

  (a, b) = (@shorten(link.first), @shorten(link.second))
  if a == b { return none }
  (loser, winner) = if is_better(rows, a, b) { (b, a) } else { (a, b) }
  @replace(loser, winner)
  loser
}

// Returns the best listing of an item, and points those on the way straight at it.
inline fn Items.shorten(edit self, at: Position) -> Position {
  claim @roots == old @roots and @roots.get(at) == result and @roots.get(result) == result

  best = @best(at)
  var step = at
  while step != best {
    invariant @betters.size == @roots.size and @roots.get(step) == best

    step = replace(edit @betters[step], best)
  }

  best
}

inline fn has_bit(bits: [u64], at: Position) -> Bool { ((bits[at / 64] >> Int(at % 64)) & 1) == 1 }
