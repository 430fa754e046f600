// Works out which listings advertise the same item, and which one stands for it.

part proofs/reposts

import parallel
import sorted/numbers
import ./batch { Position, Row }
import ./buckets { Buckets }
import ./cache { hash_of }
import ./groups { Groups }
import ./intake { Intake, Share, are_in_buckets }
import ./links { Link }
import ./listing { Listing, SellerId }
import ./money { Amount }
import ./repeats
import ./rules

// One usable listing of a product from each seller, in a group for each grade. Each entry has a
// region above a position, and they're in order.
pub type Stock = Groups<u64>

pub const grade_count = 5

pub inline fn position_of(entry: u64) -> Position { u32.wrap(entry) }
pub inline fn region_of(entry: u64) -> u32 { u32(entry >> 32) }

// Whether every entry is for a usable row, and no two are from one seller.
pub spec fn is_stock(entries: [u64], rows: [Row]) -> Bool {
  (every entry in entries {
    position_of(entry) < rows.size and rows[position_of(entry)].is_usable()
  })
    and every j in 0..entries.size {
      every i in 0..j {
        rows[position_of(entries[i])].seller != rows[position_of(entries[j])].seller
      }
    }
}

// `stocks` has one for each of the intake's products. A listing in a stock may still be a repost
// by its id or its fingerprint. `kept` is the number that aren't.
//
// For proofs, `items` has the listing that stands for each one.
pub type Reposts {
  pub readonly stocks: List<Stock>,
  pub readonly kept: Size,
  replaced: List<u64>,
  pub readonly items: ProofOnly<List<Position>>,
}
  claim every at, item in @items { item == at or not is_clear(@replaced, at) }

// Whether another listing stands for this one's item.
pub inline fn Reposts.is_replaced(self, at: Position) -> Bool {
  claim result != @stands(at)

  has_bit(@replaced, at)
}

pub spec fn Reposts.stands(self, at: Position) -> Bool { is_clear(@replaced, at) }

pub spec fn Reposts.has_stocks_of(self, intake: Intake) -> Bool {
  every stock in @stocks { is_stock(stock.items, intake.all) }
}

pub fn Reposts.find(listings: [Listing], intake: Intake, take batches: List<Buckets>) -> Reposts {
  proved require are_in_buckets(listings, batches) and links.has_ids_of(intake, listings)
  claim result.has_stocks_of(intake) and rules.are_items(result.items, listings)

  drafts = parallel.filled_by(
    intake.products.size,
    at => one_per_seller(intake, intake.products.value_at(at)),
  )

  var items = Items.new(listings.size)
  (_, linked) = parallel.both_complete(
    () => {
      for draft in drafts {
        invariant items.roots.size == listings.size

        for one in draft.beaten { items.replace(one.at, one.best) }
      }
    },
    () => links.find(listings, intake, batches),
  )

  var doubted = drafts.flat_map(draft => draft.doubted.map(one => one.at))
  joined = items.join_all(intake, linked, edit doubted)
  items.promote_newest(intake, doubted)

  stocks = parallel.filled_by(drafts.size, at => drafts[at].stock(intake, items.replaced))
  kept = stocks.sum(stock => stock.size()) - joined
  Reposts { stocks, kept, replaced: take items.replaced, items: items.roots }
}

// An ordinary price is better than any other, and then the newer listing is. So an item's best is
// the one that its doubtful prices are measured against.
inline fn is_better(intake: Intake, a: Position, b: Position) -> Bool {
  is_ordinary = intake.row(a).is_ordinary()
  if is_ordinary == intake.row(b).is_ordinary() { is_newer(intake, a, b) } else { is_ordinary }
}

// A usable listing counts as newer than an unusable one. On one date, so does the one with the
// higher id, and then the later in the input.
inline fn is_newer(intake: Intake, a: Position, b: Position) -> Bool {
  (intake.row(b).age_days(), intake.row(a).id, a) > (intake.row(a).age_days(), intake.row(b).id, b)
}

// Whether neither price is over three times the other.
inline fn are_near(a: Amount, b: Amount) -> Bool { max(a, b).units <= 3 * i128(min(a, b).units) }

// A product's stock, before it's known which listings stand. It has an entry for every listing, but
// all except each seller's best are `beaten`, and dropped. `doubted` are those of them that have
// doubtful prices, and so may yet stand.
data Draft { entries: List<u64>, grades: List<u8>, beaten: List<Beaten>, doubted: List<Beaten> }

// A listing, its seller's best, and that one's place in the draft.
data Beaten { at: Position, best: Position, slot: u32 }

inline fn entry_for(intake: Intake, at: Position) -> u64 {
  (u64(intake.region(at)) << 32) | u64(at)
}

fn one_per_seller(intake: Intake, shares: [Share]) -> Draft {
  claim result.is_of(intake.all)

  positions = intake.positions(shares)
  var entries = List.filled(positions.size, u64(0)), grades = List.filled(positions.size, u8(0))
  sellers = intake.map_rows(
    positions.size,
    turn => positions[turn],
    (turn, row) => {
      invariant every done in 0..turn {
        position_of(entries[done]) == positions[done]
          and positions[done] < intake.all.size
          and (grades[done] == dropped or intake.all[positions[done]].is_usable())
      }

      entries[turn] = entry_for(intake, positions[turn])
      grades[turn] = if row.is_usable() { row.grade } else { dropped }
      row.seller
    },
  )

  beaten = drop_all_but_best(intake, positions, sellers, edit grades)
  doubted = beaten.filter(one => intake.row(one.at).is_doubtful())
  Draft { entries, grades, beaten, doubted }
}

// A doubted listing that now stands for its item takes the place of its seller's best.
fn Draft.stock(self, intake: Intake, replaced: [u64]) -> Stock {
  proved require @is_of(intake.all)
  claim is_stock(result.items, intake.all)

  var entries = copy @entries, grades = copy @grades
  for one in @doubted {
    invariant every other in @doubted {
      has_slot(intake.all[other.at].seller, other.slot, entries, grades, intake.all)
    }

    if has_bit(replaced, one.at) { continue }
    (entries[one.slot], grades[one.slot]) = (entry_for(intake, one.at), intake.row(one.at).grade)
  }

  stock_of(entries, grades, intake.all)
}

// Drops each seller's listings but the best, and returns them.
inline fn drop_all_but_best(
  intake: Intake,
  positions: [Position],
  sellers: [SellerId],
  edit grades: [u8],
) -> List<Beaten> {
  proved require grades.size == sellers.size and positions.size == sellers.size
  proved require every turn, at in positions { intake.all.get(at)?.seller == sellers[turn] }
  claim share_slots(result, intake.all)
  claim every one in result {
    every turn in 0..grades.size {
      turn == one.slot or grades[turn] == dropped or intake.all.get(one.at)?.seller != sellers[turn]
    }
  }

  claim every turn in 0..grades.size {
    grades[turn] == dropped or grades[turn] == (old grades)[turn]
  }

  claim every j in 0..grades.size {
    every i in 0..j {
      grades[i] == dropped or grades[j] == dropped or sellers[i] != sellers[j]
    }
  }

  suspects = repeats.suspects(sellers.size, turn => hash_of(Int(sellers[turn])))
  var best = Map<SellerId, u32>(), losers = List<(u32, u32)>()
  best.reserve(suspects.size)
  for done, turn in suspects {
    invariant every other in 0..grades.size {
      grades[other] == dropped or grades[other] == (old grades)[other]
    }

    invariant every earlier in suspects[..done] {
      grades[earlier] == dropped or best.get(sellers[earlier]) == earlier
    }

    invariant every (at, seller) in losers {
      seller < best.size and intake.all.get(at)?.seller == best.key_at(seller)
    }

    invariant every seller, held in best { sellers.get(held) == seller and suspects.has(held) }

    seller = best.position_or_insert(sellers[turn], turn)
    held = best.value_at(seller)
    if held == turn { continue }
    wins = is_better(intake, positions[turn], positions[held])
    (loser, winner) = if wins { (held, turn) } else { (turn, held) }
    losers.push((positions[loser], u32(seller)))
    grades[loser] = dropped
    best.value_at(seller) = winner
  }

  losers.map(((at, seller)) => {
    slot = best.value_at(seller)
    Beaten { at, best: positions[slot], slot }
  })
}

// Makes a stock of the entries that weren't dropped.
inline fn stock_of(
  take entries: List<u64>,
  take grades: List<u8>,
  rows: ProofOnly<List<Row>>,
) -> Stock {
  proved require entries.size == grades.size and is_stock_once_dropped(entries, grades, rows)
  claim is_stock(result.items, rows)

  spec all = entries
  spec all_grades = grades
  spec var turns: List<Int> = []
  var kept = 0
  for turn in 0..entries.size {
    invariant 0 <= kept <= turn
      and turns.size == kept
      and entries.size == all.size
      and grades.size == all.size
    invariant every at in 0..kept {
      0 <= turns[at] < turn and entries[at] == all[turns[at]] and all_grades[turns[at]] != dropped
    }

    // No entry is kept twice.
    invariant every j in 0..kept {
      every i in 0..j { turns[i] < turns[j] }
    }

    (entries[kept], grades[kept]) = (entries[turn], grades[turn])
    spec turns = if grades[kept] != dropped { turns + [turn] } else { turns }
    kept += Int(grades[kept] != dropped)
  }

  prove is_stock(entries[..kept], rows)
  var stock = Groups.new(kept, grade_count, at => grades[at], at => entries[at])
  spec unsorted = stock.items
  for grade in 0..grade_count {
    invariant is_permutation(stock.items, unsorted)

    numbers.sort_u64s(edit stock.get(grade))
  }

  stock
}

// This stands in for the grade of a listing that's set aside.
const dropped: u8 = grade_count

// This is a union-find whose roots are the best listings, until `promote_newest` makes them those
// that stand. Even a listing that can't be used may show that two others are for one item.
//
// If a listing's bit in `replaced` is set, `betters` has a listing of the same item that's nearer
// to its root. For proofs, `roots` has that root.
type Items { betters: List<Position>, replaced: List<u64>, roots: ProofOnly<List<Position>> }
  claim @roots.size == @betters.size and @roots.size <= 64 * @replaced.size
  claim every at, root in @roots {
    if is_clear(@replaced, at) { root == at } else { @roots.get(@betters[at]) == root }
  }

fn Items.new(size: Size) -> Items {
  require size < 1 << 32
  claim result.roots.size == size

  Items {
    betters: List.filled(size, 0),
    replaced: List.filled(size.ceil_div(64), 0),
    roots: proof_only(range_list(0, size).map(at => u32.wrap(at))),
  }
}

inline fn Items.replace(edit self, at: Position, better: Position) {
  require at < @betters.size and better < @betters.size and not has_bit(@replaced, at)
  claim @keeps_together(old self) and @has_joined(Link { first: at, second: better })

  spec before = @roots
  @betters[at] = better
  @replaced[at / 64] |= u64(1) << Int(at % 64)
  @roots = proof_only(before.map(root => if root == at { before[better] } else { root }))
}

inline fn Items.best(self, at: Position) -> Position {
  require at < @betters.size
  claim result == @roots[at] and @roots.get(result) == result

  var best = at
  while has_bit(@replaced, best) { best = @betters[best] }
  best
}

// Joins the items of every link, and returns the number of usable listings that this replaces.
// Those that have doubtful prices are added to `doubted`.
inline fn Items.join_all(
  edit self,
  intake: Intake,
  linked: [List<Link>],
  edit doubted: List<Position>,
) -> Size {
  claim @roots.size == old @roots.size
  claim every part in linked {
    every link in part { @has_joined(link) }
  }

  // Most links are within one seller's stock, and say nothing new.
  news = parallel.map(linked, part => part.filter(link => @best(link.first) != @best(link.second)))
  spec start = self
  var count = 0
  for turn, part in news {
    invariant @keeps_together(start)
    invariant every earlier in news[..turn] {
      every link in earlier { @has_joined(link) }
    }

    spec before = self
    for link in part {
      intake.prefetch(@shorten(link.first))
      intake.prefetch(@shorten(link.second))
    }

    for done, link in part {
      invariant @keeps_together(before) and every earlier in part[..done] { @has_joined(earlier) }

      loser = @join(intake, link) else continue
      count += Int(intake.row(loser).is_usable())
      if intake.row(loser).is_doubtful() { doubted.push(loser) }
    }
  }

  count
}

// Returns the listing that's newly replaced, unless the two were already one item.
fn Items.join(edit self, intake: Intake, link: Link) -> Position? {
  claim @keeps_together(old self) and @has_joined(link)

  (a, b) = (@shorten(link.first), @shorten(link.second))
  if a == b { return none }
  (loser, winner) = if is_better(intake, a, b) { (b, a) } else { (a, b) }
  @replace(loser, winner)
  loser
}

// Has each item's newest listing stand for it, leaving out doubtful prices that aren't near its
// best's. `doubted` has every listing with a doubtful price that isn't a best.
fn Items.promote_newest(edit self, intake: Intake, doubted: [Position]) {
  claim @keeps_together(old self)

  // These are all found first, since a promotion would change what the rest are measured against.
  var believable = List<Position>()
  for at in doubted {
    best = @shorten(at)
    if are_near(intake.row(at).converted_price, intake.row(best).converted_price) {
      believable.push(at)
    }
  }

  for at in believable {
    if is_newer(intake, at, @shorten(at)) { @promote(at) }
  }
}

// Makes a listing the root of its item.
inline fn Items.promote(edit self, at: Position) {
  claim @keeps_together(old self)

  spec before = @roots
  best = @best(at)
  @betters[best] = at
  @replaced[best / 64] |= u64(1) << Int(best % 64)
  @replaced[at / 64] &= ~(u64(1) << Int(at % 64))
  @roots = proof_only(before.map(root => if root == best { at } else { root }))
}

// Returns the best listing of an item, and points those on the way straight at it.
inline fn Items.shorten(edit self, at: Position) -> Position {
  claim @roots == old @roots and @roots.get(at) == result and @roots.get(result) == result

  best = @best(at)
  var step = at
  while step != best {
    invariant @betters.size == @roots.size and @roots.get(step) == best

    step = replace(edit @betters[step], best)
  }

  best
}

inline fn has_bit(bits: [u64], at: Position) -> Bool { ((bits[at / 64] >> Int(at % 64)) & 1) == 1 }
