// Works out which listings advertise the same item, and which one stands for it.

part proofs/reposts

import parallel
import sorted/numbers
import ./batch { Position, Row }
import ./buckets { Buckets }
import ./cache { hash_of }
import ./groups { Groups }
import ./intake { Intake, Share, are_in_buckets }
import ./items { Items, keeps_together }
import ./links { Link }
import ./listing { Listing, SellerId }
import ./repeats
import ./rules
import ./standing { Standing, is_better_anchor }

// One usable listing of a product from each seller, in a group for each grade. Each entry has a
// region above a position, and they're in order.
pub type Stock = Groups<u64>

pub const grade_count = 5

pub inline fn position_of(entry: u64) -> Position { u32.wrap(entry) }
pub inline fn region_of(entry: u64) -> u32 { u32(entry >> 32) }

// Whether every entry is for a usable row, and no two are from one seller.
pub spec fn is_stock(entries: [u64], rows: [Row]) -> Bool {
  (every entry in entries {
    position_of(entry) < rows.size and rows[position_of(entry)].is_usable()
  })
    and every j in 0..entries.size {
      every i in 0..j {
        rows[position_of(entries[i])].seller != rows[position_of(entries[j])].seller
      }
    }
}

// `stocks` has one for each of the intake's products. A listing in a stock may still be a repost
// by its id or its fingerprint. `kept` is the number that aren't.
pub type Reposts {
  pub readonly standing: Standing,
  pub readonly stocks: List<Stock>,
  pub readonly kept: Size,
}

pub spec fn Reposts.has_stocks_of(self, intake: Intake) -> Bool {
  every stock in @stocks { is_stock(stock.items, intake.all) }
}

pub fn Reposts.find(listings: [Listing], intake: Intake, take batches: List<Buckets>) -> Reposts {
  proved require are_in_buckets(listings, batches) and links.has_ids_of(intake, listings)
  claim result.has_stocks_of(intake) and rules.are_items(result.standing.items, listings)

  drafts = parallel.filled_by(
    intake.products.size,
    at => one_per_seller(intake, intake.products.value_at(at)),
  )

  var items = Items.new(listings.size)
  (_, linked) = parallel.both_complete(
    () => {
      for draft in drafts {
        invariant items.roots.size == listings.size

        for one in draft.beaten { items.attach(one.at, one.best) }
      }
    },
    () => links.find(listings, intake, batches),
  )

  joined = join_all(edit items, intake, linked)
  standing = Standing.new(intake, items)

  stocks = parallel.filled_by(drafts.size, at => drafts[at].stock(intake, standing))
  kept = stocks.sum(stock => stock.size()) - joined
  Reposts { standing, stocks, kept }
}

// Joins the items of every link, with the better anchor as their root. Returns the number of usable
// listings that are no longer roots.
inline fn join_all(edit items: Items, intake: Intake, linked: [List<Link>]) -> Size {
  claim keeps_together(old items.roots, items.roots)
  claim every part in linked {
    every link in part { items.has_joined(link) }
  }

  // Most links are within one seller's stock, and say nothing new.
  news = parallel.map(
    linked,
    part => part.filter(link => items.root(link.first) != items.root(link.second)),
  )
  var count = 0
  for turn, part in news {
    invariant keeps_together(old items.roots, items.roots)
    invariant every earlier in news[..turn] {
      every link in earlier { items.has_joined(link) }
    }

    spec before = items.roots
    for link in part {
      intake.prefetch(items.find(link.first))
      intake.prefetch(items.find(link.second))
    }

    for done, link in part {
      invariant keeps_together(before, items.roots)
      invariant every earlier in part[..done] { items.has_joined(earlier) }

      loser = join(edit items, intake, link) else continue
      count += Int(intake.row(loser).is_usable())
    }
  }

  count
}

// Returns the listing that's no longer a root, unless the two were already one item.
fn join(edit items: Items, intake: Intake, link: Link) -> Position? {
  claim keeps_together(old items.roots, items.roots) and items.has_joined(link)

  (a, b) = (items.find(link.first), items.find(link.second))
  if a == b { return none }
  (loser, winner) = if is_better_anchor(intake, a, b) { (b, a) } else { (a, b) }
  items.attach(loser, winner)
  loser
}

// A product's stock, before it's known which listings stand. It has an entry for every listing, but
// all except each seller's best are `beaten`, and dropped. `doubted` are those of them that have
// doubtful prices, and so may yet stand.
data Draft { entries: List<u64>, grades: List<u8>, beaten: List<Beaten>, doubted: List<Beaten> }

// A listing, its seller's best, and that one's place in the draft.
data Beaten { at: Position, best: Position, slot: u32 }

inline fn entry_for(intake: Intake, at: Position) -> u64 {
  (u64(intake.region(at)) << 32) | u64(at)
}

fn one_per_seller(intake: Intake, shares: [Share]) -> Draft {
  claim result.is_of(intake.all)

  positions = intake.positions(shares)
  var entries = List.filled(positions.size, u64(0)), grades = List.filled(positions.size, u8(0))
  sellers = intake.map_rows(
    positions.size,
    turn => positions[turn],
    (turn, row) => {
      invariant every done in 0..turn {
        position_of(entries[done]) == positions[done]
          and positions[done] < intake.all.size
          and (grades[done] == dropped or intake.all[positions[done]].is_usable())
      }

      entries[turn] = entry_for(intake, positions[turn])
      grades[turn] = if row.is_usable() { row.grade } else { dropped }
      row.seller
    },
  )

  beaten = drop_all_but_best(intake, positions, sellers, edit grades)
  doubted = beaten.filter(one => intake.row(one.at).is_doubtful())
  Draft { entries, grades, beaten, doubted }
}

// A doubted listing that now stands for its item takes the place of its seller's best.
fn Draft.stock(self, intake: Intake, standing: Standing) -> Stock {
  proved require @is_of(intake.all)
  claim is_stock(result.items, intake.all)

  var entries = copy @entries, grades = copy @grades
  for one in @doubted {
    invariant every other in @doubted {
      has_slot(intake.all[other.at].seller, other.slot, entries, grades, intake.all)
    }

    if standing.is_replaced(one.at) { continue }
    (entries[one.slot], grades[one.slot]) = (entry_for(intake, one.at), intake.row(one.at).grade)
  }

  stock_of(entries, grades, intake.all)
}

// Drops each seller's listings but the best, and returns them.
inline fn drop_all_but_best(
  intake: Intake,
  positions: [Position],
  sellers: [SellerId],
  edit grades: [u8],
) -> List<Beaten> {
  proved require grades.size == sellers.size and positions.size == sellers.size
  proved require every turn, at in positions { intake.all.get(at)?.seller == sellers[turn] }
  claim share_slots(result, intake.all)
  claim every one in result {
    every turn in 0..grades.size {
      turn == one.slot or grades[turn] == dropped or intake.all.get(one.at)?.seller != sellers[turn]
    }
  }

  claim every turn in 0..grades.size {
    grades[turn] == dropped or grades[turn] == (old grades)[turn]
  }

  claim every j in 0..grades.size {
    every i in 0..j {
      grades[i] == dropped or grades[j] == dropped or sellers[i] != sellers[j]
    }
  }

  suspects = repeats.suspects(sellers.size, turn => hash_of(Int(sellers[turn])))
  var best = Map<SellerId, u32>(), losers = List<(u32, u32)>()
  best.reserve(suspects.size)
  for done, turn in suspects {
    invariant every other in 0..grades.size {
      grades[other] == dropped or grades[other] == (old grades)[other]
    }

    invariant every earlier in suspects[..done] {
      grades[earlier] == dropped or best.get(sellers[earlier]) == earlier
    }

    invariant every (at, seller) in losers {
      seller < best.size and intake.all.get(at)?.seller == best.key_at(seller)
    }

    invariant every seller, held in best { sellers.get(held) == seller and suspects.has(held) }

    seller = best.position_or_insert(sellers[turn], turn)
    held = best.value_at(seller)
    if held == turn { continue }
    wins = is_better_anchor(intake, positions[turn], positions[held])
    (loser, winner) = if wins { (held, turn) } else { (turn, held) }
    losers.push((positions[loser], u32(seller)))
    grades[loser] = dropped
    best.value_at(seller) = winner
  }

  losers.map(((at, seller)) => {
    slot = best.value_at(seller)
    Beaten { at, best: positions[slot], slot }
  })
}

// Makes a stock of the entries that weren't dropped.
inline fn stock_of(
  take entries: List<u64>,
  take grades: List<u8>,
  rows: ProofOnly<List<Row>>,
) -> Stock {
  proved require entries.size == grades.size and is_stock_once_dropped(entries, grades, rows)
  claim is_stock(result.items, rows)

  spec all = entries
  spec all_grades = grades
  spec var turns: List<Int> = []
  var kept = 0
  for turn in 0..entries.size {
    invariant 0 <= kept <= turn
      and turns.size == kept
      and entries.size == all.size
      and grades.size == all.size
    invariant every at in 0..kept {
      0 <= turns[at] < turn and entries[at] == all[turns[at]] and all_grades[turns[at]] != dropped
    }

    // No entry is kept twice.
    invariant every j in 0..kept {
      every i in 0..j { turns[i] < turns[j] }
    }

    (entries[kept], grades[kept]) = (entries[turn], grades[turn])
    spec turns = if grades[kept] != dropped { turns + [turn] } else { turns }
    kept += Int(grades[kept] != dropped)
  }

  prove is_stock(entries[..kept], rows)
  var stock = Groups.new(kept, grade_count, at => grades[at], at => entries[at])
  spec unsorted = stock.items
  for grade in 0..grade_count {
    invariant is_permutation(stock.items, unsorted)

    numbers.sort_u64s(edit stock.get(grade))
  }

  stock
}

// This stands in for the grade of a listing that's set aside.
const dropped: u8 = grade_count
