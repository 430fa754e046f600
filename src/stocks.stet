// Sorts out a product's listings, and keeps those that stand for items, ready to go on a shelf.

import sorted/numbers
import ./batch { Position, Row }
import ./groups { Groups }
import ./intake { Intake }
import ./links { Link, are_linked }
import ./standing { Standing, is_better_anchor }

// A product's usable listings that stand for their items, in a group for each grade. Each entry has
// a region above a position, and they're in order.
pub type Stock = Groups<u64>

pub const grade_count = 5

pub inline fn position_of(entry: u64) -> Position { u32.wrap(entry) }
pub inline fn region_of(entry: u64) -> u32 { u32(entry >> 32) }

// Whether every entry is for a usable row that stands, and no two are from one seller.
pub spec fn is_stock(entries: [u64], rows: [Row], standing: Standing) -> Bool {
  (every entry in entries {
    position_of(entry) < rows.size
      and rows[position_of(entry)].is_usable()
      and standing.stands(position_of(entry))
  })
    and every j in 0..entries.size {
      every i in 0..j {
        rows[position_of(entries[i])].seller != rows[position_of(entries[j])].seller
      }
    }
}

// All of a product's listings, before it's known which stand. Their rows are scattered in memory,
// so one pass reads both what a stock needs, and the links from each listing to its seller's best.
pub type Lot { entries: List<u64>, grades: List<u8>, pub readonly links: List<Link> }

// This stands in for the grade of a listing that can't be used.
const unusable: u8 = grade_count

// Whether it has no listing twice, and each seller's are linked.
pub spec fn Lot.is_of(self, rows: [Row]) -> Bool {
  @entries.size == @grades.size
    and (every turn, entry in @entries {
      position_of(entry) < rows.size
        and (@grades[turn] == unusable or rows[position_of(entry)].is_usable())
    })
    and every j in 0..@entries.size {
      every i in 0..j {
        (a, b) = (position_of(@entries[i]), position_of(@entries[j]))
        a != b and (rows[a].seller != rows[b].seller or are_linked(@links, a, b))
      }
    }
}

pub fn Lot.read(intake: Intake, product: Size) -> Lot {
  claim result.is_of(intake.all)

  positions = intake.positions(product)
  var entries = List.filled(positions.size, u64(0)), grades = List.filled(positions.size, u8(0))
  sellers = intake.map_rows(
    positions.size,
    turn => positions[turn],
    (turn, row) => {
      invariant every done in 0..turn {
        position_of(entries[done]) == positions[done]
          and positions[done] < intake.all.size
          and (grades[done] == unusable or intake.all[positions[done]].is_usable())
      }

      entries[turn] = (u64(intake.region(positions[turn])) << 32) | u64(positions[turn])
      grades[turn] = if row.is_usable() { row.grade } else { unusable }
      row.seller
    },
  )

  by_seller = links.by_seller(positions, sellers, (a, b) => is_better_anchor(intake, a, b))

  // A seller's listings were linked by their turns, and a lot speaks of their entries.
  prove every turn, at in positions {
    position_of(entries[turn]) == at and intake.all.get(at)?.seller == sellers[turn]
  }

  Lot { entries, grades, links: by_seller }
}

// A seller's listings in a lot are all for one item, so at most one of them stands.
pub fn Lot.stock(self, intake: Intake, standing: Standing) -> Stock {
  proved require @is_of(intake.all) and standing.items.size == intake.all.size
  proved require every link in @links {
    standing.items.get(link.first) == standing.items.get(link.second)
  }

  claim is_stock(result.items, intake.all, standing)

  var entries = List.filled(@entries.size, u64(0)), grades = List.filled(@entries.size, u8(0))
  var kept = 0
  spec var turns: List<Int> = []
  for turn, entry in @entries {
    invariant 0 <= kept <= turn and turns.size == kept
    invariant every at in 0..kept {
      0 <= turns[at] < turn
        and entries[at] == @entries[turns[at]]
        and @grades[turns[at]] != unusable
        and standing.stands(position_of(entries[at]))
    }

    // No entry is kept twice.
    invariant every j in 0..kept {
      every i in 0..j { turns[i] < turns[j] }
    }

    // Every entry is written, and then kept or overwritten, since a branch would be mispredicted.
    (entries[kept], grades[kept]) = (entry, @grades[turn])
    is_kept = (@grades[turn] != unusable) & (not standing.is_replaced(position_of(entry)))
    spec turns = if is_kept { turns + [turn] } else { turns }
    kept += Int(is_kept)
  }

  prove is_stock(entries[..kept], intake.all, standing)
  var stock = Groups.new(kept, grade_count, at => grades[at], at => entries[at])
  spec unsorted = stock.items
  for grade in 0..grade_count {
    invariant is_permutation(stock.items, unsorted)

    numbers.sort_u64s(edit stock.get(grade))
  }

  stock
}
