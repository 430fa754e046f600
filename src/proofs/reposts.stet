// The terms in which the steps that merge reposts are proved.

part of reposts

// Whether the entries that aren't dropped would make a stock.
spec fn is_stock_once_dropped(entries: [u64], grades: [u8], rows: [Row]) -> Bool {
  require entries.size == grades.size

  (every at, entry in entries {
    position_of(entry) < rows.size
      and (grades[at] == dropped or rows[position_of(entry)].is_usable())
  })
    and every j in 0..entries.size {
      every i in 0..j {
        grades[i] == dropped
          or grades[j] == dropped
          or rows[position_of(entries[i])].seller != rows[position_of(entries[j])].seller
      }
    }
}

// Whether a draft would make a stock, whichever of its doubted listings take their slots.
spec fn Draft.is_of(self, rows: [Row]) -> Bool {
  @entries.size == @grades.size
    and is_stock_once_dropped(@entries, @grades, rows)
    and (every one in @doubted {
      one.at < rows.size
        and rows[one.at].is_usable()
        and has_slot(rows[one.at].seller, one.slot, @entries, @grades, rows)
    })
    and share_slots(@doubted, rows)
}

// Whether every entry of a seller's is dropped, but for the one at `slot`.
spec fn has_slot(seller: SellerId, slot: Int, entries: [u64], grades: [u8], rows: [Row]) -> Bool {
  every turn, entry in entries {
    turn == slot or grades.get(turn) == dropped or rows.get(position_of(entry))?.seller != seller
  }
}

// Whether each seller's listings have the same slot.
spec fn share_slots(beaten: [Beaten], rows: [Row]) -> Bool {
  every a in beaten {
    every b in beaten {
      a.slot == b.slot or rows.get(a.at)?.seller != rows.get(b.at)?.seller
    }
  }
}
