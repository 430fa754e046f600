// Why a shelf has no seller twice for one product: each row has its own slot in a stock.

part of shelving

spec fn offer_for(rows: [Row], entry: u64) -> Offer {
  row = rows.get(position_of(entry))
    else return Offer { id: ListingId(0), seller: SellerId(0), converted_price: 0 }
  offer_of(row, position_of(entry))
}

// Where an entry came from: its product's turn, and its slot in that product's stock.
spec data Origin { turn: Int, slot: Int }

// Whether each entry is the one at its origin.
spec fn are_traced(entries: [u64], origins: [Origin], merged: Reposts, products: [Size]) -> Bool {
  every row, origin in origins {
    row < entries.size
      and products.get(origin.turn) is some(number)
      and merged.stocks.get(number) is some(stock)
      and stock.items.get(origin.slot) == entries[row]
  }
}

// Whether the origins all differ, and come before a slot of a turn.
spec fn are_before(origins: [Origin], turn: Int, slot: Int) -> Bool {
  (every origin in origins {
    origin.turn < turn or (origin.turn == turn and origin.slot < slot)
  })
    and every j in 0..origins.size {
      every i in 0..j { origins[i] != origins[j] }
    }
}

// Whether each variant's rows came from a product with its model and storage size.
spec fn are_labeled(
  variants: [(Variant, Run)],
  origins: [Origin],
  intake: Intake,
  products: [Size],
) -> Bool {
  every (variant, run) in variants {
    every row in run.start..run.end {
      origins.get(row) is some(origin)
        and products.get(origin.turn) is some(number)
        and number < intake.products.size
        and intake.products.key_at(number).model == variant.model
        and intake.products.key_at(number).storage_gb == variant.storage_gb
    }
  }
}
