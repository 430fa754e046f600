// Which variant a row is of, and when its adjusted price is just its converted one.

part of shelf

pub proof fn runs_have_their_variants(shelf: Shelf) {
  claim every (variant, run) in shelf.variants {
    every row in run.start..run.end { shelf.variant_of(row) == variant }
  }
}

pub proof fn prices_are_unchanged(shelf: Shelf, mine: Variant) {
  claim every row in 0..shelf.offers.size {
    if shelf.guide.has_equal_values() or shelf.variant_of(row) == mine {
      shelf.price(row, mine) == shelf.offers[row].converted_price
    }
  }
}

pub proof fn lacking_models_share_prices(shelf: Shelf, mine: Variant) {
  require not shelf.guide.has_model(mine.model)
  claim every row: Int {
    shelf.price(row, mine) == shelf.price(row, Variant { ..mine, model: names.unknown })
  }

  corrections.lacking_models_are_alike(shelf.guide, mine)
}
