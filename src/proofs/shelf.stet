// Which variant a row is of, and when its adjusted price is just its converted one.

part of shelf

pub proof fn runs_have_their_variants(shelf: Shelf) {
  claim every (variant, run) in shelf.variants {
    every row in run.start..run.end { shelf.variant_of(row) == variant }
  }
}

pub proof fn every_row_has_a_variant(shelf: Shelf) {
  claim every row in 0..shelf.offers.size { shelf.variant_of(row) is not none }
}

pub proof fn prices_are_unchanged(shelf: Shelf, mine: Variant) {
  claim every row in 0..shelf.offers.size {
    if shelf.guide.is_level() or shelf.variant_of(row) == mine {
      shelf.price(row, mine) == shelf.offers[row].converted_price
    }
  } by {
    every_row_has_a_variant(shelf)
    corrections.is_unchanged(
      shelf.guide,
      shelf.offers[row].converted_price,
      shelf.variant_of(row) else mine,
      mine,
    )
  }
}

pub proof fn lacking_models_share_prices(shelf: Shelf, mine: Variant) {
  require not shelf.guide.has_model(mine.model)
  claim every row: Int {
    shelf.price(row, mine) == shelf.price(row, Variant { ..mine, model: names.unknown })
  }

  corrections.lacking_models_are_alike(shelf.guide, mine)
}
