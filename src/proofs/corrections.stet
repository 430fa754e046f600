// When a correction leaves a price alone, and when two phones get the same ones.

part of corrections

pub proof fn is_unchanged(values: FamilyGuide, price: Amount, listed: Variant, mine: Variant) {
  require 0 < price.units <= Int.max_value(), values.is_level() or listed == mine
  claim values.corrected(price, listed, mine) == price
}

// This is why one stored answer serves every unlisted model that the guide lacks.
pub proof fn lacking_models_are_alike(values: FamilyGuide, mine: Variant) {
  require not values.has_model(mine.model)
  claim every price: Amount {
    every listed: Variant {
      values.corrected(price, listed, mine)
        == values.corrected(price, listed, Variant { ..mine, model: unknown })
    }
  }
}
