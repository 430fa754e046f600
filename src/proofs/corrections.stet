// When two phones get the same corrections.

part of corrections

// This is why one stored answer serves every unlisted model that the guide lacks.
pub proof fn lacking_models_are_alike(values: FamilyGuide, mine: Variant) {
  require not values.has_model(mine.model)
  claim every price: Amount {
    every listed: Variant {
      values.corrected(price, listed, mine)
        == values.corrected(price, listed, Variant { ..mine, model: unknown })
    }
  }
}
