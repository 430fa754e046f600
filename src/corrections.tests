import ./guide { GuideEntry }
import ./listing { Condition, Name }

const largest = Amount.units(Int.max_value())

// The correction from a phone of the family Galaxy A5x to a good 128 GB A54.
fn correction_from(
  entries: [GuideEntry],
  model: Str,
  storage_gb: u16,
  condition: Condition,
) -> Correction {
  var names = Names.new()
  (family, a54) = (names.number("Galaxy A5x"), names.number("A54"))
  values = NumberedGuide.new(Guide.new(entries), edit names).for_family(family)
  listed = Variant { model: names.find(model), storage_gb, grade: condition.grade }
  values.correction(listed, Variant { model: a54, storage_gb: 128, grade: Condition.good.grade })
}

fn general() -> List<GuideEntry> {
  [
    :storage(none, 64, 2),
    :storage(none, 128, 3),
    :condition(none, :worn, 5),
    :condition(none, :good, 7),
  ]
}

test "each difference multiplies by my value, and divides by the listing's" {
  entries = general() + [:model("galaxy a5x", " a52", 11), :model("GALAXY A5X", "A54", 13)]
  expect correction_from(entries, "A54", 128, :good) == Correction {}
  expect correction_from(entries, "A54", 64, :good) == Correction { times: 3, over: 2 }
  expect correction_from(entries, "A52", 64, :worn)
    == Correction { times: 3 * 7 * 13, over: 2 * 5 * 11 }
}

test "a difference that lacks either value is left out, and the others aren't" {
  (here, elsewhere): (Name, Name) = each(("A52", "A54"), ("A54", "A52"))
  entries = general() + [:model("Galaxy A5x", here, 11), :model("Oppo A", elsewhere, 13)]
  expect correction_from(entries, "A52", 64, :good)
    == Correction { times: 3, over: 2, is_complete: false }
}

test "a family's own value hides the general ones of its kind, and only from that family" {
  (entry, expected) = each(
    (
      GuideEntry.storage("Galaxy A5x", 128, 9),
      Correction { times: 7, over: 5, is_complete: false },
    ),
    (
      GuideEntry.condition("Galaxy A5x", :like_new, 9),
      Correction { times: 3, over: 2, is_complete: false },
    ),
    (GuideEntry.storage("Oppo A", 128, 9), Correction { times: 21, over: 10 }),
  )
  expect correction_from(general() + [entry], "A54", 64, :worn) == expected
}

test "a half goes to the even cent" {
  halved = Correction { times: 1, over: 2 }
  expect halved.apply(0.03) == 0.02 and halved.apply(0.05) == 0.02
}

test "there's no price if it's corrected to zero or past the largest amount" {
  expect Correction { times: 1, over: 2 }.apply(0.01) is none
  most = Int(1_000_000).pow(3)
  expect Correction { times: most, over: most - 1 }.apply(largest) is none
  expect Correction { times: most - 1, over: most }.apply(largest) == largest - 0.09
  expect Correction { times: 7, over: 1 }.apply(Amount.units(largest.units / 7)) == largest
}
