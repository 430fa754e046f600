fn failure(entries: [GuideEntry]) -> BadGuide? {
  _ = Guide.new(entries) catch bad { return bad }
  none
}

fn each_kind(value: Int) -> GuideEntry {
  each(
    GuideEntry.model("Galaxy A5x", "A54", value),
    GuideEntry.storage(none, 128, value),
    GuideEntry.storage("Galaxy A5x", 128, value),
    GuideEntry.condition(none, :good, value),
    GuideEntry.condition("Galaxy A5x", :good, value),
  )
}

test "a value out of range is a failure that names its entry" {
  entry = each_kind(each(0, -1, 1_000_001, Int.min_value(), Int.max_value()))
  expect failure([:storage(none, 64, 90), entry]) == BadGuide { entry, fault: :out_of_range }
}

test "a value at either end of the range is accepted, and may be repeated" {
  entry = each_kind(each(1, 1_000_000))
  expect failure([entry, entry]) is none
}

test "two values for one thing are a failure, however its names are spelled" {
  (first, second) = each(
    (GuideEntry.model("Galaxy A5x", "A54", 100), GuideEntry.model("Galaxy A5x", " a54", 101)),
    (GuideEntry.model("Edición", "A54", 100), GuideEntry.model("EDICION ", "A54", 101)),
    (GuideEntry.storage(none, 128, 100), GuideEntry.storage(none, 128, 101)),
    (GuideEntry.storage("Moto G", 128, 100), GuideEntry.storage(" moto g", 128, 101)),
    (GuideEntry.condition(none, :worn, 80), GuideEntry.condition(none, :worn, 81)),
    (GuideEntry.condition("Moto G", :worn, 80), GuideEntry.condition("MOTO G", :worn, 81)),
  )
  expect failure([first, second]) == BadGuide { entry: second, fault: :conflicting }
  expect failure([second, first]) == BadGuide { entry: first, fault: :conflicting }
}

test "two spellings may have one value, and two families may have different ones" {
  second =
    each(GuideEntry.model("Galaxy A5x", " a54", 100), GuideEntry.model("Oppo A", " a54", 101))
  expect failure([:model("Galaxy A5x", "A54", 100), second]) is none
}

test "a family's own value doesn't contradict a general one, even if its name folds to nothing" {
  family: Name = each("Galaxy A5x", "\u{301}")
  expect failure([:storage(none, 128, 100), :storage(family, 128, 10)]) is none
  expect failure([:condition(none, :good, 100), :condition(family, :good, 10)]) is none
}

test "a failure says which entry is wrong, and how" {
  repeated = BadGuide { entry: :model("Galaxy A5x", "A54", 101), fault: :conflicting }
  expect "{repeated}" == "the value 101 for A54 in Galaxy A5x differs from an earlier one"
  zero = BadGuide { entry: :storage(none, 128, 0), fault: :out_of_range }
  expect "{zero}" == "the value 0 for 128 GB in general isn't from 1 to 1,000,000"
}
