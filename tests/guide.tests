// A guide corrects the prices of other models, storage sizes and conditions.

import fairprice { Amount, Condition, Guide, GuideEntry, Listing, Name, Phone, Policy, Suggestion }
import ./fixtures {
  appraisal, asking, counts, five, from_seller, galaxy, market, range, rising, suggestion,
  usual_range,
}

fn usual() -> List<GuideEntry> {
  [
    :model("Galaxy A5x", "A52", 50),
    :model("Galaxy A5x", "A54", 100),
    :model("Galaxy A5x", "A56", 150),
    :storage(none, 64, 90),
    :storage(none, 128, 100),
    :storage(none, 256, 115),
    :condition(none, :for_parts, 30),
    :condition(none, :worn, 80),
    :condition(none, :good, 100),
    :condition(none, :like_new, 110),
  ]
}

fn lopsided() -> Guide {
  Guide.new([:model("Galaxy A5x", "A52", 1), :model("Galaxy A5x", "A54", 1_000_000)])
}

fn phone(model: Name = "A54", storage_gb: u16 = 128, condition: Condition = :good) -> Phone {
  Phone { ..galaxy(), model, storage_gb, condition }
}

fn guided(listings: [Listing], mine: Phone, entries: [GuideEntry] = usual()) -> Suggestion {
  suggestion(listings, phone: mine, guide: Guide.new(entries))
}

test "another storage size's prices are corrected, and keep their weights" {
  found = guided(five(), phone(storage_gb: 256))
  expect found.scope == :near_storage and found.counts == counts(5, 5, 5)
  expect found.range == range(5340, 5520, 5700) and found.uncorrected == 0
  best = found.strongest[0]
  expect best.converted_price == 5000 and best.adjusted_price == 5750 and best.weight == 0.5
}

test "a condition is corrected along with a storage size" {
  found = guided(five(), phone(storage_gb: 256, condition: :worn))
  expect found.range == range(4270, 4410, 4560) and found.uncorrected == 0
}

test "nothing is corrected without a guide, or by an empty one" {
  found = suggestion(five(), phone: phone(storage_gb: 256))
  expect found.range == usual_range and found.uncorrected == 5
  expect guided(five(), phone(storage_gb: 256), []) == found
}

test "a guide doesn't make a working phone comparable with one for parts" {
  expect appraisal(five(), phone: phone(condition: :for_parts), guide: Guide.new(usual()))
    == :too_few_sellers(counts(0, 0, 0))
}

fn mostly_a52s() -> List<Listing> { five()[..4] + asking(5, rising(12, 2290, 20), phone("A52")) }

test "a cheaper model sets my price only if there's no guide" {
  found = guided(mostly_a52s(), phone())
  expect found.scope == :related_models and found.counts == counts(16, 16, 16)
  expect found.range == range(4630, 4770, 4920) and found.uncorrected == 0

  unguided = suggestion(mostly_a52s())
  expect unguided.counts == counts(16, 16, 12)
  expect unguided.range == range(2320, 2400, 2480) and unguided.uncorrected == 12
}

test "a model that the guide lacks is used as it is" {
  found = guided(mostly_a52s() + asking(17, [4500], phone("A53")), phone())
  expect found.counts == counts(17, 17, 17)
  expect found.range == range(4620, 4760, 4910) and found.uncorrected == 1
}

test "a model that's in the guide is priced though nobody has listed it" {
  found = guided(five(), phone("A56", 256))
  expect found.scope == :related_models and found.counts == counts(5, 5, 5)
  expect found.range == range(8000, 8270, 8550) and found.uncorrected == 0
}

test "if the guide lacks my model, the other differences are still corrected" {
  found = guided(five(), phone("A57", 256))
  expect found.scope == :related_models and found.counts == counts(5, 5, 5)
  expect found.range == range(5340, 5520, 5700) and found.uncorrected == 5
}

test "a family that has storage values of its own uses only those" {
  entries = usual() + [:storage(" galaxy a5X", 128, 10), :storage("Galaxy A5x", 256, 13)]
  larger = guided(five(), phone(storage_gb: 256), entries)
  expect larger.range == range(6030, 6240, 6450) and larger.uncorrected == 0
  smaller = guided(five(), phone(storage_gb: 64), entries)
  expect smaller.range == usual_range and smaller.uncorrected == 5
}

test "a price is rounded once, with a half going to the even cent" {
  (listed, asked, mine, price): (Phone, Amount, Phone, Amount) = each(
    (phone(), 1000.30, phone(storage_gb: 256), 1150.34),
    (phone("A56", 64, :like_new), 1000.60, phone(), 673.80),
  )
  found =
    suggestion(asking(1, [asked], listed), Policy { min_sellers: 1 }, mine, Guide.new(usual()))
  expect found.strongest[0].adjusted_price == price and found.range == range(price, price, price)
}

test "a price that's corrected to a placeholder's number is still a price" {
  found = guided(asking(1, [2468; 5]), phone("A52"))
  expect found.scope == :related_models and found.counts == counts(5, 5, 5)
  expect found.range == range(1234, 1234, 1234)
}

test "a doubtful price is still doubtful once it's corrected" {
  expect appraisal(asking(1, [9999; 5]), phone: phone(storage_gb: 256), guide: Guide.new(usual()))
    == :too_few_sellers(counts(5, 5, 0))
}

test "a price that's corrected past the largest amount is counted, and not believed" {
  made = market(five()[..4] + asking(5, [5_000_000_000_000; 6], phone("A52")), guide: lopsided())
  expect made.appraise(phone()) == :too_few_sellers(counts(10, 10, 4))
  expect made.set_aside.is_empty()
}

test "a price that's corrected to zero is counted, and not believed" {
  made = market(
    asking(1, [4600, 4700, 4800, 4900], phone("A52")) + asking(5, [5000; 6]),
    guide: lopsided(),
  )
  expect made.appraise(phone("A52")) == :too_few_sellers(counts(10, 10, 4))
  expect made.set_aside.is_empty()
}

test "a seller's other listing doesn't replace a price that's corrected out of range" {
  lighter = Listing { ..from_seller(5, 6, 5000, 9), phone: phone("A53") }
  listings = five()[..4] + asking(5, [5_000_000_000_000], phone("A52")) + [lighter]
  expect appraisal(listings, guide: lopsided()) == :too_few_sellers(counts(6, 5, 4))
}

test "only the prices that were used count as uncorrected" {
  others = asking(5, [4800, 90_000], phone("A53"))
  outvoted = Listing { ..from_seller(1, 7, 4800), phone: phone("A53") }
  found = guided(five()[..4] + others + [outvoted], phone())
  expect found.counts == counts(7, 6, 5) and found.uncorrected == 1
}
