// A guide corrects the prices of other models, storage sizes and conditions.

import fairprice {
  Amount, Condition, Counts, Guide, GuideEntry, Listing, Market, Name, Phone, Policy, PriceRange,
  Rates, SellerId, Suggestion,
}
import ./fixtures { asking, days_ago, galaxy, suggestion, today }

fn usual() -> List<GuideEntry> {
  [
    :model("Galaxy A5x", "A52", 50),
    :model("Galaxy A5x", "A54", 100),
    :model("Galaxy A5x", "A56", 150),
    :storage(none, 64, 90),
    :storage(none, 128, 100),
    :storage(none, 256, 115),
    :condition(none, :for_parts, 30),
    :condition(none, :worn, 80),
    :condition(none, :good, 100),
    :condition(none, :like_new, 110),
  ]
}

fn lopsided() -> List<GuideEntry> {
  [:model("Galaxy A5x", "A52", 1), :model("Galaxy A5x", "A54", 1_000_000)]
}

fn phone(model: Name = "A54", storage_gb: u16 = 128, condition: Condition = :good) -> Phone {
  Phone { ..galaxy(), model, storage_gb, condition }
}

fn selling(sold: Phone, first_id: Int, prices: [Amount]) -> List<Listing> {
  asking(first_id, prices).map(listing => Listing { ..listing, phone: sold })
}

fn five() -> List<Listing> { asking(1, [4600, 4700, 4800, 4900, 5000]) }

fn guided(listings: [Listing], mine: Phone, entries: [GuideEntry] = usual()) -> Suggestion {
  suggestion(listings, phone: mine, guide: Guide.new(entries))
}

fn market(listings: [Listing], entries: [GuideEntry] = usual()) -> Market {
  Market.new(listings, Rates.new("MXN", []), "MXN", today, guide: Guide.new(entries))
}

fn range(low: Amount, price: Amount, high: Amount) -> PriceRange { PriceRange { low, price, high } }

fn counts(items: Size, sellers: Size, used: Size) -> Counts { Counts { items, sellers, used } }

test "another storage size's prices are corrected, and keep their weights" {
  found = guided(five(), phone(storage_gb: 256))
  expect found.scope == :near_storage and found.counts == counts(5, 5, 5)
  expect found.range == range(5340, 5520, 5700) and found.uncorrected == 0
  best = found.strongest[0]
  expect best.converted_price == 5000 and best.adjusted_price == 5750 and best.weight == 0.5
}

test "a condition is corrected along with a storage size" {
  found = guided(five(), phone(storage_gb: 256, condition: :worn))
  expect found.range == range(4270, 4410, 4560) and found.uncorrected == 0
}

test "nothing is corrected without a guide, or by an empty one" {
  found = suggestion(five(), phone: phone(storage_gb: 256))
  expect found.range == range(4640, 4800, 4960) and found.uncorrected == 5
  expect guided(five(), phone(storage_gb: 256), []) == found
}

test "a guide doesn't make a working phone comparable with one for parts" {
  expect market(five()).appraise(phone(condition: :for_parts)) == :too_few_sellers(counts(0, 0, 0))
}

fn mostly_a52s() -> List<Listing> {
  five()[..4] + selling(phone("A52"), 5, List.filled_by(12, at => Amount(2290 + 20 * at)))
}

test "a cheaper model sets my price only if there's no guide" {
  found = guided(mostly_a52s(), phone())
  expect found.scope == :related_models and found.counts == counts(16, 16, 16)
  expect found.range == range(4630, 4770, 4920) and found.uncorrected == 0

  unguided = suggestion(mostly_a52s())
  expect unguided.counts == counts(16, 16, 12)
  expect unguided.range == range(2320, 2400, 2480) and unguided.uncorrected == 12
}

test "a model that the guide lacks is used as it is" {
  found = guided(mostly_a52s() + selling(phone("A53"), 17, [4500]), phone())
  expect found.counts == counts(17, 17, 17)
  expect found.range == range(4620, 4760, 4910) and found.uncorrected == 1
}

test "a model that's in the guide is priced though nobody has listed it" {
  found = guided(five(), phone("A56", 256))
  expect found.scope == :related_models and found.counts == counts(5, 5, 5)
  expect found.range == range(8000, 8270, 8550) and found.uncorrected == 0
}

test "if the guide lacks my model, the other differences are still corrected" {
  found = guided(five(), phone("A57", 256))
  expect found.scope == :related_models and found.counts == counts(5, 5, 5)
  expect found.range == range(5340, 5520, 5700) and found.uncorrected == 5
}

test "a family that has storage values of its own uses only those" {
  entries = usual() + [:storage(" galaxy a5X", 128, 10), :storage("Galaxy A5x", 256, 13)]
  larger = guided(five(), phone(storage_gb: 256), entries)
  expect larger.range == range(6030, 6240, 6450) and larger.uncorrected == 0
  smaller = guided(five(), phone(storage_gb: 64), entries)
  expect smaller.range == range(4640, 4800, 4960) and smaller.uncorrected == 5
}

test "a price is rounded once, with a half going to the even cent" {
  (listed, asked, mine, price): (Phone, Amount, Phone, Amount) = each(
    (phone(), 1000.30, phone(storage_gb: 256), 1150.34),
    (phone("A56", 64, :like_new), 1000.60, phone(), 673.80),
  )
  found =
    suggestion(selling(listed, 1, [asked]), Policy { min_sellers: 1 }, mine, Guide.new(usual()))
  expect found.strongest[0].adjusted_price == price and found.range == range(price, price, price)
}

test "a price that's corrected to a placeholder's number is still a price" {
  found = guided(asking(1, [2468; 5]), phone("A52"))
  expect found.scope == :related_models and found.counts == counts(5, 5, 5)
  expect found.range == range(1234, 1234, 1234)
}

test "a doubtful price is still doubtful once it's corrected" {
  expect market(asking(1, [9999; 5])).appraise(phone(storage_gb: 256))
    == :too_few_sellers(counts(5, 5, 0))
}

test "a price that's corrected past the largest amount is counted, and not believed" {
  made = market(five()[..4] + selling(phone("A52"), 5, [5_000_000_000_000; 6]), lopsided())
  expect made.appraise(phone()) == :too_few_sellers(counts(10, 10, 4))
  expect made.set_aside.is_empty()
}

test "so is one that's corrected to zero" {
  made =
    market(selling(phone("A52"), 1, [4600, 4700, 4800, 4900]) + asking(5, [5000; 6]), lopsided())
  expect made.appraise(phone("A52")) == :too_few_sellers(counts(10, 10, 4))
  expect made.set_aside.is_empty()
}

test "its seller's other listing doesn't replace such a price" {
  lighter = Listing {
    ..selling(phone("A53"), 6, [5000])[0],
    seller: SellerId(5),
    posted: days_ago(9),
  }

  listings = five()[..4] + selling(phone("A52"), 5, [5_000_000_000_000]) + [lighter]
  expect market(listings, lopsided()).appraise(phone()) == :too_few_sellers(counts(6, 5, 4))
}

test "only the prices that were used count as uncorrected" {
  others = selling(phone("A53"), 5, [4800, 90_000])
  outvoted = Listing { ..selling(phone("A53"), 7, [4800])[0], seller: SellerId(1) }
  found = guided(five()[..4] + others + [outvoted], phone())
  expect found.counts == counts(7, 6, 5) and found.uncorrected == 1
}
