import random
import /tests/comparison { Comparison }
import /tests/harms
import /tests/plain
import /tests/sample { Sample }
import ./listing { Name, SellerId }
import ./batch

// The number of answers that are stored for models that nobody has listed.
fn unlisted_answers(made: Market) -> Int {
  made.families.values().sum(one => one.answers.count((wanted, _) => wanted.model == names.unknown))
}

test "stored answers for unlisted models do no harm, from one batch or two" {
  var rng = random.new(5)
  (size, shops) = each((15_000, 0), (15_000, 300), (batch.batch_size + 5000, 300))
  var given = Sample.random(edit rng, size, 1)

  // With shops, a region's own listings often outvote the same seller's from elsewhere.
  for at, edit listing in given.listings {
    if at % 3 == 0 and shops > 0 { listing.seller = SellerId(rng.below(shops)) }
  }

  made = given.market()
  expect unlisted_answers(made) >= 3

  phones = ["Salta", "Córdoba", "Nowhere"].map(region => Phone {
    ..sample.base_phone(),
    model: "Unlisted",
    region,
  })

  expect phones.all(phone => made.appraise(phone) is :suggested(_))
  expect harms.first_harm(given, made, phones) is none
}

test "a policy that asks for more sellers than a panel usually has still gets stored answers" {
  var rng = random.new(5)
  given = Sample { ..Sample.random(edit rng, 15_000, 1), policy: Policy { min_sellers: 500 } }
  expect unlisted_answers(given.market()) >= 3
}

test "a step, fine or too coarse for the prices, leaves as many answers stored" {
  var rng = random.new(5)
  given = Sample.random(edit rng, 15_000, 1)
  stepped = Sample { ..given, policy: Policy { price_step: each(10_000, 400_000, 5_000_000) } }
  expect unlisted_answers(stepped.market()) == unlisted_answers(given.market())
}

test "many models in more towns than have room still get stored answers, which a search confirms" {
  var rng = random.new(5)
  var given = Sample.random(edit rng, 15_000, 1)
  for at, edit listing in given.listings {
    listing.phone.model = "Model {at % 3000}"
    listing.phone.region = "Town {rng.below(100)}"
    if at % 3 == 0 { listing.seller = SellerId(rng.below(300)) }
  }

  made = given.market()
  expect unlisted_answers(made) >= 100

  // A listed model mustn't get the answer that's stored for the unlisted ones.
  listed = Phone { ..given.listings[0].phone, storage_gb: 128, condition: :good }
  asked = each(listed, Phone { ..listed, model: "Unlisted" })
  for town in 0..100 {
    phone = Phone { ..asked, region: "Town {town}" }
    :suggested(stored) = made.appraise(phone) else panic("no range was offered")
    :suggested(searched) = made.appraise(phone, 6) else panic("a search found no range")
    expect stored == appraisal.Suggestion { ..searched, strongest: searched.strongest[..5] }
  }
}

test "a stored answer is corrected, and a model that's in the guide doesn't get it" {
  var rng = random.new(5)
  var given = Sample.random(edit rng, 15_000, 1)
  given.guide = [
    :model("Family 0", "Base", 100),
    :model("Family 0", "New", 130),
    :model("Family 1", "Elsewhere", 130),
    :storage(none, 64, 80),
    :storage(none, 128, 100),
  ]
  expect unlisted_answers(given.market()) >= 3

  both = Comparison.new(given, plain.large_market(given))
  models: List<Name> = ["New", "Elsewhere", "Unlisted"]
  for model in models { _ = both.appraise(Phone { ..sample.base_phone(), model }) }
}
