import /tests/fixtures { days_ago, galaxy, offer, today }
import ./listing { ListingId, Phone, SellerId }
import ./money { Amount, Rates }
import ./names { Names }
import ./screening { Terms }

// Returns the positions of the listings that are kept. A price of 0 marks one that's unusable.
fn kept(listings: [Listing]) -> List<Int> {
  var numbering = Names.new()
  rates = Rates.new("MXN", [])
  (intake, filled) =
    Intake.read(listings, Terms { rates, today, target_rate: 1, max_age_days: 90 }, edit numbering)
  merged = Reposts.find(listings, intake, filled)
  List
    .filled_by(listings.size, at => at)
    .filter(at => intake.row(u32(at)).is_usable() and not merged.standing.is_replaced(u32(at)))
}

fn by_first_seller(id: Int, phone: Phone) -> Listing {
  Listing { ..offer(id, 5000), seller: SellerId(1), phone }
}

test "the newest listing stands for an item, and then the one with the highest id" {
  repost = by_first_seller(2, galaxy())
  expect kept([offer(1, 5200), repost]) == [1]
  expect kept([repost, offer(1, 5200)]) == [0]
  expect kept([offer(1, 5200), Listing { ..repost, posted: days_ago(1) }]) == [0]
}

test "a new region, condition or fingerprint doesn't hide a repost" {
  moved = by_first_seller(2, Phone { ..galaxy(), region: "Jalisco", condition: :like_new })
  expect kept([
    Listing { ..offer(1, 5200), fingerprint: "a" },
    Listing { ..moved, fingerprint: "b" },
  ]) == [1]
}

test "another model, storage size or seller is another item" {
  other = each(
    by_first_seller(2, Phone { ..galaxy(), model: "A55" }),
    by_first_seller(2, Phone { ..galaxy(), family: "Oppo A" }),
    by_first_seller(2, Phone { ..galaxy(), storage_gb: 256 }),
    offer(2, 5000),
  )

  expect kept([offer(1, 5000), other]) == [0, 1]
}

test "a fingerprint finds a repost from another account, unless it's blank" {
  fingerprint = each("imei", " ")
  listings = [1, 2].map(id => Listing { ..offer(id, 5000), fingerprint })
  expect kept(listings).size == if fingerprint == "imei" { 1 } else { 2 }
}

test "a listing that was edited replaces its earlier copy" {
  expect kept([offer(1, 5000), by_first_seller(1, Phone { ..galaxy(), model: "A55" })]) == [1]
}

test "an unusable listing links others, but doesn't replace them" {
  bridge = Listing { ..offer(3, 0), seller: SellerId(1), fingerprint: "imei" }
  expect kept([offer(1, 5000), Listing { ..offer(2, 5000), fingerprint: "imei" }, bridge]) == [1]
}

test "a joke repost links others, but doesn't replace them" {
  bridge = Listing { ..offer(3, 999_999), seller: SellerId(1), fingerprint: "imei" }
  expect kept([offer(1, 5000), Listing { ..offer(2, 5000), fingerprint: "imei" }, bridge]) == [1]
}

test "a doubtful price is measured against the newest ordinary one, from whichever account" {
  own = [offer(1, 4600), offer(3, 4444), offer(4, 22_222)].map(listing => Listing {
    ..listing,
    seller: SellerId(1),
    fingerprint: "imei",
  })

  (price, expected) = each((Amount(4600), 1), (Amount(20_000), 2), (Amount(100_000), 3))
  expect kept(own + [Listing { ..offer(2, price), fingerprint: "imei" }]) == [expected]
}

test "of two copies with one id and date, the later stands for the item" {
  again = Listing { ..offer(1, 5200), seller: SellerId(each(1, 2)) }
  expect kept([offer(1, 5000), again]) == [1]
}

test "links carry through a long chain, by ids and fingerprints in turn" {
  chain = List.filled_by(200, at => Listing {
    ..offer(at, 5000),
    id: ListingId(at / 2),
    fingerprint: "{(at + 1) / 2}",
  })

  expect kept(chain) == [199] and kept(chain.reversed()) == [1]
}
