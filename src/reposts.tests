import /tests/fixtures { days_ago, galaxy, offer }
import ./listing { Phone }
import ./names { Names }
import ./screening { Usable }

// Returns the positions of the listings that are kept. A price of 0 marks one that's unusable.
fn kept(listings: [Listing]) -> List<Int> {
  var numbering = Names.new(), verdicts = List<Verdict>()
  profiles = listings.map(listing => numbering.add(listing.phone))
  for listing in listings {
    usable = Usable { adjusted_price: listing.price, age_days: 0, is_doubtful: false }
    verdicts.push(if listing.price == 0 { :set_aside(:placeholder) } else { :usable(usable) })
  }

  set_aside(listings, profiles, edit verdicts)
  List.filled_by(listings.size, at => at).filter(at => verdicts[at] is :usable(_))
}

fn by_first_seller(id: Int, phone: Phone) -> Listing {
  Listing { ..offer(id, 5000), seller: SellerId(1), phone }
}

test "the newest listing stands for an item, and then the one with the highest id" {
  repost = by_first_seller(2, galaxy())
  expect kept([offer(1, 5200), repost]) == [1]
  expect kept([repost, offer(1, 5200)]) == [0]
  expect kept([offer(1, 5200), Listing { ..repost, posted: days_ago(1) }]) == [0]
}

test "a new region, condition or fingerprint doesn't hide a repost" {
  moved = by_first_seller(2, Phone { ..galaxy(), region: "Jalisco", condition: :like_new })
  expect kept([
    Listing { ..offer(1, 5200), fingerprint: "a" },
    Listing { ..moved, fingerprint: "b" },
  ]) == [1]
}

test "another model, storage size or seller is another item" {
  other = each(
    by_first_seller(2, Phone { ..galaxy(), model: "A55" }),
    by_first_seller(2, Phone { ..galaxy(), family: "Oppo A" }),
    by_first_seller(2, Phone { ..galaxy(), storage_gb: 256 }),
    offer(2, 5000),
  )

  expect kept([offer(1, 5000), other]) == [0, 1]
}

test "a fingerprint finds a repost from another account, unless it's blank" {
  fingerprint = each("imei", " ")
  listings = [1, 2].map(id => Listing { ..offer(id, 5000), fingerprint })
  expect kept(listings).size == if fingerprint == "imei" { 1 } else { 2 }
}

test "a listing that was edited replaces its earlier copy" {
  expect kept([offer(1, 5000), by_first_seller(1, Phone { ..galaxy(), model: "A55" })]) == [1]
}

test "an unusable listing links others, but doesn't replace them" {
  bridge = Listing { ..offer(3, 0), seller: SellerId(1), fingerprint: "imei" }
  expect kept([offer(1, 5000), Listing { ..offer(2, 5000), fingerprint: "imei" }, bridge]) == [1]
}
