const wanted = Profile { family: 1, model: 2, region: 3, storage_gb: 128, grade: 3 }

fn item(id: Int, seller: Int, profile: Profile, freshness: u8 = 100) -> Item {
  offer = Offer {
    id: ListingId(id),
    seller: SellerId(seller),
    adjusted_price: 1,
    level: 0,
    is_doubtful: false,
    weight: 100 * i16(freshness),
  }

  Item { profile, is_older: freshness < 50, offer }
}

// Returns the number of items in a scope, and the id and weight of each vote.
fn search(items: [Item], reach: Scope, profile: Profile = wanted) -> (Int, List<(Int, Int)>) {
  shelf = Shelf.new(copy items)
  found = shelf.matches(shelf.compare(profile), reach)
  (found.item_count, found.votes.map(vote => (Int(vote.id), Int(vote.weight))))
}

test "each difference needs its own scope, and lowers the weight" {
  (listed, needed, weight) = each(
    (item(1, 1, wanted), Scope.exact, 10_000),
    (item(1, 1, wanted, 25), Scope.older, 2500),
    (item(1, 1, Profile { ..wanted, region: 9 }), Scope.other_regions, 8000),
    (item(1, 1, Profile { ..wanted, grade: each(2, 4) }), Scope.near_condition, 6000),
    (item(1, 1, Profile { ..wanted, storage_gb: each(64, 256) }), Scope.near_storage, 5000),
    (item(1, 1, Profile { ..wanted, model: 9 }), Scope.related_models, 3000),
    (item(1, 1, Profile { ..wanted, model: 9, region: 9 }, 25), Scope.related_models, 600),
  )

  for reach in Scope.all {
    if Int(reach) >= Int(needed) {
      expect search([listed], reach) == (1, [(1, weight)])
    } else {
      expect search([listed], reach) == (0, [])
    }
  }
}

test "a distant condition or storage size is in no scope" {
  asked =
    each(Profile { ..wanted, grade: 0 }, Profile { ..wanted, storage_gb: each(0, 63, 257, 65_535) })
  expect search([item(1, 1, wanted)], :related_models, asked) == (0, [])
}

test "a seller has one vote, by their strongest listing" {
  items = [
    item(1, 7, wanted, 60),
    item(2, 8, wanted),
    item(4, 7, wanted, 90),
    item(3, 7, wanted, 90),
  ]
  expect search(items, :exact) == (4, [(4, 9000), (2, 10_000)])
}

test "no row is lost and no seller is repeated at the edge of a vector" {
  size = each(0, 1, 63, 64, 65, 127, 128, 129)
  (item_count, votes) = search(List.filled_by(size, id => item(id, id / 3, wanted)), :exact)
  expect item_count == size and votes.size == size.ceil_div(3)
}
