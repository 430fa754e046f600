import /tests/shelves { shelf_of }
import ./listing { ListingId, SellerId }
import ./shelf { Freshness, Item, Offer, Variant }

const wanted = Profile { model: 2, region: 3, storage_gb: 128, grade: 3 }

fn item(id: Int, seller: Int, profile: Profile, freshness: Freshness = 100) -> (Variant, Item) {
  Profile { model, storage_gb, grade, region, .. } = profile
  offer = Offer { id: ListingId(id), seller: SellerId(seller), converted_price: 1 }
  listed = Item { offer, region, freshness, is_older: freshness < 50, is_doubtful: false }
  (Variant { model, storage_gb, grade }, listed)
}

// Returns the number of items in a scope, and the id and weight of each vote, in order of id.
fn search(
  items: [(Variant, Item)],
  reach: Scope,
  profile: Profile = wanted,
) -> (Int, List<(Int, Int)>) {
  rows = items.sorted_by(((variant, _)) => (variant.model, variant.storage_gb, variant.grade))
  family = shelf_of(rows)

  var searched = Search.new()
  item_count =
    searched.gather(family, profile, Neighbors.of(family, profile), reach, 0) else return (0, [])
  picks = List.filled_by(searched.votes.size, at => pick(searched.votes, at))
  cast = picks.filter(one => one.weight > 0)
  (item_count, cast.map(one => (Int(family.offers[one.row].id), Int(one.weight))).sorted())
}

test "each difference needs its own scope, and lowers the weight" {
  (listed, needed, weight) = each(
    (item(1, 1, wanted), Scope.exact, 10_000),
    (item(1, 1, wanted, 25), Scope.older, 2500),
    (item(1, 1, Profile { ..wanted, region: 9 }), Scope.other_regions, 8000),
    (item(1, 1, Profile { ..wanted, grade: each(2, 4) }), Scope.near_condition, 6000),
    (item(1, 1, Profile { ..wanted, storage_gb: each(64, 256) }), Scope.near_storage, 5000),
    (item(1, 1, Profile { ..wanted, model: 9 }), Scope.related_models, 3000),
    (item(1, 1, Profile { ..wanted, model: 9, region: 9 }, 25), Scope.related_models, 600),
  )

  for reach in Scope.all {
    if Int(reach) >= Int(needed) {
      expect search([listed], reach) == (1, [(1, weight)])
    } else {
      expect search([listed], reach) == (0, [])
    }
  }
}

test "a distant condition or storage size is in no scope" {
  asked =
    each(Profile { ..wanted, grade: 0 }, Profile { ..wanted, storage_gb: each(0, 63, 257, 65_535) })
  expect search([item(1, 1, wanted)], :related_models, asked) == (0, [])
}

test "a seller has one vote, by their strongest listing" {
  items = [
    item(1, 7, Profile { ..wanted, storage_gb: 64 }, 60),
    item(2, 8, wanted),
    item(4, 7, Profile { ..wanted, storage_gb: 100 }, 90),
    item(3, 7, Profile { ..wanted, storage_gb: each(80, 256) }, 90),
  ]
  expect search(items, :near_storage) == (4, [(2, 10_000), (4, 4500)])
}

test "no row is lost and no seller is repeated at the edge of a vector" {
  size = each(0, 1, 31, 32, 33, 63, 64, 65, 127, 128, 129)
  items = List.filled_by(size, id => item(id, id / 3, Profile { ..wanted, model: u32(id % 3) }))
  (item_count, found) = search(items, :related_models)
  expect item_count == size and found.size == size.ceil_div(3)
}
