// Shelves that are made directly from items.

import random { Rng }
import /src/corrections { FamilyGuide, NumberedGuide }
import /src/guide { Guide }
import /src/listing { ListingId, SellerId }
import /src/money { Amount }
import /src/names { Names }
import /src/shelf { Item, Offer, Run, Shelf, Variant }
import ./sample { pick }

// Makes a shelf from items that are in order of variant, and have no reposts among them.
pub fn shelf_of(rows: [(Variant, Item)], take guide: FamilyGuide = FamilyGuide.empty()) -> Shelf {
  require rows.map(((one, _)) => one.model).is_sorted()
  require Set.of(rows.map(((one, item)) => (one.model, one.storage_gb, item.offer.seller))).size
    == rows.size

  var end: u32 = 0
  variants = rows.chunks_by(((variant, _)) => variant).map(run => {
    end += u32(run.size)
    (run[0].0, Run { start: end - u32(run.size), end })
  })

  Shelf.new(
    variants,
    rows.size,
    row => rows[row].1,
    proof_only(rows.map(((_, item)) => item.offer)),
    guide,
  )
}

// Each shelf has its own mix of prices, ages and sellers, from ordinary to all alike. If
// `has_dispute`, most of its ordinary prices are far below the doubtful ones.
pub fn any_shelf(
  edit rng: Rng,
  size: Size,
  values: FamilyGuide,
  has_dispute: Bool = false,
) -> Shelf {
  spread = pick(edit rng, [0.0, 0.01, 0.2, 0.2, 0.2, 1.0, 3.0])
  scale = pick(edit rng, [3.0, 5e5, 5e5, 5e5, 4e18])
  ages = pick(edit rng, [1, 5, 100])
  sellers = pick(edit rng, [4, size / 4 + 1, size + 1])
  doubts = pick(edit rng, if has_dispute { [0.3, 0.5, 0.8] } else { [0.0, 0.1, 0.9] })
  share_cheap = if has_dispute { pick(edit rng, [0.5, 0.7, 0.9, 1.0]) } else { 0.0 }

  var stock = Map<(u32, u16, Int), (Variant, Item)>()
  for id in 0..size {
    variant = Variant {
      model: u32(1 + rng.below(3)),
      storage_gb: pick(edit rng, [u16(64), 128, 128, 256, 512]),
      grade: pick(edit rng, [u8(0), 2, 3, 3, 3, 4]),
    }

    seller = rng.below(sellers)
    cents = (scale * (spread * rng.normal()).exp()).to_int_clamped(1, Int.max_value())
    var item = Item {
      offer: Offer {
        id: ListingId(id),
        seller: SellerId(seller),
        converted_price: Amount.units(cents),
      },
      region: u32(1 + rng.below(4)),
      freshness: u8(100 - rng.below(ages)),
      is_older: false,
      is_doubtful: rng.chance(doubts),
    }

    if has_dispute and not item.is_doubtful and rng.chance(share_cheap) {
      item.offer.converted_price = Amount.units(cents / 20 + 1)
    }

    stock[(variant.model, variant.storage_gb, seller)] = (variant, item)
  }

  rows =
    stock.values().sorted_by(((one, item)) => (one.model, one.storage_gb, one.grade, item.region))
  shelf_of(rows, values)
}

pub fn any_values(edit rng: Rng) -> FamilyGuide {
  var numbers = Names.new()
  numbered = NumberedGuide.new(Guide.new(sample.any_guide(edit rng)), edit numbers)
  numbered.for_family(numbers.find("Family 0"))
}
