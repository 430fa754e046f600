import /src/corrections { FamilyGuide }
import /src/shelf { Item, Run, Shelf, Variant }

// Makes a shelf from items that are in order of variant, and have no reposts among them.
pub fn shelf_of(rows: [(Variant, Item)], take guide: FamilyGuide = FamilyGuide.empty()) -> Shelf {
  require rows.map(((one, _)) => one.model).is_sorted()
  require Set.of(rows.map(((one, item)) => (one.model, one.storage_gb, item.offer.seller))).size
    == rows.size

  var end: u32 = 0
  variants = rows.chunks_by(((variant, _)) => variant).map(run => {
    end += u32(run.size)
    (run[0].0, Run { start: end - u32(run.size), end })
  })

  Shelf.new(
    variants,
    rows.size,
    row => rows[row].1,
    proof_only(rows.map(((_, item)) => item.offer)),
    guide,
  )
}
