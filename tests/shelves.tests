import /src/shelf { Item, Run, Shelf, Variant }

// Makes a shelf from items that are in order of variant.
pub fn shelf_of(rows: [(Variant, Item)]) -> Shelf {
  var end: u32 = 0
  variants = rows.chunks_by(((variant, _)) => variant).map(run => {
    end += u32(run.size)
    (run[0].0, Run { start: end - u32(run.size), end })
  })

  Shelf.new(variants, rows.size, row => rows[row].1)
}
