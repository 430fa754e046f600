// Reads every batch of listings, and gives their names and products numbers that all of them share.

import parallel
import ./batch { Batch, Position, Product, Row, batch_size }
import ./buckets { Buckets }
import ./groups { Groups }
import ./listing { Listing }
import ./names { Names }
import ./screening { Terms }

// `products` says which batches have each product, and by what number.
pub type Intake { parts: List<Part>, pub readonly products: Map<Product, List<Share>> }

// What's kept of a batch. `regions` turns its numbers for them into the shared ones.
data Part { rows: List<Row>, regions: List<u32>, by_product: Groups<u16> }

pub data Share { batch: u32, product: u32 }

// Adds the listings' names to `names`, and also returns each batch's buckets.
pub fn Intake.read(
  listings: [Listing],
  terms: Terms,
  edit names: Names,
) -> (Intake, List<Buckets>) {
  bucket_count = buckets.count_for(listings.size)
  batches =
    parallel.map(listings.chunks(batch_size).list(), part => Batch.read(part, terms, bucket_count))

  var parts = List<Part>(), filled = List<Buckets>(), products = Map<Product, List<Share>>()
  for one in take batches {
    numbers = names.absorb(one.phone_names)
    for number, product in one.products {
      shared = Product {
        ..product,
        family: numbers[product.family - 1],
        model: numbers[product.model - 1],
      }

      products.get_or_insert(shared, [])
        .push(Share { batch: u32(parts.size), product: u32(number) })
    }

    parts.push(Part {
      rows: take one.rows,
      regions: names.absorb(one.regions),
      by_product: take one.by_product,
    })

    filled.push(take one.buckets)
  }

  (Intake { parts, products }, filled)
}

pub inline fn Intake.row(self, at: Position) -> read Row {
  @parts[at / batch_size].rows[at % batch_size]
}

pub inline fn Intake.region(self, at: Position) -> u32 {
  @parts[at / batch_size].regions[@row(at).region]
}

// Rows are read in no order that the processor can foresee, so they're asked for this many early.
pub const lookahead = 24

pub inline fn Intake.prefetch(self, at: Position) {
  @parts[at / batch_size].rows.prefetch(at % batch_size)
}

// Returns the positions of a product's listings, in order.
pub fn Intake.positions(self, shares: [Share]) -> List<Position> {
  var positions = List.filled(shares.sum(share => @share(share).size), Position(0)), start = 0
  for share in shares {
    (first, places) = (share.batch * batch_size, @share(share))
    edit part = positions[start..start + places.size]
    for turn, at in places { part[turn] = first | u32(at) }
    start += places.size
  }

  positions
}

inline fn Intake.share(self, share: Share) -> [u16] {
  @parts[share.batch].by_product.get(share.product)
}

// Returns `f` of each number below `size`, and of the row at `position(number)`.
pub inline fn Intake.map_rows<T>(
  self,
  size: Size,
  position: fn(Int) -> Position,
  f: fn(Int, Row) -> T,
) -> List<T> {
  for number in 0..min(lookahead, size) { @prefetch(position(number)) }
  List.filled_by(size, number => {
    if number + lookahead < size { @prefetch(position(number + lookahead)) }
    f(number, @row(position(number)))
  })
}
