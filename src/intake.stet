// Reads every batch of listings, and gives their names and products numbers that all of them share.

import parallel
import ./batch { Batch, Position, Product, Row, batch_size }
import ./listing { Listing }
import ./names { Names }
import ./screening { Terms }

// `products` says which batches have each product, and by what number. `region_numbers` turns each
// batch's numbers for regions into the shared ones.
pub type Intake {
  batches: List<Batch>,
  region_numbers: List<List<u32>>,
  pub readonly products: Map<Product, List<Share>>,
}

pub data Share { batch: u32, product: u32 }

// Adds the listings' names to `names`.
pub fn Intake.read(listings: [Listing], terms: Terms, edit names: Names) -> Intake {
  batches = parallel.map(listings.chunks(batch_size).list(), part => Batch.read(part, terms))

  var region_numbers = List<List<u32>>(), products = Map<Product, List<Share>>()
  for at, one in batches {
    region_numbers.push(names.absorb(one.regions))
    numbers = names.absorb(one.phone_names)
    for number, product in one.products {
      shared = Product {
        ..product,
        family: numbers[product.family - 1],
        model: numbers[product.model - 1],
      }

      products.get_or_insert(shared, []).push(Share { batch: u32(at), product: u32(number) })
    }
  }

  Intake { batches, region_numbers, products }
}

pub inline fn Intake.row(self, at: Position) -> read Row {
  @batches[at / batch_size].rows[at % batch_size]
}

pub inline fn Intake.region(self, at: Position) -> u32 {
  @region_numbers[at / batch_size][@row(at).region]
}

// Rows are read in no order that the processor can foresee, so they're asked for this many early.
pub const lookahead = 24

pub inline fn Intake.prefetch(self, at: Position) {
  @batches[at / batch_size].rows.prefetch(at % batch_size)
}

// Returns the positions of a product's listings, in order.
pub fn Intake.positions(self, shares: [Share]) -> List<Position> {
  var positions = List<Position>()
  positions.reserve_exact(shares.sum(share => @share(share).size))
  for share in shares {
    first = share.batch * batch_size
    for at in @share(share) { positions.push(first + u32(at)) }
  }

  positions
}

inline fn Intake.share(self, share: Share) -> [u16] {
  @batches[share.batch].by_product.get(share.product)
}

// Calls `visit` with the row at each position.
pub inline fn Intake.each_row(self, positions: [Position], visit: fn(Position, Row)) {
  for at in positions.first_items(lookahead) { @prefetch(at) }
  for turn, at in positions {
    if positions.get(turn + lookahead) is some(later) { @prefetch(later) }
    visit(at, @row(at))
  }
}
