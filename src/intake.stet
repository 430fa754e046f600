// Reads every batch of listings, and gives their names and products numbers that all of them share.

import parallel
import ./batch { Batch, Position, Product, Row, batch_size }
import ./buckets { Buckets }
import ./groups { Groups, are_different }
import ./listing { Listing }
import ./names { Names }
import ./screening { Terms }

// `products` says which batches have each product, and by what number. `doubtful` lists the
// usable listings whose prices are doubtful. `all` has every part's rows, for proofs.
pub type Intake {
  parts: List<Part>,
  pub readonly products: Map<Product, List<Share>>,
  pub readonly doubtful: List<Position>,
  pub readonly all: ProofOnly<List<Row>>,
}
  claim are_parts_of(@parts, @all)
  claim every part in @parts { are_different(part.by_product.items) }
  claim every _, shares in @products { are_different(shares) }

spec fn are_parts_of(parts: [Part], all: [Row]) -> Bool {
  every number, part in parts {
    every at, row in part.rows {
      number * batch_size + at < all.size and all[number * batch_size + at] == row
    }
  }
}

// What's kept of a batch. `regions` turns its numbers for them into the shared ones.
data Part { rows: List<Row>, regions: List<u32>, by_product: Groups<u16> }

pub data Share { batch: u32, product: u32 }

// Whether no product has a share twice, and they all come before one of a batch's products.
spec fn are_before(products: Map<Product, List<Share>>, batch: Int, product: Int) -> Bool {
  every _, shares in products {
    are_different(shares) and every share in shares {
      share.batch < batch or (share.batch == batch and share.product < product)
    }
  }
}

// Whether each listing is in its batch's buckets.
pub spec fn are_in_buckets(listings: [Listing], batches: [Buckets]) -> Bool {
  every at, listing in listings {
    batches.get(at / batch_size) is some(filled)
      and batch.is_in_buckets(listing, at % batch_size, filled, buckets.count_for(listings.size))
  }
}

// Adds the listings' names to `names`, and also returns each batch's buckets.
pub fn Intake.read(
  listings: [Listing],
  terms: Terms,
  edit names: Names,
) -> (Intake, List<Buckets>) {
  claim batch.are_for(result.0.all, listings, terms) and are_in_buckets(listings, result.1)

  bucket_count = buckets.count_for(listings.size)
  batches = parallel.filled_by(
    listings.size.ceil_div(batch_size),
    number => Batch.read(part_of(listings, number), terms, bucket_count),
  )

  var parts = List<Part>(), filled = List<Buckets>(), products = Map<Product, List<Share>>()
  var doubtful = List<Position>()
  spec read = batches
  spec var all: List<Row> = []
  prove every number, one in read { batch.are_for(one.rows, part_of(listings, number), terms) }
  for done, one in take batches {
    invariant parts.size == done and all.size == min(done * batch_size, listings.size)
    invariant filled.size == done
      and every number in 0..done { filled[number] == read[number].buckets }
    invariant are_parts_of(parts, all) and batch.are_for(all, listings[..all.size], terms)
    invariant every part in parts { are_different(part.by_product.items) }
    invariant are_before(products, done, 0)

    spec all += one.rows
    numbers = names.absorb(one.phone_names)
    for number, product in one.products {
      invariant are_before(products, done, number)

      shared = Product {
        ..product,
        family: numbers[product.family - 1],
        model: numbers[product.model - 1],
      }

      products.get_or_insert(shared, [])
        .push(Share { batch: u32(parts.size), product: u32(number) })
    }

    doubtful.append(one.doubtful.map(at => u32(done * batch_size + at)))
    parts.push(Part {
      rows: take one.rows,
      regions: names.absorb(one.regions),
      by_product: take one.by_product,
    })

    filled.push(take one.buckets)
  }

  prove every at, listing in listings {
    batch.is_in_buckets(listing, at % batch_size, read[at / batch_size].buckets, bucket_count)
  }

  (Intake { parts, products, doubtful, all: proof_only(all) }, filled)
}

inline fn part_of(listings: [Listing], number: Int) -> [Listing] {
  listings[number * batch_size..min((number + 1) * batch_size, listings.size)]
}

pub inline fn Intake.row(self, at: Position) -> read Row {
  claim at < @all.size and result == @all[at]

  @parts[at / batch_size].rows[at % batch_size]
}

pub inline fn Intake.region(self, at: Position) -> u32 {
  @parts[at / batch_size].regions[@row(at).region]
}

// Rows are read in no order that the processor can foresee, so they're asked for this many early.
pub const lookahead = 24

pub inline fn Intake.prefetch(self, at: Position) {
  @parts[at / batch_size].rows.prefetch(at % batch_size)
}

// Returns the positions of a product's listings, in order.
pub fn Intake.positions(self, product: Size) -> List<Position> {
  claim are_different(result)

  shares = @products.value_at(product)
  var positions = List.filled(shares.sum(share => @share(share).size), Position(0)), start = 0
  for done, share in shares {
    invariant start == shares[..done].sum(earlier => @share(earlier).size)
    invariant 0 <= start <= positions.size and are_different(positions[..start])
    invariant every at in positions[..start] {
      any earlier in shares[..done] { @has_in(earlier, at) }
    }

    (first, places) = (share.batch * batch_size, @share(share))
    edit part = positions[start..start + places.size]
    for turn, at in places { part[turn] = first | u32(at) }
    start += places.size
  }

  positions
}

spec fn Intake.has_in(self, share: Share, at: Position) -> Bool {
  at / batch_size == share.batch
    and @parts.get(share.batch) is some(part)
    and part.by_product.holds(share.product, u16.wrap(at))
}

inline fn Intake.share(self, share: Share) -> [u16] {
  @parts[share.batch].by_product.get(share.product)
}

// Returns `f` of each number below `size`, and of the row at `position(number)`.
pub inline fn Intake.map_rows<T>(
  self,
  size: Size,
  position: fn(Int) -> Position,
  f: fn(Int, Row) -> T,
) -> List<T> {
  for number in 0..min(lookahead, size) { @prefetch(position(number)) }
  List.filled_by(size, number => {
    if number + lookahead < size { @prefetch(position(number + lookahead)) }
    f(number, @row(position(number)))
  })
}
