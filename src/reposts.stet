// Merges reposts. It finds the links between listings (links.stet), joins them into items
// (items.stet), and chooses the listing that stands for each (standing.stet).

import parallel
import ./buckets { Buckets }
import ./intake { Intake, are_in_buckets }
import ./items { Items, keeps_together }
import ./links { Link }
import ./listing { Listing }
import ./rules
import ./standing { Standing, is_better_anchor }
import ./stocks { Lot, Stock, is_stock }

// `stocks` has one for each of the intake's products.
pub type Reposts { pub readonly standing: Standing, pub readonly stocks: List<Stock> }

pub spec fn Reposts.has_stocks_of(self, intake: Intake) -> Bool {
  every stock in @stocks { is_stock(stock.items, intake.all, @standing) }
}

// The number of listings that aren't set aside.
pub fn Reposts.kept(self) -> Size { @stocks.sum(stock => stock.size()) }

pub fn Reposts.find(listings: [Listing], intake: Intake, take batches: List<Buckets>) -> Reposts {
  proved require are_in_buckets(listings, batches) and links.has_ids_of(intake, listings)
  claim result.has_stocks_of(intake) and rules.are_items(result.standing.items, listings)

  lots = parallel.filled_by(intake.products.size, product => Lot.read(intake, product))
  var items = Items.new(listings.size)
  (_, linked) = parallel.both_complete(
    () => join_lots(edit items, lots),
    () => links.find(listings, intake, batches),
  )

  join_all(edit items, intake, linked)
  standing = Standing.new(intake, items)
  stocks = parallel.filled_by(lots.size, product => lots[product].stock(intake, standing))
  Reposts { standing, stocks }
}

// This has to come before any other join. A lot's links already lead from the best anchor among a
// seller's listings, so no rows need comparing.
inline fn join_lots(edit items: Items, lots: [Lot]) {
  claim items.roots.size == old items.roots.size
  claim every lot in lots {
    every link in lot.links { items.has_joined(link) }
  }

  for lot in lots {
    spec before = items.roots
    for done, link in lot.links {
      invariant keeps_together(before, items.roots)
      invariant every earlier in lot.links[..done] { items.has_joined(earlier) }

      items.attach(link.second, under: link.first)
    }
  }
}

inline fn join_all(edit items: Items, intake: Intake, linked: [List<Link>]) {
  claim keeps_together(old items.roots, items.roots)
  claim every part in linked {
    every link in part { items.has_joined(link) }
  }

  // Most links are within one lot, and say nothing new.
  news = parallel.map(
    linked,
    part => part.filter(link => items.root(link.first) != items.root(link.second)),
  )
  for turn, part in news {
    invariant every earlier in news[..turn] {
      every link in earlier { items.has_joined(link) }
    }

    spec before = items.roots
    for link in part {
      intake.prefetch(items.find(link.first))
      intake.prefetch(items.find(link.second))
    }

    for done, link in part {
      invariant keeps_together(before, items.roots)
      invariant every earlier in part[..done] { items.has_joined(earlier) }

      join(edit items, intake, link)
    }
  }
}

// The better anchor stays a root, so each item's root is always its anchor.
fn join(edit items: Items, intake: Intake, link: Link) {
  claim keeps_together(old items.roots, items.roots) and items.has_joined(link)

  (a, b) = (items.find(link.first), items.find(link.second))
  if a == b { return }
  (loser, winner) = if is_better_anchor(intake, a, b) { (b, a) } else { (a, b) }
  items.attach(loser, under: winner)
}
