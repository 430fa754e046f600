// Puts the listings that stand for one family's items on a shelf.

part proofs/shelving

import ./batch { Position, Product, Row }
import ./corrections { FamilyGuide }
import ./intake { Intake, lookahead }
import ./listing { ListingId, SellerId }
import ./policy { Policy }
import ./reposts { Reposts }
import ./shelf { Freshness, Item, Offer, Run, Shelf, Variant, are_by_model, are_in_order, end_at }
import ./stocks { grade_count, position_of, region_of }

// Whether these number some of one family's products, and none twice.
pub spec fn are_one_family(products: [Size], intake: Intake) -> Bool {
  (every number in products { number < intake.products.size }) and every j in 0..products.size {
    every i in 0..j {
      products[i] != products[j]
        and intake.products.key_at(products[i]).family == intake.products.key_at(products[j]).family
    }
  }
}

// Whether a listing is usable, and no other stands for its item.
pub spec fn is_kept(at: Position, intake: Intake, merged: Reposts) -> Bool {
  at < intake.all.size and intake.all[at].is_usable() and merged.standing.stands(at)
}

pub spec fn is_from(offer: Offer, row: Row) -> Bool {
  offer.id == row.id and offer.seller == row.seller and offer.converted_price == row.converted_price
}

// A listing's freshness is looked up if it's at most this old.
const max_table_age = 4000

pub fn shelve(
  intake: Intake,
  merged: Reposts,
  products: [Size],
  policy: Policy,
  take guide: FamilyGuide,
) -> Shelf {
  proved require are_one_family(products, intake) and merged.has_stocks_of(intake)
  claim identical(result.guide, guide)
  claim every offer in result.offers {
    is_kept(offer.source, intake, merged) and is_from(offer, intake.all[offer.source])
  }

  by_model = products.sorted_by(number => intake.products.key_at(number).model)
  (variants, entries) = arrange(intake, merged, by_model)

  // With `filled_by` in place of this loop, the proof of Market.new looks inside this function, and
  // gets stuck.
  ages = min(entries.size, min(policy.max_age_days, max_table_age) + 1)
  var freshness = List.filled(ages, Freshness(1))
  for age in 0..ages { freshness[age] = policy.freshness(age) }
  offers: ProofOnly<List<Offer>> = proof_only(entries.map(entry => offer_for(intake.all, entry)))
  Shelf.new(variants, entries.size, at => {
    if entries.get(at + lookahead) is some(later) { intake.prefetch(position_of(later)) }
    row = intake.row(position_of(entries[at]))
    age = row.age_days()
    Item {
      offer: offer_of(row, position_of(entries[at])),
      region: region_of(entries[at]),
      freshness: freshness.get(age) else policy.freshness(age),
      is_older: age > policy.fresh_days,
      is_doubtful: row.is_doubtful(),
    }
  }, offers, guide)
}

inline fn offer_of(row: Row, at: Position) -> Offer {
  Offer {
    id: row.id,
    seller: row.seller,
    converted_price: row.converted_price,
    source: proof_only(at),
  }
}

// Returns the entries of some products' stocks, and the run for each variant.
fn arrange(intake: Intake, merged: Reposts, products: [Size]) -> (List<(Variant, Run)>, List<u64>) {
  proved require are_one_family(products, intake) and merged.has_stocks_of(intake)
  proved require every j in 0..products.size {
    every i in 0..j {
      intake.products.key_at(products[i]).model <= intake.products.key_at(products[j]).model
    }
  }

  claim are_by_model(result.0)
  claim are_in_order(result.0, result.1.size) and end_at(result.0, result.1.size)
  claim every entry in result.1 { is_kept(position_of(entry), intake, merged) }
  claim shelf.has_one_offer_each(result.0, result.1.map(entry => offer_for(intake.all, entry)))

  var variants = List<(Variant, Run)>(), entries = List<u64>()
  entries.reserve_exact(products.sum(number => merged.stocks[number].size()))
  spec var origins: List<Origin> = []
  for turn, number in products {
    invariant origins.size == entries.size and are_in_order(variants, entries.size)
    invariant end_at(variants, entries.size) and are_by_model(variants)
    invariant every (variant, _) in variants {
      turn > 0 and variant.model <= intake.products.key_at(products[turn - 1]).model
    }

    invariant are_traced(entries, origins, merged, products) and are_before(origins, turn, 0)
    invariant are_labeled(variants, origins, intake, products)

    Product { model, storage_gb, .. } = intake.products.key_at(number)
    stock = merged.stocks[number]
    for grade in 0..grade_count {
      invariant origins.size == entries.size and are_traced(entries, origins, merged, products)
      invariant are_before(origins, turn, stock.starts.get(grade) else 0)
      invariant are_labeled(variants, origins, intake, products) and end_at(variants, entries.size)

      graded = stock.get(grade)
      if graded.is_empty() { continue }
      run = Run { start: u32(entries.size), end: u32(entries.size + graded.size) }
      variants.push((Variant { model, storage_gb, grade: u8(grade) }, run))
      entries.extend(graded)
      spec origins += range_list(stock.starts[grade], stock.starts[grade + 1])
        .map(slot => Origin { turn, slot })
    }
  }

  spec offers = entries.map(entry => offer_for(intake.all, entry))
  prove every (a, a_rows) in variants {
    every (b, b_rows) in variants {
      if a.model == b.model and a.storage_gb == b.storage_gb {
        shelf.share_no_seller(offers, a_rows, b_rows)
      }
    }
  } by {
    prove every i in Int(a_rows.start)..Int(a_rows.end) {
      every j in Int(b_rows.start)..Int(b_rows.end) {
        if i != j { offers[i].seller != offers[j].seller }
      }
    } by {
      prove intake.products.key_at(products[origins[i].turn])
        == intake.products.key_at(products[origins[j].turn])
      prove origins[i].turn == origins[j].turn
      prove origins[i].slot != origins[j].slot
      prove stocks.is_stock(
        merged.stocks[products[origins[i].turn]].items,
        intake.all,
        merged.standing,
      )
    }
  }

  (variants, entries)
}
