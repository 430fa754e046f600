// The rules that an appraisal keeps, in terms of the listings whose prices it used.

import ./appraisal { Appraisal }
import ./corrections { FamilyGuide }
import ./listing { Listing }
import ./money { Amount }
import ./screening { Terms }
import ./shelf { Variant }

// A price that was used. `at` is its listing's place in the input, and `variant` is what it was
// shelved under.
pub spec data Used {
  at: Int,
  listing: Listing,
  variant: Variant,
  converted_price: Amount,
  adjusted_price: Amount,
}

// Each is from a listing that isn't stale, from the future or a placeholder, at its date's rate.
pub spec fn are_admitted(used: [Used], listings: [Listing], terms: Terms) -> Bool {
  every one in used {
    listings.get(one.at) == one.listing and terms.admits(one.listing, one.converted_price)
  }
}

// Each is corrected for my phone by exactly its family's ratios, and isn't out of range.
pub spec fn are_corrected(used: [Used], values: FamilyGuide, mine: Variant) -> Bool {
  every one in used {
    one.adjusted_price == values.corrected(one.converted_price, one.variant, mine)
      and one.adjusted_price > 0
  }
}

pub spec fn are_only_converted(used: [Used]) -> Bool {
  every one in used { one.adjusted_price == one.converted_price }
}

pub spec fn is_from_my_own_phone(answer: Appraisal) -> Bool {
  answer is :suggested(found) and found.scope is :exact | :older | :other_regions
}

// A range is in order, and lies within the prices.
pub spec fn is_within(answer: Appraisal, used: [Used]) -> Bool {
  :suggested(found) = answer else return true
  found.range.low <= found.range.price <= found.range.high
    and (any one in used { one.adjusted_price <= found.range.low })
    and any one in used { one.adjusted_price >= found.range.high }
}

pub spec fn are_different_sellers(used: [Used]) -> Bool {
  every j in 0..used.size {
    every i in 0..j { used[i].listing.seller != used[j].listing.seller }
  }
}

// A range is only offered for enough prices, and a refusal reports too few.
pub spec fn has_enough(answer: Appraisal, used: [Used], min_sellers: Int) -> Bool {
  match answer {
    :suggested(found) => used.size >= min_sellers and found.counts.used >= min_sellers
    :too_few_sellers(counts) => counts.used < min_sellers
  }
}

// The count that's reported is the number of prices. That leaves out the broadest scope, where a
// stored answer gets its count from a histogram.
pub spec fn is_counted(answer: Appraisal, used: [Used]) -> Bool {
  :suggested(found) = answer else return true
  found.counts.used == used.size or found.scope is :related_models
}

// Each comparable that's listed is one of the prices.
pub spec fn lists_only(answer: Appraisal, used: [Used]) -> Bool {
  :suggested(found) = answer else return true
  every listed in found.strongest {
    any one in used {
      listed.id == one.listing.id
        and listed.seller == one.listing.seller
        and listed.converted_price == one.converted_price
        and listed.adjusted_price == one.adjusted_price
    }
  }
}

// Whether two listings have the same id, or the same fingerprint. Either makes them one item.
pub spec fn share_a_key(a: Listing, b: Listing) -> Bool {
  a.id == b.id or (a.fingerprint == b.fingerprint and not a.fingerprint.is_blank())
}

// Whether `items` numbers the listings so that any two which share a key have the same number. So
// do any that a chain of such pairs connects.
pub spec fn are_items(items: [u32], listings: [Listing]) -> Bool {
  items.size == listings.size and every b in 0..listings.size {
    every a in 0..b {
      if share_a_key(listings[a], listings[b]) { items[a] == items[b] }
    }
  }
}

// No item has two prices.
pub spec fn are_different_items(used: [Used], items: [u32]) -> Bool {
  every j in 0..used.size {
    every i in 0..j {
      items.get(used[i].at) != items.get(used[j].at)
        and not share_a_key(used[i].listing, used[j].listing)
    }
  }
}
