// Holds the package's answers against the plain version's, and panics at the first difference.

import fairprice { Appraisal, Market, Phone }
import ./plain
import ./sample { Sample }

// The plain version would take seconds to pass over a large market's other families for each phone,
// so its items are kept by family.
pub type Comparison { given: read Sample, fast: Market, slow: Map<Text, plain.Market> }

// `slow` has to be of the same listings. A guide or a step doesn't change it, so one can serve
// several comparisons.
pub fn Comparison.new(given: Sample, slow: plain.Market) -> Comparison {
  fast = given.market()
  if fast.set_aside != slow.set_aside { panic("the plain version sets other listings aside") }

  var families = Map<Text, plain.Market>()
  for family, items in slow.items.group_by(item => item.listing.phone.family) {
    families[family] = plain.Market { items, set_aside: [] }
  }

  Comparison { given, fast, slow: families }
}

// Returns the answer that both give.
pub fn Comparison.appraise(self, phone: Phone, max_strongest: Size = 5) -> Appraisal {
  nothing = plain.Market { items: [], set_aside: [] }
  family = @slow.get(plain.fold(phone.family)) else nothing
  answer = @fast.appraise(phone, max_strongest)
  expected = family.appraise(phone, @given, max_strongest)
  if answer != expected {
    panic("{phone} gets {answer}, and the plain version gives {expected}")
  }

  answer
}
