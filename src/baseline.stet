// An unlisted model's search, for a region that has no listings. Each real region's answer is
// worked out from what's kept of it.

import ./fence { Fence, Ruling }
import ./fencing
import ./fringe { Fringe }
import ./histogram { Histogram }
import ./names { Profile }
import ./policy { Policy, Positive, PriceStep }
import ./ranking { are_among, contenders, keep_strongest }
import ./search { Search }
import ./shelf { Pick, Shelf, Variant }
import ./votes { Votes, Weight }

// `shortlist` has the strongest votes, in order, and `panel` has the positions of a sample of all
// of them. `cast_weights` are the votes' weights from before a correction withdrew any. `rounding`
// is there if the policy has a price step.
pub type Baseline {
  pub readonly mine: Variant,
  pub readonly search: Search,
  pub readonly cast_weights: List<Weight>,
  pub readonly items: Size,
  pub readonly sellers: Size,
  pub readonly fences: Ruling<Landmark>,
  pub readonly shortlist: List<Pick>,
  pub readonly panel: List<u32>,
  pub readonly rounding: Rounding?,
}
  claim are_among(@shortlist, @search.votes.live_rows(@search.votes.size))
  claim is_panel(@panel, @search.votes)

pub spec fn Baseline.is_of(self, shelf: Shelf) -> Bool {
  shelf.has_priced(@search.votes, @mine)
    and shelf.has_one_vote_each(@search.votes)
    and if @rounding is some(one) { one.fringe.is_of(shelf, @mine, @search.votes) }
}

// A fence, and the totals around it from which each region places its own.
pub data Landmark { fence: Fence, histogram: Histogram }

// A price step, and the prices that it has to stay within.
pub data Rounding { step: PriceStep, fringe: Fringe }

// A region may rule out some of the shortlist, by its fence or by outvoting them.
const shortlist_size = 16

// A baseline takes as long as a few dozen answers, so it's only worth making for that many.
const min_answers = 32

pub fn Baseline.new(
  shelf: Shelf,
  wanted: Profile,
  policy: Policy,
  items_per_answer: Positive,
) -> Baseline? {
  claim if result is some(baseline) {
    baseline.is_of(shelf) and baseline.mine == Variant.of(wanted)
  }

  var search = Search.new()
  items = try search.gather_variants(
    shelf,
    shelf.variants,
    wanted,
    :related_models,
    min_answers * items_per_answer,
  )
  if items > histogram.max_votes { return none }

  mine = Variant.of(wanted)
  sellers = search.votes.count()
  cast_weights = search.votes.weights
  shelf.correct(edit search.votes, mine)
  fences = (try fencing.ruling(search.votes, policy.min_sellers)).map(fence => Landmark {
    fence,
    histogram: Histogram.new(search.votes, fence.median),
  })

  var shortlist = contenders(shelf, search.votes, shortlist_size)
  keep_strongest(shelf, edit shortlist, shortlist_size)
  panel = panel_of(search.votes, policy.min_sellers)
  Landmark { fence, histogram: totals } = fences.standing()
  rounding = policy.price_step.map(step => Rounding {
    step,
    fringe: Fringe.new(shelf, mine, search.votes, fence, totals),
  })

  Baseline { mine, cast_weights, items, sellers, fences, shortlist, panel, rounding, search }
}

// About a sixth of the prices are beyond each end of a range, so this many nearly always have one.
const panel_size = 128

fn panel_of(votes: Votes, min_sellers: Positive) -> List<u32> {
  claim is_panel(result, votes)

  step = max(votes.count() / max(panel_size / 2, min_sellers) / 2, 1)
  var panel = List<u32>(), at = 0
  while at < votes.size {
    if votes.weights[at] > 0 {
      panel.push(u32(at))
      at += step
    } else {
      at += 1
    }
  }

  panel
}

// Whether these are positions of votes that haven't been withdrawn, in order.
pub spec fn is_panel(panel: [u32], votes: Votes) -> Bool {
  (every at in panel { at < votes.size and votes.weights[at] > 0 })
    and every turn in 1..panel.size { panel[turn - 1] < panel[turn] }
}
