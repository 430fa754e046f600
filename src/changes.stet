// Finds how one region's votes for an unlisted model differ from the baseline's.

import ./baseline { Baseline }
import ./fence { Fence, Rival, Span, every_level }
import ./histogram { Histogram }
import ./names { Profile, unknown }
import ./policy { Positive }
import ./scope { Differences, incomparable }
import ./search { are_held, are_laid_out, are_rising, contest_run, pick, votes_before }
import ./shelf { Pick, Run, Shelf, Variant }
import ./votes { Votes }

// A variant's rows from one region, and the baseline's vote for the first.
pub data Stretch { run: Run, differences: Differences, first_vote: Size }

// Whether each stretch's rows are from the region, and come after those of the one before.
pub spec fn are_on(stretches: [Stretch], shelf: Shelf, region: u32) -> Bool {
  (every one in stretches {
    one.run.start <= one.run.end <= shelf.offers.size
      and every row in one.run.start..one.run.end { shelf.regions.get(row) == region }
  })
    and every j in 0..stretches.size {
      every i in 0..j { stretches[i].run.end <= stretches[j].run.start }
    }
}

// How one region's votes differ from the baseline's. `holders` is like a Search's, for `added`, and
// `contested` lists the sellers who may have an entry there.
pub type Changes {
  pub readonly removed: Votes,
  pub readonly added: Votes,
  pub readonly holders: List<u32>,
  contested: List<u32>,
}

pub fn Changes.new(baseline: Baseline) -> Changes {
  holders = List.filled(baseline.search.holders.size, u32(0))
  Changes { removed: Votes.new(), added: Votes.new(), holders, contested: [] }
}

// Whether the added votes are all from a region, and each repeat seller holds the one that they
// have.
pub spec fn Changes.are_for(self, shelf: Shelf, mine: Variant, region: u32) -> Bool {
  shelf.has_priced(@added, mine)
    and are_rising(@added)
    and are_from(shelf, @added, region)
    and are_held(shelf, @added, @holders, @added.size)
}

spec fn are_from(shelf: Shelf, votes: Votes, region: u32) -> Bool {
  every at in 0..votes.size { shelf.regions.get(votes.rows[at]) == region }
}

// Splits the baseline's rows among the first `max_regions` regions that it comes to, starting with
// the one that has no listings. A family can have thousands of both variants and regions, so this
// is one pass, and not one for each region.
pub simd fn stretches_by_region(
  shelf: Shelf,
  wanted: Profile,
  max_regions: Size,
) -> Map<u32, List<Stretch>> {
  claim every region, stretches in result { are_on(stretches, shelf, region) }

  var by_region = Map<u32, List<Stretch>>(), first_vote = 0
  by_region[unknown] = []
  for done, (variant, whole) in shelf.variants {
    invariant are_before(
      by_region,
      shelf,
      if done == 0 { 0 } else { shelf.variants[done - 1].1.end },
    )

    differences = variant.differences(wanted)
    if differences >= incomparable { continue }

    var rest = whole
    while rest.size() > 0 {
      invariant rest.start <= rest.end
        and rest.end == whole.end
        and are_before(by_region, shelf, rest.start)

      region = shelf.regions[rest.start]
      run = shelf.leading(rest, region)
      if by_region.size < max_regions or by_region.has(region) {
        by_region.get_or_insert(region, []).push(Stretch { run, differences, first_vote })
      }

      first_vote += run.size()
      rest.start = run.end
    }
  }

  by_region
}

// Whether each region's stretches are its own, in order, and stop by the row `end`.
spec fn are_before(by_region: Map<u32, List<Stretch>>, shelf: Shelf, end: Int) -> Bool {
  every region, stretches in by_region {
    are_on(stretches, shelf, region) and every one in stretches { one.run.end <= end }
  }
}

// Finds the changes for a region, given all of its stretches.
pub simd fn Changes.gather(
  edit self,
  shelf: Shelf,
  baseline: Baseline,
  stretches: [Stretch],
  region: u32,
) {
  proved require are_on(stretches, shelf, region)
  claim @are_for(shelf, baseline.mine, region)

  for seller in @contested { @holders[seller] = 0 }
  @contested.clear()

  runs = stretches.map(stretch => stretch.run)
  size = runs.sum(run => run.size())
  @added.reset(size)
  @removed.reset(2 * size)  // Each row replaces its own vote, and may outvote another region's.

  for at, run in runs {
    invariant are_laid_out(@added, runs, at) and are_from(shelf, @added, region)

    @removed.add_from(baseline.search.votes, stretches[at].first_vote, run.size())
    shelf.gather(edit @added, run, stretches[at].differences, region)
  }

  var first_vote = 0
  for done, run in runs {
    invariant first_vote == votes_before(runs, done)
      and are_held(shelf, @added, @holders, first_vote)

    contest_run(
      shelf,
      edit @added,
      edit @holders,
      run,
      first_vote,
      seller => @contested.push(seller),
    )
    first_vote += run.size()
  }

  // A seller's best listing here may be up against a better one from elsewhere.
  for seller in @contested {
    invariant are_rising(@added) and are_from(shelf, @added, region)

    here = Int(@holders[seller]) - 1
    held = Int(baseline.search.holders[seller]) - 1
    rival = Pick { row: baseline.search.votes.rows[held], weight: baseline.cast_weights[held] }
    if shelf.regions[rival.row] == region { continue }
    if shelf.is_stronger(pick(@added, here), rival) {
      @removed.add_from(baseline.search.votes, held, 1)
    } else {
      @added.withdraw(here)
      @holders[seller] = 0
    }
  }

  shelf.correct(edit @added, baseline.mine)
}

// Withdraws the changes that are outside a span, and returns how many more votes the region has
// there than the baseline.
pub inline fn Changes.keep_only(edit self, inside: Span) -> Int {
  @added.keep_only(inside) - @removed.keep_only(inside)
}

// Returns the fence that a search would, or none if the baseline has none near it.
pub inline fn Changes.fence(self, baseline: Baseline, min_sellers: Positive) -> Fence? {
  start = baseline.fences.first()
  first = try start.fence.moved(span => @count_ordinary(start.histogram, span))
  believed = @count(start.histogram, first.inside())
  judged = @count(start.histogram, every_level)
  ruling = try fence.settle(first, believed, judged, min_sellers, () => {
    rival = try baseline.fences.second()
    second = try rival.fence.moved(span => @count(rival.histogram, span))
    Rival {
      fence: second,
      believed: @count(rival.histogram, second.inside()),
      ordinary: @count_ordinary(rival.histogram, second.inside()),
    }
  })

  ruling.standing()
}

inline fn Changes.count(self, totals: Histogram, span: Span) -> Int {
  totals.count(span) + @added.count(span) - @removed.count(span)
}

inline fn Changes.count_ordinary(self, totals: Histogram, span: Span) -> Int {
  totals.count_ordinary(span) + @added.count_ordinary(span) - @removed.count_ordinary(span)
}
