// Works out the answers for a model that nobody has listed and the guide lacks, in every region at
// once.
//
// Such a search takes in much of its family, and nearly all of it is the same wherever the phone
// is. So it's done once, for a region that has no listings. Each real region's answer then comes
// from those totals, by taking out the votes that its own listings replace, and adding theirs.

part proofs/unlisted

import ./answer { Answer, kept_strongest }
import ./appraisal { Counts, PriceRange }
import ./estimate { Estimate, Limit, Sums }
import ./fence { Fence, Rival, Ruling, Span, every_level, max_drift }
import ./fencing
import ./fringe { Fringe }
import ./histogram { Histogram }
import ./levels { Level }
import ./money { Amount }
import ./names { Profile, unknown }
import ./policy { Policy, Positive, PriceStep }
import ./ranges
import ./ranking { are_among, contenders, keep_strongest }
import ./rounding
import ./scope { Differences, incomparable }
import ./search {
  Search, are_held, are_laid_out, are_rising, contest_run, holders_leave_one_each, live_rows_differ,
  pick, votes_before,
}
import ./shelf { Pick, Run, Shelf, Variant }
import ./sums
import ./support { Support }
import ./votes { Votes, Weight, weight_limit }

// The search for a region that has no listings. `shortlist` has its strongest votes, in order, and
// `panel` has the positions of a sample of all of them. `cast_weights` are the votes' weights from
// before a correction withdrew any. `rounding` is there if the policy has a price step.
type Baseline {
  mine: Variant,
  search: Search,
  cast_weights: List<Weight>,
  items: Size,
  sellers: Size,
  fences: Ruling<Landmark>,
  shortlist: List<Pick>,
  panel: List<u32>,
  rounding: Rounding?,
}
  claim are_among(@shortlist, @search.votes.live_rows(@search.votes.size))
  claim is_panel(@panel, @search.votes)

spec fn Baseline.is_of(self, shelf: Shelf) -> Bool {
  shelf.has_priced(@search.votes, @mine)
    and shelf.has_one_vote_each(@search.votes)
    and if @rounding is some(one) { one.fringe.is_of(shelf, @mine, @search.votes) }
}

// A fence, and the totals around it from which each region places its own.
data Landmark { fence: Fence, histogram: Histogram }

// A price step, and the prices that it has to stay within.
data Rounding { step: PriceStep, fringe: Fringe }

// A region may rule out some of the shortlist, by its fence or by outvoting them.
const shortlist_size = 16

// A variant's rows from one region, and the baseline's vote for the first.
data Stretch { run: Run, differences: Differences, first_vote: Size }

// Whether each stretch's rows are from the region, and come after those of the one before.
spec fn are_on(stretches: [Stretch], shelf: Shelf, region: u32) -> Bool {
  (every one in stretches {
    one.run.start <= one.run.end <= shelf.offers.size
      and every row in one.run.start..one.run.end { shelf.regions.get(row) == region }
  })
    and every j in 0..stretches.size {
      every i in 0..j { stretches[i].run.end <= stretches[j].run.start }
    }
}

// How one region's votes differ from the baseline's. `holders` is like a Search's, for `added`, and
// `contested` lists the sellers who may have an entry there.
type Changes { removed: Votes, added: Votes, holders: List<u32>, contested: List<u32> }

// Whether the added votes are all from a region, and each repeat seller holds the one that they
// have.
spec fn Changes.are_for(self, shelf: Shelf, mine: Variant, region: u32) -> Bool {
  shelf.has_priced(@added, mine)
    and are_rising(@added)
    and are_from(shelf, @added, region)
    and are_held(shelf, @added, @holders, @added.size)
}

spec fn are_from(shelf: Shelf, votes: Votes, region: u32) -> Bool {
  every at in 0..votes.size { shelf.regions.get(votes.rows[at]) == region }
}

// Returns the answers for phones with this storage size and grade, but no more than one for each
// `items_per_answer` items in the scope. A region is left out if it needs a search of its own.
pub fn answers(
  shelf: Shelf,
  storage_gb: u16,
  grade: u8,
  policy: Policy,
  items_per_answer: Positive,
) -> List<(Profile, Answer)> {
  claim every (asked, answer) in result {
    answer.is_sound(shelf, Variant.of(asked), policy.min_sellers)
  }

  var found = List<(Profile, Answer)>()
  wanted = Profile { model: unknown, region: unknown, storage_gb, grade }
  baseline = Baseline.new(shelf, wanted, policy, items_per_answer) else return found

  var changes = Changes {
    removed: Votes.new(),
    added: Votes.new(),
    holders: List.filled(baseline.search.holders.size, 0),
    contested: [],
  }

  for region, stretches in stretches_by_region(shelf, wanted, baseline.items / items_per_answer) {
    changes.gather(shelf, baseline, stretches, region)
    if changes.support(shelf, baseline, region, policy.min_sellers) is some(support) {
      found.push((Profile { ..wanted, region }, Answer.new(support, shelf, baseline.mine)))
    }
  }

  found
}

// Splits the baseline's rows among the first `max_regions` regions that it comes to, starting with
// the one that has no listings. A family can have thousands of both variants and regions, so this
// is one pass, and not one for each region.
simd fn stretches_by_region(
  shelf: Shelf,
  wanted: Profile,
  max_regions: Size,
) -> Map<u32, List<Stretch>> {
  claim every region, stretches in result { are_on(stretches, shelf, region) }

  var by_region = Map<u32, List<Stretch>>(), first_vote = 0
  by_region[unknown] = []
  for done, (variant, whole) in shelf.variants {
    invariant are_before(
      by_region,
      shelf,
      if done == 0 { 0 } else { shelf.variants[done - 1].1.end },
    )

    differences = variant.differences(wanted)
    if differences >= incomparable { continue }

    var rest = whole
    while rest.size() > 0 {
      invariant rest.start <= rest.end
        and rest.end == whole.end
        and are_before(by_region, shelf, rest.start)

      region = shelf.regions[rest.start]
      run = shelf.leading(rest, region)
      if by_region.size < max_regions or by_region.has(region) {
        by_region.get_or_insert(region, []).push(Stretch { run, differences, first_vote })
      }

      first_vote += run.size()
      rest.start = run.end
    }
  }

  by_region
}

// A baseline takes as long as a few dozen answers, so it's only worth making for that many.
const min_answers = 32

fn Baseline.new(
  shelf: Shelf,
  wanted: Profile,
  policy: Policy,
  items_per_answer: Positive,
) -> Baseline? {
  claim if result is some(baseline) {
    baseline.is_of(shelf) and baseline.mine == Variant.of(wanted)
  }

  var search = Search.new()
  items = try search.gather_variants(
    shelf,
    shelf.variants,
    wanted,
    :related_models,
    min_answers * items_per_answer,
  )
  if items > histogram.max_votes { return none }

  mine = Variant.of(wanted)
  sellers = search.votes.count()
  cast_weights = search.votes.weights
  shelf.correct(edit search.votes, mine)
  fences = (try fencing.ruling(search.votes, policy.min_sellers)).map(fence => Landmark {
    fence,
    histogram: Histogram.new(search.votes, fence.median),
  })

  var shortlist = contenders(shelf, search.votes, shortlist_size)
  keep_strongest(shelf, edit shortlist, shortlist_size)
  panel = panel_of(search.votes, policy.min_sellers)
  Landmark { fence, histogram: totals } = fences.standing()
  stepping = policy.price_step.map(step => Rounding {
    step,
    fringe: Fringe.new(shelf, mine, search.votes, fence, totals),
  })

  Baseline {
    mine,
    cast_weights,
    items,
    sellers,
    fences,
    shortlist,
    panel,
    rounding: stepping,
    search,
  }
}

// About a sixth of the prices are beyond each end of a range, so this many nearly always have one.
const panel_size = 128

fn panel_of(votes: Votes, min_sellers: Positive) -> List<u32> {
  claim is_panel(result, votes)

  step = max(votes.count() / max(panel_size / 2, min_sellers) / 2, 1)
  var panel = List<u32>(), at = 0
  while at < votes.size {
    if votes.weights[at] > 0 {
      panel.push(u32(at))
      at += step
    } else {
      at += 1
    }
  }

  panel
}

// Whether these are positions of votes that haven't been withdrawn, in order.
spec fn is_panel(panel: [u32], votes: Votes) -> Bool {
  (every at in panel { at < votes.size and votes.weights[at] > 0 })
    and every turn in 1..panel.size { panel[turn - 1] < panel[turn] }
}

// Finds the changes for a region, given all of its stretches.
simd fn Changes.gather(
  edit self,
  shelf: Shelf,
  baseline: Baseline,
  stretches: [Stretch],
  region: u32,
) {
  proved require are_on(stretches, shelf, region)
  claim @are_for(shelf, baseline.mine, region)

  for seller in @contested { @holders[seller] = 0 }
  @contested.clear()

  runs = stretches.map(stretch => stretch.run)
  size = runs.sum(run => run.size())
  @added.reset(size)
  @removed.reset(2 * size)  // Each row replaces its own vote, and may outvote another region's.

  for at, run in runs {
    invariant are_laid_out(@added, runs, at) and are_from(shelf, @added, region)

    @removed.add_from(baseline.search.votes, stretches[at].first_vote, run.size())
    shelf.gather(edit @added, run, stretches[at].differences, region)
  }

  var first_vote = 0
  for done, run in runs {
    invariant first_vote == votes_before(runs, done)
      and are_held(shelf, @added, @holders, first_vote)

    contest_run(
      shelf,
      edit @added,
      edit @holders,
      run,
      first_vote,
      seller => @contested.push(seller),
    )
    first_vote += run.size()
  }

  // A seller's best listing here may be up against a better one from elsewhere.
  for seller in @contested {
    invariant shelf.has_cast(@added) and are_held(shelf, @added, @holders, @added.size)
    invariant are_rising(@added) and are_from(shelf, @added, region)

    here = Int(@holders[seller]) - 1
    held = Int(baseline.search.holders[seller]) - 1
    rival = Pick { row: baseline.search.votes.rows[held], weight: baseline.cast_weights[held] }
    if shelf.regions[rival.row] == region { continue }
    if shelf.is_stronger(pick(@added, here), rival) {
      @removed.add_from(baseline.search.votes, held, 1)
    } else {
      @added.withdraw(here)
      @holders[seller] = 0
    }
  }

  shelf.correct(edit @added, baseline.mine)
}

// Returns none unless the baseline and the changes settle every part of a suggestion.
simd fn Changes.support(
  edit self,
  shelf: Shelf,
  baseline: Baseline,
  region: u32,
  min_sellers: Positive,
) -> Support? {
  proved require baseline.is_of(shelf) and @are_for(shelf, baseline.mine, region)
  claim if result is some(support) { support.is_sound(shelf, baseline.mine, min_sellers) }

  // A region that settles a dispute the other way is beyond the histogram and the fringe.
  fence = try @fence(baseline, min_sellers)
  if (Int(fence.median) - baseline.fences.standing().fence.median).abs() >= max_drift {
    return none
  }

  inside = fence.inside()
  used = baseline.fences.standing().histogram.count(inside)
    + @added.keep_only(inside)
    - @removed.keep_only(inside)
  if used < max(min_sellers, kept_strongest) { return none }

  // Among this many items a weight is seldom over the limit, so that's left to a search.
  picks = try @strongest(shelf, baseline, region, inside)
  others = @pulled_in_sums(baseline, inside, fence.median, 0).weight - picks[0].weight
  if picks[0].weight > weight_limit(picks[1].weight, others) { return none }

  estimate = Estimate.of(fence, (center, limit) => @pulled_in_sums(baseline, inside, center, limit))

  // A histogram doesn't have the prices to cut a range off at. So a range is only kept if it turns
  // out not to need that.
  var range = ranges.range_around(estimate, Amount.units(1), Amount.units(Int.max_value()))
  if not @is_confirmed(shelf, baseline, region, inside, range, min_sellers) { return none }
  if baseline.rounding is some(Rounding { step, fringe }) {
    (lowest, highest) = try @extremes(shelf, baseline, fringe, region, inside)
    range = rounding.to_step(range, step, lowest, highest)
  }

  proof used_rows_differ(self, shelf, baseline, region, inside)
  counts = Counts { items: baseline.items, sellers: baseline.sellers, used }
  Support {
    scope: :related_models,
    counts,
    uncorrected: used,  // Every price is of another model, and this one has no value.
    range,
    picks,
    used: proof_only(@used(shelf, baseline, region, inside)),
  }
}

// Returns the fence that a search would, or none if the baseline has none near it.
inline fn Changes.fence(self, baseline: Baseline, min_sellers: Positive) -> Fence? {
  start = baseline.fences.first()
  first = try start.fence.moved(span => @count_ordinary(start.histogram, span))
  believed = @count(start.histogram, first.inside())
  judged = @count(start.histogram, every_level)
  ruling = try fence.settle(first, believed, judged, min_sellers, () => {
    rival = try baseline.fences.second()
    second = try rival.fence.moved(span => @count(rival.histogram, span))
    Rival {
      fence: second,
      believed: @count(rival.histogram, second.inside()),
      ordinary: @count_ordinary(rival.histogram, second.inside()),
    }
  })

  ruling.standing()
}

inline fn Changes.count(self, totals: Histogram, span: Span) -> Int {
  totals.count(span) + @added.count(span) - @removed.count(span)
}

inline fn Changes.count_ordinary(self, totals: Histogram, span: Span) -> Int {
  totals.count_ordinary(span) + @added.count_ordinary(span) - @removed.count_ordinary(span)
}

// Adds up a region's votes in `inside`. The changes mustn't have any outside it.
inline fn Changes.pulled_in_sums(
  self,
  baseline: Baseline,
  inside: Span,
  center: Level,
  limit: Limit,
) -> Sums {
  all = baseline.fences.standing().histogram.pulled_in_sums(inside, center, limit)
  added = sums.pulled_in(@added, center, limit)
  removed = sums.pulled_in(@removed, center, limit)
  Sums {
    weight: all.weight + added.weight - removed.weight,
    distance: all.distance + added.distance - removed.distance,
    square: all.square + added.square - removed.square,
  }
}

// Whether the baseline's vote for a row is used in a region too.
inline fn Changes.keeps(
  self,
  shelf: Shelf,
  mine: Variant,
  region: u32,
  inside: Span,
  row: u32,
) -> Bool {
  claim result == @is_kept(shelf, mine, region, inside, row)

  shelf.regions[row] != region
    and @holders[shelf.repeat_sellers[row]] == 0
    and inside.has(shelf.adjusted_level(row, mine))
}

// A vote isn't kept if the region weighs it anew, if its seller has a stronger one there, or if
// it's outside the region's fence.
spec fn Changes.is_kept(
  self,
  shelf: Shelf,
  mine: Variant,
  region: u32,
  inside: Span,
  row: u32,
) -> Bool {
  row < shelf.regions.size
    and shelf.regions[row] != region
    and @holders.get(shelf.repeat_sellers[row]) == 0
    and if shelf.adjusted_level(row, mine) returns level { inside.has(level) }
}

// The rows that a region keeps of the baseline's votes before `end`.
spec fn Changes.kept(
  self,
  shelf: Shelf,
  mine: Variant,
  votes: Votes,
  region: u32,
  inside: Span,
  end: Int,
) -> [u32] {
  require 0 <= end <= votes.size

  votes.live_rows(end).filter(row => @is_kept(shelf, mine, region, inside, row))
}

// The rows that a region uses: those that it keeps, and its own.
spec fn Changes.used(self, shelf: Shelf, baseline: Baseline, region: u32, inside: Span) -> [u32] {
  votes = baseline.search.votes
  @kept(shelf, baseline.mine, votes, region, inside, votes.size) + @added.live_rows(@added.size)
}

// Looks in the panel for enough prices that are used, with one at or beyond each end of a range.
fn Changes.is_confirmed(
  self,
  shelf: Shelf,
  baseline: Baseline,
  region: u32,
  inside: Span,
  range: PriceRange,
  min_sellers: Positive,
) -> Bool {
  spec votes = baseline.search.votes
  spec kept = @kept(shelf, baseline.mine, votes, region, inside, votes.size)
  proved require shelf.has_priced(votes, baseline.mine)
  claim if result {
    kept.size >= min_sellers
      and (any row in kept { shelf.price(row, baseline.mine) <= range.low })
      and any row in kept { shelf.price(row, baseline.mine) >= range.high }
  }

  var count = 0, has_low = false, has_high = false
  for turn, at in baseline.panel {
    invariant count
      <= @kept(
        shelf,
        baseline.mine,
        votes,
        region,
        inside,
        if turn == 0 { 0 } else { baseline.panel[turn - 1] + 1 },
      ).size
    invariant not has_low or any row in kept { shelf.price(row, baseline.mine) <= range.low }
    invariant not has_high or any row in kept { shelf.price(row, baseline.mine) >= range.high }

    proof {
      more_are_kept(
        self,
        shelf,
        baseline.mine,
        votes,
        region,
        inside,
        if turn == 0 { 0 } else { baseline.panel[turn - 1] + 1 },
        at,
      )
      more_are_kept(self, shelf, baseline.mine, votes, region, inside, at, at + 1)
      more_are_kept(self, shelf, baseline.mine, votes, region, inside, at + 1, votes.size)
    }

    row = baseline.search.votes.rows[at]
    if not @keeps(shelf, baseline.mine, region, inside, row) { continue }
    price = shelf.adjusted_price(row, baseline.mine)
    count += 1
    has_low = has_low | (price <= range.low)
    has_high = has_high | (price >= range.high)
    if has_low and has_high and count >= min_sellers { return true }
  }

  false
}

// Returns the lowest and highest prices that a region uses, or none if the fringe may lack one. The
// changes mustn't have any votes outside `inside`.
fn Changes.extremes(
  self,
  shelf: Shelf,
  baseline: Baseline,
  fringe: Fringe,
  region: u32,
  inside: Span,
) -> (Amount, Amount)? {
  spec rows = @used(shelf, baseline, region, inside)
  proved require fringe.is_of(shelf, baseline.mine, baseline.search.votes)
  claim if result is some((lowest, highest)) {
    (any row in rows { shelf.price(row, baseline.mine) == lowest })
      and any row in rows { shelf.price(row, baseline.mine) == highest }
  }

  believed = fringe.believed(inside)
  cheapest = try believed.first_where(one => @keeps(shelf, baseline.mine, region, inside, one.row))
  dearest = try believed.last_where(one => @keeps(shelf, baseline.mine, region, inside, one.row))
  prove rows.has(cheapest.row) and rows.has(dearest.row)
  fringe.extremes(shelf, baseline.mine, cheapest.price, dearest.price, @added)
}

// Returns none if a vote that isn't on the shortlist might be among them.
fn Changes.strongest(
  self,
  shelf: Shelf,
  baseline: Baseline,
  region: u32,
  inside: Span,
) -> List<Pick>? {
  claim if result is some(picks) { are_among(picks, @used(shelf, baseline, region, inside)) }

  var picks = contenders(shelf, @added, kept_strongest), room = kept_strongest
  for listed in baseline.shortlist {
    invariant are_among(picks, @used(shelf, baseline, region, inside))

    if @keeps(shelf, baseline.mine, region, inside, listed.row) {
      picks.push(listed)
      room -= 1
      if room == 0 { break }
    }
  }

  keep_strongest(shelf, edit picks, kept_strongest)
  weakest = try picks.get(kept_strongest - 1)
  if shelf.is_stronger(try baseline.shortlist.last(), weakest) { none } else { picks }
}
