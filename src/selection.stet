// Works out a region's answer for an unlisted model, from the baseline and the region's changes.

part proofs/selection

import ./answer { kept_strongest }
import ./appraisal { Counts, PriceRange }
import ./baseline { Baseline, Rounding }
import ./changes { Changes }
import ./estimate { Estimate, Limit, Sums }
import ./fence { Fence, Span, max_drift }
import ./fringe { Fringe }
import ./levels { Level }
import ./money { Amount }
import ./policy { Positive }
import ./ranges
import ./ranking { are_among, contenders, keep_strongest }
import ./rounding
import ./search { holders_leave_one_each, live_rows_differ }
import ./shelf { Pick, Shelf }
import ./sums
import ./support { Support }
import ./votes { weight_limit }

// The baseline keeps only totals and samples, so it can't settle every answer. These are the ways
// in which it falls short. Nothing is then stored, and the phone gets a search when it's asked
// about.
pub type NeedsSearch =
  | far_fence        // The region's fence isn't near the baseline's, or it has none.
  | few_prices       // There are too few for a range, or for the comparables that an answer keeps.
  | short_shortlist  // A vote that isn't on the shortlist might be among the strongest.
  | heavy_vote       // The heaviest vote is over its limit, which is rare among this many.
  | unconfirmed      // The panel doesn't show that enough sellers' prices surround the range.
  | thin_fringe      // The fringe may lack the lowest or highest price, which a step needs.

pub simd fn support(
  shelf: Shelf,
  baseline: Baseline,
  edit changes: Changes,
  region: u32,
  min_sellers: Positive,
) -> Support fails NeedsSearch {
  proved require baseline.is_of(shelf) and changes.are_for(shelf, baseline.mine, region)
  claim if succeeds { result.is_sound(shelf, baseline.mine, min_sellers) }

  fence = fence_for(baseline, changes, min_sellers)
  used = keep_believed(baseline, edit changes, fence, min_sellers)
  selection = Selection { shelf, baseline, changes, region, inside: fence.inside() }
  picks = selection.strongest()
  range = selection.range(selection.estimate(fence, picks), min_sellers)

  proof used_rows_differ(selection)
  Support {
    scope: :related_models,
    counts: Counts { items: baseline.items, sellers: baseline.sellers, used },
    uncorrected: used,  // Every price is of another model, and this one has no value.
    range,
    picks,
    used: proof_only(selection.used()),
  }
}

inline fn fence_for(baseline: Baseline, changes: Changes, min_sellers: Positive) -> Fence {
  fence = changes.fence(baseline, min_sellers) else fail NeedsSearch.far_fence

  // A region that settles a dispute the other way is beyond the histogram and the fringe.
  drift = Int(fence.median) - baseline.fences.standing().fence.median
  if drift.abs() >= max_drift { fail NeedsSearch.far_fence }
  fence
}

// Withdraws the changes that are outside the fence, and returns the number of prices inside it.
inline fn keep_believed(
  baseline: Baseline,
  edit changes: Changes,
  fence: Fence,
  min_sellers: Positive,
) -> Size {
  inside = fence.inside()
  used = baseline.fences.standing().histogram.count(inside) + changes.keep_only(inside)
  if used < max(min_sellers, kept_strongest) { fail NeedsSearch.few_prices }
  used
}

// The votes that a region uses: those of the baseline that it keeps, and those that it adds. The
// changes mustn't have any outside its fence, which believes the levels in `inside`.
data Selection {
  shelf: read Shelf,
  baseline: read Baseline,
  changes: read Changes,
  region: u32,
  inside: Span,
}

// A vote isn't kept if the region weighs it anew, if its seller has a stronger one there, or if
// it's outside the region's fence.
inline fn Selection.keeps(self, row: u32) -> Bool {
  claim result == @is_kept(row)

  @shelf.regions[row] != @region
    and @changes.holders[@shelf.repeat_sellers[row]] == 0
    and @inside.has(@shelf.adjusted_level(row, @baseline.mine))
}

fn Selection.strongest(self) -> List<Pick> {
  claim if succeeds { are_among(result, @used()) }

  var picks = contenders(@shelf, @changes.added, kept_strongest), room = kept_strongest
  for listed in @baseline.shortlist {
    invariant are_among(picks, @used())

    if @keeps(listed.row) {
      picks.push(listed)
      room -= 1
      if room == 0 { break }
    }
  }

  keep_strongest(@shelf, edit picks, kept_strongest)
  is_complete = picks.get(kept_strongest - 1) is some(weakest)
    and @baseline.shortlist.last() is some(cutoff)
    and not @shelf.is_stronger(cutoff, weakest)
  if not is_complete { fail NeedsSearch.short_shortlist }
  picks
}

// The totals have every vote at its full weight, so the heaviest of `strongest` mustn't need
// limiting.
inline fn Selection.estimate(self, fence: Fence, strongest: [Pick]) -> Estimate {
  others = @pulled_in_sums(fence.median, 0).weight - strongest[0].weight
  if strongest[0].weight > weight_limit(strongest[1].weight, others) { fail NeedsSearch.heavy_vote }
  Estimate.of(fence, (center, limit) => @pulled_in_sums(center, limit))
}

inline fn Selection.pulled_in_sums(self, center: Level, limit: Limit) -> Sums {
  all = @baseline.fences.standing().histogram.pulled_in_sums(@inside, center, limit)
  added = sums.pulled_in(@changes.added, center, limit)
  removed = sums.pulled_in(@changes.removed, center, limit)
  Sums {
    weight: all.weight + added.weight - removed.weight,
    distance: all.distance + added.distance - removed.distance,
    square: all.square + added.square - removed.square,
  }
}

inline fn Selection.range(self, estimate: Estimate, min_sellers: Positive) -> PriceRange {
  proved require @baseline.is_of(@shelf)
  claim if succeeds {
    @used().size >= min_sellers
      and result.low <= result.price <= result.high
      and (any row in @used() { @price(row) <= result.low })
      and any row in @used() { @price(row) >= result.high }
  }

  // A histogram doesn't have the prices to cut a range off at. So a range is only kept if it turns
  // out not to need that.
  range = ranges.range_around(estimate, Amount.units(1), Amount.units(Int.max_value()))
  if not @is_confirmed(range, min_sellers) { fail NeedsSearch.unconfirmed }

  Rounding { step, fringe } = @baseline.rounding else return range
  (lowest, highest) = @extremes(fringe) else fail NeedsSearch.thin_fringe
  rounding.to_step(range, step, lowest, highest)
}

// Looks in the panel for enough prices that are used, with one at or beyond each end of a range.
fn Selection.is_confirmed(self, range: PriceRange, min_sellers: Positive) -> Bool {
  spec size = @baseline.search.votes.size
  spec kept = @kept(size)
  proved require @shelf.has_priced(@baseline.search.votes, @baseline.mine)
  claim if result {
    kept.size >= min_sellers
      and (any row in kept { @price(row) <= range.low })
      and any row in kept { @price(row) >= range.high }
  }

  var count = 0, has_low = false, has_high = false
  for turn, at in @baseline.panel {
    spec passed = if turn == 0 { 0 } else { @baseline.panel[turn - 1] + 1 }

    invariant count <= @kept(passed).size
    invariant not has_low or any row in kept { @price(row) <= range.low }
    invariant not has_high or any row in kept { @price(row) >= range.high }

    proof {
      more_are_kept(self, passed, at)
      more_are_kept(self, at, at + 1)
      more_are_kept(self, at + 1, size)
    }

    row = @baseline.search.votes.rows[at]
    if not @keeps(row) { continue }
    price = @shelf.adjusted_price(row, @baseline.mine)
    prove kept.has(row)
    count += 1
    has_low = has_low | (price <= range.low)
    has_high = has_high | (price >= range.high)
    if has_low and has_high and count >= min_sellers { return true }
  }

  false
}

// Returns the lowest and highest prices, or none if the fringe may lack one.
fn Selection.extremes(self, fringe: Fringe) -> (Amount, Amount)? {
  proved require fringe.is_of(@shelf, @baseline.mine, @baseline.search.votes)
  claim if result is some((lowest, highest)) {
    (any row in @used() { @price(row) == lowest }) and any row in @used() { @price(row) == highest }
  }

  believed = fringe.believed(@inside)
  cheapest = try believed.first_where(one => @keeps(one.row))
  dearest = try believed.last_where(one => @keeps(one.row))
  prove @used().has(cheapest.row) and @used().has(dearest.row)
  fringe.extremes(@shelf, @baseline.mine, cheapest.price, dearest.price, @changes.added)
}
