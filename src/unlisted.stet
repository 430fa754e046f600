// Works out the answers for a model that nobody has listed, in every region at once.
//
// Such a search takes in much of its family, and nearly all of it is the same wherever the phone
// is. So it's done once, for a region that has no listings. Each real region's answer then comes
// from those totals, by taking out the votes that its own listings replace, and adding theirs.

import ./answer { Answer, kept_strongest }
import ./appraisal { Counts, PriceRange, Support }
import ./estimate { Estimate, Sums }
import ./fence { Fence, Span, every_level }
import ./histogram { Histogram }
import ./levels
import ./money { Amount }
import ./names { Profile, unknown }
import ./policy { Positive }
import ./scope { Differences, incomparable }
import ./search { Search, contest, pick }
import ./shelf { Pick, Run, Shelf }
import ./votes { Votes }

// The search for a region that has no listings. `shortlist` has its strongest votes, in order.
type Baseline {
  search: Search,
  items: Size,
  fence: Fence,
  histogram: Histogram,
  shortlist: List<Pick>,
}

// A region may rule out some of the shortlist, by its fence or by outvoting them.
const shortlist_size = 16

// The rows of a variant that no region has taken yet, and the baseline's vote for the first.
data Cursor { rest: Run, differences: Differences, first_vote: Size }

// Whether each cursor's rows are on the shelf, and come after those of the one before.
spec fn are_on(cursors: [Cursor], shelf: Shelf) -> Bool {
  (every cursor in cursors { cursor.rest.start <= cursor.rest.end <= shelf.offers.size })
    and every j in 0..cursors.size {
      every i in 0..j { cursors[i].rest.end <= cursors[j].rest.start }
    }
}

// How one region's votes differ from the baseline's. `holders` is like a Search's, for `added`, and
// `contested` lists the sellers who may have an entry there.
type Changes { removed: Votes, added: Votes, holders: List<u32>, contested: List<u32> }

// Returns the answers for phones with this storage size and grade, but no more than one for each
// `items_per_answer` items in the scope. A region is left out if it needs a search of its own.
pub fn answers(
  shelf: Shelf,
  storage_gb: u16,
  grade: u8,
  min_sellers: Positive,
  items_per_answer: Positive,
) -> List<(Profile, Answer)> {
  var found = List<(Profile, Answer)>()
  var wanted = Profile { model: unknown, region: unknown, storage_gb, grade }
  baseline = Baseline.new(shelf, wanted, items_per_answer) else return found

  var cursors = List<Cursor>(), first_vote = 0
  for done, (variant, rest) in shelf.variants {
    invariant are_on(cursors, shelf)
    invariant every cursor in cursors {
      every later in done..shelf.variants.size { cursor.rest.end <= shelf.variants[later].1.start }
    }

    differences = variant.differences(wanted)
    if differences >= incomparable { continue }
    cursors.push(Cursor { rest, differences, first_vote })
    first_vote += rest.size()
  }

  var changes = Changes {
    removed: Votes.new(),
    added: Votes.new(),
    holders: List.filled(baseline.search.holders.size, 0),
    contested: [],
  }

  for _ in 0..baseline.items / items_per_answer {
    invariant are_on(cursors, shelf)

    changes.gather(shelf, baseline, edit cursors, wanted.region)
    if changes.answer(shelf, baseline, wanted.region, min_sellers) is some(answer) {
      found.push((wanted, answer))
    }

    cursors.retain(cursor => cursor.rest.size() > 0)
    next = cursors.min_by(cursor => shelf.regions[cursor.rest.start]) else break
    wanted.region = shelf.regions[next.rest.start]
  }

  found
}

// A baseline takes as long as a few dozen answers, so it's only worth making for that many.
const min_answers = 32

fn Baseline.new(shelf: Shelf, wanted: Profile, items_per_answer: Positive) -> Baseline? {
  var search = Search.new()
  items = try search.gather_variants(
    shelf,
    shelf.variants,
    wanted,
    :related_models,
    min_answers * items_per_answer,
  )
  if items > histogram.max_votes { return none }
  fence = try search.votes.fence()
  var shortlist = appraisal.contenders(shelf, search.votes, shortlist_size)
  appraisal.keep_strongest(shelf, edit shortlist, shortlist_size)
  Baseline { items, fence, histogram: Histogram.new(search.votes, fence.median), shortlist, search }
}

// Finds the changes for a region, and moves the cursors past its rows. No cursor may be at an
// earlier region.
simd fn Changes.gather(
  edit self,
  shelf: Shelf,
  baseline: Baseline,
  edit cursors: [Cursor],
  region: u32,
) {
  proved require are_on(cursors, shelf)
  claim are_on(cursors, shelf) and shelf.has_cast(@added)

  for seller in @contested { @holders[seller] = 0 }
  @contested.clear()

  runs = cursors.map(cursor => shelf.leading(cursor.rest, region))
  size = runs.sum(run => run.size())
  @added.reset(size)
  @removed.reset(2 * size)  // Each row replaces its own vote, and may outvote another region's.

  for at, run in runs {
    invariant cursors.size == runs.size and shelf.has_cast(@added)
    invariant every i in 0..cursors.size {
      cursors[i].rest.end == (old cursors)[i].rest.end
        and (old cursors)[i].rest.start <= cursors[i].rest.start <= cursors[i].rest.end
    }

    @removed.add_from(baseline.search.votes, cursors[at].first_vote, run.size())
    shelf.gather(edit @added, run, cursors[at].differences, region)
    cursors[at].first_vote += run.size()
    cursors[at].rest.start = run.end
  }

  var first_vote = 0
  for run in runs {
    shelf.each_repeat(run, (seller, at) => {
      if @holders[seller] == 0 { @contested.push(seller) }
      contest(shelf, edit @added, edit @holders[seller], first_vote + at)
    })

    first_vote += run.size()
  }

  // A seller's best listing here may be up against a better one from elsewhere.
  for seller in @contested {
    here = Int(@holders[seller]) - 1
    held = Int(baseline.search.holders[seller]) - 1
    rival = pick(baseline.search.votes, held)
    if shelf.regions[rival.row] == region { continue }
    if shelf.is_stronger(pick(@added, here), rival) {
      @removed.add_from(baseline.search.votes, held, 1)
    } else {
      @added.withdraw(here)
      @holders[seller] = 0
    }
  }
}

// Returns none unless the baseline and the changes settle every part of a suggestion.
simd fn Changes.answer(
  edit self,
  shelf: Shelf,
  baseline: Baseline,
  region: u32,
  min_sellers: Positive,
) -> Answer? {
  fence = try baseline.fence.moved(
    span => baseline.histogram.count_ordinary(span)
      + @added.count_ordinary(span)
      - @removed.count_ordinary(span)
  )
  inside = fence.inside()
  used = baseline.histogram.count(inside) + @added.keep_only(inside) - @removed.keep_only(inside)
  if used < max(min_sellers, kept_strongest) { return none }

  estimate = Estimate.of(fence, (center, limit) => {
    all = baseline.histogram.pulled_in_sums(inside, center, limit)
    added = @added.pulled_in_sums(center, limit)
    removed = @removed.pulled_in_sums(center, limit)
    Sums {
      weight: all.weight + added.weight - removed.weight,
      distance: all.distance + added.distance - removed.distance,
      square: all.square + added.square - removed.square,
    }
  })

  // A range has to lie within the prices that were used. A histogram doesn't have the prices, but
  // it shows whether there's one beyond each end.
  range = appraisal.range_around(estimate, Amount.units(1), Amount.units(Int.max_value()))
  (low, high) = (levels.level_of(range.low), levels.level_of(range.high))
  if low <= inside.low or high >= inside.high { return none }
  for beyond in [
    Span { low: inside.low, high: low - 1 },
    Span { low: high + 1, high: inside.high },
  ] {
    if baseline.histogram.count(beyond) + @added.count(beyond) == @removed.count(beyond) {
      return none
    }
  }

  picks = try @strongest(shelf, baseline, region, inside)
  sellers = baseline.histogram.count(every_level)
  counts = Counts { items: baseline.items, sellers, used }
  Answer.new(Support { scope: :related_models, counts, range, picks }, shelf)
}

// Returns none if a vote that isn't on the shortlist might be among them.
fn Changes.strongest(
  self,
  shelf: Shelf,
  baseline: Baseline,
  region: u32,
  inside: Span,
) -> List<Pick>? {
  var picks = appraisal.contenders(shelf, @added, kept_strongest), room = kept_strongest
  for listed in baseline.shortlist {
    is_replaced =
      shelf.regions[listed.row] == region or @holders[shelf.repeat_sellers[listed.row]] != 0
    if not is_replaced and inside.has(shelf.levels[listed.row]) {
      picks.push(listed)
      room -= 1
      if room == 0 { break }
    }
  }

  appraisal.keep_strongest(shelf, edit picks, kept_strongest)
  weakest = try picks.get(kept_strongest - 1)
  if shelf.is_stronger(try baseline.shortlist.last(), weakest) { none } else { picks }
}
