// One family's items, and the answers for its most often listed phones. Those are also the ones
// that sellers ask about most, and working them all out takes just one pass over the items.

import parallel
import ./answer { Answer, kept_strongest }
import ./broadening { Finding, Query }
import ./fence { Span }
import ./names { Profile, unknown }
import ./policy { Policy, Positive }
import ./search { Neighbors, Search }
import ./shelf { Run, Shelf, Variant, lacking_models_share_prices }
import ./unlisted

pub type Family {
  pub readonly shelf: Shelf,
  pub readonly policy: Policy,
  country_fences: Map<Variant, Span>,  // For the variants whose local prices are checked.
  pub readonly answers: Map<Profile, Answer>,
}
  claim every asked, answer in @answers {
    answer.is_sound(@shelf, Variant.of(asked), @policy.min_sellers)
  }

// For a model that nobody has listed and the guide lacks, up to one answer is kept for each
// `items_per_answer` items that its search would take in.
pub fn Family.new(take shelf: Shelf, policy: Policy, items_per_answer: Positive = 128) -> Family {
  claim result.shelf == shelf and result.policy == policy

  country_fences = country_fences_of(shelf, policy.min_sellers)
  kinds = common_kinds(shelf)
  found = parallel.filled_by(kinds.size + shelf.variants.size, job => {
    if kinds.get(job) is some((storage_gb, grade)) {
      unlisted.answers(shelf, storage_gb, grade, policy, items_per_answer)
    } else {
      (variant, run) = shelf.variants[job - kinds.size]
      local_answers(shelf, variant, run, country_fences.get(variant), policy)
    }
  })

  var answers = Map<Profile, Answer>()
  answers.reserve(found.sum(part => part.size))
  for part in found {
    invariant every asked, answer in answers {
      answer.is_sound(shelf, Variant.of(asked), policy.min_sellers)
    }

    for (profile, answer) in part { answers[profile] = answer }
  }

  Family { shelf, policy, country_fences, answers }
}

pub inline fn Family.appraise(self, wanted: Profile, max_strongest: Size) -> Finding {
  claim result.is_sound(@shelf, Variant.of(wanted), @policy.min_sellers)

  if max_strongest <= kept_strongest and @answer(wanted) is some(answer) {
    return Finding {
      appraisal: :suggested(answer.suggestion(max_strongest)),
      used: answer.used_rows,
    }
  }

  country_fence = @country_fences.get(Variant.of(wanted))
  broadening.appraise(@shelf, wanted, country_fence, @policy, max_strongest)
}

inline fn Family.answer(self, wanted: Profile) -> read Answer? {
  claim if result is some(found) {
    found.is_sound(@shelf, Variant.of(wanted), @policy.min_sellers)
  }

  if @answers.get(wanted) is some(answer) { return answer }
  if not @shelf.variants_of(wanted.model).is_empty() { return none }
  if @shelf.guide.has_model(wanted.model) { return none }
  proof lacking_models_share_prices(@shelf, Variant.of(wanted))
  @answers.get(Profile { ..wanted, model: unknown })
}

// These are kept so that a search of one region needn't read the whole country's rows.
fn country_fences_of(shelf: Shelf, min_sellers: Positive) -> Map<Variant, Span> {
  var fences = Map<Variant, Span>(), search = Search.new()
  for (variant, run) in shelf.variants {
    if search.country_fence(shelf, run, min_sellers) is some(fence) { fences[variant] = fence }
  }

  fences
}

// Returns the pairs of a storage size and a grade that at least 1 in 64 of the items have. Each
// takes a pass over the shelf, so there mustn't be many, whatever sizes people make up.
fn common_kinds(shelf: Shelf) -> List<(u16, u8)> {
  var sizes = Map<(u16, u8), Int>()
  for (variant, run) in shelf.variants {
    sizes.get_or_insert((variant.storage_gb, variant.grade), 0) += run.size()
  }

  sizes.filter_map((kind, size) => if 64 * size >= shelf.offers.size { some(kind) } else { none })
}

// A region with fewer of a variant's items is as quick to search as its answer is to store.
const min_items = 4

// Returns the answer for each region that has enough sellers of a variant by itself.
fn local_answers(
  shelf: Shelf,
  variant: Variant,
  run: Run,
  country_fence: Span?,
  policy: Policy,
) -> List<(Profile, Answer)> {
  proved require shelf.variants.has((variant, run))
  claim every (asked, answer) in result {
    answer.is_sound(shelf, Variant.of(asked), policy.min_sellers)
  }

  var answers = List<(Profile, Answer)>(), search = Search.new(), rest = run
  while rest.size() > 0 {
    region = shelf.regions[rest.start]
    local = shelf.leading(rest, region)
    rest.start = local.end
    if local.size() < max(policy.min_sellers, min_items) { continue }

    Variant { model, storage_gb, grade } = variant
    wanted = Profile { model, storage_gb, grade, region }
    near = Neighbors { variants: [], variant: run, local }
    query = Query { wanted, near, country_fence, max_strongest: kept_strongest, broadest: :older }
    outcome = broadening.broaden(shelf, edit search, query, policy)
    if outcome is :enough(support) { answers.push((wanted, Answer.new(support, shelf, variant))) }
  }

  answers
}
