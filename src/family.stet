// One family's items, and the answers for its most often listed phones. Those are also the ones
// that sellers ask about most, and working them all out takes just one pass over the items.

import parallel
import ./answer { Answer, kept_strongest }
import ./appraisal { Appraisal }
import ./names { Profile }
import ./policy { Positive }
import ./search { Search }
import ./shelf { Run, Shelf, Variant }

pub type Family { shelf: Shelf, answers: Map<Profile, Answer> }

pub fn Family.new(take shelf: Shelf, min_sellers: Positive) -> Family {
  found = parallel.map(
    shelf.variants,
    ((variant, run)) => local_answers(shelf, variant, run, min_sellers),
  )
  var answers = Map<Profile, Answer>()
  answers.reserve(found.sum(part => part.size))
  for part in found {
    for (profile, answer) in part { answers[profile] = answer }
  }

  Family { shelf, answers }
}

pub inline fn Family.appraise(
  self,
  wanted: Profile,
  min_sellers: Positive,
  max_strongest: Size,
) -> Appraisal {
  if max_strongest <= kept_strongest and @answers.get(wanted) is some(answer) {
    return :suggested(answer.suggestion(@shelf, max_strongest))
  }

  appraisal.appraise(@shelf, wanted, min_sellers, max_strongest)
}

// A region with fewer of a variant's items is as quick to search as its answer is to store.
const min_items = 4

// Returns the answer for each region that has enough sellers of a variant by itself.
fn local_answers(
  shelf: Shelf,
  variant: Variant,
  run: Run,
  min_sellers: Positive,
) -> List<(Profile, Answer)> {
  var answers = List<(Profile, Answer)>(), search = Search.new(), rest = run
  while rest.size() > 0 {
    local = shelf.first_region(rest)
    rest.start = local.end
    if local.size() < max(min_sellers, min_items) { continue }

    Variant { model, storage_gb, grade } = variant
    wanted = Profile { model, storage_gb, grade, region: shelf.regions[local.start] }
    if appraisal.broaden(shelf, edit search, wanted, min_sellers, :older) is :enough(support) {
      picks = appraisal.strongest(shelf, search.votes, kept_strongest)
      answers.push((wanted, Answer.new(support, picks)))
    }
  }

  answers
}
