// Works out the answers for a model that nobody has listed and the guide lacks, in every region at
// once.
//
// Such a search takes in much of its family, and nearly all of it is the same wherever the phone
// is. So it's done once, for a region that has no listings (baseline.stet). Each real region takes
// out the votes that its own listings replace, and adds theirs (changes.stet). Its answer then
// comes from the baseline's totals and those changes (selection.stet).

import ./answer { Answer }
import ./baseline { Baseline }
import ./changes { Changes, stretches_by_region }
import ./names { Profile, unknown }
import ./policy { Policy, Positive }
import ./selection
import ./shelf { Shelf, Variant }

// Returns the answers for phones with this storage size and grade, but no more than one for each
// `items_per_answer` items in the scope. A region is left out if it needs a search of its own.
pub fn answers(
  shelf: Shelf,
  storage_gb: u16,
  grade: u8,
  policy: Policy,
  items_per_answer: Positive,
) -> List<(Profile, Answer)> {
  claim every (asked, answer) in result {
    answer.is_sound(shelf, Variant.of(asked), policy.min_sellers)
  }

  var found = List<(Profile, Answer)>()
  wanted = Profile { model: unknown, region: unknown, storage_gb, grade }
  baseline = Baseline.new(shelf, wanted, policy, items_per_answer) else return found

  var changes = Changes.new(baseline)
  for region, stretches in stretches_by_region(shelf, wanted, baseline.items / items_per_answer) {
    changes.gather(shelf, baseline, stretches, region)
    support = selection.support(shelf, baseline, edit changes, region, policy.min_sellers) catch _ {
      continue
    }

    found.push((Profile { ..wanted, region }, Answer.new(support, shelf, baseline.mine)))
  }

  found
}
