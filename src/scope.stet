// How a listing can differ from the phone that's being priced, and what that does to its weight.

// How far a search reaches. Each scope allows one more kind of difference than the one above it,
// and a listing that has that difference keeps only `percent` of its weight.
pub table Scope  | percent: Int {
  exact          | 100
  older          | 100  // Age is weighed separately, by the day.
  other_regions  | 80
  near_condition | 60  // One grade better or worse.
  near_storage   | 50  // From half as much to double.
  related_models | 30  // Of the same family.
}

// Whether a scope takes in other models, storage sizes or conditions, which a guide can correct.
internal inline fn Scope.has_other_phones(self) -> Bool { Int(self) >= Int(Scope.near_condition) }

// Has a bit for each scope whose difference a listing has, with higher bits for broader scopes. So
// one comparison says whether a scope includes a listing.
pub type Differences = u8

// No scope includes a listing that has this bit.
pub const incomparable: Differences = 32

// A scope includes the listings whose Differences are less than this.
pub inline fn bound(scope: Scope) -> Differences { u8(1) << Int(scope) }

pub inline fn flag(scope: Scope, differs: Bool) -> Differences {
  if differs { bound(scope) >> 1 } else { 0 }
}

// The percentage of its weight that a listing keeps, by its Differences.
pub const similarity: List<u8> = List.filled_by(incomparable, bits => percent_kept(u8(bits)))

fn percent_kept(differences: Differences) -> u8 {
  var percent = 100
  for scope in Scope.all {
    if (differences & flag(scope, true)) != 0 { percent = percent * scope.percent / 100 }
  }

  u8(percent)
}

expect Scope.all.map(bound).max() == incomparable
expect similarity[0] == 100
expect similarity[flag(:other_regions, true) | flag(:near_storage, true)] == 40
expect similarity.min() == 7
