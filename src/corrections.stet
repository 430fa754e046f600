// Works out what a guide makes of one phone's price, as the price of another of its family.

part proofs/corrections

import ./guide { Guide, Subject, Value }
import ./money { Amount, Ratio }
import ./names { Names, unknown }
import ./policy { Positive }
import ./shelf { Variant }

// Values by a model's number, a storage size or a grade. Families share the general ones.
type Table = Frozen<Map<u32, Value>>

// The values that apply to one family.
pub type FamilyGuide { models: Table, sizes: Table, grades: Table }
  claim not @models.has(unknown)

// What a listed variant's price comes to for mine, or 0 if it's out of range.
pub spec fn FamilyGuide.corrected(self, price: Amount, listed: Variant, mine: Variant) -> Amount {
  (times, over) = @ratio(listed, mine)
  scaled(price, times, over)
}

spec fn FamilyGuide.ratio(self, listed: Variant, mine: Variant) -> (Int, Int) {
  opaque

  claim result.0 >= 1 and result.1 >= 1

  model = ratio_in(@models, listed.model, mine.model)
  size = ratio_in(@sizes, listed.storage_gb, mine.storage_gb)
  grade = ratio_in(@grades, listed.grade, mine.grade)
  (model.0 * size.0 * grade.0, model.1 * size.1 * grade.1)
}

// My value over the listing's, if they differ and there are both.
spec fn ratio_in(values: Table, listed: u32, mine: u32) -> (Int, Int) {
  if listed != mine and values.get(mine) is some(times) and values.get(listed) is some(over) {
    (times, over)
  } else {
    (1, 1)
  }
}

// The exact product and quotient, rounded once, or 0 if that's too large for an Amount.
spec fn scaled(price: Amount, times: Int, over: Int) -> Amount {
  opaque

  require over > 0

  (whole, twice_left) = (price.units * times / over, 2 * (price.units * times % over))
  cents = if twice_left > over or (twice_left == over and whole % 2 == 1) {
    whole + 1
  } else {
    whole
  }

  if 0 < cents <= Int.max_value() { Amount.units(cents) } else { 0 }
}

pub spec fn FamilyGuide.has_equal_values(self) -> Bool {
  are_equal(@models) and are_equal(@sizes) and are_equal(@grades)
}

spec fn are_equal(values: Table) -> Bool {
  every _, a in values.value {
    every _, b in values.value { a == b }
  }
}

// Whether each of its values is one of a guide's.
pub spec fn FamilyGuide.is_from(self, given: Guide) -> Bool {
  (every _, value in @models.value { given.has_value(value) })
    and (every _, value in @sizes.value { given.has_value(value) })
    and every _, value in @grades.value { given.has_value(value) }
}

pub fn FamilyGuide.empty() -> FamilyGuide {
  nothing = Frozen.of(Map<u32, Value>())
  FamilyGuide { models: nothing, sizes: nothing, grades: nothing }
}

pub inline fn FamilyGuide.is_empty(self) -> Bool {
  @models.is_empty() and @sizes.is_empty() and @grades.is_empty()
}

pub inline fn FamilyGuide.has_model(self, model: u32) -> Bool { @models.has(model) }

// A guide with a market's numbers for its names. `own` has just each family's own values.
pub type NumberedGuide { general: FamilyGuide, own: Map<u32, FamilyGuide> }

pub spec fn NumberedGuide.is_from(self, given: Guide) -> Bool {
  @general.is_from(given) and every _, values in @own { values.is_from(given) }
}

// This adds the guide's names to `names`, so that a model has a number even if it isn't listed.
pub fn NumberedGuide.new(given: Guide, edit names: Names) -> NumberedGuide {
  claim result.is_from(given)

  var numbered = NumberedGuide { general: FamilyGuide.empty(), own: Map() }
  for subject, value in given.values {
    invariant numbered.is_from(given)

    edit values = if subject.family() is some(family) {
      numbered.own.get_or_insert_by(names.number_key(family), FamilyGuide.empty)
    } else {
      numbered.general
    }

    values.set(subject, value, edit names)
  }

  numbered
}

fn FamilyGuide.set(edit self, subject: Subject, value: Value, edit names: Names) {
  match subject {
    :model(_, model) => put(edit @models, names.number_key(model), value)
    :storage(_, storage_gb) => put(edit @sizes, storage_gb, value)
    :condition(_, condition) => put(edit @grades, condition.grade, value)
  }
}

fn put(edit values: Table, key: u32, value: Value) {
  values.edit_value(map => { map[key] = value })
}

// A family with any value of its own in a table uses none of the general ones there.
pub fn NumberedGuide.for_family(self, family: u32) -> FamilyGuide {
  claim every given: Guide {
    if @is_from(given) { result.is_from(given) }
  }

  own = @own.get(family) else return @general
  FamilyGuide {
    models: own.models,
    sizes: if own.sizes.is_empty() { @general.sizes } else { own.sizes },
    grades: if own.grades.is_empty() { @general.grades } else { own.grades },
  }
}

// A ratio, as products of up to three values. It's complete if it covers every difference.
pub data Correction { times: Positive = 1, over: Positive = 1, is_complete: Bool = true }

pub spec fn Correction.is_for(self, values: FamilyGuide, listed: Variant, mine: Variant) -> Bool {
  @times == values.ratio(listed, mine).0 and @over == values.ratio(listed, mine).1
}

// Returns the correction from a listed variant's prices to those of mine.
pub inline fn FamilyGuide.correction(self, listed: Variant, mine: Variant) -> Correction {
  claim result.is_for(self, listed, mine)

  Correction {}
    .including(@models, listed.model, mine.model)
    .including(@sizes, listed.storage_gb, mine.storage_gb)
    .including(@grades, listed.grade, mine.grade)
}

inline fn Correction.including(self, values: Table, listed: u32, mine: u32) -> Correction {
  if listed == mine { return self }
  if values.get(mine) is some(times) and values.get(listed) is some(over) {
    Correction { ..self, times: @times * times, over: @over * over }
  } else {
    Correction { ..self, is_complete: false }
  }
}

pub inline fn Correction.changes_nothing(self) -> Bool { @times == @over }

// Rounds once, and returns none if that leaves nothing, or too much for an Amount.
pub inline fn Correction.apply(self, price: Amount) -> Amount? {
  proved require price > 0
  claim result != 0 and (result else 0) == scaled(price, @times, @over)

  if @changes_nothing() { return price }
  corrected = try money.convert(price, Ratio.units(@over), Ratio.units(@times))
  if corrected > 0 { corrected } else { none }
}
