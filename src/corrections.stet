// Works out what a guide makes of one phone's price, as the price of another of its family.

import ./guide { Guide, Value }
import ./money { Amount, Ratio }
import ./names { Names }
import ./policy { Positive }
import ./shelf { Variant }

// Values by a model's number, a storage size or a grade. Families share the general ones.
type Table = Frozen<Map<u32, Value>>

// The values that apply to one family.
pub type FamilyGuide { models: Table, sizes: Table, grades: Table }

pub fn FamilyGuide.empty() -> FamilyGuide {
  nothing = Frozen.of(Map<u32, Value>())
  FamilyGuide { models: nothing, sizes: nothing, grades: nothing }
}

pub inline fn FamilyGuide.is_empty(self) -> Bool {
  @models.is_empty() and @sizes.is_empty() and @grades.is_empty()
}

pub inline fn FamilyGuide.has_model(self, model: u32) -> Bool { @models.has(model) }

// A guide with a market's numbers for its names. `own` has just each family's own values.
pub type NumberedGuide { general: FamilyGuide, own: Map<u32, FamilyGuide> }

// This adds the guide's names to `names`, so that a model has a number even if it isn't listed.
pub fn NumberedGuide.new(given: Guide, edit names: Names) -> NumberedGuide {
  var numbered = NumberedGuide { general: FamilyGuide.empty(), own: Map() }
  for subject, value in given.values {
    edit values = if subject.family() is some(family) {
      numbered.own.get_or_insert_by(names.number_key(family), FamilyGuide.empty)
    } else {
      numbered.general
    }

    match subject {
      :model(_, model) => put(edit values.models, names.number_key(model), value)
      :storage(_, storage_gb) => put(edit values.sizes, storage_gb, value)
      :condition(_, condition) => put(edit values.grades, condition.grade, value)
    }
  }

  numbered
}

fn put(edit values: Table, key: u32, value: Value) {
  values.edit_value(map => { map[key] = value })
}

// A family with any value of its own in a table uses none of the general ones there.
pub fn NumberedGuide.for_family(self, family: u32) -> FamilyGuide {
  own = @own.get(family) else return @general
  FamilyGuide {
    models: own.models,
    sizes: if own.sizes.is_empty() { @general.sizes } else { own.sizes },
    grades: if own.grades.is_empty() { @general.grades } else { own.grades },
  }
}

// A ratio, as products of up to three values. It's complete if it covers every difference.
pub data Correction { times: Positive = 1, over: Positive = 1, is_complete: Bool = true }

// Returns the correction from a listed variant's prices to those of mine.
pub inline fn FamilyGuide.correction(self, listed: Variant, mine: Variant) -> Correction {
  Correction {}
    .including(@models, listed.model, mine.model)
    .including(@sizes, listed.storage_gb, mine.storage_gb)
    .including(@grades, listed.grade, mine.grade)
}

inline fn Correction.including(self, values: Table, listed: u32, mine: u32) -> Correction {
  if listed == mine { return self }
  if values.get(mine) is some(times) and values.get(listed) is some(over) {
    Correction { ..self, times: @times * times, over: @over * over }
  } else {
    Correction { ..self, is_complete: false }
  }
}

pub inline fn Correction.changes_nothing(self) -> Bool { @times == @over }

// Rounds once, and returns none if that leaves nothing, or too much for an Amount.
pub inline fn Correction.apply(self, price: Amount) -> Amount? {
  if @changes_nothing() { return price }
  corrected = try money.convert(price, Ratio.units(@over), Ratio.units(@times))
  if corrected > 0 { corrected } else { none }
}
