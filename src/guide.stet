// A site's relative values for models, storage sizes and conditions.

import ./listing { Condition, Name }
import ./names

// With none for its family, a storage size's or a condition's value is a general one.
pub type GuideEntry =
  | model(family: Name, model: Name, value: Int)
  | storage(family: Name?, storage_gb: u16, value: Int)
  | condition(family: Name?, condition: Condition, value: Int)

pub type GuideFault = out_of_range | conflicting
pub data BadGuide { entry: GuideEntry, fault: GuideFault }

BadGuide is Shown {
  fn text(self) -> Text {
    subject = match @entry {
      :model(family, model, _) => "{model} {place(family)}"
      :storage(family, storage_gb, _) => "{storage_gb} GB {place(family)}"
      :condition(family, condition, _) => "{condition.name} {place(family)}"
    }

    complaint = match @fault {
      :out_of_range => "isn't from 1 to 1,000,000"
      :conflicting => "differs from an earlier one"
    }

    "the value {@entry.value()} for {subject} {complaint}"
  }
}

fn place(family: Name?) -> Text {
  if family is some(name) { "in {name}" } else { "in general" }
}

pub type Value = Int where 1 <= it <= 1_000_000

// What an entry is about, with its names in the form that they're matched by.
pub type Subject =
  | model(family: Text, model: Text)
  | storage(family: Text?, storage_gb: u16)
  | condition(family: Text?, condition: Condition)

pub fn Subject.family(self) -> Text? {
  match self {
    :model(family, _) => family
    :storage(family, _) | :condition(family, _) => family
  }
}

fn GuideEntry.subject(self) -> Subject {
  match self {
    :model(family, model, _) => :model(names.key(family), names.key(model))
    :storage(family, storage_gb, _) => :storage(family.map(name => names.key(name)), storage_gb)
    :condition(family, condition, _) => :condition(family.map(name => names.key(name)), condition)
  }
}

fn GuideEntry.value(self) -> Int {
  match self {
    :model(_, _, value) | :storage(_, _, value) | :condition(_, _, value) => value
  }
}

pub type Guide { internal readonly values: Map<Subject, Value> }

pub spec fn Guide.has_value(self, value: Int) -> Bool {
  any _, one in @values { one == value }
}

// This is true of an empty guide too.
pub spec fn Guide.has_equal_values(self) -> Bool {
  every _, a in @values {
    every _, b in @values { a == b }
  }
}

// This one corrects nothing.
pub fn Guide.empty() -> Guide { Guide { values: Map() } }

// Takes entries in any order. One may be repeated, but not with another value.
pub fn Guide.new(entries: [GuideEntry]) -> Guide fails BadGuide {
  // Each entry's value is kept, so none is out of range or contradicted. No other value is.
  claim if succeeds {
    (every entry in entries { result.values.get(entry.subject()) == entry.value() })
      and every subject, value in result.values {
        any entry in entries { entry.subject() == subject and entry.value() == value }
      }
  }

  // A sound guide isn't refused.
  claim if fails {
    any entry in entries {
      not 1 <= entry.value() <= 1_000_000 or any other in entries {
        other.subject() == entry.subject() and other.value() != entry.value()
      }
    }
  }

  var values = Map<Subject, Value>()
  for done, entry in entries {
    invariant every earlier in entries[..done] { values.get(earlier.subject()) == earlier.value() }
    invariant every subject, kept in values {
      any earlier in entries[..done] { earlier.subject() == subject and earlier.value() == kept }
    }

    value = Value.of(entry.value()) else fail BadGuide { entry, fault: :out_of_range }
    if values.get_or_insert(entry.subject(), value) != value {
      fail BadGuide { entry, fault: :conflicting }
    }
  }

  Guide { values }
}
