// Numbers the names in listings, so that a search compares integers.

import text_search
import unicode

// No listing has this number, so it matches none of them.
pub const unknown: u32 = 0

// A Phone within its family, with a number for each name.
pub data Profile { model: u32, region: u32, storage_gb: u16, grade: u8 }

// `by_spelling` saves folding the same text again for each listing.
pub type Names { by_key: Map<Text, u32>, by_spelling: Map<Text, u32> }

pub fn Names.new() -> Names { Names { by_key: Map(), by_spelling: Map() } }

// Returns a name's number, which is the next one from 1 if the name is new.
pub inline fn Names.number(edit self, name: Str) -> u32 {
  @by_spelling.get(name) else @add_spelling(name)
}

fn Names.add_spelling(edit self, name: Str) -> u32 {
  number = @number_key(key(name))
  @by_spelling[name] = number
  number
}

fn Names.number_key(edit self, folded: Str) -> u32 {
  next = u32(@by_key.size + 1)
  @by_key.get_or_insert(folded, next)
}

// Adds another's names, and returns the numbers that they have here, in their order there.
pub fn Names.absorb(edit self, other: Names) -> List<u32> {
  numbers = other.by_key.map((folded, _) => @number_key(folded))
  for spelling, number in other.by_spelling {
    _ = @by_spelling.get_or_insert(spelling, numbers[number - 1])
  }

  numbers
}

pub inline fn Names.find(self, name: Str) -> u32 {
  @by_spelling.get(name) else @by_key.get(key(name)) else unknown
}

fn key(name: Str) -> Text { text_search.fold(unicode.trim(name)) }
