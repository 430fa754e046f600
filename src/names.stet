// Numbers the names in listings, so that a search compares integers.

import text_search
import unicode
import ./cache { Cache, mixed }

// No listing has this number, so it matches none of them.
pub const unknown: u32 = 0

// A Phone within its family, with a number for each name.
pub data Profile { model: u32, region: u32, storage_gb: u16, grade: u8 }

// `by_spelling` saves folding the same text again for each listing, and `recent` is a quicker way
// to most of the same numbers.
pub type Names { by_key: Map<Text, u32>, by_spelling: Map<Text, u32>, recent: Cache<Spelling, u32> }
  claim every _, number in @by_key { number != unknown }

// A name of up to 32 bytes, as words that together cover it. They overlap if it's shorter.
data Spelling { words: [u64; 4], size: u32 }

inline fn Spelling.of(bytes: [u8]) -> Spelling? {
  size = bytes.size
  if size > 32 { return none }
  if size < 8 {
    return Spelling { words: [bytes.load_le64_padded(), 0, 0, 0], size: u32(size) }
  }

  last = size - 8
  Spelling {
    words: [
      bytes.load_le64(0),
      bytes.load_le64(min(8, last)),
      bytes.load_le64(min(16, last)),
      bytes.load_le64(last),
    ],
    size: u32(size),
  }
}

inline fn Spelling.hash(self) -> u64 {
  mixed(@words[0] +% @words[2].rotate_left(29), @words[3] +% @words[1].rotate_left(17))
}

// A larger cache wouldn't stay in the processor's own.
const max_recent = 8000

// `expected` is roughly how many names will be looked up.
pub fn Names.new(expected: Size = 0) -> Names {
  filler = (Spelling { words: [0; 4], size: u32.max_value() }, unknown)
  Names { by_key: Map(), by_spelling: Map(), recent: Cache.new(min(expected, max_recent), filler) }
}

// Returns a name's number, which is the next one from 1 if the name is new.
pub inline fn Names.number(edit self, name: Str) -> u32 { @recent_number(name) else @look_up(name) }

inline fn Names.recent_number(self, name: Str) -> u32? {
  spelling = try Spelling.of(name)
  @recent.get(spelling, spelling.hash())
}

fn Names.look_up(edit self, name: Str) -> u32 {
  number = @by_spelling.get(name) else @add_spelling(name, @number_key(key(name)))
  @remember(name, number)
  number
}

fn Names.add_spelling(edit self, name: Str, number: u32) -> u32 {
  @by_spelling.get_or_insert(name, number)
}

fn Names.remember(edit self, name: Str, number: u32) {
  if Spelling.of(name) is some(spelling) { @recent.put(spelling, spelling.hash(), number) }
}

pub fn Names.number_key(edit self, folded: Str) -> u32 {
  claim result != unknown

  next = u32(@by_key.size + 1)
  @by_key.get_or_insert(folded, next)
}

// Frees the cache, once no more names will be looked up.
pub fn Names.forget_recent(edit self) { @recent = Names.new().recent }

// Adds another's names, and returns the numbers that they have here, in their order there.
pub fn Names.absorb(edit self, other: Names) -> List<u32> {
  numbers = other.by_key.map((folded, _) => @number_key(folded))
  for spelling, number in other.by_spelling {
    if @recent_number(spelling) is none {
      @remember(spelling, @add_spelling(spelling, numbers[number - 1]))
    }
  }

  numbers
}

pub inline fn Names.find(self, name: Str) -> u32 {
  @recent_number(name) else @by_spelling.get(name) else @by_key.get(key(name)) else unknown
}

// Two names match if their keys are equal.
pub fn key(name: Str) -> Text { text_search.fold(unicode.trim(name)) }
