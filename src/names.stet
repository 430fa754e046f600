// Numbers the names in listings, so that a search compares integers.

import text_search
import unicode
import ./listing { Phone }

// No listing has this number, so it matches none of them.
pub const unknown: u32 = 0

// A Phone within its family, with a number for each name.
pub data Profile { model: u32, region: u32, storage_gb: u16, grade: u8 }

// `by_spelling` saves folding the same text again for each listing.
pub type Names { by_key: Map<Text, u32>, by_spelling: Map<Text, u32> }

pub fn Names.new() -> Names { Names { by_key: Map(), by_spelling: Map() } }

// Returns a phone's family and profile, after numbering any of its names that are new.
pub fn Names.add(edit self, phone: Phone) -> (u32, Profile) {
  profile(phone, name => @number(name))
}

pub fn Names.find(self, phone: Phone) -> (u32, Profile) {
  profile(phone, name => @by_spelling.get(name) else @by_key.get(key(name)) else unknown)
}

fn Names.number(edit self, name: Str) -> u32 {
  if @by_spelling.get(name) is some(known) { return known }
  next = u32(@by_key.size + 1)
  number = @by_key.get_or_insert(key(name), next)
  @by_spelling[name] = number
  number
}

fn key(name: Str) -> Text { text_search.fold(unicode.trim(name)) }

fn profile(phone: Phone, number: fn(Str) -> u32) -> (u32, Profile) {
  family = number(phone.family)
  (
    family,
    Profile {
      model: number(phone.model),
      region: number(phone.region),
      storage_gb: phone.storage_gb,
      grade: phone.condition.grade,
    },
  )
}
