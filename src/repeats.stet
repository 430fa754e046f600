// Narrows a search for repeated keys down to a few, which a Map can then compare. Most keys come
// up only once, and two bits are much quicker to set than an entry is to insert.

// Returns, in order, every position below `size` whose hash is also at another, and a few more.
pub inline fn suspects(size: Size, hash_at: fn(Int) -> u64) -> List<u32> {
  // With at least 16 bits for each key, no more than about 6% of the others are returned.
  var words = List.filled(1 << (size / 4).bit_width(), Bits {})
  last = words.size - 1
  for at in 0..size {
    hash = hash_at(at)
    edit word = words[Int(hash / 64) & last]
    word.repeated |= word.seen & (u64(1) << Int(hash % 64))
    word.seen |= u64(1) << Int(hash % 64)
  }

  var found = List.filled(size, u32(0)), count = 0
  for at in 0..size {
    hash = hash_at(at)
    found[count] = u32(at)
    count += Int((words[Int(hash / 64) & last].repeated >> Int(hash % 64)) & 1)
  }

  found.truncate(count)
  found
}

data Bits { seen: u64 = 0, repeated: u64 = 0 }

test "no repeated hash is missed" (hashes: List<u8>, step: u64) {
  found = suspects(hashes.size, at => u64(hashes[at]) *% step)
  expect found.is_sorted()
  for at, hash in hashes {
    if hashes.count(other => other == hash) > 1 { expect found.has(u32(at)) }
  }
}
