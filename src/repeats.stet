// Narrows a search for repeated keys down to a few, which a Map can then compare. Most keys come
// up only once, and two bits are much quicker to set than an entry is to insert.

// Returns, in order, every position below `size` whose hash is also at another, and a few more.
pub inline fn suspects(size: Size, hash_at: fn(Int) -> u64) -> List<u32> {
  claim size <= 1 << 32 and every at in result { at < size }
  claim every j in 0..size {
    every i in 0..j {
      if hash_at(i) == hash_at(j) { result.has(u32.wrap(i)) and result.has(u32.wrap(j)) }
    }
  }

  // With at least 16 bits for each key, no more than about 6% of the others are returned.
  var sieve = List.filled(1 << (size / 4).bit_width(), Bits {})
  for at in 0..size {
    invariant every i in 0..at { is_seen(sieve, hash_at(i)) }
    invariant every j in 0..at {
      every i in 0..j {
        if hash_at(i) == hash_at(j) { is_repeated(sieve, hash_at(j)) }
      }
    }

    add(edit sieve, hash_at(at))
  }

  var found = List.filled(size, u32(0)), count = 0
  for at in 0..size {
    invariant 0 <= count <= at and at <= 1 << 32 and every place in 0..count { found[place] < at }
    invariant every i in 0..at {
      if is_repeated(sieve, hash_at(i)) { found[..count].has(u32(i)) }
    }

    hash = hash_at(at)
    found[count] = u32(at)
    count += Int((sieve[word_of(sieve, hash)].repeated >> Int(hash % 64)) & 1)
  }

  found.truncate(count)
  found
}

data Bits { seen: u64 = 0, repeated: u64 = 0 }

inline fn word_of(sieve: [Bits], hash: u64) -> Int { Int(hash / 64) & (sieve.size - 1) }

inline fn add(edit sieve: [Bits], hash: u64) {
  claim is_seen(sieve, hash) and (is_repeated(sieve, hash) or not is_seen(old sieve, hash))
  claim every other: u64 { is_seen(sieve, other) or not is_seen(old sieve, other) }
  claim every other: u64 {
    is_repeated(sieve, other) or not is_repeated(old sieve, other)
  }

  edit word = sieve[word_of(sieve, hash)]
  word.repeated |= word.seen & (u64(1) << Int(hash % 64))
  word.seen |= u64(1) << Int(hash % 64)
}

spec fn is_seen(sieve: [Bits], hash: u64) -> Bool {
  sieve.get(Int(hash / 64) & (sieve.size - 1)) is some(word) and has_bit(word.seen, hash % 64)
}

spec fn is_repeated(sieve: [Bits], hash: u64) -> Bool {
  sieve.get(Int(hash / 64) & (sieve.size - 1)) is some(word) and has_bit(word.repeated, hash % 64)
}

test "no repeated hash is missed" (hashes: List<u8>, step: u64) {
  found = suspects(hashes.size, at => u64(hashes[at]) *% step)
  expect found.is_sorted()
  for at, hash in hashes {
    if hashes.count(other => other == hash) > 1 { expect found.has(u32(at)) }
  }
}
