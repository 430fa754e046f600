// Remembers one value for each hash. A key that collides with another just has its value worked out
// again, so keys that someone has chosen can't make a lookup take longer than that.

pub type Cache<K: Plain + Equal, V: Plain> { pub readonly slots: List<(K, V)> }

// Has room for about `capacity` keys. `filler`'s key has to be one that's never looked up.
pub fn Cache.new(capacity: Size, filler: (K, V)) -> Cache<K, V> {
  Cache { slots: List.filled(1 << capacity.bit_width(), filler) }
}

pub inline fn Cache.get(self, key: K, hash: u64) -> V? {
  slot = @slots[@slot_of(hash)]
  if slot.0 == key { slot.1 } else { none }
}

pub inline fn Cache.put(edit self, key: K, hash: u64, value: V) {
  @slots[@slot_of(hash)] = (key, value)
}

pub inline fn Cache.get_or_put(edit self, key: K, hash: u64, compute: fn() -> V) -> V {
  if @get(key, hash) is some(value) { return value }
  value = compute()
  @put(key, hash, value)
  value
}

inline fn Cache.slot_of(self, hash: u64) -> Int { Int.wrap(hash) & (@slots.size - 1) }

// Hashes two words, so that each of their bits can affect the low bits of the result.
pub inline fn mixed(first: u64, second: u64) -> u64 {
  (a, b) = (first ^ 0x2d35_8dcc_aa6c_78a5, second ^ 0x9e37_79b9_7f4a_7c15)
  a.mul_high(b) ^ (a *% b)
}

pub inline fn hash_of(number: Int) -> u64 { mixed(u64.wrap(number), 0) }

test "keys that collide still get their own values" (keys: List<u8>, capacity: u8) {
  var doubles = Cache<Int, Int>.new(capacity, (-1, 0))
  for key in keys {
    expect doubles.get_or_put(key, key % 7, () => 2 * Int(key)) == 2 * Int(key)
  }
}
