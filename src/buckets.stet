// Splits a batch's ids and fingerprints into buckets by their hashes. Equal ones land in the same
// bucket, which is small enough to be searched in a processor's cache. A poor hash would make that
// slower, and not wrong.

import ./cache { mixed }
import ./groups { Groups }

// `tag` is the part of a hash that didn't choose the bucket, and `at` is a position in the batch.
pub data Entry { tag: u16, at: u16 }

pub data Buckets { ids: Groups<Entry>, fingerprints: Groups<Entry> }

// In a bucket of 2,048, about 3% of the tags come up twice by chance. But each batch has a count
// for every bucket, so too many of them would cost more than they saved.
pub fn count_for(listings: Size) -> Size { (listings / 2048).clamp(1, 4096) }

// Whether a position is in the bucket for a hash, with that hash's tag.
pub spec fn has_key(filled: Groups<Entry>, count: Int, hash: u32, at: Int) -> Bool {
  0 <= at < 1 << 16
    and bucket_of(hash, count) < count
    and filled.holds(bucket_of(hash, count), Entry { tag: u16.wrap(hash), at: u16(at) })
}

pub spec fn bucket_of(hash: u32, count: Int) -> Int { (Int(hash >> 16) * count) >> 16 }

// `key_at` returns a hash and its position in the batch.
pub inline fn fill(size: Size, count: Size, key_at: pure fn(Int) -> (u32, u16)) -> Groups<Entry> {
  claim every at in 0..size { has_key(result, count, key_at(at).0, key_at(at).1) }

  Groups.new(
    size,
    count,
    at => (Int(key_at(at).0 >> 16) * count) >> 16,
    at => {
      (hash, position) = key_at(at)
      Entry { tag: u16.wrap(hash), at: position }
    },
  )
}

pub inline fn hash_of_bytes(bytes: [u8]) -> u32 {
  var hash: u64 = 0
  for at in 0..bytes.size by 8 { hash = mixed(hash ^ bytes[at..].load_le64_padded(), 0) }
  u32.wrap(hash)
}
