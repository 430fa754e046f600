// The terms in which the search for links is proved.

part of links

// The bucket in which two listings with the same id or fingerprint meet.
spec fn shared_bucket(a: Listing, b: Listing, count: Int) -> Int {
  buckets.bucket_of(
    if a.id == b.id { u32.wrap(hash_of(Int(a.id))) } else { buckets.hash_of_bytes(a.fingerprint) },
    count,
  )
}

// Whether an entry of a batch's bucket is among the tags and positions.
spec fn is_copied(entry: Entry, number: Int, tags: [u16], positions: [Position]) -> Bool {
  any at in 0..min(tags.size, positions.size) {
    tags[at] == entry.tag and positions[at] == number * batch_size + entry.at
  }
}
