// Why the vector count of votes is the plain one.

part of votes

// The number of bits that are set among a mask's lowest `end`.
spec fn ones_below(mask: u32, end: Int) -> Int {
  require 0 <= end <= lanes

  (u64(mask) & ((u64(1) << end) - 1)).count_ones()
}

proof fn next_one(mask: u32, k: Int) {
  require 0 <= k < lanes
  claim ones_below(mask, k + 1) == ones_below(mask, k) + Int(has_bit32(mask, k))
}

proof fn ones_are_counted(mask: u32, block: [Level], span: Span, end: Int) {
  require 0 <= end <= lanes, block.size == lanes
  require every k in 0..lanes { has_bit32(mask, k) == (span.low <= block[k] <= span.high) }
  claim ones_below(mask, end) == tally(block[..end], span.low, span.high)

  if end > 0 {
    ones_are_counted(mask, block, span, end - 1)
    next_one(mask, end - 1)
  }
}
