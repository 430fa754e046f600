// Loops that test a whole vector of a column's items at a time.

import masks

// Each loop takes this many items at a time.
pub const lanes = 32

// Calls `visit` with each position in `start..end` whose item passes `test`. The column has to
// reach a vector past the end.
pub inline fn each_where<T: Plain>(
  column: [T],
  start: Size,
  end: Size,
  test: fn(T) -> Bool,
  visit: fn(Int),
) {
  for first in start..end by lanes {
    var mask = mask_where(column, first, end, test)
    while mask != 0 {
      invariant every k in 0..64 {
        if has_bit(mask, k) { k < lanes and first + k < end and test(column[first + k]) }
      }

      visit(first + masks.first_set_bit(mask))
      mask = masks.clear_first_set_bit(mask)
    }
  }
}

// Returns a bit for each of a vector of items from `first`, which is set if the item is before
// `end` and passes `test`.
pub inline fn mask_where<T: Plain>(column: [T], first: Int, end: Int, test: fn(T) -> Bool) -> u64 {
  claim 0 <= first and first + lanes <= column.size
  claim every k in 0..64 {
    has_bit(result, k) == (k < lanes and first + k < end and test(column[first + k]))
  }

  block = column[first..first + lanes]
  u64(masks.bitmask_x32(k => test(block[k]))) & ((u64(1) << min(end - first, lanes)) - 1)
}
