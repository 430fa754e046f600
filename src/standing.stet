// Decides which of an item's listings stands for it. The rule is all here, in two steps.
//
// 1. An item's anchor is its newest usable listing at an ordinary price. If it has no ordinary
//    price, the anchor is just its newest listing.
// 2. The anchor stands, unless a newer listing has a doubtful price that's within a factor of three
//    of the anchor's. Then the newest of those stands.
//
// So a repost at 999,999 doesn't wipe out an honest 4,600, but one at 4,444 replaces it.

import bitset { BitSet }
import ./batch { Position }
import ./intake { Intake }
import ./items { Items, keeps_together }
import ./money { Amount }

// Whether `a` comes before `b` in the choice of an anchor.
pub inline fn is_better_anchor(intake: Intake, a: Position, b: Position) -> Bool {
  is_ordinary = intake.row(a).is_ordinary()
  if is_ordinary == intake.row(b).is_ordinary() { is_newer(intake, a, b) } else { is_ordinary }
}

// A usable listing counts as newer than an unusable one. On one date, so does the one with the
// higher id, and then the later in the input.
inline fn is_newer(intake: Intake, a: Position, b: Position) -> Bool {
  (intake.row(b).age_days(), intake.row(a).id, a) > (intake.row(a).age_days(), intake.row(b).id, b)
}

inline fn are_within_a_factor_of_three(a: Amount, b: Amount) -> Bool {
  max(a, b).units <= 3 * i128(min(a, b).units)
}

// Returns the listing that stands in place of each anchor that doesn't.
fn successors(intake: Intake, edit anchored: Items) -> Map<Position, Position> {
  claim anchored.roots == old anchored.roots
  claim every anchor, successor in result {
    anchored.roots.get(successor) == anchor and anchored.roots.get(anchor) == anchor
  }

  var found = Map<Position, Position>()
  for at in intake.doubtful {
    anchor = anchored.find(at)
    if at == anchor or not is_newer(intake, at, anchor) { continue }
    (price, usual) = (intake.row(at).converted_price, intake.row(anchor).converted_price)
    if not are_within_a_factor_of_three(price, usual) { continue }

    edit newest = found.get_or_insert(anchor, at)
    if is_newer(intake, at, newest) { newest = at }
  }

  found
}

// For proofs, `items` has the listing that stands for each one's item.
pub type Standing { replaced: BitSet, pub readonly items: ProofOnly<List<Position>> }
  claim @items.size < 1 << 32
  claim every at, item in @items { item == at or @replaced.has(at) }

// The root of each item has to be its anchor.
pub fn Standing.new(intake: Intake, take anchored: Items) -> Standing {
  claim keeps_together(old anchored.roots, result.items)

  chosen = successors(intake, edit anchored)
  spec roots = anchored.roots
  var standing = Standing { replaced: anchored.children, items: anchored.roots }
  for anchor, successor in chosen {
    invariant keeps_together(roots, standing.items)

    standing.hand_over(anchor, successor)
  }

  standing
}

inline fn Standing.hand_over(edit self, anchor: Position, successor: Position) {
  require not @replaced.has(anchor)
  proved require anchor < @items.size and @items.get(successor) == @items.get(anchor)
  claim keeps_together(old @items, @items)

  spec before = @items
  @replaced.add(anchor)
  @replaced.remove(successor)
  @items = proof_only(before.map(item => if item == anchor { successor } else { item }))
}

// Whether another listing stands for this one's item.
pub inline fn Standing.is_replaced(self, at: Position) -> Bool {
  claim result != @stands(at)

  @replaced.has(at)
}

pub spec fn Standing.stands(self, at: Position) -> Bool { not @replaced.has(at) }
