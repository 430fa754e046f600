// A union-find, which gathers listings into items. Each item is a tree, and is known by the listing
// at its root. Whoever joins two trees chooses which root stays one.

import bitset { BitSet }
import ./batch { Position }
import ./links { Link }

// A listing is a root unless it's one of the `children`, and only a child's parent means anything.
// For proofs, `roots` has each listing's root.
pub type Items {
  parents: List<Position>,
  pub readonly children: BitSet,
  pub readonly roots: ProofOnly<List<Position>>,
}
  claim @roots.size == @parents.size < 1 << 32
  claim every at, root in @roots {
    if @children.has(at) { @roots.get(@parents[at]) == root } else { root == at }
  }

// Whether any two listings that were one item still are.
pub spec fn keeps_together(before: [Position], after: [Position]) -> Bool {
  after.size == before.size and every a in 0..after.size {
    every b in 0..after.size { before[a] != before[b] or after[a] == after[b] }
  }
}

pub spec fn Items.has_joined(self, link: Link) -> Bool {
  @roots.get(link.first) == @roots.get(link.second)
}

// Each listing starts as an item of its own.
pub fn Items.new(size: Size) -> Items {
  require size < 1 << 32
  claim result.roots.size == size

  Items {
    parents: List.filled(size, 0),
    children: BitSet.new(),
    roots: proof_only(range_list(0, size).map(at => u32.wrap(at))),
  }
}

// Puts a root's whole item under a listing of another.
pub inline fn Items.attach(edit self, root: Position, under: Position) {
  require root < @parents.size and under < @parents.size and not @children.has(root)
  claim keeps_together(old @roots, @roots) and @has_joined(Link { first: under, second: root })

  spec before = @roots
  @parents[root] = under
  @children.add(root)
  @roots = proof_only(before.map(one => if one == root { before[under] } else { one }))
}

// This changes nothing, so threads can share it. But it's slow once the trees are deep.
pub inline fn Items.root(self, at: Position) -> Position {
  require at < @parents.size
  claim result == @roots[at] and @roots.get(result) == result and not @children.has(result)

  var root = at
  while @children.has(root) { root = @parents[root] }
  root
}

// Returns a listing's root, and points those on the way straight at it.
pub inline fn Items.find(edit self, at: Position) -> Position {
  claim @roots == old @roots and @roots.get(at) == result and @roots.get(result) == result

  root = @root(at)
  var step = at
  while step != root {
    invariant @parents.size == @roots.size and @roots.get(step) == root

    step = replace(edit @parents[step], root)
  }

  root
}
