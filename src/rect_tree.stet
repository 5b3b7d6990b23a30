// A tree of bounding rectangles, which finds those that overlap without trying every pair.
import sorted
import ./geometry { Rect }

// The root is the last node.
pub type RectTree { nodes: List<Node> } where nodes.size > 0

data Node { bounds: Rect, content: Content }
type Content = leaf(index: Int) | branch(low: Int, high: Int)

// The searches name each rectangle by its index in `rects`.
pub fn RectTree.new(rects: [Rect]) -> RectTree {
  require rects.size > 0

  var leaves = List.filled_by(rects.size, at => Node { bounds: rects[at], content: :leaf(at) })
  var nodes = List<Node>()
  nodes.reserve(2 * rects.size - 1)
  _ = add_subtree(edit nodes, edit leaves)
  RectTree { nodes }
}

// Halves the leaves across their longer side, and returns the index of their root.
fn add_subtree(edit nodes: List<Node>, edit leaves: [Node]) -> Int {
  if leaves is [leaf] {
    nodes.push(leaf)
    return nodes.size - 1
  }

  var bounds = leaves[0].bounds
  for leaf in leaves { bounds = bounds.union(leaf.bounds) }
  is_wide = bounds.width() >= bounds.height()
  middle = leaves.size / 2
  sorted.select_nth(edit leaves, middle, (a, b) => {
    twice_center(a.bounds, is_wide) < twice_center(b.bounds, is_wide)
  })

  low = add_subtree(edit nodes, edit leaves[..middle])
  high = add_subtree(edit nodes, edit leaves[middle..])
  nodes.push(Node { bounds, content: :branch(low, high) })
  nodes.size - 1
}

fn twice_center(rect: Rect, along_u: Bool) -> Int {
  if along_u { rect.left + rect.right } else { rect.bottom + rect.top }
}

fn RectTree.root(self) -> Int { @nodes.size - 1 }

pub fn RectTree.bounds(self) -> Rect { @nodes[@root()].bounds }

// Offers `is_wanted` each pair of this tree's rectangles that overlap, once, until it accepts one.
pub fn RectTree.find_within(self, is_wanted: fn(Int, Int) -> Bool) -> (Int, Int)? {
  for node in @nodes {
    :branch(low, high) = node.content else continue
    if find_below(self, low, self, high, is_wanted) is some(pair) { return pair }
  }

  none
}

// The same, for pairs of one rectangle from this tree and one from `other`.
pub fn RectTree.find_between(
  self,
  other: RectTree,
  is_wanted: fn(Int, Int) -> Bool,
) -> (Int, Int)? {
  find_below(self, @root(), other, other.root(), is_wanted)
}

// Visits each pair of this tree's rectangles that overlap, once.
pub fn RectTree.each_within(self, visit: fn(Int, Int)) {
  _ = @find_within((i, j) => {
    visit(i, j)
    false
  })
}

fn find_below(
  first: RectTree,
  first_at: Int,
  second: RectTree,
  second_at: Int,
  is_wanted: fn(Int, Int) -> Bool,
) -> (Int, Int)? {
  (a, b) = (first.nodes[first_at], second.nodes[second_at])
  if not a.bounds.overlaps(b.bounds) { return none }

  // Opening the larger node keeps the two about the same size, which rules out the most pairs.
  if a.content is :branch(low, high) and (b.content is :leaf(_) or a.extent() >= b.extent()) {
    return find_below(first, low, second, second_at, is_wanted)
      else find_below(first, high, second, second_at, is_wanted)
  }

  if b.content is :branch(low, high) {
    return find_below(first, first_at, second, low, is_wanted)
      else find_below(first, first_at, second, high, is_wanted)
  }

  if a.content is :leaf(i) and b.content is :leaf(j) and is_wanted(i, j) { (i, j) } else { none }
}

fn Node.extent(self) -> Int { @bounds.width() + @bounds.height() }
