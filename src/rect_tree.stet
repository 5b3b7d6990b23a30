// A tree of bounding rectangles, which finds those that overlap without trying every pair.
import ./geometry { Rect }

part proofs/rect_tree

// The root is the last node. `rects` are those that the tree was made from.
pub type RectTree { nodes: List<Node>, pub readonly rects: ProofOnly<List<Rect>> }
  where nodes.size > 0
  claim @rects.size <= Size.max_items(), are_linked(@nodes, @rects)
  claim every i in 0..@rects.size { @nodes[@nodes.size - 1].below.has(i) }

// `below` has the index of each rectangle in the node's subtree.
data Node { bounds: Rect, content: Content, below: ProofOnly<List<Int>> }
type Content = leaf(index: Int) | branch(low: Int, high: Int)

// The searches name each rectangle by its index in `rects`.
pub fn RectTree.new(rects: [Rect]) -> RectTree {
  require rects.size > 0
  claim result.rects == rects

  var leaves = List.filled_by(rects.size, at => at), nodes = List<Node>()
  nodes.reserve(2 * rects.size - 1)
  _ = add_subtree(edit nodes, edit leaves, rects)
  RectTree { nodes, rects: proof_only(rects) }
}

// Halves the leaves, which are indexes in `rects`, and returns their root.
fn add_subtree(edit nodes: List<Node>, edit leaves: [Int], rects: [Rect]) -> Int {
  proved require are_linked(nodes, rects), are_leaves_of(leaves, rects)
  claim are_linked(nodes, rects), (old nodes).is_prefix_of(nodes)
  claim 0 <= result == nodes.size - 1 and have_same_items(nodes[result].below, old leaves)

  if leaves is [leaf] {
    node = Node { bounds: rects[leaf], content: :leaf(leaf), below: proof_only([leaf]) }
    return add_node(edit nodes, node, rects)
  }

  bounds = bounds_of(leaves, rects)
  middle = leaves.size / 2
  sort_along(edit leaves, rects, along_u: prefers_upright_cut(leaves, rects, bounds))
  spec split = leaves
  low = add_subtree(edit nodes, edit leaves[..middle], rects)
  spec lower = nodes[low].below
  high = add_subtree(edit nodes, edit leaves[middle..], rects)
  proof halves_join(old leaves, split, middle, lower, nodes[high].below)
  below: ProofOnly<List<Int>> = proof_only(nodes[low].below + nodes[high].below)
  add_node(edit nodes, Node { bounds, content: :branch(low, high), below }, rects)
}

fn add_node(edit nodes: List<Node>, take node: Node, rects: [Rect]) -> Int {
  proved require are_linked(nodes, rects), is_linked(node, nodes, nodes.size, rects)
  claim are_linked(nodes, rects), identical(nodes, old nodes + [node]), result == nodes.size - 1

  nodes.push(node)
  nodes.size - 1
}

fn bounds_of(leaves: [Int], rects: [Rect]) -> Rect {
  claim holds_all(result, leaves, rects)

  var bounds = rects[leaves[0]]
  for leaf in leaves { bounds = bounds.union(rects[leaf]) }
  bounds
}

// Whether an upright line through the bounds crosses no more leaves, on average, than a level one.
// Leaves that a cut crosses make its halves overlap. So a row of strands is cut between them, even
// if it's taller than it is wide. Squares are cut across the longer side of their bounds.
fn prefers_upright_cut(leaves: [Int], rects: [Rect], bounds: Rect) -> Bool {
  var widths = 0, heights = 0
  for leaf in leaves {
    widths += rects[leaf].width()
    heights += rects[leaf].height()
  }

  i128(widths) * bounds.height() <= i128(heights) * bounds.width()
}

// `sorted.select_nth` would do, but the prover can't use its claim with this comparison.
fn sort_along(edit leaves: [Int], rects: [Rect], along_u: Bool) {
  proved require are_leaves_of(leaves, rects)
  claim are_leaves_of(leaves, rects), have_same_items(leaves, old leaves)

  leaves.sort_by_int(leaf => twice_center(rects[leaf], along_u))
}

fn twice_center(rect: Rect, along_u: Bool) -> Int {
  if along_u { rect.left + rect.right } else { rect.bottom + rect.top }
}

// Puts `rects` in place of the tree's own, in one pass. The tree keeps its grouping, so searches
// stay quick only if neighbors are still neighbors.
pub fn RectTree.refit(edit self, rects: [Rect]) {
  proved require rects.size == @rects.size
  claim @rects == rects

  refit_nodes(edit @nodes, rects, @rects)
  @rects = proof_only(rects)
}

fn refit_nodes(edit nodes: [Node], rects: [Rect], old_rects: ProofOnly<List<Rect>>) {
  proved require are_linked(nodes, old_rects), rects.size == old_rects.size
  claim are_linked(nodes, rects)

  for at in 0..nodes.size {
    // A branch comes after its children, so they've already been fitted.
    invariant every done in 0..at { holds_all(nodes[done].bounds, nodes[done].below, rects) }

    nodes[at].bounds = match nodes[at].content {
      :leaf(index) => rects[index]
      :branch(low, high) => nodes[low].bounds.union(nodes[high].bounds)
    }
  }
}

fn RectTree.root(self) -> Int { @nodes.size - 1 }

pub fn RectTree.bounds(self) -> Rect {
  claim every rect in @rects { result.holds(rect) }

  @nodes[@root()].bounds
}

// Yields each pair of this tree's rectangles that overlap, once.
pub fn RectTree.pairs_within(self) -> PairWalk {
  claim result.first.rects == @rects, result.second.rects == @rects
  claim every i in 0..@rects.size {
    every j in 0..@rects.size { (i != j) == (result.is_ahead(i, j) or result.is_ahead(j, i)) }
  }

  var waiting = List<(Int, Int)>()
  for node in reverse @nodes {
    if node.content is :branch(low, high) { waiting.push((low, high)) }
  }

  proof branches_part_every_pair(self, waiting)
  PairWalk { first: self, second: self, waiting }
}

// The same, for pairs of one rectangle from this tree and one from `other`.
pub fn RectTree.pairs_with(self, other: RectTree) -> PairWalk {
  claim result.first.rects == @rects, result.second.rects == other.rects
  claim every i in 0..@rects.size {
    every j in 0..other.rects.size { result.is_ahead(i, j) }
  }

  PairWalk { first: self, second: other, waiting: [(@root(), other.root())] }
}

// Every rectangle's index, in an order that keeps neighbors together.
pub fn RectTree.indexes(self) -> List<Int> {
  claim every i in result { 0 <= i < @rects.size }
  claim every i in 0..@rects.size { result.has(i) }

  var found = List<Int>()
  for at, node in @nodes {
    invariant every done in 0..at {
      every i in @nodes[done].below { found.has(i) }
    }

    if node.content is :leaf(index) { found.push(index) }
  }

  found
}

// The indexes of this tree's rectangles that overlap `rect`, each once. Those below `lowest` are
// left out.
pub fn RectTree.overlapping(self, rect: Rect, lowest: Size) -> List<Int> {
  claim every i in result { lowest <= i < @rects.size }
  claim every i, other in @rects {
    if lowest <= i and other.overlaps(rect) { result.has(i) }
  }

  var found = List<Int>()
  @add_overlapping(@root(), rect, lowest, edit found)
  found
}

fn RectTree.add_overlapping(self, at: Int, rect: Rect, lowest: Size, edit found: List<Int>) {
  proved require 0 <= at < @nodes.size
  claim every i in found { (old found).has(i) or lowest <= i < @rects.size }
  claim every i in old found { found.has(i) }
  claim every i in @nodes[at].below {
    if lowest <= i and @rects[i].overlaps(rect) { found.has(i) }
  }

  node = @nodes[at]
  if not node.bounds.overlaps(rect) { return }
  match node.content {
    :leaf(index) => if lowest <= index { found.push(index) }
    :branch(low, high) => {
      @add_overlapping(low, rect, lowest, edit found)
      @add_overlapping(high, rect, lowest, edit found)
    }
  }
}

// `waiting` has the pairs of nodes, one from each tree, that haven't been opened yet.
pub type PairWalk {
  pub readonly first: read RectTree,
  pub readonly second: read RectTree,
  waiting: List<(Int, Int)>,
}

// The walk has yet to come to this pair of rectangles.
pub spec fn PairWalk.is_ahead(self, i: Int, j: Int) -> Bool {
  is_below_any(@first, @second, @waiting, i, j)
}

// Passes over the pairs that don't overlap, and returns the next one that does.
pub fn PairWalk.next(edit self) -> (Int, Int)? {
  claim @first.rects == old @first.rects, @second.rects == old @second.rects
  claim if result is some((i, j)) {
    0 <= i < @first.rects.size and 0 <= j < @second.rects.size and (old self).is_ahead(i, j)
  }

  claim every i, a in @first.rects {
    every j, b in @second.rects {
      if @is_ahead(i, j) {
        result is not none and (old self).is_ahead(i, j)
      } else if (old self).is_ahead(i, j) and a.overlaps(b) {
        result == (i, j)
      }
    }
  }

  next_pair(@first, @second, edit @waiting)
}

// Most walks end within a step or two, so a call would be much of their cost.
inline fn next_pair(
  first: RectTree,
  second: RectTree,
  edit waiting: List<(Int, Int)>,
) -> (Int, Int)? {
  claim is_step(first, second, old waiting, waiting, result)
  claim result is not none or waiting.is_empty()

  while not waiting.is_empty() {
    invariant is_step(first, second, old waiting, waiting, none)

    if open_last(first, second, edit waiting) is some(pair) { return pair }
  }

  none
}

// This has to be inlined along with `next_pair`, or a long walk makes a call for each of its steps.
inline fn open_last(
  first: RectTree,
  second: RectTree,
  edit waiting: List<(Int, Int)>,
) -> (Int, Int)? {
  claim is_step(first, second, old waiting, waiting, result)

  (first_at, second_at) = try waiting.pop()
  (a, b) = (first.nodes[first_at], second.nodes[second_at])
  proof nodes_open_up(first, first_at, second, second_at)
  if not a.bounds.overlaps(b.bounds) { return none }
  if a.content is :leaf(i) and b.content is :leaf(j) { return (i, j) }

  // Opening the larger node keeps the two about the same size, which rules out the most pairs.
  if a.content is :branch(low, high) and (b.content is :leaf(_) or a.extent() >= b.extent()) {
    waiting.push((high, second_at))
    waiting.push((low, second_at))
  } else if b.content is :branch(low, high) {
    waiting.push((first_at, high))
    waiting.push((first_at, low))
  }

  none
}

fn Node.extent(self) -> Int { @bounds.width() + @bounds.height() }
