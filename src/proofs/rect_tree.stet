// What the searches rely on in a tree.
part of rect_tree

spec fn are_linked(nodes: [Node], rects: [Rect]) -> Bool {
  every at, node in nodes { is_linked(node, nodes, at, rects) }
}

// A node's bounds hold all that's below it. A branch shares that out between two earlier nodes.
spec fn is_linked(node: Node, nodes: [Node], at: Int, rects: [Rect]) -> Bool {
  holds_all(node.bounds, node.below, rects) and match node.content {
    :leaf(index) => node.below == [index]
    :branch(low, high) => 0 <= low < at <= nodes.size
      and 0 <= high < at
      and node.below == nodes[low].below + nodes[high].below
      and every i in nodes[low].below { not nodes[high].below.has(i) }
  }
}

spec fn holds_all(bounds: Rect, below: [Int], rects: [Rect]) -> Bool {
  every i in below { 0 <= i < rects.size and bounds.holds(rects[i]) }
}

spec fn are_leaves_of(leaves: [Int], rects: [Rect]) -> Bool {
  leaves.all_distinct(leaf => leaf) and every leaf in leaves { 0 <= leaf < rects.size }
}

spec fn have_same_items(these: [Int], those: [Int]) -> Bool {
  (every i in these { those.has(i) }) and every i in those { these.has(i) }
}

proof fn halves_join(whole: [Int], split: [Int], middle: Int, lower: [Int], upper: [Int]) {
  require have_same_items(split, whole), split.all_distinct(leaf => leaf), 0 <= middle <= split.size
  require have_same_items(lower, split[..middle]), have_same_items(upper, split[middle..])
  claim have_same_items(lower + upper, whole)
  claim every i in lower { not upper.has(i) }
}

// No rectangle of `these` overlaps one of `those` that it's wanted with.
spec fn rules_out(
  first: [Rect],
  these: [Int],
  second: [Rect],
  those: [Int],
  is_wanted: fn(Int, Int) -> Bool,
) -> Bool {
  opaque

  every i in 0..first.size {
    every j in 0..second.size {
      if these.has(i) and those.has(j) and first[i].overlaps(second[j]) { not is_wanted(i, j) }
    }
  }
}

spec fn rules_out_within(rects: [Rect], these: [Int], is_wanted: fn(Int, Int) -> Bool) -> Bool {
  opaque

  every i in 0..rects.size {
    every j in 0..rects.size {
      if these.has(i) and these.has(j) and i != j and rects[i].overlaps(rects[j]) {
        not is_wanted(i, j) or not is_wanted(j, i)
      }
    }
  }
}

proof fn rules_out_nodes(
  first: RectTree,
  first_at: Int,
  second: RectTree,
  second_at: Int,
  is_wanted: fn(Int, Int) -> Bool,
) {
  require 0 <= first_at < first.nodes.size, 0 <= second_at < second.nodes.size

  spec a = first.nodes[first_at]
  spec b = second.nodes[second_at]
  spec is_ruled_out = rules_out(first.rects, a.below, second.rects, b.below, is_wanted)
  claim if not a.bounds.overlaps(b.bounds) { is_ruled_out }
  claim if a.content is :branch(low, high)
      and rules_out(first.rects, first.nodes[low].below, second.rects, b.below, is_wanted)
      and rules_out(first.rects, first.nodes[high].below, second.rects, b.below, is_wanted) {
    is_ruled_out
  }

  claim if b.content is :branch(low, high)
      and rules_out(first.rects, a.below, second.rects, second.nodes[low].below, is_wanted)
      and rules_out(first.rects, a.below, second.rects, second.nodes[high].below, is_wanted) {
    is_ruled_out
  }

  claim if a.content is :leaf(i) and b.content is :leaf(j) and not is_wanted(i, j) { is_ruled_out }

  prove is_linked(a, first.nodes, first_at, first.rects)
  prove is_linked(b, second.nodes, second_at, second.rects)
}

proof fn rules_out_node(tree: RectTree, at: Int, is_wanted: fn(Int, Int) -> Bool) {
  require 0 <= at < tree.nodes.size

  spec node = tree.nodes[at]
  claim if node.content is :leaf(_) { rules_out_within(tree.rects, node.below, is_wanted) }
  claim if node.content is :branch(low, high)
      and rules_out_within(tree.rects, tree.nodes[low].below, is_wanted)
      and rules_out_within(tree.rects, tree.nodes[high].below, is_wanted)
      and rules_out(
        tree.rects,
        tree.nodes[low].below,
        tree.rects,
        tree.nodes[high].below,
        is_wanted,
      ) {
    rules_out_within(tree.rects, node.below, is_wanted)
  }

  prove is_linked(node, tree.nodes, at, tree.rects)
}

proof fn rules_out_all(first: RectTree, second: RectTree, is_wanted: fn(Int, Int) -> Bool) {
  claim if rules_out(
    first.rects,
    first.nodes[first.root()].below,
    second.rects,
    second.nodes[second.root()].below,
    is_wanted,
  ) {
    every i, a in first.rects {
      every j, b in second.rects {
        if a.overlaps(b) { not is_wanted(i, j) }
      }
    }
  }
}
