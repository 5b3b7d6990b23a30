// What the searches rely on in a tree.
part of rect_tree

spec fn are_linked(nodes: [Node], rects: [Rect]) -> Bool {
  every at, node in nodes { is_linked(node, nodes, at, rects) }
}

// A node's bounds hold all that's below it. A branch shares that out between two earlier nodes.
spec fn is_linked(node: Node, nodes: [Node], at: Int, rects: [Rect]) -> Bool {
  holds_all(node.bounds, node.below, rects) and match node.content {
    :leaf(index) => node.below == [index]
    :branch(low, high) => 0 <= low < at <= nodes.size
      and 0 <= high < at
      and node.below == nodes[low].below + nodes[high].below
      and every i in nodes[low].below { not nodes[high].below.has(i) }
  }
}

spec fn holds_all(bounds: Rect, below: [Int], rects: [Rect]) -> Bool {
  every i in below { 0 <= i < rects.size and bounds.holds(rects[i]) }
}

spec fn are_leaves_of(leaves: [Int], rects: [Rect]) -> Bool {
  leaves.all_distinct(leaf => leaf) and every leaf in leaves { 0 <= leaf < rects.size }
}

spec fn have_same_items(these: [Int], those: [Int]) -> Bool {
  (every i in these { those.has(i) }) and every i in those { these.has(i) }
}

proof fn halves_join(whole: [Int], split: [Int], middle: Int, lower: [Int], upper: [Int]) {
  require have_same_items(split, whole), split.all_distinct(leaf => leaf), 0 <= middle <= split.size
  require have_same_items(lower, split[..middle]), have_same_items(upper, split[middle..])
  claim have_same_items(lower + upper, whole)
  claim every i in lower { not upper.has(i) }
}

spec fn is_below(first: RectTree, second: RectTree, nodes: (Int, Int), i: Int, j: Int) -> Bool {
  opaque

  0 <= nodes.0 < first.nodes.size
    and 0 <= nodes.1 < second.nodes.size
    and first.nodes[nodes.0].below.has(i)
    and second.nodes[nodes.1].below.has(j)
}

spec fn is_below_any(
  first: RectTree,
  second: RectTree,
  waiting: [(Int, Int)],
  i: Int,
  j: Int,
) -> Bool {
  opaque

  any nodes in waiting { is_below(first, second, nodes, i, j) }
}

// No pair is added, and the only one that's dropped though it overlaps is the one that's `found`.
spec fn is_step(
  first: RectTree,
  second: RectTree,
  was: [(Int, Int)],
  now: [(Int, Int)],
  found: (Int, Int)?,
) -> Bool {
  is_known = if found is some((i, j)) {
    0 <= i < first.rects.size
      and 0 <= j < second.rects.size
      and is_below_any(first, second, was, i, j)
  } else {
    true
  }

  is_known and every i, a in first.rects {
    every j, b in second.rects {
      if is_below_any(first, second, now, i, j) {
        is_below_any(first, second, was, i, j)
      } else if is_below_any(first, second, was, i, j) and a.overlaps(b) {
        found == (i, j)
      }
    }
  }
}

proof fn nodes_open_up(first: RectTree, first_at: Int, second: RectTree, second_at: Int) {
  require 0 <= first_at < first.nodes.size, 0 <= second_at < second.nodes.size

  spec a = first.nodes[first_at]
  spec b = second.nodes[second_at]
  claim if a.content is :leaf(i) and b.content is :leaf(j) {
    0 <= i < first.rects.size
      and 0 <= j < second.rects.size
      and is_below(first, second, (first_at, second_at), i, j)
  }

  claim every i in 0..first.rects.size {
    every j in 0..second.rects.size {
      if is_below(first, second, (first_at, second_at), i, j) {
        a.bounds.holds(first.rects[i])
          and b.bounds.holds(second.rects[j])
          and if a.content is :leaf(p) and b.content is :leaf(q) { (p, q) == (i, j) }
      }
    }
  }

  claim if a.content is :branch(low, high) {
    every i in 0..first.rects.size {
      every j in 0..second.rects.size {
        is_below(first, second, (first_at, second_at), i, j)
          == (is_below(first, second, (low, second_at), i, j)
            or is_below(first, second, (high, second_at), i, j))
      }
    }
  }

  claim if b.content is :branch(low, high) {
    every i in 0..first.rects.size {
      every j in 0..second.rects.size {
        is_below(first, second, (first_at, second_at), i, j)
          == (is_below(first, second, (first_at, low), i, j)
            or is_below(first, second, (first_at, high), i, j))
      }
    }
  }
}

// The list has the two children of each branch, and nothing else.
spec fn are_branches_of(waiting: [(Int, Int)], nodes: [Node]) -> Bool {
  (every pair in waiting {
    any node in nodes { node.content is :branch(low, high) and pair == (low, high) }
  })
    and every node in nodes {
      if node.content is :branch(low, high) { waiting.has((low, high)) }
    }
}

spec fn are_parted(tree: RectTree, waiting: [(Int, Int)], leaves: [Int]) -> Bool {
  opaque

  every i in leaves {
    every j in leaves {
      i == j or is_below_any(tree, tree, waiting, i, j) or is_below_any(tree, tree, waiting, j, i)
    }
  }
}

proof fn branches_part_every_pair(tree: RectTree, waiting: [(Int, Int)]) {
  require are_branches_of(waiting, tree.nodes)
  claim every i in 0..tree.rects.size {
    every j in 0..tree.rects.size {
      (i != j)
        == (is_below_any(tree, tree, waiting, i, j) or is_below_any(tree, tree, waiting, j, i))
    }
  }

  branches_part_leaves(tree, waiting, tree.nodes.size - 1)
}

proof fn branches_part_leaves(tree: RectTree, waiting: [(Int, Int)], at: Int) {
  require are_branches_of(waiting, tree.nodes), 0 <= at < tree.nodes.size
  claim are_parted(tree, waiting, tree.nodes[at].below)
  decreases at

  if tree.nodes[at].content is :branch(low, high) {
    branches_part_leaves(tree, waiting, low)
    branches_part_leaves(tree, waiting, high)
  }
}
