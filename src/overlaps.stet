// Finds the islands that lie on each other, or on themselves.
//
// This is one of a pair with crowding.stet. In each, `search` walks the neighboring islands and
// `between` tries their triangles, and their proofs use the same names. They're kept apart because
// what they look for differs, and only here is an island tried against itself.
import ./geometry
import ./neighbors { Forest }
import ./rect_tree { RectTree }
import ./shapes { Piece, Place, Shape }

part proofs/overlaps

// Each pair that's listed does overlap, and wherever two pieces overlap, their islands are listed.
pub spec fn are_overlaps_of(found: [(Place, Place)], pieces: [Piece]) -> Bool {
  (every pair in found { is_overlap_of(pair, pieces, pieces) })
    and lists_overlaps(found, pieces, pieces)
}

pub spec fn is_overlap_of(pair: (Place, Place), these: [Piece], those: [Piece]) -> Bool {
  opaque

  any a in these {
    any b in those { pair == (a.place, b.place) and lie_on_each_other(a, b) }
  }
}

pub spec fn lists_overlaps(found: [(Place, Place)], these: [Piece], those: [Piece]) -> Bool {
  opaque

  every a in these {
    every b in those {
      if lie_on_each_other(a, b) { is_listed(found, shapes.island_pair(a.place, b.place)) }
    }
  }
}

pub spec fn lie_on_each_other(a: Piece, b: Piece) -> Bool {
  opaque

  a.place != b.place and a.triangle.overlaps(b.triangle)
}

pub spec fn is_listed(found: [(Place, Place)], islands: (Int, Int)) -> Bool {
  any pair in found { shapes.island_pair(pair.0, pair.1) == islands }
}

// Returns one pair of overlapping triangles for each pair of islands that has any, and for each
// island that overlaps itself. They're in the order of the islands.
pub fn find(all_shapes: [Shape]) -> List<(Place, Place)> {
  proved require all_shapes.all_distinct(shape => shape.island())
  claim are_overlaps_of(result, shapes.all_pieces(all_shapes))

  if all_shapes.is_empty() { return [] }

  var found = search(all_shapes, Forest(all_shapes))
  spec unsorted = found
  found.sort_by(((first, second)) => (first.island, second.island))
  proof pairs_cover_all(unsorted, found, all_shapes)
  found
}

fn search(all_shapes: [Shape], forest: Forest) -> List<(Place, Place)> {
  proved require is_forest_of(forest, all_shapes), all_shapes.all_distinct(shape => shape.island())
  claim are_real(result, all_shapes), is_done(result, all_shapes)

  proof only_neighbors_meet(all_shapes, forest)
  var walk = forest.neighbors(), found = List<(Place, Place)>()
  while walk.next() is some((low, high)) {
    invariant every i, first in all_shapes {
      every j, second in all_shapes {
        if i <= j {
          walk.is_ahead(i, j) or is_accounted_for(found, first, second)
        }
      }
    }

    (first, second) = (all_shapes[low], all_shapes[high])
    overlap = if low == high {
      within(first, forest.trees[low])
    } else {
      between(first, forest.trees[low], second, forest.trees[high])
    }

    pair = overlap else continue
    proof pair_is_real(pair, all_shapes, low, high)
    found.push(pair)
  }

  found
}

fn within(shape: Shape, tree: RectTree) -> (Place, Place)? {
  proved require is_tree_of(tree, shape)
  claim if result is some(pair) {
    is_overlap_of(pair, shape.pieces, shape.pieces)
  } else {
    are_apart(shape, shape)
  }

  proof rects_overlap_too(shape, tree, shape, tree)
  var walk = tree.pairs_within()
  while walk.next() is some((i, j)) {
    invariant every p in 0..shape.pieces.size { not walk.is_ahead(p, p) }
    invariant every p, a in shape.pieces {
      every q, b in shape.pieces {
        if p != q and a.triangle.overlaps(b.triangle) { walk.is_ahead(p, q) or walk.is_ahead(q, p) }
      }
    }

    if not do_overlap(shape, i, shape, j) { continue }
    prove lie_on_each_other(shape.pieces[min(i, j)], shape.pieces[max(i, j)])
    return (shape.pieces[min(i, j)].place, shape.pieces[max(i, j)].place)
  }

  none
}

fn between(
  first: Shape,
  first_tree: RectTree,
  second: Shape,
  second_tree: RectTree,
) -> (Place, Place)? {
  proved require is_tree_of(first_tree, first),
    is_tree_of(second_tree, second),
    first.island() != second.island()
  claim if result is some(pair) {
    is_overlap_of(pair, first.pieces, second.pieces)
  } else {
    are_apart(first, second)
  }

  proof rects_overlap_too(first, first_tree, second, second_tree)
  var walk = first_tree.pairs_with(second_tree)
  while walk.next() is some((i, j)) {
    invariant every p, a in first.pieces {
      every q, b in second.pieces {
        if a.triangle.overlaps(b.triangle) { walk.is_ahead(p, q) }
      }
    }

    if not do_overlap(first, i, second, j) { continue }
    return (first.pieces[i].place, second.pieces[j].place)
  }

  none
}

fn do_overlap(first: Shape, i: Int, second: Shape, j: Int) -> Bool {
  first.pieces[i].triangle.overlaps(second.pieces[j].triangle)
}
