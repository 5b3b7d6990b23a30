// Why trying each shape against its neighbors finds every overlap.
part of overlaps

spec fn is_tree_of(tree: RectTree, shape: Shape) -> Bool {
  neighbors.is_tree_of(tree, shape, triangle => triangle.bounds())
}

spec fn is_forest_of(forest: Forest, all_shapes: [Shape]) -> Bool {
  forest.is_of(all_shapes, triangle => triangle.bounds())
}

spec fn are_apart(first: Shape, second: Shape) -> Bool {
  opaque

  every a in first.pieces {
    every b in second.pieces { not lie_on_each_other(a, b) }
  }
}

spec fn are_real(found: [(Place, Place)], all_shapes: [Shape]) -> Bool {
  every pair in found {
    is_overlap_of(pair, shapes.all_pieces(all_shapes), shapes.all_pieces(all_shapes))
  }
}

// These two islands have nothing left to report.
spec fn is_accounted_for(found: [(Place, Place)], first: Shape, second: Shape) -> Bool {
  are_apart(first, second)
    or is_listed(found, shapes.island_pair(first.pieces[0].place, second.pieces[0].place))
}

spec fn is_done(found: [(Place, Place)], all_shapes: [Shape]) -> Bool {
  every i, first in all_shapes {
    every j, second in all_shapes {
      if i <= j { is_accounted_for(found, first, second) }
    }
  }
}

proof fn rects_overlap_too(
  first: Shape,
  first_tree: RectTree,
  second: Shape,
  second_tree: RectTree,
) {
  require is_tree_of(first_tree, first), is_tree_of(second_tree, second)
  claim every i, a in first.pieces {
    every j, b in second.pieces {
      if a.triangle.overlaps(b.triangle) {
        first_tree.rects[i].overlaps(second_tree.rects[j]) and b.triangle.overlaps(a.triangle)
      }
    }
  } by {
    geometry.bounds_overlap_too(a.triangle, b.triangle)
  }
}

proof fn only_neighbors_meet(all_shapes: [Shape], forest: Forest) {
  require is_forest_of(forest, all_shapes)
  claim every i, first in all_shapes {
    every j, second in all_shapes { forest.are_neighbors(i, j) or are_apart(first, second) }
  } by {
    rects_overlap_too(first, forest.trees[i], second, forest.trees[j])
  }
}

proof fn pair_is_real(pair: (Place, Place), all_shapes: [Shape], low: Int, high: Int) {
  require 0 <= low <= high < all_shapes.size,
    is_overlap_of(pair, all_shapes[low].pieces, all_shapes[high].pieces)
  claim is_overlap_of(pair, shapes.all_pieces(all_shapes), shapes.all_pieces(all_shapes))
  claim pair.0.island == all_shapes[low].island(), pair.1.island == all_shapes[high].island()
}

proof fn pairs_cover_all(unsorted: [(Place, Place)], found: [(Place, Place)], all_shapes: [Shape]) {
  require is_permutation(found, unsorted), are_real(unsorted, all_shapes)
  require is_done(unsorted, all_shapes)
  claim are_overlaps_of(found, shapes.all_pieces(all_shapes))

  permutation_has_same_items(found, unsorted)
  prove every first in all_shapes {
    every second in all_shapes { lists_overlaps(found, first.pieces, second.pieces) }
  } by {
    one_pair_lists_all(found, first, second)
  }
}

proof fn one_pair_lists_all(found: [(Place, Place)], first: Shape, second: Shape) {
  require is_accounted_for(found, first, second) or is_accounted_for(found, second, first)
  claim lists_overlaps(found, first.pieces, second.pieces)

  prove every a in first.pieces {
    every b in second.pieces { lie_on_each_other(a, b) == lie_on_each_other(b, a) }
  }
}
