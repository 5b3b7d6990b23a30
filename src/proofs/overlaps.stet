// Why searching each shape against those that are near it finds every overlap.
part of overlaps

pub spec fn is_tree_of(tree: RectTree, shape: Shape) -> Bool {
  tree.rects.size == shape.pieces.size
    and every at, piece in shape.pieces { tree.rects[at] == piece.triangle.bounds() }
}

pub spec fn are_trees_of(trees: [RectTree], all_shapes: [Shape]) -> Bool {
  trees.size == all_shapes.size and every at, shape in all_shapes { is_tree_of(trees[at], shape) }
}

spec fn are_clear(first: Shape, second: Shape) -> Bool {
  opaque

  every a in first.pieces {
    every b in second.pieces { not lie_on_each_other(a, b) }
  }
}

spec fn are_real(found: [(Place, Place)], all_shapes: [Shape]) -> Bool {
  every pair in found {
    is_overlap_of(pair, shapes.all_pieces(all_shapes), shapes.all_pieces(all_shapes))
  }
}

spec fn lists_pair(found: [(Place, Place)], first: Shape, second: Shape) -> Bool {
  are_clear(first, second)
    or is_listed(found, shapes.island_pair(first.pieces[0].place, second.pieces[0].place))
}

spec fn lists_row(found: [(Place, Place)], all_shapes: [Shape], low: Int) -> Bool {
  opaque

  require 0 <= low < all_shapes.size

  every high in low..all_shapes.size { lists_pair(found, all_shapes[low], all_shapes[high]) }
}

proof fn rects_overlap_too(
  first: Shape,
  first_tree: RectTree,
  second: Shape,
  second_tree: RectTree,
) {
  require is_tree_of(first_tree, first), is_tree_of(second_tree, second)
  claim every i, a in first.pieces {
    every j, b in second.pieces {
      if a.triangle.overlaps(b.triangle) {
        first_tree.rects[i].overlaps(second_tree.rects[j]) and b.triangle.overlaps(a.triangle)
      }
    }
  } by {
    geometry.bounds_overlap_too(a.triangle, b.triangle)
  }
}

proof fn bounds_part_shapes(
  first: Shape,
  first_tree: RectTree,
  second: Shape,
  second_tree: RectTree,
) {
  require is_tree_of(first_tree, first), is_tree_of(second_tree, second)
  claim second_tree.bounds().overlaps(first_tree.bounds()) or are_clear(first, second)

  rects_overlap_too(first, first_tree, second, second_tree)
}

proof fn overlap_is_real(pair: (Place, Place), all_shapes: [Shape], low: Int, high: Int) {
  require 0 <= low <= high < all_shapes.size,
    is_overlap_of(pair, all_shapes[low].pieces, all_shapes[high].pieces)
  claim is_overlap_of(pair, shapes.all_pieces(all_shapes), shapes.all_pieces(all_shapes))
  claim pair.0.island == all_shapes[low].island(), pair.1.island == all_shapes[high].island()
}

proof fn rows_cover_all(unsorted: [(Place, Place)], found: [(Place, Place)], all_shapes: [Shape]) {
  require is_permutation(found, unsorted), are_real(unsorted, all_shapes)
  require every low in 0..all_shapes.size { lists_row(unsorted, all_shapes, low) }
  claim are_overlaps_of(found, shapes.all_pieces(all_shapes))

  permutation_has_same_items(found, unsorted)
  prove every i, first in all_shapes {
    every j, second in all_shapes { lists_overlaps(found, first.pieces, second.pieces) }
  } by {
    prove lists_row(unsorted, all_shapes, min(i, j))
    one_pair_lists_all(found, first, second)
  }
}

proof fn one_pair_lists_all(found: [(Place, Place)], first: Shape, second: Shape) {
  require lists_pair(found, first, second) or lists_pair(found, second, first)
  claim lists_overlaps(found, first.pieces, second.pieces)

  prove every a in first.pieces {
    every b in second.pieces { lie_on_each_other(a, b) == lie_on_each_other(b, a) }
  }
}
