// Why two shapes have equal footprints exactly when they coincide.
part of stacks

spec fn corner_list(shape: Shape) -> [Corners] {
  shape.pieces.map(piece => least_first(piece.triangle))
}

spec fn sorted_corners(shape: Shape) -> [Corners] {
  opaque

  corner_list(shape).sorted()
}

// The map takes each footprint of a marked shape before `end` to the first such shape that has it.
spec fn has_first_of_each(
  first_with: Map<List<Corners>, Int>,
  all_shapes: [Shape],
  end: Int,
) -> Bool {
  end <= all_shapes.size
    and (every key, first in first_with {
      0 <= first < end
        and all_shapes[first].is_marked_stacked
        and key == sorted_corners(all_shapes[first])
    })
    and every at in 0..end {
      if all_shapes[at].is_marked_stacked {
        first_with.get(sorted_corners(all_shapes[at])) is some(first) and first <= at
      }
    }
}

proof fn footprints_decide(first: Shape, second: Shape) {
  claim (sorted_corners(first) == sorted_corners(second)) == coincide(first, second)

  prove (sorted_corners(first) == sorted_corners(second))
    == is_permutation(corner_list(first), corner_list(second))
  prove every triangle: Triangle {
    times_in(first, triangle) == corner_list(first).count_of(least_first(triangle))
      and times_in(second, triangle) == corner_list(second).count_of(least_first(triangle))
  } by {
    counts_agree(first, triangle)
    counts_agree(second, triangle)
  }

  prove if coincide(first, second) { is_permutation(corner_list(first), corner_list(second)) }
  prove if is_permutation(corner_list(first), corner_list(second)) { coincide(first, second) }
}

proof fn counts_agree(shape: Shape, triangle: Triangle) {
  claim times_in(shape, triangle) == corner_list(shape).count_of(least_first(triangle))

  prove every piece in shape.pieces {
    has_same_corners(piece.triangle, triangle)
      == (least_first(piece.triangle) == least_first(triangle))
  } by {
    rotations_agree(piece.triangle, triangle)
  }
}

proof fn rotations_agree(first: Triangle, second: Triangle) {
  claim has_same_corners(first, second) == (least_first(first) == least_first(second))

  prove first.a != first.b and first.b != first.c and first.c != first.a
}

// It holds both ways round, since the two footprints are equal.
pub proof fn equal_footprints_coincide(first: Shape, second: Shape) {
  require footprint(first) == footprint(second)
  claim first.pieces.size == second.pieces.size
  claim every piece in first.pieces {
    any other in second.pieces { has_same_corners(piece.triangle, other.triangle) }
  }
}
