// Why shapes are in one pile exactly when they coincide, and why its first can stand for them all.
part of piles

spec fn corner_list(shape: Shape) -> [Corners] {
  shape.pieces.map(piece => least_first(piece.triangle))
}

spec fn sorted_corners(shape: Shape) -> [Corners] {
  opaque

  corner_list(shape).sorted()
}

// The map takes each footprint of a shape before `end` to the first shape that has it.
spec fn has_first_of_each(
  first_with: Map<List<Corners>, Int>,
  all_shapes: [Shape],
  end: Int,
) -> Bool {
  end <= all_shapes.size
    and (every key, first in first_with {
      0 <= first < end and key == sorted_corners(all_shapes[first])
    })
    and every at in 0..end {
      first_with.get(sorted_corners(all_shapes[at])) is some(first) and first <= at
    }
}

// The map takes each pile that has a marked shape before `end` to the first such shape.
spec fn has_first_marked_of_each(
  first_marked: Map<Int, Int>,
  all_shapes: [Shape],
  end: Int,
) -> Bool {
  end <= all_shapes.size
    and (every original, first in first_marked {
      0 <= first < end
        and all_shapes[first].is_marked_stacked
        and original == original_of(all_shapes, first)
    })
    and every at in 0..end {
      if all_shapes[at].is_marked_stacked {
        first_marked.get(original_of(all_shapes, at)) is some(first) and first <= at
      }
    }
}

proof fn first_marked_is_base(first_marked: Map<Int, Int>, all_shapes: [Shape], at: Int) {
  require 0 <= at < all_shapes.size, has_first_marked_of_each(first_marked, all_shapes, at)

  spec first = first_marked.get(original_of(all_shapes, at)) else at
  claim base_of(all_shapes, at) == if all_shapes[at].is_marked_stacked { first } else { at }

  originals_decide(all_shapes, first, at)
}

pub proof fn originals_decide(all_shapes: [Shape], a: Int, b: Int) {
  require 0 <= a < all_shapes.size, 0 <= b < all_shapes.size
  claim (original_of(all_shapes, a) == original_of(all_shapes, b))
    == coincide(all_shapes[a], all_shapes[b])
}

proof fn footprints_decide(first: Shape, second: Shape) {
  claim (sorted_corners(first) == sorted_corners(second)) == coincide(first, second)

  prove (sorted_corners(first) == sorted_corners(second))
    == is_permutation(corner_list(first), corner_list(second))
  prove every triangle: Triangle {
    times_in(first, triangle) == corner_list(first).count_of(least_first(triangle))
      and times_in(second, triangle) == corner_list(second).count_of(least_first(triangle))
  } by {
    counts_agree(first, triangle)
    counts_agree(second, triangle)
  }

  prove if coincide(first, second) { is_permutation(corner_list(first), corner_list(second)) }
  prove if is_permutation(corner_list(first), corner_list(second)) { coincide(first, second) }
}

proof fn counts_agree(shape: Shape, triangle: Triangle) {
  claim times_in(shape, triangle) == corner_list(shape).count_of(least_first(triangle))

  prove every piece in shape.pieces {
    has_same_corners(piece.triangle, triangle)
      == (least_first(piece.triangle) == least_first(triangle))
  }
}

// It holds both ways round, since the two footprints are equal.
pub proof fn equal_footprints_coincide(first: Shape, second: Shape) {
  require footprint(first) == footprint(second)
  claim first.pieces.size == second.pieces.size
  claim every piece in first.pieces {
    any other in second.pieces { has_same_corners(piece.triangle, other.triangle) }
  }
}

// Whatever `gather` drops, it keeps a shape with the same triangles.
pub proof fn originals_are_kept(all_shapes: [Shape], at: Int) {
  require 0 <= at < all_shapes.size

  spec original = original_of(all_shapes, at)
  claim coincide(all_shapes[original], all_shapes[at])
  claim firsts(all_shapes, all_shapes.size).has(all_shapes[original])

  prove original_of(all_shapes, original) == original
}

pub proof fn copies_may_stack(all_shapes: [Shape], a: Int, b: Int) {
  require 0 <= a < all_shapes.size, 0 <= b < all_shapes.size, a != b
  require unexcused(all_shapes, all_shapes.size).size == 0
  claim if original_of(all_shapes, a) == original_of(all_shapes, b) {
    may_stack(all_shapes[a], all_shapes[b])
  }

  copy_stacks_on_original(all_shapes, a)
  copy_stacks_on_original(all_shapes, b)  // So both are marked, even if one is the original.
}

// If no copy is a fault, the base of a stack can't be a copy, so it's the first of its pile.
proof fn copy_stacks_on_original(all_shapes: [Shape], at: Int) {
  require 0 <= at < all_shapes.size, unexcused(all_shapes, all_shapes.size).size == 0

  spec original = original_of(all_shapes, at)
  claim original == at or may_stack(all_shapes[original], all_shapes[at])

  every_copy_is_excused(all_shapes, all_shapes.size)
  originals_decide(all_shapes, base_of(all_shapes, at), at)
}

proof fn every_copy_is_excused(all_shapes: [Shape], end: Int) {
  require end <= all_shapes.size, unexcused(all_shapes, end).size == 0
  claim every at in 0..end {
    original_of(all_shapes, at) == at or base_of(all_shapes, at) != at
  }

  if end > 0 { every_copy_is_excused(all_shapes, end - 1) }
}

pub proof fn each_copy_gets_one_line(all_shapes: [Shape]) {
  require all_shapes.all_distinct(shape => shape.island())

  spec lines = unexcused(all_shapes, all_shapes.size) + excused(all_shapes, all_shapes.size)
  claim are_lines_of(lines, all_shapes)

  lines_name_copies(all_shapes, all_shapes.size)
  prove every at, shape in all_shapes {
    lines_for(lines, shape.island()) == if is_copy(all_shapes, at) { 1 } else { 0 }
  } by {
    lines_add_up(all_shapes, at, all_shapes.size)
  }
}

proof fn lines_name_copies(all_shapes: [Shape], end: Int) {
  require end <= all_shapes.size
  claim every line in unexcused(all_shapes, end) { names_a_copy(line, all_shapes) }
  claim every line in excused(all_shapes, end) { names_a_copy(line, all_shapes) }

  if end > 0 { lines_name_copies(all_shapes, end - 1) }
}

proof fn lines_add_up(all_shapes: [Shape], at: Int, end: Int) {
  require 0 <= at < all_shapes.size, end <= all_shapes.size
  require all_shapes.all_distinct(shape => shape.island())

  spec island = all_shapes[at].island()
  claim lines_for(unexcused(all_shapes, end), island) + lines_for(excused(all_shapes, end), island)
    == if at < end and original_of(all_shapes, at) != at { 1 } else { 0 }

  if end > 0 { lines_add_up(all_shapes, at, end - 1) }
}

pub spec fn are_twins(first: Piece, second: Piece) -> Bool {
  opaque

  has_same_corners(first.triangle, second.triangle)
}

pub proof fn a_piece_has_a_twin(original: Shape, shape: Shape, piece: Piece) {
  require coincide(original, shape), shape.pieces.has(piece)
  claim any twin in original.pieces { are_twins(twin, piece) }
}

// So if a copy overlaps itself, so does its original, even where one triangle is written twice.
pub proof fn two_pieces_have_two_twins(original: Shape, shape: Shape, a: Piece, b: Piece) {
  require coincide(original, shape), shape.pieces.has(a), shape.pieces.has(b), a != b
  claim any p in original.pieces {
    any q in original.pieces { p.place != q.place and are_twins(p, a) and are_twins(q, b) }
  }

  a_piece_has_a_twin(original, shape, a)
  a_piece_has_a_twin(original, shape, b)
  if are_twins(a, b) {
    comes_twice(shape.pieces, a.triangle)
    comes_twice(original.pieces, a.triangle)
    prove times_in(shape, a.triangle) >= 2
  }
}

proof fn comes_twice(pieces: [Piece], triangle: Triangle) {
  claim (pieces.count(piece => has_same_corners(piece.triangle, triangle)) >= 2)
    == any i in 0..pieces.size {
      any j in 0..i {
        has_same_corners(pieces[i].triangle, triangle)
          and has_same_corners(pieces[j].triangle, triangle)
      }
    }
}
