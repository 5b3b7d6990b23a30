// Why shapes are in one pile exactly when they coincide, and why its first can stand for them all.
part of piles

spec fn corner_list(shape: Shape) -> [Corners] {
  shape.pieces.map(piece => least_first(piece.triangle))
}

spec fn sorted_corners(shape: Shape) -> [Corners] {
  opaque

  corner_list(shape).sorted()
}

// The map takes each footprint of a shape before `end` to the first shape that has it.
spec fn has_first_of_each(
  first_with: Map<List<Corners>, Int>,
  all_shapes: [Shape],
  end: Int,
) -> Bool {
  end <= all_shapes.size
    and (every key, first in first_with {
      0 <= first < end and key == sorted_corners(all_shapes[first])
    })
    and every at in 0..end {
      first_with.get(sorted_corners(all_shapes[at])) is some(first) and first <= at
    }
}

// The map takes each pile that has a marked shape before `end` to the first such shape.
spec fn has_first_marked_of_each(
  first_marked: Map<Int, Int>,
  all_shapes: [Shape],
  end: Int,
) -> Bool {
  end <= all_shapes.size
    and (every pile_first, first in first_marked {
      0 <= first < end
        and all_shapes[first].is_marked_stacked
        and pile_first == first_in_pile(all_shapes, first)
    })
    and every at in 0..end {
      if all_shapes[at].is_marked_stacked {
        first_marked.get(first_in_pile(all_shapes, at)) is some(first) and first <= at
      }
    }
}

proof fn first_marked_begins_stack(first_marked: Map<Int, Int>, all_shapes: [Shape], at: Int) {
  require 0 <= at < all_shapes.size, has_first_marked_of_each(first_marked, all_shapes, at)

  spec first = first_marked.get(first_in_pile(all_shapes, at)) else at
  claim first_in_stack(all_shapes, at) == if all_shapes[at].is_marked_stacked { first } else { at }

  firsts_decide(all_shapes, first, at)
}

pub proof fn firsts_decide(all_shapes: [Shape], a: Int, b: Int) {
  require 0 <= a < all_shapes.size, 0 <= b < all_shapes.size
  claim (first_in_pile(all_shapes, a) == first_in_pile(all_shapes, b))
    == coincide(all_shapes[a], all_shapes[b])
}

proof fn footprints_decide(first: Shape, second: Shape) {
  claim (sorted_corners(first) == sorted_corners(second)) == coincide(first, second)

  prove (sorted_corners(first) == sorted_corners(second))
    == is_permutation(corner_list(first), corner_list(second))
  prove every triangle: Triangle {
    times_in(first, triangle) == corner_list(first).count_of(least_first(triangle))
      and times_in(second, triangle) == corner_list(second).count_of(least_first(triangle))
  } by {
    counts_agree(first, triangle)
    counts_agree(second, triangle)
  }

  prove if coincide(first, second) { is_permutation(corner_list(first), corner_list(second)) }
  prove if is_permutation(corner_list(first), corner_list(second)) { coincide(first, second) }
}

proof fn counts_agree(shape: Shape, triangle: Triangle) {
  claim times_in(shape, triangle) == corner_list(shape).count_of(least_first(triangle))

  prove every piece in shape.pieces {
    has_same_corners(piece.triangle, triangle)
      == (least_first(piece.triangle) == least_first(triangle))
  }
}

// It holds both ways round, since the two footprints are equal.
pub proof fn equal_footprints_coincide(first: Shape, second: Shape) {
  require footprint(first) == footprint(second)
  claim first.pieces.size == second.pieces.size
  claim every piece in first.pieces {
    any other in second.pieces { has_same_corners(piece.triangle, other.triangle) }
  }
}

// Whatever `gather` drops, it keeps a shape with the same triangles.
pub proof fn firsts_are_kept(all_shapes: [Shape], at: Int) {
  require 0 <= at < all_shapes.size

  spec pile_first = first_in_pile(all_shapes, at)
  claim coincide(all_shapes[pile_first], all_shapes[at])
  claim firsts(all_shapes, all_shapes.size).has(all_shapes[pile_first])

  prove first_in_pile(all_shapes, pile_first) == pile_first
}

pub proof fn piles_are_stacks(all_shapes: [Shape], a: Int, b: Int) {
  require 0 <= a < all_shapes.size, 0 <= b < all_shapes.size, a != b
  require copies(all_shapes, all_shapes.size).size == 0
  claim if first_in_pile(all_shapes, a) == first_in_pile(all_shapes, b) {
    may_stack(all_shapes[a], all_shapes[b])
  }

  later_island_stacks_on_first(all_shapes, a)
  later_island_stacks_on_first(all_shapes, b)  // So both are marked, even if one is the first.
}

// If there are no copies, a stack's first island has to be the first of its pile.
proof fn later_island_stacks_on_first(all_shapes: [Shape], at: Int) {
  require 0 <= at < all_shapes.size, copies(all_shapes, all_shapes.size).size == 0

  spec pile_first = first_in_pile(all_shapes, at)
  claim pile_first == at or may_stack(all_shapes[pile_first], all_shapes[at])

  every_later_island_is_excused(all_shapes, all_shapes.size)
  firsts_decide(all_shapes, first_in_stack(all_shapes, at), at)
}

proof fn every_later_island_is_excused(all_shapes: [Shape], end: Int) {
  require end <= all_shapes.size, copies(all_shapes, end).size == 0
  claim every at in 0..end {
    first_in_pile(all_shapes, at) == at or first_in_stack(all_shapes, at) != at
  }

  if end > 0 { every_later_island_is_excused(all_shapes, end - 1) }
}

pub proof fn each_later_island_gets_one_line(all_shapes: [Shape]) {
  require all_shapes.all_distinct(shape => shape.island())

  spec lines = copies(all_shapes, all_shapes.size) + stacked(all_shapes, all_shapes.size)
  claim are_lines_of(lines, all_shapes)

  lines_stay_in_piles(all_shapes, all_shapes.size)
  prove every at, shape in all_shapes {
    lines_for(lines, shape.island()) == if is_later_in_pile(all_shapes, at) { 1 } else { 0 }
  } by {
    lines_add_up(all_shapes, at, all_shapes.size)
  }
}

proof fn lines_stay_in_piles(all_shapes: [Shape], end: Int) {
  require end <= all_shapes.size
  claim every line in copies(all_shapes, end) { names_two_of_a_pile(line, all_shapes) }
  claim every line in stacked(all_shapes, end) { names_two_of_a_pile(line, all_shapes) }

  if end > 0 { lines_stay_in_piles(all_shapes, end - 1) }
}

proof fn lines_add_up(all_shapes: [Shape], at: Int, end: Int) {
  require 0 <= at < all_shapes.size, end <= all_shapes.size
  require all_shapes.all_distinct(shape => shape.island())

  spec island = all_shapes[at].island()
  claim lines_for(copies(all_shapes, end), island) + lines_for(stacked(all_shapes, end), island)
    == if at < end and first_in_pile(all_shapes, at) != at { 1 } else { 0 }

  if end > 0 { lines_add_up(all_shapes, at, end - 1) }
}

pub spec fn are_twins(first: Piece, second: Piece) -> Bool {
  opaque

  has_same_corners(first.triangle, second.triangle)
}

pub proof fn a_piece_has_a_twin(pile_first: Shape, shape: Shape, piece: Piece) {
  require coincide(pile_first, shape), shape.pieces.has(piece)
  claim any twin in pile_first.pieces { are_twins(twin, piece) }
}

// So if an island overlaps itself, so does its pile's first, even where a triangle is written
// twice.
pub proof fn two_pieces_have_two_twins(pile_first: Shape, shape: Shape, a: Piece, b: Piece) {
  require coincide(pile_first, shape), shape.pieces.has(a), shape.pieces.has(b), a != b
  claim any p in pile_first.pieces {
    any q in pile_first.pieces { p.place != q.place and are_twins(p, a) and are_twins(q, b) }
  }

  a_piece_has_a_twin(pile_first, shape, a)
  a_piece_has_a_twin(pile_first, shape, b)
  if are_twins(a, b) {
    comes_twice(shape.pieces, a.triangle)
    comes_twice(pile_first.pieces, a.triangle)
    prove times_in(shape, a.triangle) >= 2
  }
}

proof fn comes_twice(pieces: [Piece], triangle: Triangle) {
  claim (pieces.count(piece => has_same_corners(piece.triangle, triangle)) >= 2)
    == any i in 0..pieces.size {
      any j in 0..i {
        has_same_corners(pieces[i].triangle, triangle)
          and has_same_corners(pieces[j].triangle, triangle)
      }
    }
}
