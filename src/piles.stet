// Gathers the islands that coincide into piles. They all cover just what a pile's first island
// does, so that one stands for them in the checks of overlap and pixels. The marked islands of a
// pile are its stack. Each island after a stack's first is stacked, which excuses it, and each
// other island after a pile's first is a copy.
import ./geometry { Triangle }
import ./shapes { Piece, Place, Shape }

part proofs/piles

pub data Piles {
  firsts: List<Shape>,            // the first shape of each pile, which may be its only one
  copies: List<(Place, Place)>,   // the first island of a pile, and a later one that isn't excused
  stacked: List<(Place, Place)>,  // the first island of a stack, and a later one
}

pub spec fn may_stack(first: Shape, second: Shape) -> Bool {
  first.is_marked_stacked and second.is_marked_stacked and coincide(first, second)
}

// Each triangle comes as often in one as in the other.
pub spec fn coincide(first: Shape, second: Shape) -> Bool {
  opaque

  every triangle: Triangle { times_in(first, triangle) == times_in(second, triangle) }
}

pub spec fn times_in(shape: Shape, triangle: Triangle) -> Int {
  shape.pieces.count(piece => has_same_corners(piece.triangle, triangle))
}

pub spec fn has_same_corners(first: Triangle, second: Triangle) -> Bool {
  (first.a, first.b, first.c) == (second.a, second.b, second.c)
    or (first.a, first.b, first.c) == (second.b, second.c, second.a)
    or (first.a, first.b, first.c) == (second.c, second.a, second.b)
}

// The first shape in the pile of the one at `at`, which may be that shape itself.
pub spec fn first_in_pile(all_shapes: [Shape], at: Int) -> Int {
  opaque

  require 0 <= at < all_shapes.size
  claim result == at or (0 <= result < at and coincide(all_shapes[result], all_shapes[at]))
  claim every earlier in 0..result { not coincide(all_shapes[earlier], all_shapes[at]) }

  all_shapes[..at].find_where(earlier => coincide(earlier, all_shapes[at])) else at
}

// The first islands in the piles of two shapes, with the lower number first.
pub spec fn first_islands(all_shapes: [Shape], a: Int, b: Int) -> (Int, Int) {
  require 0 <= a < all_shapes.size, 0 <= b < all_shapes.size

  (first, second) =
    (all_shapes[first_in_pile(all_shapes, a)], all_shapes[first_in_pile(all_shapes, b)])
  shapes.island_pair(first.pieces[0].place, second.pieces[0].place)
}

// The first earlier shape that the one at `at` may stack on, or else that shape itself.
pub spec fn first_in_stack(all_shapes: [Shape], at: Int) -> Int {
  opaque

  require 0 <= at < all_shapes.size
  claim result == at or (0 <= result < at and may_stack(all_shapes[result], all_shapes[at]))
  claim every earlier in 0..result { not may_stack(all_shapes[earlier], all_shapes[at]) }

  all_shapes[..at].find_where(earlier => may_stack(earlier, all_shapes[at])) else at
}

// Of the shapes before `end`, those that are the first in their piles.
pub spec fn firsts(all_shapes: [Shape], end: Int) -> [Shape] {
  require end <= all_shapes.size
  claim every shape in result {
    any at in 0..end { shape == all_shapes[at] }
  }

  claim if all_shapes.all_distinct(shape => shape.island()) {
    result.all_distinct(shape => shape.island())
  }

  if end <= 0 { return [] }
  at = end - 1
  firsts(all_shapes, at) + if first_in_pile(all_shapes, at) == at { [all_shapes[at]] } else { [] }
}

// Where each shape that may stack on an earlier one begins, after where its stack's first does.
pub spec fn stacked(all_shapes: [Shape], end: Int) -> [(Place, Place)] {
  require end <= all_shapes.size

  if end <= 0 { return [] }
  (at, stack_first) = (end - 1, first_in_stack(all_shapes, end - 1))
  pair = (all_shapes[stack_first].pieces[0].place, all_shapes[at].pieces[0].place)
  stacked(all_shapes, at) + if stack_first == at { [] } else { [pair] }
}

// Where each copy begins, after where its pile's first does.
pub spec fn copies(all_shapes: [Shape], end: Int) -> [(Place, Place)] {
  require end <= all_shapes.size

  if end <= 0 { return [] }
  (at, pile_first) = (end - 1, first_in_pile(all_shapes, end - 1))
  pair = (all_shapes[pile_first].pieces[0].place, all_shapes[at].pieces[0].place)
  is_copy = pile_first != at and first_in_stack(all_shapes, at) == at
  copies(all_shapes, at) + if is_copy { [pair] } else { [] }
}

// Each line names two islands of one pile, and each island after a pile's first ends just one line.
pub spec fn are_lines_of(lines: [(Place, Place)], all_shapes: [Shape]) -> Bool {
  opaque

  (every line in lines { names_two_of_a_pile(line, all_shapes) })
    and every at, shape in all_shapes {
      lines_for(lines, shape.island()) == if is_later_in_pile(all_shapes, at) { 1 } else { 0 }
    }
}

pub spec fn is_later_in_pile(all_shapes: [Shape], at: Int) -> Bool {
  require 0 <= at < all_shapes.size

  any earlier in 0..at { coincide(all_shapes[earlier], all_shapes[at]) }
}

pub spec fn names_two_of_a_pile(line: (Place, Place), all_shapes: [Shape]) -> Bool {
  opaque

  any at, shape in all_shapes {
    any earlier in 0..at {
      (line.0.island, line.1.island) == (all_shapes[earlier].island(), shape.island())
        and coincide(all_shapes[earlier], shape)
    }
  }
}

pub spec fn lines_for(lines: [(Place, Place)], island: Int) -> Int {
  lines.count(line => line.1.island == island)
}

pub fn gather(take all_shapes: List<Shape>) -> Piles {
  claim result.firsts == firsts(all_shapes, all_shapes.size)
  claim result.copies == copies(all_shapes, all_shapes.size)
  claim result.stacked == stacked(all_shapes, all_shapes.size)

  pile_firsts = find_pile_firsts(all_shapes)
  stack_firsts = find_stack_firsts(all_shapes, pile_firsts)
  starts = all_shapes.map(shape => shape.pieces[0].place)
  var piles = Piles { firsts: [], copies: [], stacked: [] }
  for at, shape in take all_shapes {
    if stack_firsts[at] != at {
      piles.stacked.push((starts[stack_firsts[at]], starts[at]))
    } else if pile_firsts[at] != at {
      piles.copies.push((starts[pile_firsts[at]], starts[at]))
    } else {
      piles.firsts.push(shape)
    }
  }

  piles
}

// For each shape, the index of the first in its stack. That's its own, unless it's excused.
fn find_stack_firsts(all_shapes: [Shape], pile_firsts: [Int]) -> List<Int> {
  proved require pile_firsts.size == all_shapes.size
  proved require every at, pile_first in pile_firsts { pile_first == first_in_pile(all_shapes, at) }
  claim result.size == all_shapes.size
  claim every at, stack_first in result { stack_first == first_in_stack(all_shapes, at) }

  var first_marked = Map<Int, Int>(), stack_firsts = List<Int>()
  for at, shape in all_shapes {
    invariant stack_firsts.size == at, has_first_marked_of_each(first_marked, all_shapes, at)

    proof first_marked_begins_stack(first_marked, all_shapes, at)
    stack_first = if shape.is_marked_stacked {
      first_marked.get_or_insert(pile_firsts[at], at)
    } else {
      at
    }

    stack_firsts.push(stack_first)
  }

  stack_firsts
}

// For each shape, the index of the first in its pile.
fn find_pile_firsts(all_shapes: [Shape]) -> List<Int> {
  claim result.size == all_shapes.size
  claim every at, pile_first in result { pile_first == first_in_pile(all_shapes, at) }

  var first_with = Map<List<Corners>, Int>(), pile_firsts = List<Int>()
  for at in 0..all_shapes.size {
    invariant pile_firsts.size == at

    pile_firsts.push(look_up(edit first_with, all_shapes, at))
  }

  pile_firsts
}

fn look_up(edit first_with: Map<List<Corners>, Int>, all_shapes: [Shape], at: Int) -> Int {
  proved require 0 <= at < all_shapes.size, has_first_of_each(first_with, all_shapes, at)
  claim has_first_of_each(first_with, all_shapes, at + 1)
  claim result == first_in_pile(all_shapes, at)

  prove every earlier in 0..at {
    (sorted_corners(all_shapes[earlier]) == sorted_corners(all_shapes[at]))
      == coincide(all_shapes[earlier], all_shapes[at])
  } by {
    footprints_decide(all_shapes[earlier], all_shapes[at])
  }

  first_with.get_or_insert(footprint(all_shapes[at]), at)
}

type Corners = ((Int, Int), (Int, Int), (Int, Int))

// The same for two shapes if they have the same triangles, in whatever order they were written.
fn footprint(shape: Shape) -> List<Corners> {
  claim result == sorted_corners(shape)

  shape.pieces.map(piece => least_first(piece.triangle)).sorted()
}

fn least_first(triangle: Triangle) -> Corners {
  a = (Int(triangle.a.u), Int(triangle.a.v))
  b = (Int(triangle.b.u), Int(triangle.b.v))
  c = (Int(triangle.c.u), Int(triangle.c.v))
  if a < b and a < c { (a, b, c) } else if b < c { (b, c, a) } else { (c, a, b) }
}
