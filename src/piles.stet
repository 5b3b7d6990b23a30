// Gathers the islands that coincide into piles. A pile's copies cover just what its first island
// does, so that one stands for them all in the checks of overlap and pixels. The marked islands of
// a pile are its stack, and are excused from each other.
import ./geometry { Triangle }
import ./shapes { Piece, Place, Shape }

part proofs/piles

pub data Piles {
  distinct: List<Shape>,          // the first shape of each pile, which may be its only one
  copies: List<(Place, Place)>,   // the first island of a pile, and a later one that isn't excused
  stacked: List<(Place, Place)>,  // the first island of a stack, and a later one
}

pub spec fn may_stack(first: Shape, second: Shape) -> Bool {
  first.is_marked_stacked and second.is_marked_stacked and coincide(first, second)
}

// Each triangle comes as often in one as in the other.
pub spec fn coincide(first: Shape, second: Shape) -> Bool {
  opaque

  every triangle: Triangle { times_in(first, triangle) == times_in(second, triangle) }
}

pub spec fn times_in(shape: Shape, triangle: Triangle) -> Int {
  shape.pieces.count(piece => has_same_corners(piece.triangle, triangle))
}

pub spec fn has_same_corners(first: Triangle, second: Triangle) -> Bool {
  (first.a, first.b, first.c) == (second.a, second.b, second.c)
    or (first.a, first.b, first.c) == (second.b, second.c, second.a)
    or (first.a, first.b, first.c) == (second.c, second.a, second.b)
}

// The first shape in the pile of the one at `at`, which may be that shape itself.
pub spec fn original_of(all_shapes: [Shape], at: Int) -> Int {
  opaque

  require 0 <= at < all_shapes.size
  claim result == at or (0 <= result < at and coincide(all_shapes[result], all_shapes[at]))
  claim every earlier in 0..result { not coincide(all_shapes[earlier], all_shapes[at]) }

  all_shapes[..at].find_where(earlier => coincide(earlier, all_shapes[at])) else at
}

// The first islands in the piles of two shapes, with the lower number first.
pub spec fn first_islands(all_shapes: [Shape], a: Int, b: Int) -> (Int, Int) {
  require 0 <= a < all_shapes.size, 0 <= b < all_shapes.size

  (first, second) = (all_shapes[original_of(all_shapes, a)], all_shapes[original_of(all_shapes, b)])
  shapes.island_pair(first.pieces[0].place, second.pieces[0].place)
}

// The first earlier shape that the one at `at` may stack on, or else that shape itself.
pub spec fn base_of(all_shapes: [Shape], at: Int) -> Int {
  opaque

  require 0 <= at < all_shapes.size
  claim result == at or (0 <= result < at and may_stack(all_shapes[result], all_shapes[at]))
  claim every earlier in 0..result { not may_stack(all_shapes[earlier], all_shapes[at]) }

  all_shapes[..at].find_where(earlier => may_stack(earlier, all_shapes[at])) else at
}

// Of the shapes before `end`, those that are their own originals.
pub spec fn firsts(all_shapes: [Shape], end: Int) -> [Shape] {
  require end <= all_shapes.size
  claim every shape in result {
    any at in 0..end { shape == all_shapes[at] }
  }

  claim if all_shapes.all_distinct(shape => shape.island()) {
    result.all_distinct(shape => shape.island())
  }

  if end <= 0 { return [] }
  at = end - 1
  firsts(all_shapes, at) + if original_of(all_shapes, at) == at { [all_shapes[at]] } else { [] }
}

// Where each shape that may stack on an earlier one begins, after where its base does.
pub spec fn excused(all_shapes: [Shape], end: Int) -> [(Place, Place)] {
  require end <= all_shapes.size

  if end <= 0 { return [] }
  (at, base) = (end - 1, base_of(all_shapes, end - 1))
  pair = (all_shapes[base].pieces[0].place, all_shapes[at].pieces[0].place)
  excused(all_shapes, at) + if base == at { [] } else { [pair] }
}

// Where each of the other copies begins, after where its original does.
pub spec fn unexcused(all_shapes: [Shape], end: Int) -> [(Place, Place)] {
  require end <= all_shapes.size

  if end <= 0 { return [] }
  (at, original) = (end - 1, original_of(all_shapes, end - 1))
  pair = (all_shapes[original].pieces[0].place, all_shapes[at].pieces[0].place)
  is_fault = original != at and base_of(all_shapes, at) == at
  unexcused(all_shapes, at) + if is_fault { [pair] } else { [] }
}

// Each line names two islands of one pile, and each island after a pile's first ends just one line.
pub spec fn are_lines_of(lines: [(Place, Place)], all_shapes: [Shape]) -> Bool {
  opaque

  (every line in lines { names_a_copy(line, all_shapes) }) and every at, shape in all_shapes {
    lines_for(lines, shape.island()) == if is_copy(all_shapes, at) { 1 } else { 0 }
  }
}

pub spec fn is_copy(all_shapes: [Shape], at: Int) -> Bool {
  require 0 <= at < all_shapes.size

  any earlier in 0..at { coincide(all_shapes[earlier], all_shapes[at]) }
}

pub spec fn names_a_copy(line: (Place, Place), all_shapes: [Shape]) -> Bool {
  opaque

  any at, shape in all_shapes {
    any earlier in 0..at {
      (line.0.island, line.1.island) == (all_shapes[earlier].island(), shape.island())
        and coincide(all_shapes[earlier], shape)
    }
  }
}

pub spec fn lines_for(lines: [(Place, Place)], island: Int) -> Int {
  lines.count(line => line.1.island == island)
}

pub fn gather(take all_shapes: List<Shape>) -> Piles {
  claim result.distinct == firsts(all_shapes, all_shapes.size)
  claim result.copies == unexcused(all_shapes, all_shapes.size)
  claim result.stacked == excused(all_shapes, all_shapes.size)

  originals = find_originals(all_shapes)
  bases = find_bases(all_shapes, originals)
  starts = all_shapes.map(shape => shape.pieces[0].place)
  var piles = Piles { distinct: [], copies: [], stacked: [] }
  for at, shape in take all_shapes {
    if bases[at] != at {
      piles.stacked.push((starts[bases[at]], starts[at]))
    } else if originals[at] != at {
      piles.copies.push((starts[originals[at]], starts[at]))
    } else {
      piles.distinct.push(shape)
    }
  }

  piles
}

// For each shape, the index of the first in its stack. That's its own, unless it's excused.
fn find_bases(all_shapes: [Shape], originals: [Int]) -> List<Int> {
  proved require originals.size == all_shapes.size
  proved require every at, original in originals { original == original_of(all_shapes, at) }
  claim result.size == all_shapes.size
  claim every at, base in result { base == base_of(all_shapes, at) }

  var first_marked = Map<Int, Int>(), bases = List<Int>()
  for at, shape in all_shapes {
    invariant bases.size == at, has_first_marked_of_each(first_marked, all_shapes, at)

    proof first_marked_is_base(first_marked, all_shapes, at)
    base = if shape.is_marked_stacked { first_marked.get_or_insert(originals[at], at) } else { at }
    bases.push(base)
  }

  bases
}

// For each shape, the index of the first in its pile.
fn find_originals(all_shapes: [Shape]) -> List<Int> {
  claim result.size == all_shapes.size
  claim every at, original in result { original == original_of(all_shapes, at) }

  var first_with = Map<List<Corners>, Int>(), originals = List<Int>()
  for at in 0..all_shapes.size {
    invariant originals.size == at

    originals.push(look_up(edit first_with, all_shapes, at))
  }

  originals
}

fn look_up(edit first_with: Map<List<Corners>, Int>, all_shapes: [Shape], at: Int) -> Int {
  proved require 0 <= at < all_shapes.size, has_first_of_each(first_with, all_shapes, at)
  claim has_first_of_each(first_with, all_shapes, at + 1)
  claim result == original_of(all_shapes, at)

  prove every earlier in 0..at {
    (sorted_corners(all_shapes[earlier]) == sorted_corners(all_shapes[at]))
      == coincide(all_shapes[earlier], all_shapes[at])
  } by {
    footprints_decide(all_shapes[earlier], all_shapes[at])
  }

  first_with.get_or_insert(footprint(all_shapes[at]), at)
}

type Corners = ((Int, Int), (Int, Int), (Int, Int))

// The same for two shapes if they have the same triangles, in whatever order they were written.
fn footprint(shape: Shape) -> List<Corners> {
  claim result == sorted_corners(shape)

  shape.pieces.map(piece => least_first(piece.triangle)).sorted()
}

fn least_first(triangle: Triangle) -> Corners {
  a = (Int(triangle.a.u), Int(triangle.a.v))
  b = (Int(triangle.b.u), Int(triangle.b.v))
  c = (Int(triangle.c.u), Int(triangle.c.v))
  if a < b and a < c { (a, b, c) } else if b < c { (b, c, a) } else { (c, a, b) }
}
