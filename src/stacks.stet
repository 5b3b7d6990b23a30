// Excuses the islands that are stacked on purpose. A stack's copies cover just what its first
// island does, so that one stands for them all in the checks of overlap and pixels.
import ./geometry { Triangle }
import ./shapes { Place, Shape }

pub data Stacks {
  distinct: List<Shape>,         // every shape that isn't an excused copy
  copies: List<(Place, Place)>,  // the first island of a stack, and one of its copies
}

pub fn gather(take all_shapes: List<Shape>) -> Stacks {
  originals = find_originals(all_shapes)
  starts = all_shapes.map(shape => shape.pieces[0].place)
  var stacks = Stacks { distinct: [], copies: [] }
  for at, shape in take all_shapes {
    if originals[at] == at {
      stacks.distinct.push(shape)
    } else {
      stacks.copies.push((starts[originals[at]], starts[at]))
    }
  }

  stacks
}

// For each shape, the index of the first in its stack. That's its own, unless it's excused.
fn find_originals(all_shapes: [Shape]) -> List<Int> {
  claim result.size == all_shapes.size
  claim every at, original in result { original == at or may_stack(all_shapes, original, at) }

  var first_with = Map<List<Corners>, Int>(), originals = List<Int>()
  for at, shape in all_shapes {
    invariant every key, first in first_with {
      0 <= first < at
        and all_shapes[first].is_marked_stacked
        and key == footprint(all_shapes[first])
    }

    if shape.is_marked_stacked {
      originals.push(first_with.get_or_insert(footprint(shape), at))
    } else {
      originals.push(at)
    }
  }

  originals
}

spec fn may_stack(all_shapes: [Shape], original: Int, twin: Int) -> Bool {
  0 <= original < twin < all_shapes.size
    and all_shapes[original].is_marked_stacked
    and all_shapes[twin].is_marked_stacked
    and footprint(all_shapes[original]) == footprint(all_shapes[twin])
}

// It holds both ways round, since the two footprints are equal.
pub proof fn equal_footprints_coincide(first: Shape, second: Shape) {
  require footprint(first) == footprint(second)
  claim first.pieces.size == second.pieces.size
  claim every piece in first.pieces {
    any other in second.pieces { has_same_corners(piece.triangle, other.triangle) }
  }
}

pub spec fn has_same_corners(first: Triangle, second: Triangle) -> Bool {
  (first.a, first.b, first.c) == (second.a, second.b, second.c)
    or (first.a, first.b, first.c) == (second.b, second.c, second.a)
    or (first.a, first.b, first.c) == (second.c, second.a, second.b)
}

type Corners = ((Int, Int), (Int, Int), (Int, Int))

// The same for two shapes if they have the same triangles, in whatever order they were written.
fn footprint(shape: Shape) -> List<Corners> {
  shape.pieces.map(piece => least_first(piece.triangle)).sorted()
}

fn least_first(triangle: Triangle) -> Corners {
  a = (Int(triangle.a.u), Int(triangle.a.v))
  b = (Int(triangle.b.u), Int(triangle.b.v))
  c = (Int(triangle.c.u), Int(triangle.c.v))
  if a < b and a < c { (a, b, c) } else if b < c { (b, c, a) } else { (c, a, b) }
}
