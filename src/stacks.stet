// Excuses the islands that are stacked on purpose. A stack's copies cover just what its first
// island does, so that one stands for them all in the checks of overlap and pixels.
import ./geometry { Triangle }
import ./shapes { Place, Shape }

pub data Stacks {
  distinct: List<Shape>,         // every shape that isn't an excused copy
  copies: List<(Place, Place)>,  // the first island of a stack, and one of its copies
}

pub fn gather(take all_shapes: List<Shape>) -> Stacks {
  originals = find_originals(all_shapes)
  starts = all_shapes.map(shape => shape.pieces[0].place)
  var stacks = Stacks { distinct: [], copies: [] }
  for at, shape in take all_shapes {
    if originals[at] == at {
      stacks.distinct.push(shape)
    } else {
      stacks.copies.push((starts[originals[at]], starts[at]))
    }
  }

  stacks
}

// For each shape, the index of the first in its stack. That's its own, unless it's excused.
fn find_originals(all_shapes: [Shape]) -> List<Int> {
  var first_with = Map<List<Corners>, Int>(), originals = List<Int>()
  for at, shape in all_shapes {
    if shape.is_marked_stacked {
      originals.push(first_with.get_or_insert(footprint(shape), at))
    } else {
      originals.push(at)
    }
  }

  originals
}

type Corners = ((Int, Int), (Int, Int), (Int, Int))

// The same for two shapes if they have the same triangles, in whatever order they were written.
fn footprint(shape: Shape) -> List<Corners> {
  shape.pieces.map(piece => least_first(piece.triangle)).sorted()
}

fn least_first(triangle: Triangle) -> Corners {
  a = (Int(triangle.a.u), Int(triangle.a.v))
  b = (Int(triangle.b.u), Int(triangle.b.v))
  c = (Int(triangle.c.u), Int(triangle.c.v))
  if a < b and a < c { (a, b, c) } else if b < c { (b, c, a) } else { (c, a, b) }
}
