// Finds the islands that lie on each other, or on themselves.
import ./rect_tree { RectTree }
import ./shapes { Place, Shape }

// Returns one pair of overlapping triangles for each pair of islands that has any, and for each
// island that overlaps itself. They're in the order of the islands.
pub fn find(all_shapes: [Shape]) -> List<(Place, Place)> {
  if all_shapes.is_empty() { return [] }

  trees = all_shapes.map(shape => RectTree(shape.pieces.map(piece => piece.triangle.bounds())))
  var found = List<(Place, Place)>()
  for at, shape in all_shapes {
    (i, j) = trees[at].find_within((i, j) => do_overlap(shape, i, shape, j)) else continue
    found.push((shape.pieces[min(i, j)].place, shape.pieces[max(i, j)].place))
  }

  RectTree(trees.map(tree => tree.bounds())).each_within((a, b) => {
    (low, high) = (min(a, b), max(a, b))
    (first, second) = (all_shapes[low], all_shapes[high])
    pair = trees[low].find_between(trees[high], (i, j) => do_overlap(first, i, second, j))
    if pair is some((i, j)) { found.push((first.pieces[i].place, second.pieces[j].place)) }
  })

  found.sort_by(((first, second)) => (first.island, second.island))
  found
}

fn do_overlap(first: Shape, i: Int, second: Shape, j: Int) -> Bool {
  first.pieces[i].triangle.overlaps(second.pieces[j].triangle)
}
