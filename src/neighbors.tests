import random
import ./generators
import ./grid { Grid }
import ./mesh { Mesh }

fn all_of(take walk: NeighborWalk) -> List<(Int, Int)> {
  var pairs = List<(Int, Int)>()
  while walk.next() is some(pair) { pairs.push(pair) }
  pairs
}

fn overlapping_pairs(all_shapes: [Shape], rect_of: fn(Triangle) -> Rect) -> List<(Int, Int)> {
  bounds = all_shapes.map(shape => {
    var whole = rect_of(shape.pieces[0].triangle)
    for piece in shape.pieces { whole = whole.union(rect_of(piece.triangle)) }
    whole
  })

  var pairs = List<(Int, Int)>()
  for low in 0..bounds.size {
    for high in low..bounds.size {
      if bounds[low].overlaps(bounds[high]) { pairs.push((low, high)) }
    }
  }

  pairs
}

test "each pair of neighbors is offered once, before and after a refit" (seed: u64) {
  var rng = random.new(seed)
  faces = generators.piled_faces(edit rng)
  islands = Mesh(faces).islands()
  all_shapes = shapes.of_islands(faces, islands, shapes.place_faces(faces, islands))
  var forest = Forest(all_shapes)
  expect all_of(forest.neighbors()).sorted()
    == overlapping_pairs(all_shapes, triangle => triangle.bounds())

  pixels = Grid { sheet_side: 32, resolution: 1 + rng.below(32) }
  forest.refit(all_shapes, triangle => pixels.block_around(triangle))
  expect all_of(forest.neighbors()).sorted()
    == overlapping_pairs(all_shapes, triangle => pixels.block_around(triangle))
}
