// What it means for triangles to overlap, and the proofs that `Triangle.overlaps` decides it.
part of geometry

// The point (u / w, v / w). It can lie anywhere between the whole-number positions.
pub spec data Spot { u: Int, v: Int, w: Int }

// Positive if the spot is to the left of the line from `from` to `to`.
pub spec fn side_of(from: Point, to: Point, spot: Spot) -> Int {
  (to.u - from.u) * (spot.v - from.v * spot.w) - (to.v - from.v) * (spot.u - from.u * spot.w)
}

// Strictly inside, and so not on an edge.
pub spec fn is_inside(triangle: Triangle, spot: Spot) -> Bool {
  spot.w > 0
    and side_of(triangle.a, triangle.b, spot) > 0
    and side_of(triangle.b, triangle.c, spot) > 0
    and side_of(triangle.c, triangle.a, spot) > 0
}

pub proof fn no_overlap_is_missed(first: Triangle, second: Triangle, spot: Spot) {
  require is_inside(first, spot), is_inside(second, spot)
  claim first.overlaps(second)

  a_corner_is_left_too(second, first.a, first.b, spot)
  a_corner_is_left_too(second, first.b, first.c, spot)
  a_corner_is_left_too(second, first.c, first.a, spot)
  a_corner_is_left_too(first, second.a, second.b, spot)
  a_corner_is_left_too(first, second.b, second.c, spot)
  a_corner_is_left_too(first, second.c, second.a, spot)
}

proof fn a_corner_is_left_too(triangle: Triangle, from: Point, to: Point, spot: Spot) {
  require is_inside(triangle, spot), side_of(from, to, spot) > 0
  claim triangle.reaches_left_of(from, to)

  // The spot is a weighted mean of the corners.
  prove side_of(from, to, spot) * turn(triangle.a, triangle.b, triangle.c)
    == side_of(triangle.b, triangle.c, spot) * turn(from, to, triangle.a)
      + side_of(triangle.c, triangle.a, spot) * turn(from, to, triangle.b)
      + side_of(triangle.a, triangle.b, spot) * turn(from, to, triangle.c)
}
