// What it means for triangles to overlap, and the proofs that `Triangle.overlaps` decides it.
part of geometry

// The point (u / w, v / w). It can lie anywhere between the whole-number positions.
pub spec data Spot { u: Int, v: Int, w: Int }

// Positive if the spot is to the left of the line from `from` to `to`.
pub spec fn side_of(from: Point, to: Point, spot: Spot) -> Int {
  (to.u - from.u) * (spot.v - from.v * spot.w) - (to.v - from.v) * (spot.u - from.u * spot.w)
}

// Strictly inside, and so not on an edge.
pub spec fn is_inside(triangle: Triangle, spot: Spot) -> Bool {
  spot.w > 0
    and side_of(triangle.a, triangle.b, spot) > 0
    and side_of(triangle.b, triangle.c, spot) > 0
    and side_of(triangle.c, triangle.a, spot) > 0
}

pub proof fn no_overlap_is_missed(first: Triangle, second: Triangle, spot: Spot) {
  require is_inside(first, spot), is_inside(second, spot)
  claim first.overlaps(second)

  a_corner_is_left_too(second, first.a, first.b, spot)
  a_corner_is_left_too(second, first.b, first.c, spot)
  a_corner_is_left_too(second, first.c, first.a, spot)
  a_corner_is_left_too(first, second.a, second.b, spot)
  a_corner_is_left_too(first, second.b, second.c, spot)
  a_corner_is_left_too(first, second.c, second.a, spot)
}

proof fn a_corner_is_left_too(triangle: Triangle, from: Point, to: Point, spot: Spot) {
  require is_inside(triangle, spot), side_of(from, to, spot) > 0
  claim triangle.reaches_left_of(from, to)

  // The spot is a weighted mean of the corners.
  prove side_of(from, to, spot) * turn(triangle.a, triangle.b, triangle.c)
    == side_of(triangle.b, triangle.c, spot) * turn(from, to, triangle.a)
      + side_of(triangle.c, triangle.a, spot) * turn(from, to, triangle.b)
      + side_of(triangle.a, triangle.b, spot) * turn(from, to, triangle.c)
}

pub proof fn bounds_hold_the_inside(triangle: Triangle, spot: Spot) {
  require is_inside(triangle, spot)
  claim triangle.bounds().left * spot.w <= spot.u <= triangle.bounds().right * spot.w
  claim triangle.bounds().bottom * spot.w <= spot.v <= triangle.bounds().top * spot.w

  spec bounds = triangle.bounds()
  stays_left(triangle, Line { direction: Vector { u: 0, v: -1 }, level: bounds.left }, spot)
  stays_left(triangle, Line { direction: Vector { u: 0, v: 1 }, level: -bounds.right }, spot)
  stays_left(triangle, Line { direction: Vector { u: 1, v: 0 }, level: bounds.bottom }, spot)
  stays_left(triangle, Line { direction: Vector { u: -1, v: 0 }, level: -bounds.top }, spot)
}

proof fn stays_left(triangle: Triangle, line: Line, spot: Spot) {
  require is_inside(triangle, spot), lies_left_of(line, triangle)
  claim spot_offset(line, spot) >= 0

  prove spot_offset(line, spot) * turn(triangle.a, triangle.b, triangle.c)
    == side_of(triangle.b, triangle.c, spot) * offset(line, triangle.a)
      + side_of(triangle.c, triangle.a, spot) * offset(line, triangle.b)
      + side_of(triangle.a, triangle.b, spot) * offset(line, triangle.c)
}

// The points where cross(direction, point) == level. Scaling both up reaches every rational line.
pub spec data Line { direction: Vector, level: Int }

pub spec fn is_line(line: Line) -> Bool { line.direction.u != 0 or line.direction.v != 0 }

// Positive if the point is to the left of the line.
pub spec fn offset(line: Line, point: Point) -> Int {
  line.direction.u * point.v - line.direction.v * point.u - line.level
}

pub spec fn spot_offset(line: Line, spot: Spot) -> Int {
  line.direction.u * spot.v - line.direction.v * spot.u - line.level * spot.w
}

// The triangle may touch the line.
pub spec fn lies_left_of(line: Line, triangle: Triangle) -> Bool {
  offset(line, triangle.a) >= 0 and offset(line, triangle.b) >= 0 and offset(line, triangle.c) >= 0
}

pub spec fn lies_right_of(line: Line, triangle: Triangle) -> Bool {
  offset(line, triangle.a) <= 0 and offset(line, triangle.b) <= 0 and offset(line, triangle.c) <= 0
}

// Triangles that share only an edge or a corner, or nothing, have such a line between them.
pub proof fn touching_is_not_overlapping(first: Triangle, second: Triangle, line: Line) {
  require is_line(line), lies_left_of(line, first), lies_right_of(line, second)
  claim not first.overlaps(second)

  spec near = starting_nearest(line, first)
  spec far = starting_nearest(line, second)
  parted_at_corners(near, far, line)
  prove first.reaches_past_every_edge(second) == near.reaches_past_every_edge(far)
  prove second.reaches_past_every_edge(first) == far.reaches_past_every_edge(near)
}

// This is why a search can pass over triangles whose bounds don't overlap.
pub proof fn bounds_overlap_too(first: Triangle, second: Triangle) {
  claim if first.overlaps(second) { first.bounds().overlaps(second.bounds()) }

  starts_before_the_end(first, second)
  starts_before_the_end(second, first)
}

proof fn starts_before_the_end(first: Triangle, second: Triangle) {
  spec near = first.bounds()
  spec far = second.bounds()
  claim if first.overlaps(second) { near.left < far.right and near.bottom < far.top }

  if near.left >= far.right {
    touching_is_not_overlapping(first, second, Line {
      direction: Vector { u: 0, v: -1 },
      level: near.left,
    })
  }

  if near.bottom >= far.top {
    touching_is_not_overlapping(first, second, Line {
      direction: Vector { u: 1, v: 0 },
      level: near.bottom,
    })
  }
}

// The same triangle, with the corner that's nearest to the line as its `a`.
pub spec fn starting_nearest(line: Line, triangle: Triangle) -> Triangle {
  opaque

  claim (result.a, result.b, result.c) == (triangle.a, triangle.b, triangle.c)
    or (result.a, result.b, result.c) == (triangle.b, triangle.c, triangle.a)
    or (result.a, result.b, result.c) == (triangle.c, triangle.a, triangle.b)
  claim offset(line, result.a).abs()
    <= min(offset(line, result.b).abs(), offset(line, result.c).abs())

  (a, b, c) = (triangle.a, triangle.b, triangle.c)
  (to_a, to_b, to_c) = (offset(line, a).abs(), offset(line, b).abs(), offset(line, c).abs())
  if to_a <= to_b and to_a <= to_c {
    triangle
  } else if to_b <= to_c {
    Triangle { a: b, b: c, c: a }
  } else {
    Triangle { a: c, b: a, c: b }
  }
}

pub spec fn between(from: Point, to: Point) -> Vector {
  Vector { u: to.u - from.u, v: to.v - from.v }
}

proof fn parted_at_corners(first: Triangle, second: Triangle, line: Line) {
  require is_line(line)
  require 0 <= offset(line, first.a) <= min(offset(line, first.b), offset(line, first.c))
  require 0 >= offset(line, second.a) >= max(offset(line, second.b), offset(line, second.c))
  claim not first.overlaps(second)

  wedges.some_edge_parts(
    line.direction,
    leaving(first),
    arriving(second),
    between(first.a, second.a),
  )

  // The parting edge may belong to either triangle.
  parting_edge_is_found(first, second)
  parting_edge_is_found(second, first)

  // Reversing every vector changes no cross product, so the two triangles can swap roles.
  prove wedges.an_edge_parts(arriving(second), leaving(first), between(first.a, second.a))
    == wedges.an_edge_parts(leaving(second), arriving(first), between(second.a, first.a))
}

pub spec fn leaving(triangle: Triangle) -> Wedge {
  Wedge { first: between(triangle.a, triangle.b), last: between(triangle.a, triangle.c) }
}

spec fn arriving(triangle: Triangle) -> Wedge {
  Wedge { first: between(triangle.b, triangle.a), last: between(triangle.c, triangle.a) }
}

proof fn parting_edge_is_found(near: Triangle, far: Triangle) {
  claim if wedges.an_edge_parts(leaving(near), arriving(far), between(near.a, far.a)) {
    not far.reaches_left_of(near.a, near.b) or not far.reaches_left_of(near.c, near.a)
  }
}
