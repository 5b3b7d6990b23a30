// Why it's enough to try the edges: if any line parts two convex shapes, so does one of their
// edges. Only the corner of each shape that's nearest to the line matters, and that corner is a
// wedge.

pub spec data Vector { u: Int, v: Int }

// Positive if `b` points to the left of `a`.
pub spec fn cross(a: Vector, b: Vector) -> Int { a.u * b.v - a.v * b.u }

// The two edges that leave a corner, in counterclockwise order.
pub spec data Wedge { first: Vector, last: Vector }

pub spec fn opens_left_of(line: Vector, wedge: Wedge) -> Bool {
  (line.u != 0 or line.v != 0)
    and cross(wedge.first, wedge.last) > 0
    and cross(line, wedge.first) >= 0
    and cross(line, wedge.last) >= 0
}

// An edge of `near` has all of the other shape on its outer side. `gap` leads from the near corner
// to the far one, and `far` holds the edges of the far corner, reversed.
pub spec fn an_edge_parts(near: Wedge, far: Wedge, gap: Vector) -> Bool {
  (cross(near.first, gap) <= 0
      and cross(near.first, far.first) >= 0
      and cross(near.first, far.last) >= 0)
    or (cross(gap, near.last) <= 0
      and cross(far.first, near.last) >= 0
      and cross(far.last, near.last) >= 0)
}

pub proof fn some_edge_parts(line: Vector, a: Wedge, b: Wedge, gap: Vector) {
  require opens_left_of(line, a), opens_left_of(line, b), cross(line, gap) <= 0
  claim an_edge_parts(a, b, gap) or an_edge_parts(b, a, gap)

  // The edge is one of the two outermost of the four.
  earliest_first(line, a, b)
  earliest_first(line, b, a)
  latest_last(line, a, b)
  latest_last(line, b, a)  // Either wedge may have the outermost edge on each side.
  gap_is_outside(line, a, a.last, gap)
  gap_is_outside(line, a, b.last, gap)
  gap_is_outside(line, b, a.last, gap)
  gap_is_outside(line, b, b.last, gap)
}

proof fn earliest_first(line: Vector, a: Wedge, b: Wedge) {
  require opens_left_of(line, a), opens_left_of(line, b)
  claim if cross(a.first, b.first) >= 0 { cross(a.first, b.last) >= 0 }

  three_vectors(line, a.first, b.first, b.last)
  first_on_line(line, a, b.last)
}

proof fn latest_last(line: Vector, a: Wedge, b: Wedge) {
  require opens_left_of(line, a), opens_left_of(line, b)
  claim if cross(b.last, a.last) >= 0 { cross(b.first, a.last) >= 0 }

  earliest_first(Vector { u: line.u, v: -line.v }, mirrored(a), mirrored(b))
}

proof fn gap_is_outside(line: Vector, a: Wedge, last: Vector, gap: Vector) {
  require opens_left_of(line, a), cross(line, last) >= 0, cross(line, gap) <= 0
  claim if cross(a.first, last) >= 0 { cross(a.first, gap) <= 0 or cross(gap, last) <= 0 }

  three_vectors(line, a.first, gap, last)
  first_on_line(line, a, gap)
}

// A first edge that lies along the line points the same way as it.
proof fn first_on_line(line: Vector, a: Wedge, other: Vector) {
  require opens_left_of(line, a)
  claim if cross(line, a.first) == 0 {
    (cross(a.first, other) > 0) == (cross(line, other) > 0)
      and (cross(a.first, other) < 0) == (cross(line, other) < 0)
  }

  three_vectors(line, a.first, a.last, other)
  three_vectors(line, a.first, a.last, Vector { u: 1, v: 0 })
  three_vectors(line, a.first, a.last, Vector { u: 0, v: 1 })
}

proof fn three_vectors(line: Vector, a: Vector, b: Vector, c: Vector) {
  claim cross(line, b) * cross(a, c) == cross(line, a) * cross(b, c) + cross(line, c) * cross(a, b)
}

spec fn mirrored(wedge: Wedge) -> Wedge {
  Wedge {
    first: Vector { u: -wedge.last.u, v: wedge.last.v },
    last: Vector { u: -wedge.first.u, v: wedge.first.v },
  }
}
