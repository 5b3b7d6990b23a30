// What it means to cover an outline exactly, and why cutting it does. A cut is a side of the pieces
// on both hands, once in each direction, so it adds nothing to how often they wind around a point.
part of outlines

// How a side passes to the right of the spot: 1 if it goes up, -1 if it goes down, and otherwise 0.
pub spec fn crossing(from: Point, to: Point, spot: Spot) -> Int {
  opaque

  Int(rises_past(from, to, spot)) - Int(rises_past(to, from, spot))
}

pub spec fn rises_past(from: Point, to: Point, spot: Spot) -> Bool {
  from.v * spot.w <= spot.v < to.v * spot.w and geometry.side_of(from, to, spot) > 0
}

pub spec fn crossings(path: [Corner], spot: Spot) -> Int {
  if path.size < 2 { return 0 }
  last = path.size - 1
  crossings(path[..last], spot) + crossing(path[last - 1].position, path[last].position, spot)
}

// How many times an outline goes counterclockwise around the spot. For a simple one, that's 1 or -1
// if the spot is inside it, and 0 if it's outside.
pub spec fn winding(outline: [Corner], spot: Spot) -> Int {
  opaque

  if outline.size == 0 { return 0 }
  crossings(outline, spot) + crossing(outline[outline.size - 1].position, outline[0].position, spot)
}

pub spec fn winding_of(corners: [Corner; 3], spot: Spot) -> Int {
  (a, b, c) = (corners[0].position, corners[1].position, corners[2].position)
  crossing(a, b, spot) + crossing(b, c, spot) + crossing(c, a, spot)
}

pub spec fn total_winding(triangles: [[Corner; 3]], spot: Spot) -> Int {
  triangles.sum(corners => winding_of(corners, spot))
}

// A spot is inside no more triangles than the times that the outline goes around it, and it's in or
// on no fewer.
pub spec fn cover_exactly(triangles: [[Corner; 3]], outline: [Corner]) -> Bool {
  every spot: Spot {
    if spot.w > 0 {
      triangles.count(corners => clearance(corners, spot) > 0)
        <= winding(outline, spot).abs()
        <= triangles.count(corners => clearance(corners, spot) >= 0)
    }
  }
}

// Positive if the spot is inside the triangle, 0 if it's on an edge, and negative if it's outside.
pub spec fn clearance(corners: [Corner; 3], spot: Spot) -> Int {
  opaque

  (a, b, c) = (corners[0].position, corners[1].position, corners[2].position)
  if turn(a, b, c) > 0 { least_side(a, b, c, spot) } else { least_side(a, c, b, spot) }
}

pub spec fn least_side(a: Point, b: Point, c: Point, spot: Spot) -> Int {
  min(geometry.side_of(a, b, spot), min(geometry.side_of(b, c, spot), geometry.side_of(c, a, spot)))
}

pub spec fn are_corners_of(corners: [Corner], outline: [Corner]) -> Bool {
  every corner in corners { outline.has(corner) }
}

proof fn paths_join(first: [Corner], second: [Corner], spot: Spot) {
  require first.size > 0, second.size > 0
  claim crossings(first + second, spot)
    == crossings(first, spot)
      + crossing(first[first.size - 1].position, second[0].position, spot)
      + crossings(second, spot)

  if second.size > 1 { paths_join(first, second[..second.size - 1], spot) }
}

proof fn paths_split(path: [Corner], at: Int, spot: Spot) {
  require 0 <= at < path.size
  claim crossings(path, spot) == crossings(path[..at + 1], spot) + crossings(path[at..], spot)

  if at < path.size - 1 { paths_split(path[..path.size - 1], at, spot) }
}

proof fn a_cut_cancels(piece: [Corner], from: Int, to: Int) {
  require 0 <= from < to < piece.size
  claim every spot: Spot {
    winding(piece, spot)
      == winding(piece[..from + 1] + piece[to..], spot) + winding(piece[from..to + 1], spot)
  } by {
    paths_split(piece, to, spot)
    paths_split(piece[..to + 1], from, spot)
    paths_join(piece[..from + 1], piece[to..], spot)

    // The two pieces run along the cut in opposite directions.
    prove crossing(piece[from].position, piece[to].position, spot)
      == -crossing(piece[to].position, piece[from].position, spot)
  }
}

proof fn three_corners_wind_alike(piece: [Corner]) {
  require piece.size == 3
  claim every spot: Spot {
    winding(piece, spot) == winding_of([piece[0], piece[1], piece[2]], spot)
  } by {
    prove crossings(piece[..2], spot) == crossing(piece[0].position, piece[1].position, spot)
  }
}

proof fn a_triangle_winds_around_its_inside(a: Point, b: Point, c: Point, spot: Spot) {
  spec times = crossing(a, b, spot) + crossing(b, c, spot) + crossing(c, a, spot)

  require turn(a, b, c) > 0, spot.w > 0

  claim Int(least_side(a, b, c, spot) > 0) <= times <= Int(least_side(a, b, c, spot) >= 0)

  // The spot is a weighted mean of the corners.
  spec at_a = geometry.side_of(b, c, spot)
  spec at_b = geometry.side_of(c, a, spot)
  spec at_c = geometry.side_of(a, b, spot)
  prove at_a + at_b + at_c == turn(a, b, c) * spot.w
  prove at_a * (a.v * spot.w - spot.v)
      + at_b * (b.v * spot.w - spot.v)
      + at_c * (c.v * spot.w - spot.v)
    == 0
  prove geometry.side_of(c, b, spot) == -at_a
  prove geometry.side_of(a, c, spot) == -at_b
  prove geometry.side_of(b, a, spot) == -at_c
}

proof fn one_way_covers_exactly(triangles: [[Corner; 3]], outline: [Corner]) {
  require triangles.size > 0
  require every corners in triangles {
    turn_of(corners) != 0 and turn_of(corners).sign() == turn_of(triangles[0]).sign()
  }

  require every spot: Spot { total_winding(triangles, spot) == winding(outline, spot) }
  claim cover_exactly(triangles, outline)

  prove every spot: Spot {
    if spot.w > 0 {
      triangles.count(corners => clearance(corners, spot) > 0)
        <= winding(outline, spot).abs()
        <= triangles.count(corners => clearance(corners, spot) >= 0)
    }
  } by {
    windings_count_triangles(triangles, turn_of(triangles[0]).sign(), spot)
  }
}

proof fn windings_count_triangles(triangles: [[Corner; 3]], direction: Int, spot: Spot) {
  require direction == 1 or direction == -1, spot.w > 0
  require every corners in triangles { turn_of(corners).sign() == direction }
  claim triangles.count(corners => clearance(corners, spot) > 0)
    <= direction * total_winding(triangles, spot)
    <= triangles.count(corners => clearance(corners, spot) >= 0)

  if triangles.last() is some(corners) {
    windings_count_triangles(triangles[..triangles.size - 1], direction, spot)
    one_triangle_counts(corners, spot)
  }
}

proof fn one_triangle_counts(corners: [Corner; 3], spot: Spot) {
  require turn_of(corners) != 0, spot.w > 0
  claim Int(clearance(corners, spot) > 0)
    <= turn_of(corners).sign() * winding_of(corners, spot)
    <= Int(clearance(corners, spot) >= 0)

  spec a = corners[0].position
  spec b = corners[1].position
  spec c = corners[2].position
  if turn(a, b, c) > 0 {
    a_triangle_winds_around_its_inside(a, b, c, spot)  // It runs counterclockwise already.
  } else {
    a_triangle_winds_around_its_inside(a, c, b, spot)  // Running it backward negates its winding.
  }
}
