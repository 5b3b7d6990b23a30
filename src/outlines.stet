// Cuts a face of any number of corners into triangles. An outline is simple if it never touches or
// crosses itself on the texture.
import ./geometry { Point, Spot, Triangle, turn }
import ./layout { Corner }

part proofs/outlines

// A simple outline is covered exactly. Any other has no inside to cover, and is cut as a fan.
pub fn cut(outline: [Corner]) -> List<[Corner; 3]> {
  require outline.size >= 3
  claim result.size == outline.size - 2
  claim every corners in result { are_corners_of(corners, outline) }

  // The triangles all have area and run one way, and together they wind as the outline does.
  claim if is_simple(outline) {
    run_one_way(result)
      and every spot: Spot { total_winding(result, spot) == winding(outline, spot) }
  } else {
    every at, corners in result { corners == [outline[0], outline[at + 1], outline[at + 2]] }
  }

  // The harm: area that's covered twice, or outside the face, would invent a fault, and area that's
  // left out could hide one.
  claim if is_simple(outline) { cover_exactly(result, outline) }

  if not is_simple(outline) { return fan(outline) }
  triangles = cut_along_diagonals(outline)
  if not run_one_way(triangles) {
    panic("a simple outline's triangles all run the way it does")
  }

  proof one_way_covers_exactly(triangles, outline)
  triangles
}

fn fan(outline: [Corner]) -> List<[Corner; 3]> {
  List.filled_by(outline.size - 2, at => [outline[0], outline[at + 1], outline[at + 2]])
}

fn next_after(at: Int, size: Int) -> Int {
  if at + 1 == size { 0 } else { at + 1 }
}

// No corner is on any side but its own two, and no two sides cross.
fn is_simple(outline: [Corner]) -> Bool {
  for start, corner in outline {
    end = next_after(start, outline.size)
    (from, to) = (corner.position, outline[end].position)
    for at, other in outline {
      if at == start or at == end { continue }
      if lies_on(from, to, other.position) { return false }
      (near, far) = (other.position, outline[next_after(at, outline.size)].position)
      if parts(from, to, near, far) and parts(near, far, from, to) { return false }
    }
  }

  true
}

fn lies_on(from: Point, to: Point, point: Point) -> Bool {
  turn(from, to, point) == 0
    and min(from.u, to.u) <= point.u <= max(from.u, to.u)
    and min(from.v, to.v) <= point.v <= max(from.v, to.v)
}

// Whether `a` and `b` are on opposite sides of the line from `from` to `to`, and neither is on it.
fn parts(from: Point, to: Point, a: Point, b: Point) -> Bool {
  turn(from, to, a).sign() * turn(from, to, b).sign() < 0
}

// A diagonal splits a simple outline into two smaller ones, which run the same way.
fn cut_along_diagonals(outline: [Corner]) -> List<[Corner; 3]> {
  claim result.size == outline.size - 2
  claim every corners in result { are_corners_of(corners, outline) }
  claim every spot: Spot { total_winding(result, spot) == winding(outline, spot) }

  var triangles = List<[Corner; 3]>(), waiting: List<List<Corner>> = [copy outline]
  while waiting.pop() is some(piece) {
    invariant triangles.size + waiting.sum(rest => rest.size - 2) == outline.size - 2
    invariant every corners in triangles { are_corners_of(corners, outline) }
    invariant every rest in waiting { are_corners_of(rest, outline) }
    invariant every spot: Spot {
      total_winding(triangles, spot) + waiting.sum(rest => winding(rest, spot))
        == winding(outline, spot)
    }

    if piece.size == 3 {
      proof three_corners_wind_alike(piece)
      triangles.push([piece[0], piece[1], piece[2]])
    } else {
      (from, to) = diagonal(piece)
      proof a_cut_cancels(piece, from, to)
      waiting.push(piece[..from + 1] + piece[to..])
      waiting.push(copy piece[from..to + 1])
    }
  }

  triangles
}

// Two corners, in order, that a straight line joins through the inside of a simple outline. They're
// chosen by their positions alone, so that copies are cut alike however they're written.
fn diagonal(outline: [Corner]) -> (Int, Int) {
  claim 0 <= result.0 < result.1 < outline.size

  tip = outline.find_min_by(corner => (corner.position.u, corner.position.v))
    else panic("an outline has corners")
  (before, after) = ((tip - 1).floor_mod(outline.size), next_after(tip, outline.size))
  (from, to) = (outline[before].position, outline[after].position)
  ear = Triangle.through(from, outline[tip].position, to)
    else panic("a simple outline bends at its leftmost corner")

  // The ear can be cut off, unless other corners reach into it. Then nothing can lie between the
  // tip and the deepest of those.
  var ends = (before, after), deepest: (Int, Int, Int)? = none
  for at, corner in outline {
    point = corner.position
    if at == before or at == tip or at == after or not holds(ear, point) { continue }
    depth = (turn(from, to, point).abs(), Int(point.u), Int(point.v))
    if deepest is some(best) and best > depth { continue }
    (ends, deepest) = ((tip, at), depth)
  }

  (min(ends.0, ends.1), max(ends.0, ends.1))
}

// The point may be on an edge.
fn holds(triangle: Triangle, point: Point) -> Bool {
  triangle.edges().all(edge => turn(edge.from, edge.to, point) >= 0)
}

fn run_one_way(triangles: [[Corner; 3]]) -> Bool {
  triangles.all(corners => turn_of(corners) > 0) or triangles.all(corners => turn_of(corners) < 0)
}

fn turn_of(corners: [Corner; 3]) -> Int {
  turn(corners[0].position, corners[1].position, corners[2].position)
}
