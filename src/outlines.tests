// Judges the cuts by a slow model, which calls none of the program's geometry.
import random
import ./geometry { max_coordinate }
import ./regions

fn through(points: [(Int, Int)]) -> List<Corner> {
  List.filled_by(points.size, at => {
    Corner { vertex: u64(at), position: Point { u: points[at].0, v: points[at].1 } }
  })
}

fn sides_of(outline: [Corner]) -> List<(Corner, Corner)> {
  List.filled_by(outline.size, at => (outline[at], outline[(at + 1) % outline.size]))
}

// Twice the area, which is negative if the outline runs clockwise.
fn area(outline: [Corner]) -> i128 {
  var total: i128 = 0
  for (p, q) in sides_of(outline) {
    total += p.position.u * q.position.v - q.position.u * p.position.v
  }

  total
}

data Step { u: Int, v: Int }

fn step(from: Corner, to: Corner) -> Step {
  Step { u: to.position.u - from.position.u, v: to.position.v - from.position.v }
}

fn Step.cross(self, other: Step) -> Int { @u * other.v - @v * other.u }
fn Step.dot(self, other: Step) -> Int { @u * other.u + @v * other.v }

// Solves for how far along each side the two meet.
fn sides_meet(first: (Corner, Corner), second: (Corner, Corner)) -> Bool {
  (r, s, gap) = (step(first.0, first.1), step(second.0, second.1), step(first.0, second.0))
  whole = r.cross(s)
  if whole != 0 {
    return [gap.cross(s), gap.cross(r)].all(part => 0 <= part * whole.sign() <= whole.abs())
  }

  (near, far) = (gap.dot(r), step(first.0, second.1).dot(r))
  gap.cross(r) == 0 and max(near, far) >= 0 and min(near, far) <= r.dot(r)
}

fn touches_itself(outline: [Corner]) -> Bool {
  sides = sides_of(outline)
  for i, side in sides {
    following = sides[(i + 1) % sides.size]
    (r, s) = (step(side.0, side.1), step(following.0, following.1))
    if r.cross(s) == 0 and r.dot(s) <= 0 { return true }  // It stands still or doubles back.
    for j in i + 2..sides.size {
      if (i, j) != (0, sides.size - 1) and sides_meet(side, sides[j]) { return true }
    }
  }

  false
}

fn by_position(triangles: [[Corner; 3]]) -> List<List<(Int, Int)>> {
  triangles
    .map(corners => corners.map(c => (Int(c.position.u), Int(c.position.v))).sorted())
    .sorted()
}

fn region(corners: [Corner; 3]) -> List<regions.HalfPlane> {
  regions.triangle(corners[0].position, corners[1].position, corners[2].position)
}

// Triangles that run one way cover an outline once if their sides cancel in pairs, all but its own.
fn expect_exact_cover(outline: [Corner], triangles: [[Corner; 3]]) {
  direction = area(outline).sign()
  expect triangles.all(corners => area(corners).sign() == direction)
  sides = triangles.flat_map(corners => sides_of(corners))
  expect Set.of(sides).size == sides.size
  expect Set.of(sides.filter(((p, q)) => not sides.has((q, p)))) == Set.of(sides_of(outline))
}

// Returns whether the outline is simple.
fn expect_right_cut(outline: [Corner]) -> Bool {
  triangles = cut(outline)
  expect triangles.size == outline.size - 2
  if touches_itself(outline) {
    for at, corners in triangles {
      expect corners == [outline[0], outline[at + 1], outline[at + 2]]
    }

    return false
  }

  expect_exact_cover(outline, triangles)
  expected = by_position(triangles)
  for start in 0..outline.size {
    turned = outline[start..] + outline[..start]
    expect by_position(cut(turned)) == expected and by_position(cut(turned.reversed())) == expected
  }

  true
}

fn vertices(points: [(Int, Int)]) -> List<List<u64>> {
  cut(through(points)).map(corners => corners.map(corner => corner.vertex).sorted()).sorted()
}

// A dart is cut from its notch, and a triangle from the corner along its side.
expect vertices([(0, 0), (4, 2), (0, 4), (1, 2)]) == [[0, 1, 3], [1, 2, 3]]
expect vertices([(0, 0), (4, 0), (2, 2), (0, 4)]) == [[0, 1, 2], [0, 2, 3]]

test "an outline that touches or crosses itself is cut as a fan" {
  points: List<(Int, Int)> = each(
    [(0, 0), (4, 0), (0, 4), (4, 4)],                                  // a bow tie
    [(0, 0), (4, 0), (4, 0), (0, 4)],                                  // a corner that's repeated
    [(0, 0), (4, 0), (6, 0), (5, 0), (0, 4)],                          // a spike
    [(0, 0), (4, 0), (4, 4), (2, 0), (0, 4)],                          // a corner on another side
    [(0, 0), (1, 1), (2, 2), (3, 3)],                                  // a line
    [(0, 0), (8, 0), (0, 8), (0, 0), (1, 1), (1, 3), (3, 1), (1, 1)],  // a bridge to a hole
  )
  expect not expect_right_cut(through(points))
}

test "every outline of up to five corners on a 3 by 3 grid is cut as the model says" {
  set_time_limit(120s)
  (size, expected) = each((3, 456), (4, 1136), (5, 2400))  // how many are simple
  var simple_count = 0
  for code in 0..9.pow(size) {
    points = List.filled_by(size, at => (code / 9.pow(at) % 3, code / 9.pow(at) / 3 % 3))
    simple_count += Int(expect_right_cut(through(points)))
  }

  expect simple_count == expected
}

// Grows an outline by a corner at a time. On a small grid, many of its corners end up in a line.
fn grown(width: Int, spacing: Int, edit rng: random.Rng) -> List<Corner> {
  var outline = List<Corner>()
  for vertex in 0..4 + rng.below(120) {
    (u, v) = (rng.below(width + 1) * spacing, rng.below(width + 1) * spacing)
    position = Point { u: u - max_coordinate, v: v - max_coordinate }
    at = rng.below(outline.size + 1)
    outline.insert(at, Corner { vertex: u64(vertex), position })
    if outline.size >= 3 and touches_itself(outline) {
      expect not expect_right_cut(outline)
      _ = outline.remove(at)
    }
  }

  outline
}

test "winding outlines are cut as the model says, from the smallest to the whole range of positions" {
  set_time_limit(120s)
  (width, spacing) = each((4, 1), (8, 250_000_000), (2 * max_coordinate, 1))
  var rng = random.new(u64(width)), long_count = 0
  for _ in 0..100 {
    outline = grown(width, spacing, edit rng)
    if outline.size < 3 { continue }
    expect expect_right_cut(outline)
    triangles = cut(outline).map(region)
    for at, triangle in triangles {
      expect not triangles[..at].any(other => regions.share_area(triangle, other))
    }

    if outline.size >= 12 { long_count += 1 }
  }

  expect long_count >= 20
}
