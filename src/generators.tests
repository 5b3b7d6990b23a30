// Draws layouts for the tests. Each face's line is also its index, which the slow model relies on.
import random
import ./geometry { Point, max_coordinate }
import ./layout { Corner, Face }

pub const reach = 12  // No coordinate of `scattered_faces` is further than this from zero.

fn corner_near(center: Point, edit rng: random.Rng) -> Corner {
  position = Point { u: center.u + rng.below(7) - 3, v: center.v + rng.below(7) - 3 }
  Corner { vertex: u64(rng.below(50)), position }
}

// Each face starts an island, grows from an earlier face's edge, or lies on an earlier face.
pub fn scattered_faces(edit rng: random.Rng) -> List<Face> {
  var faces = List<Face>()
  for line in 0..rng.below(12) {
    center = Point { u: rng.below(13) - 4, v: rng.below(13) - 4 }
    var corners = [
      corner_near(center, edit rng),
      corner_near(center, edit rng),
      corner_near(center, edit rng),
    ]
    if rng.choice(faces) is some(earlier) {
      match rng.below(4) {
        0 => corners = [earlier.corners[0], earlier.corners[1], corners[2]]
        1 => for at in 0..3 { corners[at].position = earlier.corners[at].position }
        else => {}
      }
    }

    rng.shuffle(edit corners)
    faces.push(Face { corners, is_marked_stacked: rng.below(3) > 0, line })
  }

  faces
}

// A point up to `distance` away along each axis. One that would be out of range stops at the limit.
fn point_near(center: Point, distance: Int, edit rng: random.Rng) -> Point {
  moved(center, rng.below(2 * distance + 1) - distance, rng.below(2 * distance + 1) - distance)
}

fn moved(point: Point, across: Int, up: Int) -> Point {
  Point {
    u: (point.u + across).clamp(-max_coordinate, max_coordinate),
    v: (point.v + up).clamp(-max_coordinate, max_coordinate),
  }
}

// The origin, an end or a corner of the whole range of positions, or anywhere in it.
fn far_point(edit rng: random.Rng) -> Point {
  origin = Point { u: 0, v: 0 }
  if rng.below(2) == 0 { return point_near(origin, max_coordinate, edit rng) }
  moved(origin, (rng.below(3) - 1) * max_coordinate, (rng.below(3) - 1) * max_coordinate)
}

// The triangles of one generated island. Those of its corners that coincide are one vertex.
type Patch = List<[Point; 3]>

// A mesh of squares that are `step` wide, in which a few vertices have been dragged out of place.
fn quilt(origin: Point, columns: Int, rows: Int, step: Int, edit rng: random.Rng) -> Patch {
  points = List.filled_by(columns + 1, column => List.filled_by(rows + 1, row => {
    drag = if rng.below(40) == 0 { 2 * step } else { step / 5 }
    point_near(moved(origin, column * step, row * step), drag, edit rng)
  }))

  var patch = Patch()
  for i in 0..columns {
    for j in 0..rows {
      patch.push([points[i][j], points[i + 1][j], points[i][j + 1]])
      patch.push([points[i + 1][j], points[i + 1][j + 1], points[i][j + 1]])
    }
  }

  patch
}

// Shuffles the faces of all the patches together, and marks most of the patches as stacked.
fn faces_of(patches: [Patch], edit rng: random.Rng) -> List<Face> {
  var faces = List<Face>()
  for vertex, patch in patches {
    for at, points in patch {
      written = points.map(position => Corner { vertex: u64(vertex), position })
      first = rng.below(3)
      corners = [written[first], written[(first + 1) % 3], written[(first + 2) % 3]]
      faces.push(Face { corners, is_marked_stacked: at == 0 and rng.below(4) > 0, line: 0 })
    }
  }

  rng.shuffle(edit faces)
  for line in 0..faces.size { faces[line].line = line }
  faces
}

// Three far-flung clusters, each with one large island among many small ones, some of them copied.
pub fn clustered_faces(step: Int, edit rng: random.Rng) -> List<Face> {
  var patches = List<Patch>()
  for _ in 0..3 {
    center = far_point(edit rng)
    for at in 0..20 {
      (least, spread) = if at == 0 { (5, 8) } else { (1, 2) }
      (columns, rows) = (least + rng.below(spread), least + rng.below(spread))
      patch = quilt(point_near(center, 12 * step, edit rng), columns, rows, step, edit rng)
      if rng.below(8) == 0 { patches.push(patch) }
      patches.push(patch)
    }
  }

  faces_of(patches, edit rng)
}

// Twelve islands of four kinds, which crowd the origin. A few of their faces are marked.
pub fn piled_faces(edit rng: random.Rng) -> List<Face> {
  kinds = List.filled_by(4, _ => {
    quilt(point_near(Point { u: 0, v: 0 }, 12, edit rng), 1 + rng.below(2), 1, 5, edit rng)
  })

  var faces = faces_of(List.filled_by(12, _ => kinds[rng.below(4)]), edit rng)
  for edit face in faces { face.is_marked_stacked = rng.below(5) == 0 }
  faces
}

// Slivers that run side by side for up to 1,500 pixels, a few pixels apart, in any direction.
pub fn sliver_faces(pixel: Int, edit rng: random.Rng) -> List<Face> {
  from = far_point(edit rng)
  to = point_near(from, 1500 * pixel, edit rng)
  patches = List.filled_by(2 + rng.below(4), _ => {
    shift = point_near(Point { u: 0, v: 0 }, 12 * pixel, edit rng)
    (base, tip) = if rng.below(2) == 0 { (from, to) } else { (to, from) }
    ends = [base, base, tip].map(end => point_near(moved(end, shift.u, shift.v), pixel, edit rng))
    sliver: Patch = [[ends[0], ends[1], ends[2]]]
    sliver
  })

  faces_of(patches, edit rng)
}
