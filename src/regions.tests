// A slow and exact model of "have some area in common", for the tests. It works out the corners of
// the common region, where the program looks for a line that parts two shapes.
import ./geometry { Point }

// The points where a * u + b * v + c >= 0. A convex shape is a list of these.
pub data HalfPlane { a: i128, b: i128, c: i128 }

// The point (u / w, v / w), where w is positive.
data Crossing { u: i128, v: i128, w: i128 }

fn HalfPlane.depth(self, point: Crossing) -> i128 { @a * point.u + @b * point.v + @c * point.w }

// The side of the line through `p` and `q` that `toward` is on.
fn side_toward(p: Point, q: Point, toward: Point) -> HalfPlane {
  a = i128(p.v - q.v)
  b = i128(q.u - p.u)
  c = -a * p.u - b * p.v
  sign = (a * toward.u + b * toward.v + c).sign()
  HalfPlane { a: a * sign, b: b * sign, c: c * sign }
}

pub fn triangle(p: Point, q: Point, r: Point) -> List<HalfPlane> {
  [side_toward(p, q, r), side_toward(q, r, p), side_toward(r, p, q)]
}

// The common region has area unless it has no corners, or they're all on one of the lines.
pub fn share_area(first: [HalfPlane], second: [HalfPlane]) -> Bool {
  sides = first + second
  var corners = List<Crossing>()
  for p in sides {
    for q in sides {
      point = Crossing {
        u: p.b * q.c - q.b * p.c,
        v: p.c * q.a - q.c * p.a,
        w: p.a * q.b - q.a * p.b,
      }

      if point.w > 0 and sides.all(side => side.depth(point) >= 0) { corners.push(point) }
    }
  }

  sides.all(side => corners.any(corner => side.depth(corner) > 0))
}

pub fn pixel(column: Int, row: Int, sheet_side: Int, resolution: Int) -> List<HalfPlane> {
  [
    HalfPlane { a: resolution, b: 0, c: -column * sheet_side },
    HalfPlane { a: -resolution, b: 0, c: (column + 1) * sheet_side },
    HalfPlane { a: 0, b: resolution, c: -row * sheet_side },
    HalfPlane { a: 0, b: -resolution, c: (row + 1) * sheet_side },
  ]
}
