// Helpers with which the tests write their layouts.
import ./geometry { Point, Triangle }
import ./layout { Layout }
import ./native

pub fn parse(text: [u8]) -> Layout {
  var reader = native.Reader.new()
  for line in text.split('\n') { reader.add_line(line) }
  reader.finish()
}

// A layout on sheets of 64 units. The first of these triangles is on line 2.
pub fn with_triangles(triangles: [Str]) -> Layout {
  if triangles.is_empty() { return Layout { sheet_side: 64, faces: [] } }  // `parse` refuses this.
  parse("sheet 64\n" + triangles.map(triangle => "triangle {triangle}\n").join(""))
}

// The two halves of a square, for `with_triangles`. They share an edge.
pub const lower = "1:0,0 2:8,0 3:0,8"
pub const upper = "2:8,0 4:8,8 3:0,8"

// Every triangle whose corners have coordinates from `low` to `high`.
pub fn all_triangles(low: Int, high: Int) -> List<Triangle> {
  var points = List<Point>(), triangles = List<Triangle>()
  for u in low..=high {
    for v in low..=high { points.push(Point { u, v }) }
  }

  for i in 0..points.size {
    for j in 0..i {
      for k in 0..j {
        if Triangle.through(points[i], points[j], points[k]) is some(found) {
          triangles.push(found)
        }
      }
    }
  }

  triangles
}

pub const one_triangle = "sheet 64\ntriangle 1:0,0 2:8,0 3:0,8\n"
pub const crate: [u8] = embed "../examples/crate.uv"
pub const chest: [u8] = embed "../examples/chest.obj"

// OBJ's `v` lines, whose numbers are ignored.
pub fn vertices(count: Int) -> Text { "v 0 0 0\n".repeat(count) }

// Three vertices and three positions on each of the first sheets. In order, they aren't flipped.
pub fn corners_on_sheets(count: Int) -> Text {
  List.filled_by(count, u => "{vertices(3)}vt {u}.1 0.1\nvt {u}.9 0.1\nvt {u}.1 0.9\n").join("")
}
