// A model's texture layout, whichever format it was read from.
import ./geometry { Length, Point, Triangle }

// Where one vertex of the model lies on the texture. A vertex on a seam has several such places.
pub data Corner { vertex: u64, position: Point }

// One `triangle` line of the file, or one of the triangles that an OBJ face was cut into.
pub data Face {
  corners: [Corner; 3],
  is_marked_stacked: Bool,
  is_chosen: Bool = false,  // whether `--only` matches it
  line: Int,
}

// Positive if the corners run counterclockwise, as they do on a face that isn't flipped.
pub fn Face.winding(self) -> Int {
  spec p = @corners[0].position
  spec q = @corners[1].position
  spec r = @corners[2].position
  claim (result > 0) == (p.u * (q.v - r.v) + q.u * (r.v - p.v) + r.u * (p.v - q.v) > 0)

  geometry.turn(@corners[0].position, @corners[1].position, @corners[2].position).sign()
}

// Returns none if the face is collapsed.
pub fn Face.triangle(self) -> Triangle? {
  spec p = @corners[0].position
  spec q = @corners[1].position
  spec r = @corners[2].position
  claim (result is none) == ((q.u - p.u) * (r.v - p.v) == (q.v - p.v) * (r.u - p.u))
  claim if result is some(Triangle { a, b, c }) { (a, b, c) == (p, q, r) or (a, b, c) == (p, r, q) }

  Triangle.through(@corners[0].position, @corners[1].position, @corners[2].position)
}

// The faces are in the file's order. Several may come from one line.
pub data Layout {
  sheet_side: Length,
  faces: List<Face>,
  format: Format = :native,
  names: List<Name> = [],  // in the file's order
} where every at in 1..faces.size { faces[at - 1].line <= faces[at].line }

pub type Format = native | obj

// What the faces are called from `first_line` on, until the next Name. They may have no name.
pub data Name { first_line: Int, bytes: List<u8> }

// This is empty if the face on that line has no name.
pub fn Layout.name_at(self, line: Int) -> [u8] {
  begun = @names.partition_point(name => name.first_line <= line)
  if begun == 0 { [] } else { @names[begun - 1].bytes }
}

// The pixels along a sheet's side, unless the user says otherwise.
pub fn Layout.default_resolution(self) -> Length {
  match @format {
    :native => @sheet_side
    :obj => 4096
  }
}
