// A model's texture layout, and the reader of its native file format, which README.md describes.
import ./geometry { Coordinate, Length, Point, Triangle }

// Where one vertex of the model lies on the texture. A vertex on a seam has several such places.
pub data Corner { vertex: u64, position: Point }

// One `triangle` line of the file, or one of the triangles that an OBJ face was cut into.
pub data Face {
  corners: [Corner; 3],
  is_marked_stacked: Bool,
  is_chosen: Bool = false,  // whether `--only` matches it
  line: Int,
}

// Positive if the corners run counterclockwise, as they do on a face that isn't flipped.
pub fn Face.winding(self) -> Int {
  spec p = @corners[0].position
  spec q = @corners[1].position
  spec r = @corners[2].position
  claim (result > 0) == (p.u * (q.v - r.v) + q.u * (r.v - p.v) + r.u * (p.v - q.v) > 0)

  geometry.turn(@corners[0].position, @corners[1].position, @corners[2].position).sign()
}

// Returns none if the face is collapsed.
pub fn Face.triangle(self) -> Triangle? {
  spec p = @corners[0].position
  spec q = @corners[1].position
  spec r = @corners[2].position
  claim (result is none) == ((q.u - p.u) * (r.v - p.v) == (q.v - p.v) * (r.u - p.u))
  claim if result is some(Triangle { a, b, c }) { (a, b, c) == (p, q, r) or (a, b, c) == (p, r, q) }

  Triangle.through(@corners[0].position, @corners[1].position, @corners[2].position)
}

// The faces are in the file's order. Several may come from one line.
pub data Layout {
  sheet_side: Length,
  faces: List<Face>,
  format: Format = :native,
  names: List<Name> = [],  // in the file's order
} where every at in 1..faces.size { faces[at - 1].line <= faces[at].line }

pub type Format = native | obj

// What the faces are called from `first_line` on, until the next Name. They may have no name.
pub data Name { first_line: Int, bytes: List<u8> }

// This is empty if the face on that line has no name.
pub fn Layout.name_at(self, line: Int) -> [u8] {
  begun = @names.partition_point(name => name.first_line <= line)
  if begun == 0 { [] } else { @names[begun - 1].bytes }
}

// The pixels along a sheet's side, unless the user says otherwise.
pub fn Layout.default_resolution(self) -> Length {
  match @format {
    :native => @sheet_side
    :obj => 4096
  }
}

pub table Problem       | message: LogLine {
  unknown_statement     | "expected `sheet` or `triangle`"
  bad_sheet             | "expected `sheet SIDE`, with a side from 1 to 1000000000"
  repeated_sheet        | "the sheet's side has already been given"
  missing_sheet         | "the file has to begin with `sheet SIDE`"
  bad_triangle          | "expected `triangle`, three corners, and then `stacked` or nothing"
  bad_corner            | "expected a corner as VERTEX:U,V, with no sign on the vertex"
  bad_position          | "a position has to be two whole numbers from -1000000000 to 1000000000"
  bad_line_ending       | "a line has to end with LF or CR LF, and not with CR alone"
  zero_byte             | "the line has a zero byte, so the file is damaged or isn't plain text"

  // These are only found in OBJ.
  unknown_obj_statement | "expected `v`, `vt`, `f`, `o`, `g`, `vn`, `s`, `l`, `p`, `mtllib` or `usemtl`"
  bad_vt                | "expected `vt` and two or three numbers"
  bad_decimal           | "a position has to be two decimals from -100 to 100"
  too_fine              | "a position isn't a whole number of ten-millionths; use --round to take the nearest"
  too_few_corners       | "a face needs three corners or more"
  bad_obj_corner        | "expected a corner as VERTEX/POSITION or VERTEX/POSITION/NORMAL"
  no_position           | "a corner has no texture position; expected VERTEX/POSITION"
  unknown_vertex        | "a corner's vertex isn't the number of an earlier `v` line"
  unknown_position      | "a corner's position isn't the number of an earlier `vt` line"
}

pub data InvalidLine { line: Int, problem: Problem }
pub data NoTriangles {}

// Takes a file one line at a time, so that its text needn't be held in memory.
pub type Reader { sheet_side: Length? = none, faces: List<Face> = [], lines_read: Int = 0 }

pub fn Reader.new() -> Reader { Reader {} }

pub fn Reader.add_line(edit self, line: [u8]) {
  // A line that's accepted is blank, gives the sheet, or adds one face. No face is ever lost.
  spec words = line.cut('#').0.word_list()
  claim (old @faces).is_prefix_of(@faces)
  claim if succeeds {
    @faces.size == old @faces.size + if words.size == 0 or words[0] == "sheet" { 0 } else { 1 }
  }

  // A crash can leave zeros where lines used to be, so no part of a line may have one.
  claim if line.has(0) { fails }

  @lines_read += 1
  if line.has(0) { fail InvalidLine { line: @lines_read, problem: :zero_byte } }

  (statement, comment) = line.cut('#')

  // If a file's lines end with CR alone, a comment would hide all of the lines that follow it.
  if comment is some(text) and text.trim_end().has('\r') {
    fail InvalidLine { line: @lines_read, problem: :bad_line_ending }
  }

  @add_statement(statement.words().list()) catch problem {
    fail InvalidLine { line: @lines_read, problem }
  }
}

pub fn Reader.finish(take self) -> Layout {
  claim if succeeds { result.faces == @faces and @sheet_side == result.sheet_side }
  claim fails == (@sheet_side is none or @faces.is_empty())

  sheet_side = @sheet_side else fail InvalidLine { line: 1, problem: :missing_sheet }
  if @faces.is_empty() { fail NoTriangles {} }
  Layout { sheet_side, faces: take @faces }  // allow(slow-guard): it's one pass, once in a run
}

fn Reader.add_statement(edit self, words: [[u8]]) {
  keyword = words.first() else return
  if keyword == "sheet" {
    if @sheet_side is not none { fail Problem.repeated_sheet }
    @sheet_side = parse_sheet_side(words[1..]) else fail Problem.bad_sheet
  } else if keyword == "triangle" {
    if @sheet_side is none { fail Problem.missing_sheet }
    @faces.push(parse_face(words[1..], @lines_read))
  } else {
    fail Problem.unknown_statement
  }
}

fn parse_sheet_side(words: [[u8]]) -> Length? {
  [side] = words else return none
  Length.of(try side.to_int())
}

fn parse_face(words: [[u8]], line: Int) -> Face {
  is_marked_stacked = words.size == 4 and words[3] == "stacked"
  if words.size != 3 and not is_marked_stacked { fail Problem.bad_triangle }
  corners = [parse_corner(words[0]), parse_corner(words[1]), parse_corner(words[2])]
  Face { corners, is_marked_stacked, line }
}

fn parse_corner(word: [u8]) -> Corner {
  (digits, some(pair)) = word.cut(':') else fail Problem.bad_corner
  vertex = digits.to_u64() else fail Problem.bad_corner
  position = parse_position(pair) else fail Problem.bad_position
  Corner { vertex, position }
}

fn parse_position(pair: [u8]) -> Point? {
  (u, some(v)) = pair.cut(',') else return none
  Point { u: try Coordinate.of(try u.to_int()), v: try Coordinate.of(try v.to_int()) }
}
