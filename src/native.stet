// Reads a layout from the program's own format, which README.md describes.
import ./geometry { Coordinate, Length, Point }
import ./layout { Corner, Face, Layout }
import ./reading { InvalidLine, LineCounter, NoTriangles }

table Problem       | message: LogLine {
  unknown_statement | "expected `sheet` or `triangle`"
  bad_sheet         | "expected `sheet SIDE`, with a side from 1 to 1000000000"
  repeated_sheet    | "the sheet's side has already been given"
  missing_sheet     | "the file has to begin with `sheet SIDE`"
  bad_triangle      | "expected `triangle`, three corners, and then `stacked` or nothing"
  bad_corner        | "expected a corner as VERTEX:U,V, with no sign on the vertex"
  bad_position      | "a position has to be two whole numbers from -1000000000 to 1000000000"
}

// Takes a file one line at a time, so that its text needn't be held in memory.
pub type Reader {
  sheet_side: Length? = none,
  faces: List<Face> = [],
  lines: LineCounter = LineCounter(),
}

pub fn Reader.new() -> Reader { Reader {} }

pub fn Reader.add_line(edit self, line: [u8]) {
  // A line that's accepted is blank, gives the sheet, or adds one face. No face is ever lost.
  spec words = line.cut('#').0.word_list()
  claim (old @faces).is_prefix_of(@faces)
  claim if succeeds {
    @faces.size == old @faces.size + if words.size == 0 or words[0] == "sheet" { 0 } else { 1 }
  }

  // A crash can leave zeros where lines used to be, so no part of a line may have one.
  claim if line.has(0) { fails }

  @lines.begin(line)

  // Unlike in OBJ, any `#` begins a comment, and nothing but a comment is skipped.
  (statement, comment) = line.cut('#')
  if comment is some(text) { @lines.refuse_lone_cr(text) }
  @add_statement(statement.words().list()) catch problem { fail @lines.invalid(problem.message) }
}

pub fn Reader.finish(take self) -> Layout {
  claim if succeeds { result.faces == @faces and @sheet_side == result.sheet_side }
  claim fails == (@sheet_side is none or @faces.is_empty())

  sheet_side = @sheet_side else fail InvalidLine { line: 1, message: Problem.missing_sheet.message }
  if @faces.is_empty() { fail NoTriangles {} }
  Layout { sheet_side, faces: take @faces }  // allow(slow-guard): it's one pass, once in a run
}

fn Reader.add_statement(edit self, words: [[u8]]) {
  keyword = words.first() else return
  if keyword == "sheet" {
    if @sheet_side is not none { fail Problem.repeated_sheet }
    @sheet_side = parse_sheet_side(words[1..]) else fail Problem.bad_sheet
  } else if keyword == "triangle" {
    if @sheet_side is none { fail Problem.missing_sheet }
    @faces.push(parse_face(words[1..], @lines.number))
  } else {
    fail Problem.unknown_statement
  }
}

fn parse_sheet_side(words: [[u8]]) -> Length? {
  [side] = words else return none
  Length.of(try side.to_int())
}

fn parse_face(words: [[u8]], line: Int) -> Face {
  is_marked_stacked = words.size == 4 and words[3] == "stacked"
  if words.size != 3 and not is_marked_stacked { fail Problem.bad_triangle }
  corners = [parse_corner(words[0]), parse_corner(words[1]), parse_corner(words[2])]
  Face { corners, is_marked_stacked, line }
}

fn parse_corner(word: [u8]) -> Corner {
  (digits, some(pair)) = word.cut(':') else fail Problem.bad_corner
  vertex = digits.to_u64() else fail Problem.bad_corner
  position = parse_position(pair) else fail Problem.bad_position
  Corner { vertex, position }
}

fn parse_position(pair: [u8]) -> Point? {
  (u, some(v)) = pair.cut(',') else return none
  Point { u: try Coordinate.of(try u.to_int()), v: try Coordinate.of(try v.to_int()) }
}
