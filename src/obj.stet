// Reads a layout from an OBJ file, as modelling tools export it. README.md says what's accepted.
import ./geometry { Coordinate, Point }
import ./layout { Corner, Face, Layout }
import ./naming { Naming }
import ./outlines
import ./patterns { Patterns }
import ./positions
import ./reading { LineCounter, NoTriangles }

const ignored_keywords: List<Text> = ["vn", "s", "l", "p", "mtllib", "usemtl"]

table Problem       | message: LogLine {
  unknown_statement | "expected `v`, `vt`, `f`, `o`, `g`, `vn`, `s`, `l`, `p`, `mtllib` or `usemtl`"
  bad_vt            | "expected `vt` and two or three numbers"
  bad_decimal       | "a position has to be two decimals from -100 to 100"
  too_fine          | "a position isn't a whole number of ten-millionths; use --round to take the nearest"
  too_few_corners   | "a face needs three corners or more"
  bad_corner        | "expected a corner as VERTEX/POSITION or VERTEX/POSITION/NORMAL"
  no_position       | "a corner has no texture position; expected VERTEX/POSITION"
  unknown_vertex    | "a corner's vertex isn't the number of an earlier `v` line"
  unknown_position  | "a corner's position isn't the number of an earlier `vt` line"
}

spec fn before_comment(words: [List<u8>]) -> [List<u8>] {
  words[..words.find_where(word => word.starts_with("#")) else words.size]
}

// The word is VERTEX/POSITION, with or without a normal, and those are the corner's.
pub spec fn names_corner(word: [u8], corner: Corner, vertex_count: Int, points: [Point]) -> Bool {
  opaque

  word.cut('/') is (vertex, some(rest))
    and counts_to(vertex, corner.vertex, vertex_count)
    and any at, point in points {
      point == corner.position and counts_to(rest.cut('/').0, at, points.size)
    }
}

pub spec fn counts_to(word: [u8], at: Int, count: Int) -> Bool {
  0 <= at < count
    and parsed_int(word) is some(number)
    and (number == at + 1 or number == at - count)
}

// Takes a file one line at a time, so that its text needn't be held in memory.
pub type Reader {
  may_round: Bool,
  stacked: Patterns,
  only: Patterns,
  vertex_count: Int = 0,
  points: List<Point> = [],  // one for each `vt` line
  faces: List<Face> = [],
  naming: Naming = Naming(),
  lines: LineCounter = LineCounter(),
}

pub fn Reader.new(may_round: Bool, stacked: [Text], only: [Text]) -> Reader {
  claim result.may_round == may_round

  Reader { may_round, stacked: Patterns(:stacked, stacked), only: Patterns(:only, only) }
}

pub fn Reader.add_line(edit self, line: [u8]) {
  // No face is ever skipped: an `f` line that's accepted adds all of its triangles, and none is
  // lost.
  spec written = line.word_list()
  spec words = before_comment(written)
  claim (old @faces).is_prefix_of(@faces)
  claim if succeeds {
    @faces.size
      == old @faces.size + if words.size > 0 and words[0] == "f" { words.size - 3 } else { 0 }
  }

  // No position is moved: a `vt` line that's accepted adds just what it says, unless that's
  // rounded. Either way, its U and V are decimals from one space to the next.
  claim (old @points).is_prefix_of(@points), @may_round == old @may_round
  claim if succeeds {
    @points.size == old @points.size + if words.size > 0 and words[0] == "vt" { 1 } else { 0 }
  }

  claim if succeeds and words.size > 0 and words[0] == "vt" {
    written.size >= 3 and positions.is_decimal(written[1]) and positions.is_decimal(written[2])
  }

  claim if succeeds and words.size > 0 and words[0] == "vt" and not @may_round {
    written.size >= 3
      and @points.last() is some(point)
      and positions.is_exactly(point.u, written[1])
      and positions.is_exactly(point.v, written[2])
  }

  // And each corner of a new triangle has a vertex and a position that a corner on its line names.
  claim every at in old @faces.size..@faces.size {
    every corner in @faces[at].corners {
      any word in words { names_corner(word, corner, @vertex_count, @points) }
    }
  }

  // A crash can leave zeros where lines used to be, so no part of a line may have one.
  claim if line.has(0) { fails }

  @lines.begin(line)
  @lines.refuse_lone_cr(line)  // OBJ skips whole statements, and not just comments.
  @add_statement(statement_words(line)) catch problem { fail @lines.invalid(problem.message) }
}

pub fn Reader.finish(take self) -> Layout {
  claim if succeeds { result.faces == @faces and not result.faces.is_empty() }

  if @faces.is_empty() { fail NoTriangles {} }
  @stacked.refuse_unmatched()
  @only.refuse_unmatched()

  // allow(slow-guard): it's one pass, once in a run
  Layout {
    sheet_side: positions.units_per_sheet,
    faces: take @faces,
    format: :obj,
    names: (take @naming).finish(),
  }
}

// A `#` only begins a comment if it begins a word. Others are in names such as `leaf#2`, and in
// `1.#QNAN0`, which older exporters write where they have no number.
fn statement_words(line: [u8]) -> List<[u8]> {
  claim result == before_comment(line.word_list())

  var words = List<[u8]>()
  for word in line.words() {
    if word.starts_with("#") { break }
    words.push(word)
  }

  words
}

fn Reader.add_statement(edit self, words: [[u8]]) {
  keyword = words.first() else return
  if keyword == "v" {
    @vertex_count += 1
  } else if keyword == "vt" {
    @points.push(parse_point(words[1..], @may_round))
  } else if keyword == "f" {
    @add_face(words[1..])
  } else if keyword == "o" {
    @naming.set_object(words[1..])
  } else if keyword == "g" {
    @naming.set_groups(words[1..])
  } else if not ignored_keywords.any(ignored => keyword == ignored) {
    fail Problem.unknown_statement
  }
}

fn Reader.add_face(edit self, words: [[u8]]) {
  if words.size < 3 { fail Problem.too_few_corners }
  outline = words.map(word => parse_corner(word, @vertex_count, @points))

  // The patterns are tried once for each run of faces, and never on a name that has no face.
  if @naming.has_changed {
    @naming.begin_run(@lines.number)
    names = @naming.names_to_match()
    @stacked.try_names(names)
    @only.try_names(names)
  }

  for corners in outlines.cut(outline) {
    @faces.push(Face {
      corners,
      is_marked_stacked: @stacked.is_matching,
      is_chosen: @only.is_matching,
      line: @lines.number,
    })
  }
}

fn parse_point(words: [[u8]], may_round: Bool) -> Point {
  if words.size != 2 and words.size != 3 { fail Problem.bad_vt }
  Point { u: parse_coordinate(words[0], may_round), v: parse_coordinate(words[1], may_round) }
}

fn parse_coordinate(word: [u8], may_round: Bool) -> Coordinate {
  positions.read(word, may_round) catch refusal {
    fail match refusal {
      :not_a_decimal | :out_of_range => Problem.bad_decimal
      :too_fine => Problem.too_fine
    }
  }
}

fn parse_corner(word: [u8], vertex_count: Int, points: [Point]) -> Corner {
  claim if succeeds { names_corner(word, result, vertex_count, points) }

  (vertex, some(rest)) = word.cut('/') else fail Problem.no_position
  (position, normal) = rest.cut('/')
  if position.is_empty() { fail Problem.no_position }
  if normal is some(text) and (text.is_empty() or text.has('/')) { fail Problem.bad_corner }

  vertex_at = index_of(vertex, vertex_count) else fail Problem.unknown_vertex
  position_at = index_of(position, points.size) else fail Problem.unknown_position
  Corner { vertex: u64(vertex_at), position: points[position_at] }
}

// Which of the `count` items so far a word names. It counts from 1, or back from -1 for the latest.
fn index_of(word: [u8], count: Int) -> Int? {
  number = try word.to_int()
  if 1 <= number <= count {
    number - 1
  } else if -count <= number <= -1 {
    count + number
  } else {
    none
  }
}
