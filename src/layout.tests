import sim
import tasks
import ./samples { parse }

test "a triangle reads back as it was written" (corners: [Corner; 3], is_marked_stacked: Bool) {
  words = corners.map(corner => "{corner.vertex}:{corner.position.u},{corner.position.v}")
  mark = if is_marked_stacked { "stacked" } else { "" }
  expect parse("sheet 8\ntriangle {words.join(" ")} {mark}")
    == Layout { sheet_side: 8, faces: [Face { corners, is_marked_stacked, line: 2 }] }
}

test "comments and blank lines are skipped, but counted" {
  found = parse("# a robot\n\n  sheet\t8 # units\ntriangle 1:0,0 2:1,0 3:0,1# stacked\n")
  expect found.faces.map(face => (face.line, face.is_marked_stacked)) == [(4, false)]
}

fn problem_after_sheet(line: Str) -> Problem? {
  _ = parse("sheet 8\n{line}\ntriangle 1:0,0 2:1,0 3:0,1") catch InvalidLine(e) {
    expect e.line == 2
    return e.problem
  }

  none
}

expect problem_after_sheet("quad 1:0,0") == :unknown_statement
expect problem_after_sheet("sheet 8") == :repeated_sheet
expect problem_after_sheet("triangle 1:0,0 2:1,0") == :bad_triangle
expect problem_after_sheet("triangle 1:0,0 2:1,0 3:0,1 4:1,1") == :bad_triangle
expect problem_after_sheet("triangle 1:0,0 2:1,0 3:0,1 stacked twice") == :bad_triangle

test "a comment can't hide the lines after it in a file whose lines end with CR alone" {
  expect parse("sheet 8 # units\rtriangle 1:0,0 2:0,1 3:1,0\r") fails InvalidLine {
    line: 1,
    problem: :bad_line_ending,
  }

  expect problem_after_sheet("#\rtriangle 1:0,0 2:0,1 3:1,0") == :bad_line_ending
  expect problem_after_sheet("# nothing follows\r\r") is none
}

test "a corner needs a vertex" {
  corner = each("0,1", ":0,1", "-3:0,1", "x:0,1")
  expect problem_after_sheet("triangle 1:0,0 2:1,0 {corner}") == :bad_corner
}

test "a position is two whole numbers in range" {
  position = each("0", "0,", "0.5,1", "0,1,2", "1000000001,0", "0,-1000000001")
  expect problem_after_sheet("triangle 1:0,0 2:1,0 3:{position}") == :bad_position
}

test "a sheet has one side, which is in range" {
  side = each("", "0", "-8", "8 8", "1000000001")
  expect parse("sheet {side}") fails InvalidLine { line: 1, problem: :bad_sheet }
}

test "the sheet comes first" {
  text = each("", "triangle 1:0,0 2:1,0 3:0,1\nsheet 8")
  expect parse(text) fails InvalidLine { line: 1, problem: :missing_sheet }
}

test "a layout needs a triangle, though a collapsed one will do" {
  text = each("sheet 8", "sheet 8\n\n", "sheet 8\n# nothing follows\r\r")
  expect parse(text) fails NoTriangles {}
  expect parse("{text}\ntriangle 1:0,0 1:0,0 1:0,0").faces.size == 1
}

test "a damaged file is read or refused, and never panics" (position: u16, new_byte: u8?) {
  var text = copy "sheet 8 # units\ntriangle 1:0,0 2:-1,0 3:0,1 stacked\n".bytes
  index = Int(position) % text.size
  if new_byte is some(byte) { text[index] = byte } else { text.truncate(index) }
  found = parse(text) catch e {
    match e {
      InvalidLine(invalid) => { expect 1 <= invalid.line <= 3 }
      NoTriangles(_) => { expect not text.contains("\ntriangle") }
    }

    return
  }

  expect found.faces.size == 1
}

fn on_lines(lines: [Int]) -> Layout {
  face = parse("sheet 8\ntriangle 1:0,0 2:1,0 3:0,1").faces[0]
  Layout { sheet_side: 8, faces: lines.map(line => Face { ..face, line }) }
}

test "a layout's triangles are in the order of their lines, and may share one" {
  expect on_lines([2, 2, 3, 7, 7]).faces.size == 5

  sim.allow_panics(1)
  lines: List<Int> = each([3, 2, 7], [2, 7, 7, 3])
  expect tasks.isolated(() => on_lines(lines)) fails tasks.StopReport { .. }
}
