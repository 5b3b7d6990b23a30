import ./reading { Damage }
import ./samples { parse }

test "a triangle reads back as it was written" (corners: [Corner; 3], is_marked_stacked: Bool) {
  words = corners.map(corner => "{corner.vertex}:{corner.position.u},{corner.position.v}")
  mark = if is_marked_stacked { "stacked" } else { "" }
  expect parse("sheet 8\ntriangle {words.join(" ")} {mark}")
    == Layout { sheet_side: 8, faces: [Face { corners, is_marked_stacked, line: 2 }] }
}

test "comments and blank lines are skipped, but counted" {
  found = parse("# a robot\n\n  sheet\t8 # units\ntriangle 1:0,0 2:1,0 3:0,1# stacked\n")
  expect found.faces.map(face => (face.line, face.is_marked_stacked)) == [(4, false)]
}

fn refusal_after_sheet(line: Str) -> LogLine? {
  _ = parse("sheet 8\n{line}\ntriangle 1:0,0 2:1,0 3:0,1") catch InvalidLine(e) {
    expect e.line == 2
    return e.message
  }

  none
}

expect refusal_after_sheet("quad 1:0,0") == Problem.unknown_statement.message
expect refusal_after_sheet("sheet 8") == Problem.repeated_sheet.message
expect refusal_after_sheet("triangle 1:0,0 2:1,0") == Problem.bad_triangle.message
expect refusal_after_sheet("triangle 1:0,0 2:1,0 3:0,1 4:1,1") == Problem.bad_triangle.message

expect refusal_after_sheet("triangle 1:0,0 2:1,0 3:0,1 stacked twice")
  == Problem.bad_triangle.message

test "a comment can't hide the lines after it in a file whose lines end with CR alone" {
  expect parse("sheet 8 # units\rtriangle 1:0,0 2:0,1 3:1,0\r") fails InvalidLine {
    line: 1,
    message: Damage.lone_cr.message,
  }

  expect refusal_after_sheet("#\rtriangle 1:0,0 2:0,1 3:1,0") == Damage.lone_cr.message
  expect refusal_after_sheet("# nothing follows\r\r") is none
}

test "a corner needs a vertex" {
  corner = each("0,1", ":0,1", "-3:0,1", "x:0,1")
  expect refusal_after_sheet("triangle 1:0,0 2:1,0 {corner}") == Problem.bad_corner.message
}

test "a position is two whole numbers in range" {
  position = each("0", "0,", "0.5,1", "0,1,2", "1000000001,0", "0,-1000000001")
  expect refusal_after_sheet("triangle 1:0,0 2:1,0 3:{position}") == Problem.bad_position.message
}

test "a sheet has one side, which is in range" {
  side = each("", "0", "-8", "8 8", "1000000001")
  expect parse("sheet {side}") fails InvalidLine { line: 1, message: Problem.bad_sheet.message }
}

test "the sheet comes first" {
  text = each("", "triangle 1:0,0 2:1,0 3:0,1\nsheet 8")
  expect parse(text) fails InvalidLine { line: 1, message: Problem.missing_sheet.message }
}

test "a layout needs a triangle, though a collapsed one will do" {
  text = each("sheet 8", "sheet 8\n\n", "sheet 8\n# nothing follows\r\r")
  expect parse(text) fails NoTriangles {}
  expect parse("{text}\ntriangle 1:0,0 1:0,0 1:0,0").faces.size == 1
}

test "a damaged file is read or refused, and never panics" (position: u16, new_byte: u8?) {
  var text = copy "sheet 8 # units\ntriangle 1:0,0 2:-1,0 3:0,1 stacked\n".bytes
  index = Int(position) % text.size
  if new_byte is some(byte) { text[index] = byte } else { text.truncate(index) }
  found = parse(text) catch e {
    match e {
      InvalidLine(invalid) => { expect 1 <= invalid.line <= 3 }
      NoTriangles(_) => { expect not text.contains("\ntriangle") }
    }

    return
  }

  expect found.faces.size == 1
}
