import random
import system
import ./check
import ./patterns { UnmatchedPattern }
import ./reading { Damage, InvalidLine }

fn parse(text: [u8], may_round: Bool = false, stacked: [Text] = [], only: [Text] = []) -> Layout {
  var reader = Reader(may_round, stacked, only)
  for line in text.split('\n') { reader.add_line(line) }
  reader.finish()
}

// These are lines 1 to 8.
const square = "v 0 0 0\nv 1 0 0\nv 1 1 0\nv 0 1 0\nvt 0 0\nvt .5 0\nvt .5 .5\nvt 0 .5\n"

test "a corner counts from the first vertex and position, or back from the latest so far" {
  face = each("f 1/2 2/3 4/4", "f -4/-3 -3/-2 -1/-1", "\tf  1/2/1 2/-2/99 -1/4/-7 # 1/1\r")
  corners = [
    Corner { vertex: 0, position: Point { u: 5_000_000, v: 0 } },
    Corner { vertex: 1, position: Point { u: 5_000_000, v: 5_000_000 } },
    Corner { vertex: 3, position: Point { u: 0, v: 5_000_000 } },
  ]
  expect parse("{square}{face}\nv 0 0 0\nvt 1 1").faces
    == [Face { corners, is_marked_stacked: false, line: 9 }]
}

test "each triangle has its face's line" {
  found = parse("{square}f 1/1 2/2 3/3 4/4\n\n# more\nf 1/1 1/1 1/1 1/1 1/1")
  expect found.faces.map(face => face.line) == [9, 9, 12, 12, 12]
}

fn refusal_of(line: Str) -> LogLine? {
  _ = parse("{square}{line}\nf 1/1 2/2 3/3\nv 0 0 0\nvt 1 1") catch InvalidLine(e) {
    expect e.line == 9
    return e.message
  }

  none
}

test "what's ignored isn't read" {
  line =
    each("vn 0 0 1", "s off", "l 1 99", "p 1", "mtllib a b.mtl", "usemtl", "v nan", "vt 0 0 1e999")
  expect refusal_of(line) is none
}

test "a statement that's neither read nor ignored is refused" {
  line = each("vp 0 0", "curv 0 1 1 2", "fo 1/1 2/2 3/3", "F 1/1 2/2 3/3", "sheet 64", "1/1 2/2")
  expect refusal_of(line) == Problem.unknown_statement.message
}

test "text after a lone CR is refused on any line" {
  start = each("", "# made by hand", "v 0 0 0", "usemtl wood", "g lid", "f 1/1 2/2 3/3", "vt 0 0")
  expect refusal_of("{start}\r{each("f 1/1 2/2 3/3", "# a comment")}") == Damage.lone_cr.message
  expect refusal_of("{start}\r \r") is none
}

expect refusal_of(each("vt", "vt 0", "vt 0 0 0 0")) == Problem.bad_vt.message

expect refusal_of(each("vt 0,5 0", "vt 0 inf", "vt -101 0", "vt 0 100.0000001"))
  == Problem.bad_decimal.message

expect refusal_of(each("vt 1e-8 0", "vt 0 0.33333333")) == Problem.too_fine.message
expect refusal_of(each("f", "f 1/1", "f 1/1 2/2 # 3/3")) == Problem.too_few_corners.message

test "a corner needs a vertex and a position that already exist" {
  face = "f 1/1 2/2 3/3"
  expect refusal_of("{face} {each("4", "4/", "4//1", "\\")}") == Problem.no_position.message
  expect refusal_of("{face} {each("4/4/", "4/4/1/1")}") == Problem.bad_corner.message

  index = each("0", "-0", "5", "-5", "1.0", "x", "-9223372036854775808", "18446744073709551617")
  expect refusal_of("{face} {index}/4") == Problem.unknown_vertex.message
  expect refusal_of("{face} 4/{index}") == Problem.unknown_position.message
}

test "a file needs a face" {
  expect parse(each("", square, "{square}l 1 2\n# f 1/1 2/2 3/3")) fails NoTriangles {}
}

test "a damaged file is read or refused, and never panics" (position: u16, new_byte: u8?) {
  var text = copy "{square}o lid\nf 1/1/1 2/2 -2/-2 4/4".bytes
  index = Int(position) % text.size
  if new_byte is some(byte) { text[index] = byte } else { text.truncate(index) }
  found = parse(text, may_round: true) catch e {
    match e {
      InvalidLine(invalid) => { expect 1 <= invalid.line <= 11 }
      NoTriangles(_) => { expect not text.contains("\nf") }
      UnmatchedPattern(_) => panic("there are no patterns")
    }

    return
  }

  expect 1 <= found.faces.size <= 2
}

test "a face has the name on the latest `o` or `g` line, if that has any words" {
  statements = ["", "o lid", "", "g \t door   hinge # brass", "o unused\ng", "o é", "o # none"]
  found = parse(square + statements.map(line => "{line}\nf 1/1 2/2 3/3\n").join(""))
  expect found.faces.map(face => found.name_at(face.line).utf8_lossy())
    == ["", "lid", "lid", "door hinge", "", "é", ""]
}

// Any byte but a space or a control character. Half of them are `#`.
fn some_byte(edit rng: random.Rng) -> u8 {
  if rng.below(2) == 0 { '#' } else { u8(33 + rng.below(223)) }
}

test "a name reads back whole, whatever is in its words and whatever comment follows" (seed: u64) {
  var rng = random.new(seed)
  words = List.filled_by(1 + rng.below(3), _ => {
    concat(["a", List.filled_by(rng.below(4), _ => some_byte(edit rng))])
  })

  (keyword, comment) = (each("o ", "g\t"), each("", " #", "\t#2 b", " ## b#"))
  found = parse(concat([square, keyword, words.join(" "), comment, "\nf 1/1 2/2 3/3"]))
  expect found.name_at(10) == words.join(" ")
}

fn named_faces() -> Text {
  names = ["", "leaf", "leaf.001", "", "Leaf", "a*b", "old leaf", "leaf"]
  square + names.map(name => "o stem\ng {name}\nf 1/1 2/2 3/3\n").join("") + "o root"
}

// The names of the faces that are marked.
fn marked_by(stacked: [Text]) -> List<Text> {
  found = parse(named_faces(), stacked: stacked)
  found.faces
    .filter(face => face.is_marked_stacked)
    .map(face => found.name_at(face.line).utf8_lossy())
}

expect marked_by([]).is_empty()
expect marked_by(["leaf"]) == ["leaf", "old leaf", "leaf"]
expect marked_by(["leaf*", "leaf"]) == ["leaf", "leaf.001", "old leaf", "leaf"]
expect marked_by(["old"]) == ["old leaf"]
expect marked_by(["old leaf", "a*b"]) == ["a*b", "old leaf"]

expect marked_by([each("*", "stem")])
  == ["", "leaf", "leaf.001", "", "Leaf", "a*b", "old leaf", "leaf"]

test "a pattern that matches no face is refused" {
  pattern: Text = each("", "lea", "LEAF", "*leaf", "l*f", "leaf**", "stem leaf", "root")
  expect marked_by(["leaf", pattern]) fails UnmatchedPattern { .. }
  expect parse("{square}f 1/1 2/2 3/3", stacked: ["*"]) fails UnmatchedPattern {
    option: :stacked,
    pattern: "*",
  }

  expect parse(square, stacked: [pattern]) fails NoTriangles {}
  expect parse(named_faces(), only: ["leaf", pattern]) fails UnmatchedPattern { option: :only, .. }
}

test "--only matches the faces that --stacked would, and neither does the other's job" {
  patterns: List<Text> = each(["leaf"], ["leaf*", "leaf"], ["old leaf", "a*b"], ["*"])
  marked = parse(named_faces(), stacked: patterns).faces
  chosen = parse(named_faces(), only: patterns).faces
  expect chosen.map(face => face.is_chosen) == marked.map(face => face.is_marked_stacked)
  expect not marked.any(face => face.is_chosen) and not chosen.any(face => face.is_marked_stacked)
}

data Statement { keyword: Str, words: List<Str> }

const face_statement = "f 1/1 2/2 3/3"
const name_words: List<Text> = ["arm", "armour", "body"]

fn some_words(edit rng: random.Rng) -> List<Str> {
  List.filled_by(rng.below(3), _ => name_words[rng.below(name_words.size)][..])
}

// All that a face can be matched by, found by looking back through the statements before it.
fn names_after(earlier: [Statement]) -> List<Text> {
  var names = List<Text>()
  if earlier.last_where(line => line.keyword == "o") is some(object) {
    names.push(object.words.join(" "))
  }

  if earlier.last_where(line => line.keyword != face_statement) is some(latest) {
    names.push(latest.words.join(" "))
    if latest.keyword == "g" {
      for group in latest.words { names.push(group) }
    }
  }

  names.filter(name => name != "")
}

fn fits_any(pattern: Str, names: [Text]) -> Bool {
  names.any(name => name == pattern or any end in 0..=name.size { "{name[..end]}*" == pattern })
}

test "a pattern matches just the faces with such a name, object or group" (seed: u64) {
  var rng = random.new(seed), text: Text = square, earlier = List<Statement>()
  var names_of_faces = List<List<Text>>()
  while names_of_faces.size < 6 {
    keyword = ["o", "g", face_statement][rng.below(3)]
    words = if keyword == face_statement { [] } else { some_words(edit rng) }
    if keyword == face_statement { names_of_faces.push(names_after(earlier)) }
    text.add("{keyword} {words.join("  ")}\n")
    earlier.push(Statement { keyword, words })
  }

  text.add("o arm\ng armour body")  // No face follows these.
  patterns = List.filled_by(1 + rng.below(2), _ => {
    some_words(edit rng).join(" ") + ["", "*"][rng.below(2)]
  })

  all_names = names_of_faces.flatten()
  if patterns.first_where(pattern => not fits_any(pattern, all_names)) is some(pattern) {
    expect parse(text, only: patterns) fails UnmatchedPattern { option: :only, pattern }
    expect parse(text, stacked: patterns) fails UnmatchedPattern { option: :stacked, pattern }
    return
  }

  expected = names_of_faces.map(names => patterns.any(pattern => fits_any(pattern, names)))
  expect parse(text, only: patterns).faces.map(face => face.is_chosen) == expected
  expect parse(text, stacked: patterns).faces.map(face => face.is_marked_stacked) == expected
}

test "names that aren't UTF-8 are told apart" {
  text = concat([square, "o ", [0xe8], "\nf 1/1 2/2 3/3\no ", [0xe9], "\nf 1/1 2/2 3/3"])
  found = parse(text, stacked: [system.decode_file_name([0xe9])])
  expect found.faces.map(face => face.is_marked_stacked) == [false, true]
}

fn fold_lines(input: Layout) -> List<(Int, Int)> {
  check.check(input, []).folds.map(((a, b)) => (input.faces[a.face].line, input.faces[b.face].line))
}

test "folds are in the order of their lines, wherever a face was cut" {
  (first, second) = each(("1/1 2/2", "3/3 4/4"), ("3/3 4/4", "1/1 2/2"))
  input = parse("{square}vt .2 .2\nf 1/1 2/2 3/3 4/4\nf {first} 1/5\nf {second} 3/5")
  expect fold_lines(input) == [(10, 11), (10, 12)]
}

test "a cut is an edge like any other, so a quad that's written twice has five folds" {
  expect fold_lines(parse("{square}f 1/1 2/2 3/3 4/4\nf 1/1 2/2 3/3 4/4")).size == 5
}

test "a cut joins two copies that share only the corners at its ends" {
  islands = ["1/1 6/2 3/3 8/4", "5/1 2/2 7/3 4/4"].map(other => {
    input = parse("{square}{"v 0 0 0\n".repeat(4)}f 1/1 2/2 3/3 4/4\nf {other}")
    check.check(input, []).island_count
  })

  // The square is cut along just one of its diagonals.
  expect islands.sorted() == [1, 2]
}
