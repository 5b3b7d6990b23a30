// Words the findings for the person who has to mend the layout.
import printf
import ./check { Findings }
import ./crowding { ClosePair }
import ./layout { Layout }
import ./shapes { Place }

// `left_out` counts the faults that `--only` dropped from the findings.
pub fn each_line<E>(input: Layout, findings: Findings, left_out: Int, print: fn(Str) fails E) {
  for place in findings.collapsed {
    print("collapsed: {one(input, place)}: the triangle has no area")
  }

  for patch in findings.flipped {
    size = patch.triangle_count.with_noun("triangle", "triangles")
    print("flipped: {one(input, patch.first)}: a patch of {size} runs clockwise")
  }

  for (first, second) in findings.folds {
    print("fold: {two(input, first, second)}: both lie on the same side of their shared edge")
  }

  for straddle in findings.straddles {
    sheets = straddle.sheets
    low = sheet_name(input, sheets.left, sheets.bottom)
    high = sheet_name(input, sheets.right - 1, sheets.top - 1)
    print("straddle: {one(input, straddle.first)}: the island spans sheets {low} to {high}")
  }

  for (first, second) in findings.copies {
    print("copy: {two(input, first, second)}: they coincide, but aren't both marked as stacked")
  }

  for (first, second) in findings.overlaps {
    print("overlap: {two(input, first, second)}: the triangles have area in common")
  }

  for pair in findings.close {
    print(
      "close: {two(input, pair.first, pair.second)}: first share a pixel at {shared_pixel(input, pair)}"
    )
  }

  for (first, second) in findings.stacked {
    print("stacked: {two(input, first, second)}: excused, and checked as one island")
  }

  print(summary(findings, left_out))
}

fn one(input: Layout, place: Place) -> Text {
  line = input.faces[place.face].line
  "island {place.island}, line {line}{name_after(input, line)}"
}

fn two(input: Layout, first: Place, second: Place) -> Text {
  (a, b) = (input.faces[first.face].line, input.faces[second.face].line)
  lines = "lines {a}{name_after(input, a)} and {b}{name_after(input, b)}"
  if first.island == second.island { return "island {first.island}, {lines}" }
  "islands {first.island} and {second.island}, {lines}"
}

// What follows a line's number: the name of its face, if it has one.
fn name_after(input: Layout, line: Int) -> Text {
  name = input.name_at(line)
  if name.is_empty() { "" } else { " ({printf.replace_control_chars(name.utf8_lossy())})" }
}

// Modelling tools know a sheet by its UDIM number, but those only reach ten columns, from the
// origin.
fn sheet_name(input: Layout, u: Int, v: Int) -> Text {
  if input.format is :obj and 0 <= u <= 9 and v >= 0 { "{1001 + u + 10 * v}" } else { "{u},{v}" }
}

fn shared_pixel(input: Layout, pair: ClosePair) -> Text {
  side = pair.resolution
  pixel = "{pair.column.floor_mod(side)},{pair.row.floor_mod(side)}"
  sheet = sheet_name(input, pair.column.floor_div(side), pair.row.floor_div(side))
  "{side}x{side} (pixel {pixel} of sheet {sheet})"
}

fn summary(findings: Findings, left_out: Int) -> Text {
  triangles = findings.triangle_count.with_noun("triangle", "triangles")
  islands = findings.island_count.with_noun("island", "islands")
  totals = "{triangles} in {islands}: {findings.fault_count().with_noun("fault", "faults")}"
  if left_out == 0 { totals } else { "{totals} ({left_out.with_commas()} left out)" }
}
