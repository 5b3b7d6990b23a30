// How the command words its findings: their islands, lines, sheets and totals.
import random
import server/scenarios { run_command }
import ../check
import ../crowding
import ../generators
import ../layout { Layout }
import ../main { faults, numbers_in, refusal, with_tool }
import ../samples { one_triangle, vertices }
import ../shapes { Place }

test "each fault is reported with its island and its lines" with scenarios {
  input = "{one_triangle}triangle 2:8,0 4:1,1 3:0,8\ntriangle 5:40,40 6:41,41 7:42,42\n"
    + "triangle 8:60,-4 9:70,-4 10:60,4\n"
  with_tool(() => {
    expect run_command("", input: input) == faults([
      "collapsed: island 2, line 4: the triangle has no area",
      "flipped: island 1, line 3: a patch of 1 triangle runs clockwise",
      "fold: island 1, lines 2 and 3: both lie on the same side of their shared edge",
      "straddle: island 3, line 5: the island spans sheets 0,-1 to 1,0",
      "overlap: island 1, lines 2 and 3: the triangles have area in common",
      "4 triangles in 3 islands: 5 faults",
    ])
  })
}

test "collapsed triangles count as triangles, and the last line needs no ending" with scenarios {
  input = "sheet 64\ntriangle 1:0,0 2:2,0 3:4,0\ntriangle 4:0,0 5:2,0 6:4,0"
  with_tool(() => {
    expect run_command("", input: input) == faults([
      "collapsed: island 1, line 2: the triangle has no area",
      "collapsed: island 2, line 3: the triangle has no area",
      "2 triangles in 2 islands: 2 faults",
    ])
  })
}

test "a fold on an edge of three triangles names the two on the same side" with scenarios {
  input = "{one_triangle}triangle 2:8,0 4:8,8 3:0,8\ntriangle 2:8,0 5:9,9 3:0,8\n"
  with_tool(() => {
    expect run_command("", input: input) == faults([
      "fold: island 1, lines 3 and 4: both lie on the same side of their shared edge",
      "overlap: island 1, lines 3 and 4: the triangles have area in common",
      "3 triangles in 1 island: 2 faults",
    ])
  })
}

test "a sliver is close to an island in a pixel that it barely covers" with scenarios {
  input = """
    sheet 1000000000
    triangle 1:0,0 2:1000000000,999999999 3:1000000000,1000000000
    triangle 4:700000000,300000000 5:710000000,300000000 6:700000000,310000000
    triangle 7:300000000,700000000 8:310000000,700000000 9:300000000,710000000
    """
  with_tool(() => {
    expect run_command("--resolution 4 --halvings 0", input: input) == faults([
      "close: islands 1 and 2, lines 2 and 3: first share a pixel at 4x4 (pixel 2,1 of sheet 0,0)",
      "3 triangles in 3 islands: 1 fault",
    ])
  })
}

test "findings give each face's name, and a sheet's UDIM number if it has one" with scenarios {
  input = vertices(12) + """
    vt 1.09 1.299
    vt 1.1 1.3
    vt 1.09 1.301
    vt 1.1003 1.3
    vt 1.11 1.299
    vt 1.11 1.301
    vt -0.001 0.5
    vt 0.001 0.5
    vt 0 0.501
    vt 9.999 2.5
    vt 10.001 2.5
    vt 10 2.501
    o lid
    f 1/1 2/2 3/3
    g  door   hinge # brass
    f 4/4 5/5 6/6
    g
    f 7/7 8/8 9/9
    o strap
    f 10/10 11/11 12/12
    """
  with_tool(() => {
    expect run_command("--obj", input: input) == faults([
      "straddle: island 3, line 30: the island spans sheets -1,0 to 1001",
      "straddle: island 4, line 32 (strap): the island spans sheets 1030 to 10,2",
      "close: islands 1 and 2, lines 26 (lid) and 28 (door hinge): first share a pixel at 1024x1024 (pixel 102,307 of sheet 1012)",
      "4 triangles in 4 islands: 3 faults",
    ])
  })
}

test "UDIM numbers go up without end, but not down" with scenarios {
  input = vertices(3) + "vt 0 -100\nvt 10 100\nvt 0 100\nf 1/1 2/2 3/3"
  with_tool(() => {
    expect run_command("--obj", input: input) == faults([
      "straddle: island 1, line 7: the island spans sheets 0,-100 to 2000",
      "1 triangle in 1 island: 1 fault",
    ])
  })
}

// Writes each face on its own line of the file, with blank lines, comments and spaces of all kinds.
fn written(input: Layout, edit rng: random.Rng) -> Text {
  var text = "sheet {input.sheet_side}", line = 1
  for face in input.faces {
    for _ in line..face.line { text.add(["\n", "\r\n", " # stacked\n"][rng.below(3)]) }
    line = face.line
    text.add(["triangle", " triangle", "\ttriangle\t"][rng.below(3)])
    for corner in face.corners {
      text.add(" {corner.vertex}:{corner.position.u},{corner.position.v}")
    }

    if face.is_marked_stacked { text.add(" stacked") }
  }

  text
}

// A line of the report, as its first word and its numbers.
type Gist = (Text, List<Int>)

fn both(lines: [Int], a: Place, b: Place) -> List<Int> {
  if a.island == b.island {
    [a.island, lines[a.face], lines[b.face]]
  } else {
    [a.island, b.island, lines[a.face], lines[b.face]]
  }
}

fn gists_of(found: check.Findings, lines: [Int]) -> List<Gist> {
  var gists = List<Gist>()
  for place in found.collapsed { gists.push(("collapsed", [place.island, lines[place.face]])) }
  for patch in found.flipped {
    gists.push(("flipped", [patch.first.island, lines[patch.first.face], patch.triangle_count]))
  }

  for (a, b) in found.folds { gists.push(("fold", both(lines, a, b))) }
  for straddle in found.straddles {
    (place, span) = (straddle.first, straddle.sheets)
    gists.push(
      (
        "straddle",
        [place.island, lines[place.face], span.left, span.bottom, span.right - 1, span.top - 1],
      )
    )
  }

  for (a, b) in found.copies { gists.push(("copy", both(lines, a, b))) }
  for (a, b) in found.overlaps { gists.push(("overlap", both(lines, a, b))) }
  for pair in found.close {
    side = pair.resolution
    (across, up) = (pair.column.floor_div(side), pair.row.floor_div(side))
    pixel: List<Int> = [side, side, pair.column - across * side, pair.row - up * side, across, up]
    gists.push(("close", both(lines, pair.first, pair.second) + pixel))
  }

  for (a, b) in found.stacked { gists.push(("stacked", both(lines, a, b))) }
  gists
}

test "the command reports all that's found in a layout, at the resolutions asked for"
    with scenarios {
  set_time_limit(120s)
  with_tool(() => {
    var rng = random.new(3)
    for _ in 0..300 {
      var faces = generators.scattered_faces(edit rng)
      for edit face in faces { face.line = 2 * face.line + 2 + rng.below(2) }
      input = Layout { sheet_side: 6 + rng.below(7), faces }
      (full, halvings) = (1 + rng.below(1 << rng.below(30)), rng.below(32))
      found = check.check(input, crowding.resolutions(full, halvings))
      expected = gists_of(found, input.faces.map(face => face.line))
      fault_count = expected.count(gist => gist.0 != "stacked")

      outcome =
        run_command("--resolution {full} --halvings {halvings}", input: written(input, edit rng))
      if input.faces.is_empty() {
        expect outcome == refusal("the layout has no triangles")
        continue
      }

      var lines = outcome.stdout.lines()
      summary = lines.pop() else panic("every report ends with its totals")
      expect lines.map(line => ("{line.cut(':').0}", numbers_in(line))) == expected
      expect numbers_in(summary) == [input.faces.size, found.island_count, fault_count]
      expect outcome.stderr == "" and outcome.exit_code == if fault_count == 0 { 0 } else { 1 }
    }
  })
}
