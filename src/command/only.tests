// Which findings `--only` keeps, and how it counts the rest.
import random
import server/scenarios { run_command }
import ../generators
import ../layout { Face }
import ../main { faults, no_faults, numbers_in, refusal, with_files, with_tool }
import ../samples { vertices }

const six_parts = vertices(20) + """
  vt .09 .299
  vt .1 .3
  vt .09 .301
  vt .1003 .3
  vt .11 .299
  vt .11 .301
  vt .5 .5
  vt .5 .6
  vt .6 .6
  vt .6 .5
  vt .7 .1
  vt .8 .1
  vt .7 .2
  vt .72 .12
  vt .82 .12
  vt .72 .22
  vt .1 .7
  vt .2 .7
  vt .2 .8
  vt .1 .8
  o lid
  f 1/1 2/2 3/3
  o hinge
  f 4/4 5/5 6/6
  o strap.left
  f 7/7 8/8 9/9 10/10
  o bolt
  f 11/11 12/12 13/13
  o nut
  f 14/14 15/15 16/16
  o handle
  f 17/17 18/18 19/19 20/20
  """

test "--only keeps a finding between a chosen island and another" with scenarios {
  with_files([("chest.obj", six_parts.bytes)], () => {
    expect run_command("chest.obj --only hinge") == faults([
      "close: islands 1 and 2, lines 42 (lid) and 44 (hinge): first share a pixel at 1024x1024 (pixel 102,307 of sheet 1001)",
      "8 triangles in 6 islands: 1 fault (2 left out)",
    ])
  })
}

test "faults in other islands are counted, and don't fail the check" with scenarios {
  with_tool(() => {
    expect run_command("--obj --only handle", input: six_parts)
      == no_faults(["8 triangles in 6 islands: 0 faults (3 left out)"])
  })
}

test "--only may be repeated, and each NAME has to match" with scenarios {
  with_tool(() => {
    expect run_command("--obj --only nut --only 'strap*' --only bolt", input: six_parts) == faults([
      "flipped: island 3, line 46 (strap.left): a patch of 2 triangles runs clockwise",
      "overlap: islands 4 and 5, lines 48 (bolt) and 50 (nut): the triangles have area in common",
      "8 triangles in 6 islands: 2 faults (1 left out)",
    ])
    expect run_command("--obj --only lid --only Hinge", input: six_parts)
      == refusal("--only Hinge matches no face")
  })
}

test "a bad line is refused even in an object that isn't chosen" with scenarios {
  with_tool(() => {
    expect run_command("--obj --only lid", input: "{six_parts}\nf 1/1 2/2")
      == refusal("line 53: a face needs three corners or more")
  })
}

const trimmed_panel = vertices(13) + """
  vt .08 .3
  vt .09 .299
  vt .09 .301
  vt .1 .3
  vt .1003 .3
  vt .11 .299
  vt .11 .301
  vt .999 .5
  vt 1.001 .5
  vt 1 .501
  vt .5 .5
  vt .6 .5
  vt .7 .5
  g panel
  f 1/1 2/2 3/3
  g trim
  f 2/2 4/4 3/3
  g
  f 5/5 6/6 7/7
  g
  f 8/8 9/9 10/10
  g tag
  f 11/11 12/12 13/13
  """

test "any face chooses its island, even if a finding names another" with scenarios {
  with_tool(() => {
    expect run_command("--obj --only panel", input: trimmed_panel) == faults([
      "close: islands 1 and 2, lines 30 (trim) and 32: first share a pixel at 1024x1024 (pixel 102,307 of sheet 1001)",
      "5 triangles in 4 islands: 1 fault (2 left out)",
    ])
  })
}

test "a collapsed face can be chosen, and one with no name can't" with scenarios {
  with_tool(() => {
    expect run_command("--obj --only '*'", input: trimmed_panel) == faults([
      "collapsed: island 4, line 36 (tag): the triangle has no area",
      "close: islands 1 and 2, lines 30 (trim) and 32: first share a pixel at 1024x1024 (pixel 102,307 of sheet 1001)",
      "5 triangles in 4 islands: 2 faults (1 left out)",
    ])
  })
}

const leaves_and_buds = vertices(15) + """
  vt .1 .1
  vt .2 .1
  vt .1 .2
  vt .5 .5
  vt .6 .5
  vt .5 .6
  o leaf
  f 1/1 2/2 3/3
  o leaf.001
  f 4/1 5/2 6/3
  o leaf.002
  f 7/1 8/2 9/3
  o bud
  f 10/4 11/5 12/6
  o bud.001
  f 13/4 14/5 15/6
  """

test "a stacked line isn't counted, whether it's printed or not" with scenarios {
  command = "--obj --stacked leaf --stacked leaf.001 --stacked 'bud*' --only 'leaf*'"
  with_tool(() => {
    expect run_command(command, input: leaves_and_buds) == faults([
      "copy: islands 1 and 3, lines 23 (leaf) and 27 (leaf.002): they coincide, but aren't both marked as stacked",
      "stacked: islands 1 and 2, lines 23 (leaf) and 25 (leaf.001): excused, and checked as one island",
      "5 triangles in 5 islands: 1 fault",
    ])
  })
}

test "an excused island isn't called clean while it lies on an unmarked copy" with scenarios {
  with_tool(() => {
    later_unmarked = "--obj --stacked leaf --stacked leaf.001 --stacked 'bud*' --only leaf.001"
    expect run_command(later_unmarked, input: leaves_and_buds) == faults([
      "copy: islands 1 and 3, lines 23 (leaf) and 27 (leaf.002): they coincide, but aren't both marked as stacked",
      "stacked: islands 1 and 2, lines 23 (leaf) and 25 (leaf.001): excused, and checked as one island",
      "5 triangles in 5 islands: 1 fault",
    ])

    first_unmarked = "--obj --stacked 'leaf.*' --only leaf.002"
    expect run_command(first_unmarked, input: leaves_and_buds) == faults([
      "copy: islands 1 and 2, lines 23 (leaf) and 25 (leaf.001): they coincide, but aren't both marked as stacked",
      "stacked: islands 2 and 3, lines 25 (leaf.001) and 27 (leaf.002): excused, and checked as one island",
      "5 triangles in 5 islands: 1 fault (1 left out)",
    ])
  })
}

// A pile of leaves a, b and c, on lines 26, 28 and 30. A twig overlaps it, and a bud is close to
// it.
const crowded_pile = vertices(15) + """
  vt .09 .299
  vt .1 .3
  vt .09 .301
  vt .08 .299
  vt .091 .3
  vt .08 .301
  vt .1003 .3
  vt .11 .299
  vt .11 .301
  o a
  f 1/1 2/2 3/3
  o b
  f 4/1 5/2 6/3
  o c
  f 7/1 8/2 9/3
  o twig
  f 10/4 11/5 12/6
  o bud
  f 13/7 14/8 15/9
  """

test "a chosen copy gets the overlaps and close pairs of its pile's first island" with scenarios {
  with_tool(() => {
    expect run_command("--obj --stacked '*' --only c", input: crowded_pile) == faults([
      "overlap: islands 1 and 4, lines 26 (a) and 32 (twig): the triangles have area in common",
      "close: islands 1 and 5, lines 26 (a) and 34 (bud): first share a pixel at 1024x1024 (pixel 102,307 of sheet 1001)",
      "stacked: islands 1 and 3, lines 26 (a) and 30 (c): excused, and checked as one island",
      "5 triangles in 5 islands: 2 faults",
    ])
    expect run_command("--obj --halvings 0 --only c", input: crowded_pile) == faults([
      "copy: islands 1 and 3, lines 26 (a) and 30 (c): they coincide, but aren't both marked as stacked",
      "overlap: islands 1 and 4, lines 26 (a) and 32 (twig): the triangles have area in common",
      "5 triangles in 5 islands: 2 faults (1 left out)",
    ])
  })
}

test "choosing a pile's neighbor doesn't choose the pile" with scenarios {
  with_tool(() => {
    expect run_command("--obj --only twig", input: crowded_pile) == faults([
      "overlap: islands 1 and 4, lines 26 (a) and 32 (twig): the triangles have area in common",
      "5 triangles in 5 islands: 1 fault (3 left out)",
    ])
  })
}

const twig_on_pile = vertices(12) + """
  vt .1 .1
  vt .2 .1
  vt .1 .2
  vt .12 .12
  vt .3 .12
  vt .12 .3
  o a
  f 1/1 2/2 3/3
  o b
  f 4/1 5/2 6/3
  o c
  f 7/1 8/2 9/3
  o twig
  f 10/4 11/5 12/6
  """

test "an excused island gets its stack's copy line and its pile's overlap" with scenarios {
  with_tool(() => {
    expect run_command("--obj --stacked b --stacked c --only c", input: twig_on_pile) == faults([
      "copy: islands 1 and 2, lines 20 (a) and 22 (b): they coincide, but aren't both marked as stacked",
      "overlap: islands 1 and 4, lines 20 (a) and 26 (twig): the triangles have area in common",
      "stacked: islands 2 and 3, lines 22 (b) and 24 (c): excused, and checked as one island",
      "4 triangles in 4 islands: 2 faults",
    ])
  })
}

test "of the NAMEs that match no face, --stacked's first is given before --only's" with scenarios {
  command = "--obj --only root --stacked a --stacked bark --stacked moss"
  with_tool(() => {
    expect run_command(command, input: twig_on_pile) == refusal("--stacked bark matches no face")
  })
}

// Each face is an object of its own, named by its mark and its number.
fn written_as_obj(faces: [Face]) -> Text {
  var text = vertices(50)
  for at, face in faces {
    for corner in face.corners {
      text.add("vt {corner.position.u}e-1 {corner.position.v}e-1\n")
    }

    text.add("o {if face.is_marked_stacked { "marked" } else { "plain" }}{at}\nf")
    for i, corner in face.corners { text.add(" {corner.vertex + 1}/{i - 3}") }
    text.add("\n")
  }

  text
}

test "--only prints lines of the full report in order, and its totals add up" with scenarios {
  set_time_limit(120s)
  with_tool(() => {
    var rng = random.new(4)
    for _ in 0..150 {
      faces = generators.scattered_faces(edit rng)
      if not faces.any(face => face.is_marked_stacked) { continue }
      input = written_as_obj(faces)
      names = input.lines().filter_map(line => line.strip_prefix("o "))
      command = "--obj --stacked 'marked*'"
      full = run_command(command, input: input)
      expect run_command("{command} --only '*'", input: input) == full

      narrowed = run_command("{command} --only {names[rng.below(names.size)]}", input: input)
      var all_lines = full.stdout.lines(), lines = narrowed.stdout.lines(), next = 0
      totals = numbers_in(all_lines.pop() else panic("every report ends with its totals"))
      summary = lines.pop() else panic("every report ends with its totals")
      for line in lines {
        skipped = all_lines[next..].find(line) else panic("a line is new, or out of order")
        next += skipped + 1
      }

      printed = lines.count(line => not line.starts_with("stacked"))
      left_out: List<Int> = if printed == totals[2] { [] } else { [totals[2] - printed] }
      expect numbers_in(summary) == [totals[0], totals[1], printed] + left_out
      expect narrowed.stderr == "" and narrowed.exit_code == if printed == 0 { 0 } else { 1 }
    }
  })
}
