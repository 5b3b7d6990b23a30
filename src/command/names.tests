// What an OBJ file's faces are called, and which of them a NAME of `--stacked` or `--only` matches.
import server/scenarios { run_command }
import ../main { faults, refusal, with_tool }
import ../samples { corners_on_sheets, vertices }

const leaves = vertices(16) + """
  vt .1 .1
  vt .3 .1
  vt .3 .3
  vt .1 .3
  o leaf
  f 1/1 2/2 3/3 4/4
  o leaf.001
  f 5/2 6/3 7/4 8/1
  o bud
  f 9/4 10/3 11/2 12/1
  o bud.001
  f 13/3 14/4 15/1 16/2
  """

test "--stacked marks faces by name, and copies coincide however they're written" with scenarios {
  with_tool(() => {
    expect run_command("--obj --stacked 'leaf*' --stacked bud", input: leaves) == faults([
      "flipped: island 3, line 26 (bud): a patch of 2 triangles runs clockwise",
      "copy: islands 1 and 4, lines 22 (leaf) and 28 (bud.001): they coincide, but aren't both marked as stacked",
      "stacked: islands 1 and 2, lines 22 (leaf) and 24 (leaf.001): excused, and checked as one island",
      "stacked: islands 1 and 3, lines 22 (leaf) and 26 (bud): excused, and checked as one island",
      "8 triangles in 4 islands: 2 faults",
    ])
    expect run_command("--obj --stacked bud --stacked twig", input: leaves)
      == refusal("--stacked twig matches no face")
  })
}

const corners_of_three_copies = vertices(9) + "vt 0.1 0.1\nvt 0.9 0.1\nvt 0.1 0.9\n"

test "--stacked marks faces by their objects and groups too" with scenarios {
  input = corners_of_three_copies + """
    o leaf
    g green
    f 1/1 2/2 3/3
    o twig
    g brown leaves
    f 4/1 5/2 6/3
    o dead leaf
    f 7/1 8/2 9/3
    """
  with_tool(() => {
    expect run_command("--obj --stacked 'lea*'", input: input) == faults([
      "copy: islands 1 and 3, lines 15 (green) and 20 (dead leaf): they coincide, but aren't both marked as stacked",
      "stacked: islands 1 and 2, lines 15 (green) and 18 (brown leaves): excused, and checked as one island",
      "3 triangles in 3 islands: 1 fault",
    ])
  })
}

test "--only chooses the faces of an object that are in a group" with scenarios {
  input = corners_on_sheets(2) + "o lid\nf 1/1 2/2 3/3\ng hinge\nf 4/4 6/6 5/5\n"
  with_tool(() => {
    expect run_command("--obj --only lid", input: input) == faults([
      "flipped: island 2, line 16 (hinge): a patch of 1 triangle runs clockwise",
      "2 triangles in 2 islands: 1 fault",
    ])
  })
}

test "each word of a `g` line is a group, but an object's name is whole" with scenarios {
  input = corners_on_sheets(4) + """
    g arm
    f 1/1 2/2 3/3
    g body arm
    f 4/4 6/6 5/5
    g armour
    f 7/7 9/9 8/8
    o left arm
    f 10/10 12/12 11/11
    """
  with_tool(() => {
    expect run_command("--obj --only arm", input: input) == faults([
      "flipped: island 2, line 28 (body arm): a patch of 1 triangle runs clockwise",
      "4 triangles in 4 islands: 1 fault (2 left out)",
    ])
  })
}

test "an `o` line ends an object and its groups, and a `g` line ends no object" with scenarios {
  input = corners_on_sheets(5) + """
    o lid
    g
    f 1/1 3/3 2/2
    o
    f 4/4 6/6 5/5
    g trim
    f 7/7 9/9 8/8
    o base
    f 10/10 12/12 11/11
    g side
    f 13/13 15/15 14/14
    """
  with_tool(() => {
    expect run_command("--obj --only lid --only trim", input: input) == faults([
      "flipped: island 1, line 33: a patch of 1 triangle runs clockwise",
      "flipped: island 3, line 37 (trim): a patch of 1 triangle runs clockwise",
      "5 triangles in 5 islands: 2 faults (3 left out)",
    ])
  })
}

test "a # inside a name is part of it, and one that begins a word is a comment" with scenarios {
  input = corners_of_three_copies + """
    o leaf
    f 1/1 2/2 3/3
    o leaf#2
    f 4/1 5/2 6/3
    o leaf #3
    f 7/1 8/2 9/3
    #done
    v 1.#QNAN0 0 0
    vt 0.5 0.5 -1.#IND00
    """
  unmarked = "copy: islands 1 and 2, lines 14 (leaf) and 16 (leaf#2): they coincide, but aren't both marked as stacked"
  with_tool(() => {
    expect run_command("--obj --stacked leaf", input: input) == faults([
      unmarked,
      "stacked: islands 1 and 3, lines 14 (leaf) and 18 (leaf): excused, and checked as one island",
      "3 triangles in 3 islands: 1 fault",
    ])
    expect run_command("--obj --only 'leaf#2'", input: input)
      == faults([unmarked, "3 triangles in 3 islands: 1 fault (1 left out)"])
  })
}

test "a name can't drive the terminal, and needn't be UTF-8" with scenarios {
  input = concat(["v 0 0 0\nvt 0 0\no é", [0x1b], "[2J", [0xe9], "\nf 1/1 1/1 1/1"])
  with_tool(() => {
    expect run_command("--obj", input: input) == faults([
      "collapsed: island 1, line 4 (é\u{fffd}[2J\u{fffd}): the triangle has no area",
      "1 triangle in 1 island: 1 fault",
    ])
  })
}

test "an escape sequence at the end of a name is shown, and not obeyed" with scenarios {
  input = vertices(3) + "vt .1 .1\nvt .9 .1\nvt .1 .9\no lid\u{1b}[2J\nf 1/1 3/3 2/2\n"
  with_tool(() => {
    expect run_command("--obj", input: input) == faults([
      "flipped: island 1, line 8 (lid\u{fffd}[2J): a patch of 1 triangle runs clockwise",
      "1 triangle in 1 island: 1 fault",
    ])
  })
}
