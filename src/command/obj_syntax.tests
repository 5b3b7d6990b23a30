// How the command reads the statements, positions and faces of an OBJ file.
import server/scenarios { run_command }
import ../main { clean, faults, refusal, with_files, with_tool }
import ../samples { vertices }

const two_quads = "# exported\r\n" + """
  mtllib crate.mtl
  o crate
  v 0 0 0
  v 1 0 0
  v 1 1 0
  v 0 1 0
  vt 0.000000 -0.000000
  vt 0.500000 0.000000
  vt 0.500000 0.500000
  vt 0.000000 0.500000
  vn 0 0 1
  usemtl wood
  s off
  f 1/1/1 2/2/1 3/3/1 4/4/1
  g side
  v 2 0 0
  v 2 1 0
  vt 5e-01 0 0
  vt 1 0 0
  vt +1.0 .5 0
  vt 0.5000000000 0.05E1 0
  f 2/-4 -2/-3 -1/-2 3/-1
  l 1 2

  """

test "OBJ is chosen by the file's name or by --obj, and shares edges by position" with scenarios {
  files =
    ["crate.OBJ", "crate.obj", "crate.obj.txt", "crate_obj"].map(name => (name, two_quads.bytes))
  with_files(files, () => {
    for command in ["crate.OBJ", "crate.obj --round", "--obj crate_obj", "--obj", "--obj -"] {
      expect run_command(command, input: two_quads) == clean("4 triangles in 1 island")
    }

    for command in ["crate.obj.txt", "crate_obj", ""] {
      expect run_command(command, input: two_quads)
        == refusal("line 2: expected `sheet` or `triangle`")
    }
  })
}

const too_fine = vertices(6) + """
  vt 0.5 0
  vt 1.00000005 0
  vt 0.5 0.25
  vt -0.00000005 0.5
  vt 0.25 0.5
  vt 0 1.000000049
  f 1/1 2/2 3/3
  f 4/4 5/5 6/6
  """

test "an OBJ file that can't be read in full gets no report" with scenarios {
  unmapped =
    vertices(4) + "vt 0 0\nvt .5 0\nvt 0 .5\nvn 0 0 1\nf 1/1/1 2/2/1 3/3/1\nf 2//1 4//1 3//1\n"
  with_tool(() => {
    expect run_command("--obj", input: unmapped)
      == refusal("line 10: a corner has no texture position; expected VERTEX/POSITION")
    expect run_command("--obj", input: too_fine) == refusal(
      "line 8: a position isn't a whole number of ten-millionths; use --round to take the nearest"
    )
    expect run_command("--obj", input: "") == refusal("the layout has no triangles")
  })
}

test "with --round, the rounded positions are checked" with scenarios {
  with_tool(() => {
    expect run_command("--obj --round", input: too_fine) == faults([
      "straddle: island 1, line 13: the island spans sheets 1001 to 1002",
      "2 triangles in 2 islands: 1 fault",
    ])
  })
}

test "a position that only begins as a number is refused" with scenarios {
  v = each("1.#QNAN0", "1.#INF00", "-1.#IND00", "0.9#note")
  input = "v 0 0 0\nv 1 0 0\nv 0 1 0\nvt 0.1 0.1\nvt 0.9 0.1\nvt 0.1 {v}\nf 1/1 2/2 3/3\n"
  with_tool(() => {
    expect run_command(each("--obj", "--obj --round"), input: input)
      == refusal("line 6: a position has to be two decimals from -100 to 100")
  })
}

test "a lone CR can't hide a face behind a statement that's ignored" with scenarios {
  input = vertices(3) + "vt .1 .1\nvt .9 .1\nvt .1 .9\nf 1/1 2/2 3/3\nusemtl wood\rf 1/1 3/3 2/2\n"
  with_tool(() => {
    expect run_command("--obj", input: input)
      == refusal("line 8: a line has to end with LF or CR LF, and not with CR alone")
  })
}

test "a concave face doesn't overlap an island in its notch" with scenarios {
  input = vertices(11) + """
    vt .9 .3
    vt .3 .3
    vt .3 .9
    vt .1 .9
    vt .1 .1
    vt .5 .1
    vt .9 .1
    vt .4 .4
    vt .5 .4
    vt .5 .5
    vt .4 .5
    o bracket
    f 1/1 2/2 3/3 4/4 5/5 6/6 7/7
    o bolt
    f 8/8 9/9 10/10 11/11
    """
  with_tool(() => {
    expect run_command("--obj", input: input) == clean("7 triangles in 2 islands")
  })
}

test "a face that crosses itself has its line twice in a finding" with scenarios {
  input = vertices(4) + "vt .1 .1\nvt .3 .1\nvt .1 .3\nvt .3 .3\no bow\nf 1/1 2/2 3/3 4/4\n"
  with_tool(() => {
    expect run_command("--obj", input: input) == faults([
      "flipped: island 1, line 10 (bow): a patch of 1 triangle runs clockwise",
      "fold: island 1, lines 10 (bow) and 10 (bow): both lie on the same side of their shared edge",
      "overlap: island 1, lines 10 (bow) and 10 (bow): the triangles have area in common",
      "2 triangles in 1 island: 3 faults",
    ])
  })
}
