// What the command prints for islands that coincide.
import server/scenarios { run_command }
import ../main { faults, no_faults, with_tool }

test "an excused stack is listed, and isn't a fault" with scenarios {
  input = "sheet 64\ntriangle 1:0,0 2:8,0 3:0,8 stacked\ntriangle 4:0,0 5:8,0 6:0,8 stacked\n"
  with_tool(() => {
    expect run_command("", input: input) == no_faults([
      "stacked: islands 1 and 2, lines 2 and 3: excused, and checked as one island",
      "2 triangles in 2 islands: 0 faults",
    ])
  })
}

test "marked islands that are one unit off form no pile, and overlap" with scenarios {
  input = """
    sheet 64
    triangle 1:8,0 2:16,0 3:8,8 stacked
    triangle 4:8,0 5:17,0 6:8,8 stacked
    triangle 7:0,0 8:8,0 9:8,8
    """
  with_tool(() => {
    expect run_command("--halvings 0", input: input) == faults([
      "overlap: islands 1 and 2, lines 2 and 3: the triangles have area in common",
      "3 triangles in 3 islands: 1 fault",
    ])
  })
}

test "each unmarked copy is one fault" with scenarios {
  input = """
    sheet 64
    triangle 1:0,0 2:4,0 3:0,4
    triangle 4:4,0 5:0,4 6:0,0
    triangle 7:0,0 8:4,0 9:0,4
    """
  with_tool(() => {
    expect run_command("", input: input) == faults([
      "copy: islands 1 and 2, lines 2 and 3: they coincide, but aren't both marked as stacked",
      "copy: islands 1 and 3, lines 2 and 4: they coincide, but aren't both marked as stacked",
      "3 triangles in 3 islands: 2 faults",
    ])
  })
}

test "a stack is excused even if its pile begins with an unmarked island" with scenarios {
  input = """
    sheet 64
    triangle 1:0,0 2:4,0 3:0,4
    triangle 4:0,0 5:4,0 6:0,4 stacked
    triangle 7:0,0 8:4,0 9:0,4 stacked
    triangle 10:0,0 11:4,0 12:0,4
    """
  with_tool(() => {
    expect run_command("", input: input) == faults([
      "copy: islands 1 and 2, lines 2 and 3: they coincide, but aren't both marked as stacked",
      "copy: islands 1 and 4, lines 2 and 5: they coincide, but aren't both marked as stacked",
      "stacked: islands 2 and 3, lines 3 and 4: excused, and checked as one island",
      "4 triangles in 4 islands: 2 faults",
    ])
  })
}

test "only a pile's first island is close to a neighbor" with scenarios {
  input = """
    sheet 64
    triangle 1:0,0 2:4,0 3:0,4 stacked
    triangle 4:0,0 5:4,0 6:0,4
    triangle 7:0,0 8:4,0 9:0,4 stacked
    triangle 10:5,0 11:8,0 12:5,4
    """
  with_tool(() => {
    expect run_command("", input: input) == faults([
      "copy: islands 1 and 2, lines 2 and 3: they coincide, but aren't both marked as stacked",
      "close: islands 1 and 4, lines 2 and 5: first share a pixel at 8x8 (pixel 0,0 of sheet 0,0)",
      "stacked: islands 1 and 3, lines 2 and 4: excused, and checked as one island",
      "4 triangles in 4 islands: 2 faults",
    ])
  })
}

test "two piles overlap once, and their copies are in the order of the later island"
    with scenarios {
  input = """
    sheet 64
    triangle 1:0,0 2:4,0 3:0,4
    triangle 4:0,0 5:5,0 6:0,4
    triangle 7:0,0 8:5,0 9:0,4
    triangle 10:0,0 11:4,0 12:0,4
    """
  with_tool(() => {
    expect run_command("", input: input) == faults([
      "copy: islands 2 and 3, lines 3 and 4: they coincide, but aren't both marked as stacked",
      "copy: islands 1 and 4, lines 2 and 5: they coincide, but aren't both marked as stacked",
      "overlap: islands 1 and 2, lines 2 and 3: the triangles have area in common",
      "4 triangles in 4 islands: 3 faults",
    ])
  })
}

test "a mirrored copy is still flipped, and each copy straddles" with scenarios {
  input = """
    sheet 64
    triangle 1:60,0 2:68,0 3:60,4
    triangle 4:60,4 5:68,0 6:60,0
    """
  with_tool(() => {
    expect run_command("", input: input) == faults([
      "flipped: island 2, line 3: a patch of 1 triangle runs clockwise",
      "straddle: island 1, line 2: the island spans sheets 0,0 to 1,0",
      "straddle: island 2, line 3: the island spans sheets 0,0 to 1,0",
      "copy: islands 1 and 2, lines 2 and 3: they coincide, but aren't both marked as stacked",
      "2 triangles in 2 islands: 4 faults",
    ])
  })
}

test "each copy has its folds, but only the first overlaps itself" with scenarios {
  input = """
    sheet 64
    triangle 1:0,0 2:8,0 3:0,8
    triangle 2:8,0 4:2,2 3:0,8
    triangle 5:0,0 6:8,0 7:0,8
    triangle 6:8,0 8:2,2 7:0,8
    """
  with_tool(() => {
    expect run_command("", input: input) == faults([
      "flipped: island 1, line 3: a patch of 1 triangle runs clockwise",
      "flipped: island 2, line 5: a patch of 1 triangle runs clockwise",
      "fold: island 1, lines 2 and 3: both lie on the same side of their shared edge",
      "fold: island 2, lines 4 and 5: both lie on the same side of their shared edge",
      "copy: islands 1 and 2, lines 2 and 4: they coincide, but aren't both marked as stacked",
      "overlap: island 1, lines 2 and 3: the triangles have area in common",
      "4 triangles in 2 islands: 6 faults",
    ])
  })
}
