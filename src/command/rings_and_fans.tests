// Rings and fans, in which the bounds of islands or triangles overlap though their areas needn't.
import server/scenarios { run_command }
import ../main { clean, faults, with_tool }

// A square ring that's `inset` from the border of a sheet of 64. Its outer vertices are numbered
// from `first`, and then its inner ones.
fn ring(first: Int, inset: Int, width: Int) -> Text {
  var corners = List<Text>(), triangles = ""
  for low in [inset, inset + width] {
    high = 64 - low
    for (u, v) in [(low, low), (high, low), (high, high), (low, high)] {
      corners.push("{first + corners.size}:{u},{v}")
    }
  }

  for side in 0..4 {
    next = (side + 1) % 4
    triangles.add("triangle {corners[side]} {corners[next]} {corners[4 + next]}\n")
    triangles.add("triangle {corners[side]} {corners[4 + next]} {corners[4 + side]}\n")
  }

  triangles
}

test "nested rings are clean" with scenarios {
  input = "sheet 64\n{ring(10, 0, 4)}{ring(20, 8, 4)}{ring(30, 16, 4)}"
  with_tool(() => {
    expect run_command("--halvings 2", input: input) == clean("24 triangles in 3 islands")
  })
}

test "an island in a ring's hole can be close to the ring" with scenarios {
  input = "sheet 64\n{ring(10, 0, 6)}triangle 20:33,7 21:35,7 22:33,9\n"
  with_tool(() => {
    expect run_command("--halvings 2", input: input) == faults([
      "close: islands 1 and 2, lines 3 and 10: first share a pixel at 16x16 (pixel 8,1 of sheet 0,0)",
      "9 triangles in 2 islands: 1 fault",
    ])
  })
}

test "an island inside two rings overlaps just the one that it lies on" with scenarios {
  input = "sheet 64\n{ring(10, 0, 4)}{ring(20, 8, 4)}triangle 30:30,11 31:34,14 32:30,14\n"
  with_tool(() => {
    expect run_command("--halvings 0", input: input) == faults([
      "overlap: islands 2 and 3, lines 11 and 18: the triangles have area in common",
      "17 triangles in 3 islands: 1 fault",
    ])
  })
}

test "a fan is clean if it closes, and overlaps itself if it goes further" with scenarios {
  open_fan = """
    sheet 64
    triangle 0:32,32 1:56,32 2:48,48
    triangle 0:32,32 2:48,48 3:32,56
    triangle 0:32,32 3:32,56 4:16,48
    triangle 0:32,32 4:16,48 5:8,32
    triangle 0:32,32 5:8,32 6:16,16
    triangle 0:32,32 6:16,16 7:32,8
    triangle 0:32,32 7:32,8 8:48,16
    """
  with_tool(() => {
    expect run_command("--halvings 4", input: "{open_fan}\ntriangle 0:32,32 8:48,16 1:56,32\n")
      == clean("8 triangles in 1 island")
    expect run_command("--halvings 4", input: "{open_fan}\ntriangle 0:32,32 8:48,16 9:55,33\n")
      == faults([
        "overlap: island 1, lines 2 and 9: the triangles have area in common",
        "8 triangles in 1 island: 1 fault",
      ])
  })
}
