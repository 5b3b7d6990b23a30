// These tests run the real main on a simulated machine.
import server/scenarios { CommandResult, run_command }

const one_triangle = "sheet 64\ntriangle 1:0,0 2:8,0 3:0,8\n"

fn with_tool(scene: fn()) {
  scenarios.run(main, autostart: false, files: [("clean.uv", one_triangle)], scene)
}

test "a layout comes from a file or from standard input" with scenarios {
  with_tool(() => {
    clean = CommandResult { stdout: "1 triangle in 1 island: 0 faults\n" }
    expect run_command("clean.uv") == clean
    expect run_command("", input: one_triangle) == clean
    expect run_command("-", input: one_triangle.replace("\n", "\r\n")) == clean
  })
}

fn refusal(message: Str) -> CommandResult {
  CommandResult { exit_code: 2, stderr: "uvcheck: {message}\n" }
}

test "input that can't be read in full gets no report" with scenarios {
  with_tool(() => {
    expect run_command("missing.uv") == refusal("\"missing.uv\": no such file or folder")
    expect run_command("", input: "") == refusal("line 1: the file has to begin with `sheet SIDE`")
    expect run_command("", input: "{one_triangle}tri")
      == refusal("line 3: expected `sheet` or `triangle`")
  })
}

fn faults(lines: [Str]) -> CommandResult {
  CommandResult { exit_code: 1, stdout: lines.join("\n") + "\n" }
}

test "a fault on the last line is never passed over, whichever call fails" with scenarios {
  padding = "#{" ".repeat(100_000)}\n".repeat(3)
  text = "{one_triangle}{padding}triangle 4:20,20 5:20,28 6:28,20\n"
  scenarios.run(main, autostart: false, files: [("long.uv", text)], () => {
    outcome = simulate(only: [:error], () => run_command("long.uv"))
    if outcome.stderr.starts_with("uvcheck: \"long.uv\": ") {
      expect outcome.exit_code == 2 and outcome.stdout == ""
    } else if outcome.stderr.starts_with("uvcheck: the report is incomplete: ") {
      expect outcome.exit_code == 3
    } else {
      expect outcome == faults([
        "flipped: island 2, line 6: a patch of 1 triangle runs clockwise",
        "2 triangles in 2 islands: 1 fault",
      ])
    }
  })
}

test "each fault is reported with its island and its lines" with scenarios {
  input = "{one_triangle}triangle 2:8,0 4:1,1 3:0,8\ntriangle 5:40,40 6:41,41 7:42,42\n"
    + "triangle 8:60,-4 9:70,-4 10:60,4\n"
  with_tool(() => {
    expect run_command("", input: input) == faults([
      "collapsed: island 2, line 4: the triangle has no area",
      "flipped: island 1, line 3: a patch of 1 triangle runs clockwise",
      "fold: island 1, lines 2 and 3: both lie on the same side of their shared edge",
      "straddle: island 3, line 5: the island spans sheets 0,-1 to 1,0",
      "overlap: island 1, lines 2 and 3: the triangles have area in common",
      "4 triangles in 3 islands: 5 faults",
    ])
  })
}

test "an excused stack is listed, and isn't a fault" with scenarios {
  input = "sheet 64\ntriangle 1:0,0 2:8,0 3:0,8 stacked\ntriangle 4:0,0 5:8,0 6:0,8 stacked\n"
  stdout = """
    stacked: islands 1 and 2, lines 2 and 3: excused, and checked as one island
    2 triangles in 2 islands: 0 faults

    """
  with_tool(() => {
    expect run_command("", input: input) == CommandResult { stdout }
  })
}

test "the options choose the resolutions at which a pair is close" with scenarios {
  input = "sheet 64\ntriangle 1:-64,64 2:-56,64 3:-64,72\ntriangle 4:-56,64 5:-48,64 6:-56,72\n"
  with_tool(() => {
    expect run_command("", input: input) == faults([
      "close: islands 1 and 2, lines 2 and 3: first share a pixel at 4x4 (pixel 0,0 of sheet -1,1)",
      "2 triangles in 2 islands: 1 fault",
    ])

    clean = CommandResult { stdout: "2 triangles in 2 islands: 0 faults\n" }
    expect run_command(each("--halvings 3", "--resolution 128"), input: input) == clean
  })
}

test "an option that's out of range is refused" with scenarios {
  option = each("--halvings -1", "--resolution 0", "--resolution 1000000001")
  with_tool(() => {
    outcome = run_command("clean.uv {option}")
    expect outcome.exit_code == 2 and outcome.stdout == ""
  })
}

const crate: [u8] = embed "../examples/crate.uv"

test "the example in README.md" with scenarios {
  with_tool(() => {
    expect run_command("", input: crate) == faults([
      "flipped: island 3, line 13: a patch of 1 triangle runs clockwise",
      "fold: island 3, lines 12 and 13: both lie on the same side of their shared edge",
      "straddle: island 4, line 16: the island spans sheets 0,0 to 1,0",
      "overlap: island 3, lines 12 and 13: the triangles have area in common",
      "close: islands 1 and 2, lines 4 and 8: first share a pixel at 128x128 (pixel 32,0 of sheet 0,0)",
      "stacked: islands 5 and 6, lines 19 and 20: excused, and checked as one island",
      "9 triangles in 6 islands: 5 faults",
    ])
  })
}
