// Runs the real main on a simulated machine. The tests of its options and of README.md's examples
// are here. Those in command/ take one subject each, and share these helpers.
import server/scenarios { CommandResult, run_command }
import ./samples { chest, crate, one_triangle, vertices }

pub fn with_files(files: [(Str, [u8])], scene: fn()) {
  scenarios.run(main, autostart: false, files: files, scene)
}

pub fn with_tool(scene: fn()) { with_files([("clean.uv", one_triangle)], scene) }

// What a run gives if it prints these lines, and has no fault to report.
pub fn no_faults(lines: [Str]) -> CommandResult {
  CommandResult { stdout: lines.join("\n") + "\n" }
}

pub fn clean(totals: Str) -> CommandResult { no_faults(["{totals}: 0 faults"]) }

pub fn faults(lines: [Str]) -> CommandResult { CommandResult { ..no_faults(lines), exit_code: 1 } }

pub fn refusal(message: Str) -> CommandResult {
  CommandResult { exit_code: 2, stderr: "uvcheck: {message}\n" }
}

pub fn numbers_in(line: Str) -> List<Int> {
  line.bytes
    .split_where(byte => byte != '-' and not byte.is_digit())
    .filter_map(word => word.to_int())
}

test "a layout comes from a file or from standard input" with scenarios {
  with_tool(() => {
    expected = clean("1 triangle in 1 island")
    expect run_command("clean.uv") == expected
    expect run_command("", input: one_triangle) == expected
    expect run_command("-", input: one_triangle.replace("\n", "\r\n")) == expected
  })
}

test "the options choose the resolutions at which a pair is close" with scenarios {
  input = "sheet 64\ntriangle 1:-64,64 2:-56,64 3:-64,72\ntriangle 4:-56,64 5:-48,64 6:-56,72\n"
  with_tool(() => {
    expect run_command("", input: input) == faults([
      "close: islands 1 and 2, lines 2 and 3: first share a pixel at 4x4 (pixel 0,0 of sheet -1,1)",
      "2 triangles in 2 islands: 1 fault",
    ])

    expect run_command(each("--halvings 3", "--resolution 128"), input: input)
      == clean("2 triangles in 2 islands")
  })
}

test "halvings can reach an odd resolution, whose pixels have new borders" with scenarios {
  input = "sheet 60\ntriangle 1:-32,60 2:-30,60 3:-32,62\ntriangle 4:-30,60 5:-28,60 6:-30,62\n"
  with_tool(() => {
    expect run_command("--resolution 12 --halvings 2 -", input: input) == faults([
      "close: islands 1 and 2, lines 2 and 3: first share a pixel at 3x3 (pixel 1,0 of sheet -1,1)",
      "2 triangles in 2 islands: 1 fault",
    ])
  })
}

test "an OBJ sheet is 4096 pixels wide, unless --resolution is given" with scenarios {
  input = vertices(3) + """
    vt 0 0
    vt .0001 0
    vt 0 .0001
    vt .0002 0
    vt .0002 .0001
    f 1/1 2/2 3/3
    f 1/2 2/4 3/5
    """
  with_tool(() => {
    expect run_command("--obj", input: input).stdout.contains("first share a pixel at 4096x4096 ")
    expect run_command("--obj --resolution 10000 --halvings 0", input: input)
      == clean("2 triangles in 2 islands")
  })
}

test "an option that's out of range is refused" with scenarios {
  option = each("--halvings -1", "--resolution 0", "--resolution 1000000001")
  with_tool(() => {
    outcome = run_command("clean.uv {option}")
    expect outcome.exit_code == 2 and outcome.stdout == ""
  })
}

test "--round, --stacked and --only are refused without OBJ input" with scenarios {
  (option, value) = each(("--round", ""), ("--stacked", "leaf"), ("--only", "lid"))
  with_tool(() => {
    outcome = run_command("{option} {value} {each("clean.uv", "")}", input: one_triangle)
    expect outcome.exit_code == 2 and outcome.stdout == ""
    expect outcome.stderr.contains("{option} needs OBJ input")
  })
}

test "the OBJ example in README.md" with scenarios {
  with_tool(() => {
    expect run_command("--obj --stacked 'handle*'", input: chest) == faults([
      "close: islands 1 and 2, lines 15 (lid) and 20 (hinge): first share a pixel at 256x256 (pixel 102,25 of sheet 1002)",
      "stacked: islands 3 and 4, lines 26 (handle.left) and 28 (handle.right): excused, and checked as one island",
      "7 triangles in 4 islands: 1 fault",
    ])
  })
}

test "the example of --only in README.md" with scenarios {
  with_tool(() => {
    expect run_command("--obj --stacked 'handle*' --only 'handle*'", input: chest) == no_faults([
      "stacked: islands 3 and 4, lines 26 (handle.left) and 28 (handle.right): excused, and checked as one island",
      "7 triangles in 4 islands: 0 faults (1 left out)",
    ])
  })
}

test "the native example has five kinds of fault, as README.md says" with scenarios {
  with_tool(() => {
    expect run_command("", input: crate) == faults([
      "flipped: island 3, line 13: a patch of 1 triangle runs clockwise",
      "fold: island 3, lines 12 and 13: both lie on the same side of their shared edge",
      "straddle: island 4, line 16: the island spans sheets 0,0 to 1,0",
      "overlap: island 3, lines 12 and 13: the triangles have area in common",
      "close: islands 1 and 2, lines 4 and 8: first share a pixel at 128x128 (pixel 32,0 of sheet 0,0)",
      "stacked: islands 5 and 6, lines 19 and 20: excused, and checked as one island",
      "9 triangles in 6 islands: 5 faults",
    ])
  })
}
