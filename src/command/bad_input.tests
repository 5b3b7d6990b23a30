// A file that's missing, empty, cut short or damaged is refused, and gets no report.
import random
import server/scenarios { CommandResult, run_command }
import ../main { faults, refusal, with_files, with_tool }
import ../samples { chest, corners_on_sheets, crate, one_triangle }

test "input that can't be read in full gets no report" with scenarios {
  with_tool(() => {
    expect run_command("missing.uv") == refusal("\"missing.uv\": no such file or folder")
    expect run_command("", input: "") == refusal("line 1: the file has to begin with `sheet SIDE`")
    expect run_command("", input: "{one_triangle}tri")
      == refusal("line 3: expected `sheet` or `triangle`")
  })
}

test "a layout with no triangles is refused" with scenarios {
  input = each("sheet 64", "sheet 64\n", "sheet 64\n# triangle 1:0,0 2:4,0 3:0,4\n")
  with_tool(() => {
    expect run_command("", input: input) == refusal("the layout has no triangles")
  })
}

test "a bad line is named, even if there are no triangles" with scenarios {
  with_tool(() => {
    expect run_command("", input: "sheet 64\ntri")
      == refusal("line 2: expected `sheet` or `triangle`")
  })
}

test "a fault on the last line is never passed over, whichever call fails" with scenarios {
  padding = "#{" ".repeat(100_000)}\n".repeat(3)
  text = "{one_triangle}{padding}triangle 4:20,20 5:20,28 6:28,20\n"
  with_files([("long.uv", text)], () => {
    outcome = simulate(only: [:error], () => run_command("long.uv"))
    if outcome.stderr.starts_with("uvcheck: \"long.uv\": ") {
      expect outcome.exit_code == 2 and outcome.stdout == ""
    } else if outcome.stderr.starts_with("uvcheck: the report is incomplete: ") {
      expect outcome.exit_code == 3
    } else {
      expect outcome == faults([
        "flipped: island 2, line 6: a patch of 1 triangle runs clockwise",
        "2 triangles in 2 islands: 1 fault",
      ])
    }
  })
}

fn zeros(count: Int) -> List<u8> { List.filled(count, u8(0)) }

fn zero_refusal(line: Int) -> CommandResult {
  refusal("line {line}: the line has a zero byte, so the file is damaged or isn't plain text")
}

test "zeros that begin in a name or a comment are refused" with scenarios {
  hinge_face = "\nf 5/5 6/6 7/7"
  no_hinge = chest.replace(hinge_face, zeros(hinge_face.size))
  lid = concat([corners_on_sheets(2), "o lid\nf 1/1 2/2 3/3\no hinge", zeros(15), "\n"])
  native = concat(["sheet 64\ntriangle 1:0,0 2:4,0 3:0,4# the lid\n# the hinge", zeros(28)])
  with_tool(() => {
    expect run_command("--obj --stacked 'handle*'", input: no_hinge) == zero_refusal(19)
    expect run_command("--obj", input: lid) == zero_refusal(15)
    expect run_command("", input: native) == zero_refusal(3)
  })
}

test "a run of zeros anywhere in a file is refused, on the line where it begins" with scenarios {
  (command, whole) = each(("", crate), ("--obj", chest))
  with_tool(() => {
    var rng = random.new(5)
    for from in 0..whole.size {
      to = from + 1 + rng.below(min(1 << rng.below(8), whole.size - from))
      damaged = concat([whole[..from], zeros(to - from), whole[to..]])
      line = 1 + whole[..from].count(byte => byte == '\n')
      expect run_command(command, input: damaged) == zero_refusal(line)
    }
  })
}
