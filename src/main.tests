// These tests run the real main on a simulated machine.
import server/scenarios { CommandResult, run_command }

const one_triangle = "sheet 64\ntriangle 1:0,0 2:8,0 3:0,8\n"

fn with_tool(scene: fn()) {
  scenarios.run(main, autostart: false, files: [("clean.uv", one_triangle)], scene)
}

test "a layout comes from a file or from standard input" with scenarios {
  with_tool(() => {
    clean = CommandResult { stdout: "1 triangle in 1 island\n" }
    expect run_command("clean.uv") == clean
    expect run_command("", input: one_triangle) == clean
    expect run_command("-", input: one_triangle.replace("\n", "\r\n")) == clean
  })
}

fn refusal(message: Str) -> CommandResult {
  CommandResult { exit_code: 2, stderr: "uvcheck: {message}\n" }
}

test "input that can't be read in full gets no report" with scenarios {
  with_tool(() => {
    expect run_command("missing.uv") == refusal("\"missing.uv\": no such file or folder")
    expect run_command("", input: "") == refusal("line 1: the file has to begin with `sheet SIDE`")
    expect run_command("", input: "{one_triangle}tri")
      == refusal("line 3: expected `sheet` or `triangle`")
  })
}
