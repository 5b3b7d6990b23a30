import sim
import tasks
import ./samples { parse }

fn on_lines(lines: [Int]) -> Layout {
  face = parse("sheet 8\ntriangle 1:0,0 2:1,0 3:0,1").faces[0]
  Layout { sheet_side: 8, faces: lines.map(line => Face { ..face, line }) }
}

test "a layout's triangles are in the order of their lines, and may share one" {
  expect on_lines([2, 2, 3, 7, 7]).faces.size == 5

  sim.allow_panics(1)
  lines: List<Int> = each([3, 2, 7], [2, 7, 7, 3])
  expect tasks.isolated(() => on_lines(lines)) fails tasks.StopReport { .. }
}
