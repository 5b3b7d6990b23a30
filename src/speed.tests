// Layouts that span up to a billion pixels, and are built so that their findings are known. A
// search whose work grows with the pixels runs out of time on them.
import random
import ./check { Findings }
import ./crowding
import ./geometry { Point }
import ./layout { Corner, Face, Layout }

// Each triangle is an island of its own, and a pixel is one unit wide.
fn findings_for(triangles: [[Point; 3]], halvings: Size) -> Findings {
  faces = List.filled_by(triangles.size, line => {
    corners = triangles[line].map(position => Corner { vertex: u64(line), position })
    Face { corners: [corners[0], corners[1], corners[2]], is_marked_stacked: false, line }
  })

  check.check(Layout { sheet_side: 8192, faces }, crowding.resolutions(8192, halvings))
}

fn close_islands(found: Findings) -> List<(Int, Int)> {
  found.close.map(pair => (pair.first.island, pair.second.island))
}

// One of the eight ways to turn and mirror a layout that keep its pixels.
data Facing { is_upright: Bool, is_backward: Bool, is_mirrored: Bool }

fn Facing.point(self, along: Int, across: Int) -> Point {
  u = if @is_backward { -along } else { along }
  v = if @is_mirrored { -across } else { across }
  if @is_upright { Point { u: v, v: u } } else { Point { u, v } }
}

test "a bundle of long slivers, some in piles, has only the close pair that's planted" (
  seed: u64,
  facing: Facing,
) {
  var rng = random.new(seed), triangles = List<[Point; 3]>(), overlap_count = 0
  length = 900_000_000 - rng.below(800_000_000)
  rise = 1 + rng.below(length)

  // This touches the first sliver inside the pixel at the origin.
  triangles.push([facing.point(0, 0), facing.point(8, -8), facing.point(length, rise)])
  for lane in 0..2 + rng.below(100) {
    copies = if lane > 0 and rng.below(20) == 0 { 2 + rng.below(40) } else { 1 }
    overlap_count += copies * (copies - 1) / 2
    base = 100 * lane
    sliver = [facing.point(0, base), facing.point(length, base + rise), facing.point(0, base + 8)]
    triangles.grow_by(copies, sliver)
  }

  found = findings_for(triangles, 4)
  expect found.overlaps.size == overlap_count
  expect close_islands(found) == [(1, 2)]
}
