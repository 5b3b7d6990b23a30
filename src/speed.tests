// Layouts that span up to a billion pixels, and are built so that their findings are known. A
// search whose work grows with the pixels runs out of time on them.
import random
import ./check { Findings }
import ./crowding
import ./geometry { Point }
import ./layout { Corner, Face, Layout }

// Each triangle is an island of its own, and a pixel is one unit wide.
fn check_as_islands(triangles: [[Point; 3]], halvings: Size) -> Findings {
  faces = List.filled_by(triangles.size, line => {
    corners = triangles[line].map(position => Corner { vertex: u64(line), position })
    Face { corners: [corners[0], corners[1], corners[2]], is_marked_stacked: false, line }
  })

  check.check(Layout { sheet_side: 8192, faces }, crowding.resolutions(8192, halvings))
}

fn close_islands(found: Findings) -> List<(Int, Int)> {
  found.close.map(pair => (pair.first.island, pair.second.island))
}

// One of the eight ways to turn and mirror a layout that keep its pixels.
data Facing { is_upright: Bool, is_backward: Bool, is_mirrored: Bool }

fn Facing.point(self, along: Int, across: Int) -> Point {
  u = if @is_backward { -along } else { along }
  v = if @is_mirrored { -across } else { across }
  if @is_upright { Point { u: v, v: u } } else { Point { u, v } }
}

test "a bundle of long slivers, some in piles, has only the close pair that's planted" (
  seed: u64,
  facing: Facing,
  are_copies_exact: Bool,
) {
  var rng = random.new(seed), triangles = List<[Point; 3]>(), copy_count = 0, pair_count = 0
  length = 900_000_000 - rng.below(800_000_000)
  rise = 1 + rng.below(length)

  // This touches the first sliver inside the pixel at the origin.
  triangles.push([facing.point(0, 0), facing.point(8, -8), facing.point(length, rise)])
  for lane in 0..2 + rng.below(100) {
    copies = if lane > 0 and rng.below(20) == 0 { 2 + rng.below(40) } else { 1 }
    copy_count += copies - 1
    pair_count += copies * (copies - 1) / 2
    base = 100 * lane
    for at in 0..copies {
      top = base + 8 + if are_copies_exact { 0 } else { at }
      sliver = [facing.point(0, base), facing.point(length, base + rise), facing.point(0, top)]
      triangles.push(sliver)
    }
  }

  found = check_as_islands(triangles, 4)
  expect found.copies.size == if are_copies_exact { copy_count } else { 0 }
  expect found.overlaps.size == if are_copies_exact { 0 } else { pair_count }
  expect close_islands(found) == [(1, 2)]
}

// A slope in its lowest terms, and a whole step that moves a line of that slope down by the least
// that any step can. They're neighbors in the Stern-Brocot tree.
fn slope_and_nudge(edit rng: random.Rng) -> (Point, Point) {
  var lower = Point { u: 1, v: 0 }, upper = Point { u: 1, v: 1 }
  for _ in 0..rng.below(26) {
    middle = Point { u: lower.u + upper.u, v: lower.v + upper.v }
    if rng.below(2) == 0 { lower = middle } else { upper = middle }
  }

  (upper, lower)
}

test "long edges that just miss each other's pixels aren't close until they're nudged" (
  seed: u64,
  facing: Facing,
) {
  var rng = random.new(seed)
  (slope, nudge) = slope_and_nudge(edit rng)
  repeats = 900_000_000 / slope.u
  (length, rise) = (slope.u * repeats, slope.v * repeats)
  below = [facing.point(0, 0), facing.point(length, 0), facing.point(length, rise)]
  for nudges in 0..=2 {
    // With no nudge, a pixel just fits between the edges. With one, it can cross either of them.
    (u, v) = (nudges * nudge.u - 1, nudges * nudge.v + 1)
    above = [facing.point(u, v), facing.point(u + length, v + rise), facing.point(u, v + rise)]
    found = check_as_islands([below, above], 0)
    expect found.overlaps.is_empty()
    expect found.close.size == if nudges == 2 { 1 } else { 0 }
  }
}

test "slivers that meet only at a far-off corner are all close" (seed: u64, facing: Facing) {
  var rng = random.new(seed)
  tip = facing.point(1_000_000_000 - rng.below(900_000_000), 1000 + rng.below(900_000_000))
  spacing = 2 + rng.below(100)
  slivers = List.filled_by(3, at => {
    [facing.point(0, at * spacing), tip, facing.point(0, at * spacing + 1)]
  })

  expect close_islands(check_as_islands(slivers, 0)) == [(1, 2), (1, 3), (2, 3)]
}
