// Compares everything that the program finds with a slow model, which tries every pair of triangles
// and draws each of them pixel by pixel. The model calls none of the program's code. It knows a
// face by its line, which in these layouts is also its index.
import random
import ./check { Findings }
import ./crowding
import ./geometry { Point, max_coordinate }
import ./layout { Corner, Face, Layout }
import ./regions { HalfPlane }
import ./selection

const reach = 12  // No coordinate of `scattered_faces` is further than this from zero.

fn corner_near(center: Point, edit rng: random.Rng) -> Corner {
  position = Point { u: center.u + rng.below(7) - 3, v: center.v + rng.below(7) - 3 }
  Corner { vertex: u64(rng.below(50)), position }
}

// Each face starts an island, grows from an earlier face's edge, or lies on an earlier face.
pub fn scattered_faces(edit rng: random.Rng) -> List<Face> {
  var faces = List<Face>()
  for line in 0..rng.below(12) {
    center = Point { u: rng.below(13) - 4, v: rng.below(13) - 4 }
    var corners = [
      corner_near(center, edit rng),
      corner_near(center, edit rng),
      corner_near(center, edit rng),
    ]
    if rng.choice(faces) is some(earlier) {
      match rng.below(4) {
        0 => corners = [earlier.corners[0], earlier.corners[1], corners[2]]
        1 => for at in 0..3 { corners[at].position = earlier.corners[at].position }
        else => {}
      }
    }

    rng.shuffle(edit corners)
    faces.push(Face { corners, is_marked_stacked: rng.below(3) > 0, line })
  }

  faces
}

fn area(p: Corner, q: Corner, r: Corner) -> Int {
  (a, b, c) = (p.position, q.position, r.position)
  a.u * (b.v - c.v) + b.u * (c.v - a.v) + c.u * (a.v - b.v)
}

fn area_of(face: Face) -> Int { area(face.corners[0], face.corners[1], face.corners[2]) }

fn region(face: Face) -> List<HalfPlane> {
  regions.triangle(face.corners[0].position, face.corners[1].position, face.corners[2].position)
}

fn common_corners(a: Face, b: Face) -> List<Corner> {
  Set.of(a.corners.filter(corner => b.corners.has(corner))).keys()
}

fn connected(faces: [Face]) -> List<List<Face>> {
  var groups = List<List<Face>>()
  for face in faces {
    var merged: List<Face> = [face], apart = List<List<Face>>()
    for group in groups {
      is_joined = group.any(other => common_corners(face, other).size >= 2)
      if is_joined { merged.extend(group) } else { apart.push(group) }
    }

    groups = apart + [merged.sorted_by(member => member.line)]
  }

  groups.sorted_by(group => group[0].line)
}

fn is_folded(a: Face, b: Face, p: Corner, q: Corner) -> Bool {
  sides = [a, b].map(face => face.corners.sum(corner => area(p, q, corner)).sign())
  a.line < b.line and sides[0] * sides[1] > 0
}

fn folded_edge_count(faces: [Face]) -> Int {
  var edges = Set<(Corner, Corner)>()
  for a in faces {
    for b in faces {
      for p in common_corners(a, b) {
        for q in common_corners(a, b) {
          if is_folded(a, b, p, q) { edges.add((p, q)) }
        }
      }
    }
  }

  edges.size / 2  // Each was found from both ends.
}

// `faces` leaves out those that are collapsed.
data Island { number: Int, faces: List<Face>, is_marked: Bool }

fn islands_with_area(groups: [List<Face>]) -> List<Island> {
  List
    .filled_by(groups.size, at => Island {
      number: at + 1,
      faces: groups[at].filter(face => area_of(face) != 0),
      is_marked: groups[at].any(face => face.is_marked_stacked),
    })
    .filter(island => not island.faces.is_empty())
}

fn Island.pixels(self, side: Int, resolution: Int) -> Set<(Int, Int)> {
  Set.of(@faces.flat_map(face => drawn(face, side, resolution)))
}

// Spreads out from the pixels around one corner, so a long sliver costs no more than its length.
fn drawn(face: Face, side: Int, resolution: Int) -> List<(Int, Int)> {
  (start, inside) = (face.corners[0].position, region(face))
  var waiting: List<(Int, Int)> = [(start.u * resolution / side, start.v * resolution / side)]
  var tried = Set<(Int, Int)>(), covered = List<(Int, Int)>()
  while waiting.pop() is some((near_column, near_row)) {
    for column in near_column - 1..=near_column + 1 {
      for row in near_row - 1..=near_row + 1 {
        if tried.has((column, row)) { continue }
        tried.add((column, row))
        if regions.share_area(inside, regions.pixel(column, row, side, resolution)) {
          covered.push((column, row))
          waiting.push((column, row))
        }
      }
    }
  }

  covered
}

fn Island.outline(self) -> List<List<(Int, Int)>> {
  @faces
    .map(face => face.corners.map(c => (Int(c.position.u), Int(c.position.v))).sorted())
    .sorted()
}

fn Island.is_piled_on(self, other: Island) -> Bool {
  other.number < @number and @outline() == other.outline()
}

fn Island.is_stacked_on(self, other: Island) -> Bool {
  @is_marked and other.is_marked and @is_piled_on(other)
}

fn faces_overlap(a: Face, b: Face) -> Bool {
  a.line != b.line and regions.share_area(region(a), region(b))
}

fn Island.overlaps(self, other: Island) -> Bool {
  @faces.any(a => other.faces.any(b => faces_overlap(a, b)))
}

fn expect_folds(found: Findings, faces: [Face]) {
  expect found.folds.size == folded_edge_count(faces)
  for (first, second) in found.folds {
    (a, b) = (faces[first.face], faces[second.face])
    ends = common_corners(a, b)
    expect ends.any(p => ends.any(q => is_folded(a, b, p, q)))
  }
}

fn expect_straddles(found: Findings, side: Int, islands: [Island]) {
  straddlers = islands.filter(island => island.pixels(side, 1).size > 1)
  expect found.straddles.map(straddle => straddle.first.island)
    == straddlers.map(island => island.number)
  for at, island in straddlers {
    (sheets, span) = (island.pixels(side, 1), found.straddles[at].sheets)
    (columns, rows) = (sheets.map(sheet => sheet.0), sheets.map(sheet => sheet.1))
    expect columns.min() == span.left and columns.max() == span.right - 1
    expect rows.min() == span.bottom and rows.max() == span.top - 1
  }
}

// Each face that a finding names has to be in the island that it names.
fn expect_true_places(found: Findings, groups: [List<Face>]) {
  var places = found.collapsed + found.flipped.map(patch => patch.first)
  for straddle in found.straddles { places.push(straddle.first) }
  for pair in found.close { places.extend([pair.first, pair.second]) }
  for (a, b) in found.folds + found.copies + found.overlaps + found.stacked {
    places.extend([a, b])
  }

  for place in places {
    expect groups[place.island - 1].any(face => face.line == place.face)
  }
}

fn expect_piles(found: Findings, islands: [Island]) {
  var stacked = List<(Int, Int)>(), copies = List<(Int, Int)>()
  for island in islands {
    if islands.first_where(other => island.is_stacked_on(other)) is some(base) {
      stacked.push((base.faces[0].line, island.faces[0].line))
    } else if islands.first_where(other => island.is_piled_on(other)) is some(first) {
      copies.push((first.faces[0].line, island.faces[0].line))
    }
  }

  expect found.stacked.map(((a, b)) => (a.face, b.face)) == stacked
  expect found.copies.map(((a, b)) => (a.face, b.face)) == copies
}

fn expect_overlaps(found: Findings, faces: [Face], islands: [Island]) {
  var expected = List<(Int, Int)>()
  for at, a in islands {
    for b in islands[at..] {
      if a.overlaps(b) { expected.push((a.number, b.number)) }
    }
  }

  expect found.overlaps.map(((a, b)) => (a.island, b.island)) == expected
  for (a, b) in found.overlaps { expect faces_overlap(faces[a.face], faces[b.face]) }
}

fn expect_close_pairs(found: Findings, input: Layout, islands: [Island], full: Int, halvings: Int) {
  var expected = List<(Int, Int, Int)>()
  for halving in 0..=halvings {
    resolution = max(full >> halving, 1)
    pixels = islands.map(island => island.pixels(input.sheet_side, resolution))
    for i, a in islands {
      for j, b in islands {
        is_new = not expected.any(((first, second, _)) => (first, second) == (a.number, b.number))
        if i < j and is_new and pixels[i].has_any(pixels[j]) and not a.overlaps(b) {
          expected.push((a.number, b.number, resolution))
        }
      }
    }
  }

  expect found.close.map(pair => (pair.first.island, pair.second.island, Int(pair.resolution)))
    == expected
  for pair in found.close {
    pixel = regions.pixel(pair.column, pair.row, input.sheet_side, pair.resolution)
    for place in [pair.first, pair.second] {
      expect regions.share_area(region(input.faces[place.face]), pixel)
    }
  }
}

fn expect_same_as_model(input: Layout, full: Int, halvings: Int) -> Findings {
  found = check.check(input, crowding.resolutions(full, halvings))
  (faces, groups) = (input.faces, connected(input.faces))
  expect found.island_count == groups.size
  expect found.collapsed.map(place => place.face)
    == faces.filter(face => area_of(face) == 0).map(face => face.line)
  expect found.flipped.map(patch => (patch.first.face, Int(patch.triangle_count)))
    == connected(faces.filter(face => area_of(face) < 0))
      .map(patch => (patch[0].line, Int(patch.size)))
  expect_folds(found, faces)
  expect_true_places(found, groups)

  islands = islands_with_area(groups)
  expect_straddles(found, input.sheet_side, islands)
  expect_piles(found, islands)

  distinct = islands.filter(island => not islands.any(other => island.is_piled_on(other)))
  expect_overlaps(found, faces, distinct)
  expect_close_pairs(found, input, distinct, full, halvings)
  found
}

// On a small layout, this checks the model's own drawing against a test of every pixel.
fn expect_every_pixel_is_drawn(input: Layout, full: Int, halvings: Int) {
  side = input.sheet_side
  for halving in 0..=halvings {
    resolution = max(full >> halving, 1)
    limit = reach * resolution / side + 1
    for face in input.faces.filter(face => area_of(face) != 0) {
      var covered = List<(Int, Int)>()
      for column in -limit..limit {
        for row in -limit..limit {
          if regions.share_area(region(face), regions.pixel(column, row, side, resolution)) {
            covered.push((column, row))
          }
        }
      }

      expect drawn(face, side, resolution).sorted() == covered
    }
  }
}

// Counts each kind of finding, so that a test can tell that its layouts had them.
fn tally(edit counts: [Int; 8], found: Findings) {
  sizes = [
    found.collapsed.size,
    found.flipped.size,
    found.folds.size,
    found.straddles.size,
    found.copies.size,
    found.overlaps.size,
    found.close.size,
    found.stacked.size,
  ]
  for kind, size in sizes { counts[kind] += size }
}

test "crowded layouts agree with the model, and have every kind of finding" {
  set_time_limit(120s)
  var rng = random.new(1), counts = [0; 8]
  for _ in 0..600 {
    input = Layout { sheet_side: 6 + rng.below(7), faces: scattered_faces(edit rng) }
    (full, halvings) = (1 + rng.below(12), rng.below(5))
    expect_every_pixel_is_drawn(input, full, halvings)
    tally(edit counts, expect_same_as_model(input, full, halvings))
  }

  expect counts.all(count => count >= 50)
}

// The numbers of the chosen islands, and of those that one of them lies on in the given way.
fn under_chosen(
  chosen: [Int],
  islands: [Island],
  lies_on: fn(Island, Island) -> Bool,
) -> List<Int> {
  tops = islands.filter(island => chosen.has(island.number))
  chosen + islands.filter(base => tops.any(top => lies_on(top, base))).map(base => base.number)
}

fn expect_narrowed(found: Findings, kept: Findings, chosen: [Int], islands: [Island]) {
  stacked = under_chosen(chosen, islands, (top, base) => top.is_stacked_on(base))
  piled = under_chosen(chosen, islands, (top, base) => top.is_piled_on(base))
  expect (kept.triangle_count, kept.island_count) == (found.triangle_count, found.island_count)
  expect kept.collapsed == found.collapsed.filter(place => chosen.has(place.island))
  expect kept.flipped == found.flipped.filter(patch => chosen.has(patch.first.island))
  expect kept.folds == found.folds.filter(((a, _)) => chosen.has(a.island))
  expect kept.straddles == found.straddles.filter(straddle => chosen.has(straddle.first.island))
  expect kept.copies
    == found.copies.filter(((a, b)) => stacked.has(a.island) or stacked.has(b.island))
  expect kept.overlaps
    == found.overlaps.filter(((a, b)) => piled.has(a.island) or piled.has(b.island))
  expect kept.close
    == found.close.filter(pair => piled.has(pair.first.island) or piled.has(pair.second.island))
  expect kept.stacked
    == found.stacked.filter(((a, b)) => chosen.has(a.island) or chosen.has(b.island))
}

// The harm: a chosen island passes, though paint that's meant for it would land on another.
fn expect_nothing_hidden(kept: Findings, chosen: [Int], islands: [Island]) {
  if not kept.copies.is_empty() or not kept.overlaps.is_empty() { return }
  for mine in islands.filter(island => chosen.has(island.number)) {
    for other in islands {
      expect not mine.overlaps(other) or mine.is_stacked_on(other) or other.is_stacked_on(mine)
    }
  }
}

test "choosing islands keeps what the model says concerns them, and hides no overlap" {
  set_time_limit(120s)
  var rng = random.new(5), counts = [0; 8]
  for _ in 0..2000 {
    var faces = scattered_faces(edit rng)
    for edit face in faces { face.is_chosen = rng.below(5) == 0 }
    groups = connected(faces)
    chosen = List
      .filled_by(groups.size, at => at + 1)
      .filter(number => groups[number - 1].any(face => face.is_chosen))

    found = check.check(Layout { sheet_side: 12, faces }, [12, 6])
    kept = selection.narrow(found, faces)
    islands = islands_with_area(groups)
    expect_narrowed(found, kept, chosen, islands)
    expect_nothing_hidden(kept, chosen, islands)
    tally(edit counts, kept)
  }

  expect counts.all(count => count >= 50)
}

// A point up to `distance` away along each axis. One that would be out of range stops at the limit.
fn point_near(center: Point, distance: Int, edit rng: random.Rng) -> Point {
  moved(center, rng.below(2 * distance + 1) - distance, rng.below(2 * distance + 1) - distance)
}

fn moved(point: Point, across: Int, up: Int) -> Point {
  Point {
    u: (point.u + across).clamp(-max_coordinate, max_coordinate),
    v: (point.v + up).clamp(-max_coordinate, max_coordinate),
  }
}

// The origin, an end or a corner of the whole range of positions, or anywhere in it.
fn far_point(edit rng: random.Rng) -> Point {
  origin = Point { u: 0, v: 0 }
  if rng.below(2) == 0 { return point_near(origin, max_coordinate, edit rng) }
  moved(origin, (rng.below(3) - 1) * max_coordinate, (rng.below(3) - 1) * max_coordinate)
}

// The triangles of one generated island. Those of its corners that coincide are one vertex.
type Patch = List<[Point; 3]>

// A mesh of squares that are `step` wide, in which a few vertices have been dragged out of place.
fn quilt(origin: Point, columns: Int, rows: Int, step: Int, edit rng: random.Rng) -> Patch {
  points = List.filled_by(columns + 1, column => List.filled_by(rows + 1, row => {
    drag = if rng.below(40) == 0 { 2 * step } else { step / 5 }
    point_near(moved(origin, column * step, row * step), drag, edit rng)
  }))

  var patch = Patch()
  for i in 0..columns {
    for j in 0..rows {
      patch.push([points[i][j], points[i + 1][j], points[i][j + 1]])
      patch.push([points[i + 1][j], points[i + 1][j + 1], points[i][j + 1]])
    }
  }

  patch
}

// Shuffles the faces of all the patches together, and marks most of the patches as stacked.
fn faces_of(patches: [Patch], edit rng: random.Rng) -> List<Face> {
  var faces = List<Face>()
  for vertex, patch in patches {
    for at, points in patch {
      written = points.map(position => Corner { vertex: u64(vertex), position })
      first = rng.below(3)
      corners = [written[first], written[(first + 1) % 3], written[(first + 2) % 3]]
      faces.push(Face { corners, is_marked_stacked: at == 0 and rng.below(4) > 0, line: 0 })
    }
  }

  rng.shuffle(edit faces)
  for line in 0..faces.size { faces[line].line = line }
  faces
}

// Three far-flung clusters, each with one large island among many small ones, some of them copied.
fn clustered_faces(step: Int, edit rng: random.Rng) -> List<Face> {
  var patches = List<Patch>()
  for _ in 0..3 {
    center = far_point(edit rng)
    for at in 0..20 {
      (least, spread) = if at == 0 { (5, 8) } else { (1, 2) }
      (columns, rows) = (least + rng.below(spread), least + rng.below(spread))
      patch = quilt(point_near(center, 12 * step, edit rng), columns, rows, step, edit rng)
      if rng.below(8) == 0 { patches.push(patch) }
      patches.push(patch)
    }
  }

  faces_of(patches, edit rng)
}

// Each is a sheet's side, and its full resolution.
const scales = [
  (1, 2),
  (100, 37),
  (8192, 8192),
  (1_000_000_000, 1000),
  (999_999_937, 65_537),
  (600_000_001, 1_000_000_000),
]

test "so do hundreds of triangles, all over the range of positions and of resolutions" {
  set_time_limit(120s)
  var rng = random.new(2), counts = [0; 8]
  for (sheet_side, full) in scales {
    for halvings in [2, 8] {
      faces = clustered_faces(max(3 * sheet_side / full, 1), edit rng)
      expect faces.size >= 400
      tally(edit counts, expect_same_as_model(Layout { sheet_side, faces }, full, halvings))
    }
  }

  expect counts.all(count => count >= 20)
}

test "and several piles that crowd each other, with any mix of marks" {
  var rng = random.new(4), counts = [0; 8]
  for _ in 0..100 {
    kinds = List.filled_by(4, _ => {
      quilt(point_near(Point { u: 0, v: 0 }, 12, edit rng), 1 + rng.below(2), 1, 5, edit rng)
    })

    var faces = faces_of(List.filled_by(12, _ => kinds[rng.below(4)]), edit rng)
    for edit face in faces { face.is_marked_stacked = rng.below(5) == 0 }
    tally(edit counts, expect_same_as_model(Layout { sheet_side: 32, faces }, 16, 2))
  }

  expect counts[4..].all(count => count >= 50)  // copies, overlaps, close pairs and stacks
}

// Slivers that run side by side for up to 1,500 pixels, a few pixels apart, in any direction.
fn sliver_faces(pixel: Int, edit rng: random.Rng) -> List<Face> {
  from = far_point(edit rng)
  to = point_near(from, 1500 * pixel, edit rng)
  patches = List.filled_by(2 + rng.below(4), _ => {
    shift = point_near(Point { u: 0, v: 0 }, 12 * pixel, edit rng)
    (base, tip) = if rng.below(2) == 0 { (from, to) } else { (to, from) }
    ends = [base, base, tip].map(end => point_near(moved(end, shift.u, shift.v), pixel, edit rng))
    sliver: Patch = [[ends[0], ends[1], ends[2]]]
    sliver
  })

  faces_of(patches, edit rng)
}

test "and long slivers that run side by side through large blocks of pixels" {
  set_time_limit(120s)
  (sheet_side, full) = each((4096, 4096), (1_000_000_000, 3001), (999_999_937, 100_000_000))
  var rng = random.new(u64(full)), close_count = 0, apart_count = 0
  for _ in 0..30 {
    input = Layout { sheet_side, faces: sliver_faces(sheet_side / full, edit rng) }
    found = expect_same_as_model(input, full, rng.below(4))
    close_count += found.close.size
    if found.close.is_empty() and found.overlaps.is_empty() { apart_count += 1 }
  }

  expect close_count >= 20 and apart_count >= 3
}
