// Compares everything that the program finds with a slow model, which tries every pair of triangles
// and every pixel. The model calls none of the program's code.
import random
import ./check { Findings }
import ./crowding
import ./geometry { Point }
import ./layout { Corner, Face, Layout }
import ./regions { HalfPlane }

const reach = 12  // No generated coordinate is further than this from zero.

fn corner_near(center: Point, edit rng: random.Rng) -> Corner {
  position = Point { u: center.u + rng.below(7) - 3, v: center.v + rng.below(7) - 3 }
  Corner { vertex: u64(rng.below(50)), position }
}

// Each face starts an island, grows from an earlier face's edge, or lies on an earlier face.
fn scattered_faces(edit rng: random.Rng) -> List<Face> {
  var faces = List<Face>()
  for line in 0..rng.below(12) {
    center = Point { u: rng.below(13) - 4, v: rng.below(13) - 4 }
    var corners = [
      corner_near(center, edit rng),
      corner_near(center, edit rng),
      corner_near(center, edit rng),
    ]
    if rng.choice(faces) is some(earlier) {
      match rng.below(4) {
        0 => corners = [earlier.corners[0], earlier.corners[1], corners[2]]
        1 => for at in 0..3 { corners[at].position = earlier.corners[at].position }
        else => {}
      }
    }

    rng.shuffle(edit corners)
    faces.push(Face { corners, is_marked_stacked: rng.below(3) > 0, line })
  }

  faces
}

fn area(p: Corner, q: Corner, r: Corner) -> Int {
  (a, b, c) = (p.position, q.position, r.position)
  a.u * (b.v - c.v) + b.u * (c.v - a.v) + c.u * (a.v - b.v)
}

fn area_of(face: Face) -> Int { area(face.corners[0], face.corners[1], face.corners[2]) }

fn region(face: Face) -> List<HalfPlane> {
  regions.triangle(face.corners[0].position, face.corners[1].position, face.corners[2].position)
}

fn common_corners(a: Face, b: Face) -> List<Corner> {
  Set.of(a.corners.filter(corner => b.corners.has(corner))).keys()
}

fn connected(faces: [Face]) -> List<List<Face>> {
  var groups = List<List<Face>>()
  for face in faces {
    var merged: List<Face> = [face], apart = List<List<Face>>()
    for group in groups {
      is_joined = group.any(other => common_corners(face, other).size >= 2)
      if is_joined { merged.extend(group) } else { apart.push(group) }
    }

    groups = apart + [merged.sorted_by(member => member.line)]
  }

  groups.sorted_by(group => group[0].line)
}

fn is_folded(a: Face, b: Face, p: Corner, q: Corner) -> Bool {
  sides = [a, b].map(face => face.corners.sum(corner => area(p, q, corner)))
  a.line < b.line and sides[0] * sides[1] > 0
}

fn folded_edge_count(faces: [Face]) -> Int {
  var edges = Set<(Corner, Corner)>()
  for a in faces {
    for b in faces {
      for p in common_corners(a, b) {
        for q in common_corners(a, b) {
          if is_folded(a, b, p, q) { edges.add((p, q)) }
        }
      }
    }
  }

  edges.size / 2  // Each was found from both ends.
}

// `faces` leaves out those that are collapsed.
data Island { number: Int, faces: List<Face>, is_marked: Bool }

fn Island.pixels(self, side: Int, resolution: Int) -> Set<(Int, Int)> {
  var pixels = Set<(Int, Int)>()
  limit = reach * resolution / side + 1
  for face in @faces {
    for column in -limit..limit {
      for row in -limit..limit {
        if regions.share_area(region(face), regions.pixel(column, row, side, resolution)) {
          pixels.add((column, row))
        }
      }
    }
  }

  pixels
}

fn Island.outline(self) -> List<List<(Int, Int)>> {
  @faces
    .map(face => face.corners.map(c => (Int(c.position.u), Int(c.position.v))).sorted())
    .sorted()
}

fn Island.is_stacked_on(self, other: Island) -> Bool {
  other.number < @number and @is_marked and other.is_marked and @outline() == other.outline()
}

fn faces_overlap(a: Face, b: Face) -> Bool {
  a.line != b.line and regions.share_area(region(a), region(b))
}

fn Island.overlaps(self, other: Island) -> Bool {
  @faces.any(a => other.faces.any(b => faces_overlap(a, b)))
}

fn expect_overlaps(found: Findings, faces: [Face], islands: [Island]) {
  var expected = List<(Int, Int)>()
  for at, a in islands {
    for b in islands[at..] {
      if a.overlaps(b) { expected.push((a.number, b.number)) }
    }
  }

  expect found.overlaps.map(((a, b)) => (a.island, b.island)) == expected
  for (a, b) in found.overlaps { expect faces_overlap(faces[a.line], faces[b.line]) }
}

fn expect_close_pairs(found: Findings, input: Layout, islands: [Island], full: Int, halvings: Int) {
  var expected = List<(Int, Int, Int)>()
  for halving in 0..=halvings {
    resolution = max(full >> halving, 1)
    pixels = islands.map(island => island.pixels(input.sheet_side, resolution))
    for i, a in islands {
      for j, b in islands {
        is_new = not expected.any(((first, second, _)) => (first, second) == (a.number, b.number))
        if i < j and is_new and pixels[i].has_any(pixels[j]) and not a.overlaps(b) {
          expected.push((a.number, b.number, resolution))
        }
      }
    }
  }

  expect found.close.map(pair => (pair.first.island, pair.second.island, Int(pair.resolution)))
    == expected
  for pair in found.close {
    pixel = regions.pixel(pair.column, pair.row, input.sheet_side, pair.resolution)
    for place in [pair.first, pair.second] {
      expect regions.share_area(region(input.faces[place.line]), pixel)
    }
  }
}

fn expect_same_as_model(input: Layout, full: Int, halvings: Int) -> Findings {
  found = check.check(input, crowding.resolutions(full, halvings))
  (faces, groups) = (input.faces, connected(input.faces))
  expect found.island_count == groups.size
  expect found.collapsed.map(place => place.line)
    == faces.filter(face => area_of(face) == 0).map(face => face.line)
  expect found.flipped.map(patch => (patch.first.line, Int(patch.triangle_count)))
    == connected(faces.filter(face => area_of(face) < 0))
      .map(patch => (patch[0].line, Int(patch.size)))
  expect found.folds.size == folded_edge_count(faces)

  islands = List
    .filled_by(groups.size, at => Island {
      number: at + 1,
      faces: groups[at].filter(face => area_of(face) != 0),
      is_marked: groups[at].any(face => face.is_marked_stacked),
    })
    .filter(island => not island.faces.is_empty())
  expect found.straddles.map(straddle => straddle.first.island)
    == islands
      .filter(island => island.pixels(input.sheet_side, 1).size > 1)
      .map(island => island.number)
  expect found.stacked.map(((original, twin)) => (original.island, twin.island))
    == islands.filter_map(twin => {
      original = try islands.first_where(other => twin.is_stacked_on(other))
      (original.number, twin.number)
    })

  distinct = islands.filter(island => not islands.any(other => island.is_stacked_on(other)))
  expect_overlaps(found, faces, distinct)
  expect_close_pairs(found, input, distinct, full, halvings)
  found
}

test "crowded layouts agree with the model, and have every kind of finding" {
  set_time_limit(120s)
  var rng = random.new(1), counts = [0; 7]
  for _ in 0..600 {
    input = Layout { sheet_side: 6 + rng.below(7), faces: scattered_faces(edit rng) }
    found = expect_same_as_model(input, 1 + rng.below(12), rng.below(5))
    sizes = [
      found.collapsed.size,
      found.flipped.size,
      found.folds.size,
      found.straddles.size,
      found.overlaps.size,
      found.close.size,
      found.stacked.size,
    ]
    for kind, size in sizes { counts[kind] += size }
  }

  expect counts.all(count => count >= 50)
}
