// A slow model of the check, which tries every pair of triangles and draws each of them pixel by
// pixel. It calls none of the program's code. It knows a face by its line, which has to be its
// index too. agreement.tests compares the program with it.
import ./layout { Corner, Face }
import ./regions { HalfPlane }

fn area(p: Corner, q: Corner, r: Corner) -> Int {
  (a, b, c) = (p.position, q.position, r.position)
  a.u * (b.v - c.v) + b.u * (c.v - a.v) + c.u * (a.v - b.v)
}

pub fn area_of(face: Face) -> Int { area(face.corners[0], face.corners[1], face.corners[2]) }

pub fn region(face: Face) -> List<HalfPlane> {
  regions.triangle(face.corners[0].position, face.corners[1].position, face.corners[2].position)
}

pub fn common_corners(a: Face, b: Face) -> List<Corner> {
  Set.of(a.corners.filter(corner => b.corners.has(corner))).keys()
}

pub fn connected(faces: [Face]) -> List<List<Face>> {
  var groups = List<List<Face>>()
  for face in faces {
    var merged: List<Face> = [face], apart = List<List<Face>>()
    for group in groups {
      is_joined = group.any(other => common_corners(face, other).size >= 2)
      if is_joined { merged.extend(group) } else { apart.push(group) }
    }

    groups = apart + [merged.sorted_by(member => member.line)]
  }

  groups.sorted_by(group => group[0].line)
}

pub fn is_folded(a: Face, b: Face, p: Corner, q: Corner) -> Bool {
  sides = [a, b].map(face => face.corners.sum(corner => area(p, q, corner)).sign())
  a.line < b.line and sides[0] * sides[1] > 0
}

pub fn folded_edge_count(faces: [Face]) -> Int {
  var edges = Set<(Corner, Corner)>()
  for a in faces {
    for b in faces {
      for p in common_corners(a, b) {
        for q in common_corners(a, b) {
          if is_folded(a, b, p, q) { edges.add((p, q)) }
        }
      }
    }
  }

  edges.size / 2  // Each was found from both ends.
}

// `faces` leaves out those that are collapsed.
pub data Island { number: Int, faces: List<Face>, is_marked: Bool }

pub fn islands_with_area(groups: [List<Face>]) -> List<Island> {
  List
    .filled_by(groups.size, at => Island {
      number: at + 1,
      faces: groups[at].filter(face => area_of(face) != 0),
      is_marked: groups[at].any(face => face.is_marked_stacked),
    })
    .filter(island => not island.faces.is_empty())
}

pub fn Island.pixels(self, side: Int, resolution: Int) -> Set<(Int, Int)> {
  Set.of(@faces.flat_map(face => drawn(face, side, resolution)))
}

// Spreads out from the pixels around one corner, so a long sliver costs no more than its length.
pub fn drawn(face: Face, side: Int, resolution: Int) -> List<(Int, Int)> {
  (start, inside) = (face.corners[0].position, region(face))
  var waiting: List<(Int, Int)> = [(start.u * resolution / side, start.v * resolution / side)]
  var tried = Set<(Int, Int)>(), covered = List<(Int, Int)>()
  while waiting.pop() is some((near_column, near_row)) {
    for column in near_column - 1..=near_column + 1 {
      for row in near_row - 1..=near_row + 1 {
        if tried.has((column, row)) { continue }
        tried.add((column, row))
        if regions.share_area(inside, regions.pixel(column, row, side, resolution)) {
          covered.push((column, row))
          waiting.push((column, row))
        }
      }
    }
  }

  covered
}

fn Island.outline(self) -> List<List<(Int, Int)>> {
  @faces
    .map(face => face.corners.map(c => (Int(c.position.u), Int(c.position.v))).sorted())
    .sorted()
}

pub fn Island.is_piled_on(self, other: Island) -> Bool {
  other.number < @number and @outline() == other.outline()
}

pub fn Island.is_stacked_on(self, other: Island) -> Bool {
  @is_marked and other.is_marked and @is_piled_on(other)
}

pub fn faces_overlap(a: Face, b: Face) -> Bool {
  a.line != b.line and regions.share_area(region(a), region(b))
}

pub fn Island.overlaps(self, other: Island) -> Bool {
  @faces.any(a => other.faces.any(b => faces_overlap(a, b)))
}

// The numbers of the chosen islands, and of those that one of them lies on in the given way.
pub fn under_chosen(
  chosen: [Int],
  islands: [Island],
  lies_on: fn(Island, Island) -> Bool,
) -> List<Int> {
  tops = islands.filter(island => chosen.has(island.number))
  under = islands.filter(earlier => tops.any(top => lies_on(top, earlier)))
  chosen + under.map(island => island.number)
}
