// Works out which faces share an edge, and which of them that joins into islands.
import graph
import ./layout { Corner, Face }

// One face's side of an edge. It runs from the face's corner `start` to the next one.
pub data HalfEdge { edge: Int, face: Size, start: CornerIndex }
pub type CornerIndex = Int where 0 <= it < 3

// Step 0 is where the edge starts, 1 is where it ends, and 2 is the corner opposite it.
pub fn HalfEdge.corner(self, faces: [Face], step: CornerIndex) -> Corner {
  faces[@face].corners[(@start + step) % 3]
}

// The half edges are sorted by edge, and then by face.
pub type Mesh { face_count: Size, half_edges: List<HalfEdge> }

// Faces share an edge if they agree on both the vertex and the position at each of its ends.
pub fn Mesh.new(faces: [Face]) -> Mesh {
  var corner_ids = Map<Corner, Int>(), half_edges = List<HalfEdge>()
  id_limit = 3 * faces.size
  for index, face in faces {
    var ids = [0; 3]
    for at, corner in face.corners { ids[at] = corner_ids.get_or_insert(corner, corner_ids.size) }
    for start in 0..3 {
      (from, to) = (ids[start], ids[(start + 1) % 3])
      if from == to { continue }  // A corner that's written twice isn't an edge.
      edge = min(from, to) * id_limit + max(from, to)
      half_edges.push(HalfEdge { edge, face: index, start })
    }
  }

  half_edges.sort_by_int(half => half.edge)
  Mesh { face_count: faces.size, half_edges }
}

// The sides of each edge. A border has one, and an edge where the model branches has three or more.
pub fn Mesh.edges(self) -> List<[HalfEdge]> { @half_edges.chunks_by(half => half.edge) }

// Groups the faces that pass `is_included` by the edges that they share with each other. The groups
// and their faces are in the file's order.
pub fn Mesh.patches(self, is_included: fn(Int) -> Bool) -> List<List<Int>> {
  var joined = graph.UnionFind.new()
  for sides in @edges() {
    first = sides.first_where(side => is_included(side.face)) else continue
    for side in sides {
      if is_included(side.face) { _ = joined.union(first.face, side.face) }
    }
  }

  var by_root = Map<Int, List<Int>>()
  for face in 0..@face_count {
    if is_included(face) { by_root.get_or_insert(joined.find(face), []).push(face) }
  }

  by_root.values()
}

pub fn Mesh.islands(self) -> List<List<Int>> { @patches(_ => true) }
