// Works out which faces share an edge, and which of them that joins into islands.
import graph
import ./layout { Corner, Face }

part proofs/mesh

// Faces share an edge if they agree on both the vertex and the position at each of its ends.
pub spec fn share_an_edge(first: Face, second: Face) -> Bool {
  opaque

  any i in 0..3 {
    any j in 0..3 {
      first.corners[i] != first.corners[j]
        and second.corners.has(first.corners[i])
        and second.corners.has(first.corners[j])
    }
  }
}

// Some faces, by their indexes, of which each shares an edge with the one before it.
pub spec data Chain { links: List<Int> }

pub spec fn Chain.leads(self, faces: [Face], from: Int, to: Int) -> Bool {
  opaque

  @links.size > 0
    and @links[0] == from
    and @links[@links.size - 1] == to
    and (every link in @links { 0 <= link < faces.size })
    and every at in 1..@links.size { share_an_edge(faces[@links[at - 1]], faces[@links[at]]) }
}

pub spec fn are_chained(faces: [Face], from: Int, to: Int) -> Bool {
  opaque

  any chain: Chain { chain.leads(faces, from, to) }
}

// Each of `count` faces is in just one group, and each group is in the file's order.
pub spec fn is_partition(groups: [List<Int>], count: Int) -> Bool {
  (every group in groups { is_ascending_below(group, count) })
    and (every face in 0..count {
      any group in groups { group.has(face) }
    })
    and every i in 0..groups.size {
      every j in 0..i {
        every face in groups[i] { not groups[j].has(face) }
      }
    }
}

pub spec fn is_ascending_below(group: [Int], count: Int) -> Bool {
  every at, face in group {
    0 <= face < count and every before in 0..at { group[before] < face }
  }
}

// Two faces are in one group exactly when a chain of shared edges joins them.
pub spec fn are_islands(groups: [List<Int>], faces: [Face]) -> Bool {
  every group in groups {
    every face in group {
      every other in 0..faces.size { group.has(other) == are_chained(faces, face, other) }
    }
  }
}

// One face's side of an edge. It runs from the face's corner `start` to the next one.
pub data HalfEdge { edge: Int, face: Size, start: CornerIndex }
pub type CornerIndex = Int where 0 <= it < 3

// Step 0 is where the edge starts, 1 is where it ends, and 2 is the corner opposite it.
pub fn HalfEdge.corner(self, faces: [Face], step: CornerIndex) -> Corner {
  faces[@face].corners[(@start + step) % 3]
}

// The half edges are sorted by edge, and then by face.
pub type Mesh {
  face_count: Size,
  half_edges: List<HalfEdge>,
  pub readonly faces: ProofOnly<List<Face>>,
}
  claim @face_count == @faces.size, is_by_edge(@half_edges), are_joints_of(@half_edges, @faces)

pub fn Mesh.new(faces: [Face]) -> Mesh {
  claim result.faces == faces

  ids = number_corners(faces)
  var half_edges = list_half_edges(faces.size, ids)
  spec unsorted = half_edges
  half_edges.sort_by_int(half => half.edge)
  proof equal_edges_are_shared(unsorted, half_edges, faces, ids)
  Mesh { face_count: faces.size, half_edges, faces: proof_only(faces) }
}

// Three ids for each face. A corner's id is the position at which it first comes.
fn number_corners(faces: [Face]) -> List<Int> {
  claim are_ids_of(result, faces)

  var first_at = Map<Corner, Int>(), ids = List<Int>()
  ids.reserve(3 * faces.size)
  for at in 0..3 * faces.size {
    invariant ids.size == at
    invariant every corner, id in first_at { 0 <= id < at and corner_at(faces, id) == corner }
    invariant every done, id in ids { first_at.get(corner_at(faces, done)) == id }

    ids.push(first_at.get_or_insert(faces[at / 3].corners[at % 3], at))
  }

  ids
}

fn list_half_edges(face_count: Size, ids: [Int]) -> List<HalfEdge> {
  require ids.size == 3 * face_count
  claim every half in result { is_half_edge(half, ids) }
  claim lists_edges_before(result, ids, ids.size)

  var half_edges = List<HalfEdge>()
  for at, from in ids {
    (face, start) = (at / 3, at % 3)
    to = ids[3 * face + (start + 1) % 3]
    if from == to { continue }  // A corner that's written twice isn't an edge.
    half_edges.push(HalfEdge { edge: min(from, to) * ids.size + max(from, to), face, start })
  }

  half_edges
}

// The sides of each edge. A border has one, and an edge where the model branches has three or more.
pub fn Mesh.edges(self) -> List<[HalfEdge]> { @half_edges.chunks_by(half => half.edge) }

// Groups the faces that are included by the edges that they share with each other. The groups
// and their faces are in the file's order.
pub fn Mesh.patches(self, is_included: [Bool]) -> List<List<Int>> {
  claim if not is_included.has(false) {
    is_partition(result, @faces.size) and are_islands(result, @faces)
  }

  claim if is_included.size == @faces.size and is_included.has(true) { not result.is_empty() }

  roots = @find_roots(is_included)
  groups = group_by_root(roots, is_included)
  groups.values()
}

// For each face, the first one in its patch.
fn Mesh.find_roots(self, is_included: [Bool]) -> List<Size> {
  claim result.size == @face_count
  claim if not is_included.has(false) { are_roots_of(result, @faces) }

  spec has_all = not is_included.has(false)
  edges = @edges()
  proof runs_are_edges(@half_edges)
  var joined = graph.UnionFind.new()
  proof nothing_is_joined(joined, @faces)
  for at, sides in edges {
    invariant joins_only_chains(joined, @faces)
    invariant if has_all {
      every done in 0..at { joins_all(joined, edges[done]) }
    }

    prove are_one_edge(sides, @faces)
    join_sides(edit joined, sides, is_included, @faces)
  }

  roots = joined.labels(@face_count)
  proof if has_all {
    joined_sets_are_islands(joined, roots, @half_edges, edges, @faces)
  }

  roots
}

fn join_sides(
  edit joined: graph.UnionFind,
  sides: [HalfEdge],
  is_included: [Bool],
  faces: ProofOnly<List<Face>>,
) {
  proved require joins_only_chains(joined, faces), are_one_edge(sides, faces)
  claim joins_only_chains(joined, faces), keeps_joins(old joined, joined)
  claim if not is_included.has(false) { joins_all(joined, sides) }

  first = sides.first_where(side => is_included[side.face]) else return
  for at, side in sides {
    invariant joins_only_chains(joined, faces), keeps_joins(old joined, joined)
    invariant every done in 0..at {
      if is_included[sides[done].face] { are_joined(joined, first.face, sides[done].face) }
    }

    if not is_included[side.face] { continue }
    spec was = joined
    _ = joined.union(first.face, side.face)
    proof union_joins_chains(was, joined, first.face, side.face, faces)
  }
}

fn group_by_root(roots: [Size], is_included: [Bool]) -> Map<Int, List<Int>> {
  claim if not is_included.has(false) { are_grouped(result, roots, roots.size) }
  claim every face, is_in in is_included {
    if is_in and face < roots.size { result.has(roots[face]) }
  }

  var by_root = Map<Int, List<Int>>()
  for face, root in roots {
    invariant if not is_included.has(false) { are_grouped(by_root, roots, face) }

    if is_included[face] { by_root.get_or_insert(root, []).push(face) }
  }

  by_root
}

pub fn Mesh.islands(self) -> List<List<Int>> {
  claim is_partition(result, @faces.size), are_islands(result, @faces)

  @patches(List.filled(@face_count, true))
}
