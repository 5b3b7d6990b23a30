// Why the islands are just the faces that chains of shared edges join.
part of mesh

// Numbering the edges

spec fn corner_at(faces: [Face], at: Int) -> Corner {
  require 0 <= at < 3 * faces.size

  faces[at / 3].corners[at % 3]
}

spec fn are_ids_of(ids: [Int], faces: [Face]) -> Bool {
  ids.size == 3 * faces.size
    and (every id in ids { 0 <= id < ids.size })
    and every i in 0..ids.size {
      every j in 0..ids.size {
        (ids[i] == ids[j]) == (corner_at(faces, i) == corner_at(faces, j))
      }
    }
}

spec fn edge_number(from: Int, to: Int, limit: Int) -> Int {
  opaque

  min(from, to) * limit + max(from, to)
}

// The number of the edge that starts at a corner, unless its two ends are the same.
spec fn edge_at(ids: [Int], at: Int) -> Int? {
  opaque

  next = 3 * (at / 3) + (at % 3 + 1) % 3
  if 0 <= at < ids.size and next < ids.size and ids[at] != ids[next] {
    edge_number(ids[at], ids[next], ids.size)
  } else {
    none
  }
}

spec fn is_half_edge(half: HalfEdge, ids: [Int]) -> Bool {
  edge_at(ids, 3 * half.face + half.start) == half.edge
}

spec fn lists_edges_before(halves: [HalfEdge], ids: [Int], end: Int) -> Bool {
  every at in 0..end {
    edge_at(ids, at) is none or any half in halves { 3 * half.face + half.start == at }
  }
}

spec fn is_by_edge(halves: [HalfEdge]) -> Bool {
  every i in 0..halves.size {
    every j in 0..i { halves[j].edge <= halves[i].edge }
  }
}

// Two faces have half edges of the same number exactly when they share an edge.
spec fn are_joints_of(halves: [HalfEdge], faces: [Face]) -> Bool {
  (every half in halves { half.face < faces.size })
    and (every a in halves {
      every b in halves {
        if a.edge == b.edge { share_an_edge(faces[a.face], faces[b.face]) }
      }
    })
    and every i, first in faces {
      every j, second in faces {
        if share_an_edge(first, second) { have_joint(halves, i, j) }
      }
    }
}

spec fn have_joint(halves: [HalfEdge], first: Int, second: Int) -> Bool {
  opaque

  any a in halves {
    any b in halves { a.edge == b.edge and a.face == first and b.face == second }
  }
}

proof fn equal_edges_are_shared(
  unsorted: [HalfEdge],
  halves: [HalfEdge],
  faces: [Face],
  ids: [Int],
) {
  require is_permutation(halves, unsorted), are_ids_of(ids, faces)
  require lists_edges_before(unsorted, ids, ids.size),
    every half in unsorted { is_half_edge(half, ids) }
  claim are_joints_of(halves, faces)

  prove every a in halves {
    every b in halves {
      if a.edge == b.edge { share_an_edge(faces[a.face], faces[b.face]) }
    }
  } by {
    numbers_match_ends(faces, ids, a.face, a.start, b.face, b.start)
  }

  prove every i, first in faces {
    every j, second in faces {
      if share_an_edge(first, second) { have_joint(halves, i, j) }
    }
  } by {
    shared_edge_has_joint(halves, faces, ids, i, j)
  }
}

proof fn shared_edge_has_joint(
  halves: [HalfEdge],
  faces: [Face],
  ids: [Int],
  first: Int,
  second: Int,
) {
  require are_ids_of(ids, faces), 0 <= first < faces.size, 0 <= second < faces.size
  require lists_edges_before(halves, ids, ids.size),
    every half in halves { is_half_edge(half, ids) }
  require share_an_edge(faces[first], faces[second])
  claim have_joint(halves, first, second)

  prove every i in 0..3 {
    every j in 0..3 {
      if ends_match(faces[first], i, faces[second], j) { have_joint(halves, first, second) }
    }
  } by {
    numbers_match_ends(faces, ids, first, i, second, j)
  }
}

// The edge that starts at corner `i` of one face is the one that starts at corner `j` of the other.
spec fn ends_match(first: Face, i: Int, second: Face, j: Int) -> Bool {
  require 0 <= i < 3, 0 <= j < 3

  (from, to) = (first.corners[i], first.corners[(i + 1) % 3])
  ends = (second.corners[j], second.corners[(j + 1) % 3])
  from != to and (ends == (from, to) or ends == (to, from))
}

proof fn numbers_match_ends(faces: [Face], ids: [Int], first: Int, i: Int, second: Int, j: Int) {
  require are_ids_of(ids, faces), 0 <= first < faces.size, 0 <= second < faces.size
  require 0 <= i < 3, 0 <= j < 3
  claim ends_match(faces[first], i, faces[second], j)
    == (edge_at(ids, 3 * first + i) is some(edge) and edge_at(ids, 3 * second + j) == edge)
}

// Joining the faces on each edge

proof fn runs_are_edges(halves: [HalfEdge]) {
  require is_by_edge(halves)
  claim are_runs_of(halves.chunks_by(half => half.edge), halves)
}

// Each run has all the sides of one edge, and nothing else.
spec fn are_runs_of(runs: [[HalfEdge]], halves: [HalfEdge]) -> Bool {
  (every run in runs {
    every a in run { halves.has(a) and a.edge == run[0].edge }
  })
    and every a in halves {
      every b in halves {
        if a.edge == b.edge {
          any run in runs { run.has(a) and run.has(b) }
        }
      }
    }
}

spec fn are_one_edge(sides: [HalfEdge], faces: [Face]) -> Bool {
  (every side in sides { side.face < faces.size }) and every a in sides {
    every b in sides { share_an_edge(faces[a.face], faces[b.face]) }
  }
}

spec fn are_joined(joined: graph.UnionFind, a: Int, b: Int) -> Bool {
  joined.smallest_in_set(a) == joined.smallest_in_set(b)
}

spec fn joins_all(joined: graph.UnionFind, sides: [HalfEdge]) -> Bool {
  every a in sides {
    every b in sides { are_joined(joined, a.face, b.face) }
  }
}

spec fn keeps_joins(was: graph.UnionFind, now: graph.UnionFind) -> Bool {
  every a: Int {
    every b: Int {
      if are_joined(was, a, b) { are_joined(now, a, b) }
    }
  }
}

spec fn joins_only_chains(joined: graph.UnionFind, faces: [Face]) -> Bool {
  opaque

  every a in 0..faces.size {
    every b in 0..faces.size {
      if are_joined(joined, a, b) { are_chained(faces, a, b) }
    }
  }
}

spec fn are_roots_of(roots: [Size], faces: [Face]) -> Bool {
  roots.size == faces.size and every a in 0..faces.size {
    every b in 0..faces.size { (roots[a] == roots[b]) == are_chained(faces, a, b) }
  }
}

proof fn nothing_is_joined(joined: graph.UnionFind, faces: [Face]) {
  require every face in 0..faces.size { joined.smallest_in_set(face) == face }
  claim joins_only_chains(joined, faces)

  prove every face in 0..faces.size { are_chained(faces, face, face) } by {
    prove Chain { links: [face] }.leads(faces, face, face)
  }
}

proof fn union_joins_chains(
  was: graph.UnionFind,
  now: graph.UnionFind,
  p: Int,
  q: Int,
  faces: [Face],
) {
  require joins_only_chains(was, faces), 0 <= p < faces.size, 0 <= q < faces.size
  require share_an_edge(faces[p], faces[q]), share_an_edge(faces[q], faces[p])
  require every a in 0..faces.size {
    every b in 0..faces.size {
      if are_joined(now, a, b) {
        are_joined(was, a, b)
          or (are_joined(was, a, p) and are_joined(was, q, b))
          or (are_joined(was, a, q) and are_joined(was, p, b))
      }
    }
  }

  claim joins_only_chains(now, faces)

  prove every a in 0..faces.size {
    every b in 0..faces.size {
      if are_joined(now, a, b) { are_chained(faces, a, b) }
    }
  } by {
    an_edge_links_chains(faces, a, p, q, b)
  }
}

proof fn an_edge_links_chains(faces: [Face], a: Int, p: Int, q: Int, b: Int) {
  require 0 <= p < faces.size, 0 <= q < faces.size, share_an_edge(faces[p], faces[q])
  claim if are_chained(faces, a, p) and are_chained(faces, q, b) { are_chained(faces, a, b) }

  prove every near: Chain {
    every far: Chain {
      if near.leads(faces, a, p) and far.leads(faces, q, b) { are_chained(faces, a, b) }
    }
  } by {
    prove Chain { links: near.links + far.links }.leads(faces, a, b)
  }
}

proof fn joined_sets_are_islands(
  joined: graph.UnionFind,
  roots: [Size],
  halves: [HalfEdge],
  runs: [[HalfEdge]],
  faces: [Face],
) {
  require are_joints_of(halves, faces), are_runs_of(runs, halves)
  require joins_only_chains(joined, faces), every run in runs { joins_all(joined, run) }
  require roots.size == faces.size,
    every face, root in roots { root == joined.smallest_in_set(face) }
  claim are_roots_of(roots, faces)

  prove every a in halves {
    every b in halves {
      if a.edge == b.edge { roots[a.face] == roots[b.face] }
    }
  }

  prove every a in 0..faces.size {
    every b in 0..faces.size {
      if have_joint(halves, a, b) { roots[a] == roots[b] }
    }
  }

  prove every a in 0..faces.size {
    every b in 0..faces.size {
      if are_chained(faces, a, b) { roots[a] == roots[b] }
    }
  } by {
    prove every chain: Chain {
      if chain.leads(faces, a, b) { roots[a] == roots[b] }
    } by {
      a_chain_has_one_root(chain, roots, faces, a, b)
    }
  }
}

spec fn neighbors_agree(roots: [Size], faces: [Face]) -> Bool {
  roots.size == faces.size and every a, first in faces {
    every b, second in faces {
      if share_an_edge(first, second) { roots[a] == roots[b] }
    }
  }
}

proof fn a_chain_has_one_root(chain: Chain, roots: [Size], faces: [Face], a: Int, b: Int) {
  require neighbors_agree(roots, faces),
    chain.leads(faces, a, b),
    0 <= a < faces.size,
    0 <= b < faces.size
  claim roots[a] == roots[b]

  prove every at in 0..chain.links.size { roots[chain.links[at]] == roots[a] }
}

// Grouping the faces

// Each face before `end` is in the list for its root, and in no other.
spec fn are_grouped(groups: Map<Int, List<Int>>, roots: [Size], end: Int) -> Bool {
  end <= roots.size
    and (every root, group in groups {
      is_ascending_below(group, end) and every face in group { roots[face] == root }
    })
    and every face in 0..end { groups.get(roots[face]) is some(group) and group.has(face) }
}
