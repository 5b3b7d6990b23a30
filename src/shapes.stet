// The area that each island covers, which is all that the checks of overlap and pixels look at.
import ./geometry { Triangle }
import ./layout { Face }
import ./mesh

part proofs/shapes

// A triangle, by its index in the layout. Islands are numbered from 1, in the order that they
// begin.
pub data Place { island: Int, face: Int }

// The islands of two places, whichever way round they're given.
pub fn island_pair(a: Place, b: Place) -> (Int, Int) {
  claim result == (a.island, b.island) or result == (b.island, a.island)

  (min(a.island, b.island), max(a.island, b.island))
}

pub data Piece { triangle: Triangle, place: Place }

// The faces of one island that have area, in the file's order.
pub type Shape { pub readonly pieces: List<Piece>, pub readonly is_marked_stacked: Bool }
  where pieces.size > 0
  claim every piece in @pieces { piece.place.island == @pieces[0].place.island }
  claim @pieces.all_distinct(piece => piece.place.face)

pub fn Shape.island(self) -> Int { @pieces[0].place.island }

pub spec fn all_pieces(all_shapes: [Shape]) -> [Piece] {
  opaque

  claim every shape in all_shapes {
    every piece in shape.pieces { result.has(piece) }
  }

  claim every piece in result {
    any shape in all_shapes { shape.pieces.has(piece) }
  }

  all_shapes.flat_map(shape => shape.pieces)
}

// Each face has its own place, and two have the same island exactly when shared edges chain them.
pub spec fn are_places_of(places: [Place], faces: [Face]) -> Bool {
  places.size == faces.size
    and (every at, place in places { place.face == at })
    and every a in 0..faces.size {
      every b in 0..faces.size {
        (places[a].island == places[b].island) == mesh.are_chained(faces, a, b)
      }
    }
}

// The pieces are just the faces that have area, and each island's are in one shape.
pub spec fn are_shapes_of(all_shapes: [Shape], faces: [Face], places: [Place]) -> Bool {
  places.size == faces.size
    and all_shapes.all_distinct(shape => shape.island())
    and (every shape in all_shapes { is_made_from(shape, faces, places) })
    and every at, face in faces {
      face.triangle() is none or any shape in all_shapes { has_face(shape, face, places[at]) }
    }
}

pub spec fn is_made_from(shape: Shape, faces: [Face], places: [Place]) -> Bool {
  opaque

  places.size == faces.size
    and (every piece in shape.pieces {
      any at, face in faces { is_piece_of(piece, face, places[at]) }
    })
    and shape.is_marked_stacked == is_marked(shape.island(), faces, places)
}

pub spec fn has_face(shape: Shape, face: Face, place: Place) -> Bool {
  opaque

  any piece in shape.pieces { is_piece_of(piece, face, place) }
}

pub spec fn is_piece_of(piece: Piece, face: Face, place: Place) -> Bool {
  face.triangle() == piece.triangle and piece.place == place
}

pub spec fn is_marked(island: Int, faces: [Face], places: [Place]) -> Bool {
  any at, face in faces {
    face.is_marked_stacked and at < places.size and places[at].island == island
  }
}

// An island whose faces are all collapsed has no shape.
pub fn of_islands(faces: [Face], islands: [List<Int>], places: [Place]) -> List<Shape> {
  proved require mesh.is_partition(islands, faces.size)
  proved require follow_islands(places, faces, islands)
  claim are_shapes_of(result, faces, places)

  var all_shapes = List<Shape>()
  for index, island in islands {
    invariant every shape in all_shapes {
      shape.island() <= index and is_made_from(shape, faces, places)
    }

    invariant every at, face in faces {
      places[at].island > index
        or face.triangle() is none
        or any shape in all_shapes { has_face(shape, face, places[at]) }
    }

    if of_island(faces, island, places, proof_only(index + 1)) is some(shape) {
      all_shapes.push(shape)
    }
  }

  all_shapes
}

fn of_island(faces: [Face], island: [Int], places: [Place], number: ProofOnly<Int>) -> Shape? {
  proved require mesh.is_ascending_below(island, faces.size)
  proved require are_in_order(places, faces), is_numbered(island, number, places)
  claim if result is some(shape) {
    shape.island() == number and is_made_from(shape, faces, places)
  }

  claim every at, face in faces {
    if places[at].island == number and face.triangle() is not none {
      result is some(shape) and has_face(shape, face, places[at])
    }
  }

  pieces = pieces_of(faces, island, places)
  if pieces.is_empty() { return none }
  is_marked_stacked = island.any(face => faces[face].is_marked_stacked)
  prove is_marked_stacked == is_marked(number, faces, places)
  prove every piece in pieces { piece.place.island == number }
  Shape { pieces, is_marked_stacked }
}

fn pieces_of(faces: [Face], island: [Int], places: [Place]) -> List<Piece> {
  proved require mesh.is_ascending_below(island, faces.size), are_in_order(places, faces)
  claim result.all_distinct(piece => piece.place.face)
  claim are_pieces_of(result, island, faces, places)

  var pieces = List<Piece>()
  pieces.reserve(island.size)
  for at, face in island {
    invariant are_pieces_of(pieces, island[..at], faces, places)

    triangle = faces[face].triangle() else continue
    pieces.push(Piece { triangle, place: places[face] })
  }

  pieces
}

pub fn place_faces(faces: [Face], islands: [List<Int>]) -> List<Place> {
  proved require mesh.is_partition(islands, faces.size), mesh.are_islands(islands, faces)
  claim follow_islands(result, faces, islands), are_places_of(result, faces)

  var places = List.filled_by(faces.size, face => Place { island: 0, face })
  for index, island in islands {
    invariant every done in 0..index {
      every face in islands[done] { places[face].island == done + 1 }
    }

    number_island(edit places, island, index + 1)
  }

  places
}

fn number_island(edit places: [Place], island: [Int], number: Int) {
  claim every at, was in old places {
    places[at] == if island.has(at) { Place { ..was, island: number } } else { was }
  }

  for face in island { places[face].island = number }
}
