// The area that each island covers, which is all that the checks of overlap and pixels look at.
import ./geometry { Triangle }
import ./layout { Face }

// A triangle as the report names it. Islands are numbered from 1, in the order that they begin.
pub data Place { island: Int, line: Int }

pub data Piece { triangle: Triangle, place: Place }

// The faces of one island that have area, in the file's order.
pub data Shape { pieces: List<Piece>, is_marked_stacked: Bool } where pieces.size > 0

// An island whose faces are all collapsed has no shape.
pub fn of_islands(faces: [Face], islands: [List<Int>], places: [Place]) -> List<Shape> {
  islands.filter_map(island => {
    pieces = island.filter_map(face => {
      Piece { triangle: try faces[face].triangle(), place: places[face] }
    })

    is_marked_stacked = island.any(face => faces[face].is_marked_stacked)
    if pieces.is_empty() { none } else { Shape { pieces, is_marked_stacked } }
  })
}

pub fn place_faces(faces: [Face], islands: [List<Int>]) -> List<Place> {
  var places = faces.map(face => Place { island: 0, line: face.line })
  for index, island in islands {
    for face in island { places[face].island = index + 1 }
  }

  places
}
