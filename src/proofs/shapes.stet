// How the faces' places are tied to the list of islands.
part of shapes

pub spec fn follow_islands(places: [Place], faces: [Face], islands: [List<Int>]) -> Bool {
  are_in_order(places, faces)
    and (every place in places { 1 <= place.island <= islands.size })
    and every index, island in islands { is_numbered(island, index + 1, places) }
}

pub spec fn are_in_order(places: [Place], faces: [Face]) -> Bool {
  places.size == faces.size and every at, place in places { place.face == at }
}

pub spec fn is_numbered(island: [Int], number: Int, places: [Place]) -> Bool {
  every at, place in places { (place.island == number) == island.has(at) }
}

spec fn are_pieces_of(pieces: [Piece], island: [Int], faces: [Face], places: [Place]) -> Bool {
  places.size == faces.size
    and (every at in island { 0 <= at < faces.size })
    and (every piece in pieces {
      any at in island { is_piece_of(piece, faces[at], places[at]) }
    })
    and every at in island {
      faces[at].triangle() is none
        or any piece in pieces { is_piece_of(piece, faces[at], places[at]) }
    }
}
