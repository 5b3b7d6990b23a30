// Why a clean report speaks for every face, though only each pile's first island was searched.
part of check

spec fn Findings.is_about(self, faces: [Face]) -> Bool {
  opaque

  shapes.are_places_of(@places, faces)
    and shapes.are_shapes_of(@all_shapes, faces, @places)
    and @copies == piles.copies(@all_shapes, @all_shapes.size)
}

proof fn nothing_is_hidden(
  found: Findings,
  faces: [Face],
  sheet_side: Length,
  resolutions: [Length],
) {
  require found.is_about(faces), found.fault_count() == 0
  require overlaps.are_overlaps_of(found.overlaps, found.checked_pieces())
  require crowding.are_close_pairs_of(
    found.close,
    found.checked_pieces(),
    sheet_side,
    resolutions,
    found.overlaps,
  )
  claim found.only_stacks_share_points(faces)
  claim every resolution in resolutions {
    found.only_stacks_share_pixels(faces, Grid { sheet_side, resolution })
  }

  no_point_is_hidden(found, faces)
  prove every resolution in resolutions {
    found.only_stacks_share_pixels(faces, Grid { sheet_side, resolution })
  } by {
    no_pixel_is_hidden(found, faces, Grid { sheet_side, resolution })
  }
}

// The piece has the face's corners, though it may start from another of them.
spec fn stands_for(piece: Piece, face: Face) -> Bool {
  opaque

  face.triangle() is some(triangle) and piles.has_same_corners(piece.triangle, triangle)
}

// Two different pieces that were searched stand for the faces. They're in different islands if the
// faces are.
spec fn Findings.has_stand_ins(self, faces: [Face], a: Int, b: Int) -> Bool {
  opaque

  require 0 <= a < faces.size, 0 <= b < faces.size

  any p in @checked_pieces() {
    any q in @checked_pieces() {
      stands_for(p, faces[a])
        and stands_for(q, faces[b])
        and p.place != q.place
        and (mesh.are_chained(faces, a, b) or p.place.island != q.place.island)
    }
  }
}

proof fn no_point_is_hidden(found: Findings, faces: [Face]) {
  spec pieces = found.checked_pieces()

  require found.is_about(faces),
    found.fault_count() == 0,
    overlaps.lists_overlaps(found.overlaps, pieces, pieces)

  claim found.only_stacks_share_points(faces)

  prove every p in pieces {
    every q in pieces { not overlaps.lie_on_each_other(p, q) }
  }

  prove every a, first in faces {
    every b, second in faces {
      every spot: Spot {
        if a != b and covers(first, spot) and covers(second, spot) { found.are_stacked(a, b) }
      }
    }
  } by {
    faces_are_stood_for(found, faces, a, b)
    prove every p in pieces {
      every q in pieces {
        if stands_for(p, first) and stands_for(q, second) { p.place == q.place }
      }
    } by {
      stand_ins_cover_it(p, first, spot)
      stand_ins_cover_it(q, second, spot)  // Both cover the spot, so they overlap.
      geometry.no_overlap_is_missed(p.triangle, q.triangle, spot)
    }
  }
}

proof fn no_pixel_is_hidden(found: Findings, faces: [Face], pixels: Grid) {
  spec pieces = found.checked_pieces()

  require found.is_about(faces), found.fault_count() == 0
  require crowding.lists_sharers(found.close, pieces, pixels, found.overlaps)

  claim found.only_stacks_share_pixels(faces, pixels)

  prove every a, first in faces {
    every b, second in faces {
      every pixel: Rect {
        if paints(first, pixels, pixel) and paints(second, pixels, pixel) {
          mesh.are_chained(faces, a, b) or found.are_stacked(a, b)
        }
      }
    }
  } by {
    if a != b { faces_are_stood_for(found, faces, a, b) }
    prove every p in pieces {
      every q in pieces {
        if stands_for(p, first) and stands_for(q, second) { p.place.island == q.place.island }
      }
    } by {
      stand_ins_claim_it(p, first, pixels, pixel)
      stand_ins_claim_it(q, second, pixels, pixel)  // Both claim the pixel, so they share it.
      prove pixels.is_shared(pixel, p.triangle, q.triangle)
    }
  }
}

proof fn stand_ins_cover_it(piece: Piece, face: Face, spot: Spot) {
  require stands_for(piece, face), covers(face, spot)
  claim geometry.is_inside(piece.triangle, spot)
}

proof fn stand_ins_claim_it(piece: Piece, face: Face, pixels: Grid, pixel: Rect) {
  require stands_for(piece, face), paints(face, pixels, pixel)
  claim pixels.is_claimed(pixel, piece.triangle)

  prove every spot: Spot {
    if covers(face, spot) and grid.is_in_block(pixels, pixel, spot) {
      pixels.is_claimed(pixel, piece.triangle)
    }
  } by {
    stand_ins_cover_it(piece, face, spot)
    grid.covered_pixels_are_claimed(pixels, pixel, piece.triangle, spot)
  }
}

proof fn faces_are_stood_for(found: Findings, faces: [Face], a: Int, b: Int) {
  require found.is_about(faces), found.copies.size == 0
  require 0 <= a < faces.size, 0 <= b < faces.size, a != b
  require faces[a].triangle() is not none, faces[b].triangle() is not none

  spec goal = found.are_stacked(a, b) or found.has_stand_ins(faces, a, b)
  claim goal

  unfold found.is_about(faces)
  prove every i, first in found.all_shapes {
    every j, second in found.all_shapes {
      if shapes.has_face(first, faces[a], found.places[a])
          and shapes.has_face(second, faces[b], found.places[b]) {
        goal
      }
    }
  } by {
    prove every p in first.pieces {
      every q in second.pieces {
        if shapes.is_piece_of(p, faces[a], found.places[a])
            and shapes.is_piece_of(q, faces[b], found.places[b]) {
          goal
        }
      }
    } by {
      prove every twin: Piece {
        if piles.are_twins(twin, p) { stands_for(twin, faces[a]) }
      }

      prove every twin: Piece {
        if piles.are_twins(twin, q) { stands_for(twin, faces[b]) }
      }

      pieces_are_stood_for(found, i, p, j, q)
    }
  }
}

proof fn pieces_are_stood_for(found: Findings, i: Int, a: Piece, j: Int, b: Piece) {
  spec all_shapes = found.all_shapes

  require 0 <= i < all_shapes.size,
    0 <= j < all_shapes.size,
    all_shapes.all_distinct(shape => shape.island())
  require all_shapes[i].pieces.has(a), all_shapes[j].pieces.has(b), a != b
  require piles.copies(all_shapes, all_shapes.size).size == 0

  claim (i != j and piles.may_stack(all_shapes[i], all_shapes[j]))
    or any p in found.checked_pieces() {
      any q in found.checked_pieces() {
        piles.are_twins(p, a)
          and piles.are_twins(q, b)
          and p.place != q.place
          and (i == j or p.place.island != q.place.island)
      }
    }

  spec first = all_shapes[piles.first_in_pile(all_shapes, i)]
  spec second = all_shapes[piles.first_in_pile(all_shapes, j)]
  piles.firsts_are_kept(all_shapes, i)
  piles.firsts_are_kept(all_shapes, j)
  if i == j {
    piles.two_pieces_have_two_twins(first, all_shapes[i], a, b)
  } else {
    piles.piles_are_stacks(all_shapes, i, j)
    piles.a_piece_has_a_twin(first, all_shapes[i], a)
    piles.a_piece_has_a_twin(second, all_shapes[j], b)
  }
}
