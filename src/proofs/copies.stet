// Why searching just the first island of each pile loses no overlap and no close pair.
part of check

proof fn nothing_is_lost(found: Findings, sheet_side: Length, resolutions: [Length]) {
  spec pieces = found.checked_pieces()

  require found.all_shapes.all_distinct(shape => shape.island())
  require overlaps.are_overlaps_of(found.overlaps, pieces)
  require crowding.are_close_pairs_of(found.close, pieces, sheet_side, resolutions, found.overlaps)

  claim found.loses_no_overlap()
  claim every resolution in resolutions {
    found.loses_no_close_pair(Grid { sheet_side, resolution })
  }

  no_overlap_is_lost(found)
  prove every resolution in resolutions {
    found.loses_no_close_pair(Grid { sheet_side, resolution })
  } by {
    no_close_pair_is_lost(found, Grid { sheet_side, resolution })
  }
}

proof fn no_overlap_is_lost(found: Findings) {
  spec all_shapes = found.all_shapes

  require all_shapes.all_distinct(shape => shape.island())
  require overlaps.lists_overlaps(found.overlaps, found.checked_pieces(), found.checked_pieces())

  claim found.loses_no_overlap()

  prove every i, first in all_shapes {
    every j, second in all_shapes {
      if have_overlap(first, second) and (i == j or not piles.coincide(first, second)) {
        overlaps.is_listed(found.overlaps, piles.first_islands(all_shapes, i, j))
      }
    }
  } by {
    piles.firsts_are_kept(all_shapes, i)
    piles.firsts_are_kept(all_shapes, j)
    piles.firsts_decide(all_shapes, i, j)  // Two piles have different first islands.
    spec a = all_shapes[piles.first_in_pile(all_shapes, i)]
    spec b = all_shapes[piles.first_in_pile(all_shapes, j)]
    firsts_overlap_too(a, first, b, second)
    overlap_is_listed(found, a, b)
  }
}

proof fn no_close_pair_is_lost(found: Findings, pixels: Grid) {
  spec all_shapes = found.all_shapes

  require all_shapes.all_distinct(shape => shape.island())
  require crowding.lists_sharers(found.close, found.checked_pieces(), pixels, found.overlaps)

  claim found.loses_no_close_pair(pixels)

  prove every i, first in all_shapes {
    every j, second in all_shapes {
      if share_a_pixel(first, second, pixels) and not piles.coincide(first, second) {
        found.reports_by(piles.first_islands(all_shapes, i, j), pixels)
      }
    }
  } by {
    piles.firsts_are_kept(all_shapes, i)
    piles.firsts_are_kept(all_shapes, j)
    piles.firsts_decide(all_shapes, i, j)  // Two piles have different first islands.
    spec a = all_shapes[piles.first_in_pile(all_shapes, i)]
    spec b = all_shapes[piles.first_in_pile(all_shapes, j)]
    firsts_share_it_too(a, first, b, second, pixels)
    sharers_are_listed(found, a, b, pixels)
  }
}

spec fn Findings.has_searched(self, shape: Shape) -> Bool {
  piles.firsts(@all_shapes, @all_shapes.size).has(shape)
}

proof fn overlap_is_listed(found: Findings, a: Shape, b: Shape) {
  require overlaps.lists_overlaps(found.overlaps, found.checked_pieces(), found.checked_pieces())
  require found.has_searched(a), found.has_searched(b), have_overlap(a, b)
  claim overlaps.is_listed(found.overlaps, shapes.island_pair(a.pieces[0].place, b.pieces[0].place))
}

proof fn sharers_are_listed(found: Findings, a: Shape, b: Shape, pixels: Grid) {
  require crowding.lists_sharers(found.close, found.checked_pieces(), pixels, found.overlaps)
  require found.has_searched(a), found.has_searched(b)
  require a.island() != b.island(), share_a_pixel(a, b, pixels)
  claim found.reports_by(shapes.island_pair(a.pieces[0].place, b.pieces[0].place), pixels)
}

proof fn firsts_overlap_too(first: Shape, like_first: Shape, second: Shape, like_second: Shape) {
  require piles.coincide(first, like_first), piles.coincide(second, like_second)
  require first.island() != second.island() or (first == second and like_first == like_second)
  require have_overlap(like_first, like_second)
  claim have_overlap(first, second)

  prove every a in like_first.pieces {
    every b in like_second.pieces {
      if overlaps.lie_on_each_other(a, b) { have_overlap(first, second) }
    }
  } by {
    piles.a_piece_has_a_twin(first, like_first, a)
    piles.a_piece_has_a_twin(second, like_second, b)
    if first.island() == second.island() {
      piles.two_pieces_have_two_twins(first, like_first, a, b)
    }

    twins_overlap_too(a, b)
  }
}

proof fn twins_overlap_too(a: Piece, b: Piece) {
  require a.triangle.overlaps(b.triangle)
  claim every p: Piece {
    every q: Piece {
      if piles.are_twins(p, a) and piles.are_twins(q, b) and p.place != q.place {
        overlaps.lie_on_each_other(p, q)
      }
    }
  }
}

proof fn firsts_share_it_too(
  first: Shape,
  like_first: Shape,
  second: Shape,
  like_second: Shape,
  pixels: Grid,
) {
  require piles.coincide(first, like_first), piles.coincide(second, like_second)
  require share_a_pixel(like_first, like_second, pixels)
  claim share_a_pixel(first, second, pixels)

  prove every a in like_first.pieces {
    every b in like_second.pieces {
      if pixels.are_close(a.triangle, b.triangle) { share_a_pixel(first, second, pixels) }
    }
  } by {
    piles.a_piece_has_a_twin(first, like_first, a)
    piles.a_piece_has_a_twin(second, like_second, b)
    twins_are_close_too(a, b, pixels)
  }
}

proof fn twins_are_close_too(a: Piece, b: Piece, pixels: Grid) {
  require pixels.are_close(a.triangle, b.triangle)
  claim every p: Piece {
    every q: Piece {
      if piles.are_twins(p, a) and piles.are_twins(q, b) {
        pixels.are_close(p.triangle, q.triangle)
      }
    }
  } by {
    twins_claim_alike(p, a, pixels)
    twins_claim_alike(q, b, pixels)
  }
}

proof fn twins_claim_alike(twin: Piece, piece: Piece, pixels: Grid) {
  require piles.are_twins(twin, piece)
  claim every pixel: Rect {
    pixels.is_claimed(pixel, twin.triangle) == pixels.is_claimed(pixel, piece.triangle)
  }
}
