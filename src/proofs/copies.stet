// Why searching just the first island of each pile loses no overlap and no close pair.
part of check

proof fn nothing_is_lost(found: Findings, sheet_side: Length, levels: [Length]) {
  spec pieces = found.checked_pieces()

  require found.all_shapes.all_distinct(shape => shape.island())
  require overlaps.are_overlaps_of(found.overlaps, pieces)
  require crowding.are_close_pairs_of(found.close, pieces, sheet_side, levels, found.overlaps)

  claim found.loses_no_overlap()
  claim every resolution in levels { found.loses_no_close_pair(Grid { sheet_side, resolution }) }

  no_overlap_is_lost(found)
  prove every resolution in levels {
    found.loses_no_close_pair(Grid { sheet_side, resolution })
  } by {
    no_close_pair_is_lost(found, Grid { sheet_side, resolution })
  }
}

proof fn no_overlap_is_lost(found: Findings) {
  spec all_shapes = found.all_shapes

  require all_shapes.all_distinct(shape => shape.island())
  require overlaps.lists_overlaps(found.overlaps, found.checked_pieces(), found.checked_pieces())

  claim found.loses_no_overlap()

  prove every i, first in all_shapes {
    every j, second in all_shapes {
      if have_overlap(first, second) and (i == j or not piles.coincide(first, second)) {
        overlaps.is_listed(found.overlaps, piles.first_islands(all_shapes, i, j))
      }
    }
  } by {
    piles.originals_are_kept(all_shapes, i)
    piles.originals_are_kept(all_shapes, j)
    piles.originals_decide(all_shapes, i, j)  // Two piles have different first islands.
    spec a = all_shapes[piles.original_of(all_shapes, i)]
    spec b = all_shapes[piles.original_of(all_shapes, j)]
    originals_overlap_too(a, first, b, second)
    overlap_is_listed(found, a, b)
  }
}

proof fn no_close_pair_is_lost(found: Findings, pixels: Grid) {
  spec all_shapes = found.all_shapes

  require all_shapes.all_distinct(shape => shape.island())
  require crowding.lists_sharers(found.close, found.checked_pieces(), pixels, found.overlaps)

  claim found.loses_no_close_pair(pixels)

  prove every i, first in all_shapes {
    every j, second in all_shapes {
      if share_a_pixel(first, second, pixels) and not piles.coincide(first, second) {
        found.reports_by(piles.first_islands(all_shapes, i, j), pixels)
      }
    }
  } by {
    piles.originals_are_kept(all_shapes, i)
    piles.originals_are_kept(all_shapes, j)
    piles.originals_decide(all_shapes, i, j)  // Two piles have different first islands.
    spec a = all_shapes[piles.original_of(all_shapes, i)]
    spec b = all_shapes[piles.original_of(all_shapes, j)]
    originals_share_it_too(a, first, b, second, pixels)
    sharers_are_listed(found, a, b, pixels)
  }
}

spec fn Findings.has_searched(self, shape: Shape) -> Bool {
  piles.firsts(@all_shapes, @all_shapes.size).has(shape)
}

proof fn overlap_is_listed(found: Findings, a: Shape, b: Shape) {
  require overlaps.lists_overlaps(found.overlaps, found.checked_pieces(), found.checked_pieces())
  require found.has_searched(a), found.has_searched(b), have_overlap(a, b)
  claim overlaps.is_listed(found.overlaps, shapes.island_pair(a.pieces[0].place, b.pieces[0].place))
}

proof fn sharers_are_listed(found: Findings, a: Shape, b: Shape, pixels: Grid) {
  require crowding.lists_sharers(found.close, found.checked_pieces(), pixels, found.overlaps)
  require found.has_searched(a), found.has_searched(b)
  require a.island() != b.island(), share_a_pixel(a, b, pixels)
  claim found.reports_by(shapes.island_pair(a.pieces[0].place, b.pieces[0].place), pixels)
}

proof fn originals_overlap_too(first: Shape, first_copy: Shape, second: Shape, second_copy: Shape) {
  require piles.coincide(first, first_copy), piles.coincide(second, second_copy)
  require first.island() != second.island() or (first == second and first_copy == second_copy)
  require have_overlap(first_copy, second_copy)
  claim have_overlap(first, second)

  prove every a in first_copy.pieces {
    every b in second_copy.pieces {
      if overlaps.lie_on_each_other(a, b) { have_overlap(first, second) }
    }
  } by {
    piles.a_piece_has_a_twin(first, first_copy, a)
    piles.a_piece_has_a_twin(second, second_copy, b)
    if first.island() == second.island() {
      piles.two_pieces_have_two_twins(first, first_copy, a, b)
    }

    twins_overlap_too(a, b)
  }
}

proof fn twins_overlap_too(a: Piece, b: Piece) {
  require a.triangle.overlaps(b.triangle)
  claim every p: Piece {
    every q: Piece {
      if piles.are_twins(p, a) and piles.are_twins(q, b) and p.place != q.place {
        overlaps.lie_on_each_other(p, q)
      }
    }
  }
}

proof fn originals_share_it_too(
  first: Shape,
  first_copy: Shape,
  second: Shape,
  second_copy: Shape,
  pixels: Grid,
) {
  require piles.coincide(first, first_copy), piles.coincide(second, second_copy)
  require share_a_pixel(first_copy, second_copy, pixels)
  claim share_a_pixel(first, second, pixels)

  prove every a in first_copy.pieces {
    every b in second_copy.pieces {
      if pixels.are_close(a.triangle, b.triangle) { share_a_pixel(first, second, pixels) }
    }
  } by {
    piles.a_piece_has_a_twin(first, first_copy, a)
    piles.a_piece_has_a_twin(second, second_copy, b)
    twins_are_close_too(a, b, pixels)
  }
}

proof fn twins_are_close_too(a: Piece, b: Piece, pixels: Grid) {
  require pixels.are_close(a.triangle, b.triangle)
  claim every p: Piece {
    every q: Piece {
      if piles.are_twins(p, a) and piles.are_twins(q, b) {
        pixels.are_close(p.triangle, q.triangle)
      }
    }
  } by {
    twins_claim_alike(p, a, pixels)
    twins_claim_alike(q, b, pixels)
  }
}

proof fn twins_claim_alike(twin: Piece, piece: Piece, pixels: Grid) {
  require piles.are_twins(twin, piece)
  claim every pixel: Rect {
    pixels.is_claimed(pixel, twin.triangle) == pixels.is_claimed(pixel, piece.triangle)
  }
}
