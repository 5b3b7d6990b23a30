// Why the search settles every pair of islands that shares a pixel, and no other.
part of crowding

spec fn Pairs.keeps_settled(self, was: Pairs) -> Bool {
  every islands: (Int, Int) {
    if was.settled.has(islands) { @settled.has(islands) }
  }
}

// Nothing is forgotten, and each new pair does share its pixel at this resolution.
spec fn Level.only_adds_real(self, was: Pairs, now: Pairs) -> Bool {
  now.keeps_settled(was)
    and now.overlapping == was.overlapping
    and (every pair in was.found { now.found.has(pair) })
    and every pair in now.found {
      was.found.has(pair)
        or (pair.resolution == @pixels.resolution and is_real(pair, @pieces(), @pixels.sheet_side))
    }
}

spec fn Level.pieces(self) -> [Piece] { shapes.all_pieces(@all_shapes) }

spec fn have_sizes_of(trees: [RectTree], all_shapes: [Shape]) -> Bool {
  trees.size == all_shapes.size
    and every at, shape in all_shapes { trees[at].rects.size == shape.pieces.size }
}

spec fn Level.is_fitted(self, tree: RectTree, shape: Shape) -> Bool {
  opaque

  tree.rects.size == shape.pieces.size
    and every at, piece in shape.pieces { tree.rects[at] == @pixels.block_around(piece.triangle) }
}

spec fn Level.are_fitted(self, trees: [RectTree]) -> Bool {
  trees.size == @all_shapes.size and every at, shape in @all_shapes { @is_fitted(trees[at], shape) }
}

spec fn Level.are_apart(self, first: Shape, second: Shape) -> Bool {
  opaque

  every a in first.pieces {
    every b in second.pieces { not @pixels.are_close(a.triangle, b.triangle) }
  }
}

spec fn Level.is_pair_of(self, pair: ClosePair, first: Shape, second: Shape) -> Bool {
  opaque

  pair.resolution == @pixels.resolution and any a in first.pieces {
    any b in second.pieces {
      (a.place, b.place) == (pair.first, pair.second) and any pixel: Rect {
        (pixel.left, pixel.bottom) == (pair.column, pair.row)
          and @pixels.is_shared(pixel, a.triangle, b.triangle)
      }
    }
  }
}

// These two islands have nothing left to report at this resolution.
spec fn Level.is_clear(self, first: Shape, second: Shape, pairs: Pairs) -> Bool {
  not pairs.is_open(first.island(), second.island()) or @are_apart(first, second)
}

spec fn Level.is_row_clear(self, low: Int, pairs: Pairs) -> Bool {
  opaque

  0 <= low and every high in low + 1..@all_shapes.size {
    @is_clear(@all_shapes[low], @all_shapes[high], pairs)
  }
}

spec fn Level.is_done(self, pairs: Pairs) -> Bool {
  opaque

  every a in @pieces() {
    every b in @pieces() {
      every pixel: Rect {
        if @pixels.is_shared(pixel, a.triangle, b.triangle) {
          not pairs.is_open(a.place.island, b.place.island)
        }
      }
    }
  }
}

proof fn blocks_overlap_too(
  level: Level,
  first: Shape,
  first_tree: RectTree,
  second: Shape,
  second_tree: RectTree,
) {
  require level.is_fitted(first_tree, first), level.is_fitted(second_tree, second)
  claim first_tree.rects.size == first.pieces.size, second_tree.rects.size == second.pieces.size
  claim every i, a in first.pieces {
    every j, b in second.pieces {
      if level.pixels.are_close(a.triangle, b.triangle) {
        first_tree.rects[i].overlaps(second_tree.rects[j])
      }
    }
  }
}

proof fn bounds_part_shapes(
  level: Level,
  first: Shape,
  first_tree: RectTree,
  second: Shape,
  second_tree: RectTree,
) {
  require level.is_fitted(first_tree, first), level.is_fitted(second_tree, second)
  claim second_tree.bounds().overlaps(first_tree.bounds()) or level.are_apart(first, second)

  blocks_overlap_too(level, first, first_tree, second, second_tree)
}

proof fn pair_is_real(level: Level, pair: ClosePair, low: Int, high: Int) {
  require 0 <= low < high < level.all_shapes.size

  spec first = level.all_shapes[low]
  spec second = level.all_shapes[high]

  require level.is_pair_of(pair, first, second), first.island() != second.island()

  claim pair.first.island == first.island(), pair.second.island == second.island()
  claim pair.resolution == level.pixels.resolution
  claim is_real(pair, level.pieces(), level.pixels.sheet_side)
}

proof fn rows_stay_clear(level: Level, was: Pairs, now: Pairs) {
  require now.keeps_settled(was)
  claim every low: Int {
    if level.is_row_clear(low, was) { level.is_row_clear(low, now) }
  }
}

proof fn rows_cover_all(level: Level, pairs: Pairs) {
  require every low in 0..level.all_shapes.size { level.is_row_clear(low, pairs) }
  claim level.is_done(pairs)

  prove every i, first in level.all_shapes {
    every j, second in level.all_shapes {
      every a in first.pieces {
        every b in second.pieces {
          every pixel: Rect {
            if level.pixels.is_shared(pixel, a.triangle, b.triangle) {
              not pairs.is_open(a.place.island, b.place.island)
            }
          }
        }
      }
    }
  } by {
    prove level.pixels.is_shared(pixel, b.triangle, a.triangle)
    prove not level.are_apart(first, second), not level.are_apart(second, first)
    prove level.is_row_clear(min(i, j), pairs)
  }
}

proof fn one_more_resolution(level: Level, was: Pairs, now: Pairs, resolutions: [Length], at: Int) {
  spec sheet_side = level.pixels.sheet_side

  require is_finest_first(resolutions),
    0 <= at < resolutions.size and resolutions[at] == level.pixels.resolution
  require level.only_adds_real(was, now), level.is_done(now)
  require are_close_pairs_of(
    was.found,
    level.pieces(),
    sheet_side,
    resolutions[..at],
    was.overlapping,
  )

  claim are_close_pairs_of(
    now.found,
    level.pieces(),
    sheet_side,
    resolutions[..at + 1],
    now.overlapping,
  )

  // Whatever settled a pair was found at this resolution, or at a finer one.
  prove every pair in now.found { pair.resolution >= resolutions[at] }
  prove lists_sharers(now.found, level.pieces(), level.pixels, now.overlapping)
  prove every resolution in resolutions[..at] {
    lists_sharers(now.found, level.pieces(), Grid { sheet_side, resolution }, now.overlapping)
  } by {
    stays_listed(
      was.found,
      now.found,
      level.pieces(),
      Grid { sheet_side, resolution },
      now.overlapping,
    )
  }
}

proof fn stays_listed(
  was: [ClosePair],
  now: [ClosePair],
  pieces: [Piece],
  pixels: Grid,
  overlapping: [(Place, Place)],
) {
  require lists_sharers(was, pieces, pixels, overlapping), every pair in was { now.has(pair) }
  claim lists_sharers(now, pieces, pixels, overlapping)
}

proof fn any_order_will_do(
  was: [ClosePair],
  now: [ClosePair],
  pieces: [Piece],
  sheet_side: Length,
  resolutions: [Length],
  overlapping: [(Place, Place)],
) {
  require is_permutation(now, was),
    are_close_pairs_of(was, pieces, sheet_side, resolutions, overlapping)
  claim are_close_pairs_of(now, pieces, sheet_side, resolutions, overlapping)

  prove every resolution in resolutions {
    lists_sharers(now, pieces, Grid { sheet_side, resolution }, overlapping)
  } by {
    stays_listed(was, now, pieces, Grid { sheet_side, resolution }, overlapping)
  }
}
