// Why the search settles every pair of islands that shares a pixel, and no other.
part of crowding

spec fn Pairs.keeps_settled(self, was: Pairs) -> Bool {
  every islands: (Int, Int) {
    if was.settled.has(islands) { @settled.has(islands) }
  }
}

// Nothing is forgotten, and each new pair does share its pixel at this resolution.
spec fn only_adds_real(was: Pairs, now: Pairs, all_shapes: [Shape], pixels: Grid) -> Bool {
  now.keeps_settled(was)
    and now.overlapping == was.overlapping
    and (every pair in was.found { now.found.has(pair) })
    and every pair in now.found {
      was.found.has(pair)
        or (pair.resolution == pixels.resolution
          and is_real(pair, shapes.all_pieces(all_shapes), pixels.sheet_side))
    }
}

spec fn is_tree_of(tree: RectTree, shape: Shape, pixels: Grid) -> Bool {
  neighbors.is_tree_of(tree, shape, triangle => pixels.block_around(triangle))
}

spec fn is_forest_of(forest: Forest, all_shapes: [Shape], pixels: Grid) -> Bool {
  forest.is_of(all_shapes, triangle => pixels.block_around(triangle))
}

spec fn are_apart(first: Shape, second: Shape, pixels: Grid) -> Bool {
  opaque

  every a in first.pieces {
    every b in second.pieces { not pixels.are_close(a.triangle, b.triangle) }
  }
}

spec fn is_pair_of(pair: ClosePair, first: Shape, second: Shape, pixels: Grid) -> Bool {
  opaque

  pair.resolution == pixels.resolution and any a in first.pieces {
    any b in second.pieces {
      (a.place, b.place) == (pair.first, pair.second) and any pixel: Rect {
        (pixel.left, pixel.bottom) == (pair.column, pair.row)
          and pixels.is_shared(pixel, a.triangle, b.triangle)
      }
    }
  }
}

// These two islands have nothing left to report at this resolution.
spec fn is_accounted_for(pairs: Pairs, first: Shape, second: Shape, pixels: Grid) -> Bool {
  are_apart(first, second, pixels) or not pairs.is_open(first.island(), second.island())
}

spec fn is_done(pairs: Pairs, all_shapes: [Shape], pixels: Grid) -> Bool {
  opaque

  every a in shapes.all_pieces(all_shapes) {
    every b in shapes.all_pieces(all_shapes) {
      every pixel: Rect {
        if pixels.is_shared(pixel, a.triangle, b.triangle) {
          not pairs.is_open(a.place.island, b.place.island)
        }
      }
    }
  }
}

proof fn rects_overlap_too(
  first: Shape,
  first_tree: RectTree,
  second: Shape,
  second_tree: RectTree,
  pixels: Grid,
) {
  require is_tree_of(first_tree, first, pixels), is_tree_of(second_tree, second, pixels)
  claim every i, a in first.pieces {
    every j, b in second.pieces {
      if pixels.are_close(a.triangle, b.triangle) {
        first_tree.rects[i].overlaps(second_tree.rects[j])
      }
    }
  }
}

proof fn only_neighbors_meet(all_shapes: [Shape], forest: Forest, pixels: Grid) {
  require is_forest_of(forest, all_shapes, pixels)
  claim every i, first in all_shapes {
    every j, second in all_shapes {
      forest.are_neighbors(i, j) or are_apart(first, second, pixels)
    }
  } by {
    rects_overlap_too(first, forest.trees[i], second, forest.trees[j], pixels)
  }
}

proof fn pair_is_real(pair: ClosePair, all_shapes: [Shape], low: Int, high: Int, pixels: Grid) {
  require 0 <= low < high < all_shapes.size

  spec first = all_shapes[low]
  spec second = all_shapes[high]

  require is_pair_of(pair, first, second, pixels), first.island() != second.island()

  claim pair.first.island == first.island(), pair.second.island == second.island()
  claim pair.resolution == pixels.resolution
  claim is_real(pair, shapes.all_pieces(all_shapes), pixels.sheet_side)
}

proof fn pairs_cover_all(pairs: Pairs, all_shapes: [Shape], pixels: Grid) {
  require every i, first in all_shapes {
    every j, second in all_shapes {
      if i <= j { is_accounted_for(pairs, first, second, pixels) }
    }
  }

  claim is_done(pairs, all_shapes, pixels)

  prove every first in all_shapes {
    every second in all_shapes {
      every a in first.pieces {
        every b in second.pieces {
          every pixel: Rect {
            if pixels.is_shared(pixel, a.triangle, b.triangle) {
              not pairs.is_open(a.place.island, b.place.island)
            }
          }
        }
      }
    }
  } by {
    prove pixels.is_shared(pixel, b.triangle, a.triangle)
    prove not are_apart(first, second, pixels), not are_apart(second, first, pixels)
  }
}

proof fn one_more_resolution(
  was: Pairs,
  now: Pairs,
  all_shapes: [Shape],
  pixels: Grid,
  resolutions: [Length],
  at: Int,
) {
  spec sheet_side = pixels.sheet_side
  spec pieces = shapes.all_pieces(all_shapes)

  require is_finest_first(resolutions), 0 <= at < resolutions.size
  require resolutions[at] == pixels.resolution
  require only_adds_real(was, now, all_shapes, pixels), is_done(now, all_shapes, pixels)
  require are_close_pairs_of(was.found, pieces, sheet_side, resolutions[..at], was.overlapping)

  claim are_close_pairs_of(now.found, pieces, sheet_side, resolutions[..at + 1], now.overlapping)

  // Whatever settled a pair was found at this resolution, or at a finer one.
  prove every pair in now.found { pair.resolution >= resolutions[at] }
  prove lists_sharers(now.found, pieces, pixels, now.overlapping)
  prove every resolution in resolutions[..at] {
    lists_sharers(now.found, pieces, Grid { sheet_side, resolution }, now.overlapping)
  } by {
    stays_listed(was.found, now.found, pieces, Grid { sheet_side, resolution }, now.overlapping)
  }
}

proof fn stays_listed(
  was: [ClosePair],
  now: [ClosePair],
  pieces: [Piece],
  pixels: Grid,
  overlapping: [(Place, Place)],
) {
  require lists_sharers(was, pieces, pixels, overlapping), every pair in was { now.has(pair) }
  claim lists_sharers(now, pieces, pixels, overlapping)
}

proof fn any_order_will_do(
  was: [ClosePair],
  now: [ClosePair],
  pieces: [Piece],
  sheet_side: Length,
  resolutions: [Length],
  overlapping: [(Place, Place)],
) {
  require is_permutation(now, was),
    are_close_pairs_of(was, pieces, sheet_side, resolutions, overlapping)
  claim are_close_pairs_of(now, pieces, sheet_side, resolutions, overlapping)

  prove every resolution in resolutions {
    lists_sharers(now, pieces, Grid { sheet_side, resolution }, overlapping)
  } by {
    stays_listed(was, now, pieces, Grid { sheet_side, resolution }, overlapping)
  }
}
