// Finds the islands that share a pixel, and the first resolution at which they do.
//
// Drawing every island would take time in proportion to the pixels. So the search tries just the
// triangles whose blocks of pixels overlap, in the pairs of islands that haven't been reported yet.
import ./geometry { Length, Rect }
import ./grid { Grid }
import ./overlaps
import ./rect_tree { RectTree }
import ./shapes { Piece, Place, Shape }

part proofs/crowding

// Two triangles of different islands that both claim the pixel at `column` and `row`.
pub data ClosePair { first: Place, second: Place, resolution: Length, column: Int, row: Int }

pub spec fn ClosePair.islands(self) -> (Int, Int) { shapes.island_pair(@first, @second) }

// Each pair that's listed does share its pixel, and is listed once. Islands that share a pixel at
// any of the resolutions, and don't overlap, are listed at that resolution or a finer one. So each
// pair is listed at the first.
pub spec fn are_close_pairs_of(
  found: [ClosePair],
  pieces: [Piece],
  sheet_side: Length,
  resolutions: [Length],
  overlapping: [(Place, Place)],
) -> Bool {
  found.all_distinct(pair => pair.islands())
    and (every pair in found {
      resolutions.has(pair.resolution)
        and is_real(pair, pieces, sheet_side)
        and not overlaps.is_listed(overlapping, pair.islands())
    })
    and every resolution in resolutions {
      lists_sharers(found, pieces, Grid { sheet_side, resolution }, overlapping)
    }
}

pub spec fn is_real(pair: ClosePair, pieces: [Piece], sheet_side: Length) -> Bool {
  opaque

  pixels = Grid { sheet_side, resolution: pair.resolution }
  pair.first.island != pair.second.island and any a in pieces {
    any b in pieces {
      (a.place, b.place) == (pair.first, pair.second) and any pixel: Rect {
        (pixel.left, pixel.bottom) == (pair.column, pair.row)
          and pixels.is_shared(pixel, a.triangle, b.triangle)
      }
    }
  }
}

pub spec fn lists_sharers(
  found: [ClosePair],
  pieces: [Piece],
  pixels: Grid,
  overlapping: [(Place, Place)],
) -> Bool {
  opaque

  every a in pieces {
    every b in pieces {
      every pixel: Rect {
        if a.place.island != b.place.island and pixels.is_shared(pixel, a.triangle, b.triangle) {
          islands = shapes.island_pair(a.place, b.place)
          overlaps.is_listed(overlapping, islands)
            or is_listed_by(found, islands, pixels.resolution)
        }
      }
    }
  }
}

pub spec fn is_listed_by(found: [ClosePair], islands: (Int, Int), resolution: Int) -> Bool {
  any pair in found { pair.islands() == islands and pair.resolution >= resolution }
}

pub spec fn is_finest_first(resolutions: [Length]) -> Bool {
  every at, resolution in resolutions {
    every earlier in 0..at { resolutions[earlier] >= resolution }
  }
}

// The full resolution and its halvings, which round down as mipmaps do, and end at one pixel.
pub fn resolutions(full: Length, halvings: Size) -> List<Length> {
  claim 1 <= result.size <= halvings + 1 and result[0] == full, is_finest_first(result)
  claim every at in 1..result.size { result[at] == result[at - 1] / 2 }
  claim result.size == halvings + 1 or result.last() == 1

  var listed: List<Length> = [full], resolution = full
  while listed.size <= halvings and resolution > 1 {
    resolution /= 2
    listed.push(resolution)
  }

  listed
}

// Leaves out the pairs of islands in `overlapping`, which share a pixel at every resolution. The
// result is in the order of `resolutions`, and then of the islands.
pub fn find(
  all_shapes: [Shape],
  sheet_side: Length,
  resolutions: [Length],
  overlapping: [(Place, Place)],
) -> List<ClosePair> {
  proved require is_finest_first(resolutions)
  claim are_close_pairs_of(
    result,
    shapes.all_pieces(all_shapes),
    sheet_side,
    resolutions,
    overlapping,
  )

  if all_shapes.is_empty() { return [] }

  spec pieces = shapes.all_pieces(all_shapes)
  var trees = overlaps.trees_of(all_shapes), pairs = Pairs(overlapping)
  var islands = RectTree(trees.map(tree => tree.bounds()))
  for at, resolution in resolutions {
    // What has been found is the whole answer for the resolutions so far.
    invariant are_close_pairs_of(pairs.found, pieces, sheet_side, resolutions[..at], overlapping)

    spec was = pairs
    level = Level { pixels: Grid { sheet_side, resolution }, all_shapes }
    level.refit(edit trees)
    islands.refit(trees.map(tree => tree.bounds()))
    level.search(islands, trees, edit pairs)
    proof one_more_resolution(level, was, pairs, resolutions, at)
  }

  spec unsorted = pairs.found
  found = pairs.found.sorted_by(pair => (-pair.resolution, pair.first.island, pair.second.island))
  proof any_order_will_do(unsorted, found, pieces, sheet_side, resolutions, overlapping)
  found
}

// A pair of islands is settled once it has been reported, and is open until then.
type Pairs {
  settled: Set<(Int, Int)>,
  found: List<ClosePair>,
  overlapping: ProofOnly<List<(Place, Place)>>,
}
  claim every islands: (Int, Int) {
    @settled.has(islands)
      == (overlaps.is_listed(@overlapping, islands) or is_listed_by(@found, islands, 1))
  }
  claim every pair in @found { not overlaps.is_listed(@overlapping, pair.islands()) }
  claim @found.all_distinct(pair => pair.islands())

fn Pairs.new(overlapping: [(Place, Place)]) -> Pairs {
  claim result.found.is_empty(), result.overlapping == overlapping

  settled = Set.of(overlapping.map(((a, b)) => shapes.island_pair(a, b)))
  Pairs { settled, found: [], overlapping: proof_only(overlapping) }
}

fn Pairs.is_open(self, a: Int, b: Int) -> Bool {
  a != b and not @settled.has((min(a, b), max(a, b)))
}

fn Pairs.report(edit self, pair: ClosePair) {
  proved require @is_open(pair.first.island, pair.second.island)
  claim @found == old @found + [pair], @overlapping == old @overlapping
  claim @keeps_settled(old self), not @is_open(pair.first.island, pair.second.island)

  @settled.add(shapes.island_pair(pair.first, pair.second))
  @found.push(pair)
}

// The islands at one resolution.
data Level { pixels: Grid, all_shapes: [Shape] }

// Gives each shape's tree the blocks of pixels around its triangles.
fn Level.refit(self, edit trees: [RectTree]) {
  proved require have_sizes_of(trees, @all_shapes)
  claim have_sizes_of(trees, @all_shapes), @are_fitted(trees)

  for at, shape in @all_shapes {
    trees[at].refit(shape.pieces.map(piece => @pixels.block_around(piece.triangle)))
  }
}

// `islands` has the bounds of each of the `trees`.
fn Level.search(self, islands: RectTree, trees: [RectTree], edit pairs: Pairs) {
  proved require @are_fitted(trees), islands.rects.size == trees.size
  proved require every at, tree in trees { islands.rects[at] == tree.bounds() }
  claim @only_adds_real(old pairs, pairs), @is_done(pairs)

  order = islands.indexes()  // This keeps the part of the tree that's being searched in the cache.
  for at, low in order {
    invariant every done in order[..at] { @is_row_clear(done, pairs) }

    near = islands.overlapping(trees[low].bounds())
    prove every high, other in @all_shapes {
      near.has(high) or @are_apart(@all_shapes[low], other)
    } by {
      bounds_part_shapes(self, @all_shapes[low], trees[low], other, trees[high])
    }

    spec was = pairs
    @search_row(trees, low, near, edit pairs)
    proof rows_stay_clear(self, was, pairs)
  }

  proof rows_cover_all(self, pairs)
}

// Tries the shape at `low` against the later ones among those `near` it.
fn Level.search_row(self, trees: [RectTree], low: Int, near: [Int], edit pairs: Pairs) {
  proved require @are_fitted(trees), 0 <= low < @all_shapes.size
  proved require every high, other in @all_shapes {
    near.has(high) or @are_apart(@all_shapes[low], other)
  }

  claim @only_adds_real(old pairs, pairs), @is_row_clear(low, pairs)

  first = @all_shapes[low]
  for at, high in near {
    invariant every done in 0..at {
      if low < near[done] < @all_shapes.size { @is_clear(first, @all_shapes[near[done]], pairs) }
    }

    if high <= low { continue }
    second = @all_shapes[high]
    if not pairs.is_open(first.island(), second.island()) { continue }
    if @between(first, trees[low], second, trees[high]) is some(pair) {
      proof pair_is_real(self, pair, low, high)
      pairs.report(pair)
    }
  }
}

fn Level.between(
  self,
  first: Shape,
  first_tree: RectTree,
  second: Shape,
  second_tree: RectTree,
) -> ClosePair? {
  proved require @is_fitted(first_tree, first), @is_fitted(second_tree, second)
  claim if result is some(pair) {
    @is_pair_of(pair, first, second)
  } else {
    @are_apart(first, second)
  }

  proof blocks_overlap_too(self, first, first_tree, second, second_tree)
  var walk = first_tree.pairs_with(second_tree)
  while walk.next() is some((i, j)) {
    invariant every p, a in first.pieces {
      every q, b in second.pieces {
        if @pixels.are_close(a.triangle, b.triangle) { walk.is_ahead(p, q) }
      }
    }

    (a, b) = (first.pieces[i], second.pieces[j])
    pixel = @pixels.shared_pixel(a.triangle, b.triangle) else continue
    (resolution, column, row) = (@pixels.resolution, pixel.left, pixel.bottom)
    return ClosePair { first: a.place, second: b.place, resolution, column, row }
  }

  none
}
