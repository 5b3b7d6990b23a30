// Finds the islands that share a pixel, and the first resolution at which they do.
//
// Drawing every island would take time in proportion to the pixels. So the search tries just the
// triangles whose blocks of pixels overlap, in the pairs of islands that haven't been reported yet.
//
// This is one of a pair with overlaps.stet, and uses its names for the same steps. Here the search
// runs once for each resolution, and has to remember which pairs are settled.
import ./geometry { Length, Rect }
import ./grid { Grid }
import ./neighbors { Forest }
import ./overlaps
import ./rect_tree { RectTree }
import ./shapes { Piece, Place, Shape }

part proofs/crowding

// Two triangles of different islands that both claim the pixel at `column` and `row`.
pub data ClosePair { first: Place, second: Place, resolution: Length, column: Int, row: Int }

pub spec fn ClosePair.islands(self) -> (Int, Int) { shapes.island_pair(@first, @second) }

// Each pair that's listed does share its pixel, and is listed once. Islands that share a pixel at
// any of the resolutions, and don't overlap, are listed at that resolution or a finer one. So each
// pair is listed at the first.
pub spec fn are_close_pairs_of(
  found: [ClosePair],
  pieces: [Piece],
  sheet_side: Length,
  resolutions: [Length],
  overlapping: [(Place, Place)],
) -> Bool {
  found.all_distinct(pair => pair.islands())
    and (every pair in found {
      resolutions.has(pair.resolution)
        and is_real(pair, pieces, sheet_side)
        and not overlaps.is_listed(overlapping, pair.islands())
    })
    and every resolution in resolutions {
      lists_sharers(found, pieces, Grid { sheet_side, resolution }, overlapping)
    }
}

pub spec fn is_real(pair: ClosePair, pieces: [Piece], sheet_side: Length) -> Bool {
  opaque

  pixels = Grid { sheet_side, resolution: pair.resolution }
  pair.first.island != pair.second.island and any a in pieces {
    any b in pieces {
      (a.place, b.place) == (pair.first, pair.second) and any pixel: Rect {
        (pixel.left, pixel.bottom) == (pair.column, pair.row)
          and pixels.is_shared(pixel, a.triangle, b.triangle)
      }
    }
  }
}

pub spec fn lists_sharers(
  found: [ClosePair],
  pieces: [Piece],
  pixels: Grid,
  overlapping: [(Place, Place)],
) -> Bool {
  opaque

  every a in pieces {
    every b in pieces {
      every pixel: Rect {
        if a.place.island != b.place.island and pixels.is_shared(pixel, a.triangle, b.triangle) {
          islands = shapes.island_pair(a.place, b.place)
          overlaps.is_listed(overlapping, islands)
            or is_listed_by(found, islands, pixels.resolution)
        }
      }
    }
  }
}

pub spec fn is_listed_by(found: [ClosePair], islands: (Int, Int), resolution: Int) -> Bool {
  any pair in found { pair.islands() == islands and pair.resolution >= resolution }
}

pub spec fn is_finest_first(resolutions: [Length]) -> Bool {
  every at, resolution in resolutions {
    every earlier in 0..at { resolutions[earlier] >= resolution }
  }
}

// The full resolution and its halvings, which round down as mipmaps do, and end at one pixel.
pub fn resolutions(full: Length, halvings: Size) -> List<Length> {
  claim 1 <= result.size <= halvings + 1 and result[0] == full, is_finest_first(result)
  claim every at in 1..result.size { result[at] == result[at - 1] / 2 }
  claim result.size == halvings + 1 or result.last() == 1

  var listed: List<Length> = [full], resolution = full
  while listed.size <= halvings and resolution > 1 {
    resolution /= 2
    listed.push(resolution)
  }

  listed
}

// Leaves out the pairs of islands in `overlapping`, which share a pixel at every resolution. The
// result is in the order of `resolutions`, and then of the islands.
pub fn find(
  all_shapes: [Shape],
  sheet_side: Length,
  resolutions: [Length],
  overlapping: [(Place, Place)],
) -> List<ClosePair> {
  proved require is_finest_first(resolutions)
  claim are_close_pairs_of(
    result,
    shapes.all_pieces(all_shapes),
    sheet_side,
    resolutions,
    overlapping,
  )

  if all_shapes.is_empty() { return [] }

  spec pieces = shapes.all_pieces(all_shapes)
  var forest = Forest(all_shapes), pairs = Pairs(overlapping)
  for at, resolution in resolutions {
    // What has been found is the whole answer for the resolutions so far.
    invariant are_close_pairs_of(pairs.found, pieces, sheet_side, resolutions[..at], overlapping)

    spec was = pairs
    pixels = Grid { sheet_side, resolution }
    forest.refit(all_shapes, triangle => pixels.block_around(triangle))
    search(all_shapes, forest, pixels, edit pairs)
    proof one_more_resolution(was, pairs, all_shapes, pixels, resolutions, at)
  }

  spec unsorted = pairs.found
  found = pairs.found.sorted_by(pair => (-pair.resolution, pair.first.island, pair.second.island))
  proof any_order_will_do(unsorted, found, pieces, sheet_side, resolutions, overlapping)
  found
}

// A pair of islands is settled once it has been reported, and is open until then.
type Pairs {
  settled: Set<(Int, Int)>,
  found: List<ClosePair>,
  overlapping: ProofOnly<List<(Place, Place)>>,
}
  claim every islands: (Int, Int) {
    @settled.has(islands)
      == (overlaps.is_listed(@overlapping, islands) or is_listed_by(@found, islands, 1))
  }
  claim every pair in @found { not overlaps.is_listed(@overlapping, pair.islands()) }
  claim @found.all_distinct(pair => pair.islands())

fn Pairs.new(overlapping: [(Place, Place)]) -> Pairs {
  claim result.found.is_empty(), result.overlapping == overlapping

  settled = Set.of(overlapping.map(((a, b)) => shapes.island_pair(a, b)))
  Pairs { settled, found: [], overlapping: proof_only(overlapping) }
}

fn Pairs.is_open(self, a: Int, b: Int) -> Bool {
  a != b and not @settled.has((min(a, b), max(a, b)))
}

fn Pairs.report(edit self, pair: ClosePair) {
  proved require @is_open(pair.first.island, pair.second.island)
  claim @found == old @found + [pair], @overlapping == old @overlapping
  claim @keeps_settled(old self), not @is_open(pair.first.island, pair.second.island)

  @settled.add(shapes.island_pair(pair.first, pair.second))
  @found.push(pair)
}

// Reports each open pair of islands that shares one of these pixels.
fn search(all_shapes: [Shape], forest: Forest, pixels: Grid, edit pairs: Pairs) {
  proved require is_forest_of(forest, all_shapes, pixels)
  claim only_adds_real(old pairs, pairs, all_shapes, pixels), is_done(pairs, all_shapes, pixels)

  proof only_neighbors_meet(all_shapes, forest, pixels)
  var walk = forest.neighbors()
  while walk.next() is some((low, high)) {
    invariant every i, first in all_shapes {
      every j, second in all_shapes {
        if i <= j {
          walk.is_ahead(i, j) or is_accounted_for(pairs, first, second, pixels)
        }
      }
    }

    if low == high { continue }  // An island is never close to itself.
    (first, second) = (all_shapes[low], all_shapes[high])
    if not pairs.is_open(first.island(), second.island()) { continue }
    pair = between(first, forest.trees[low], second, forest.trees[high], pixels) else continue
    proof pair_is_real(pair, all_shapes, low, high, pixels)
    pairs.report(pair)
  }

  proof pairs_cover_all(pairs, all_shapes, pixels)
}

fn between(
  first: Shape,
  first_tree: RectTree,
  second: Shape,
  second_tree: RectTree,
  pixels: Grid,
) -> ClosePair? {
  proved require is_tree_of(first_tree, first, pixels), is_tree_of(second_tree, second, pixels)
  claim if result is some(pair) {
    is_pair_of(pair, first, second, pixels)
  } else {
    are_apart(first, second, pixels)
  }

  proof rects_overlap_too(first, first_tree, second, second_tree, pixels)
  var walk = first_tree.pairs_with(second_tree)
  while walk.next() is some((i, j)) {
    invariant every p, a in first.pieces {
      every q, b in second.pieces {
        if pixels.are_close(a.triangle, b.triangle) { walk.is_ahead(p, q) }
      }
    }

    (a, b) = (first.pieces[i], second.pieces[j])
    pixel = pixels.shared_pixel(a.triangle, b.triangle) else continue
    (resolution, column, row) = (pixels.resolution, pixel.left, pixel.bottom)
    return ClosePair { first: a.place, second: b.place, resolution, column, row }
  }

  none
}
