// Finds the islands that share a pixel, and the first resolution at which they do.
//
// Drawing every island would take time in proportion to the pixels. So the search keeps halving a
// block of pixels, and gives up on any half that doesn't hold two islands that might yet be a pair.
import ./geometry { Length, Rect }
import ./grid { Grid }
import ./shapes { Piece, Place, Shape }

const max_tried_in_pairs = 64  // This affects only the speed of the search.

// Two triangles of different islands that both claim the pixel at `column` and `row`.
pub data ClosePair { first: Place, second: Place, resolution: Length, column: Int, row: Int }

// The full resolution and its halvings, which round down as mipmaps do, and end at one pixel.
pub fn resolutions(full: Length, halvings: Size) -> List<Length> {
  var levels: List<Length> = [full], resolution = full
  while levels.size <= halvings and resolution > 1 {
    resolution /= 2
    levels.push(resolution)
  }

  levels
}

// Leaves out the pairs of islands in `overlapping`, which share a pixel at every resolution. The
// result is in the order of `levels`, and then of the islands.
pub fn find(
  all_shapes: [Shape],
  sheet_side: Length,
  levels: [Length],
  overlapping: [(Place, Place)],
) -> List<ClosePair> {
  pieces = all_shapes.flat_map(shape => shape.pieces)
  if pieces.is_empty() { return [] }

  var pairs = Pairs { settled: Set.of(overlapping.map(((a, b)) => (a.island, b.island))) }
  for resolution in levels {
    pixels = Grid { sheet_side, resolution }
    level = Level {
      pixels,
      pieces,
      blocks: pieces.map(piece => pixels.block_around(piece.triangle)),
    }

    var whole = level.blocks[0]
    for block in level.blocks { whole = whole.union(block) }
    level.search(whole, List.filled_by(pieces.size, at => at), edit pairs)
  }

  pairs.found.sorted_by(pair => (-pair.resolution, pair.first.island, pair.second.island))
}

// A pair of islands is settled once it has been reported, and is open until then.
type Pairs { settled: Set<(Int, Int)>, found: List<ClosePair> = [] }

fn Pairs.is_open(self, a: Int, b: Int) -> Bool {
  a != b and not @settled.has((min(a, b), max(a, b)))
}

// The pieces are in the order of their islands, and `blocks` has the pixels around each.
type Level { pixels: Grid, pieces: [Piece], blocks: List<Rect> }
  claim @blocks.size == @pieces.size
  claim every at, piece in @pieces { @blocks[at] == @pixels.block_around(piece.triangle) }

// `claimants` are the pieces that cover some of the block, as ascending indexes.
fn Level.search(self, block: Rect, take claimants: List<Int>, edit pairs: Pairs) {
  contenders = @with_open_pairs(claimants, pairs)
  if contenders.is_empty() { return }
  if block.width() == 1 and block.height() == 1 { return @settle(block, contenders, edit pairs) }

  if @are_all_apart(block, contenders, pairs) { return }

  for half in block.halves() {
    @search(half, contenders.filter(at => @claims(at, half)), edit pairs)
  }
}

// Keeps the pieces of each island that's in an open pair with another of the claimants.
fn Level.with_open_pairs(self, take claimants: List<Int>, pairs: Pairs) -> List<Int> {
  runs = claimants.chunks_by(at => @pieces[at].place.island)
  islands = runs.map(run => @pieces[run[0]].place.island)
  var kept = List<Int>()
  for index, island in islands {
    if islands.any(other => pairs.is_open(island, other)) { kept.extend(runs[index]) }
  }

  kept
}

// Long, thin triangles that run side by side, as those with a stray corner do, would stay in one
// block through millions of halvings. Where there are few of them, it's quicker to try each pair.
fn Level.are_all_apart(self, block: Rect, contenders: [Int], pairs: Pairs) -> Bool {
  count = contenders.size
  if count > max_tried_in_pairs or count * count > max(block.width(), block.height()) {
    return false
  }

  for index, at in contenders {
    for other in contenders[..index] {
      (first, second) = (@pieces[at], @pieces[other])
      if not pairs.is_open(first.place.island, second.place.island) { continue }
      if not @pixels.are_apart(block, first.triangle, second.triangle) { return false }
    }
  }

  true
}

// Only a piece that lies across the block's border needs the exact test.
fn Level.claims(self, at: Int, block: Rect) -> Bool {
  claim result == @pixels.is_claimed(block, @pieces[at].triangle)

  around = @blocks[at]
  if not around.overlaps(block) { return false }
  proof grid.surrounding_blocks_are_claimed(@pixels, block, @pieces[at].triangle)
  block.holds(around) or @pixels.is_claimed(block, @pieces[at].triangle)
}

fn Level.settle(self, pixel: Rect, claimants: [Int], edit pairs: Pairs) {
  var places = claimants.map(at => @pieces[at].place)
  places.dedup_by(place => place.island)
  (resolution, column, row) = (@pixels.resolution, pixel.left, pixel.bottom)
  for at, first in places {
    for second in places[at + 1..] {
      if not pairs.is_open(first.island, second.island) { continue }
      pairs.settled.add((first.island, second.island))
      pairs.found.push(ClosePair { first, second, resolution, column, row })
    }
  }
}
