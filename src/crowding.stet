// Finds the islands that share a pixel, and the first resolution at which they do.
//
// Drawing every island would take time in proportion to the pixels. So the search keeps halving a
// block of pixels, and gives up on any half that doesn't hold two islands that might yet be a pair.
import ./geometry { Length, Rect }
import ./grid { Grid }
import ./overlaps
import ./shapes { Piece, Place, Shape }

part proofs/crowding

const max_tried_in_pairs = 64  // This affects only the speed of the search.

// Two triangles of different islands that both claim the pixel at `column` and `row`.
pub data ClosePair { first: Place, second: Place, resolution: Length, column: Int, row: Int }

pub spec fn ClosePair.islands(self) -> (Int, Int) { shapes.island_pair(@first, @second) }

// Each pair that's listed does share its pixel, and is listed once. Islands that share a pixel at
// any of the levels, and don't overlap, are listed at that resolution or a finer one. So each pair
// is listed at the first.
pub spec fn are_close_pairs_of(
  found: [ClosePair],
  pieces: [Piece],
  sheet_side: Length,
  levels: [Length],
  overlapping: [(Place, Place)],
) -> Bool {
  found.all_distinct(pair => pair.islands())
    and (every pair in found {
      levels.has(pair.resolution)
        and is_real(pair, pieces, sheet_side)
        and not overlaps.is_listed(overlapping, pair.islands())
    })
    and every resolution in levels {
      lists_sharers(found, pieces, Grid { sheet_side, resolution }, overlapping)
    }
}

pub spec fn is_real(pair: ClosePair, pieces: [Piece], sheet_side: Length) -> Bool {
  opaque

  pixels = Grid { sheet_side, resolution: pair.resolution }
  pair.first.island != pair.second.island and any a in pieces {
    any b in pieces {
      (a.place, b.place) == (pair.first, pair.second) and any pixel: Rect {
        (pixel.left, pixel.bottom) == (pair.column, pair.row)
          and pixels.is_shared(pixel, a.triangle, b.triangle)
      }
    }
  }
}

pub spec fn lists_sharers(
  found: [ClosePair],
  pieces: [Piece],
  pixels: Grid,
  overlapping: [(Place, Place)],
) -> Bool {
  opaque

  every a in pieces {
    every b in pieces {
      every pixel: Rect {
        if a.place.island != b.place.island and pixels.is_shared(pixel, a.triangle, b.triangle) {
          islands = shapes.island_pair(a.place, b.place)
          overlaps.is_listed(overlapping, islands)
            or is_listed_by(found, islands, pixels.resolution)
        }
      }
    }
  }
}

pub spec fn is_listed_by(found: [ClosePair], islands: (Int, Int), resolution: Int) -> Bool {
  any pair in found { pair.islands() == islands and pair.resolution >= resolution }
}

pub spec fn is_finest_first(levels: [Length]) -> Bool {
  every at, level in levels {
    every earlier in 0..at { levels[earlier] >= level }
  }
}

// The full resolution and its halvings, which round down as mipmaps do, and end at one pixel.
pub fn resolutions(full: Length, halvings: Size) -> List<Length> {
  claim 1 <= result.size <= halvings + 1 and result[0] == full, is_finest_first(result)
  claim every at in 1..result.size { result[at] == result[at - 1] / 2 }
  claim result.size == halvings + 1 or result.last() == 1

  var levels: List<Length> = [full], resolution = full
  while levels.size <= halvings and resolution > 1 {
    resolution /= 2
    levels.push(resolution)
  }

  levels
}

// Leaves out the pairs of islands in `overlapping`, which share a pixel at every resolution. The
// result is in the order of `levels`, and then of the islands.
pub fn find(
  all_shapes: [Shape],
  sheet_side: Length,
  levels: [Length],
  overlapping: [(Place, Place)],
) -> List<ClosePair> {
  proved require is_finest_first(levels)
  claim are_close_pairs_of(result, shapes.all_pieces(all_shapes), sheet_side, levels, overlapping)

  pieces = all_shapes.flat_map(shape => shape.pieces)
  if pieces.is_empty() { return [] }

  var pairs = Pairs(overlapping)
  for at, resolution in levels {
    // What has been found is the whole answer for the levels so far.
    invariant are_close_pairs_of(pairs.found, pieces, sheet_side, levels[..at], overlapping)

    spec was = pairs
    level = Level(Grid { sheet_side, resolution }, pieces)
    level.search_all(edit pairs)
    proof one_more_level(level, was, pairs, levels, at)
  }

  spec unsorted = pairs.found
  found = pairs.found.sorted_by(pair => (-pair.resolution, pair.first.island, pair.second.island))
  proof any_order_will_do(unsorted, found, pieces, sheet_side, levels, overlapping)
  found
}

// A pair of islands is settled once it has been reported, and is open until then.
type Pairs {
  settled: Set<(Int, Int)>,
  found: List<ClosePair>,
  overlapping: ProofOnly<List<(Place, Place)>>,
}
  claim every islands: (Int, Int) {
    @settled.has(islands)
      == (overlaps.is_listed(@overlapping, islands) or is_listed_by(@found, islands, 1))
  }
  claim every pair in @found { not overlaps.is_listed(@overlapping, pair.islands()) }
  claim @found.all_distinct(pair => pair.islands())

fn Pairs.new(overlapping: [(Place, Place)]) -> Pairs {
  claim result.found.is_empty(), result.overlapping == overlapping

  settled = Set.of(overlapping.map(((a, b)) => shapes.island_pair(a, b)))
  Pairs { settled, found: [], overlapping: proof_only(overlapping) }
}

fn Pairs.is_open(self, a: Int, b: Int) -> Bool {
  a != b and not @settled.has((min(a, b), max(a, b)))
}

fn Pairs.report(edit self, pair: ClosePair) {
  proved require @is_open(pair.first.island, pair.second.island)
  claim @found == old @found + [pair], @overlapping == old @overlapping
  claim @keeps_settled(old self), not @is_open(pair.first.island, pair.second.island)

  @settled.add(shapes.island_pair(pair.first, pair.second))
  @found.push(pair)
}

// The pieces are in the order of their islands, and `blocks` has the pixels around each.
type Level { pixels: Grid, pieces: [Piece], blocks: List<Rect> }
  claim @blocks.size == @pieces.size
  claim every at, piece in @pieces { @blocks[at] == @pixels.block_around(piece.triangle) }

fn Level.new(pixels: Grid, pieces: [Piece]) -> Level {
  claim result.pixels == pixels, result.pieces == pieces

  Level { pixels, pieces, blocks: pieces.map(piece => pixels.block_around(piece.triangle)) }
}

fn Level.island(self, at: Int) -> Int { @pieces[at].place.island }

fn Level.search_all(self, edit pairs: Pairs) {
  claim @only_adds_real(old pairs, pairs), @is_done(pairs)

  var whole = @blocks[0]
  for at, block in @blocks {
    invariant every done in 0..at { whole.holds(@blocks[done]) }

    whole = whole.union(block)
  }

  everything = List.filled_by(@pieces.size, at => at)
  prove every piece in @pieces { @pixels.is_claimed(whole, piece.triangle) } by {
    grid.surrounding_blocks_are_claimed(@pixels, whole, piece.triangle)
  }

  @search(whole, everything, edit pairs)
  proof the_whole_has_every_pixel(self, whole, everything, pairs)
}

// `claimants` are the pieces that cover some of the block, as ascending indexes.
fn Level.search(self, block: Rect, claimants: [Int], edit pairs: Pairs) {
  proved require @all_claim(block, claimants)
  claim @only_adds_real(old pairs, pairs), @is_searched(block, claimants, pairs)

  contenders = @with_open_pairs(claimants, pairs)
  proof contenders_are_enough(self, block, claimants, contenders, pairs, pairs)
  if contenders.is_empty() { return }
  if block.width() == 1 and block.height() == 1 {
    @settle(block, contenders, edit pairs)
  } else if not @are_all_apart(block, contenders, pairs) {
    @search_halves(block, contenders, edit pairs)
  }

  proof contenders_are_enough(self, block, claimants, contenders, old pairs, pairs)
}

fn Level.search_halves(self, block: Rect, contenders: [Int], edit pairs: Pairs) {
  proved require @has_all(contenders)
  claim @only_adds_real(old pairs, pairs), @is_searched(block, contenders, pairs)

  halves = block.halves()
  for half in halves {
    spec was = pairs
    claimants = @claimants_of(half, contenders)
    @search(half, claimants, edit pairs)
    proof claimants_are_enough(self, half, contenders, claimants, pairs)
    proof stays_searched(self, halves[0], contenders, was, pairs)
  }

  proof halves_are_enough(self, block, halves, contenders, pairs)
}

fn Level.claimants_of(self, block: Rect, contenders: [Int]) -> List<Int> {
  proved require @has_all(contenders)
  claim @all_claim(block, result)
  claim every at in contenders {
    if @pixels.is_claimed(block, @pieces[at].triangle) { result.has(at) }
  }

  contenders.filter(at => @claims(at, block))
}

// Keeps the pieces of each island that's in an open pair with another of the claimants.
fn Level.with_open_pairs(self, claimants: [Int], pairs: Pairs) -> List<Int> {
  proved require @has_all(claimants)
  claim @are_contenders(result, claimants, pairs)

  runs = claimants.chunks_by(at => @island(at))
  islands = runs.map(run => @island(run[0]))
  prove every at in claimants {
    any run in runs { run.has(at) }
  }

  prove every index, run in runs {
    every at in run { claimants.has(at) and @island(at) == islands[index] }
  }

  prove every at in claimants { islands.has(@island(at)) }
  var kept = List<Int>()
  for index, island in islands {
    invariant every at in kept { claimants.has(at) }
    invariant every done in 0..index {
      if islands.any(other => pairs.is_open(islands[done], other)) {
        every at in runs[done] { kept.has(at) }
      }
    }

    if islands.any(other => pairs.is_open(island, other)) { kept.extend(runs[index]) }
  }

  kept
}

// Long, thin triangles that run side by side, as those with a stray corner do, would stay in one
// block through millions of halvings. Where there are few of them, it's quicker to try each pair.
fn Level.are_all_apart(self, block: Rect, contenders: [Int], pairs: Pairs) -> Bool {
  proved require @has_all(contenders)
  claim if result { @is_searched(block, contenders, pairs) }

  count = contenders.size
  if count > max_tried_in_pairs or count * count > max(block.width(), block.height()) {
    return false
  }

  for index, at in contenders {
    for other in contenders[..index] {
      if not @are_apart(block, at, other, pairs) { return false }
    }
  }

  proof one_order_is_enough(self, block, contenders, pairs)
  true
}

fn Level.are_apart(self, block: Rect, a: Int, b: Int, pairs: Pairs) -> Bool {
  claim if result { @is_clear(block, a, b, pairs) }

  if not pairs.is_open(@island(a), @island(b)) { return true }
  (first, second) = (@pieces[a].triangle, @pieces[b].triangle)
  are_apart = @pixels.are_apart(block, first, second)
  prove every pixel: Rect {
    if block.holds(pixel) and @pixels.is_shared(pixel, first, second) { not are_apart }
  } by {
    grid.sharers_are_not_apart(@pixels, block, pixel, first, second)
  }

  are_apart
}

// Only a piece that lies across the block's border needs the exact test.
fn Level.claims(self, at: Int, block: Rect) -> Bool {
  claim result == @pixels.is_claimed(block, @pieces[at].triangle)

  around = @blocks[at]
  if not around.overlaps(block) { return false }
  proof grid.surrounding_blocks_are_claimed(@pixels, block, @pieces[at].triangle)
  block.holds(around) or @pixels.is_claimed(block, @pieces[at].triangle)
}

fn Level.settle(self, pixel: Rect, claimants: [Int], edit pairs: Pairs) {
  proved require pixel.right == pixel.left + 1,
    pixel.top == pixel.bottom + 1,
    @all_claim(pixel, claimants)
  claim @only_adds_real(old pairs, pairs), @is_searched(pixel, claimants, pairs)

  leaders = @first_of_each_island(claimants)
  for index, first in leaders {
    invariant @only_adds_real(old pairs, pairs)
    invariant every i in 0..index {
      every j in i + 1..leaders.size { not pairs.is_open(@island(leaders[i]), @island(leaders[j])) }
    }

    @settle_with(pixel, first, leaders[index + 1..], edit pairs)
  }

  prove every a in leaders {
    every b in leaders { not pairs.is_open(@island(a), @island(b)) }
  }

  prove every a in claimants {
    every b in claimants { not pairs.is_open(@island(a), @island(b)) }
  }
}

fn Level.first_of_each_island(self, claimants: [Int]) -> List<Int> {
  proved require @has_all(claimants)
  claim every leader in result { claimants.has(leader) }
  claim every at in claimants {
    any leader in result { @island(leader) == @island(at) }
  }

  var leaders = List<Int>()
  for at in claimants {
    if leaders.last() is some(leader) and @island(leader) == @island(at) { continue }
    leaders.push(at)
  }

  leaders
}

fn Level.settle_with(self, pixel: Rect, at: Int, others: [Int], edit pairs: Pairs) {
  proved require pixel.right == pixel.left + 1, pixel.top == pixel.bottom + 1
  proved require @all_claim(pixel, [at]), @all_claim(pixel, others)
  claim @only_adds_real(old pairs, pairs)
  claim every other in others { not pairs.is_open(@island(at), @island(other)) }

  (resolution, column, row) = (@pixels.resolution, pixel.left, pixel.bottom)
  for index, other in others {
    invariant every done in 0..index { not pairs.is_open(@island(at), @island(others[done])) }

    (first, second) = (@pieces[at].place, @pieces[other].place)
    if not pairs.is_open(first.island, second.island) { continue }
    pair = ClosePair { first, second, resolution, column, row }
    prove @pixels.is_shared(pixel, @pieces[at].triangle, @pieces[other].triangle)
    pairs.report(pair)
  }
}
