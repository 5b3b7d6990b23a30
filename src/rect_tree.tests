import random

// Crowded enough that many of the rectangles touch, overlap or are the same.
fn scattered(edit rng: random.Rng) -> List<Rect> {
  List.filled_by(1 + rng.below(60), _ => {
    (left, bottom) = (rng.below(16) - 8, rng.below(16) - 8)
    Rect { left, bottom, right: left + 1 + rng.below(5), top: bottom + 1 + rng.below(5) }
  })
}

fn overlapping_pairs(first: [Rect], second: [Rect]) -> List<(Int, Int)> {
  var pairs = List<(Int, Int)>()
  for i, a in first {
    for j, b in second {
      has_width = max(a.left, b.left) < min(a.right, b.right)
      if has_width and max(a.bottom, b.bottom) < min(a.top, b.top) { pairs.push((i, j)) }
    }
  }

  pairs
}

fn all_of(take walk: PairWalk) -> List<(Int, Int)> {
  var pairs = List<(Int, Int)>()
  while walk.next() is some(pair) { pairs.push(pair) }
  pairs
}

test "each overlapping pair within a tree is offered once" (seed: u64) {
  var rng = random.new(seed)
  rects = scattered(edit rng)
  offered = all_of(RectTree(rects).pairs_within()).map(((i, j)) => (min(i, j), max(i, j)))
  expect offered.sorted() == overlapping_pairs(rects, rects).filter(((i, j)) => i < j)
}

test "each overlapping pair between two trees is offered once" (seed: u64) {
  var rng = random.new(seed)
  (first, second) = (scattered(edit rng), scattered(edit rng))
  offered = all_of(RectTree(first).pairs_with(RectTree(second)))
  expect offered.sorted() == overlapping_pairs(first, second)
}

test "each rectangle that overlaps a given one is listed once, from any index on" (seed: u64) {
  var rng = random.new(seed)
  (rects, given) = (scattered(edit rng), scattered(edit rng)[0])
  (tree, expected) = (RectTree(rects), overlapping_pairs(rects, [given]).map(pair => pair.0))
  for lowest in 0..=rects.size {
    expect tree.overlapping(given, lowest).sorted() == expected.filter(at => at >= lowest)
  }
}

type Lengths = equal | similar | any_length | of_every_scale | one_far_longer
type Alignment = at_roots | at_tips | centered | staggered

// Rows of strands in any order. None overlaps another, but they may touch, as a strip's quads do.
data Strands { lengths: Lengths, alignment: Alignment, is_upright: Bool, has_two_rows: Bool }

const strand_count = 2000
const row_height = 1_000_000_000

fn Strands.draw(self, edit rng: random.Rng) -> List<Rect> {
  (width, gap) = (1 + rng.below(20), rng.below(3))
  var rects = List.filled_by(strand_count, at => {
    length = match @lengths {
      :equal => 900_000_000
      :similar => 900_000_000 + rng.below(50_000_000)
      :any_length => 1 + rng.below(row_height)
      :of_every_scale => 1 + rng.below(1 << rng.below(30))
      :one_far_longer => if at == 0 { row_height } else { 100_000 }
    }

    room = row_height - length
    row = if @has_two_rows { rng.below(2) } else { 0 }
    root = -row * row_height + match @alignment {
      :at_roots => 0
      :at_tips => room
      :centered => room / 2
      :staggered => rng.below(room + 1)
    }

    side = at * (width + gap)
    if @is_upright {
      Rect { left: side, bottom: root, right: side + width, top: root + length }
    } else {
      Rect { left: root, bottom: side, right: root + length, top: side + width }
    }
  })

  rng.shuffle(edit rects)
  rects
}

// How many pairs of nodes the walk has to try.
fn steps_of(take walk: PairWalk) -> Int {
  var steps = 0
  while not walk.waiting.is_empty() {
    _ = open_last(walk.first, walk.second, edit walk.waiting)
    steps += 1
  }

  steps
}

test "a search of strands comes nowhere near trying every pair" (seed: u64, strands: Strands) {
  var rng = random.new(seed)
  rects = strands.draw(edit rng)
  tree = RectTree(rects)

  // Trying every pair would take a thousand steps or more for each strand.
  limit = 200 * strand_count
  expect steps_of(tree.pairs_within()) <= limit
  expect steps_of(tree.pairs_with(tree)) <= limit
  expect rects.sum(rect => steps_of(tree.pairs_with(RectTree([rect])))) <= limit
}
