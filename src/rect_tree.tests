import random

// Crowded enough that many of the rectangles touch, overlap or are the same.
fn scattered(edit rng: random.Rng) -> List<Rect> {
  List.filled_by(1 + rng.below(60), _ => {
    (left, bottom) = (rng.below(16) - 8, rng.below(16) - 8)
    Rect { left, bottom, right: left + 1 + rng.below(5), top: bottom + 1 + rng.below(5) }
  })
}

fn overlapping_pairs(first: [Rect], second: [Rect]) -> List<(Int, Int)> {
  var pairs = List<(Int, Int)>()
  for i, a in first {
    for j, b in second {
      has_width = max(a.left, b.left) < min(a.right, b.right)
      if has_width and max(a.bottom, b.bottom) < min(a.top, b.top) { pairs.push((i, j)) }
    }
  }

  pairs
}

fn all_of(take walk: PairWalk) -> List<(Int, Int)> {
  var pairs = List<(Int, Int)>()
  while walk.next() is some(pair) { pairs.push(pair) }
  pairs
}

test "each overlapping pair within a tree is offered once" (seed: u64) {
  var rng = random.new(seed)
  rects = scattered(edit rng)
  offered = all_of(RectTree(rects).pairs_within()).map(((i, j)) => (min(i, j), max(i, j)))
  expect offered.sorted() == overlapping_pairs(rects, rects).filter(((i, j)) => i < j)
}

test "each overlapping pair between two trees is offered once" (seed: u64) {
  var rng = random.new(seed)
  (first, second) = (scattered(edit rng), scattered(edit rng))
  offered = all_of(RectTree(first).pairs_with(RectTree(second)))
  expect offered.sorted() == overlapping_pairs(first, second)
}

test "each rectangle that overlaps a given one is listed once" (seed: u64) {
  var rng = random.new(seed)
  (rects, given) = (scattered(edit rng), scattered(edit rng)[0])
  expect RectTree(rects).overlapping(given).sorted()
    == overlapping_pairs(rects, [given]).map(pair => pair.0)
}
