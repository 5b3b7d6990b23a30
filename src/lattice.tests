import random

// Tries every column. If it has a point between the lines, the first above the lower line is one.
fn is_empty_in_model(low: Slant, high: Slant, first: Int, last: Int) -> Bool {
  for column in first..=last {
    near = (low.rise * column + low.offset) / low.run
    for row in [near - 1, near, near + 1] {
      is_above = low.rise * column + low.offset < low.run * row
      if is_above and high.run * row < high.rise * column + high.offset { return false }
    }
  }

  true
}

test "narrow gaps of every slope agree with a look at each column" (seed: u64) {
  var rng = random.new(seed), empty_count = 0
  for _ in 0..300 {
    low = Slant { rise: rng.below(201) - 100, run: 1 + rng.below(60), offset: rng.below(201) - 100 }
    scale = 1 + rng.below(8)
    high = Slant {
      rise: low.rise * scale + rng.below(3) - 1,
      run: low.run * scale,
      offset: low.offset * scale + rng.below(40) - 5,
    }

    first = rng.below(60) - 40
    last = first + rng.below(40) - 1
    is_empty = is_gap_empty(low, high, first, last)
    expect is_empty == is_empty_in_model(low, high, first, last)
    if is_empty { empty_count += 1 }
  }

  expect 30 <= empty_count <= 270
}
