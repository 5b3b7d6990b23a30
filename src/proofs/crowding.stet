// Why the search settles every pair of islands that shares a pixel, and no other.
part of crowding

spec fn Pairs.keeps_settled(self, was: Pairs) -> Bool {
  every islands: (Int, Int) {
    if was.settled.has(islands) { @settled.has(islands) }
  }
}

// Nothing is forgotten, and each new pair does share its pixel at this level.
spec fn Level.only_adds_real(self, was: Pairs, now: Pairs) -> Bool {
  now.keeps_settled(was)
    and now.overlapping == was.overlapping
    and (every pair in was.found { now.found.has(pair) })
    and every pair in now.found {
      was.found.has(pair)
        or (pair.resolution == @pixels.resolution and is_real(pair, @pieces, @pixels.sheet_side))
    }
}

spec fn Level.has_all(self, indexes: [Int]) -> Bool {
  every at in indexes { 0 <= at < @pieces.size }
}

spec fn Level.all_claim(self, block: Rect, indexes: [Int]) -> Bool {
  every at in indexes {
    0 <= at < @pieces.size and @pixels.is_claimed(block, @pieces[at].triangle)
  }
}

// These two pieces have nothing left to report in the block.
spec fn Level.is_clear(self, block: Rect, a: Int, b: Int, pairs: Pairs) -> Bool {
  0 <= a < @pieces.size
    and 0 <= b < @pieces.size
    and not (pairs.is_open(@pieces[a].place.island, @pieces[b].place.island)
      and @pixels.has_shared(block, @pieces[a].triangle, @pieces[b].triangle))
}

spec fn Level.is_searched(self, block: Rect, indexes: [Int], pairs: Pairs) -> Bool {
  opaque

  every a in indexes {
    every b in indexes { @is_clear(block, a, b, pairs) }
  }
}

spec fn Level.is_done(self, pairs: Pairs) -> Bool {
  opaque

  every a in @pieces {
    every b in @pieces {
      every pixel: Rect {
        if @pixels.is_shared(pixel, a.triangle, b.triangle) {
          not pairs.is_open(a.place.island, b.place.island)
        }
      }
    }
  }
}

spec fn Level.are_contenders(self, kept: [Int], claimants: [Int], pairs: Pairs) -> Bool {
  opaque

  @has_all(claimants) and (every at in kept { claimants.has(at) }) and every a in claimants {
    every b in claimants {
      if pairs.is_open(@pieces[a].place.island, @pieces[b].place.island) { kept.has(a) }
    }
  }
}

proof fn stays_searched(level: Level, block: Rect, indexes: [Int], was: Pairs, now: Pairs) {
  require now.keeps_settled(was)
  claim if level.is_searched(block, indexes, was) { level.is_searched(block, indexes, now) }
}

proof fn contenders_are_enough(
  level: Level,
  block: Rect,
  claimants: [Int],
  contenders: [Int],
  was: Pairs,
  now: Pairs,
) {
  require level.all_claim(block, claimants),
    level.are_contenders(contenders, claimants, was),
    now.keeps_settled(was)
  claim level.all_claim(block, contenders)
  claim if contenders.size == 0 or level.is_searched(block, contenders, now) {
    level.is_searched(block, claimants, now)
  }

  prove every a in claimants {
    every b in claimants {
      if now.is_open(level.pieces[a].place.island, level.pieces[b].place.island) {
        contenders.has(a) and contenders.has(b)
      }
    }
  }
}

proof fn claimants_are_enough(
  level: Level,
  block: Rect,
  contenders: [Int],
  claimants: [Int],
  pairs: Pairs,
) {
  require level.has_all(contenders), level.is_searched(block, claimants, pairs)
  require every at in contenders {
    if level.pixels.is_claimed(block, level.pieces[at].triangle) { claimants.has(at) }
  }

  claim level.is_searched(block, contenders, pairs)

  prove every a in contenders {
    every b in contenders { level.is_clear(block, a, b, pairs) }
  } by {
    grid.sharers_claim_the_block(
      level.pixels,
      block,
      level.pieces[a].triangle,
      level.pieces[b].triangle,
    )
  }
}

proof fn halves_are_enough(
  level: Level,
  block: Rect,
  halves: [Rect; 2],
  indexes: [Int],
  pairs: Pairs,
) {
  require level.has_all(indexes), geometry.are_halves_of(halves, block)
  require level.is_searched(halves[0], indexes, pairs), level.is_searched(halves[1], indexes, pairs)
  claim level.is_searched(block, indexes, pairs)

  prove every a in indexes {
    every b in indexes { level.is_clear(block, a, b, pairs) }
  } by {
    spec (first, second) = (level.pieces[a].triangle, level.pieces[b].triangle)
    if level.pixels.has_shared(block, first, second) {
      grid.a_half_has_the_pixel(level.pixels, block, halves, first, second)
    }
  }
}

proof fn one_order_is_enough(level: Level, block: Rect, indexes: [Int], pairs: Pairs) {
  require level.has_all(indexes)
  require every i in 0..indexes.size {
    every j in 0..i { level.is_clear(block, indexes[i], indexes[j], pairs) }
  }

  claim level.is_searched(block, indexes, pairs)

  prove every a in indexes {
    every b in indexes { level.is_clear(block, a, b, pairs) }
  } by {
    grid.sharing_goes_both_ways(
      level.pixels,
      block,
      level.pieces[a].triangle,
      level.pieces[b].triangle,
    )
  }
}

proof fn the_whole_has_every_pixel(level: Level, whole: Rect, everything: [Int], pairs: Pairs) {
  require everything.size == level.pieces.size, every at, index in everything { index == at }
  require level.is_searched(whole, everything, pairs),
    every block in level.blocks { whole.holds(block) }
  claim level.is_done(pairs)

  prove every i, a in level.pieces {
    every j, b in level.pieces {
      every pixel: Rect {
        if level.pixels.is_shared(pixel, a.triangle, b.triangle) {
          not pairs.is_open(a.place.island, b.place.island)
        }
      }
    }
  } by {
    prove whole.holds(level.blocks[i]), level.is_clear(whole, everything[i], everything[j], pairs)

    // No pixel outside the whole can be shared.
    grid.shared_pixels_are_near(level.pixels, whole, pixel, a.triangle, b.triangle)
  }
}

proof fn one_more_level(level: Level, was: Pairs, now: Pairs, levels: [Length], at: Int) {
  spec sheet_side = level.pixels.sheet_side

  require is_finest_first(levels), 0 <= at < levels.size and levels[at] == level.pixels.resolution
  require level.only_adds_real(was, now), level.is_done(now)
  require are_close_pairs_of(was.found, level.pieces, sheet_side, levels[..at], was.overlapping)

  claim are_close_pairs_of(now.found, level.pieces, sheet_side, levels[..at + 1], now.overlapping)

  // Whatever settled a pair was found at this level, or at a finer one.
  prove every pair in now.found { pair.resolution >= levels[at] }
  prove lists_sharers(now.found, level.pieces, level.pixels, now.overlapping)
  prove every resolution in levels[..at] {
    lists_sharers(now.found, level.pieces, Grid { sheet_side, resolution }, now.overlapping)
  } by {
    stays_listed(
      was.found,
      now.found,
      level.pieces,
      Grid { sheet_side, resolution },
      now.overlapping,
    )
  }
}

proof fn stays_listed(
  was: [ClosePair],
  now: [ClosePair],
  pieces: [Piece],
  pixels: Grid,
  overlapping: [(Place, Place)],
) {
  require lists_sharers(was, pieces, pixels, overlapping), every pair in was { now.has(pair) }
  claim lists_sharers(now, pieces, pixels, overlapping)
}

proof fn any_order_will_do(
  was: [ClosePair],
  now: [ClosePair],
  pieces: [Piece],
  sheet_side: Length,
  levels: [Length],
  overlapping: [(Place, Place)],
) {
  require is_permutation(now, was), are_close_pairs_of(was, pieces, sheet_side, levels, overlapping)
  claim are_close_pairs_of(now, pieces, sheet_side, levels, overlapping)

  prove every resolution in levels {
    lists_sharers(now, pieces, Grid { sheet_side, resolution }, overlapping)
  } by {
    stays_listed(was, now, pieces, Grid { sheet_side, resolution }, overlapping)
  }
}
