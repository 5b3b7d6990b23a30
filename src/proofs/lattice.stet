// Why no step of `is_gap_empty` loses a point.
part of lattice

spec fn is_sheared(was: Slant, now: Slant, step: Int) -> Bool {
  now.rise == was.rise - step * was.run and now.run == was.run and now.offset == was.offset
}

proof fn shearing_keeps_the_gap(
  low: Slant,
  high: Slant,
  floor: Slant,
  ceiling: Slant,
  step: Int,
  first: Int,
  last: Int,
) {
  require is_sheared(low, floor, step), is_sheared(high, ceiling, step)
  require not has_cell(low, high, first, first), not has_cell(low, high, last, last)
  claim not has_cell(floor, ceiling, first, first), not has_cell(floor, ceiling, last, last)
  claim if has_cell(low, high, first, last) { has_cell(floor, ceiling, first, last) }

  cells_are_sheared(low, high, floor, ceiling, step, first, last)
  cells_are_sheared(floor, ceiling, low, high, -step, first, first)
  cells_are_sheared(floor, ceiling, low, high, -step, last, last)
}

proof fn cells_are_sheared(
  low: Slant,
  high: Slant,
  floor: Slant,
  ceiling: Slant,
  step: Int,
  first: Int,
  last: Int,
) {
  require is_sheared(low, floor, step), is_sheared(high, ceiling, step)
  claim if has_cell(low, high, first, last) { has_cell(floor, ceiling, first, last) }

  prove every cell: Cell {
    if first <= cell.column <= last and is_between(low, high, cell) {
      has_cell(floor, ceiling, first, last)
    }
  } by {
    prove is_between(floor, ceiling, Cell { ..cell, row: cell.row - step * cell.column })
  }
}

proof fn cells_slide_to_an_end(low: Slant, high: Slant, first: Int, last: Int) {
  require 0 <= low.rise < low.run, low.rise == 0 or high.rise <= 0 or high.rise >= high.run
  require not has_cell(low, high, first, first), not has_cell(low, high, last, last)
  claim not has_cell(low, high, first, last)

  prove every cell: Cell {
    if first <= cell.column <= last and is_between(low, high, cell) {
      has_cell(low, high, first, first) or has_cell(low, high, last, last)
    }
  } by {
    if high.rise <= 0 {
      prove is_between(low, high, Cell { ..cell, column: first })
    } else if low.rise == 0 {
      prove is_between(low, high, Cell { ..cell, column: last })
    } else {
      prove is_between(low, high, Cell { column: last, row: cell.row + last - cell.column })
    }
  }
}

spec fn is_transposed(was: Slant, now: Slant) -> Bool {
  now.rise == was.run and now.run == was.rise and now.offset == -was.offset
}

proof fn transposing_keeps_the_gap(
  low: Slant,
  high: Slant,
  left: Slant,
  right: Slant,
  first: Int,
  last: Int,
  bottom: Int,
  top: Int,
) {
  require is_transposed(high, left), is_transposed(low, right)
  require low.run * (bottom - 1) <= low.rise * first + low.offset
  require high.run * (top + 1) >= high.rise * last + high.offset
  claim if has_cell(low, high, first, last) { has_cell(left, right, bottom, top) }

  prove every cell: Cell {
    if first <= cell.column <= last and is_between(low, high, cell) {
      has_cell(left, right, bottom, top)
    }
  } by {
    prove bottom <= cell.row <= top  // Both lines rise, so the gap is lowest at its first column.
    prove is_between(left, right, Cell { column: cell.row, row: cell.column })
  }
}
