// Decides whether two lines have a whole-number point between them. A gap that's less than one
// unit wide can run for billions of columns without holding one, so the columns can't all be tried.
import ./geometry { Rect }

part proofs/lattice

pub spec data Cell { column: Int, row: Int }

pub data HalfPlane { per_column: i128, per_row: i128, at_origin: i128 }

pub spec fn HalfPlane.holds(self, cell: Cell) -> Bool {
  @per_column * cell.column + @per_row * cell.row + @at_origin > 0
}

pub spec fn meet_in(block: Rect, a: HalfPlane, b: HalfPlane, cell: Cell) -> Bool {
  opaque

  block.left <= cell.column < block.right
    and block.bottom <= cell.row < block.top
    and a.holds(cell)
    and b.holds(cell)
}

// True if the two face each other, and have no point in common in the block's columns, or none in
// its rows.
pub fn are_apart(block: Rect, a: HalfPlane, b: HalfPlane) -> Bool {
  claim if result {
    every cell: Cell { not meet_in(block, a, b, cell) }
  }

  turned = Rect { left: block.bottom, bottom: block.left, right: block.top, top: block.right }
  prove every cell: Cell {
    meet_in(block, a, b, cell) == meet_in(turned, a.transposed(), b.transposed(), Cell {
      column: cell.row,
      row: cell.column,
    })
  }

  are_apart_by_column(block, a, b) or are_apart_by_column(turned, a.transposed(), b.transposed())
}

fn HalfPlane.transposed(self) -> HalfPlane {
  HalfPlane { ..self, per_column: @per_row, per_row: @per_column }
}

fn are_apart_by_column(block: Rect, a: HalfPlane, b: HalfPlane) -> Bool {
  claim if result {
    every cell: Cell { not meet_in(block, a, b, cell) }
  }

  (upward, downward) = if a.per_row > 0 { (a, b) } else { (b, a) }
  if upward.per_row <= 0 or downward.per_row >= 0 { return false }
  low = Slant { rise: -upward.per_column, run: upward.per_row, offset: -upward.at_origin }
  high = Slant { rise: downward.per_column, run: -downward.per_row, offset: downward.at_origin }

  is_gap_empty(low, high, block.left, block.right - 1)
}

// The line whose height at column x is (rise * x + offset) / run.
data Slant { rise: i128, run: i128, offset: i128 } where run > 0

// Strictly above `low` and below `high`.
spec fn is_between(low: Slant, high: Slant, cell: Cell) -> Bool {
  opaque

  low.rise * cell.column + low.offset < low.run * cell.row
    and high.run * cell.row < high.rise * cell.column + high.offset
}

spec fn has_cell(low: Slant, high: Slant, first: Int, last: Int) -> Bool {
  opaque

  any cell: Cell { first <= cell.column <= last and is_between(low, high, cell) }
}

// Whether the columns from `first` to `last` have no point between the lines. This is Euclid's
// algorithm on the slopes, so its steps go by their digits and not by the number of columns.
// For the edges of a layout, no product passes about 2e37, which is an eighth of an i128's range.
fn is_gap_empty(low: Slant, high: Slant, first: i128, last: i128) -> Bool {
  claim if result { not has_cell(low, high, first, last) }

  if first > last { return true }
  if has_row_between(low, high, first) or has_row_between(low, high, last) { return false }

  // A shear by a whole step takes whole-number points to others, and leaves a slope under one.
  step = low.rise.floor_div(low.run)
  (floor, ceiling) = (low.sheared(step), high.sheared(step))
  proof shearing_keeps_the_gap(low, high, floor, ceiling, step, first, last)

  // If a whole slope lies between the two, any point could slide along it to one of the ends.
  if floor.rise == 0 or ceiling.rise <= 0 or ceiling.rise >= ceiling.run {
    proof cells_slide_to_an_end(floor, ceiling, first, last)
    return true
  }

  // The gap now crosses fewer rows than columns, so ask the same of its rows.
  (bottom, top) = (floor.row_above(first), ceiling.row_below(last))
  (left, right) = (ceiling.transposed(), floor.transposed())
  proof transposing_keeps_the_gap(floor, ceiling, left, right, first, last, bottom, top)
  is_gap_empty(left, right, bottom, top)
}

fn has_row_between(low: Slant, high: Slant, column: i128) -> Bool {
  claim result or not has_cell(low, high, column, column)

  low.row_above(column) <= high.row_below(column)
}

fn Slant.row_above(self, column: i128) -> i128 {
  claim @run * (result - 1) <= @rise * column + @offset

  (@rise * column + @offset).floor_div(@run) + 1
}

fn Slant.row_below(self, column: i128) -> i128 {
  claim @run * (result + 1) >= @rise * column + @offset

  (@rise * column + @offset - 1).floor_div(@run)
}

fn Slant.sheared(self, step: i128) -> Slant { Slant { ..self, rise: @rise - step * @run } }

// The same line, with its columns and rows swapped.
fn Slant.transposed(self) -> Slant {
  require @rise > 0

  Slant { rise: @run, run: @rise, offset: -@offset }
}
