// The pixels of the sheets at one resolution. They're numbered across all of the sheets from the
// origin, so a pixel's column can be negative. A rectangle of them leaves out its right and top.
import ./geometry { Length, Line, Point, Rect, Spot, Triangle }
import ./proofs/wedges { Vector, Wedge }

part proofs/grid

// A sheet is `sheet_side` units wide and `resolution` pixels wide. Neither need divide the other.
pub data Grid { sheet_side: Length, resolution: Length }

// The smallest block of pixels that holds the whole triangle.
pub fn Grid.block_around(self, triangle: Triangle) -> Rect {
  bounds = triangle.bounds()
  Rect {
    left: (bounds.left * @resolution).floor_div(@sheet_side),
    bottom: (bounds.bottom * @resolution).floor_div(@sheet_side),
    right: (bounds.right * @resolution).ceil_div(@sheet_side),
    top: (bounds.top * @resolution).ceil_div(@sheet_side),
  }
}

// Whether the triangle covers some area of a block, which mustn't be empty.
pub fn Grid.is_claimed(self, block: Rect, triangle: Triangle) -> Bool {
  @block_around(triangle).overlaps(block)
    and @reaches_left_of(block, triangle.a, triangle.b)
    and @reaches_left_of(block, triangle.b, triangle.c)
    and @reaches_left_of(block, triangle.c, triangle.a)
}

// Tests the block's corner that's furthest to the left of the line. Positions are multiplied by the
// resolution and pixels by the sheet's side, which gives them the same unit with no rounding.
fn Grid.reaches_left_of(self, block: Rect, from: Point, to: Point) -> Bool {
  column = if to.v > from.v { block.left } else { block.right }
  row = if to.u > from.u { block.top } else { block.bottom }
  across = i128(column) * @sheet_side - from.u * @resolution
  up = i128(row) * @sheet_side - from.v * @resolution
  (to.u - from.u) * up > (to.v - from.v) * across
}
