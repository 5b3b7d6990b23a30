// The pixels of the sheets at one resolution. They're numbered across all of the sheets from the
// origin, so a pixel's column can be negative. A rectangle of them leaves out its right and top.
import ./geometry { Edge, Length, Line, Point, Rect, Spot, Triangle }
import ./lattice { Cell, HalfPlane }
import ./proofs/wedges { Vector, Wedge }

part proofs/grid, proofs/sharing

// A sheet is `sheet_side` units wide and `resolution` pixels wide. Neither need divide the other.
pub data Grid { sheet_side: Length, resolution: Length }

// The smallest block of pixels that holds the whole triangle.
pub fn Grid.block_around(self, triangle: Triangle) -> Rect {
  bounds = triangle.bounds()
  Rect {
    left: (bounds.left * @resolution).floor_div(@sheet_side),
    bottom: (bounds.bottom * @resolution).floor_div(@sheet_side),
    right: (bounds.right * @resolution).ceil_div(@sheet_side),
    top: (bounds.top * @resolution).ceil_div(@sheet_side),
  }
}

// Whether the triangle covers some area of a block, which mustn't be empty.
pub fn Grid.is_claimed(self, block: Rect, triangle: Triangle) -> Bool {
  @block_around(triangle).overlaps(block)
    and @reaches_left_of(block, triangle.a, triangle.b)
    and @reaches_left_of(block, triangle.b, triangle.c)
    and @reaches_left_of(block, triangle.c, triangle.a)
}

// Some pixel that both triangles claim, if there is one.
pub fn Grid.shared_pixel(self, first: Triangle, second: Triangle) -> Rect? {
  claim if result is some(pixel) { @is_shared(pixel, first, second) }
  claim (result is not none) == @are_close(first, second)

  // This only saves time. Most pairs are far apart, and it's much quicker than the search.
  if @is_well_outside(first, second) or @is_well_outside(second, first) { return none }

  proof shared_pixels_are_near(self, first, second)
  @shared_pixel_in(@block_around(first), first, second)
}

// Whether a whole pixel fits between `far` and the line of one of `near`'s edges.
fn Grid.is_well_outside(self, far: Triangle, near: Triangle) -> Bool {
  claim if result { not @are_close(far, near) and not @are_close(near, far) }

  for edge in near.edges() {
    if @is_well_right_of(edge, far.a)
        and @is_well_right_of(edge, far.b)
        and @is_well_right_of(edge, far.c) {
      proof no_pixel_spans_the_gap(self, far, near, edge)
      return true
    }
  }

  false
}

fn Grid.is_well_right_of(self, edge: Edge, point: Point) -> Bool {
  i128(geometry.turn(edge.from, edge.to, point)) * @resolution + @pixel_depth(edge) <= 0
}

// How much further left of the edge one corner of a pixel is than the opposite one, in `reach`'s
// unit.
fn Grid.pixel_depth(self, edge: Edge) -> Int {
  ((edge.to.u - edge.from.u).abs() + (edge.to.v - edge.from.v).abs()) * @sheet_side
}

// Keeps halving the block, and gives up on any half in which the two are known to be apart.
fn Grid.shared_pixel_in(self, block: Rect, first: Triangle, second: Triangle) -> Rect? {
  claim if result is some(pixel) {
    @is_shared(pixel, first, second)
  } else {
    not @has_shared(block, first, second)
  }

  proof sharers_claim_the_block(self, block, first, second)
  if not @is_claimed(block, first) or not @is_claimed(block, second) { return none }
  if block.width() == 1 and block.height() == 1 { return block }
  if @are_apart(block, first, second) { return none }

  halves = block.halves()
  proof if @has_shared(block, first, second) {
    a_half_has_the_pixel(self, block, halves, first, second)
  }

  @shared_pixel_in(halves[0], first, second) else @shared_pixel_in(halves[1], first, second)
}

// True if some edge of each has no pixel in common with the other's inner side. This rules out
// the whole length of a gap, however narrow, so only blocks near a corner or a shared pixel are
// halved.
pub fn Grid.are_apart(self, block: Rect, first: Triangle, second: Triangle) -> Bool {
  claim if result { not @has_shared(block, first, second) }

  for e in first.edges() {
    for f in second.edges() {
      (a, b) = (@pixels_left_of(e), @pixels_left_of(f))
      proof sharers_meet(self, block, first, second, e, f, a, b)
      if lattice.are_apart(block, a, b) { return true }
    }
  }

  false
}

// The pixels that reach to the left of the edge.
fn Grid.pixels_left_of(self, edge: Edge) -> HalfPlane {
  claim @has_pixels_left_of(result, edge)

  HalfPlane {
    per_column: (edge.from.v - edge.to.v) * @sheet_side,
    per_row: (edge.to.u - edge.from.u) * @sheet_side,
    at_origin: @reach(Rect { left: 0, bottom: 0, right: 1, top: 1 }, edge.from, edge.to),
  }
}

fn Grid.reaches_left_of(self, block: Rect, from: Point, to: Point) -> Bool {
  @reach(block, from, to) > 0
}

// Measures the block's corner that's furthest to the left of the line. Positions are multiplied by
// the resolution and pixels by the sheet's side, which gives them the same unit with no rounding.
fn Grid.reach(self, block: Rect, from: Point, to: Point) -> i128 {
  column = if to.v > from.v { block.left } else { block.right }
  row = if to.u > from.u { block.top } else { block.bottom }
  across = i128(column) * @sheet_side - from.u * @resolution
  up = i128(row) * @sheet_side - from.v * @resolution
  (to.u - from.u) * up - (to.v - from.v) * across
}
