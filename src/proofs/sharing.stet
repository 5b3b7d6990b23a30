// What it means for two triangles to share a pixel, and why halving a block never loses one.
part of grid

pub spec fn Grid.is_shared(self, pixel: Rect, first: Triangle, second: Triangle) -> Bool {
  opaque

  pixel.right == pixel.left + 1
    and pixel.top == pixel.bottom + 1
    and @is_claimed(pixel, first)
    and @is_claimed(pixel, second)
}

spec fn Grid.has_shared(self, block: Rect, first: Triangle, second: Triangle) -> Bool {
  opaque

  any pixel: Rect { block.holds(pixel) and @is_shared(pixel, first, second) }
}

pub spec fn Grid.are_close(self, first: Triangle, second: Triangle) -> Bool {
  opaque

  any pixel: Rect { @is_shared(pixel, first, second) }
}

pub proof fn shared_pixels_are_near(pixels: Grid, first: Triangle, second: Triangle) {
  spec block = pixels.block_around(first)
  claim if pixels.are_close(first, second) {
    block.overlaps(pixels.block_around(second)) and pixels.has_shared(block, first, second)
  }
}

proof fn sharers_claim_the_block(pixels: Grid, block: Rect, first: Triangle, second: Triangle) {
  claim if pixels.has_shared(block, first, second) {
    pixels.is_claimed(block, first) and pixels.is_claimed(block, second)
  }

  prove every pixel: Rect {
    if block.holds(pixel) and pixels.is_shared(pixel, first, second) {
      pixels.is_claimed(block, first) and pixels.is_claimed(block, second)
    }
  } by {
    larger_blocks_are_claimed(pixels, block, pixel, first)
    larger_blocks_are_claimed(pixels, block, pixel, second)
  }
}

proof fn larger_blocks_are_claimed(pixels: Grid, block: Rect, inner: Rect, triangle: Triangle) {
  require block.holds(inner), pixels.is_claimed(inner, triangle)
  claim pixels.is_claimed(block, triangle)

  larger_blocks_reach_further(pixels, block, inner, triangle.a, triangle.b)
  larger_blocks_reach_further(pixels, block, inner, triangle.b, triangle.c)
  larger_blocks_reach_further(pixels, block, inner, triangle.c, triangle.a)
}

proof fn larger_blocks_reach_further(
  pixels: Grid,
  block: Rect,
  inner: Rect,
  from: Point,
  to: Point,
) {
  require block.holds(inner)
  claim pixels.reach(block, from, to) >= pixels.reach(inner, from, to)
}

proof fn a_half_has_the_pixel(
  pixels: Grid,
  block: Rect,
  halves: [Rect; 2],
  first: Triangle,
  second: Triangle,
) {
  require geometry.are_halves_of(halves, block), pixels.has_shared(block, first, second)
  claim pixels.has_shared(halves[0], first, second) or pixels.has_shared(halves[1], first, second)
}

spec fn Grid.has_pixels_left_of(self, side: HalfPlane, edge: Edge) -> Bool {
  opaque

  every pixel: Rect {
    if pixel.right == pixel.left + 1 and pixel.top == pixel.bottom + 1 {
      side.holds(Cell { column: pixel.left, row: pixel.bottom })
        == @reaches_left_of(pixel, edge.from, edge.to)
    }
  }
}

// A shared pixel reaches to the left of every edge of both triangles.
proof fn sharers_meet(
  pixels: Grid,
  block: Rect,
  first: Triangle,
  second: Triangle,
  e: Edge,
  f: Edge,
  a: HalfPlane,
  b: HalfPlane,
) {
  require first.edges().has(e), second.edges().has(f)
  require pixels.has_pixels_left_of(a, e), pixels.has_pixels_left_of(b, f)
  claim if pixels.has_shared(block, first, second) {
    any cell: Cell { lattice.meet_in(block, a, b, cell) }
  }

  prove every pixel: Rect {
    if block.holds(pixel) and pixels.is_shared(pixel, first, second) {
      lattice.meet_in(block, a, b, Cell { column: pixel.left, row: pixel.bottom })
    }
  }
}

// The edge's line, moved out by a pixel's depth and reversed.
spec fn a_pixel_outside(pixels: Grid, edge: Edge) -> Line {
  back = geometry.between(edge.to, edge.from)
  direction = Vector { u: back.u * pixels.resolution, v: back.v * pixels.resolution }
  level = direction.u * edge.from.v - direction.v * edge.from.u
  Line { direction, level: level + pixels.pixel_depth(edge) }
}

proof fn corner_is_inside(pixels: Grid, edge: Edge, pixel: Rect, column: Int, row: Int) {
  require pixel.right == pixel.left + 1, pixel.top == pixel.bottom + 1
  require column == pixel.left or column == pixel.right, row == pixel.bottom or row == pixel.top
  require pixels.reaches_left_of(pixel, edge.from, edge.to)

  spec corner = corner_of(pixels, column, row)
  claim geometry.spot_offset(a_pixel_outside(pixels, edge), corner) <= 0

  spec margin = geometry.side_of(edge.from, edge.to, corner) + pixels.pixel_depth(edge)
  prove margin >= pixels.reach(pixel, edge.from, edge.to)
  prove geometry.spot_offset(a_pixel_outside(pixels, edge), corner) == -margin * pixels.resolution
}

proof fn no_pixel_spans_the_gap(pixels: Grid, far: Triangle, near: Triangle, edge: Edge) {
  require near.edges().has(edge)
  require pixels.is_well_right_of(edge, far.a),
    pixels.is_well_right_of(edge, far.b),
    pixels.is_well_right_of(edge, far.c)
  claim not pixels.are_close(far, near), not pixels.are_close(near, far)

  spec line = a_pixel_outside(pixels, edge)
  prove geometry.is_line(line), geometry.lies_left_of(line, far)
  prove every pixel: Rect {
    if pixel.right == pixel.left + 1
        and pixel.top == pixel.bottom + 1
        and pixels.is_claimed(pixel, near) {
      not pixels.is_claimed(pixel, far)
    }
  } by {
    corner_is_inside(pixels, edge, pixel, pixel.left, pixel.bottom)
    corner_is_inside(pixels, edge, pixel, pixel.right, pixel.bottom)
    corner_is_inside(pixels, edge, pixel, pixel.left, pixel.top)
    corner_is_inside(pixels, edge, pixel, pixel.right, pixel.top)
    touched_pixels_are_not_claimed(pixels, pixel, far, line)
  }
}
