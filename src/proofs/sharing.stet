// What it means for two triangles to share a pixel, and why halving a block never loses one.
part of grid

pub spec fn Grid.is_shared(self, pixel: Rect, first: Triangle, second: Triangle) -> Bool {
  opaque

  pixel.right == pixel.left + 1
    and pixel.top == pixel.bottom + 1
    and @is_claimed(pixel, first)
    and @is_claimed(pixel, second)
}

spec fn Grid.has_shared(self, block: Rect, first: Triangle, second: Triangle) -> Bool {
  opaque

  any pixel: Rect { block.holds(pixel) and @is_shared(pixel, first, second) }
}

pub spec fn Grid.are_close(self, first: Triangle, second: Triangle) -> Bool {
  opaque

  any pixel: Rect { @is_shared(pixel, first, second) }
}

pub proof fn shared_pixels_are_near(pixels: Grid, first: Triangle, second: Triangle) {
  spec block = pixels.block_around(first)
  claim if pixels.are_close(first, second) {
    block.overlaps(pixels.block_around(second)) and pixels.has_shared(block, first, second)
  }
}

proof fn sharers_claim_the_block(pixels: Grid, block: Rect, first: Triangle, second: Triangle) {
  claim if pixels.has_shared(block, first, second) {
    pixels.is_claimed(block, first) and pixels.is_claimed(block, second)
  }

  prove every pixel: Rect {
    if block.holds(pixel) and pixels.is_shared(pixel, first, second) {
      pixels.is_claimed(block, first) and pixels.is_claimed(block, second)
    }
  } by {
    larger_blocks_are_claimed(pixels, block, pixel, first)
    larger_blocks_are_claimed(pixels, block, pixel, second)
  }
}

proof fn larger_blocks_are_claimed(pixels: Grid, block: Rect, inner: Rect, triangle: Triangle) {
  require block.holds(inner), pixels.is_claimed(inner, triangle)
  claim pixels.is_claimed(block, triangle)

  larger_blocks_reach_further(pixels, block, inner, triangle.a, triangle.b)
  larger_blocks_reach_further(pixels, block, inner, triangle.b, triangle.c)
  larger_blocks_reach_further(pixels, block, inner, triangle.c, triangle.a)
}

proof fn larger_blocks_reach_further(
  pixels: Grid,
  block: Rect,
  inner: Rect,
  from: Point,
  to: Point,
) {
  require block.holds(inner)
  claim pixels.reach(block, from, to) >= pixels.reach(inner, from, to)
}

proof fn a_half_has_the_pixel(
  pixels: Grid,
  block: Rect,
  halves: [Rect; 2],
  first: Triangle,
  second: Triangle,
) {
  require geometry.are_halves_of(halves, block), pixels.has_shared(block, first, second)
  claim pixels.has_shared(halves[0], first, second) or pixels.has_shared(halves[1], first, second)
}

spec fn Grid.has_pixels_left_of(self, side: HalfPlane, edge: Edge) -> Bool {
  opaque

  every pixel: Rect {
    if pixel.right == pixel.left + 1 and pixel.top == pixel.bottom + 1 {
      side.holds(Cell { column: pixel.left, row: pixel.bottom })
        == @reaches_left_of(pixel, edge.from, edge.to)
    }
  }
}

// A shared pixel reaches to the left of every edge of both triangles.
proof fn sharers_meet(
  pixels: Grid,
  block: Rect,
  first: Triangle,
  second: Triangle,
  e: Edge,
  f: Edge,
  a: HalfPlane,
  b: HalfPlane,
) {
  require first.edges().has(e), second.edges().has(f)
  require pixels.has_pixels_left_of(a, e), pixels.has_pixels_left_of(b, f)
  claim if pixels.has_shared(block, first, second) {
    any cell: Cell { lattice.meet_in(block, a, b, cell) }
  }

  prove every pixel: Rect {
    if block.holds(pixel) and pixels.is_shared(pixel, first, second) {
      lattice.meet_in(block, a, b, Cell { column: pixel.left, row: pixel.bottom })
    }
  } by {
    prove pixels.reaches_left_of(pixel, e.from, e.to), pixels.reaches_left_of(pixel, f.from, f.to)
  }
}
