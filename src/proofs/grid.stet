// What it means for a triangle to cover some of a pixel, and the proofs that `Grid.is_claimed`
// decides it. A pixel is a block of one.
part of grid

// Strictly inside. Column n begins at n * sheet_side / resolution, and so does row n.
pub spec fn is_in_block(pixels: Grid, block: Rect, spot: Spot) -> Bool {
  scale = pixels.sheet_side * spot.w
  block.left * scale < spot.u * pixels.resolution < block.right * scale
    and block.bottom * scale < spot.v * pixels.resolution < block.top * scale
}

pub proof fn covered_pixels_are_claimed(pixels: Grid, block: Rect, triangle: Triangle, spot: Spot) {
  require geometry.is_inside(triangle, spot), is_in_block(pixels, block, spot)
  claim pixels.is_claimed(block, triangle)

  spec bounds = triangle.bounds()
  geometry.bounds_hold_the_inside(triangle, spot)
  spans_overlap(pixels, bounds.left, bounds.right, block.left, block.right, spot.u, spot.w)
  spans_overlap(pixels, bounds.bottom, bounds.top, block.bottom, block.top, spot.v, spot.w)
  a_corner_is_left_too(pixels, block, triangle.a, triangle.b, spot)
  a_corner_is_left_too(pixels, block, triangle.b, triangle.c, spot)
  a_corner_is_left_too(pixels, block, triangle.c, triangle.a, spot)
}

// Along one axis, at / w is between the units `low` and `high`, and the pixels `start` and `end`.
proof fn spans_overlap(pixels: Grid, low: Int, high: Int, start: Int, end: Int, at: Int, w: Int) {
  require w > 0, low * w <= at <= high * w
  require start * pixels.sheet_side * w < at * pixels.resolution < end * pixels.sheet_side * w
  claim (low * pixels.resolution).floor_div(pixels.sheet_side) < end
  claim (high * pixels.resolution).ceil_div(pixels.sheet_side) > start

  prove low * pixels.resolution < end * pixels.sheet_side
  prove high * pixels.resolution > start * pixels.sheet_side
}

proof fn a_corner_is_left_too(pixels: Grid, block: Rect, from: Point, to: Point, spot: Spot) {
  require spot.w > 0, is_in_block(pixels, block, spot), geometry.side_of(from, to, spot) > 0
  claim pixels.reaches_left_of(block, from, to)

  spec column = if to.v > from.v { block.left } else { block.right }
  spec row = if to.u > from.u { block.top } else { block.bottom }
  spec rise = (to.u - from.u) * (row * pixels.sheet_side * spot.w - spot.v * pixels.resolution)
  spec run = (from.v - to.v) * (column * pixels.sheet_side * spot.w - spot.u * pixels.resolution)

  // Neither `rise` nor `run` is negative, so the corner is at least as far left as the spot.
  prove geometry.side_of(from, to, corner_of(pixels, column, row)) * spot.w
    == geometry.side_of(from, to, spot) * pixels.resolution + rise + run
  prove geometry.side_of(from, to, corner_of(pixels, column, row)) > 0
}

// The bottom left corner of a pixel.
pub spec fn corner_of(pixels: Grid, column: Int, row: Int) -> Spot {
  Spot { u: column * pixels.sheet_side, v: row * pixels.sheet_side, w: pixels.resolution }
}

// The block may touch the line.
pub spec fn lies_right_of(line: Line, pixels: Grid, block: Rect) -> Bool {
  geometry.spot_offset(line, corner_of(pixels, block.left, block.bottom)) <= 0
    and geometry.spot_offset(line, corner_of(pixels, block.right, block.bottom)) <= 0
    and geometry.spot_offset(line, corner_of(pixels, block.left, block.top)) <= 0
    and geometry.spot_offset(line, corner_of(pixels, block.right, block.top)) <= 0
}

// A pixel that the triangle only touches, or misses, has such a line between them.
pub proof fn touched_pixels_are_not_claimed(
  pixels: Grid,
  block: Rect,
  triangle: Triangle,
  line: Line,
) {
  require block.left < block.right, block.bottom < block.top
  require geometry.is_line(line),
    geometry.lies_left_of(line, triangle),
    lies_right_of(line, pixels, block)
  claim not pixels.is_claimed(block, triangle)

  spec near = geometry.starting_nearest(line, triangle)
  spec is_right = line.direction.v <= 0
  spec is_top = line.direction.u >= 0
  spec gap = gap_to_corner(pixels, block, near.a, is_right, is_top)
  prove wedges.cross(line.direction, gap)
    == geometry.spot_offset(line, block_corner(pixels, block, is_right, is_top))
      - geometry.offset(line, near.a) * pixels.resolution
  wedges.some_edge_parts(line.direction, geometry.leaving(near), arriving(is_right, is_top), gap)
  triangle_edge_parts(pixels, block, near, is_right, is_top)
  block_edge_parts(pixels, block, near, is_right, is_top)
}

spec fn block_corner(pixels: Grid, block: Rect, is_right: Bool, is_top: Bool) -> Spot {
  corner_of(
    pixels,
    if is_right { block.right } else { block.left },
    if is_top { block.top } else { block.bottom },
  )
}

spec fn gap_to_corner(
  pixels: Grid,
  block: Rect,
  from: Point,
  is_right: Bool,
  is_top: Bool,
) -> Vector {
  corner = block_corner(pixels, block, is_right, is_top)
  Vector { u: corner.u - from.u * corner.w, v: corner.v - from.v * corner.w }
}

// The directions in which a block's two edges arrive at one of its corners.
spec fn arriving(is_right: Bool, is_top: Bool) -> Wedge {
  across = Vector { u: if is_right { 1 } else { -1 }, v: 0 }
  up = Vector { u: 0, v: if is_top { 1 } else { -1 } }
  if is_right == is_top {
    Wedge { first: across, last: up }
  } else {
    Wedge { first: up, last: across }
  }
}

proof fn triangle_edge_parts(
  pixels: Grid,
  block: Rect,
  near: Triangle,
  is_right: Bool,
  is_top: Bool,
) {
  claim if wedges.an_edge_parts(
    geometry.leaving(near),
    arriving(is_right, is_top),
    gap_to_corner(pixels, block, near.a, is_right, is_top),
  ) {
    not pixels.reaches_left_of(block, near.a, near.b)
      or not pixels.reaches_left_of(block, near.c, near.a)
  }

  furthest_corner(pixels, block, near.a, near.b, is_right, is_top)
  furthest_corner(pixels, block, near.c, near.a, is_right, is_top)

  // The prover takes much longer without this step.
  prove geometry.side_of(near.c, near.a, block_corner(pixels, block, is_right, is_top))
    == wedges.cross(
      gap_to_corner(pixels, block, near.a, is_right, is_top),
      geometry.between(near.a, near.c),
    )
}

proof fn furthest_corner(
  pixels: Grid,
  block: Rect,
  from: Point,
  to: Point,
  is_right: Bool,
  is_top: Bool,
) {
  spec edge = geometry.between(from, to)
  spec wedge = arriving(is_right, is_top)
  claim if wedges.cross(edge, wedge.first) >= 0 and wedges.cross(edge, wedge.last) >= 0 {
    pixels.reach(block, from, to)
      == geometry.side_of(from, to, block_corner(pixels, block, is_right, is_top))
  }
}

proof fn block_edge_parts(pixels: Grid, block: Rect, near: Triangle, is_right: Bool, is_top: Bool) {
  claim if wedges.an_edge_parts(
    arriving(is_right, is_top),
    geometry.leaving(near),
    gap_to_corner(pixels, block, near.a, is_right, is_top),
  ) {
    not pixels.block_around(near).overlaps(block)
  }

  spec bounds = near.bounds()
  spans_are_apart(pixels, bounds.left, block.right)
  spans_are_apart(pixels, bounds.right, block.left)
  spans_are_apart(pixels, bounds.bottom, block.top)
  spans_are_apart(pixels, bounds.top, block.bottom)
  prove if wedges.an_edge_parts(
    arriving(is_right, is_top),
    geometry.leaving(near),
    gap_to_corner(pixels, block, near.a, is_right, is_top),
  ) {
    (is_right
        and bounds.left == near.a.u
        and near.a.u * pixels.resolution >= block.right * pixels.sheet_side)
      or (not is_right
        and bounds.right == near.a.u
        and near.a.u * pixels.resolution <= block.left * pixels.sheet_side)
      or (is_top
        and bounds.bottom == near.a.v
        and near.a.v * pixels.resolution >= block.top * pixels.sheet_side)
      or (not is_top
        and bounds.top == near.a.v
        and near.a.v * pixels.resolution <= block.bottom * pixels.sheet_side)
  }
}

proof fn spans_are_apart(pixels: Grid, unit: Int, border: Int) {
  spec scaled = unit * pixels.resolution
  claim if scaled >= border * pixels.sheet_side { scaled.floor_div(pixels.sheet_side) >= border }
  claim if scaled <= border * pixels.sheet_side { scaled.ceil_div(pixels.sheet_side) <= border }
}
