import ./regions
import ./samples

fn one_pixel(column: Int, row: Int) -> Rect {
  Rect { left: column, bottom: row, right: column + 1, top: row + 1 }
}

fn is_claimed_in_model(pixels: Grid, column: Int, row: Int, triangle: Triangle) -> Bool {
  regions.share_area(
    regions.triangle(triangle.a, triangle.b, triangle.c),
    regions.pixel(column, row, pixels.sheet_side, pixels.resolution),
  )
}

test "a sliver claims each pixel that it passes through, and none that it only touches" {
  pixels = Grid { sheet_side: 1_000_000_000, resolution: 4 }
  sliver = Triangle {
    a: Point { u: 0, v: 0 },
    b: Point { u: 1_000_000_000, v: 999_999_999 },
    c: Point { u: 1_000_000_000, v: 1_000_000_000 },
  }

  for column in -1..5 {
    for row in -1..5 {
      is_crossed = 0 <= row and column < 4 and (column == row or column == row + 1)
      expect pixels.is_claimed(one_pixel(column, row), sliver) == is_crossed
    }
  }
}

test "every small triangle claims the pixels that the model says" {
  pixels = Grid { sheet_side: each(2, 3), resolution: each(1, 2, 3) }
  for triangle in samples.all_triangles(-1, 2) {
    for column in -3..4 {
      for row in -3..4 {
        expect pixels.is_claimed(one_pixel(column, row), triangle)
          == is_claimed_in_model(pixels, column, row, triangle)
      }
    }
  }
}

test "any triangle claims the pixels around its corners that the model says" (
  pixels: Grid,
  triangle: Triangle,
) {
  for corner in [triangle.a, triangle.b, triangle.c] {
    near_column = corner.u * pixels.resolution / pixels.sheet_side
    near_row = corner.v * pixels.resolution / pixels.sheet_side
    for column in near_column - 2..=near_column + 2 {
      for row in near_row - 2..=near_row + 2 {
        expect pixels.is_claimed(one_pixel(column, row), triangle)
          == is_claimed_in_model(pixels, column, row, triangle)
      }
    }
  }
}

test "triangles that claim the same pixel aren't apart in a block around it" {
  pixels = Grid { sheet_side: 2, resolution: 3 }
  block = Rect { left: 0, bottom: 0, right: each(2, 5), top: each(2, 5) }
  claimants = samples.all_triangles(0, 3).filter(found => is_claimed_in_model(pixels, 1, 1, found))
  for first in claimants {
    for second in claimants { expect not pixels.are_apart(block, first, second) }
  }
}

test "the search for a shared pixel doesn't overflow at any size" (
  pixels: Grid,
  first: Triangle,
  second: Triangle,
) {
  pixel = pixels.shared_pixel(first, second) else {
    expect not first.overlaps(second)
    return
  }

  for triangle in [first, second] {
    expect is_claimed_in_model(pixels, pixel.left, pixel.bottom, triangle)
  }
}
