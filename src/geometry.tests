import ./regions
import ./samples

fn triangle(corners: [(Int, Int); 3]) -> Triangle {
  points = corners.map(((u, v)) => Point { u, v })
  Triangle.through(points[0], points[1], points[2]) else panic("the corners are in a line")
}

const corner_piece = triangle([(0, 0), (8, 0), (0, 8)])

test "triangles that only touch don't overlap" {
  other = triangle(
    each(
      [(8, 0), (8, 8), (0, 8)],    // a whole edge
      [(6, 2), (8, 8), (2, 6)],    // part of an edge
      [(8, 0), (16, 0), (16, 8)],  // a corner
      [(4, 4), (9, 5), (5, 9)],    // a corner on an edge
    )
  )
  expect not corner_piece.overlaps(other) and not other.overlaps(corner_piece)
}

test "triangles with any area in common overlap" {
  other = triangle(
    each(
      [(0, 0), (8, 0), (0, 8)],    // the same
      [(1, 1), (2, 1), (1, 2)],    // wholly inside
      [(5, 5), (-3, 5), (5, -3)],  // a star, with no corner inside the other
    )
  )
  expect corner_piece.overlaps(other) and other.overlaps(corner_piece)
}

test "an overlap that floats would round away is found" {
  far = max_coordinate
  below = triangle([(-far, -far), (far, -far), (far, far - 1)])
  expect below.overlaps(triangle([(-far, far), (-far + 1, -far), (0, far)]))
  expect not below.overlaps(triangle([(-far, far), (far - 1, far - 1), (far, far)]))
  expect below.overlaps(triangle([(-far, far), (far - 1, far - 2), (far, far)]))
}

fn overlaps_in_model(first: Triangle, second: Triangle) -> Bool {
  regions.share_area(
    regions.triangle(first.a, first.b, first.c),
    regions.triangle(second.a, second.b, second.c),
  )
}

test "every pair on a 4 by 4 grid agrees with the model" {
  triangles = samples.all_triangles(0, 3)
  expect triangles.size == 516
  for first in triangles {
    for second in triangles {
      expect first.overlaps(second) == overlaps_in_model(first, second)
    }
  }
}

test "triangles of any size agree with the model" (first: Triangle, second: Triangle) {
  expect first.overlaps(second) == overlaps_in_model(first, second)
}
