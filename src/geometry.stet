// Points and triangles in texture space, where u runs to the right and v runs up. All of the
// arithmetic is on whole numbers, so every answer is exact.

// The largest round number for which twice a triangle's area is sure to fit in an Int.
pub const max_coordinate = 1_000_000_000

pub type Coordinate = Int where -max_coordinate <= it <= max_coordinate
pub type Length = Int where 1 <= it <= max_coordinate

pub data Point { u: Coordinate, v: Coordinate }

// Positive if `point` is to the left of the line from `from` to `to`, negative if it's to the
// right, and zero if it's on the line. Its size is twice the area between the three.
pub fn turn(from: Point, to: Point, point: Point) -> Int {
  (to.u - from.u) * (point.v - from.v) - (to.v - from.v) * (point.u - from.u)
}
