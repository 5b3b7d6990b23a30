// Points and triangles in texture space, where u runs to the right and v runs up. All of the
// arithmetic is on whole numbers, so every answer is exact.

// The largest round number for which twice a triangle's area is sure to fit in an Int.
pub const max_coordinate = 1_000_000_000

pub type Coordinate = Int where -max_coordinate <= it <= max_coordinate
pub type Length = Int where 1 <= it <= max_coordinate

pub data Point { u: Coordinate, v: Coordinate }
