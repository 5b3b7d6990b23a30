// Points and triangles in texture space, where u runs to the right and v runs up. All of the
// arithmetic is on whole numbers, so every answer is exact.
import ./proofs/wedges { Vector, Wedge }

part proofs/geometry

// The largest round number for which twice a triangle's area is sure to fit in an Int.
pub const max_coordinate = 1_000_000_000

pub type Coordinate = Int where -max_coordinate <= it <= max_coordinate
pub type Length = Int where 1 <= it <= max_coordinate

pub data Point { u: Coordinate, v: Coordinate }

// Positive if `point` is to the left of the line from `from` to `to`, negative if it's to the
// right, and zero if it's on the line. Its size is twice the area between the three.
pub fn turn(from: Point, to: Point, point: Point) -> Int {
  (to.u - from.u) * (point.v - from.v) - (to.v - from.v) * (point.u - from.u)
}

// A triangle that has some area. Its corners run counterclockwise.
pub data Triangle { a: Point, b: Point, c: Point } where turn(a, b, c) > 0

// Returns none if the corners are in a line.
pub fn Triangle.through(a: Point, b: Point, c: Point) -> Triangle? {
  if turn(a, b, c) > 0 { return Triangle { a, b, c } }
  if turn(a, c, b) > 0 { return Triangle { a, b: c, c: b } }
  none
}

// Whether the two have some area in common. If they don't, an edge of one of them parts them.
pub fn Triangle.overlaps(self, other: Triangle) -> Bool {
  other.reaches_past_every_edge(self) and @reaches_past_every_edge(other)
}

fn Triangle.reaches_past_every_edge(self, other: Triangle) -> Bool {
  @reaches_left_of(other.a, other.b)
    and @reaches_left_of(other.b, other.c)
    and @reaches_left_of(other.c, other.a)
}

fn Triangle.reaches_left_of(self, from: Point, to: Point) -> Bool {
  turn(from, to, @a) > 0 or turn(from, to, @b) > 0 or turn(from, to, @c) > 0
}

// An upright rectangle, in texture units or in pixels.
pub data Rect { left: Int, bottom: Int, right: Int, top: Int }

pub fn Rect.width(self) -> Int { @right - @left }
pub fn Rect.height(self) -> Int { @top - @bottom }

// Rectangles that only touch don't overlap.
pub fn Rect.overlaps(self, other: Rect) -> Bool {
  @left < other.right and other.left < @right and @bottom < other.top and other.bottom < @top
}

pub fn Rect.holds(self, other: Rect) -> Bool {
  @left <= other.left and other.right <= @right and @bottom <= other.bottom and other.top <= @top
}

// Cuts the rectangle across its longer side.
pub fn Rect.halves(self) -> [Rect; 2] {
  claim are_halves_of(result, self)

  if @width() >= @height() {
    middle = @left + @width() / 2
    [Rect { ..self, right: middle }, Rect { ..self, left: middle }]
  } else {
    middle = @bottom + @height() / 2
    [Rect { ..self, top: middle }, Rect { ..self, bottom: middle }]
  }
}

// Each unit square of the whole is in one of the halves.
pub spec fn are_halves_of(halves: [Rect; 2], whole: Rect) -> Bool {
  every unit: Rect {
    if unit.right == unit.left + 1 and unit.top == unit.bottom + 1 and whole.holds(unit) {
      halves[0].holds(unit) or halves[1].holds(unit)
    }
  }
}

pub fn Rect.union(self, other: Rect) -> Rect {
  Rect {
    left: min(@left, other.left),
    bottom: min(@bottom, other.bottom),
    right: max(@right, other.right),
    top: max(@top, other.top),
  }
}

pub fn Triangle.bounds(self) -> Rect {
  Rect {
    left: min(@a.u, min(@b.u, @c.u)),
    bottom: min(@a.v, min(@b.v, @c.v)),
    right: max(@a.u, max(@b.u, @c.u)),
    top: max(@a.v, max(@b.v, @c.v)),
  }
}

pub data Edge { from: Point, to: Point }

pub fn Triangle.edges(self) -> [Edge; 3] {
  [Edge { from: @a, to: @b }, Edge { from: @b, to: @c }, Edge { from: @c, to: @a }]
}
