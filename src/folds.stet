// Finds the edges at which an island doubles back on itself.
import ./geometry
import ./layout { Face }
import ./mesh { HalfEdge, Mesh }

// Returns two faces for each folded edge, in the order of their lines. An edge is folded if two of
// its faces lie on the same side of it. That goes by their positions, whichever way their corners
// run.
pub fn find(faces: [Face], joints: Mesh) -> List<(Int, Int)> {
  // Sorting by index is quicker, and leaves little to do unless a line has several faces.
  var folds = joints.edges().filter_map(sides => on_same_side(faces, sides)).sorted()
  folds.sort_by(((first, second)) => (faces[first].line, faces[second].line))
  folds
}

fn on_same_side(faces: [Face], sides: [HalfEdge]) -> (Int, Int)? {
  from = sides[0].corner(faces, 0).position
  to = sides[0].corner(faces, 1).position
  var on_left: Int? = none, on_right: Int? = none
  for side in sides {
    turn = geometry.turn(from, to, side.corner(faces, 2).position)
    if turn == 0 { continue }
    edit seen = if turn > 0 { on_left } else { on_right }
    if seen is some(earlier) { return (earlier, side.face) }
    seen = side.face
  }

  none
}
