// Runs every check on a layout, and gathers what they find.
import ./crowding { ClosePair }
import ./folds
import ./geometry { Length }
import ./layout { Face, Layout }
import ./mesh { Mesh }
import ./overlaps
import ./shapes { Piece, Place, Shape }
import ./sheets { Straddle }
import ./stacks

pub data FlippedPatch { first: Place, triangle_count: Size }

pub data Findings {
  triangle_count: Size,
  island_count: Size,
  collapsed: List<Place>,
  flipped: List<FlippedPatch>,
  folds: List<(Place, Place)>,
  straddles: List<Straddle>,
  overlaps: List<(Place, Place)>,
  close: List<ClosePair>,
  stacked: List<(Place, Place)>,   // These are excused, and aren't faults.
  places: ProofOnly<List<Place>>,  // the island and the line of each face
  all_shapes: ProofOnly<List<Shape>>,
}

pub fn Findings.fault_count(self) -> Int {
  @collapsed.size + @flipped.size + @folds.size + @straddles.size + @overlaps.size + @close.size
}

// The triangles of every island that isn't excused as a copy.
pub spec fn Findings.checked_pieces(self) -> [Piece] {
  shapes.all_pieces(stacks.unexcused(@all_shapes, @all_shapes.size))
}

// `resolutions` are those at which to look for shared pixels, from the finest down.
pub fn check(input: Layout, resolutions: [Length]) -> Findings {
  proved require crowding.is_finest_first(resolutions)

  // Faces are in one island exactly when shared edges chain them, and each with area is checked.
  claim shapes.are_places_of(result.places, input.faces)
  claim shapes.are_shapes_of(result.all_shapes, input.faces, result.places)

  // An island is excused exactly when it and an earlier one are both marked, and they coincide.
  claim result.stacked == stacks.excused(result.all_shapes, result.all_shapes.size)

  // Among the other islands, the overlaps that are reported are real, and none is left out.
  claim overlaps.are_overlaps_of(result.overlaps, result.checked_pieces())

  // So are the close pairs, and each is reported once, at the first resolution at which it's close.
  claim crowding.are_close_pairs_of(
    result.close,
    result.checked_pieces(),
    input.sheet_side,
    resolutions,
    result.overlaps,
  )

  faces = input.faces
  prove layout.is_in_order(faces)
  joints = Mesh(faces)
  islands = joints.islands()
  places = shapes.place_faces(faces, islands)
  all_shapes = shapes.of_islands(faces, islands, places)
  straddles = sheets.find_straddles(all_shapes, input.sheet_side)
  before_stacking: ProofOnly<List<Shape>> = proof_only(all_shapes)
  stacked = stacks.gather(all_shapes)
  overlapping = overlaps.find(stacked.distinct)

  Findings {
    triangle_count: faces.size,
    island_count: islands.size,
    collapsed: collapsed_faces(faces).map(face => places[face]),
    flipped: joints.patches(faces.map(face => face.winding() < 0))
      .map(patch => FlippedPatch { first: places[patch[0]], triangle_count: patch.size }),
    folds: folds.find(faces, joints).map(((first, second)) => (places[first], places[second])),
    straddles,
    overlaps: overlapping,
    close: crowding.find(stacked.distinct, input.sheet_side, resolutions, overlapping),
    stacked: stacked.copies,
    places: proof_only(places),
    all_shapes: before_stacking,
  }
}

fn collapsed_faces(faces: [Face]) -> List<Int> {
  var collapsed = List<Int>()
  for index, face in faces {
    if face.winding() == 0 { collapsed.push(index) }
  }

  collapsed
}
