// Runs every check on a layout, and gathers what they find.
import ./folds
import ./layout { Face, Layout }
import ./mesh { Mesh }

// A triangle as the report names it. Islands are numbered from 1, in the order that they begin.
pub data Place { island: Int, line: Int }

pub data FlippedPatch { first: Place, triangle_count: Size }

pub data Findings {
  triangle_count: Size,
  island_count: Size,
  collapsed: List<Place>,
  flipped: List<FlippedPatch>,
  folds: List<(Place, Place)>,
}

pub fn Findings.fault_count(self) -> Int { @collapsed.size + @flipped.size + @folds.size }

pub fn check(input: Layout) -> Findings {
  faces = input.faces
  joints = Mesh(faces)
  islands = joints.islands()
  places = place_faces(faces, islands)

  Findings {
    triangle_count: faces.size,
    island_count: islands.size,
    collapsed: collapsed_faces(faces).map(face => places[face]),
    flipped: joints
      .patches(face => faces[face].winding() < 0)
      .map(patch => FlippedPatch { first: places[patch[0]], triangle_count: patch.size }),
    folds: folds.find(faces, joints).map(((first, second)) => (places[first], places[second])),
  }
}

fn place_faces(faces: [Face], islands: [List<Int>]) -> List<Place> {
  var places = faces.map(face => Place { island: 0, line: face.line })
  for index, island in islands {
    for face in island { places[face].island = index + 1 }
  }

  places
}

fn collapsed_faces(faces: [Face]) -> List<Int> {
  var collapsed = List<Int>()
  for index, face in faces {
    if face.winding() == 0 { collapsed.push(index) }
  }

  collapsed
}
