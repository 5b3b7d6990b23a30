// Runs every check on a layout, and gathers what they find.
import ./crowding { ClosePair }
import ./folds
import ./geometry { Length, Rect, Spot }
import ./grid { Grid }
import ./layout { Face, Layout }
import ./mesh { Mesh }
import ./overlaps
import ./piles
import ./shapes { Piece, Place, Shape }
import ./sheets { Straddle }

part proofs/check, proofs/copies

pub data FlippedPatch { first: Place, triangle_count: Size }

pub data Findings {
  triangle_count: Size,
  island_count: Size,
  collapsed: List<Place>,
  flipped: List<FlippedPatch>,
  folds: List<(Place, Place)>,
  straddles: List<Straddle>,
  copies: List<(Place, Place)>,
  overlaps: List<(Place, Place)>,
  close: List<ClosePair>,
  stacked: List<(Place, Place)>,  // These are excused, and aren't faults.
  places: List<Place>,            // the place of each face
  all_shapes: ProofOnly<List<Shape>>,
}

pub fn Findings.fault_count(self) -> Int {
  claim (result == 0)
    == (@collapsed.is_empty()
      and @flipped.is_empty()
      and @folds.is_empty()
      and @straddles.is_empty()
      and @copies.is_empty()
      and @overlaps.is_empty()
      and @close.is_empty())

  @collapsed.size
    + @flipped.size
    + @folds.size
    + @straddles.size
    + @copies.size
    + @overlaps.size
    + @close.size
}

// The triangles of every island that's the first of its pile.
pub spec fn Findings.checked_pieces(self) -> [Piece] {
  shapes.all_pieces(piles.firsts(@all_shapes, @all_shapes.size))
}

// The two faces are in different islands, which are both marked, and which coincide.
pub spec fn Findings.are_stacked(self, a: Int, b: Int) -> Bool {
  opaque

  @places.get(a) is some(here)
    and @places.get(b) is some(there)
    and here.island != there.island
    and any first in @all_shapes {
      any second in @all_shapes {
        (first.island(), second.island()) == (here.island, there.island)
          and piles.may_stack(first, second)
      }
    }
}

pub spec fn covers(face: Face, spot: Spot) -> Bool {
  opaque

  face.triangle() is some(triangle) and geometry.is_inside(triangle, spot)
}

pub spec fn paints(face: Face, pixels: Grid, pixel: Rect) -> Bool {
  opaque

  pixel.right == pixel.left + 1
    and pixel.top == pixel.bottom + 1
    and any spot: Spot { covers(face, spot) and grid.is_in_block(pixels, pixel, spot) }
}

pub spec fn Findings.only_stacks_share_points(self, faces: [Face]) -> Bool {
  every a, first in faces {
    every b, second in faces {
      every spot: Spot {
        if a != b and covers(first, spot) and covers(second, spot) { @are_stacked(a, b) }
      }
    }
  }
}

pub spec fn Findings.only_stacks_share_pixels(self, faces: [Face], pixels: Grid) -> Bool {
  every a, first in faces {
    every b, second in faces {
      every pixel: Rect {
        if paints(first, pixels, pixel) and paints(second, pixels, pixel) {
          mesh.are_chained(faces, a, b) or @are_stacked(a, b)
        }
      }
    }
  }
}

// Wherever two islands overlap, or one overlaps itself, that's reported for the first islands of
// their piles, unless they're two islands of one pile.
pub spec fn Findings.loses_no_overlap(self) -> Bool {
  every i, first in @all_shapes {
    every j, second in @all_shapes {
      if have_overlap(first, second) {
        (i != j and piles.coincide(first, second))
          or overlaps.is_listed(@overlaps, piles.first_islands(@all_shapes, i, j))
      }
    }
  }
}

// Wherever islands of two piles share a pixel, the piles' first islands are reported as
// overlapping, or as close at that resolution or a finer one.
pub spec fn Findings.loses_no_close_pair(self, pixels: Grid) -> Bool {
  every i, first in @all_shapes {
    every j, second in @all_shapes {
      if share_a_pixel(first, second, pixels) and not piles.coincide(first, second) {
        @reports_by(piles.first_islands(@all_shapes, i, j), pixels)
      }
    }
  }
}

pub spec fn Findings.reports_by(self, islands: (Int, Int), pixels: Grid) -> Bool {
  overlaps.is_listed(@overlaps, islands)
    or crowding.is_listed_by(@close, islands, pixels.resolution)
}

pub spec fn have_overlap(first: Shape, second: Shape) -> Bool {
  opaque

  any a in first.pieces {
    any b in second.pieces { overlaps.lie_on_each_other(a, b) }
  }
}

pub spec fn share_a_pixel(first: Shape, second: Shape, pixels: Grid) -> Bool {
  opaque

  any a in first.pieces {
    any b in second.pieces { pixels.are_close(a.triangle, b.triangle) }
  }
}

// `resolutions` are those at which to look for shared pixels, from the finest down.
pub fn check(input: Layout, resolutions: [Length]) -> Findings {
  proved require crowding.is_finest_first(resolutions)

  // Faces are in one island exactly when shared edges chain them, and each with area is checked.
  claim shapes.are_places_of(result.places, input.faces)
  claim shapes.are_shapes_of(result.all_shapes, input.faces, result.places)

  // An island is excused exactly when it and an earlier one are both marked, and they coincide.
  claim result.stacked == piles.stacked(result.all_shapes, result.all_shapes.size)

  // Each other island that coincides with an earlier one is a copy of the first in its pile.
  claim result.copies == piles.copies(result.all_shapes, result.all_shapes.size)

  // So a pile of N islands gets N - 1 lines in all, whichever of them are marked.
  claim piles.are_lines_of(result.copies + result.stacked, result.all_shapes)

  // Among the piles' first islands, the overlaps that are reported are real, and none is left out.
  claim overlaps.are_overlaps_of(result.overlaps, result.checked_pieces())

  // So are the close pairs, and each is reported once, at the first resolution at which it's close.
  claim crowding.are_close_pairs_of(
    result.close,
    result.checked_pieces(),
    input.sheet_side,
    resolutions,
    result.overlaps,
  )

  // Leaving the later islands of each pile out of those searches loses nothing.
  claim result.loses_no_overlap()
  claim every resolution in resolutions {
    result.loses_no_close_pair(Grid { sheet_side: input.sheet_side, resolution })
  }

  // An island straddles exactly when no one sheet holds it.
  claim sheets.are_straddles_of(result.straddles, result.all_shapes, input.sheet_side)

  // In a clean layout, every face has area to paint on, and none would show its paint mirrored.
  claim if result.fault_count() == 0 {
    every face in input.faces { face.winding() > 0 }
  }

  // The harm: in a clean layout, paint that's meant for one face never lands on another, and never
  // bleeds into another island, unless the two were stacked on purpose.
  claim if result.fault_count() == 0 {
    result.only_stacks_share_points(input.faces) and every resolution in resolutions {
      result.only_stacks_share_pixels(input.faces, Grid {
        sheet_side: input.sheet_side,
        resolution,
      })
    }
  }

  faces = input.faces
  joints = Mesh(faces)
  islands = joints.islands()
  places = shapes.place_faces(faces, islands)
  all_shapes = shapes.of_islands(faces, islands, places)
  straddles = sheets.find_straddles(all_shapes, input.sheet_side)
  before_piling: ProofOnly<List<Shape>> = proof_only(all_shapes)
  piled = piles.gather(all_shapes)
  overlapping = overlaps.find(piled.firsts)

  found = Findings {
    triangle_count: faces.size,
    island_count: islands.size,
    collapsed: collapsed_faces(faces).map(face => places[face]),
    flipped: joints.patches(faces.map(face => face.winding() < 0))
      .map(patch => FlippedPatch { first: places[patch[0]], triangle_count: patch.size }),
    folds: folds.find(faces, joints).map(((first, second)) => (places[first], places[second])),
    straddles,
    copies: piled.copies,
    overlaps: overlapping,
    close: crowding.find(piled.firsts, input.sheet_side, resolutions, overlapping),
    stacked: piled.stacked,
    places,
    all_shapes: before_piling,
  }

  proof piles.each_later_island_gets_one_line(found.all_shapes)
  proof nothing_is_lost(found, input.sheet_side, resolutions)
  proof if found.fault_count() == 0 {
    nothing_is_hidden(found, faces, input.sheet_side, resolutions)
  }

  found
}

fn collapsed_faces(faces: [Face]) -> List<Int> {
  claim every index, face in faces { result.has(index) == (face.winding() == 0) }

  var collapsed = List<Int>()
  for index, face in faces {
    if face.winding() == 0 { collapsed.push(index) }
  }

  collapsed
}
