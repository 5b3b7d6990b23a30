// Finds the islands that straddle sheets.
import ./geometry { Length, Rect, Triangle }
import ./grid { Grid }
import ./lattice { Cell }
import ./shapes { Place, Shape }

part proofs/sheets

// `sheets` is the smallest block of sheets that holds the island.
pub data Straddle { first: Place, sheets: Rect }

// It may touch the sheet's border.
pub spec fn is_on_sheet(bounds: Rect, sheet: Cell, side: Length) -> Bool {
  opaque

  sheet.column * side <= bounds.left
    and bounds.right <= (sheet.column + 1) * side
    and sheet.row * side <= bounds.bottom
    and bounds.top <= (sheet.row + 1) * side
}

pub spec fn is_on_one_sheet(shape: Shape, side: Length) -> Bool {
  opaque

  any sheet: Cell {
    every piece in shape.pieces { is_on_sheet(piece.triangle.bounds(), sheet, side) }
  }
}

// Just the shapes that aren't on one sheet are listed.
pub spec fn are_straddles_of(found: [Straddle], all_shapes: [Shape], side: Length) -> Bool {
  (every straddle in found {
    any shape in all_shapes {
      straddle.first.island == shape.island() and not is_on_one_sheet(shape, side)
    }
  })
    and every shape in all_shapes {
      is_on_one_sheet(shape, side)
        or any straddle in found { straddle.first.island == shape.island() }
    }
}

// An island straddles only if it has area on two sheets or more.
pub fn find_straddles(all_shapes: [Shape], sheet_side: Length) -> List<Straddle> {
  claim are_straddles_of(result, all_shapes, sheet_side)

  var found = List<Straddle>()
  for shape in all_shapes {
    if straddle_of(shape, sheet_side) is some(straddle) { found.push(straddle) }
  }

  found
}

fn straddle_of(shape: Shape, sheet_side: Length) -> Straddle? {
  claim (result is none) == is_on_one_sheet(shape, sheet_side)
  claim if result is some(straddle) { straddle.first.island == shape.island() }

  whole_sheets = Grid { sheet_side, resolution: 1 }
  var sheets = whole_sheets.block_around(shape.pieces[0].triangle)
  proof one_sheet_is_its_own_block(whole_sheets, shape.pieces[0].triangle)
  for at, piece in shape.pieces {
    invariant sheets.left < sheets.right and sheets.bottom < sheets.top
    invariant every sheet: Cell {
      is_just(sheets, sheet) == every done in 0..max(at, 1) {
        is_on_sheet(shape.pieces[done].triangle.bounds(), sheet, sheet_side)
      }
    }

    proof one_sheet_is_its_own_block(whole_sheets, piece.triangle)
    sheets = sheets.union(whole_sheets.block_around(piece.triangle))
  }

  prove is_just(sheets, Cell { column: sheets.left, row: sheets.bottom })
    == (sheets.right - sheets.left == 1 and sheets.top - sheets.bottom == 1)
  if sheets.width() == 1 and sheets.height() == 1 { return none }
  Straddle { first: shape.pieces[0].place, sheets }
}
