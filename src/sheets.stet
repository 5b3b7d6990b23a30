// Finds the islands that straddle sheets.
import ./geometry { Length, Rect }
import ./grid { Grid }
import ./shapes { Place, Shape }

// `sheets` is the smallest block of sheets that holds the island.
pub data Straddle { first: Place, sheets: Rect }

// An island may touch its sheet's border. It straddles only if it has area on two sheets or more.
pub fn find_straddles(all_shapes: [Shape], sheet_side: Length) -> List<Straddle> {
  whole_sheets = Grid { sheet_side, resolution: 1 }
  all_shapes.filter_map(shape => {
    var sheets = whole_sheets.block_around(shape.pieces[0].triangle)
    for piece in shape.pieces {
      sheets = sheets.union(whole_sheets.block_around(piece.triangle))
    }

    if sheets.width() == 1 and sheets.height() == 1 { return none }
    Straddle { first: shape.pieces[0].place, sheets }
  })
}
