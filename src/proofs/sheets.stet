// Why a triangle is on one sheet exactly when the block of sheets around it is just that one.
part of sheets

spec fn is_just(sheets: Rect, sheet: Cell) -> Bool {
  sheets.left == sheet.column
    and sheets.right == sheet.column + 1
    and sheets.bottom == sheet.row
    and sheets.top == sheet.row + 1
}

proof fn one_sheet_is_its_own_block(whole_sheets: Grid, triangle: Triangle) {
  require whole_sheets.resolution == 1

  spec block = whole_sheets.block_around(triangle)
  claim block.left < block.right and block.bottom < block.top
  claim every sheet: Cell {
    is_just(block, sheet) == is_on_sheet(triangle.bounds(), sheet, whole_sheets.sheet_side)
  }

  prove triangle.bounds().left < triangle.bounds().right,
    triangle.bounds().bottom < triangle.bounds().top
}
