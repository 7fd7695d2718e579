// A plain model for the tests to compare with, in which a section is a grid and a shape is a set of
// its cells.
import ./parts { Column, Part, Row }

pub const side = 8

// Cells are counted from the north, and from the west.
pub type Grid = Set<(Int, Int)>

// A part that's made of whole cells.
pub data CoarsePart { rows: [Row?; 3], columns: [Column?; 3] }

pub fn CoarsePart.part(self) -> Part {
  Part { rows: @rows.filter_map(row => row), columns: @columns.filter_map(column => column) }
}

pub fn CoarsePart.of_cell(cell: (Int, Int)) -> CoarsePart {
  var piece = CoarsePart { rows: [none; 3], columns: [none; 3] }
  for level, bit in [4, 2, 1] {
    piece.rows[level] = if (cell.0 & bit) == 0 { Row.north } else { Row.south }
    piece.columns[level] = if (cell.1 & bit) == 0 { Column.west } else { Column.east }
  }

  piece
}

pub fn cells_of(pieces: [CoarsePart]) -> Grid {
  var cells = Set<(Int, Int)>()
  for piece in pieces {
    var top = 0, height = side, left = 0, width = side
    for row in piece.rows {
      if row is not none { height /= 2 }
      if row is some(:south) { top += height }
    }

    for column in piece.columns {
      if column is not none { width /= 2 }
      if column is some(:east) { left += width }
    }

    for y in top..top + height {
      for x in left..left + width { cells.add((y, x)) }
    }
  }

  cells
}
