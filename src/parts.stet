// An aliquot part is what's left of a section after taking halves and quarters of it, such as the
// north half of the southeast quarter.

// A side can be halved this many times, which leaves about 20 feet of a section's mile.
pub const max_halvings = 8

pub table Row | letter: Str {
  north       | "N"
  south       | "S"
}

pub table Column | letter: Str {
  east           | "E"
  west           | "W"
}

// The halves that are taken in each direction, largest first. A quarter is one of each. The two
// directions are independent, so "N1/2 E1/2", "E1/2 N1/2" and "NE1/4" are the same Part.
pub data Part { rows: List<Row> = [], columns: List<Column> = [] }

pub fn Part.quarter(row: Row, column: Column) -> Part { Part { rows: [row], columns: [column] } }

// Returns this part of a larger one, as in `north_half.within(southeast_quarter)`.
pub fn Part.within(self, outer: Part) -> Part {
  Part { rows: outer.rows + copy @rows, columns: outer.columns + copy @columns }
}

pub fn Part.is_too_fine(self) -> Bool { max(@rows.size, @columns.size) > max_halvings }

expect Part { rows: [:north] }.within(Part { columns: [:east] }) == Part.quarter(:north, :east)

expect Part { rows: [:north] }.within(Part.quarter(:south, :east))
  == Part { rows: [:south, :north], columns: [:east] }
