// What a shape means, in the terms that the claims use. None of this is compiled.
part of shapes

// A spot is a point of the section. It's found by going into one quarter after another, and then
// just inside the last one's northeast corner, so it's never on a line between two squares.
pub type Spot = corner | inside(Row, Column, Spot)

// Returns the quarter that the spot is in, and where it is in that quarter.
spec fn Spot.step(self) -> (Row, Column, Spot) {
  if self is :inside(row, column, rest) { (row, column, rest) } else { (:north, :east, :corner) }
}

// Whether the spot is in every one of these halves.
pub spec fn Spot.is_in(self, rows: [Row], columns: [Column]) -> Bool {
  decreases rows.size + columns.size

  if rows.is_empty() and columns.is_empty() { return true }
  (row, column, rest) = @step()
  if rows.is_empty() {
    return columns[0] == column and rest.is_in(rows, columns[1..])
  }

  if columns.is_empty() { return rows[0] == row and rest.is_in(rows[1..], columns) }
  rows[0] == row and columns[0] == column and rest.is_in(rows[1..], columns[1..])
}

pub spec fn Shape.covers(self, spot: Spot) -> Bool {
  decreases @depth()

  :split(ne, nw, sw, se) = self else return self is :whole
  match spot.step() {
    (:north, :east, rest) => ne.covers(rest)
    (:north, :west, rest) => nw.covers(rest)
    (:south, :west, rest) => sw.covers(rest)
    (:south, :east, rest) => se.covers(rest)
  }
}

// Returns one spot in each square of a section that's been quartered this many times over.
pub spec fn grid(halvings: Int) -> [Spot] {
  claim result.size == 4.power(max(halvings, 0))

  if halvings <= 0 { return [Spot.corner] }
  inner = grid(halvings - 1)
  in_quarter(:north, :east, inner)
    + in_quarter(:north, :west, inner)
    + in_quarter(:south, :west, inner)
    + in_quarter(:south, :east, inner)
}

spec fn in_quarter(row: Row, column: Column, spots: [Spot]) -> [Spot] {
  spots.map(spot => Spot.inside(row, column, spot))
}

pub spec fn Shape.squares_covered(self, halvings: Int) -> Int {
  grid(halvings).count(spot => @covers(spot))
}

proof fn quarters_add_up(shape: Shape, halvings: Int) {
  require halvings > 0
  claim if shape is :split(ne, nw, sw, se) {
    shape.squares_covered(halvings)
      == ne.squares_covered(halvings - 1)
        + nw.squares_covered(halvings - 1)
        + sw.squares_covered(halvings - 1)
        + se.squares_covered(halvings - 1)
  }

  :split(ne, nw, sw, se) = shape else return
  inner = grid(halvings - 1)
  count_in_quarter(shape, :north, :east, ne, inner)
  count_in_quarter(shape, :north, :west, nw, inner)
  count_in_quarter(shape, :south, :west, sw, inner)
  count_in_quarter(shape, :south, :east, se, inner)
}

proof fn count_in_quarter(shape: Shape, row: Row, column: Column, quarter: Shape, spots: [Spot]) {
  require every spot: Spot {
    shape.covers(:inside(row, column, spot)) == quarter.covers(spot)
  }

  claim in_quarter(row, column, spots).count(spot => shape.covers(spot))
    == spots.count(spot => quarter.covers(spot))
}

// If two shapes differ, this is a spot that only one of them covers.
pub spec fn spot_between(a: Shape, b: Shape) -> Spot {
  claim if a.is_merged() and b.is_merged() and a != b { a.covers(result) != b.covers(result) }
  decreases a.depth() + b.depth()

  if a.depth() + b.depth() == 0 { return :corner }
  (ours, theirs) = (a.quarters(), b.quarters())
  if ours.0 != theirs.0 {
    return :inside(:north, :east, spot_between(ours.0, theirs.0))
  }

  if ours.1 != theirs.1 {
    return :inside(:north, :west, spot_between(ours.1, theirs.1))
  }

  if ours.2 != theirs.2 {
    return :inside(:south, :west, spot_between(ours.2, theirs.2))
  }

  :inside(:south, :east, spot_between(ours.3, theirs.3))
}

spec fn Shape.quarters(self) -> (Shape, Shape, Shape, Shape) {
  if self is :split(ne, nw, sw, se) { (ne, nw, sw, se) } else { (self, self, self, self) }
}

spec fn Shape.depth(self) -> Int {
  claim result >= 0

  :split(ne, nw, sw, se) = self else return 0
  1 + max(max(ne.depth(), nw.depth()), max(sw.depth(), se.depth()))
}

pub proof fn same_ground_is_same_shape(a: Shape, b: Shape) {
  require a.is_merged() and b.is_merged()
  require every spot: Spot { a.covers(spot) == b.covers(spot) }
  claim a == b

  prove a.covers(spot_between(a, b)) == b.covers(spot_between(a, b))
}
