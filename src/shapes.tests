import ./grids { CoarsePart, Grid }

fn shape_of(pieces: [CoarsePart]) -> Shape {
  var shape = Shape.empty
  for piece in pieces { shape = shape.union(Shape.of_part(piece.part())) }
  shape
}

fn expect_same(shape: Shape, grid: Grid) {
  expect shape.area(grids.side * grids.side) == grid.size
  expect shape == shape_of(grid.keys().map(cell => CoarsePart.of_cell(cell)))
}

test "shapes combine as sets of cells do" (these: List<CoarsePart>, those: List<CoarsePart>) {
  (a, b) = (shape_of(these), shape_of(those))
  (grid_a, grid_b) = (grids.cells_of(these), grids.cells_of(those))

  expect_same(a.intersection(b), grid_a.intersection(grid_b))
  expect a.overlaps(b) == not grid_a.intersection(grid_b).is_empty()
  expect_same(a.union(b), grid_a.union(grid_b))
  expect_same(a.without(b), grid_a.difference(grid_b))
}

test "quarters that share an edge or a corner share no ground" {
  northeast = Shape.of_part(Part.quarter(:north, :east))
  neighbor = Shape.of_part(Part.quarter(each(Row.all), :west))
  expect northeast.intersection(neighbor) == :empty
}

test "the thinnest strips cross in the smallest square" {
  across = Shape.of_part(Part { rows: List.filled(8, Row.south) })
  down = Shape.of_part(Part { columns: List.filled(8, Column.west) })
  expect across.area() == 256
  expect across.squares() == 766
  expect across.intersection(down).area() == 1
}
