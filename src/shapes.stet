// Exact geometry inside one idealized square section. A shape is a tree of quarters, so it has no
// coordinates to round, and no edges for two neighbors to share.
part spots

import ./parts { Column, Part, Row }

// Four quarters that are all empty or all whole are always merged, so the same ground has the same
// Shape however it was put together.
pub type Shape = empty | whole | split(ne: Shape, nw: Shape, sw: Shape, se: Shape)

pub fn Shape.is_merged(self) -> Bool {
  :split(ne, nw, sw, se) = self else return true
  if ne is :empty and nw is :empty and sw is :empty and se is :empty { return false }
  if ne is :whole and nw is :whole and sw is :whole and se is :whole { return false }
  ne.is_merged() and nw.is_merged() and sw.is_merged() and se.is_merged()
}

fn merged(take ne: Shape, take nw: Shape, take sw: Shape, take se: Shape) -> Shape {
  if ne is :empty and nw is :empty and sw is :empty and se is :empty { return :empty }
  if ne is :whole and nw is :whole and sw is :whole and se is :whole { return :whole }
  :split(ne, nw, sw, se)
}

pub fn Shape.of_part(part: Part) -> Shape { of_halves(part.rows, part.columns) }

fn of_halves(rows: [Row], columns: [Column]) -> Shape {
  claim every spot: Spot { result.covers(spot) == spot.is_in(rows, columns) }
  claim result.is_merged()
  claim terminates
  decreases rows.size + columns.size

  if rows.is_empty() and columns.is_empty() { return :whole }

  // Every quarter that the first halves reach is divided by the later ones in the same way.
  // allow(deep-input): a part that has too many halves is refused when it's read.
  inner = of_halves(after_first(rows), after_first(columns))
  merged(
    if reaches(rows, columns, :north, :east) { inner } else { :empty },
    if reaches(rows, columns, :north, :west) { inner } else { :empty },
    if reaches(rows, columns, :south, :west) { inner } else { :empty },
    if reaches(rows, columns, :south, :east) { inner } else { :empty },
  )
}

// Returns whether the part with these halves has any ground in the given quarter.
fn reaches(rows: [Row], columns: [Column], row: Row, column: Column) -> Bool {
  (rows.is_empty() or rows[0] == row) and (columns.is_empty() or columns[0] == column)
}

fn after_first<T>(items: [T]) -> [T] {
  if items.is_empty() { items } else { items[1..] }
}

// ## Combining shapes

pub fn Shape.intersection(self, other: Shape) -> Shape {
  claim every spot: Spot {
    result.covers(spot) == (@covers(spot) and other.covers(spot))
  }

  claim if @is_merged() and other.is_merged() { result.is_merged() }

  :split(ne, nw, sw, se) = self else return if self is :whole { other } else { :empty }
  match other {
    :empty => :empty
    :whole => self
    :split(other_ne, other_nw, other_sw, other_se) => merged(
      ne.intersection(other_ne),
      nw.intersection(other_nw),
      sw.intersection(other_sw),
      se.intersection(other_se),
    )
  }
}

// Returns whether the intersection has any ground, without building it.
pub fn Shape.overlaps(self, other: Shape) -> Bool {
  claim result == (@intersection(other) is not :empty)
  claim if @is_merged() and other.is_merged() {
    result == any spot: Spot { @covers(spot) and other.covers(spot) }
  } by {
    spec common = @intersection(other)
    prove common is :empty or common.covers(spot_between(common, :empty))
  }

  :split(ne, nw, sw, se) = self else return self is :whole and other is not :empty
  :split(other_ne, other_nw, other_sw, other_se) = other else return other is :whole
  ne.overlaps(other_ne) or nw.overlaps(other_nw) or sw.overlaps(other_sw) or se.overlaps(other_se)
}

// This and `without` take the shape, so that a long list of small changes doesn't keep copying it.
pub fn Shape.union(take self, other: Shape) -> Shape {
  claim every spot: Spot {
    result.covers(spot) == ((old self).covers(spot) or other.covers(spot))
  }

  claim if (old self).is_merged() and other.is_merged() { result.is_merged() }

  :split(other_ne, other_nw, other_sw, other_se) = other
    else return if other is :whole { :whole } else { self }
  match take self {
    :empty => other
    :whole => :whole
    :split(ne, nw, sw, se) =>
      merged(ne.union(other_ne), nw.union(other_nw), sw.union(other_sw), se.union(other_se))
  }
}

pub fn Shape.without(take self, other: Shape) -> Shape {
  claim every spot: Spot {
    result.covers(spot) == ((old self).covers(spot) and not other.covers(spot))
  }

  claim if (old self).is_merged() and other.is_merged() { result.is_merged() }

  :split(other_ne, other_nw, other_sw, other_se) = other
    else return if other is :whole { :empty } else { self }
  (ne, nw, sw, se) = match take self {
    :empty => return :empty
    :whole => (Shape.whole, Shape.whole, Shape.whole, Shape.whole)
    :split(ne, nw, sw, se) => (ne, nw, sw, se)
  }

  merged(ne.without(other_ne), nw.without(other_nw), sw.without(other_sw), se.without(other_se))
}

// ## Measuring

// The area of a section, counted in the smallest squares that a description can name.
pub const section_area = 1 << (2 * parts.max_halvings)

// Returns the area that's covered, if the whole square's is `square_area`.
pub fn Shape.area(self, square_area: Int = section_area) -> Int {
  require square_area > 0
  claim every halvings in 0..=parts.max_halvings {
    if square_area == 4.power(halvings) {
      result == @squares_covered(halvings) and @depth() <= halvings
    }
  } by {
    if halvings > 0 { quarters_add_up(self, halvings) }
  }

  match self {
    :empty => 0
    :whole => square_area
    :split(ne, nw, sw, se) => {
      quarter = square_area / 4
      ne.area(quarter) + nw.area(quarter) + sw.area(quarter) + se.area(quarter)
    }
  }
}

// Returns how many squares the section is cut into, covered or not. Time and memory grow with this,
// so quotas count it.
pub fn Shape.squares(self) -> Size {
  :split(ne, nw, sw, se) = self else return 1
  ne.squares() + nw.squares() + sw.squares() + se.squares()
}

// How much of a part a shape covers. `depth` is how many times the shape is quartered there,
// counted no further than one level below the part.
pub type Coverage = empty | whole | mixed(depth: Int)

pub fn Shape.coverage_of(self, part: Part) -> Coverage {
  @coverage_of_halves(part.rows, part.columns)
}

fn Shape.coverage_of_halves(self, rows: [Row], columns: [Column]) -> Coverage {
  :split(ne, nw, sw, se) = self else return if self is :whole { :whole } else { :empty }
  if rows.is_empty() and columns.is_empty() { return :mixed(1) }

  (inner_rows, inner_columns) = (after_first(rows), after_first(columns))
  var found = List<Coverage>()
  if reaches(rows, columns, :north, :east) {
    found.push(ne.coverage_of_halves(inner_rows, inner_columns))
  }

  if reaches(rows, columns, :north, :west) {
    found.push(nw.coverage_of_halves(inner_rows, inner_columns))
  }

  if reaches(rows, columns, :south, :west) {
    found.push(sw.coverage_of_halves(inner_rows, inner_columns))
  }

  if reaches(rows, columns, :south, :east) {
    found.push(se.coverage_of_halves(inner_rows, inner_columns))
  }

  if found.all(each => each is :empty) { return :empty }
  if found.all(each => each is :whole) { return :whole }

  var deepest = 0
  for each in found {
    if each is :mixed(depth) { deepest = max(deepest, depth) }
  }

  :mixed(deepest + 1)
}
