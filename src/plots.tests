// A plain model for the tests to compare with, in which ground is a list of rectangles. Unlike the
// cells of grids.tests, it's quick even when a side is halved all eight times.
import ./land { Land, Section }
import ./shapes { Shape }

// Distances are in the smallest squares, and are measured from the north and from the west.
pub data Span { start: Int = 0, size: Int = 256 }

pub fn Span.halves(self) -> [Span; 2] {
  [Span { start: @start, size: @size / 2 }, Span { start: @start + @size / 2, size: @size / 2 }]
}

pub fn Span.holds(self, other: Span) -> Bool {
  @start <= other.start and other.start + other.size <= @start + @size
}

fn Span.meets(self, other: Span) -> Bool {
  max(@start, other.start) < min(@start + @size, other.start + other.size)
}

// Returns the halves that lead from this span to one inside it, largest first.
fn Span.way_to(self, inner: Span, names: [Str; 2]) -> List<Text> {
  if self == inner { return [] }
  side = if @halves()[0].holds(inner) { 0 } else { 1 }
  [copy names[side]] + @halves()[side].way_to(inner, names)
}

// A rectangle that's reached by taking halves of a section.
pub data Plot { section: Section, rows: Span = Span {}, columns: Span = Span {} }

pub fn Plot.north_and_south(self) -> List<Plot> {
  @rows.halves().map(rows => Plot { ..self, rows })
}

pub fn Plot.west_and_east(self) -> List<Plot> {
  @columns.halves().map(columns => Plot { ..self, columns })
}

pub fn Plot.way_to(self, inner: Plot) -> (List<Text>, List<Text>) {
  (@rows.way_to(inner.rows, ["north", "south"]), @columns.way_to(inner.columns, ["west", "east"]))
}

fn Plot.without(self, cut: Plot) -> List<Plot> {
  if @section != cut.section or not @rows.meets(cut.rows) or not @columns.meets(cut.columns) {
    return [self]
  }

  if cut.rows.holds(@rows) and cut.columns.holds(@columns) { return [] }
  halves = if cut.rows.holds(@rows) { @west_and_east() } else { @north_and_south() }
  halves.flat_map(half => half.without(cut))
}

// No two of the plots overlap.
pub data Ground { plots: List<Plot> = [] }

pub fn Ground.of(plot: Plot) -> Ground { Ground { plots: [plot] } }

pub fn Ground.is_empty(self) -> Bool { @plots.is_empty() }

pub fn Ground.without(self, other: Ground) -> Ground {
  var plots = copy @plots
  for cut in other.plots { plots = plots.flat_map(plot => plot.without(cut)) }
  Ground { plots }
}

pub fn Ground.plus(self, other: Ground) -> Ground {
  Ground { plots: @plots + other.without(self).plots }
}

pub fn Ground.shared_with(self, other: Ground) -> Ground { @without(@without(other)) }

pub fn Ground.fraction(self) -> Text {
  var numerator = @plots.sum(plot => plot.rows.size * plot.columns.size), denominator = 256 * 256
  while numerator % 2 == 0 and denominator > 1 {
    numerator /= 2
    denominator /= 2
  }

  "{numerator}/{denominator}"
}

// This doesn't use the reader or `Shape.of_part`, and `Land.add` is proved.
pub fn Ground.land(self) -> Land {
  var built = Land()
  for plot in @plots { built.add(plot.section, shape_of(plot, Span {}, Span {})) }
  built
}

fn shape_of(plot: Plot, rows: Span, columns: Span) -> Shape {
  if not plot.rows.meets(rows) or not plot.columns.meets(columns) { return :empty }
  if plot.rows.holds(rows) and plot.columns.holds(columns) { return :whole }

  ([north, south], [west, east]) = (rows.halves(), columns.halves())
  :split(
    shape_of(plot, north, east),
    shape_of(plot, north, west),
    shape_of(plot, south, west),
    shape_of(plot, south, east),
  )
}
