// Land is a shape in each of some survey sections.
import server/store
import ./shapes { section_area, Shape }

// Tiers count north from the base line and ranges count east from the meridian. South and west are
// negative.
pub data Township { tier: Int, range: Int }
pub Township is Ordered

pub type SectionNumber = Int where 1 <= it <= 36

pub data Section { township: Township, number: SectionNumber }
pub Section is Ordered

// It never lists a section in which it has no ground.
pub type Land { pub readonly shapes: Map<Section, Shape> = Map() }
pub Land is Equal, store.Row

pub fn Land.new() -> Land { Land {} }

pub fn Land.is_empty(self) -> Bool { @shapes.is_empty() }

pub fn Land.shape_in(self, section: Section) -> Shape { @shapes.get(section) else :empty }

pub fn Land.add(edit self, section: Section, shape: Shape) {
  @put(section, @take_shape(section).union(shape))
}

pub fn Land.remove(edit self, section: Section, shape: Shape) {
  @put(section, @take_shape(section).without(shape))
}

fn Land.take_shape(edit self, section: Section) -> Shape {
  @shapes.swap_remove(section) else :empty
}

fn Land.put(edit self, section: Section, take shape: Shape) {
  if shape is not :empty { @shapes[section] = shape }
}

pub fn Land.add_all(edit self, other: Land) {
  for section, shape in other.shapes { @add(section, shape) }
}

pub fn Land.remove_all(edit self, other: Land) {
  for section, shape in other.shapes { @remove(section, shape) }
}

// Returns the ground that the two share.
pub fn Land.overlap(self, other: Land) -> Land {
  var common = Land()
  for section, shape in @shapes {
    other_shape = other.shapes.get(section) else continue
    common.put(section, shape.intersection(other_shape))
  }

  common
}

pub fn Land.overlaps(self, other: Land) -> Bool {
  @shapes.any(
    (section, shape) => other.shapes.get(section) is some(theirs) and shape.overlaps(theirs)
  )
}

pub fn Land.is_within(self, other: Land) -> Bool { @overlap(other) == self }

pub fn Land.squares(self) -> Size {
  var total: Size = 0
  for _, shape in @shapes { total += shape.squares() }
  total
}

// A number of sections, in lowest terms.
pub data Area { numerator: Int, denominator: Int }

pub Area is Shown {
  fn text(self) -> Text { "{@numerator}/{@denominator}" }
}

pub fn Land.area(self) -> Area {
  var total = 0
  for _, shape in @shapes { total += shape.area() }

  divisor = total.gcd(section_area)
  Area { numerator: total / divisor, denominator: section_area / divisor }
}
