// Land is a shape in each of some survey sections.
import server/store
import ./shapes { section_area, Shape, Spot }

// Tiers count north from the base line and ranges count east from the meridian. South and west are
// negative.
pub data Township { tier: Int, range: Int }
pub Township is Ordered

pub type SectionNumber = Int where 1 <= it <= 36

pub data Section { township: Township, number: SectionNumber }
pub Section is Ordered

pub type Land { pub readonly shapes: Map<Section, Shape> = Map() }
  // It never lists a section in which it has no ground.
  claim every _, shape in @shapes { shape is not :empty and shape.is_merged() }

pub Land is Equal, store.Row

// Land is saved as a list, and checked when it's loaded.
pub Land is StandIn {
  fn stand_in(self) -> List<(Section, Shape)> { @shapes.map((section, shape) => (section, shape)) }

  fn from_stand_in(take saved: List<(Section, Shape)>) -> Land? {
    var loaded = Land()
    for (section, shape) in take saved {
      if not shape.is_merged() { return none }
      loaded.put(section, shape)
    }

    loaded
  }
}

pub spec fn Land.covers(self, section: Section, spot: Spot) -> Bool {
  @shapes.get(section) is some(shape) and shape.covers(spot)
}

pub spec fn Land.shares_ground(self, other: Land) -> Bool {
  any section: Section {
    any spot: Spot { @covers(section, spot) and other.covers(section, spot) }
  }
}

pub fn Land.new() -> Land { Land {} }

pub fn Land.is_empty(self) -> Bool {
  claim result == every section: Section {
    every spot: Spot { not @covers(section, spot) }
  }

  prove every section, shape in @shapes { @covers(section, shapes.spot_between(shape, :empty)) }
  @shapes.is_empty()
}

pub fn Land.shape_in(self, section: Section) -> Shape { @shapes.get(section) else :empty }

pub fn Land.add(edit self, section: Section, shape: Shape) {
  proved require shape.is_merged()
  claim every each: Section {
    every spot: Spot {
      @covers(each, spot)
        == ((old self).covers(each, spot) or (each == section and shape.covers(spot)))
    }
  }

  @put(section, @take_shape(section).union(shape))
}

pub fn Land.remove(edit self, section: Section, shape: Shape) {
  proved require shape.is_merged()
  claim every each: Section {
    every spot: Spot {
      @covers(each, spot)
        == ((old self).covers(each, spot) and not (each == section and shape.covers(spot)))
    }
  }

  @put(section, @take_shape(section).without(shape))
}

fn Land.take_shape(edit self, section: Section) -> Shape {
  @shapes.swap_remove(section) else :empty
}

fn Land.put(edit self, section: Section, take shape: Shape) {
  proved require shape.is_merged()

  if shape is not :empty { @shapes[section] = shape }
}

pub fn Land.add_all(edit self, other: Land) {
  claim every section: Section {
    every spot: Spot {
      @covers(section, spot) == ((old self).covers(section, spot) or other.covers(section, spot))
    }
  }

  for section, shape in other.shapes {
    invariant every each: Section {
      every spot: Spot {
        @covers(each, spot)
          == ((old self).covers(each, spot) or (not _rest.has(each) and other.covers(each, spot)))
      }
    }

    @add(section, shape)
  }
}

pub fn Land.remove_all(edit self, other: Land) {
  claim every section: Section {
    every spot: Spot {
      @covers(section, spot)
        == ((old self).covers(section, spot) and not other.covers(section, spot))
    }
  }

  for section, shape in other.shapes {
    invariant every each: Section {
      every spot: Spot {
        @covers(each, spot)
          == ((old self).covers(each, spot) and (_rest.has(each) or not other.covers(each, spot)))
      }
    }

    @remove(section, shape)
  }
}

// Returns the ground that the two share.
pub fn Land.overlap(self, other: Land) -> Land {
  claim every section: Section {
    every spot: Spot {
      result.covers(section, spot) == (@covers(section, spot) and other.covers(section, spot))
    }
  }

  var common = Land()
  for section, shape in @shapes {
    invariant every each: Section {
      if _rest.has(each) {
        not common.shapes.has(each)
      } else {
        every spot: Spot {
          common.covers(each, spot) == (@covers(each, spot) and other.covers(each, spot))
        }
      }
    }

    other_shape = other.shapes.get(section) else continue
    common.put(section, shape.intersection(other_shape))
  }

  common
}

pub fn Land.overlaps(self, other: Land) -> Bool {
  // No overlap is too small to count, and an edge isn't one.
  claim result == @shares_ground(other)

  @shapes.any(
    (section, shape) => other.shapes.get(section) is some(theirs) and shape.overlaps(theirs)
  )
}

pub proof fn same_ground_matches_alike(a: Land, b: Land, parcel: Land) {
  require every section: Section {
    every spot: Spot { a.covers(section, spot) == b.covers(section, spot) }
  }

  claim parcel.overlaps(a) == parcel.overlaps(b)
  claim every section: Section { a.shape_in(section) == b.shape_in(section) } by {
    shapes.same_ground_is_same_shape(a.shape_in(section), b.shape_in(section))
  }
}

pub fn Land.is_within(self, other: Land) -> Bool {
  claim result == every section: Section {
    every spot: Spot {
      if @covers(section, spot) { other.covers(section, spot) }
    }
  }

  common = @overlap(other)
  proof same_ground_is_same_land(common, self)
  common == self
}

// So a repeated WATCH or CORRECT is recognized in any wording, and only if it's the same ground.
pub proof fn same_ground_is_same_land(a: Land, b: Land) {
  claim (a == b) == every section: Section {
    every spot: Spot { a.covers(section, spot) == b.covers(section, spot) }
  }

  if every section: Section {
    every spot: Spot { a.covers(section, spot) == b.covers(section, spot) }
  } {
    same_ground_matches_alike(a, b, a)
  }
}

pub fn Land.squares(self) -> Size {
  var total: Size = 0
  for _, shape in @shapes { total += shape.squares() }
  total
}

// A number of sections, in lowest terms.
pub data Area { numerator: Int, denominator: Int }

pub Area is Shown {
  fn text(self) -> Text { "{@numerator}/{@denominator}" }
}

pub fn Land.area(self) -> Area {
  // A section is 256 of the smallest squares on a side.
  claim result.numerator * 256 * 256
    == result.denominator * @shapes.values().sum(shape => shape.squares_covered(8))
  claim result.denominator > 0
  claim every factor in 2..=result.denominator {
    result.numerator % factor != 0 or result.denominator % factor != 0
  }

  var total = 0
  for _, shape in @shapes { total += shape.area() }

  divisor = total.gcd(section_area)
  proof dividing_by_gcd_leaves_no_factor(total, section_area, divisor)
  Area { numerator: total / divisor, denominator: section_area / divisor }
}

proof fn dividing_by_gcd_leaves_no_factor(a: Int, b: Int, divisor: Int) {
  require divisor > 0 and a % divisor == 0 and b % divisor == 0 and 0 < b <= section_area
  require every other: Int {
    if other > 0 and a % other == 0 and b % other == 0 { divisor % other == 0 }
  }

  claim every factor in 2..=b / divisor {
    (a / divisor) % factor != 0 or (b / divisor) % factor != 0
  } by {
    if (a / divisor) % factor == 0 and (b / divisor) % factor == 0 {
      factors_multiply(a, divisor, factor)
      factors_multiply(b, divisor, factor)  // So there would be a greater common divisor.
    }
  }
}

proof fn factors_multiply(number: Int, first: Int, second: Int) {
  require first > 0 and second > 0 and number % first == 0 and (number / first) % second == 0
  claim number % (first * second) == 0
}
