import ./parts { Part }

const north_half: Part = Part { rows: [:north] }
const south_half: Part = Part { rows: [:south] }
const east_half: Part = Part { columns: [:east] }

fn land_of(part: Part, numbers: [SectionNumber], tier: Int = 3) -> Land {
  var land = Land()
  for number in numbers {
    land.add(Section { township: Township { tier, range: -4 }, number }, Shape.of_part(part))
  }

  land
}

test "land overlaps only in the sections that both have" {
  common = land_of(north_half, [1, 2, 3]).overlap(land_of(east_half, [4, 3, 2]))
  expect common == land_of(Part.quarter(:north, :east), [2, 3])
  expect land_of(north_half, [1]).overlap(land_of(north_half, [1], tier: -3)).is_empty()
}

test "neighbors don't overlap, within a section or across its line" {
  expect land_of(south_half, [1]).overlap(land_of(north_half, [1, 12])).is_empty()
}

test "a section is dropped once all of its ground is removed" {
  var land = land_of(north_half, [1, 2])
  land.remove_all(land_of(Part {}, [1, 3]))
  expect land == land_of(north_half, [2])
}

test "ground that's added twice is counted once" {
  var land = land_of(north_half, [1, 2])
  expect "{land.area()}" == "1/1"
  land.add_all(land_of(east_half, [1]))
  expect "{land.area()}" == "5/4"
  expect land_of(east_half, [1]).is_within(land)
  expect not land_of(east_half, [2]).is_within(land)
}
