import ./grids { CoarsePart }
import ./land { Section }
import ./reading { read_description }

fn shortened(description: Str) -> Text { describe(read_description(description)) }

test "land is written in a few words" {
  (given, expected) = each(
    ("NE1/4, NW1/4 and S1/2", "Sec 12 T3N R4W"),
    ("NE1/4 SE1/4 and NW1/4 SE1/4", "N1/2 SE1/4 Sec 12 T3N R4W"),
    ("E1/2 N1/2", "NE1/4 Sec 12 T3N R4W"),
    ("W1/2 NE1/4 and W1/2 SE1/4", "W1/2 E1/2 Sec 12 T3N R4W"),
    ("(all except SE1/4)", "N1/2 and SW1/4 Sec 12 T3N R4W"),
    ("S1/2 and NW1/4 and S1/2 NE1/4 and NW1/4 NE1/4", "Sec 12 T3N R4W except NE1/4 NE1/4"),
    (
      "(all except SE1/4 and NE1/4 NE1/4 NE1/4)",
      "N1/2 (except NE1/4 NE1/4 NE1/4) and SW1/4 Sec 12 T3N R4W",
    ),
    (
      "SW4 SW4 and NE4 (except NE4 NE4 thereof)",
      "NE1/4 (except NE1/4 NE1/4 NE1/4) and SW1/4 SW1/4 Sec 12 T3N R4W",
    ),
  )
  expect shortened("{given} Sec 12 T3N R4W") == expected
}

expect shortened("N2 Sec 2, Sec 7 and N2 Sec 1, T3N R4W; N2 Sec 1 T1S R2E")
  == "N1/2 Sec 1 T1S R2E; N1/2 Secs 1, 2 T3N R4W; Sec 7 T3N R4W"

// With only four sections, the edits often meet.
data Edit { is_north: Bool, is_first: Bool, adds: Bool, outer: CoarsePart, inner: CoarsePart? }

test "what's written reads back as the same land" (edits: List<Edit>) {
  var built = Land()
  for each in edits {
    township = Township { tier: if each.is_north { 3 } else { -3 }, range: -4 }
    section = Section { township, number: if each.is_first { 1 } else { 36 } }
    shape = Shape.of_part((each.inner?.part() else Part {}).within(each.outer.part()))
    if each.adds { built.add(section, shape) } else { built.remove(section, shape) }
  }

  if not built.is_empty() { expect read_description(describe(built)) == built }
}

test "the smallest square and the thinnest strip are written as they're read" {
  fractions = each("SW1/4 ", "E1/2 ").repeat(8).trim()
  text = each("{fractions} Sec 1 T3N R4W", "Sec 1 T3N R4W except {fractions}")
  expect shortened(text) == text
}
