import ./deeds
import ./land { SectionNumber, Township }
import ./writing

fn spans_text(spans: [Span]) -> Text {
  if spans.is_empty() { return "any" }
  spans
    .map(span => if span.low == span.high { "{span.low}" } else { "{span.low}..{span.high}" })
    .join(" ")
}

// Returns the section numbers, the tiers and the ranges that a text names.
fn named(text: Str) -> Text {
  found = Mentions.of_text(text)
  if found.points_nowhere() { return "nothing" }
  "{spans_text(found.numbers)} | {spans_text(found.tiers)} | {spans_text(found.ranges)}"
}

test "a section is named in many ways, whatever surrounds it" {
  place = each(
    "Sec 12 T3N R4W",
    "sec.12,t3nr4w",
    "T. 3 N., R. 04 W., Section 12",
    "Range 4 West of the 6th P.M., Twp 3 N, §12",
    "Sec-12-T-3-N-R-4-W, 2nd P.M.",
    "Section Twelve (12), Township Three (3) North, Range Four (4) West",
    "Section No. twelve, Township No. 3 North, Range No. Four West",
    "Section (12), Township Three North (3N), Range: 4 West",
    "12-3N-4W",
    "Sec. 12-3N-4W",
    "12 – 3 N – 4 W",
  )
  before = each("", "Lot 1, ", "the east 20 acres of the NE1/4, ", "SE4 ", "“", "(", "\u{fffd}\r")
  after = each("", ".", ", Adams County", " containing 20 acres", "”", "; thence N 45° E 200 feet")
  expect named("{before}{place}{after}") == "12 | 3 | -4"
}

// ## Lists and runs

expect named("Secs 1, 2, and 12; Section 30 or 31") == "1 2 12 30 31 | any | any"
expect named("Sections Twenty-one (21) & No. 5") == "5 21 | any | any"
expect named("Townships 3 and 4 North, Ranges 4 and 5 West") == "any | 3 4 | -5 -4"
expect named("Townships 3 North and 1, 2 South") == "any | -2 -1 3 | any"
expect named("Secs 12 and 13-3N-4W") == "12 13 | 3 | -4"
expect named("NE1/4, 12 and 13-3N-4W and 5W") == "12 13 | 3 | -5 -4"
expect named("Sec 1 T3N R4W, 13-4N-5W, NW 4-5N-6W") == "1 4 13 | 3 4 5 | -6 -5 -4"
expect named("Lot 12-3N-4W") == "12 | 3 | -4"

test "a run has every section between its ends" {
  text = each(
    "Secs 13 through 15",
    "Secs 13 thru 15, inclusive",
    "Sec 13 to Sec 15",
    "Secs 13-15",
    "Secs 15 – 13",
    "Sections thirteen-fifteen",
    "Sections Thirteen (13) to and including Fifteen (15)",
  )
  expect named(text) == "13..15 | any | any"
}

expect named("Secs 1-3, 7 and 13-15-3N-4W") == "1..3 7 13..15 | 3 | -4"
expect named("Townships 3-5 North, R4W through R6W") == "any | 3..5 | -6..-4"
expect named("Townships 2 South through 2 North") == "any | -2..-1 1..2 | any"

// ## Numbers that disagree or don't count

expect named("Section Twelve (14), Township Three (5) North") == "12 14 | 3 5 | any"
expect named("Sections Ten (13) through Fifteen (18)") == "10..18 | any | any"
expect named("Sec 37 T4N R4W") == "any | 4 | -4"
expect named("Secs 0, 12 and 37 T0N") == "12 | any | any"
expect named("Secs 35 to 99999999999999999999") == "35..36 | any | any"
expect named("Sec 1, Township One Hundred Three North") == "1 | any | any"

test "a text may name nothing" {
  text = each(
    "",
    "Lot 7, Block 2, Miller's Addition",
    "Sec 37",
    "N 45 E 200 feet",
    "N2 S2 E2",
    "Sec T R",
  )
  expect named(text) == "nothing"
}

// ## Doubt

test "a township or range with no direction of its own counts both ways" {
  text = each(
    "T3 R4",
    "T3W R4N",
    "T3 NE1/4, R4 W1/2",
    "Township 3, north of the river, Range 4 (west 4 acres)",
    "Township 3 North and South, Range 4 East or West",
    "3-3-4",
  )
  expect named(text).cut('|').1 == " -3 3 | -4 4"
}

expect named("Township 3 and Township 4 North") == "any | -3 3 4 | any"
expect named("12-3N-4") == "12 | 3 | -4 4"
expect named("R4W - 40 acres") == "any | any | -40 -4 40"

// A doubtful name never rules anything out.
expect named("Lot 1 of Sec 12, filed 1-5-2020") == "1 12 | any | any"
expect named("T3N R4W, from the corner of said section, 20 rods") == "any | 3 | -4"
expect named("Ranges 3-4-5 West").starts_with("any | any | -5..-3")

// ## The sections that a text points at

fn section_at(number: SectionNumber, tier: Int, range: Int) -> Section {
  Section { township: Township { tier, range }, number }
}

type Offset = Int where -6 <= it <= 6 and it != 0
type Few<T> = List<T> where it.size <= 3

test "a text points at just the sections whose number, township and range it allows" (
  numbers: Few<SectionNumber>,
  tiers: Few<Offset>,
  ranges: Few<Offset>,
) {
  names = numbers.map(number => "Sec {number}")
    + tiers.map(tier => "T{tier.abs()}{if tier > 0 { "N" } else { "S" }}")
    + ranges.map(range => "R{range.abs()}{if range > 0 { "E" } else { "W" }}")
  found = Mentions.of_text("Lot 1, {names.join(" by the creek, ")}")

  for number in 1..=36 {
    for tier in -6..=6 {
      for range in -6..=6 {
        expected = not names.is_empty()
          and (numbers.is_empty() or numbers.has(number))
          and (tiers.is_empty() or tiers.any(each => each == tier))
          and (ranges.is_empty() or ranges.any(each => each == range))
        section = section_at(number, tier, range)
        expect found.points_at(section) == expected
        if expected {
          expect found.scope() is some(scope) and Scope.all_around(section).has(scope)
        }
      }
    }
  }
}

test "a description points at all of its own land, as it's drafted and as the broker writes it" (
  seed: u32,
) {
  var drafter = deeds.Drafter(seed)
  draft = drafter.description()
  claimed = draft.ground.land()
  for text in [draft.text, writing.describe(claimed)] {
    found = Mentions.of_text("Lot 1 and {text}")
    expect (text, claimed.shapes.all((section, _) => found.points_at(section))) == (text, true)
  }
}

table Scrap   | text: Str {
  section     | "Sec"
  township    | "T"
  range       | "R"
  north       | "N"
  west        | "W"
  half        | "1/2"
  two         | "2"
  twenty      | "twenty"
  hundred     | "hundred"
  huge        | "99999999999999999999"
  dash        | "-"
  through     | "to"
  comma       | ","
  conjunction | "and"
  bracket     | "("
  lot         | "Lot"
  short_form  | "1-2N-3W"
}

test "no words around a section's name can hide it" (before: List<Scrap>, after: List<Scrap>) {
  place =
    each("Sec 12 T3N R4W", "12-3N-4W", "Range Four West, Township Three North, Section Twelve (12)")
  text = (before.map(scrap => scrap.text) + [place] + after.map(scrap => scrap.text)).join(" ")
  expect (text, Mentions.of_text(text).points_at(section_at(12, 3, -4))) == (text, true)
}

// ## Remarks

// Each has an @ wherever a remark can go.
const lists_with_gaps: List<Text> = [
  "Sections 11@, 12@ and@ 13@, T3N R4W",
  "Sections@ 1@ through@ 15@ and 20@",
  "Sec 1@ to Sec 15@, T3N",
  "Secs Ten (10)@-Fifteen (15)@",
  "Sections (10)@ through (15)@",
  "Townships 2@ and 3@ North@, Range 4 West",
  "Townships 2 South@ through@ 3 North@",
  "Township 3 North@ and South@",
  "Sec 12, Ranges 3@,@ 4@ or 5@ West@",
  "11@ and 12@-3N@-4W@ and 5W@",
  "Lot 1 (Sections 11@ and 12@), T3N",
]

// Returns the sections that the text points at, in the townships that these tests name.
fn pointed_at(text: Str) -> List<Section> {
  var sections = List<Section>()
  found = Mentions.of_text(text)
  for number in [2, 11, 12, 13, 20] {
    for tier in [-3, -1, 2, 3] {
      for range in [-5, -4, -3, 4] {
        sections.push(section_at(SectionNumber(number), tier, range))
      }
    }
  }

  sections.filter(section => found.points_at(section))
}

fn expect_no_alert_lost(plain: Str, longer: Str) {
  kept = pointed_at(longer)
  for section in pointed_at(plain) {
    expect (longer, section, kept.has(section)) == (longer, section, true)
  }
}

test "no remark in brackets costs an alert for the list around it" {
  list = each(lists_with_gaps)
  remarks = """
    (S1/2)|[part]|\{part}|(40 acres)|(39.75)|(1/16)|(20, 21)|(east part)|(South)|(5 East)|(Lot 4)|()
    (except Section 16)|(zoned R-1)|(part of T9S R9E)|(filed 1-5-2020)|(less a road (2 rods) to 30)
    (part) (40 acres)|(see Secs 7 (part) and 8)
    """
  pieces = list.split('@').list()
  for remark in remarks.replace("\n", "|").split('|') {
    expect_no_alert_lost(pieces.join(""), pieces.join(" {remark}"))
    for gap in 1..pieces.size {
      text = "{pieces[..gap].join("")} {remark}{pieces[gap..].join("")}"
      expect_no_alert_lost(pieces.join(""), text)
    }
  }
}

test "no jumble in brackets costs an alert for the list around it" (scraps: List<Scrap>) {
  words = scraps.map(scrap => if scrap is :bracket { "(Sec)" } else { scrap.text }).join(" ")
  for list in lists_with_gaps {
    expect_no_alert_lost(list.replace("@", ""), list.replace("@", " ({words} acres)"))
  }
}

test "a remark that has only words adds nothing to a list" {
  remark = each("(S1/2)", "[in part]", "(less the road, and a ditch (if any))", ", both inclusive,")
  expect named("Secs 1 to 6 {remark} 11 {remark} and 13, Ranges 4 {remark} and 5 East")
    == "1..6 11 13 | any | 4 5"
}

expect named("Townships 1 to 2, all inclusive, and 3 to 4, all-inclusive, and 9 North")
  == "any | 1..2 3..4 9 | any"

// A remark's own numbers and directions still count, but don't begin a run.
expect named("Sections 1 (20 acres) through 6") == "1..6 20 | any | any"
expect named("Sec 11 (and 12, as corrected) and 13") == "11 12 13 | any | any"
expect named("Sections 1 (through 6, as corrected)") == "1..6 | any | any"
expect named("Sec 1 (see Secs 11 (40 acres) and 12) and 2") == "1 2 11 12 | any | any"
expect named("Townships 3 (Section 16) and 4 North") == "any | -3 3 4 | any"
expect named("Townships 3 (North) and 1 South") == "any | -3 -1 3 | any"

// Brackets that aren't a remark in a list narrow a text, as any other names do.
expect named("Secs 11 and 12 (in T4N R4W)") == "11 12 | 4 | -4"
expect named("Lot 1 (NE1/4 of Sec 13), T3N R4W") == "13 | 3 | -4"
expect named("Sections (11 and 13), Range Four (4 East)") == "11 13 | any | 4"

// Inside a list, they rule nothing out.
expect named("Townships 3 North (Section 16) and 4 North") == "any | 3 4 | any"
expect named("Lot 1 of Section 12, Lincoln Township (40 acres)") == "12 | any | any"
expect named("said section, 11 (zoned R-1) and 12") == "1..36 | any | any"

// Brackets that name nothing make no difference to whether others are a remark.
expect named("Sec 12 (T3N (part) R4W)") == "12 | 3 | -4"
expect named("Sec 11 (T3N) (part)") == "11 | 3 | any"
expect named("Sec 11 (T3N) (part) and 12") == "11 12 | any | any"

// ## Street addresses

test "no street address costs an alert for the township or range before it" {
  (place, direction) = each(
    ("Sec 12, Township 3, Range 4", "East"),
    ("Sec 12, Township 3, Range Four (4)", "W."),
    ("Sec 12, Township 3, Range Four", "E"),
    ("Sec 12, T3N, Ranges 3 and 4", "East"),
    ("Sec 12, T3N, Ranges 3-5", "East"),
    ("Sec 12, R4W, Township 3", "South"),
    ("Sec 12, R4W, Townships 1 through 3", "N."),
    ("12-3N-4", "East"),
  )
  streets = "Main Street|5th Avenue|2nd St.|R Street|Range Line Road|North Street|400 South|Street"
  for link in [" ", ", ", "; ", ". ", ": ", " - ", " and ", ", also ", " (", " (part), ", " No. "] {
    for house in ["210", "4", "5", "One", "210-212", "210 and 212"] {
      for street in streets.split('|') {
        address = "{house} {direction} {street}{if link == " (" { ")" } else { "" }}"
        expect_no_alert_lost(place, "{place}{link}{address}")
      }
    }
  }
}

test "numbers share their direction, unless it may begin a street's name" {
  list = each("Ranges 3, 4 and 5 East", "Ranges 3, 4, 5 E.", "Range Three (3), 4 or 5 East")
  ending =
    each("", ".", ", Adams County", " of the 6th P.M.", " in Adams County", " Township 3", ")")
  expect named("{list}{ending}").ends_with(" | 3 4 5")
  expect named("{list} Main Street").ends_with(" | -5 -4 -3 3 4 5")
}

expect named("Range 4 East Adams County") == "any | any | 4"
expect named("Ranges 3-5 East Adams County") == "any | any | -5..-3 3..5"
