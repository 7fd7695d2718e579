test "a half has many spellings" {
  text = each("N1/2", "n 1/2", "N/2", "N2", "N½", "N. 1/2", "North half", "north one-half")
  expect tokenize(text) == [:fraction(Part { rows: [:north] })]
}

test "a quarter has many spellings" {
  text = each(
    "SW1/4",
    "SW/4",
    "sw4",
    "SW\u{a0}¼",
    "S.W. qtr.",
    "Southwest Quarter",
    "south-west one-fourth",
  )
  expect tokenize(text) == [:fraction(Part.quarter(:south, :west))]
}

test "a township has many spellings, and its meridian is passed over" {
  text = each(
    "T3N R4W",
    "T3N-R4W",
    "T. 3 N., R. 04 W.",
    "Twp 3 N Rge 4 W, Gila and Salt River Base and Meridian",
    "Township 3 North, Range 4 West of the 6th P.M.",
  )
  expect tokenize(text) == [:township(Township { tier: 3, range: -4 }, none)]
}

test "an exception has many spellings" {
  text = each("except", "less", "less & except", "save and except", "excepting therefrom")
  expect tokenize(text) == [:except(false)]
}

expect tokenize("T12S R1E") == [:township(Township { tier: -12, range: 1 }, none)]
expect tokenize("Secs. 1, 2, and 36 and all") == [:sections([1, 2, 36]), :conjunction, :all]
expect tokenize("Sec. 1. All") == [:sections([1]), :semicolon, :all]

test "a direction needs the size that goes with it" {
  expect tokenize(
    each("N1/4", "NE1/2", "N1/3", "N1/24", "NE", "north 100 feet")
  ) fails :bad_fraction
}

test "a township has sections 1 to 36" {
  text = each("Sec 0", "Sec 37", "Sec", "Sections 1-3", "Sec 1½", "Sec 99999999999999999999")
  expect tokenize(text) fails :bad_section
}

test "a township needs a tier and a range" {
  expect tokenize(each("T3N", "T0N R4W", "T3W R4N", "T3 R4", "T3½N R4W")) fails :bad_township
}

test "nothing unknown is passed over" {
  text = each("Lot 4", "N1/2 - NE1/4", "N1/2 é", "N1/2\u{0}", "T3N R4W except a road Meridian")
  expect tokenize(text) fails :unknown_word
}
