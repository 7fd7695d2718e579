// Returns each section's number, and the tier of the township that it was put in.
fn tiers(text: Str) -> List<(Int, Int)> {
  var found = List<(Int, Int)>()
  for token in locate_sections(tokens.tokenize(text)) {
    :place(sections) = token else continue
    for section in sections { found.push((section.number, section.township.tier)) }
  }

  found
}

test "a township can follow its sections or head them" {
  text = each(
    "Sec 1 T3N R4W; Sec 2 T3N R4W; Sec 36 T4N R4W",
    "Sec 1; Sec 2; all in T3N R4W; Sec 36 of T4N R4W",
    "Secs 1 and 2, T3N R4W, and Sec 36, T4N R4W",
    "T3N R4W, Sec 1; Sec 2; T4N R4W: Sec 36",
  )
  expect tiers(text) == [(1, 3), (2, 3), (36, 4)]
}

expect tiers("Sec 1 T3N R4W and Sec 2; Sec 3") == [(1, 3), (2, 3), (3, 3)]

test "a section's township is never guessed" {
  text =
    each("Sec 1", "Sec 1 T3N R4W; Sec 2 T4N R4W; Sec 3", "Sec 1 T3N R4W and Sec 2; Sec 3 T4N R4W")
  expect tiers(text) fails :no_township
}

test "a township that's out of place is refused" {
  text = each(
    "Sec 1 T3N R4W and T4N R4W",
    "Sec 1 T3N R4W; T4N R4W Sec 2",
    "T3N R4W Sec 1; Sec 2 T4N R4W",
    "T3N R4W Sec 1; Township 4 North, Range 4 West.",
    "N1/2 T3N R4W SE1/4 Sec 1",
    "Sec 1 except N1/2 T3N R4W SE1/4",
  )
  expect tiers(text) fails :bad_grammar
}
