const township: List<Clue> = [
  :heading(:tier),
  :number([3]),
  :direction(:tier, 1),
  :heading(:range),
  :number([4]),
  :direction(:range, -1),
]

test "a township has many spellings" {
  text = each(
    "T3N R4W",
    "t3nr4w",
    "T. 3 N. R. 04 W.",
    "Twp. No. 3-N Rge #4-West",
    "“Township\u{a0}Three North” Ranges four west",
  )
  expect find_clues(text) == township
}

test "every number up to ninety-nine can be spelled out" {
  small = "one two three four five six seven eight nine ten eleven twelve thirteen fourteen fifteen sixteen seventeen eighteen nineteen".words()
    .list()
  round = "twenty thirty forty fifty sixty seventy eighty ninety".words().list()
  for number in 1..20 { expect find_clues(small[number - 1]) == [:number([number])] }
  for number in 20..100 {
    for joint in [" ", "-"] {
      ending = if number % 10 == 0 { "" } else { "{joint}{small[number % 10 - 1]}" }
      expect find_clues("{round[number / 10 - 2]}{ending}") == [:number([number])]
    }
  }
}

expect find_clues("Twelve (13)") == [:number([12, 13])]
expect find_clues("Twenty [1]") == [:number([20, 1])]
expect find_clues("twenty-thirty") == [:number([20]), :dash, :number([30])]
expect find_clues("One Hundred and Three (103)") == [:number([103])]
expect find_clues("one-hundred three") == [:number([])]
expect find_clues("99999999999999999999") == [:number([Int.max_value()])]

test "a fraction is neither a direction nor a number" {
  text = each("N1/2", "W½", "W2", "north one-half", "S.E. 1/4", "NW/4", "south-west quarter", "NE")
  expect find_clues(text) == [:other]
}

expect find_clues("North E1/2") == [:direction(:tier, 1), :other]
expect find_clues("West 2nd P.M.").first_items(2) == [:direction(:range, -1), :other]
expect find_clues("NW 4-3") == [:other, :number([4]), :dash, :number([3])]

expect find_clues("Sect. 1") == [:heading(:section), :number([1])]
expect find_clues("section. 1") == [:heading(:section), :comma, :number([1])]
expect find_clues("Section(s) 1–2") == [:heading(:section), :number([1]), :dash, :number([2])]
expect find_clues("intersection 3rd") == [:other, :number([3]), :other]

test "any text can be searched" (text: Text) { _ = find_clues(text) }
