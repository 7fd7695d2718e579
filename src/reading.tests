import random
import ./deeds { Drafter }
import ./jumbles { pick }
import ./land { Township }
import ./parts { Column, Row }
import ./writing

// Draws the sixteen quarter-quarters of section 12, T3N R4W, in rows from north to south.
fn picture(description: Str) -> Text {
  section = Section { township: Township { tier: 3, range: -4 }, number: 12 }
  shape = read_description(description).shape_in(section)
  (rows, columns) = ([Row.north, Row.south], [Column.west, Column.east])

  var drawn = ""
  for y in 0..4 {
    for x in 0..4 {
      cell = Shape.of_part(Part {
        rows: [rows[y / 2], rows[y % 2]],
        columns: [columns[x / 2], columns[x % 2]],
      })

      covered = cell.intersection(shape)
      drawn.add(if covered == cell { "#" } else if covered is :empty { "." } else { "?" })
    }

    drawn.add(" ")
  }

  drawn.trim()
}

// Compares each description's area and land, or else its problem, as CHECK words them.
fn expect_checked(descriptions: [Str], expected: Str) {
  for text in descriptions {
    found = match Reading.of_text(text) {
      :readable(described) => "{described.area()} {writing.describe(described)}"
      :unreadable(problem) => "{problem.name}"
    }

    expect (text, found) == (text, copy expected)
  }
}

expect picture("N1/2 SE1/4 Sec 12 T3N R4W") == ".... .... ..## ...."
expect picture("SE1/4 N1/2 Sec 12 T3N R4W") == ".... ..## .... ...."
expect picture("W1/2 E1/2 Sec 12 T3N R4W") == "..#. ..#. ..#. ..#."
expect picture("NE1/4 NE1/4 SW1/4 Sec 12 T3N R4W") == ".... .... .?.. ...."
expect picture("the NE1/4 and the NW1/4 SE1/4 of Sec 12 T3N R4W") == "..## ..## ..#. ...."
expect picture("(NE1/4 and SW1/4) of the SE1/4 of Sec 12 T3N R4W") == ".... .... ...# ..#."
expect picture("N1/2 Sec 11 and Sec 12 T3N R4W") == "#### #### #### ####"
expect picture("Sec 11, Sec 12, T3N R4W") == "#### #### #### ####"
expect picture("Sec 12 T3N R4E") == ".... .... .... ...."

test "different wordings of one part are the same land" {
  text = each(
    "The north half of the southeast quarter of Section 12, Township 3 North, Range 4 West.",
    "N½SE¼, Sec. 12, T. 3 N., R. 4 W., Willamette Meridian",
    "n2se4 sec 12-t3n-r4w",
    "E1/2 N1/2 S1/2 Sec 12 T3N R4W",
    "all of the NE1/4 of the S1/2 in Sec 12 T3N R4W",
    "NE1/4 of SE1/4 and NW1/4 of SE1/4, all in Sec 12 T3N R4W",
    "NE1/4SE1/4, N1/2NW1/4SE1/4, and S1/2NW1/4SE1/4 Sec 12 T3N R4W",
    "NE1/4 SE1/4 Sec 12; and N1/2 SE1/4 Sec 12; all in T3N R4W",
    "((E1/2 and W1/2) of the N1/2) of the SE1/4 of Sec 12 T3N R4W",
    "T3N R4W, Sec 12: N1/2 SE1/4",
    "Sec 12, T3N R4W: N1/2 SE1/4",
  )
  expect read_description(text) == read_description("N1/2 SE1/4 Sec 12 T3N R4W")
}

test "different wordings of several sections are the same land" {
  text = each(
    "N1/2 of Sections 1 and 2, and all of Section 3, T3N R4W",
    "N1/2 Sec 2, N1/2 Sec 1, Sec 3, T3N R4W",
    "T3N R4W: Secs 1, 2: N1/2; Sec 3: all",
    "N1/2 Secs 1, 2, 3. S1/2 Sec 3, T3N R4W",
  )
  expect read_description(text) == read_description("N1/2 Sec 1; N1/2 Sec 2; Sec 3 T3N R4W")
}

test "wording with two meanings is refused" {
  text = each(
    "NE1/4, SW1/4, Sec 12",
    "NE1/4, SW1/4 Sec 12 and NW1/4 Sec 13",
    "NE1/4, NW1/4 and SE1/4, NW1/4 Sec 12",
    "the NE1/4 and NW1/4 of the SE1/4 of Sec 12",
    "the NE1/4 and the NW1/4 of the SE1/4 of Sec 12",
    "Sec 12, NE1/4",
    "Sec 12, NE1/4, Sec 13",
    "Sec 12: NE1/4 Sec 13",
  )
  expect read_description("{text} T3N R4W") fails :ambiguous
}

test "a part's section is never guessed" {
  text = each(
    "N1/2",
    "N1/2 and all of Sec 13 T3N R4W",
    "NE1/4 Sec 12 and SW1/4, T3N R4W",
    "N1/2; S1/2 Sec 1 T3N R4W",
  )
  expect read_description(text) fails :no_section
}

test "a description that's cut off or jumbled is refused" {
  text = each(
    "",
    "T3N R4W",
    "Sec 12 T3N R4W and",
    "(N1/2 Sec 12 T3N R4W",
    "(N1/2 Sec 1) of Sec 2 T3N R4W",
    "the NE1/4 the SW1/4 Sec 12 T3N R4W",
    "T3N R4W Sec 1; T4N R4W",
  )
  expect read_description(text) fails :bad_grammar
}

test "a side can be halved eight times" {
  expect "{read_description("{"NE1/4 ".repeat(8)} Sec 1 T3N R4W").area()}" == "1/65536"
  expect read_description(
    "{each("N1/2", "(N1/2) of")} {"NE1/4 ".repeat(8)} Sec 1 T3N R4W"
  ) fails :too_fine
}

test "a description can't cause unlimited work" {
  expect read_description("{"(".repeat(1_000)}Sec 1 T3N R4W") fails :too_complex
  expect read_description(
    "{"N2 N2 N2 N2 N2 N2 N2 N2 and ".repeat(27)} N2 Sec 1 T3N R4W"
  ) fails :too_complex
}

test "different wordings of an exception are the same land" {
  text = each(
    "SE1/4 Sec 12 T3N R4W, except the NE1/4 SE1/4",
    "SE1/4 Sec 12 T3N R4W, less and except the NE1/4 thereof",
    "SE1/4 of Section 12, Township 3 North, Range 4 West. Excepting therefrom the NE1/4 thereof.",
    "SE1/4 Sec 12 T3N R4W except NE1/4 SE1/4 Sec 12 T3N R4W",
    "SE1/4, except the NE1/4 thereof, Sec 12 T3N R4W",
    "SE1/4 (except the NE1/4 thereof) of Sec 12 T3N R4W",
    "(SE1/4 except NE1/4 SE1/4) of Sec 12 T3N R4W",
    "(all except NE1/4) of the SE1/4 of Sec 12 T3N R4W",
    "SE1/4 Sec 12 (except NE1/4 SE1/4) and NW1/4 Sec 13 T3N R4W",
    "Sec 12 T3N R4W except N1/2, SW1/4 and NE1/4 SE1/4",
    "Sec 12 T3N R4W except N1/2 and W1/2; and except NE1/4 SE1/4",
    "S1/2 Sec 12 T3N R4W except W1/2 thereof and E1/2 NE1/4 thereof",
    "SE1/4 Sec 12 T3N R4W except (N1/2 SE1/4 except the W1/2 thereof)",
    "T3N R4W Sec 12: SE1/4 except N1/2 thereof; Sec 12: NW1/4 SE1/4",
  )
  expect picture(text) == ".... .... ..#. ..##"
}

expect picture("N1/2 and SE1/4 (except N1/2 thereof) Sec 12 T3N R4W") == "#### #### .... ..##"
expect picture("N1/2 Secs 11 and 12 T3N R4W except NE1/4") == "##.. ##.. .... ...."
expect picture("N1/2 Secs 11 and 12 T3N R4W except NE1/4 Sec 11") == "#### #### .... ...."

test "an exception has to take some of what's left, and nothing else" {
  text = each(
    "SE1/4 except the N1/2, Sec 12",
    "NE1/4 except the NE1/4, Sec 12",
    "N1/2 except the E1/2, Sec 12",
    "Sec 12 except N1/2 except NE1/4",
    "SE1/4 Sec 12 except NE1/4 SE1/4 and NW1/4 Sec 13",
  )
  expect read_description("{text} T3N R4W") fails :bad_exception
}

test "a third exception has to lie inside what's left, as the first two do" {
  expect_checked(
    ["SE1/4 Sec 12 T3N R4W except the NE1/4 SE1/4, except the SW1/4 SE1/4, except the E1/2"],
    "bad_exception",
  )
}

test "every exception is checked, however many there are and wherever they stand" {
  setting = each(
    "S2 Sec 12 T3N R4W @",
    "Sec 1; the NE4 and S2 (@) of Sec 12 T3N R4W",
    "(S2 @) of the W2 of Sec 12 T3N R4W",
    "Sec 12 T3N R4W except NE4 except NW4 NW4 except (S2 @)",
  )

  // These 32 parts don't overlap, and together they're the whole S2.
  quarters = ["NE4", "NW4", "SE4", "SW4"]
  good = quarters.flat_map(
    inner => quarters.flat_map(
      middle => ["SE4", "SW4"].map(outer => "less {inner} {middle} {outer}")
    )
  )
  expect read_description(setting.replace("@", good.join(" "))) fails :bad_exception
  for count in 1..good.size {
    expect read_description(setting.replace("@", good[..count].join(" "))) succeeds
  }

  // These are outside the land, partly outside it, and a repeat of another exception.
  for bad in ["less N2 N2", "less E2 E2 E2 E2", good[0]] {
    for at in 0..good.size {
      exceptions = "{good[..at].join(" ")} {bad} {good[at..good.size - 1].join(" ")}"
      text = setting.replace("@", exceptions)
      expect (text, Reading.of_text(text)) == (text, Reading.unreadable(:bad_exception))
    }
  }
}

test "thereof has to refer to one part" {
  text = each(
    "N1/2 thereof",
    "NE1/4 and SW1/4 except the N1/2 thereof",
    "N1/2 except the NE1/4 and NW1/4 thereof",
  )
  expect read_description("{text}, Sec 12 T3N R4W") fails :ambiguous
}

expect read_description("Sec 12 and Sec 13 T3N R4W except NE1/4") fails :no_section
expect read_description("Sec 1 T3N R4W {"(except N1/2 ".repeat(1_000)}") fails :too_complex

// Reading never panics, and whatever is accepted has some ground and can be written back.
fn expect_sound(text: Str) -> Bool {
  :readable(found) = Reading.of_text(text) else return false
  expect not found.is_empty()
  expect read_description(writing.describe(found)) == found
  true
}

test "any text is either read or refused" (text: Text) {
  _ = expect_sound(each(text, "N1/2 {text} Sec 1 T3N R4W"))
}

test "any jumble of the right words is either read or refused" {
  vocabulary =
    "N2|E2|NE4|SW4|all|of|the|and|,|;|:|(|)|except|thereof|Sec 1|Secs 1, 2|T1N R1E".split('|')
      .list()
  var rng = random.new(1), accepted = 0
  for _ in 0..20_000 {
    var text = ""
    for _ in 0..rng.below(8) { text.add("{pick(edit rng, vocabulary)} ") }
    if expect_sound("{text} Sec 1 T3N R4W") { accepted += 1 }
  }

  expect 1_000 < accepted < 19_000
}

// These are README.md's ways to avoid the ambiguous wordings below.
test "each meaning of an ambiguous wording can be written so that it's read" {
  (text, expected) = each(
    ("(N1/2 and SW1/4) of the SE1/4 of Sec 12", ".... .... ..## ..#."),
    ("N1/2 and SW1/4 SE1/4 Sec 12", "#### #### .... ..#."),
    ("the N1/2 of Sec 12 and the SW1/4 of the SE1/4 of Sec 12", "#### #### .... ..#."),
    ("(N1/2 NE1/4 and SW1/4) of the SE1/4 of Sec 12", ".... .... ...? ..#."),
    ("N1/2 NE1/4 SE1/4 and SW1/4 SE1/4, all in Sec 12", ".... .... ...? ..#."),
    ("N1/2 Sec 12 T3N R4W; E1/2 Sec 12 T3N R4W, except the NE1/4 NE1/4", "#### #### ..## ..##"),
    ("N1/2 Sec 12 T3N R4W and E1/2 Sec 12 T3N R4W, except the NE1/4 NE1/4", "###. #### ..## ..##"),
    ("N1/2 and SW1/4 of Secs 1 and 12, except the NE1/4 of Sec 1", "#### #### ##.. ##.."),
    ("N1/2 of Sec 1 (except the NE1/4) and SW1/4 of Secs 1 and 12", ".... .... ##.. ##.."),
    ("N1/2 (except the NE1/4 of Sec 12) and all of Sec 12", "#### #### #### ####"),
    ("Sec 12 except (the NE1/4 less the SW1/4 thereof)", "##.. ###. #### ####"),
    ("Sec 12 except the NE1/4, and except the SW1/4 thereof", "##.. ##.. ..## ..##"),
    ("Sec 12: NE1/4 and SE1/4; Sec 13", "..## ..## ..## ..##"),
    ("all of Sec 12, NE1/4 and SE1/4, Sec 13", "#### #### #### ####"),
    ("Sec 12 except the N1/2 of the NE1/4 and the N1/2 of the NW1/4", ".... #### #### ####"),
    ("Sec 12 except the N1/2 of the NE1/4 and all of the NW1/4", ".... ..## #### ####"),
    ("Secs 11, 12 and 13 except the N1/2 of Secs 11 and 12", ".... .... #### ####"),
    ("Secs 11, 12 and 13 except the N1/2 of Sec 11 and all of Sec 12", ".... .... .... ...."),
  )
  expect picture(if text.contains("T3N") { text } else { "{text} T3N R4W" }) == expected
}

test "the wordings that README.md reads one way, and their other meanings, are read as it says" {
  (text, expected) = each(
    ("the NE1/4 and the N1/2 of the SE1/4 of Sec 12 T3N R4W", "..## ..## ..## ...."),
    ("(NE1/4 and N1/2) of the SE1/4 of Sec 12 T3N R4W", ".... .... ..## ...."),
    ("N1/2, NE1/4 and SW1/4 Sec 12 T3N R4W", "#### #### ##.. ##.."),
    ("N1/2 NE1/4 and SW1/4 Sec 12 T3N R4W", "..## .... ##.. ##.."),
    ("Sec 12; Sec 13; all in T3N R4W, except the NE1/4", "#### #### #### ####"),
    ("Sec 11; Sec 12; all in T3N R4W, except the NE1/4", "##.. ##.. #### ####"),
    ("Secs 12 and 13, T3N R4W, except the NE1/4", "##.. ##.. #### ####"),
  )
  expect picture(text) == expected
}

test "a section with no township of its own takes the next one, even across a semicolon" {
  expect_checked(
    ["NE1/4 Sec 11 T3N R4W; SE1/4 Sec 12; SW1/4 Sec 1 T4N R4W"],
    "3/4 NE1/4 Sec 11 T3N R4W; SW1/4 Sec 1 T4N R4W; SE1/4 Sec 12 T4N R4W",
  )
  expect_checked(
    ["Sec 11 T3N R4W, and Sec 12, and Sec 1 T4N R4W"],
    "3/1 Sec 11 T3N R4W; Secs 1, 12 T4N R4W",
  )
}

test "a few wordings that are close to the ambiguous ones are read one way" {
  (text, expected) = each(
    (
      "Sec 12, all of the NE1/4 and SE1/4, Sec 13 T3N R4W",
      "3/2 Sec 12 T3N R4W; E1/2 Sec 13 T3N R4W",
    ),
    ("Sec 12, (NE1/4) and SE1/4, Sec 13 T3N R4W", "3/2 Sec 12 T3N R4W; E1/2 Sec 13 T3N R4W"),
    ("Sec 12, (NE1/4 and SE1/4), Sec 13 T3N R4W", "ambiguous"),
    (
      "Secs 12 and 13 T3N R4W except the N1/2 of the NE1/4 and Sec 13",
      "7/8 Sec 12 T3N R4W except N1/2 NE1/4",
    ),
  )
  expect_checked([text], expected)
}

test "some exceptions that could mean something else are read one way" {
  (text, expected) = each(
    (
      "Secs 12 and 13 T3N R4W except the NE1/4 of Sec 13 and the SE1/4 thereof",
      "5/4 N1/2 and SW1/4 Sec 12 T3N R4W; W1/2 Sec 13 T3N R4W",
    ),
    ("Sec 12 T3N R4W except the S1/2, and the SE1/4 of Sec 12", "1/2 N1/2 Sec 12 T3N R4W"),
    (
      "Sec 12 T3N R4W except the S1/2; and the SE1/4 of Sec 12",
      "3/4 N1/2 and SE1/4 Sec 12 T3N R4W",
    ),
    ("Sec 12 T3N R4W except the NE1/4, excepting therefrom the SE1/4", "1/2 W1/2 Sec 12 T3N R4W"),
    ("Sec 12 T3N R4W except E1/2, SE1/4 and SW1/4", "1/4 NW1/4 Sec 12 T3N R4W"),
  )
  expect_checked([text], expected)
}

test "a list's parts are joined, and written in the broker's own words" {
  expect_checked(
    ["N1/2 NE1/4 and NW1/4 Sec 12 T3N R4W"],
    "3/8 N1/2 N1/2 and S1/2 NW1/4 Sec 12 T3N R4W",
  )
}

// ## Drafted descriptions, whose ground is worked out apart from the reader

// Returns the description, unless it's one that has to be refused.
fn expect_read_as_drafted(seed: Int) -> deeds.Draft? {
  var drafter = Drafter(seed)
  draft = drafter.description()
  found = Reading.of_text(draft.text)
  if drafter.is_ambiguous or drafter.has_bad_exception {
    problem: Problem = if drafter.is_ambiguous { :ambiguous } else { :bad_exception }
    expect (draft.text, found) == (draft.text, Reading.unreadable(problem))
    return none
  }

  expect (draft.text, found) == (draft.text, Reading.readable(draft.ground.land()))
  expect found is :readable(described) and "{described.area()}" == draft.ground.fraction()
  draft
}

test "exceptions, brackets and \"thereof\" are read as they were drafted" (seed: u32) {
  _ = expect_read_as_drafted(seed)
}

test "the drafts have every kind of wording, and parts of every size" {
  drafts = List.filled_by(2_000, seed => expect_read_as_drafted(seed)).filter_map(draft => draft)
  expect 1_000 < drafts.size < 1_900
  for words in [
    "thereof)", "thereof and", "(except", ") of the", "less (", "))", ":", ";", "and 36",
    "and less",
  ] {
    expect (words, drafts.count(draft => draft.text.contains(words)) > 20) == (words, true)
  }

  expect drafts.count(draft => draft.ground.fraction().ends_with("/65536")) > 5
}

// ## A list that ends in a part of a part

test "a list that could all lie in its last part is refused" {
  text = each(
    "The N1/2 and the SW1/4 of the SE1/4 of Sec 12 T3N R4W",
    "The N1/2 and the SW1/4 of the NE1/4 of Sec 12 T3N R4W",
    "the NE1/4 and the NW1/4 in the SE1/4 of Sec 12 T3N R4W",
    "Sec 12 T3N R4W except the N1/2 and the SW1/4 of the NE1/4",
  )
  expect read_description(text) fails :ambiguous
}

test "parts that overlap, or that say what they're part of, are separate" {
  text = each(
    "The NE1/4 and the N1/2 of the SE1/4 of Sec 12 T3N R4W",
    "The E1/2 of the N1/2 and the N1/2 of the SE1/4, all in Sec 12 T3N R4W",
    "The NE1/4 of Sec 12 and the NE1/4 of the SE1/4 and the NW1/4 of the SE1/4 of Sec 12, all in T3N R4W",
  )
  expect writing.describe(read_description(text)) == "NE1/4 and N1/2 SE1/4 Sec 12 T3N R4W"
}

// The halves, the quarters and a few smaller parts, all made of whole quarter-quarters.
const plain_parts: List<Text> = [
  "N2", "S2", "E2", "W2", "NE4", "NW4", "SE4", "SW4", "N2 NE4", "SW4 NE4", "W2 E2",
]

// Each of these has an @ where a list of parts can go.
const list_settings: List<Text> = [
  "@ of Sec 12 T3N R4W",
  "T3N R4W Sec 12: @",
  "Sec 12 T3N R4W except @",
  "Sec 12 T3N R4W (except @)",
  "(@) of the W2 of Sec 12 T3N R4W",
  "Sec 11 and the SW4 SW4, @ and the NW4 NW4 of Sec 12 T3N R4W",
]

fn share_ground(first: Str, second: Str) -> Bool {
  (one, other) = (picture("{first} Sec 12 T3N R4W"), picture("{second} Sec 12 T3N R4W"))
  any at in 0..one.size { one[at] == '#' and other[at] == '#' }
}

test "a part and a part of a part are separate only if they'd overlap in one square" {
  (setting, of) = (each(list_settings), each("of", "in"))
  others: List<Text> = ["all of the N2", "N2 (except the NE4 of the N2)", "(NW4 and SE4)", "all"]
  for earlier in plain_parts + others {
    for inner in plain_parts {
      expected = if share_ground(earlier, inner) {
        Reading.of_text(setting.replace("@", "{earlier} and {inner} SE4"))
      } else {
        Reading.unreadable(:ambiguous)
      }

      for lead in ["the", "all of the"] {
        text = setting.replace("@", "{earlier} and {lead} {inner} {of} the SE4")
        expect (text, Reading.of_text(text)) == (text, expected)
      }
    }
  }
}

test "a part that says what it's part of never shares the next one's square" {
  earlier =
    each("the N2 of the NE4", "all of the N2 in the NE4", "(N2) of the NE4", "N2 NE4 Sec 12")
  inner = each(plain_parts)
  expect picture("{earlier} and the {inner} of the SE4 of Sec 12 T3N R4W")
    == picture("N2 NE4 and {inner} SE4 Sec 12 T3N R4W")
}

test "without a second \"the\", a part and a part of a part are always ambiguous" {
  list = "the {each(plain_parts)} and {each(plain_parts)} of the SE4"
  expect read_description("{list} of Sec 12 T3N R4W") fails :ambiguous
}

expect picture("S2 Sec 12 T3N R4W except the W2 thereof and the NE4 of the SE4")
  == ".... .... ..#. ..##"

expect read_description("NE1/4 and all of N1/2 of the SE1/4 of Sec 12 T3N R4W") fails :ambiguous

expect picture("all of the N1/2 of the NE1/4 and SW1/4 of the SE1/4 of Sec 12 T3N R4W")
  == "..## .... .... ..#."

test "\"all of\" before either part of a list changes nothing" {
  (setting, the) = (each(list_settings), each("the ", ""))
  for earlier in ["N2", "the NE4", "the N2 of the NE4", "(NW4 and SE4)", "(N2) of the NE4"] {
    for inner in plain_parts {
      later = "{the}{inner} of the SE4"
      expected = Reading.of_text(setting.replace("@", "{earlier} and {later}"))
      for list in ["all of {earlier} and {later}", "{earlier} and all of {later}"] {
        text = setting.replace("@", list)
        expect (text, Reading.of_text(text)) == (text, expected)
      }
    }
  }
}

test "\"thereof\" counts as an \"of\" in the earlier part of a list" {
  later = "{each("the ", "")}{each(plain_parts)} of the SE4"
  expect Reading.of_text("S2 Sec 12 T3N R4W except the W2 thereof and {later}")
    == Reading.of_text("S2 Sec 12 T3N R4W except the W2 of the S2 and {later}")
}

// ## "All in"

test "\"all in\" a quarter is refused, since it may or may not nest the parts before it" {
  text = "The N1/2 of the NE1/4 and the SW1/4{each("", ",")} all in the SE1/4 of Sec 12 T3N R4W"
  expect read_description(text) fails :ambiguous
}

// Every list of one or two of these, to put before "all in".
fn each_short_list() -> Text {
  parts = ["the N2", "SW4", "the N2 of the NE4", "(NE4 and SW4)", "N2 (except NE4)"]
  if each(true, false) { each(parts) } else { "{each(parts)} and {each(parts)}" }
}

test "no list is read as \"all in\" a half or a quarter" {
  lead = "{each_short_list()}{each(" all in", ", all in", "; ALL IN", " all in,")}"
  for setting in list_settings {
    for outer in ["the SE1/4", "SE4", "the south half", "W½ of the S.E. qtr."] {
      text = setting.replace("@", "{lead} {outer}")
      expect (text, Reading.of_text(text)) == (text, Reading.unreadable(:ambiguous))
    }
  }
}

test "\"all in\" a township isn't a part of it" {
  expect_checked(
    ["Sec 11; Sec 12; all in T3N R4W, except the SE1/4 of Sec 12"],
    "7/4 Sec 11 T3N R4W; N1/2 and SW1/4 Sec 12 T3N R4W",
  )
}

test "\"all in\" a section or a township only says where a list is" {
  list = each_short_list()
  ending = each(" all in Sec 12 T3N R4W", ", all in Sec 12 T3N R4W", " Sec 12, all in T3N R4W")
  expect Reading.of_text("{list}{ending}") == Reading.of_text("{list} Sec 12 T3N R4W")
}

// ## A period after a township

test "a sentence can end in an abbreviated township, and a heading in a period" {
  text = each(
    "The NE1/4 of Sec. 12, T. 3 N., R. 4 W. of the 6th P.M. All of Sec. 13, T. 3 N., R. 4 W.",
    "NE1/4 Sec 12 T3N R4W. Sec 13 T3N R4W",
    "T3N R4W. Sec 12: NE1/4. Sec 13: all.",
    "Township 3 North, Range 4 West. Section 12: NE1/4. Section 13: all.",
    "The NE1/4 of Sec. 12, T. 3 N., R. 4 W. and all of Sec. 13, T. 3 N., R. 4 W.",
  )
  expect writing.describe(read_description(text)) == "NE1/4 Sec 12 T3N R4W; Sec 13 T3N R4W"
}

test "an exception belongs to the sentence just before it" {
  place = "of Sec. 12, T. 3 N., R. 4 W."
  expect picture("The NE1/4 {place} The SE1/4 {place} Except the N1/2 thereof.")
    == "..## ..## .... ..##"
}

test "an exception isn't applied to what may be an earlier sentence" {
  second = "And the E1/2 of Section 12, T3N, R4W, except the NE1/4 NE1/4."
  expect read_description("The N1/2 of Section 12, T3N, R4W. {second}") fails :ambiguous
  expect picture("The N1/2 of Section 12, T3N, Range 4 West. {second}") == "#### #### ..## ..##"
}

// Ways to write T3N R4W, short of the last period.
table Spelling | words: Str                                      | is_abbreviated: Bool {
  letters      | "T3N R4W"                                       | true
  dotted       | "T. 3 N., R. 4 W"                               | true
  initials     | "Township 3 North, Range 4 West of the 6th P.M" | true
  joined       | "T3N R4W. 6th PM"                               | true
  in_full      | "Township 3 North, Range 4 West"                | false
  meridian     | "T. 3 N., R. 4 W. of the Sixth Principal Meridian" | false
}

// Each has an @ for its township. They overlap, so an exception that reaches too far is noticed.
table Wording   | words: Str                                    | has_exception: Bool {
  half          | "The N1/2 of Section 12, @"                   | false
  fraction      | "east half Sec. 12 @"                         | false
  whole         | "All of Sec 13; all in @"                     | false
  section       | "Sections 11 and 14 of @"                     | false
  excepts_first | "Sec 12 except the NE1/4; all in @"           | true
  excepts_last  | "E1/2 Sec 12, @, except the NE1/4 NE1/4"      | true
  excepts_apart | "The SE1/4 Sec 12 @. Except the N2 thereof"   | true
  and_excepts   | "The SW1/4 Sec 12 @. And less the N2 thereof" | true
  brackets      | "S1/2 (except the SE1/4) Sec 12 @"            | true
}

// A sentence can only begin with its county after an abbreviation's period.
table Opening | words: Str                              | has_county: Bool {
  plain       | ""                                      | false
  conjunction | "And "                                  | false
  county      | "In Adams County, and "                 | true
  state       | "In the County of Weld, Colorado, and " | true
}

data Sentence { wording: Wording, spelling: Spelling, opening: Opening }

test "a deed is the land of its sentences, each read alone" (
  first: Sentence,
  others: [Sentence?; 3],
) {
  var text = "", total = Land(), is_ambiguous = false

  // These are of the latest run of sentences that could all be one.
  var has_exception = false, ends_in_abbreviation = false
  for Sentence { wording, spelling, opening } in [first] + others.filter_map(other => other) {
    runs_on = opening is not :plain and ends_in_abbreviation
    has_exception = wording.has_exception or (runs_on and has_exception)
    if runs_on and has_exception { is_ambiguous = true }
    ends_in_abbreviation = spelling.is_abbreviated and wording.words.ends_with("@")

    if runs_on or (not opening.has_county and not text.is_empty()) { text.add(opening.words) }
    text.add("{wording.words.replace("@", spelling.words)}. ")
    total.add_all(read_description(wording.words.replace("@", "T3N R4W")))
  }

  expected = if is_ambiguous { Reading.unreadable(:ambiguous) } else { Reading.readable(total) }
  expect (text, Reading.of_text(text)) == (text, expected)
}

test "an abbreviation's period ends nothing before a meridian, an exception or punctuation" {
  text = each(
    "N2 Sec 12 T3N R4W. The 6th P.M. except the NE4",
    "N2 Sec 12 T3N R4W. (except the NE4)",
    "NE4 Sec 12 T3N R4W., and the NW4 Sec 12 except the NE4",
    "Sec 12, T3N R4W.: NW4",
  )
  expect picture(text) == "##.. ##.. .... ...."
}

expect picture("N2 Sec 12 T3N R4W. And except the NE4") == "##.. ##.. .... ...."

test "\"And except\" is read after an abbreviated township's period" {
  expect_checked(
    ["Sec 12 T3N R4W. And except the NE1/4", "Sec 12, T3N R4W, 6th P.M. And less the NE1/4"],
    "3/4 NW1/4 and S1/2 Sec 12 T3N R4W",
  )
}

test "\"And except\" doesn't settle an earlier \"And\"" {
  expect_checked(
    ["N1/2 Sec 12 T3N R4W. And the E1/2 Sec 12 T3N R4W. And except the NE1/4 NE1/4"],
    "ambiguous",
  )
}

test "\"And except\" after a township's period is read as it is after a comma" {
  (spelling, except) = (each(Spelling.all), each(words_for_except))
  for setting in [
    "N2 Sec 12 @ the NE4",
    "N2 Sec 12 and E2 Sec 12 @ the NE4 NE4",
    "Sec 1; Sec 12; all in @ the NE4",
    "Sec 12 except the NE4 of Sec 12, @ the SW4 thereof",
    "Sec 12 (less the NE4, @ the SW4)",
    "Sec 12 @ the NE4 Sec 12 @ the SW4",
  ] {
    expected = read_description(setting.replace("@", "T3N R4W, and except"))
    for conjunction in ["And", "&"] {
      text = setting.replace("@", "{spelling.words}. {conjunction} {except}")
      expect (text, Reading.of_text(text)) == (text, Reading.readable(expected))
    }
  }
}

test "a township's period is still in doubt if anything comes between \"And\" and \"except\"" {
  between = each(",", "and", "the S2 Sec 12")
  expect read_description("N2 Sec 12 T3N R4W. And {between} except the NE4") fails :ambiguous
}

test "a county raises no doubt before \"except\"" {
  expect_checked(
    ["S1/2 Sec 12, T. 3 N., R. 4 W. in Adams County, Nebraska, except the SW1/4"],
    "1/4 SE1/4 Sec 12 T3N R4W",
  )
}

test "a county raises no doubt at the end of its tract, or in a tract with no exception" {
  expect_checked(
    [
      "S1/2 Sec 12 T3N R4W. In Adams County, the E1/2 of Sec 12 T3N R4W",
      "S1/2 Sec 12, T. 3 N., R. 4 W. in Adams County. The E1/2 of Sec 12 T3N R4W, except the SE1/4",
    ],
    "3/4 NE1/4 and S1/2 Sec 12 T3N R4W",
  )
}

test "a county leaves a period in doubt when the land after it is in brackets" {
  first = "N1/2 Sec 12, T. 3 N., R. 4 W. in Adams County"
  expect_checked(["{first}, and (the E1/2 of Sec 12), except the NE1/4 NE1/4"], "ambiguous")
}

test "any heading may end in a period" {
  (spelling, tract) = (each(Spelling.all), each("Sec 12: N2", "The N2 of Sec 12", "(N2) Sec 12"))
  text = each("@. {tract}.", "T4N R4W. Sec 1. @. {tract}").replace("@", spelling.words)
  expect picture(text) == "#### #### .... ...."
}

expect read_description("T3N R4W; Sec 12") fails :bad_grammar

test "how a township is spelled never changes the land, in any jumble of tracts" {
  terms = "N2 Sec 1|the E2 Sec 1|Sec 1|Sec 2|NE4|all|Sec 1: N2|NE4 NE4 Sec 1".split('|').list()
  links =
    "@.|@. and|@. and|@., and|@. except|; all in @.|; @.|T4N R4W.|except|and|;|of".split('|').list()
  var rng = random.new(1), compared = 0
  for _ in 0..10_000 {
    var text = ""
    for _ in 0..=rng.below(3) { text.add("{pick(edit rng, terms)} {pick(edit rng, links)} ") }

    text.add("{pick(edit rng, terms)} @.")
    if Reading.of_text(text.replace("@", Spelling.letters.words)) is :readable(short)
        and Reading.of_text(text.replace("@", Spelling.in_full.words)) is :readable(long) {
      expect (text, short) == (text, long)
      compared += 1
    }
  }

  expect compared > 500
}

// ## A section that only an exception names

test "a part takes its exception's section, if no township comes between them" {
  expect_checked(
    [
      "SE1/4 except the NE1/4 SE1/4 of Sec 12, T3N R4W",
      "T3N R4W: the SE1/4, except the NE1/4 SE1/4 of Sec 12",
    ],
    "3/16 NW1/4 SE1/4 and S1/2 SE1/4 Sec 12 T3N R4W",
  )
}

test "a part isn't confined to its exception's section, when the list names more" {
  text = each(
    "The N1/2 (except the NE1/4 NE1/4 of Sec 1) and the SW1/4 of Secs 1 and 2, T3N R4W",
    "The N1/2 (except the NE1/4 NE1/4 of Sec 1), Secs 1 and 2, T3N R4W",
    "Secs 1 and 2, T3N R4W, except the N1/2 (less the NE1/4 of Sec 1)",
  )
  expect read_description(text) fails :ambiguous
}

test "a section that's repeated to say where a part lies isn't claimed whole" {
  text = each("The N1/2 (except the NE1/4 of Sec 12)", "The N1/2 of Sec 12 (except the NE1/4)")
  expect read_description("{text}, Sec 12, T3N R4W") fails :ambiguous
}

// Each has an @ for a part, and a # for the sections that the part lies in.
const part_settings: List<Text> = [
  "@ of #",
  "@, #",
  "(@), #",
  "#: @",
  "@ and the SW4 of #",
  "@, SE4 and SW4, #",
  "SW4 and @, #",
  "(@ and SW4) of #",
  "Sec 9 and @ and SW4 # and Sec 8",
  "# except @",
  "# (except @ and SW4)",
]

test "an exception that names its section changes no ground but its own" {
  (setting, sections) = (each(part_settings), each("Sec 1", "Secs 1 and 2", "Secs 3, 2, 1"))
  template = "{setting.replace("#", sections)} T3N R4W"
  corner = read_description("NE4 NE4 Sec 1 T3N R4W")
  var expected = read_description(template.replace("@", "N2"))
  if setting.contains("except") { expected.add_all(corner) } else { expected.remove_all(corner) }

  for part in [
    "N2 (except NE4 NE4 Sec 1)",
    "(N2 except the NE4 of the NE4, Sec 1)",
    "N2 (less N2 NE4 NE4 of Sec 1 less S2 NE4 NE4 of Sec 1)",
  ] {
    text = template.replace("@", part)
    if Reading.of_text(text) is :readable(found) { expect (text, found) == (text, expected) }
  }
}

test "a part that could only lie in its exception's section is read" {
  text = each(
    "N2 (except NE4 Sec 12)",
    "N2 (except NE4 Sec 12) and NW4 NW4 of Sec 12",
    "N2 (except NE4 Sec 12) and SW4 of Secs 1 and 2",
    "N2 (except NE4 Sec 12); Secs 12 and 13: NW4",
    "Sec 12 except E2 and S2 (less SE4 Sec 12)",
  )
  expect picture("{text} T3N R4W") == "##.. ##.. .... ...."
}

test "sections after a comma are claimed whole, unless one of them was just named" {
  earlier = each(
    "N2 Sec 1",
    "N2 of Sec 1, T3N R4W",
    "N2 Secs 1 and 9 (except NE4)",
    "N2 (except NE4 Sec 1)",
    "(N2 Sec 1 and S2 Sec 9)",
  )
  for later in ["Sec 2", "Secs 2 and 3", "Sec 1", "Secs 2 and 1"] {
    expected = if later.contains("1") {
      Reading.unreadable(:ambiguous)
    } else {
      Reading.of_text("{earlier}; {later} T3N R4W")
    }

    expect (later, Reading.of_text("{earlier}, {later} T3N R4W")) == (later, expected)
  }
}

// ## A township in the middle of a list

test "a part that's said to be in one township isn't put in the next one" {
  first = each("The NE1/4 of Sec 12 and the SW1/4", "All of Sec 12, NE1/4 and SW1/4")
  ending = "T3N R4W, and the NW1/4 of Sec 5, T4N R4W"
  expect read_description("{first}, {ending}") fails :no_section
  expect read_description("Sec 12, NE1/4 and SW1/4, {ending}") fails :ambiguous
}

test "what follows a township never changes the parts before it" {
  terms: List<Text> = ["N2 Sec 1", "Sec 2", "S2 Sec 3 (except SE4)", "(E2 Sec 4)"]
  unplaced: List<Text> = ["SW4", "all", "(NE4 and SW4)", "N2 (except NE4)", "the N2 of the NE4"]
  first = "{each(terms)} and {each(terms + unplaced)}{each(",", "; all in")} T3N R4W"
  for second in ["NW4 of Sec 5, T4N R4W", "NW4 and SE4, Sec 5, T3N R4W", "Sec 5, T4N R4W"] {
    for link in [" and", ", and", ". And"] {
      text = "{first}{link} {second}"
      expected = if link == ". And" and first.contains("except") {
        Reading.unreadable(:ambiguous)
      } else {
        Reading.of_text("{first}; {second}")
      }

      expect (text, Reading.of_text(text)) == (text, expected)
    }
  }
}

test "a part never reaches past its township for a section" {
  part = each("SW4, @", "(SW4, @)", "SW4, @ (except the N2 thereof)", "SW4 @ and SE4")
  text = "N2 Sec 1 and {part.replace("@", "T3N R4W")}{each(",", " and NW4 of")} Sec 5, T4N R4W"
  expect read_description(text) fails :no_section
}

test "no words after a township give a section to a part before it, in any jumble" {
  parts =
    "N2|all of|the S2 of|(N2 and SE4)|N2 and SE4|N2 except NW4|N2 (less NW4)|N2; all in".split('|')
      .list()
  links = "except|, less|; except|. Except|and|,|of|:|except SW4 NW4 except".split('|').list()
  terms =
    "NE4 Sec 12|Sec 12|NE4 NE4 of Secs 12 and 13|NE4|E2 thereof|(NE4 Sec 12)".split('|').list()
  var rng = random.new(1)
  for _ in 0..10_000 {
    earlier = pick(edit rng, ["Sec 36;", "Sec 12 and", "Sec 11; Sec 12;"])
    part = "{pick(edit rng, parts)} T3N R4W"
    if Reading.of_text("{earlier} {part}") is :readable(_) { continue }

    var later = ""
    for _ in 0..=rng.below(2) {
      later.add(" {pick(edit rng, links)} {pick(edit rng, terms)}")
      later.add(pick(edit rng, ["", "", " T4N R4W"]))
    }

    for rest in ["{part}{later}", "({part}{later})", "({part}){later}", "{part} ({later})"] {
      text = "{earlier} {rest}"
      expect (text, Reading.of_text(text) is :unreadable(_)) == (text, true)
    }
  }
}

test "a township may follow a part that already has its section" {
  text = each(
    "Sec 12 except E2, @, and SW4",
    "Sec 12: N2 NW4, @, and S2 NW4",
    "Sec 12 except E2 and S2, @ (less SE4 Sec 12)",
  )
  expect picture(text.replace("@", "T3N R4W")) == "##.. ##.. .... ...."
}

// ## A "thereof" after another exception

test "neither a comma nor \"less and except\" sets a \"thereof\" apart from the last exception" {
  expect_checked(
    [
      "Sec 12 T3N R4W, except the NE1/4, except the SW1/4 thereof",
      "SE1/4 Sec 12 T3N R4W except the NE1/4 thereof less and except the SW1/4 thereof",
    ],
    "ambiguous",
  )
}

test "a \"thereof\" is read if it's in the first exception, or is set apart from the last" {
  expect_checked(
    [
      "Sec 12 T3N R4W except the NE1/4, and except the SW1/4 thereof",
      "Sec 12 T3N R4W except the NE1/4; except the SW1/4 thereof",
      "Sec 12 T3N R4W except the SW1/4 thereof, except the NE1/4",
      "Sec 12 T3N R4W except the NE1/4 thereof and the SW1/4 thereof",
    ],
    "1/2 NW1/4 and SE1/4 Sec 12 T3N R4W",
  )
}

// The text may go to review. But if it's read, none of the land that was meant is left out.
fn expect_no_claim_hidden(text: Str, meant: Str) {
  claimed = read_description(meant)
  is_hidden = Reading.of_text(text) is :readable(found) and not claimed.is_within(found)
  expect (text, is_hidden) == (text, false)
}

const words_for_except: List<Text> = [
  "except",
  "less",
  "excluding",
  "excepting therefrom",
  "less and except",
  "save & except",
]

// Each has an @ for the exceptions from a part, which is given beside it.
const exception_settings: List<(Text, Text)> = [
  ("Sec 12 T3N R4W @", ""),
  ("T3N R4W, Sec 12: SE4, @", "SE4"),
  ("the S2 (@) and the NE4 of Sec 12 T3N R4W", "S2"),
  ("(all @) of the W2 of Sec 12 T3N R4W", ""),
  ("Secs 1 and 12 T3N R4W except (the N2 @)", "N2"),
]

test "an exception from an exception is never taken from the whole" {
  (except, comma) = (each(words_for_except), each("", ","))
  for outer in plain_parts {
    for inner in plain_parts {
      exceptions = "the {outer}{comma} {except} the {inner} thereof"
      expect_no_claim_hidden(
        "Sec 12 T3N R4W except {exceptions}",
        "Sec 12 T3N R4W except ({outer} except {inner} {outer})",
      )
    }
  }
}

test "a later exception's \"thereof\" means the whole, if the two are set apart" {
  ((setting, whole), except) = (each(exception_settings), each(words_for_except))

  // Each has a # where it could say "thereof".
  later = each("the SW4 #", "(SW4 #)", "N2 of the SW4 # and SE4 SE4 {whole}", "all of SW4 #")
  for earlier in ["NE4 {whole}", "NE4 thereof", "NE4 {whole} (less N2 thereof) less NW4 {whole}"] {
    in_full =
      read_description(setting.replace("@", "less {earlier} less {later.replace("#", whole)}"))
    for link in ["", ",", " and", ", and", " &", ";", "; and", ".", ". And"] {
      text = setting.replace("@", "less {earlier}{link} {except} {later.replace("#", "thereof")}")
      expected = if link is "" | "," {
        Reading.unreadable(:ambiguous)
      } else {
        Reading.readable(in_full)
      }

      expect (text, Reading.of_text(text)) == (text, expected)
    }
  }
}

test "a township sets no exception apart, and nor does its abbreviation's period" {
  link = each(" T3N R4W", ", T3N R4W,", ", all in T3N R4W,", " T3N R4W.", " T3N R4W, 6th P.M.")
  text = "Sec 12 except the NE4{each("", " of Sec 12")}{link} except the SW4 thereof"
  expect read_description(text) fails :ambiguous
}

test "a semicolon or a sentence's period sets an exception apart, on either side of a township" {
  link = each(" T3N R4W;", "; all in T3N R4W,", ". All in T3N R4W", " T3N, Range 4 West.")
  text = "Sec 12 except the NE4{each("", " of Sec 12")}{link} except the SW4 thereof"
  expect picture(text) == "##.. ##.. ..## ..##"
}

test "a \"thereof\" in the first exception from a later exception is read" {
  later = each("the SW4 (less the N2 thereof)", "(the SW4 less the N2 thereof)")
  expect picture("Sec 12 T3N R4W except the NE4 less {later}") == "##.. ##.. #### ..##"
}

// ## A comma after a whole section

test "a section isn't claimed whole when its own parts may follow the comma" {
  expect_checked(
    [
      "T3N R4W, Sec 12, NE1/4 and SE1/4, Sec 13",
      "Secs 11 and 12, T3N R4W, the NE1/4 and SE1/4 of Sec 13, T3N R4W",
    ],
    "ambiguous",
  )
}

test "a section is claimed whole if it says \"all\", or if more than a comma follows it" {
  expect_checked(
    [
      "All of Sec 12, NE1/4 and SE1/4, Sec 13, T3N R4W",
      "Sec 12, and the NE1/4 and SE1/4, Sec 13, T3N R4W",
      "N1/2 and S1/2 Sec 12, NE1/4 and SE1/4, Sec 13, T3N R4W",
      "The E1/2 of Sec 13 and Sec 12, T3N R4W",
    ],
    "3/2 Sec 12 T3N R4W; E1/2 Sec 13 T3N R4W",
  )
}

test "no land is left out of a tract index, which puts each section before its parts" {
  entries = ["", "NE4", "the N2 of the SW4", "NE4 and SE4", "N2 NE4, W2, and the SE4"]
  var listed = List<Text>(), meant = List<Text>()
  for sections in ["Sec 1", "Secs 2 and 3", "Sec 4"] {
    parts = each(entries)
    listed.push(if parts.is_empty() { sections } else { "{sections}, {parts}" })
    meant.push(if parts.is_empty() { sections } else { "{sections}: {parts}" })
  }

  for setting in ["T3N R4W, @", "@, T3N R4W", "@, all in T3N R4W"] {
    expect_no_claim_hidden(setting.replace("@", listed.join(", ")), "T3N R4W {meant.join("; ")}")
  }
}

// Each has an @ for a list whose parts name their sections.
const placed_list_settings: List<Text> = [
  "@ T3N R4W",
  "N2 Sec 1, @ and Sec 2 T3N R4W",
  "Sec 1; (@), T3N R4W",
  "Secs 1, 11, 12, 13 except @ T3N R4W",
]

test "a comma after a whole section means \"and\", unless the section's own parts could follow" {
  (setting, all) = (each(placed_list_settings), each("", "all ", "all of "))
  sections = each("Sec 12", "Secs 11 and 12", "all of Sec 11, Sec 12", "Sec 11 and Sec 12")
  whole = sections.replace("Sec 12", "{all}Sec 12").replace("Secs", "{all}Secs")
  parts: List<Text> = ["NE4", "the north half", "N2 of the NE4", "NE4, NW4"]
  for first in parts + ["all of the NE4", "(NE4 and SW4)"] {
    later = "{first} and SE4 SE4"
    with_and = read_description(setting.replace("@", "{whole} and {later} Sec 13"))
    expected = if all.is_empty() and parts.has(first) {
      Reading.unreadable(:ambiguous)
    } else {
      Reading.readable(with_and)
    }

    for township in ["", " T3N R4W", ", T. 3 N., R. 4 W.", ", all in T3N R4W, 6th P.M."] {
      text = setting.replace("@", "{whole}{township}, {later} Sec 13")
      expect (text, Reading.of_text(text)) == (text, expected)
    }
  }
}

test "a part may follow a section that has its own part, brackets or a break" {
  earlier = each("NE4, Sec 12,", "Sec 12 (except W2 and SE4),", "(Sec 12 less W2 and SE4),")
  expect picture("{earlier} SW4 and NW4 Sec 12 T3N R4W") == "#### #### ##.. ##.."
  expect picture("Sec 11{each(";", ".", " T3N R4W.", ", and")} SW4 and NW4 Sec 12 T3N R4W")
    == "##.. ##.. ##.. ##.."
}

// ## A shared "of" in an exception

test "an item isn't excepted whole when it may share the last one's \"of\"" {
  expect_checked(
    [
      "Sec 12 T3N R4W except the N1/2 of the NE1/4 and NW1/4",
      "Sec 12 T3N R4W except the N1/2 of the NE1/4, the SE1/4 and the NW1/4",
      "Secs 12, 13 and 14 T3N R4W except the N1/2 of Sec 12 and Sec 13",
    ],
    "ambiguous",
  )
}

test "a quarter is whole if it has no \"of\" to share, says \"all\", or isn't excepted" {
  expect_checked(
    [
      "Sec 12 T3N R4W except N1/2 NE1/4 and NW1/4",
      "Sec 12 T3N R4W except the N1/2 of the NE1/4 and all of the NW1/4",
      "Sec 12 T3N R4W except the N1/2 of the NE1/4, and except the NW1/4",
      "The S1/2 of the NE1/4 and S1/2 of Sec 12 T3N R4W",
    ],
    "5/8 S1/2 NE1/4 and S1/2 Sec 12 T3N R4W",
  )
}

test "a section is excepted whole if it says \"all\"" {
  expect_checked(
    ["Secs 12, 13 and 14 T3N R4W except the N1/2 of Sec 12 and all of Sec 13"],
    "3/2 S1/2 Sec 12 T3N R4W; Sec 14 T3N R4W",
  )
}

test "an exception never takes the whole of an item that shares the first one's \"of\"" {
  (setting, of) =
    (each("# except @", "# (less @)", "# less SW4 SW4 Sec 11 less (@)"), each("of", "in"))
  items: List<Text> = each(
    ["NE4", "NW4"],
    ["the north half", "the SE4"],
    ["the NE4", "the SE4", "NW4"],
    ["Sec 12", "Sec 13"],
    ["Sec 12 T3N R4W", "Secs 13 and 14"],
    ["Sec 12", "Sec 13", "Sec 14"],
  )
  template = "{setting.replace("#", "Secs 11, 12, 13, 14")} T3N R4W"
  for part in plain_parts {
    list = "{items[..items.size - 1].join(", ")} and {items[items.size - 1]}"
    in_full = items.map(item => "({part} {of} {item})").join(" and ")
    expect_no_claim_hidden(
      template.replace("@", "the {part} {of} {list}"),
      template.replace("@", in_full),
    )
  }
}

// Each has an @ for a list of parts, and says whether that's inside an exception.
const sides_of_exceptions: List<(Text, Bool)> = [
  ("# except @", true),
  ("(#) (except @)", true),
  ("# less SE4 SE4 SE4 Sec 12 less (@)", true),
  ("# except (# less @)", true),
  ("# except (SE4 SE4 Sec 12 less N2 thereof) and @", true),
  ("@", false),
  ("Sec 1 (except N2) and @", false),
  ("Sec 1 except N2; @", false),
]

// Brackets leave no "of" to share, so they give the land of a list that isn't ambiguous.
fn expect_listed(setting: Str, earlier: Str, link: Str, later: Str, is_ambiguous: Bool) {
  text = setting.replace("@", "{earlier}{link} {later}")
  expected = if is_ambiguous {
    Reading.unreadable(:ambiguous)
  } else {
    Reading.readable(read_description(setting.replace("@", "({earlier}) and ({later})")))
  }

  expect (text, Reading.of_text(text)) == (text, expected)
}

test "a fraction after a fraction of another is whole, unless it's lone and in an exception" {
  (side, is_excepted) = each(sides_of_exceptions)
  setting = "{side.replace("#", "Sec 12").replace("@", "@ of Sec 12")} T3N R4W"
  with_of: List<Text> = [
    "the N2 of the NE4",
    "all of N2 in NE4",
    "N2 of the NW4 NE4",
    "S2 of the NE4 and the N2 of the NE4",
    "(N2 and SW4) of the NE4",
    "N2 of the NE4 (less the W2 thereof)",
    "N2 of the NE4 (less NW4 NE4 of Sec 12)",
  ]
  without_of: List<Text> = [
    "N2 NE4",
    "all of the NE4",
    "(N2 of the NE4)",
    "NE4 (less N2 of the NE4)",
    "N2 of NE4, Sec 12",
  ]
  lone: List<Text> = ["NW4", "the west half", "NW4 (less N2 thereof)", "NW4 and SW4 SW4"]
  for earlier in with_of + without_of {
    for later in lone + ["all of the NW4", "the N2 NW4", "(NW4)", "N2 NW4 and SW4"] {
      is_ambiguous = is_excepted and with_of.has(earlier) and lone.has(later)
      for link in [" and", ", and"] { expect_listed(setting, earlier, link, later, is_ambiguous) }
    }
  }
}

test "a section after a part of one is whole, unless it's in an exception and lacks \"all\"" {
  (side, is_excepted) = each(sides_of_exceptions)
  setting = "{side.replace("#", "Sec 11 and Sec 12 and Secs 13, 14")} T3N R4W"
  parts: List<Text> = [
    "the N2 of Sec 12",
    "N2 Sec 12",
    "N2 and SW4, Secs 11 and 12, T3N R4W",
    "(N2 and SW4) in Sec 12",
    "N2 Sec 12 (less NE4)",
    "N2 (less NE4 of Sec 12)",
  ]
  for earlier in parts + ["Sec 11", "all of Sec 11", "Sec 11 (less N2)", "(N2 of Sec 12)"] {
    for later in ["Sec 13", "Secs 13 and 14", "Sec 13 (less SE4)"] {
      for link in [" and", ", and", ","] {
        expect_listed(setting, earlier, link, later, is_excepted and parts.has(earlier))
      }

      for lead in ["all", "all of", "the S2 of"] {
        expect_listed(setting, earlier, " and", "{lead} {later}", false)
      }
    }
  }
}

test "\"thereof\" says what the next item is a part of, but doesn't end the first one's \"of\"" {
  text = "Sec 12 T3N R4W except the N2 of the NE4 thereof and the NW4"
  expect picture("{text} thereof") == ".... ..## #### ####"
  expect read_description(text) fails :ambiguous
}
