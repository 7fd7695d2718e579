// The second stage of reading a description, which groups its words into fractions, sections,
// townships and the words that connect them. No word is passed over for being unknown.
import ./counties { has_stray_apostrophe }
import ./land { Section, SectionNumber, Township }
import ./parts { Part }
import ./periods { Period, read_period }
import ./problems { Problem }
import ./words { phrases_in, Words }

pub type Token =
  | fraction(Part)
  | sections(List<SectionNumber>)
  | township(Township, Period?)
  | place(List<Section>)  // The next stage makes this out of the two above.
  | all
  | the
  | of
  | conjunction
  | except(is_set_apart: Bool)  // That is, by "and", a semicolon or a sentence's period.
  | thereof
  | comma
  | semicolon  // A period that ends a sentence is one too.
  | colon
  | open
  | close

pub const phrases_for_except: [Str] = ["LESS AND EXCEPT", "SAVE AND EXCEPT", "LESS", "EXCEPT"]
pub const phrases_for_half: [Str] = ["1 / 2", "/ 2", "2", "HALF", "ONE HALF"]
pub const phrases_for_quarter: [Str] = ["1 / 4", "/ 4", "4", "QUARTER", "ONE QUARTER", "ONE FOURTH"]

pub fn tokenize(description: Str) -> List<Token> {
  var input = Words(description), found = List<Token>()

  // Like any unknown symbol, this is reported ahead of the text's other problems.
  if has_stray_apostrophe(input) { fail Problem.unknown_word }

  while not input.is_empty() {
    token = read_token(edit input, found)

    // What leads up to "except", as in "; and except", is summed up in its token.
    while token is :except(_) and found.last() is some(:comma | :semicolon | :conjunction) {
      _ = found.pop()
    }

    found.push(token)
    if token is :township(_, some(period)) and period.read_as(found) is some(punctuation) {
      found.push(punctuation)
    }
  }

  found
}

fn read_token(edit input: Words, earlier: [Token]) -> Token {
  if read_fraction(edit input) is some(part) { return :fraction(part) }
  if input.eat("ALL IN") {
    refuse_all_in_a_part(input)
    return :of
  }

  if input.eat_any(phrases_for_except) {
    _ = input.eat("THEREFROM")
    return :except(ends_in_break(earlier))
  }

  match input.next() else panic("the caller saw another word") {
    "SEC" => :sections(read_section_numbers(edit input) else fail Problem.bad_section)
    "T" => {
      township = read_township(edit input) else fail Problem.bad_township
      :township(township, read_period(edit input))
    }
    "ALL" => :all
    "THE" => :the
    "OF" | "IN" => :of
    "AND" => :conjunction
    "THEREOF" => :thereof
    "," => :comma
    ";" | "." => :semicolon
    ":" => :colon
    "(" => :open
    ")" => :close
    else => fail Problem.unknown_word
  }
}

// Deeds use "all in the SE1/4" both to nest parts in it, and just to say where they lie.
fn refuse_all_in_a_part(after_all_in: Words) {
  start = after_all_in.count_leading([",", "THE"])
  if has_fraction_at(after_all_in, start) { fail Problem.ambiguous }
}

// The break may come before a township, as in "; all in T3N R4W,".
fn ends_in_break(tokens: [Token]) -> Bool {
  tokens.last_where(token => token is not :comma | :of | :township(_, _))
    is some(:conjunction | :semicolon)
}

pub fn has_fraction_at(input: Words, offset: Int) -> Bool {
  ["N", "S", "E", "W"].any(direction => input.has_at(offset, direction))
}

// Returns none if the next word isn't a direction.
fn read_fraction(edit input: Words) -> Part? {
  var part = Part {}
  if input.eat("N") { part.rows.push(:north) } else if input.eat("S") { part.rows.push(:south) }
  if input.eat("E") { part.columns.push(:east) } else if input.eat("W") { part.columns.push(:west) }

  has_size = match part.rows.size + part.columns.size {
    0 => return none
    1 => input.eat_any(phrases_for_half)
    else => input.eat_any(phrases_for_quarter)
  }

  if not has_size { fail Problem.bad_fraction }

  part
}

// Reads a list such as "1, 2, and 12".
fn read_section_numbers(edit input: Words) -> List<SectionNumber>? {
  var numbers = List<SectionNumber>()
  loop {
    _ = numbers.push_unique(try SectionNumber.of(try input.eat_number()))

    separator_size = input.count_leading([",", "AND"])
    if input.number_at(separator_size) is none { return numbers }

    // "1-3" mustn't be taken for sections 1 and 3.
    if separator_size == 0 { return none }
    input.skip(separator_size)
  }
}

// Reads what follows the T of "T3N, R4W, 6th P.M.".
fn read_township(edit input: Words) -> Township? {
  tier = try read_offset(edit input, "N", "S")
  _ = input.eat(",")
  if not input.eat("R") { return none }
  range = try read_offset(edit input, "E", "W")
  skip_meridian(edit input)
  Township { tier, range }
}

fn read_offset(edit input: Words, positive: Str, negative: Str) -> Int? {
  number = try input.eat_number()
  if number <= 0 { return none }
  if input.eat(positive) { number } else if input.eat(negative) { -number } else { none }
}

// Only known names are accepted, so that no other words can hide in front of "Meridian".
const meridians: List<Text> = phrases_in("""
  1 ST, 2 ND, 3 RD, 4 TH, 5 TH, 6 TH, FIRST, SECOND, THIRD, FOURTH, FIFTH, SIXTH, BLACK HILLS,
  BOISE, CHICKASAW, CHOCTAW, CIMARRON, COPPER RIVER, FAIRBANKS, GILA AND SALT RIVER, HUMBOLDT,
  HUNTSVILLE, INDIAN, KATEEL RIVER, LOUISIANA, MICHIGAN, MONTANA, MOUNT DIABLO, MT DIABLO, NAVAJO,
  NEW MEXICO, SALT LAKE, SAN BERNARDINO, SEWARD, ST HELENA, ST STEPHENS, TALLAHASSEE, UINTAH,
  UMIAT, UTE, WASHINGTON, WILLAMETTE, WIND RIVER
  """)

fn skip_meridian(edit input: Words) {
  start = input.count_leading([",", "OF", "THE"])
  end = input.end_of_any(start, meridians) else return
  titles = ["P M", "PRINCIPAL MERIDIAN", "BASE AND MERIDIAN", "MERIDIAN"]
  title = titles.first_where(each => input.has_at(end, each)) else return
  input.skip(end + title.words().count())
}
