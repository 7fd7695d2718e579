// The first stage of searching a text that can't be read, which sorts its words by what they could
// add to the name of a section, a township or a range. Unlike tokens.stet, it refuses nothing.
// The later stages are remarks.stet, names.stet and mentions.stet.
import ./tokens { phrases_for_half, phrases_for_quarter }
import ./words { Words }

// A tier is the T3N of a township, and a range is its R4W.
pub type Kind = section | tier | range

pub type Clue =
  | heading(Kind)
  | number(values: List<Int>)  // "Three (4)" has two, and a hundred or more in words has none.
  | direction(Kind, sign: Int)
  | conjunction
  | comma
  | colon
  | open
  | close
  | dash
  | through
  | of
  | lot
  | other

const phrases_for_inclusive: [Str] = [
  "BOTH INCLUSIVE", "BOTH - INCLUSIVE", "ALL INCLUSIVE", "ALL - INCLUSIVE",
]

pub fn find_clues(text: Str) -> List<Clue> {
  var input = Words.of_any_text(text), found = List<Clue>()
  while not input.is_empty() {
    clue = read_clue(edit input) else continue
    if clue is :direction(_, _) and found.last() is some(:dash) { _ = found.pop() }
    if clue is :close and unwrap_number(edit found) { continue }
    found.push(clue)
  }

  found
}

// Brackets that only give a number are a way to spell it, as in "Three (3)", "Range Four (4 West)"
// and "Section (12)". Drops the latest opening bracket if it's one of those, and says whether it
// was.
fn unwrap_number(edit found: List<Clue>) -> Bool {
  size = found.size
  match found {
    [.., :number(_), :open, :number(again)] => {
      if edit found[size - 3] is :number(values) { values.extend(again) }
      found.truncate(size - 2)
    }
    [.., :heading(_), :number(first), :open, :number(again), :direction(_, _)] if first == again =>
      found.remove_range(size - 3, size - 1)
    [.., before, :open, :number(_)] if before is not :direction(_, _) => _ = found.remove(size - 2)
    else => return false
  }

  true
}

// Returns none for a word that makes no difference.
fn read_clue(edit input: Words) -> Clue? {
  if is_at_meridian(input) {
    input.skip(2)
    return :other
  }

  if input.peek() is some("BOTH" | "ALL") and input.eat_any(phrases_for_inclusive) {
    return :conjunction
  }

  if read_number(edit input) is some(values) { return :number(values) }
  match input.next() else panic("the caller saw another word") {
    "SEC" | "SECT" | "SECTS" => :heading(:section)
    "T" | "TOWNSHIPS" | "TWPS" | "TWN" | "TP" => :heading(:tier)
    "R" | "RANGES" | "RNGS" | "RGES" => :heading(:range)
    "N" => read_direction(edit input, :tier, 1)
    "S" => read_direction(edit input, :tier, -1)
    "E" => read_direction(edit input, :range, 1)
    "W" => read_direction(edit input, :range, -1)
    "AND" | "OR" | "/" | "ALSO" | "INCLUDING" | "INCLUSIVE" => :conjunction
    "," | ";" | "." => :comma
    ":" => :colon
    "(" => :open
    ")" => :close
    "-" => :dash
    "THROUGH" | "THRU" | "TO" => :through
    "OF" | "IN" => :of
    "LOT" | "BLOCK" | "TRACT" => :lot
    "NO" | "NOS" | "NUMBER" | "NUMBERS" | "NUMBERED" => none
    else => :other
  }
}

// The 6 of "R4W, 6th P.M." isn't another range.
fn is_at_meridian(input: Words) -> Bool {
  input.word_at(1) is some("ST" | "ND" | "RD" | "TH")
    and input.number_at(0) is not none
    and ["P M", "PRINCIPAL", "BASE", "MERIDIAN"].any(title => input.has_at(2, title))
}

// ## Directions

// One that begins a fraction, as in "R4 W1/2" or "T3 NE1/4", may not be the township's.
fn read_direction(edit input: Words, kind: Kind, sign: Int) -> Clue {
  is_corner = kind is :tier
    and input.peek() is some("E" | "W")
    and not phrases_for_half.any(phrase => input.has_at(1, phrase))
  if is_corner {
    input.skip(1)
    _ = eat_size(edit input, phrases_for_quarter)
    return :other
  }

  if eat_size(edit input, phrases_for_half) { :other } else { :direction(kind, sign) }
}

fn eat_size(edit input: Words, phrases: [Str]) -> Bool {
  // The 4 of "NW 4-3N-4W" is a section.
  begins_short_form =
    input.number_at(0) is not none and input.has_at(1, "-") and input.number_at(2) is not none
  not begins_short_form and not is_at_meridian(input) and input.eat_any(phrases)
}

// ## Numbers

const ones: [Str] = ["ONE", "TWO", "THREE", "FOUR", "FIVE", "SIX", "SEVEN", "EIGHT", "NINE"]

const teens: [Str] = [
  "TEN", "ELEVEN", "TWELVE", "THIRTEEN", "FOURTEEN", "FIFTEEN", "SIXTEEN", "SEVENTEEN", "EIGHTEEN",
  "NINETEEN",
]

const tens: [Str] = ["TWENTY", "THIRTY", "FORTY", "FIFTY", "SIXTY", "SEVENTY", "EIGHTY", "NINETY"]

fn read_number(edit input: Words) -> List<Int>? {
  if input.peek() is some(word) and word[0].is_digit() {
    // One that's too long can still end a run.
    number = word.to_int() else Int.max_value()
    input.skip(1)
    return [number]
  }

  number = read_spelled_number(edit input)

  // "Township One Hundred Three" mustn't be taken for township 1.
  if input.peek() is some("HUNDRED" | "-")
      and input.eat_any(["HUNDRED AND", "HUNDRED", "- HUNDRED"]) {
    _ = read_spelled_number(edit input)
    return []
  }

  [try number]
}

fn read_spelled_number(edit input: Words) -> Int? {
  if eat_one_of(edit input, ones) is some(at) { return at + 1 }
  if eat_one_of(edit input, teens) is some(at) { return at + 10 }

  round = 10 * (try eat_one_of(edit input, tens)) + 20
  if input.has_at(0, "-") and ones.any(word => input.has_at(1, word)) { input.skip(1) }
  if eat_one_of(edit input, ones) is some(at) { round + at + 1 } else { round }
}

// Reads the next word if it's one of these, and returns which.
fn eat_one_of(edit input: Words, choices: [Str]) -> Int? {
  at = try choices.find(try input.peek())
  input.skip(1)
  at
}
