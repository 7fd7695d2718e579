// The first stage of reading a description, which splits it into words, numbers and punctuation,
// and gives each one spelling.
import ./problems { Problem }

const letters = ascii_set_where(byte => byte is 'A'..='Z')
const digits = ascii_set_where(byte => byte is '0'..='9')
const punctuation = ascii_set(",;:()/&")

// A period after any other word ends a sentence.
const abbreviations: List<Text> =
  "N S E W NE NW SE SW QTR SEC SECS T TWP R RNG RGE P M PM MT ST STE".words().map(word => copy word)

fn usual_spelling(word: Str) -> Str {
  match word {
    "NORTH" => "N"
    "SOUTH" => "S"
    "EAST" => "E"
    "WEST" => "W"
    "NE" | "NORTHEAST" => "N E"
    "NW" | "NORTHWEST" => "N W"
    "SE" | "SOUTHEAST" => "S E"
    "SW" | "SOUTHWEST" => "S W"
    "QTR" => "QUARTER"
    "SECTION" | "SECTIONS" | "SECS" => "SEC"
    "TOWNSHIP" | "TWP" => "T"
    "RANGE" | "RNG" | "RGE" => "R"
    "EXCEPTING" | "EXCLUDING" => "EXCEPT"
    "PM" => "P M"
    "&" => "AND"
    else => word
  }
}

// An abbreviation's period is kept with its word, and any other is a word of its own.
data Word {
  text: Text,
  has_period: Bool = false,
  is_initial: Bool = false,  // It was written as one character, as "N" is and "North" isn't.
}

// Splits a list that's separated by commas.
pub fn phrases_in(list: Str) -> List<Text> { list.split(',').map(phrase => copy phrase.trim()) }

pub type Words {
  rest: Deque<Word>,  // The words that haven't been read yet.
  pub readonly last_had_period: Bool = false,
}

pub fn Words.new(description: Str) -> Words {
  text = in_capitals(description).replace("’", "'")
  var found = Deque<Word>(), previous = "", at = 0
  while at < text.size {
    var end = end_of_word(text, at)
    if is_apostrophe(text, end) { end = end_of_word(text, end + 1) }
    word = text.slice(at, end) else fail Problem.unknown_word

    if is_alphanumeric(text[at]) or punctuation.has(text[at]) {
      for spelled in usual_spelling(word).words() {
        found.push_back(Word { text: spelled, is_initial: word.size == 1 })
      }
    } else if word == "." {
      if abbreviations.has(previous) and edit found.last() is some(abbreviation) {
        abbreviation.has_period = true
      } else {
        found.push_back(Word { text: "." })
      }
    } else if not word.is_blank() and not is_hyphen(text, at) {
      fail Problem.unknown_word
    }

    previous = word
    at = end
  }

  Words { rest: found }
}

// Splits a text that may not be a description at all. Unlike `Words.new`, it passes over unknown
// symbols, and keeps a dash as a word.
pub fn Words.of_any_text(original: Str) -> Words {
  var text = in_capitals(original)
  for (written, usual) in loose_spellings { text = text.replace(written, usual) }

  var found = Deque<Word>(), previous = "", at = 0
  while at < text.size {
    end = if is_run_together(text, at) { at + 1 } else { end_of_word(text, at) }
    word = text.slice(at, end) else ""  // This is one byte of a longer character.

    // Any short word may be an abbreviation.
    is_full_stop = word == "." and not (1 <= previous.size <= 4 and letters.has(previous[0]))
    if is_alphanumeric(text[at]) or punctuation.has(text[at]) or word == "-" or is_full_stop {
      for spelled in usual_spelling(word).words() { found.push_back(Word { text: spelled }) }
    }

    previous = word
    at = end
  }

  Words { rest: found }
}

const loose_spellings: List<(Text, Text)> = [
  ("§", " SEC "),
  ("(S)", " "),
  ("[", "("),
  ("]", ")"),
  ("\{", "("),
  ("}", ")"),
  ("\u{2010}", "-"),
  ("\u{2011}", "-"),
  ("\u{2012}", "-"),
  ("\u{2013}", "-"),
  ("\u{2014}", "-"),
  ("\u{2212}", "-"),
  ("-EAST", " EAST"),
  ("-WEST", " WEST"),
  ("-HALF", " HALF"),
  ("-QUARTER", " QUARTER"),
  ("-FOURTH", " FOURTH"),
]

// Whether a number's direction runs into the next word, as the N of "T3NR4W" does.
fn is_run_together(text: Str, at: Int) -> Bool {
  at > 0
    and digits.has(text[at - 1])
    and text[at] is 'N' | 'S' | 'E' | 'W'
    and usual_spelling(text[at + 1..text.skip(at, letters)]) is "SEC" | "R"
}

fn in_capitals(text: Str) -> Text {
  text.upper_ascii().replace("½", " 1/2 ").replace("¼", " 1/4 ").replace("\u{a0}", " ")
}

fn end_of_word(text: Str, at: Int) -> Int {
  max(text.skip(at, letters), max(text.skip(at, digits), at + 1))
}

fn is_alphanumeric(byte: u8) -> Bool { letters.has(byte) or digits.has(byte) }

// A hyphen joins words, as in "one-half". A dash that stands apart might mean "except".
fn is_hyphen(text: Str, at: Int) -> Bool {
  0 < at < text.size - 1
    and text[at] == '-'
    and is_alphanumeric(text[at - 1])
    and is_alphanumeric(text[at + 1])
}

// An apostrophe is inside a word, as in "O'Brien". After a number, the same mark means feet.
fn is_apostrophe(text: Str, at: Int) -> Bool {
  0 < at < text.size - 1
    and text[at] == '\''
    and letters.has(text[at - 1])
    and letters.has(text[at + 1])
}

pub fn Words.is_empty(self) -> Bool { @rest.is_empty() }

pub fn Words.next(edit self) -> Text? {
  Word { text, has_period, is_initial: _ } = try @rest.pop_front()
  @last_had_period = has_period
  text
}

// Returns whether a phrase comes next, once `offset` words have been passed over.
pub fn Words.has_at(self, offset: Int, phrase: Str) -> Bool {
  var at = offset
  for word in phrase.words() {
    if at >= @rest.size or @rest[at].text != word { return false }
    at += 1
  }

  true
}

// Returns the offset after the first of these phrases that's at `offset`.
pub fn Words.end_of_any(self, offset: Int, phrases: [Text]) -> Int? {
  offset + (try phrases.first_where(phrase => @has_at(offset, phrase))).words().count()
}

// Returns how many of these words come next, in this order. Any of them may be left out.
pub fn Words.count_leading(self, optional: [Str]) -> Int {
  var count = 0
  for word in optional {
    if @has_at(count, word) { count += 1 }
  }

  count
}

pub fn Words.peek(self) -> Str? { (try @rest.first()).text[..] }

pub fn Words.word_at(self, offset: Int) -> Str? { (try @rest.get(offset)).text[..] }

pub fn Words.is_initial_at(self, offset: Int) -> Bool {
  @rest.get(offset) is some(word) and word.is_initial
}

pub fn Words.number_at(self, offset: Int) -> Int? { (try @rest.get(offset)).text.to_int() }

pub fn Words.skip(edit self, count: Int) {
  for _ in 0..count { _ = @next() }
}

// Reads a phrase if it comes next, and returns whether it did.
pub fn Words.eat(edit self, phrase: Str) -> Bool {
  if not @has_at(0, phrase) { return false }
  @skip(phrase.words().count())
  true
}

// Reads the first of these phrases that comes next.
pub fn Words.eat_any(edit self, phrases: [Str]) -> Bool {
  for phrase in phrases {
    if @eat(phrase) { return true }
  }

  false
}

pub fn Words.eat_number(edit self) -> Int? {
  number = try @number_at(0)
  @skip(1)
  number
}
