// Recognizes the county that may follow a township. It says nothing about the land, so it's passed
// over, and the danger is that a word which does say something is passed over with it.
import ./words { Words }

pub fn skip_county(edit input: Words) {
  start = input.count_leading([",", "IN"])
  if start > 0 and end_of_county(input, start) is some(end) { input.skip(end) }
}

// Returns where a county ends, if one begins at `start`.
fn end_of_county(input: Words, start: Int) -> Int? {
  title = if input.has_at(start, "THE") { start + 1 } else { start }
  if is_title(input, title) and input.has_at(title + 1, "OF") {
    return end_of_name(input, title + 2)
  }

  end = try end_of_name(input, start)
  if is_title(input, end) { end + 1 } else { none }
}

fn is_title(input: Words, at: Int) -> Bool { input.word_at(at) is some("COUNTY" | "PARISH") }

// ## Names

fn end_of_name(input: Words, start: Int) -> Int? {
  if can_be_name(input, start) { start + 1 } else { none }
}

// These are in their usual spellings, so directions, "Township" and "Range" are single letters.
const keywords: [Str] = [
  "ALL", "AND", "COUNTY", "EXCEPT", "HALF", "IN", "LESS", "OF", "PARISH", "QUARTER", "SAVE", "SEC",
  "THE", "THEREFROM", "THEREOF",
]

fn can_be_name(input: Words, at: Int) -> Bool {
  word = input.word_at(at) else return false
  word.size > 1 and word[0].is_letter() and not keywords.has(word)
}
