// Recognizes the county and state that may follow a township. They say nothing about the land, so
// they're passed over. The danger is that a word which does say something is passed over with them.
import ./words { phrases_in, Words }

pub fn skip_county(edit input: Words) {
  start = input.count_leading([",", "IN"])
  if start == 0 { return }
  input.skip(end_of_county(input, start) else return)
  skip_state(edit input)
}

// Returns where a county ends, if one begins at `start`.
fn end_of_county(input: Words, start: Int) -> Int? {
  title = if input.has_at(start, "THE") { start + 1 } else { start }
  if is_title(input, title) and input.has_at(title + 1, "OF") {
    return end_of_name(input, title + 2)
  }

  end = try end_of_name(input, start)
  if is_title(input, end) { end + 1 } else { none }
}

fn is_title(input: Words, at: Int) -> Bool { input.word_at(at) is some("COUNTY" | "PARISH") }

// ## Names

fn end_of_name(input: Words, start: Int) -> Int? {
  if can_be_name(input, start) { start + 1 } else { none }
}

// These are in their usual spellings, so directions, "Township" and "Range" are single letters.
const keywords: [Str] = [
  "ALL", "AND", "COUNTY", "EXCEPT", "HALF", "IN", "LESS", "OF", "PARISH", "QUARTER", "SAVE", "SEC",
  "THE", "THEREFROM", "THEREOF",
]

fn can_be_name(input: Words, at: Int) -> Bool {
  word = input.word_at(at) else return false
  word.size > 1 and word[0].is_letter() and not keywords.has(word)
}

// ## States

const states: List<Text> = phrases_in("""
  ALABAMA, ALASKA, ARIZONA, ARKANSAS, CALIFORNIA, COLORADO, CONNECTICUT, DELAWARE, FLORIDA, GEORGIA,
  HAWAII, IDAHO, ILLINOIS, INDIANA, IOWA, KANSAS, KENTUCKY, LOUISIANA, MAINE, MARYLAND,
  MASSACHUSETTS, MICHIGAN, MINNESOTA, MISSISSIPPI, MISSOURI, MONTANA, NEBRASKA, NEVADA,
  NEW HAMPSHIRE, NEW JERSEY, NEW MEXICO, NEW YORK, N CAROLINA, N DAKOTA, OHIO, OKLAHOMA, OREGON,
  PENNSYLVANIA, RHODE ISLAND, S CAROLINA, S DAKOTA, TENNESSEE, TEXAS, UTAH, VERMONT, VIRGINIA,
  WASHINGTON, W VIRGINIA, WISCONSIN, WYOMING
  """)

fn skip_state(edit input: Words) {
  if not input.has_at(0, ",") { return }
  start = if input.has_at(1, "STATE OF") { 3 } else { 1 }
  if input.is_initial_at(start) { return }
  input.skip(input.end_of_any(start, states) else return)
}
