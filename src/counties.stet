// Recognizes the county and state that may follow a township. They say nothing about the land, so
// they're passed over. The danger is that a word which does say something is passed over with them.
import ./words { phrases_in, Words }

// Returns how many of the next words give a county and its state, with the comma or "in" before
// them.
pub fn county_size(input: Words) -> Int {
  start = input.count_leading([",", "IN"])
  if start == 0 { return 0 }
  end = end_of_county(input, start) else return 0
  end_of_state(input, end) else end
}

// Returns where a county ends, if one begins at `start`.
fn end_of_county(input: Words, start: Int) -> Int? {
  // This spares most townships a search through the names.
  if not any at in start..=start + max_name_words { is_title(input, at) } { return none }

  title = if input.has_at(start, "THE") { start + 1 } else { start }
  if is_title(input, title) and input.has_at(title + 1, "OF") {
    return end_of_name(input, title + 2)
  }

  end = try end_of_name(input, start)
  if is_title(input, end) { end + 1 } else { none }
}

fn is_title(input: Words, at: Int) -> Bool { input.word_at(at) is some("COUNTY" | "PARISH") }

// ## Names

const max_name_words = 4  // This is the size of the longest of `whole_names`.

// A name has at most one unknown word, or "outside Adams County" and "County of Weld and Outlot B"
// would be names too.
fn end_of_name(input: Words, start: Int) -> Int? {
  if input.end_of_any(start, whole_names) is some(end) { return end }
  if input.end_of_any(start, first_words) is some(last) and can_be_name(input, last) {
    return last + 1
  }

  if can_be_name(input, start) { start + 1 } else { none }
}

// Any word may follow one of these. So none can be a county's whole name, as "Grand" is, or the
// "minus" of "County of Grand minus Sec 16" would be lost. README.md gives both lists.
const first_words: List<Text> = phrases_in("""
  ANNE, BEAR, BEN, BIG, BLACK, BLUE, BON, BOX, BUENA, CAPE, CERRO, CLEAR, CONTRA, CROW, DE, DEAF,
  DEER, DEL, DES, DONA, DU, EAU, EL, FALL, FORT, GOLDEN, GRAYS, HOT, INDIAN, JEFF, JIM, JO, JUDITH,
  KEYA, KIT, LA, LAS, LE, LITTLE, LIVE, LOS, MC, MILLE, NEW, NEZ, OGLALA, OTTER, PALM, PALO, PEARL,
  PEND, POINTE, POWDER, PRESQUE, PRINCE, QUEEN, RED, RIO, ROGER, SAINT, SAINTE, SALT, SAN, SANTA,
  SCOTTS, SILVER, ST, STE, SWEET, TOM, TWIN, VAL, VAN, WALLA, YELLOW
  """)

const whole_names: List<Text> = phrases_in("""
  CHARLES CITY, CHARLES MIX, E BATON ROUGE, E CARROLL, E FELICIANA, FOND DU LAC, GRAND FORKS,
  GRAND ISLE, GRAND TRAVERSE, GREEN LAKE, HOOD RIVER, ISLE OF WIGHT, JAMES CITY, JEFFERSON DAVIS,
  KING AND QUEEN, KING GEORGE, KING WILLIAM, LAC QUI PARLE, LAKE OF THE WOODS, LEWIS AND CLARK,
  MIAMI DADE, ROCK ISLAND, SAINT JOHN THE BAPTIST, SAN LUIS OBISPO, ST JOHN THE BAPTIST,
  W BATON ROUGE, W CARROLL, W FELICIANA, WHITE PINE
  """)

// These are in their usual spellings, so directions, "Township" and "Range" are single letters.
const keywords: [Str] = [
  "ALL", "AND", "COUNTY", "EXCEPT", "HALF", "IN", "LESS", "OF", "PARISH", "QUARTER", "SAVE", "SEC",
  "THE", "THEREFROM", "THEREOF",
]

fn can_be_name(input: Words, at: Int) -> Bool {
  word = input.word_at(at) else return false
  word.size > 1 and word[0].is_letter() and not keywords.has(word)
}

// Only a county's name may have an apostrophe.
pub fn has_stray_apostrophe(input: Words) -> Bool {
  var at = 0
  while input.word_at(at) is some(word) {
    if word.contains("'") and not is_in_county(input, at) { return true }
    at += 1
  }

  false
}

// A name's unknown word has at most three before it, as in "County of Prince George's".
fn is_in_county(input: Words, at: Int) -> Bool {
  any start in max(at - 3, 0)..=at { end_of_county(input, start) is some(end) and end > at }
}

// ## States

const states: List<Text> = phrases_in("""
  ALABAMA, ALASKA, ARIZONA, ARKANSAS, CALIFORNIA, COLORADO, CONNECTICUT, DELAWARE, FLORIDA, GEORGIA,
  HAWAII, IDAHO, ILLINOIS, INDIANA, IOWA, KANSAS, KENTUCKY, LOUISIANA, MAINE, MARYLAND,
  MASSACHUSETTS, MICHIGAN, MINNESOTA, MISSISSIPPI, MISSOURI, MONTANA, NEBRASKA, NEVADA,
  NEW HAMPSHIRE, NEW JERSEY, NEW MEXICO, NEW YORK, N CAROLINA, N DAKOTA, OHIO, OKLAHOMA, OREGON,
  PENNSYLVANIA, RHODE ISLAND, S CAROLINA, S DAKOTA, TENNESSEE, TEXAS, UTAH, VERMONT, VIRGINIA,
  WASHINGTON, W VIRGINIA, WISCONSIN, WYOMING
  """)

// Returns where a state ends, if the comma before one is at `comma`.
fn end_of_state(input: Words, comma: Int) -> Int? {
  if not input.has_at(comma, ",") { return none }
  start = if input.has_at(comma + 1, "STATE OF") { comma + 3 } else { comma + 1 }
  if input.is_initial_at(start) { return none }
  input.end_of_any(start, states)
}
