// The whole rule for a period after a township, or after its meridian, county or state.
//
// - One that isn't an abbreviation's ends the sentence, and so the tract.
// - An abbreviation's period ends it too, if land follows at once.
// - An abbreviation's period is in doubt if a sentence may begin with "And" or with a county just
//   after it. The tract is read on, but it's ambiguous if it has an exception.
// - A township that heads its sections has no tract to end, so none of this applies to it.
import ./counties { county_size }
import ./problems { Problem }
import ./tokens { has_fraction_at, phrases_for_except, Token }
import ./words { Words }

pub type Period = ends_sentence | in_doubt

// Reads what's left of a township after its meridian. A county is passed over here, since a period
// may stand on either side of it. Returns none if there's no period, or it only marks an
// abbreviation.
pub fn read_period(edit input: Words) -> Period? {
  county = county_size(input)
  before_county = abbreviations_period(input, county)
  input.skip(county)
  if input.eat(".") { return :ends_sentence }
  abbreviations_period(input, 0) else before_county
}

// Only the words after it can tell what it means. The first `county` of those are a county's.
fn abbreviations_period(input: Words, county: Int) -> Period? {
  if not input.last_had_period { return none }
  if has_land_at(input, 0) { return :ends_sentence }

  may_begin_sentence = match input.peek() {
    // "And except" belongs to the tract before it, whether or not a sentence ended.
    some("AND") => not phrases_for_except.any(phrase => input.has_at(1, phrase))

    // In "R4W. In Adams County, the E1/2", the county may be this tract's or the next one's.
    some("IN") => leads_to_land(input, county)
    else => false
  }

  if may_begin_sentence { :in_doubt } else { none }
}

fn leads_to_land(input: Words, offset: Int) -> Bool {
  var at = offset
  while input.word_at(at) is some("," | ":" | "AND" | "(") { at += 1 }
  has_land_at(input, at)
}

fn has_land_at(input: Words, offset: Int) -> Bool {
  input.word_at(offset) is some("THE" | "ALL" | "SEC") or has_fraction_at(input, offset)
}

// Returns the punctuation that a period is read as. `so_far` ends with its township, and begins
// with one if the townships are headings.
pub fn Period.read_as(self, so_far: [Token]) -> Token? {
  match self {
    :ends_sentence => if so_far is [:township(_, _), ..] { :comma } else { :semicolon }
    :in_doubt => none
  }
}

// Whether a sentence ended only matters to an exception, which doesn't reach into another tract.
// This takes the tokens from townships.stet, where the tracts are settled and headings are gone.
pub fn refuse_exception_across_doubtful_period(located: [Token]) {
  for tract in located.split_where(token => token is :semicolon) {
    if tract.any(token => token is :township(_, some(:in_doubt)))
        and tract.any(token => token is :except(_)) {
      fail Problem.ambiguous
    }
  }
}
