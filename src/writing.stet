// Writes land as a short description, in the style that reading.stet reads.
import ./land { Land, SectionNumber, Township }
import ./parts { Part }
import ./phrases { Phrase }
import ./shapes { Shape }

// Sections of one township that have the same shape.
data Tract { township: Township, numbers: List<SectionNumber>, shape: Shape }

pub fn describe(described: Land) -> Text {
  tracts_of(described).map(tract => tract_text(tract)).join("; ")
}

fn tracts_of(described: Land) -> List<Tract> {
  var tracts = List<Tract>()
  for section in described.shapes.keys().sorted() {
    shape = described.shape_in(section)
    if edit tracts.last() is some(last)
        and last.township == section.township
        and last.shape == shape {
      last.numbers.push(section.number)
    } else {
      tracts.push(Tract { township: section.township, numbers: [section.number], shape })
    }
  }

  tracts
}

fn tract_text(tract: Tract) -> Text {
  noun = if tract.numbers.size == 1 { "Sec" } else { "Secs" }
  numbers = tract.numbers.map(number => "{number}").join(", ")
  place = "{noun} {numbers} {township_text(tract.township)}"

  found = phrases.phrases_for(tract.shape)
  [only] = found else return "{found.map(phrase => phrase_text(phrase)).join(" and ")} {place}"
  base = if only.part == Part {} { place } else { "{part_text(only.part)} {place}" }
  if only.exceptions.is_empty() { base } else { "{base} {exceptions_text(only)}" }
}

fn phrase_text(phrase: Phrase) -> Text {
  base = part_text(phrase.part)
  if phrase.exceptions.is_empty() { base } else { "{base} ({exceptions_text(phrase)})" }
}

fn exceptions_text(phrase: Phrase) -> Text {
  "except {phrase.exceptions.map(part => part_text(part)).join(" and ")}"
}

// As is the custom, this uses quarters as far as they go, and puts the smallest fraction first.
fn part_text(part: Part) -> Text {
  var fractions = List<Text>()
  for level in reverse 0..max(part.rows.size, part.columns.size) {
    direction = "{part.rows.get(level)?.letter else ""}{part.columns.get(level)?.letter else ""}"
    fractions.push("{direction}1/{2 * direction.size}")
  }

  fractions.join(" ")
}

fn township_text(township: Township) -> Text {
  Township { tier, range } = township
  "T{tier.abs()}{if tier > 0 { "N" } else { "S" }} R{range.abs()}{if range > 0 { "E" } else { "W" }}"
}
