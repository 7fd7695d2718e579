// Each reviewer's numbered lines, which are kept and sent again until they're acknowledged.
part of state

// What a reviewer is told about a document and one of their parcels.
pub type News =
  | claimed(overlap: Land)
  | possible(overlap: Land)
  | alert(Problem, words: Text)
  | cleared(Status)

pub data NumberedLine { document: Id, parcel: Id, news: News }

fn State.add_line(edit self, reviewer: Str, take found: SavedLine) {
  number = @line_count(reviewer) + 1
  @line_counts.put(reviewer, number)
  @lines.insert((reviewer, number), found)
}

pub fn State.line_count(self, reviewer: Str) -> Size { @line_counts.get(reviewer) else 0 }

// Returns the reviewer's first unacknowledged line with a higher number.
pub fn State.line_after(self, reviewer: Str, number: Int) -> (Int, NumberedLine)? {
  claim if result is some((found, line)) {
    found > number and @lines.row((reviewer, found)) is some(saved) and @is_told_by(saved, line)
  }

  // None is passed over.
  claim every key: LineKey {
    if key.0 == reviewer and key.1 > number and @lines.row(key) is not none {
      result is some((found, _)) and found <= key.1
    }
  }

  var later = @lines.all().under(reviewer).after((reviewer, number))
  row = try later.next()
  saved = row.value()
  (
    row.key().1,
    NumberedLine { document: saved.document, parcel: saved.parcel, news: @news_of(saved) },
  )
}

spec fn State.is_told_by(self, saved: SavedLine, line: NumberedLine) -> Bool {
  line.document == saved.document
    and line.parcel == saved.parcel
    and @documents.row(saved.document) is some(document)
    and match (saved.topic, document.status, line.news) {
      (:overlap(watched), :published(claimed) | :corrected(claimed), :claimed(overlap))
        | (:overlap(watched), :located(claimed), :possible(overlap)) =>
          is_shared(overlap, watched, claimed)
      (:alert(problem), _, :alert(told, words)) => told == problem and words == document.description
      (:cleared, status, :cleared(told)) => identical(told, status)
      else => false
    }
}

spec fn is_shared(overlap: Land, watched: Land, claimed: Land) -> Bool {
  every section: Section {
    every spot: Spot {
      overlap.covers(section, spot)
        == (watched.covers(section, spot) and claimed.covers(section, spot))
    }
  }
}

fn State.news_of(self, saved: SavedLine) -> News {
  document = @documents.get(saved.document) else panic("a line's document is kept")
  match (saved.topic, document.status) {
    (:overlap(watched), :published(claimed) | :corrected(claimed)) =>
      :claimed(watched.overlap(claimed))
    (:overlap(watched), :located(within)) => :possible(watched.overlap(within))
    (:overlap(_), _) => panic("a document that overlaps a parcel has land")
    (:alert(problem), _) => :alert(problem, document.description)
    (:cleared, status) => :cleared(status)
  }
}

fn State.acknowledge(edit self, reviewer: Str, number: Int) {
  claim @lines.differs_only_at(old @lines, (reviewer, number))
  claim succeeds == (1 <= number <= (old self).last_number(reviewer))
  claim if succeeds { not @lines.has((reviewer, number)) }

  if not 1 <= number <= @line_count(reviewer) { fail Refusal.not_found }
  @lines.remove((reviewer, number))
}
