// What it means to announce a document, in the terms that the claims use. None of this is compiled.
part of state

// A reviewer's name, and the line's number.
type LineKey = (Text, Int)

// The parcel and the document that a line is about, if it's saved under this key.
spec fn SavedLine.subject(self, key: LineKey) -> Alert {
  Alert { reviewer: key.0, parcel: @parcel, document: @document }
}

// What there is to announce.
spec type Cause = document(Id, Event) | new_watch(ParcelKey, Land)

// Whether the lines and the open alerts went from `before` to `after` by announcing this.
spec fn is_announced(before: State, after: State, cause: Cause) -> Bool {
  only_adds_lines(before, after)
    and new_lines_are_due(before, after, cause)
    and new_lines_are_in_order(before, after, cause)
    and every alert: Alert {
      if before.topic_due(alert, cause) is not none { has_new_line(before, after, alert) }
    }
    and every alert: Alert {
      after.alerts.row(alert.key()) == alert_left(before, after, alert, cause)
    }
}

// What a reviewer has to be told about one parcel and one document, if anything.
spec fn State.topic_due(self, alert: Alert, cause: Cause) -> Topic? {
  match cause {
    :document(id, event)
      if id == alert.document and @parcels.row(alert.parcel_key()) is some(watched) => match event {
        :review(problem, named) => if named.points_into(watched) { :alert(problem) } else { none }
        :land(claimed) if watched.shares_ground(claimed) => :overlap(watched)
        :land(_) => if @alerts.row(alert.key()) is none { none } else { :cleared }
      }
    :new_watch(parcel, watched)
      if parcel == alert.parcel_key()
        and @calls_for_alert(alert.document, watched)
        and @status_of(alert.document) is some(:in_review(problem)) => :alert(problem)
    else => none
  }
}

spec fn State.calls_for_alert(self, id: Id, watched: Land) -> Bool {
  @documents.row(id) is some(document) and document.alert_for(watched) is not none
}

// An ALERT line opens an alert, and any other line ends it.
spec fn alert_left(before: State, after: State, alert: Alert, cause: Cause) -> Int? {
  match before.topic_due(alert, cause) {
    none => before.alerts.row(alert.key())
    some(:alert(_)) => after.number_of(alert.document)
    some(_) => none
  }
}

spec fn State.number_of(self, id: Id) -> Int { @documents.row(id)?.number else 0 }

spec fn State.last_number(self, reviewer: Text) -> Int { @line_counts.row(reviewer) else 0 }

spec fn is_new(before: State, after: State, key: LineKey) -> Bool {
  before.last_number(key.0) < key.1 <= after.last_number(key.0)
}

// A reviewer's new lines take their next numbers, and no other line is added, edited or
// removed.
spec fn only_adds_lines(before: State, after: State) -> Bool {
  every reviewer: Text { before.last_number(reviewer) <= after.last_number(reviewer) }
    and every key: LineKey {
      if is_new(before, after, key) {
        before.lines.row(key) is none and after.lines.row(key) is not none
      } else {
        identical(after.lines.row(key), before.lines.row(key))
      }
    }
}

spec fn new_lines_are_due(before: State, after: State, cause: Cause) -> Bool {
  every key: LineKey {
    if is_new(before, after, key) and after.lines.row(key) is some(line) {
      identical(before.topic_due(line.subject(key), cause), some(line.topic))
    }
  }
}

// So no parcel has two about one document, and other reviewers have no say in the order.
spec fn new_lines_are_in_order(before: State, after: State, cause: Cause) -> Bool {
  every one: LineKey {
    every other: LineKey {
      if is_new(before, after, one)
          and is_new(before, after, other)
          and one.0 == other.0
          and one.1 < other.1
          and after.lines.row(one) is some(earlier)
          and after.lines.row(other) is some(later) {
        before.comes_first(earlier, later, cause)
      }
    }
  }
}

// A document's lines go by parcel name, and a new watch's go by their documents' ages.
spec fn State.comes_first(self, one: SavedLine, other: SavedLine, cause: Cause) -> Bool {
  match cause {
    :document(_, _) => one.parcel < other.parcel
    :new_watch(_, _) =>
      (@number_of(one.document), one.document) < (@number_of(other.document), other.document)
  }
}

spec fn has_new_line(before: State, after: State, about: Alert) -> Bool {
  any key: LineKey {
    key.0 == about.reviewer
      and is_new(before, after, key)
      and after.lines.row(key) is some(line)
      and line.parcel == about.parcel
      and line.document == about.document
  }
}
