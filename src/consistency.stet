// What every change keeps true of the saved state. None of this is compiled.
part of state

spec fn State.is_consistent(self) -> Bool {
  @lines_are_sound() and @documents_are_numbered() and @alerts_are_sound()
}

pub proof fn new_state_is_consistent() { claim State {}.is_consistent() }

// So a new line's number is always free, and every overlap has some land to describe.
spec fn State.lines_are_sound(self) -> Bool {
  every key: LineKey {
    if @lines.row(key) is some(line) {
      1 <= key.1 <= @last_number(key.0)
        and (line.topic is not :overlap(_)
          or (line.topic is :overlap(watched)
            and @land_of(line.document) is some(claimed)
            and watched.shares_ground(claimed)))
    }
  }
}

// The review channel is followed by number, so two documents with the same one would hide one.
spec fn State.documents_are_numbered(self) -> Bool {
  every id: Id {
    if @documents.row(id) is some(document) {
      1 <= document.number <= @documents.count_in(:all) and every other: Id {
        other == id or @documents.row(other)?.number != document.number
      }
    }
  }
}

// So an open alert can always be ended.
spec fn State.alerts_are_sound(self) -> Bool {
  every alert: Alert {
    if @alerts.row(alert.key()) is some(number) {
      @is_undecided(alert) and number == @number_of(alert.document)
    }
  }
}

// Whether the parcel is watched and the document is in review.
spec fn State.is_undecided(self, alert: Alert) -> Bool {
  @parcels.row(alert.parcel_key()) is not none and @is_in_review(alert.document)
}

spec fn State.land_of(self, id: Id) -> Land? {
  if @status_of(id) is some(:published(claimed))
      | some(:corrected(claimed))
      | some(:located(claimed)) {
    claimed
  } else {
    none
  }
}

// A document is announced in the same change that gives it land, and never again.
spec fn is_announced_once(before: State, after: State) -> Bool {
  every id: Id {
    if before.land_of(id) is none and after.land_of(id) is some(claimed) {
      is_announced(before, after, :document(id, :land(claimed)))
    }
  }
    and every key: LineKey {
      if before.lines.row(key) is none
          and after.lines.row(key) is some(line)
          and line.topic is :overlap(_) {
        before.land_of(line.document) is none and after.land_of(line.document) is not none
      }
    }
}

// A parcel is alerted in the change that first has it watched while a document in review points at
// it, and at no other time.
spec fn is_alerted_once(before: State, after: State) -> Bool {
  every alert: Alert {
    if is_newly_pointed_at(before, after, alert) {
      after.alerts.row(alert.key()) is not none and has_new_line(before, after, alert)
    } else {
      after.alerts.row(alert.key()) is none or before.alerts.row(alert.key()) is not none
    }
  }
    and every key: LineKey {
      if is_new(before, after, key) and after.lines.row(key) is some(line) {
        (line.topic is :alert(_)) == is_newly_pointed_at(before, after, line.subject(key))
      }
    }
}

spec fn is_newly_pointed_at(before: State, after: State, alert: Alert) -> Bool {
  not before.is_undecided(alert)
    and after.parcels.row(alert.parcel_key()) is some(watched)
    and after.calls_for_alert(alert.document, watched)
}

// An alert stays open until its parcel is unwatched, or until its document leaves review, which
// gives it a line. CLEARED is only ever such a line, for a parcel that the clerk's land misses.
spec fn alerts_end_rightly(before: State, after: State) -> Bool {
  every alert: Alert {
    if before.alerts.row(alert.key()) is not none
        and after.parcels.row(alert.parcel_key()) is not none {
      if after.is_in_review(alert.document) {
        after.alerts.row(alert.key()) is not none
      } else {
        after.alerts.row(alert.key()) is none and has_new_line(before, after, alert)
      }
    }
  }
    and every key: LineKey {
      if is_new(before, after, key)
          and after.lines.row(key) is some(line)
          and line.topic is :cleared {
        before.alerts.row(line.subject(key).key()) is not none
          and not after.is_in_review(line.document)
          and after.parcels.row((key.0, line.parcel)) is some(watched)
          and not (after.land_of(line.document) is some(claimed) and watched.shares_ground(claimed))
      }
    }
}

// No change gives a parcel two lines about one document.
spec fn says_nothing_twice(before: State, after: State) -> Bool {
  every one: LineKey {
    every other: LineKey {
      if is_new(before, after, one)
          and is_new(before, after, other)
          and one.0 == other.0
          and one.1 < other.1
          and after.lines.row(one) is some(earlier)
          and after.lines.row(other) is some(later) {
        earlier.parcel != later.parcel or earlier.document != later.document
      }
    }
  }
}

// A number is never used again, so a late ACK can't remove a newer line.
spec fn numbers_only_rise(before: State, after: State) -> Bool {
  every reviewer: Text { before.last_number(reviewer) <= after.last_number(reviewer) }
}
