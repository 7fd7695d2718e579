// What it means to announce a document, in the terms that the claims use. None of this is compiled.
part of state

// A reviewer's name, and the notice's number.
type NoticeKey = (Text, Int)

// Whether the notices went from `before` to `after` by announcing what became of a document.
spec fn is_announced(before: State, after: State, document: Id, event: Event) -> Bool {
  only_adds_notices(before, after)
    and new_notices_are_due(before, after, document, event)
    and new_notices_are_in_order(before, after)
    and every key: ParcelKey {
      if before.topic_due(key, document, event) is not none { has_new_notice(before, after, key) }
    }
}

// What a parcel's reviewer has to be told, if anything.
spec fn State.topic_due(self, key: ParcelKey, document: Id, event: Event) -> Topic? {
  watched = try @parcels.row(key)
  match event {
    :review(problem, named) => if named.points_into(watched) { :alert(problem) } else { none }
    :land(claimed) if watched.shares_ground(claimed) => :overlap(watched)
    :land(_) => if @alerts.row((key.0, key.1, document)) is none { none } else { :cleared }
  }
}

spec fn State.last_number(self, reviewer: Text) -> Int { @notice_counts.row(reviewer) else 0 }

spec fn is_new(before: State, after: State, key: NoticeKey) -> Bool {
  before.last_number(key.0) < key.1 <= after.last_number(key.0)
}

// A reviewer's new notices take their next numbers, and no other notice is added, edited or
// removed.
spec fn only_adds_notices(before: State, after: State) -> Bool {
  every reviewer: Text { before.last_number(reviewer) <= after.last_number(reviewer) }
    and every key: NoticeKey {
      if is_new(before, after, key) {
        before.notices.row(key) is none and after.notices.row(key) is not none
      } else {
        identical(after.notices.row(key), before.notices.row(key))
      }
    }
}

// Each names the document, and says what's due for a parcel of its own reviewer's.
spec fn new_notices_are_due(before: State, after: State, document: Id, event: Event) -> Bool {
  every key: NoticeKey {
    if is_new(before, after, key) and after.notices.row(key) is some(notice) {
      notice.document == document
        and identical(before.topic_due((key.0, notice.parcel), document, event), some(notice.topic))
    }
  }
}

// They go by the parcels' names, so no parcel has two, and other reviewers have no say in the
// order.
spec fn new_notices_are_in_order(before: State, after: State) -> Bool {
  every one: NoticeKey {
    every other: NoticeKey {
      if is_new(before, after, one)
          and is_new(before, after, other)
          and one.0 == other.0
          and one.1 < other.1
          and after.notices.row(one) is some(earlier)
          and after.notices.row(other) is some(later) {
        earlier.parcel < later.parcel
      }
    }
  }
}

spec fn has_new_notice(before: State, after: State, parcel: ParcelKey) -> Bool {
  any key: NoticeKey {
    key.0 == parcel.0
      and is_new(before, after, key)
      and after.notices.row(key) is some(notice)
      and notice.parcel == parcel.1
  }
}
