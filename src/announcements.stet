// What it means to announce a document, in the terms that the claims use. None of this is compiled.
part of state

// A reviewer's name, and the notice's number.
type NoticeKey = (Text, Int)

// Whether the notices went from `before` to `after` by announcing that a document claims this land.
spec fn is_announced(before: State, after: State, document: Id, claimed: Land) -> Bool {
  only_adds_notices(before, after)
    and new_notices_are_due(before, after, document, claimed)
    and new_notices_are_in_order(before, after)
    and every key: ParcelKey {
      if before.is_affected(key, claimed) { has_new_notice(before, after, key) }
    }
}

spec fn State.is_affected(self, key: ParcelKey, claimed: Land) -> Bool {
  @parcels.row(key) is some(watched) and watched.shares_ground(claimed)
}

spec fn State.last_number(self, reviewer: Text) -> Int { @notice_counts.row(reviewer) else 0 }

spec fn is_new(before: State, after: State, key: NoticeKey) -> Bool {
  before.last_number(key.0) < key.1 <= after.last_number(key.0)
}

// A reviewer's new notices take their next numbers, and no other notice is added, edited or
// removed.
spec fn only_adds_notices(before: State, after: State) -> Bool {
  every reviewer: Text { before.last_number(reviewer) <= after.last_number(reviewer) }
    and every key: NoticeKey {
      if is_new(before, after, key) {
        before.notices.row(key) is none and after.notices.row(key) is not none
      } else {
        identical(after.notices.row(key), before.notices.row(key))
      }
    }
}

// Each names the document, and holds a parcel of its own reviewer's that the document affects.
spec fn new_notices_are_due(before: State, after: State, document: Id, claimed: Land) -> Bool {
  every key: NoticeKey {
    if is_new(before, after, key) and after.notices.row(key) is some(notice) {
      notice.document == document
        and identical(before.parcels.row((key.0, notice.parcel)), some(notice.watched))
        and notice.watched.shares_ground(claimed)
    }
  }
}

// They go by the parcels' names, so no parcel has two, and other reviewers have no say in the
// order.
spec fn new_notices_are_in_order(before: State, after: State) -> Bool {
  every one: NoticeKey {
    every other: NoticeKey {
      if is_new(before, after, one)
          and is_new(before, after, other)
          and one.0 == other.0
          and one.1 < other.1
          and after.notices.row(one) is some(earlier)
          and after.notices.row(other) is some(later) {
        earlier.parcel < later.parcel
      }
    }
  }
}

spec fn has_new_notice(before: State, after: State, parcel: ParcelKey) -> Bool {
  any key: NoticeKey {
    key.0 == parcel.0
      and is_new(before, after, key)
      and after.notices.row(key) is some(notice)
      and notice.parcel == parcel.1
  }
}
