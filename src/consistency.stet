// What every change keeps true of the saved state. None of this is compiled.
part of state

spec fn State.is_consistent(self) -> Bool { @notices_are_sound() and @documents_are_numbered() }

pub proof fn new_state_is_consistent() { claim State {}.is_consistent() }

// So a new notice's number is always free, and every notice has some land to describe.
spec fn State.notices_are_sound(self) -> Bool {
  every key: NoticeKey {
    if @notices.row(key) is some(notice) {
      1 <= key.1 <= @last_number(key.0)
        and (notice.topic is not :overlap(_)
          or (notice.topic is :overlap(watched)
            and @land_of(notice.document) is some(claimed)
            and watched.shares_ground(claimed)))
    }
  }
}

// The review channel is followed by number, so two documents with the same one would hide one.
spec fn State.documents_are_numbered(self) -> Bool {
  every id: Id {
    if @documents.row(id) is some(document) {
      1 <= document.number <= @documents.count_in(:all) and every other: Id {
        other == id or @documents.row(other)?.number != document.number
      }
    }
  }
}

spec fn State.land_of(self, id: Id) -> Land? {
  if @status_of(id) is some(:published(claimed))
      | some(:corrected(claimed))
      | some(:located(claimed)) {
    claimed
  } else {
    none
  }
}

// A document is announced in the same change that gives it land, and never again.
spec fn is_announced_once(before: State, after: State) -> Bool {
  every id: Id {
    if before.land_of(id) is none and after.land_of(id) is some(claimed) {
      is_announced(before, after, id, :land(claimed))
    }
  }
    and every key: NoticeKey {
      if before.notices.row(key) is none
          and after.notices.row(key) is some(notice)
          and notice.topic is :overlap(_) {
        before.land_of(notice.document) is none and after.land_of(notice.document) is not none
      }
    }
}

// A number is never used again, so a late ACK can't remove a newer notice.
spec fn numbers_only_rise(before: State, after: State) -> Bool {
  every reviewer: Text { before.last_number(reviewer) <= after.last_number(reviewer) }
}
