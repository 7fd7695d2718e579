// The one way in which other modules can change the state, and the rows that each change may touch.
part of state

// A request that saves something, once its description has been read.
pub type Change =
  | publish(document: Id, description: Text, outcome: Reading)
  | correct(document: Id, claimed: Land)
  | locate(document: Id, within: Land)
  | dismiss(document: Id)
  | watch(parcel: Id, watched: Land)
  | unwatch(parcel: Id)
  | acknowledge(number: Int)

// Only claims and proofs ask this.
fn Change.is_to_document(self) -> Bool {
  self is :publish(_, _, _) | :correct(_, _) | :locate(_, _) | :dismiss(_)
}

// If the change is to a document, returns its status.
pub fn State.apply(edit self, sender: Str, change: Change) -> Status? {
  claim if succeeds { @shows(sender, change, old self) }
  claim if change is :publish(id, _, _) and not (old @documents).has(id) { succeeds }

  // A line stays as it is until its own reviewer acknowledges that very one.
  claim every key: LineKey {
    (old @lines).row(key) is none
      or identical(@lines.row(key), (old @lines).row(key))
      or (change is :acknowledge(number) and key.0 == sender and key.1 == number)
  }

  claim every key: ParcelKey {
    identical(@parcels.row(key), (old @parcels).row(key))
      or (change is :watch(id, _) | :unwatch(id) and key.0 == sender and key.1 == id)
  }

  claim every document: Id {
    identical(@documents.row(document), (old @documents).row(document))
      or (change is :publish(id, _, _) | :correct(id, _) | :locate(id, _) | :dismiss(id)
        and document == id)
  }

  claim if not change.is_to_document() {
    if (old self).refusal_due(sender, change) is some(refusal) {
      fails refusal
    } else {
      succeeds and result is none
    }
  }

  claim if succeeds and (old self).cause_of(sender, change) is some(:document(id, event)) {
    result is some(status) and @records(id, event, status, old self)
  } else {
    identical(@documents, old @documents)
  }

  claim if succeeds and (old self).cause_of(sender, change) is some(cause) {
    is_announced(old self, self, cause)
  } else {
    identical(@line_counts, old @line_counts)
      and every key: LineKey { @lines.row(key) is none or (old @lines).row(key) is not none }
  }

  claim is_announced_once(old self, self)
  claim is_alerted_once(old self, self)
  claim if (old self).is_consistent() { alerts_end_rightly(old self, self) }
  claim says_nothing_twice(old self, self)
  claim numbers_only_rise(old self, self)
  claim if (old self).is_consistent() { @is_consistent() }

  match change {
    :publish(id, description, outcome) => return @publish(id, description, outcome)
    :correct(id, claimed) => return @settle(id, :corrected(claimed))
    :locate(id, within) => return @settle(id, :located(within))
    :dismiss(id) => return @settle(id, :dismissed)
    :watch(id, watched) => @watch(sender, id, watched)
    :unwatch(id) => @unwatch(sender, id)
    :acknowledge(number) => @acknowledge(sender, number)
  }

  none
}

// Why a reviewer's change has to be refused, if it does.
spec fn State.refusal_due(self, sender: Str, change: Change) -> Refusal? {
  match change {
    :watch(id, watched) if @parcels.row((sender, id)) is some(earlier) => if earlier == watched {
      none
    } else {
      :conflict
    }
    :watch(_, watched) if @squares_used(sender) + watched.squares() > 100_000 => :over_quota
    :unwatch(id) if @parcels.row((sender, id)) is none => :not_found
    :acknowledge(number) if not 1 <= number <= @last_number(sender) => :not_found
    else => none
  }
}

// What a change has to announce, which is nothing if it's a repeat.
spec fn State.cause_of(self, sender: Str, change: Change) -> Cause? {
  match change {
    :publish(id, _, _) if @documents.row(id) is not none => none
    :publish(id, _, :readable(claimed)) => :document(id, :land(claimed))
    :publish(id, words, :unreadable(problem)) =>
      :document(id, :review(problem, Mentions.of_text(words)))
    :correct(id, claimed) | :locate(id, claimed) if @is_in_review(id) =>
      :document(id, :land(claimed))
    :dismiss(id) if @is_in_review(id) => :document(id, :land(Land()))
    :watch(id, watched) if @parcels.row((sender, id)) is none => :new_watch((sender, id), watched)
    else => none
  }
}

// Whether a document now has this status, and either is the newest or has kept all else.
spec fn State.records(self, id: Id, event: Event, status: Status, before: State) -> Bool {
  saved = @documents.row(id) else return false
  count = before.documents.count_in(:all)
  if before.documents.row(id) is some(earlier) {
    identical(saved, Document { ..earlier, status }) and @documents.count_in(:all) == count
  } else {
    identical(saved.status, status)
      and saved.number == count + 1
      and @documents.count_in(:all) == count + 1
      and identical(saved.mentions, if event is :review(_, named) { some(named) } else { none })
  }
}

// Whether the state is now as the change asked.
spec fn State.shows(self, sender: Str, change: Change, before: State) -> Bool {
  match change {
    :publish(id, _, _) if before.documents.has(id) => identical(self, before)
    :publish(id, _, :readable(claimed)) => identical(@status_of(id), some(:published(claimed)))
    :publish(id, _, :unreadable(_)) => @is_in_review(id)
    :correct(id, claimed) => @status_of(id) is some(:corrected(saved)) and saved == claimed
    :locate(id, within) => @status_of(id) is some(:located(saved)) and saved == within
    :dismiss(id) => @status_of(id) is some(:dismissed)
    :watch(id, watched) => @parcels.row((sender, id)) is some(saved) and saved == watched
    :unwatch(id) => @parcels.row((sender, id)) is none
    :acknowledge(number) => @lines.row((sender, number)) is none
  }
}
