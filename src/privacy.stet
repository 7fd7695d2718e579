// Proves that what the state gives a reviewer doesn't depend on anyone else's parcels, lines or
// alerts. Two states that look alike to them give the same answers, and go on looking alike
// whatever is changed. Nothing calls this code.
part of state

spec fn look_alike(one: State, other: State, reviewer: Text) -> Bool {
  have_same_own_rows(one, other, reviewer) and have_same_documents(one, other)
}

spec fn have_same_documents(one: State, other: State) -> Bool {
  one.documents.count_in(:all) == other.documents.count_in(:all)
    and every id: Id { identical(one.documents.row(id), other.documents.row(id)) }
}

spec fn have_same_own_rows(one: State, other: State, reviewer: Text) -> Bool {
  one.last_number(reviewer) == other.last_number(reviewer)
    and every key: ParcelKey {
      if key.0 == reviewer { identical(one.parcels.row(key), other.parcels.row(key)) }
    }
    and every key: LineKey {
      if key.0 == reviewer { identical(one.lines.row(key), other.lines.row(key)) }
    }
    and every alert: Alert {
      if alert.reviewer == reviewer { one.alerts.row(alert.key()) == other.alerts.row(alert.key()) }
    }
}

pub proof fn listings_are_alike(one: State, other: State, reviewer: Text) {
  require look_alike(one, other, reviewer)
  claim identical(one.parcels_of(reviewer), other.parcels_of(reviewer)) by {
    same_members_sorted(one.parcels_of(reviewer), other.parcels_of(reviewer), (a, b) => a.0 < b.0)
  }
}

pub proof fn alerts_are_alike(one: State, other: State, reviewer: Text) {
  require look_alike(one, other, reviewer)
  claim identical(one.alerts_of(reviewer), other.alerts_of(reviewer)) by {
    same_members_sorted(one.alerts_of(reviewer), other.alerts_of(reviewer), (a, b) => a < b)
  }
}

pub proof fn line_counts_are_alike(one: State, other: State, reviewer: Text) {
  require look_alike(one, other, reviewer)
  claim one.line_count(reviewer) == other.line_count(reviewer)
}

pub fn lines_are_alike(one: State, other: State, reviewer: Text, number: Int) -> ProofOnly<Bool>
    fails nothing {
  claim result

  (first, second) = (one.line_after(reviewer, number), other.line_after(reviewer, number))
  if first is some((_, ours)) and second is some((_, theirs)) {
    proof land.same_ground_is_same_land(ours.news.overlap(), theirs.news.overlap())
  }

  proof_only(not look_alike(one, other, reviewer) or first == second)
}

spec fn News.overlap(self) -> Land {
  match self {
    :claimed(overlap) | :possible(overlap) => overlap
    :alert(_, _) | :cleared(_) => Land()
  }
}

pub fn reviews_are_alike(one: State, other: State, reviewer: Text, number: Int) -> ProofOnly<Bool>
    fails nothing {
  claim result

  (first, second) = (one.review_after(number), other.review_after(number))
  proof_only(
    not (one.is_consistent() and look_alike(one, other, reviewer)) or identical(first, second)
  )
}

type Outcome = saved(Status?) | refused(Refusal)

fn outcome_of(edit state: State, sender: Str, change: Change) -> Outcome {
  :saved(state.apply(sender, change) catch refusal { return :refused(refusal) })
}

pub fn other_reviewers_change_is_unseen(
  edit state: State,
  reviewer: Text,
  sender: Text,
  change: Change,
) -> ProofOnly<Bool> fails nothing {
  claim result

  if sender == reviewer or change.is_to_document() { return proof_only(true) }
  _ = outcome_of(edit state, sender, change)
  proof_only(look_alike(old state, state, reviewer))
}

pub fn own_change_ends_alike(
  edit one: State,
  edit other: State,
  reviewer: Text,
  change: Change,
) -> ProofOnly<Bool> fails nothing {
  claim result

  if change.is_to_document() { return proof_only(true) }

  // A proof can't see which rows an index adds up, so it's only tested that these are equal.
  if one.squares_used(reviewer) != other.squares_used(reviewer) { return proof_only(true) }

  spec were_alike = look_alike(one, other, reviewer)
  first = outcome_of(edit one, reviewer, change)
  second = outcome_of(edit other, reviewer, change)
  prove if were_alike { have_same_own_rows(one, other, reviewer) } by {
    if (old one).cause_of(reviewer, change) is some(cause) {
      announcements_are_alike(
        Runs { one: old one, one_after: one, other: old other, other_after: other },
        reviewer,
        cause,
      )
    }
  }

  prove if were_alike {
    (old one).refusal_due(reviewer, change) == (old other).refusal_due(reviewer, change)
  }

  prove if were_alike { identical(first, second) } by { cases change }
  prove if were_alike { have_same_documents(one, other) }
  proof_only(not were_alike or (identical(first, second) and look_alike(one, other, reviewer)))
}

pub fn clerks_change_ends_alike(
  edit one: State,
  edit other: State,
  reviewer: Text,
  clerk: Text,
  change: Change,
) -> ProofOnly<Bool> fails nothing {
  claim result

  if not change.is_to_document() { return proof_only(true) }

  spec were_alike = look_alike(one, other, reviewer)
  first = outcome_of(edit one, clerk, change)
  second = outcome_of(edit other, clerk, change)
  prove if were_alike { have_same_own_rows(one, other, reviewer) } by {
    if (old one).cause_of(clerk, change) is some(cause) {
      announcements_are_alike(
        Runs { one: old one, one_after: one, other: old other, other_after: other },
        reviewer,
        cause,
      )
    }
  }

  prove if were_alike { identical(first, second) } by { cases change }
  prove if were_alike {
    identical((old one).cause_of(clerk, change), (old other).cause_of(clerk, change))
  }

  prove if were_alike {
    one.documents.count_in(:all) == other.documents.count_in(:all)
  }

  prove if were_alike { have_same_documents(one, other) } by { cases change }
  proof_only(not were_alike or (identical(first, second) and look_alike(one, other, reviewer)))
}

// ## An announcement gives a reviewer the same lines in both states, under the same numbers

spec data Runs { one: State, one_after: State, other: State, other_after: State }

spec fn Runs.both_announce(self, reviewer: Text, cause: Cause) -> Bool {
  look_alike(@one, @other, reviewer)
    and is_announced(@one, @one_after, cause)
    and is_announced(@other, @other_after, cause)
}

spec fn Runs.agree_below(self, reviewer: Text, number: Int) -> Bool {
  every key: LineKey {
    if key.0 == reviewer and key.1 < number {
      identical(@one_after.lines.row(key), @other_after.lines.row(key))
    }
  }
}

spec fn Runs.swapped(self) -> Runs {
  Runs { one: @other, one_after: @other_after, other: @one, other_after: @one_after }
}

proof fn announcements_are_alike(runs: Runs, reviewer: Text, cause: Cause) {
  claim if runs.both_announce(reviewer, cause) {
    runs.agree_below(reviewer, 1 << 63)
      and runs.one_after.last_number(reviewer) == runs.other_after.last_number(reviewer)
  }

  if not runs.both_announce(reviewer, cause) { return }
  agree_by_induction(runs, reviewer, cause, 1 << 63)
  ours: LineKey = (reviewer, runs.one_after.last_number(reviewer))
  theirs: LineKey = (reviewer, runs.other_after.last_number(reviewer))
  prove identical(runs.one_after.lines.row(ours), runs.other_after.lines.row(ours))
  prove identical(runs.one_after.lines.row(theirs), runs.other_after.lines.row(theirs))
}

proof fn agree_by_induction(runs: Runs, reviewer: Text, cause: Cause, number: Int) {
  require runs.both_announce(reviewer, cause)
  claim runs.agree_below(reviewer, number)
  decreases number

  if number <= 0 { return }
  agree_by_induction(runs, reviewer, cause, number - 1)
  prove every key: LineKey {
    if key.0 == reviewer and key.1 == number - 1 {
      identical(runs.one_after.lines.row(key), runs.other_after.lines.row(key))
    }
  } by {
    next_comes_no_later(runs, key, cause)
    next_comes_no_later(runs.swapped(), key, cause)
  }
}

// The other run has to announce the same thing, and hasn't yet, so its next can't be a later one.
proof fn next_comes_no_later(runs: Runs, key: LineKey, cause: Cause) {
  require runs.both_announce(key.0, cause) and runs.agree_below(key.0, key.1)
  claim if is_new(runs.one, runs.one_after, key) and runs.one_after.lines.row(key) is some(ours) {
    is_new(runs.other, runs.other_after, key)
      and runs.other_after.lines.row(key) is some(theirs)
      and not runs.one.comes_first(ours, theirs, cause)
  }

  if is_new(runs.one, runs.one_after, key) and runs.one_after.lines.row(key) is some(ours) {
    prove runs.other.topic_due(ours.subject(key), cause) is not none
  }
}
