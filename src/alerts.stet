// An alert is open from when a document in review meets a parcel that it points at, until the
// document leaves review or the parcel is unwatched.
part of state

fn State.alerts_to(self, document: Id) -> List<AlertKey> {
  claim every key: AlertKey {
    result.has(key) == (key.2 == document and @alerts.row(key) is not none)
  }

  @alerts.all_with_key(it => it.document, document).keys()
}

// Returns the document's number, its name and the parcel's for each, in that order.
pub fn State.alerts_of(self, reviewer: Str) -> List<(Int, Id, Id)> {
  claim every (number, document, parcel) in result {
    @alerts.row((reviewer, parcel, document)) == number
  }

  claim every key: AlertKey {
    if key.0 == reviewer and @alerts.row(key) is some(number) { result.has((number, key.2, key.1)) }
  }

  claim every later in 0..result.size {
    every earlier in 0..later { result[earlier] < result[later] }
  }

  @alerts.all().under(reviewer).to_list().map(((key, number)) => (number, key.2, key.1)).sorted()
}

// Alerts a parcel to the documents that are still in review, oldest first.
fn State.alert_new_watch(edit self, reviewer: Str, id: Id, parcel: Land) {
  spec cause = Cause.new_watch((reviewer, id), parcel)
  claim is_announced(old self, self, cause)
  claim @line_counts.differs_only_at(old @line_counts, reviewer)

  waiting = @reviews_pointing_into(parcel)
  prove every each: AlertKey {
    (@topic_due(each, cause) is not none)
      == (each.0 == reviewer and each.1 == id and waiting.has((@number_of(each.2), each.2)))
  }

  for done, (number, document) in waiting {
    invariant only_adds_lines(old self, self)
    invariant new_lines_are_due(old self, self, cause)
    invariant every added: LineKey {
      if is_new(old self, self, added) and @lines.row(added) is some(line) {
        every at in done..waiting.size { (@number_of(line.document), line.document) < waiting[at] }
      }
    }

    invariant new_lines_are_in_order(old self, self, cause)
    invariant every at in 0..done { has_new_line(old self, self, (reviewer, id, waiting[at].1)) }

    invariant every each: AlertKey {
      @alerts.row(each)
        == if each.0 == reviewer
            and each.1 == id
            and waiting[..done].has((@number_of(each.2), each.2)) {
              some(@number_of(each.2))
            } else {
              (old @alerts).row(each)
            }
    }

    some(:in_review(problem)) =
      @documents.read(document, saved => saved.status) else panic("these are in review")
    @alerts.put((reviewer, id, document), number)
    @add_line(reviewer, SavedLine { document, parcel: id, topic: :alert(problem) })
  }
}

// Returns the number and the name of each, oldest first.
fn State.reviews_pointing_into(self, parcel: Land) -> List<(Int, Id)> {
  claim every (number, id) in result { @calls_for_alert(id, parcel) and number == @number_of(id) }
  claim every id: Id {
    if @calls_for_alert(id, parcel) { result.has((@number_of(id), id)) }
  }

  claim every later in 0..result.size {
    every earlier in 0..later { result[earlier] < result[later] }
  }

  var found = Set<(Int, Id)>()
  scopes = scopes_around(parcel).keys()
  for done, scope in scopes {
    invariant every (number, id) in found {
      @calls_for_alert(id, parcel) and number == @number_of(id)
    }

    invariant every id: Id {
      every at in 0..done {
        if @calls_for_alert(id, parcel) and @scope_of(id) == scopes[at] {
          found.has((@number_of(id), id))
        }
      }
    }

    found.extend(@reviews_in(scope, parcel))
  }

  found.keys().sorted()
}

// Returns those of them that are indexed under one scope.
fn State.reviews_in(self, scope: Scope, parcel: Land) -> List<(Int, Id)> {
  claim every (number, id) in result { @calls_for_alert(id, parcel) and number == @number_of(id) }
  claim every id: Id {
    if @calls_for_alert(id, parcel) and @scope_of(id) == scope { result.has((@number_of(id), id)) }
  }

  var found = List<(Int, Id)>()
  ids = @documents.all_with_key(it => it.scope, scope).keys()
  for done, id in ids {
    invariant every (number, each) in found {
      @calls_for_alert(each, parcel) and number == @number_of(each)
    }

    invariant every at in 0..done {
      if @calls_for_alert(ids[at], parcel) { found.has((@number_of(ids[at]), ids[at])) }
    }

    (number, points) = @documents.read(
      id,
      document => (document.number, document.alert_for(parcel) is not none),
    ) else panic("the index only lists documents that exist")
    if points { found.push((number, id)) }
  }

  found
}

spec fn State.scope_of(self, id: Id) -> Scope? { (try @documents.row(id)).named().scope() }
