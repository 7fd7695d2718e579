// An alert is open from when a document in review meets a parcel that it points at, until the
// document leaves review or the parcel is unwatched.
part of state

// How the claims name the alert that a document may give a parcel, whether or not it's open.
data Alert { reviewer: Text, parcel: Id, document: Id }

spec fn Alert.on(parcel: ParcelKey, document: Id) -> Alert {
  Alert { reviewer: parcel.0, parcel: parcel.1, document }
}

spec fn Alert.key(self) -> AlertKey { (@reviewer, @parcel, @document) }

spec fn Alert.parcel_key(self) -> ParcelKey { (@reviewer, @parcel) }

// Returns the parcels that have an open alert about a document.
fn State.parcels_alerted_to(self, document: Id) -> List<ParcelKey> {
  claim every key: ParcelKey {
    result.has(key) == (@alerts.row(Alert.on(key, document).key()) is not none)
  }

  keys = @alerts.all_with_key(it => it.document, document).keys()
  keys.map(((reviewer, parcel, _)) => (reviewer, parcel))
}

// One of a reviewer's own alerts. These go by the document's age, and then by parcel name.
pub data OpenAlert { document_number: Int, document: Id, parcel: Id }
pub OpenAlert is Ordered

fn OpenAlert.of(key: AlertKey, document_number: Int) -> OpenAlert {
  (_, parcel, document) = key
  OpenAlert { document_number, document, parcel }
}

pub fn State.alerts_of(self, reviewer: Str) -> List<OpenAlert> {
  claim every open in result {
    @alerts.row(Alert.on((reviewer, open.parcel), open.document).key()) == open.document_number
  }

  claim every alert: Alert {
    if alert.reviewer == reviewer and @alerts.row(alert.key()) is some(document_number) {
      result.has(OpenAlert { document_number, document: alert.document, parcel: alert.parcel })
    }
  }

  claim every later in 0..result.size {
    every earlier in 0..later { result[earlier] < result[later] }
  }

  @alerts.all().under(reviewer).to_list().map(((key, number)) => OpenAlert.of(key, number)).sorted()
}

// Alerts a parcel to the documents that are still in review, oldest first.
fn State.alert_new_watch(edit self, reviewer: Str, id: Id, parcel: Land) {
  spec cause = Cause.new_watch((reviewer, id), parcel)
  claim is_announced(old self, self, cause)
  claim @line_counts.differs_only_at(old @line_counts, reviewer)

  waiting = @reviews_pointing_into(parcel)
  prove every alert: Alert {
    (@topic_due(alert, cause) is not none)
      == (alert.reviewer == reviewer
        and alert.parcel == id
        and waiting.has((@number_of(alert.document), alert.document)))
  }

  for done, (number, document) in waiting {
    invariant only_adds_lines(old self, self)
    invariant new_lines_are_due(old self, self, cause)
    invariant every added: LineKey {
      if is_new(old self, self, added) and @lines.row(added) is some(line) {
        every at in done..waiting.size { (@number_of(line.document), line.document) < waiting[at] }
      }
    }

    invariant new_lines_are_in_order(old self, self, cause)
    invariant every at in 0..done {
      has_new_line(old self, self, Alert.on((reviewer, id), waiting[at].1))
    }

    invariant every alert: Alert {
      @alerts.row(alert.key())
        == if alert.reviewer == reviewer
            and alert.parcel == id
            and waiting[..done].has((@number_of(alert.document), alert.document)) {
              some(@number_of(alert.document))
            } else {
              (old @alerts).row(alert.key())
            }
    }

    some(:in_review(problem)) =
      @documents.read(document, saved => saved.status) else panic("these are in review")
    @alerts.put((reviewer, id, document), number)
    @add_line(reviewer, SavedLine { document, parcel: id, topic: :alert(problem) })
  }
}

// Returns the number and the name of each, oldest first.
fn State.reviews_pointing_into(self, parcel: Land) -> List<(Int, Id)> {
  claim every (number, id) in result { @calls_for_alert(id, parcel) and number == @number_of(id) }
  claim every id: Id {
    if @calls_for_alert(id, parcel) { result.has((@number_of(id), id)) }
  }

  claim every later in 0..result.size {
    every earlier in 0..later { result[earlier] < result[later] }
  }

  var found = Set<(Int, Id)>()
  scopes = scopes_around(parcel).keys()
  for done, scope in scopes {
    invariant every (number, id) in found {
      @calls_for_alert(id, parcel) and number == @number_of(id)
    }

    invariant every id: Id {
      every at in 0..done {
        if @calls_for_alert(id, parcel) and @scope_of(id) == scopes[at] {
          found.has((@number_of(id), id))
        }
      }
    }

    found.extend(@reviews_in(scope, parcel))
  }

  found.keys().sorted()
}

// Returns those of them that are indexed under one scope.
fn State.reviews_in(self, scope: Scope, parcel: Land) -> List<(Int, Id)> {
  claim every (number, id) in result { @calls_for_alert(id, parcel) and number == @number_of(id) }
  claim every id: Id {
    if @calls_for_alert(id, parcel) and @scope_of(id) == scope { result.has((@number_of(id), id)) }
  }

  var found = List<(Int, Id)>()
  ids = @documents.all_with_key(it => it.scope, scope).keys()
  for done, id in ids {
    invariant every (number, each) in found {
      @calls_for_alert(each, parcel) and number == @number_of(each)
    }

    invariant every at in 0..done {
      if @calls_for_alert(ids[at], parcel) { found.has((@number_of(ids[at]), ids[at])) }
    }

    (number, points) = @documents.read(
      id,
      document => (document.number, document.alert_for(parcel) is not none),
    ) else panic("the index only lists documents that exist")
    if points { found.push((number, id)) }
  }

  found
}

spec fn State.scope_of(self, id: Id) -> Scope? { (try @documents.row(id)).named().scope() }
