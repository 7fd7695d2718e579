// An alert is open from when a document in review meets a parcel that it points at, until the
// document leaves review or the parcel is unwatched.
part of state

// A reviewer's name, their parcel's, and the document's.
type AlertKey = (Text, Id, Id)

data AlertIndexes { document: store.Index<Id> }

AlertIndexes is store.Indexes<AlertKey, Int> {
  fn add_keys(edit self, key: AlertKey, _number: Int) { @document.add(key.2) }
}

fn State.alerts_to(self, document: Id) -> List<AlertKey> {
  @alerts.all_with_key(it => it.document, document).keys()
}

// Returns the document's number, its name and the parcel's for each, in that order.
pub fn State.alerts_of(self, reviewer: Str) -> List<(Int, Id, Id)> {
  @alerts.all().under(reviewer).to_list().map(((key, number)) => (number, key.2, key.1)).sorted()
}

// Alerts a parcel to the documents that are still in review, oldest first.
fn State.alert_new_watch(edit self, reviewer: Str, id: Id, parcel: Land) {
  for (number, document) in @reviews_pointing_into(parcel) {
    some(:in_review(problem)) =
      @documents.read(document, saved => saved.status) else panic("these are in review")
    @alerts.put((reviewer, id, document), number)
    @add_notice(reviewer, SavedNotice { document, parcel: id, topic: :alert(problem) })
  }
}

// Returns the number and the name of each, oldest first.
fn State.reviews_pointing_into(self, parcel: Land) -> List<(Int, Id)> {
  var found = Set<(Int, Id)>()
  for scope in scopes_around(parcel) {
    for id in @documents.all_with_key(it => it.scope, scope).keys() {
      (number, points) = @documents.read(
        id,
        document => (document.number, document.points_into(parcel)),
      ) else panic("the index only lists documents that exist")
      if points { found.add((number, id)) }
    }
  }

  found.keys().sorted()
}
