// An alert is open from when a document in review meets a parcel that it points at, until the
// document leaves review or the parcel is unwatched.
part of state

// A reviewer's name, their parcel's, and the document's.
type AlertKey = (Text, Id, Id)

data AlertIndexes { document: store.Index<Id> }

AlertIndexes is store.Indexes<AlertKey, Int> {
  fn add_keys(edit self, key: AlertKey, _number: Int) { @document.add(key.2) }
}

fn State.alerts_to(self, document: Id) -> List<AlertKey> {
  @alerts.all_with_key(it => it.document, document).keys()
}
