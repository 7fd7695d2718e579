// What the broker saves, and the rule that the store holds every change to. A change that fails
// saves nothing.

// These parts read and change the state.
part alerts, changes, documents, events, lines, parcels

// These only serve the proofs.
part announcements, consistency, privacy

import server/saved_state
import server/store
import ./land { Land, Section }
import ./mentions { Mentions }
import ./problems { Problem }
import ./protocol { Id, Refusal }
import ./reading { Reading }
import ./scopes { Scope, scopes_around }
import ./shapes { Spot }

// A reviewer's name, and their own name for the parcel.
type ParcelKey = (Text, Id)

data ParcelIndexes { scope: store.Index<Scope>, squares: store.Index<Text> }

ParcelIndexes is store.Indexes<ParcelKey, Land> {
  fn add_keys(edit self, key: ParcelKey, parcel: Land) {
    claim every scope: Scope {
      if scope.meets(parcel) { @scope.has(scope) }
    }

    for scope in scopes_around(parcel) { @scope.add(scope) }
    @squares.add_amount(key.0, parcel.squares())
  }
}

pub type Status = published(Land) | in_review(Problem) | corrected(Land) | dismissed | located(Land)

pub data Document {
  number: Int,  // Documents are numbered from 1, in the order that they were published.
  description: Text,
  status: Status,

  // This saves a watch from searching the text again. A document has none if it was read, or if it
  // went to review before there were alerts.
  mentions: Mentions? = none,
}

// The first index is the review channel, and the second has the same documents by where they point.
data DocumentIndexes { in_review: store.Index<Int>, scope: store.Index<Scope> }

DocumentIndexes is store.Indexes<Id, Document> {
  fn add_keys(edit self, _id: Id, document: Document) {
    if document.status is not :in_review(_) { return }
    @in_review.add(document.number)
    if document.named().scope() is some(scope) { @scope.add(scope) }
  }
}

// An overlap has the parcel's land, which a quota bounds, and not the shared land, which can be as
// intricate as the document. An alert has its problem, which the document loses on leaving review.
type Topic = overlap(watched: Land) | alert(Problem) | cleared

// A NOTICE, POSSIBLE, ALERT or CLEARED line, as it's saved for a reviewer.
data SavedLine { document: Id, parcel: Id, topic: Topic }

SavedLine is store.Row {
  version = 2
  fn upgrade(take old: Match) -> SavedLine {
    SavedLine { document: old.document, parcel: old.parcel, topic: :overlap(old.watched) }
  }
}

// This is how a NOTICE was saved before there were alerts.
data Match { document: Id, parcel: Id, watched: Land }
Match is store.Row

// The fields of an Alert, in order. This stays a tuple, since it's saved as one, and the store only
// finds rows by their first parts if their key is a tuple.
type AlertKey = (Text, Id, Id)

data AlertIndexes { document: store.Index<Id> }

AlertIndexes is store.Indexes<AlertKey, Int> {
  fn add_keys(edit self, key: AlertKey, _number: Int) {
    (_, _, document) = key
    @document.add(document)
  }
}

pub type State {
  parcels: store.Table<ParcelKey, Land, store.InMemory, ParcelIndexes> = store.Table(),
  documents: store.Table<Id, Document, store.InMemory, DocumentIndexes> = store.Table(),

  // Each reviewer's lines are numbered from 1, and are kept until they're acknowledged.
  lines: store.Table<(Text, Int), SavedLine> = store.Table(),
  line_counts: store.Table<Text, Size> = store.Table(),

  // The alerts that haven't ended, acknowledged or not, each with its document's number.
  alerts: store.Table<AlertKey, Int, store.InMemory, AlertIndexes> = store.Table(),
}

// These two tables were named when a NOTICE was the only numbered line, and saved data still has
// them under those names.
pub State is store.Tables { lines as "notices", line_counts as "notice_counts" }

pub const database = saved_state.Database<State>.new()

pub State is saved_state.Stored {
  fn rules(before: State, after: State, edit tx: saved_state.Tx) {
    documents_are_kept =
      after.documents.all_changes(before.documents, (_, earlier, later) => is_kept(earlier, later))
    kept =
      tx.keeps_rule("a document is never forgotten, reworded or settled twice", documents_are_kept)
    proved require kept
  }
}

fn is_kept(before: Document?, after: Document?) -> Bool {
  earlier = before else return true
  later = after else return false
  later.description == earlier.description
    and (earlier.status is :in_review(_) or later.status == earlier.status)
}
