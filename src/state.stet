// What the broker saves, and the changes that can be made to it. A change that fails saves nothing.
import server/saved_state
import server/store
import ./land { Land, Section }
import ./protocol { Id, Refusal }

// Each reviewer's quota bounds the work that their parcels can add to a clerk's PUBLISH. It's
// enough for 14,000 quarter-quarters.
const max_squares_per_reviewer = 100_000

// A reviewer's name, and their own name for the parcel.
type ParcelKey = (Text, Id)

data ParcelIndexes { section: store.Index<Section>, squares: store.Index<Text> }

ParcelIndexes is store.Indexes<ParcelKey, Land> {
  fn add_keys(edit self, key: ParcelKey, parcel: Land) {
    for section, _ in parcel.shapes { @section.add(section) }
    @squares.add_amount(key.0, parcel.squares())
  }
}

data Document { description: Text }

pub type State {
  parcels: store.Table<ParcelKey, Land, store.InMemory, ParcelIndexes> = store.Table(),
  documents: store.Table<Id, Document> = store.Table(),
}

pub State is store.Tables

pub const database = saved_state.Database<State>.new()

pub State is saved_state.Stored {
  fn rules(before: State, after: State, edit tx: saved_state.Tx) {
    documents_are_kept = after.documents.all_old_rows(before.documents, _ => false)
    tx.guard_rule("a document is never forgotten or reworded", documents_are_kept)
  }
}

// ## Parcels

// A name can't be given to other land while it's in use, so a slip can't end a watch unnoticed.
pub fn State.watch(edit self, reviewer: Str, id: Id, parcel: Land) {
  if @parcels.get((reviewer, id)) is some(earlier) {
    if earlier != parcel { fail Refusal.conflict }
    return
  }

  if @parcels.sum_by(it => it.squares, reviewer) + parcel.squares() > max_squares_per_reviewer {
    fail Refusal.over_quota
  }

  @parcels.insert((reviewer, id), parcel)
}

pub fn State.unwatch(edit self, reviewer: Str, id: Id) {
  if not @parcels.has((reviewer, id)) { fail Refusal.not_found }
  @parcels.remove((reviewer, id))
}

pub fn State.parcels_of(self, reviewer: Str) -> List<(Id, Land)> {
  @parcels.all().under(reviewer).to_list().map(((key, parcel)) => (key.1, parcel))
}

// ## Documents

// Publishing a document again changes nothing, so a clerk who got no reply can safely retry.
pub fn State.publish(edit self, id: Id, description: Str) {
  if @documents.get(id) is some(earlier) {
    if earlier.description != description { fail Refusal.conflict }
    return
  }

  @documents.insert(id, Document { description })
}
