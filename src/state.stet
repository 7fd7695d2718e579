// What the broker saves, and the changes that can be made to it. A change that fails saves nothing.
import server/saved_state
import server/store
import ./land { Land, Section }
import ./protocol { Id, Refusal }

// Each reviewer's quota bounds the work that their parcels can add to a clerk's PUBLISH. It's
// enough for 14,000 quarter-quarters.
const max_squares_per_reviewer = 100_000

// A reviewer's name, and their own name for the parcel.
type ParcelKey = (Text, Id)

data ParcelIndexes { section: store.Index<Section>, squares: store.Index<Text> }

ParcelIndexes is store.Indexes<ParcelKey, Land> {
  fn add_keys(edit self, key: ParcelKey, parcel: Land) {
    for section, _ in parcel.shapes { @section.add(section) }
    @squares.add_amount(key.0, parcel.squares())
  }
}

data Document { description: Text }

pub data Notice { document: Id, parcel: Id, overlap: Land }

pub type State {
  parcels: store.Table<ParcelKey, Land, store.InMemory, ParcelIndexes> = store.Table(),
  documents: store.Table<Id, Document> = store.Table(),

  // Each reviewer's notices are numbered from 1, and are kept until they're acknowledged.
  notices: store.Table<(Text, Int), Notice> = store.Table(),
  notice_counts: store.Table<Text, Size> = store.Table(),
}

pub State is store.Tables

pub const database = saved_state.Database<State>.new()

pub State is saved_state.Stored {
  fn rules(before: State, after: State, edit tx: saved_state.Tx) {
    documents_are_kept = after.documents.all_old_rows(before.documents, _ => false)
    tx.guard_rule("a document is never forgotten or reworded", documents_are_kept)
  }
}

// ## Parcels

// A name can't be given to other land while it's in use, so a slip can't end a watch unnoticed.
pub fn State.watch(edit self, reviewer: Str, id: Id, parcel: Land) {
  if @parcels.get((reviewer, id)) is some(earlier) {
    if earlier != parcel { fail Refusal.conflict }
    return
  }

  if @parcels.sum_by(it => it.squares, reviewer) + parcel.squares() > max_squares_per_reviewer {
    fail Refusal.over_quota
  }

  @parcels.insert((reviewer, id), parcel)
}

pub fn State.unwatch(edit self, reviewer: Str, id: Id) {
  if not @parcels.has((reviewer, id)) { fail Refusal.not_found }
  @parcels.remove((reviewer, id))
}

pub fn State.parcels_of(self, reviewer: Str) -> List<(Id, Land)> {
  @parcels.all().under(reviewer).to_list().map(((key, parcel)) => (key.1, parcel))
}

// ## Documents

// Publishing a document again changes nothing, so a clerk who got no reply can safely retry.
pub fn State.publish(edit self, id: Id, description: Str, claimed: Land) {
  if @documents.get(id) is some(earlier) {
    if earlier.description != description { fail Refusal.conflict }
    return
  }

  @documents.insert(id, Document { description })
  @announce(id, claimed)
}

// ## Notices

// Adds a notice for each parcel that shares ground with a document.
fn State.announce(edit self, document: Id, claimed: Land) {
  for key in @parcels_near(claimed) {
    parcel = @parcels.get(key) else panic("the index only lists parcels that exist")
    if notice_for(document, claimed, key.1, parcel) is some(notice) { @add_notice(key.0, notice) }
  }
}

fn notice_for(document: Id, claimed: Land, parcel_id: Id, parcel: Land) -> Notice? {
  overlap = parcel.overlap(claimed)
  if overlap.is_empty() { none } else { Notice { document, parcel: parcel_id, overlap } }
}

// Returns the parcels that have a section in common with this land, each of them once.
fn State.parcels_near(self, claimed: Land) -> List<ParcelKey> {
  var keys = Set<ParcelKey>()
  for section, _ in claimed.shapes {
    keys.extend(@parcels.all_with_key(it => it.section, section).keys())
  }

  keys.keys().sorted()
}

fn State.add_notice(edit self, reviewer: Str, take notice: Notice) {
  number = @notice_count(reviewer) + 1
  @notice_counts.put(reviewer, number)
  @notices.insert((reviewer, number), notice)
}

fn State.notice_count(self, reviewer: Str) -> Size { @notice_counts.get(reviewer) else 0 }

// Returns the reviewer's first unacknowledged notice with a higher number.
pub fn State.notice_after(self, reviewer: Str, number: Int) -> (Int, Notice)? {
  var later = @notices.all().under(reviewer).after((reviewer, number))
  row = try later.next()
  (row.key().1, row.value())
}

pub fn State.acknowledge(edit self, reviewer: Str, number: Int) {
  if not 1 <= number <= @notice_count(reviewer) { fail Refusal.not_found }
  @notices.remove((reviewer, number))
}
