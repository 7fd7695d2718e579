// What the broker saves, and the changes that can be made to it. A change that fails saves nothing.
import server/saved_state
import server/store
import ./protocol { Id, Refusal }

data Document { description: Text }

pub type State { documents: store.Table<Id, Document> = store.Table() }

pub State is store.Tables

pub const database = saved_state.Database<State>.new()

pub State is saved_state.Stored {
  fn rules(before: State, after: State, edit tx: saved_state.Tx) {
    documents_are_kept = after.documents.all_old_rows(before.documents, _ => false)
    tx.guard_rule("a document is never forgotten or reworded", documents_are_kept)
  }
}

// Publishing a document again changes nothing, so a clerk who got no reply can safely retry.
pub fn State.publish(edit self, id: Id, description: Str) {
  if @documents.get(id) is some(earlier) {
    if earlier.description != description { fail Refusal.conflict }
    return
  }

  @documents.insert(id, Document { description })
}
