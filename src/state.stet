// What the broker saves, and the changes that can be made to it. A change that fails saves nothing.
part announcements, changes, consistency, privacy

import server/saved_state
import server/store
import ./land { Land, Section }
import ./problems { Problem }
import ./protocol { Id, Refusal }
import ./reading { Reading }
import ./shapes { Spot }

// Each reviewer's quota bounds the work that their parcels can add to a clerk's PUBLISH. It's
// enough for 14,000 quarter-quarters.
const max_squares_per_reviewer = 100_000

// A reviewer's name, and their own name for the parcel.
type ParcelKey = (Text, Id)

data ParcelIndexes { section: store.Index<Section>, squares: store.Index<Text> }

ParcelIndexes is store.Indexes<ParcelKey, Land> {
  fn add_keys(edit self, key: ParcelKey, parcel: Land) {
    claim every section, _ in parcel.shapes { @section.has(section) }

    for section, _ in parcel.shapes { @section.add(section) }
    @squares.add_amount(key.0, parcel.squares())
  }
}

pub type Status = published(Land) | in_review(Problem) | corrected(Land) | dismissed | located(Land)

// Documents are numbered from 1, in the order that they were published.
pub data Document { number: Int, description: Text, status: Status }

// This index is the review channel.
data DocumentIndexes { in_review: store.Index<Int> }

DocumentIndexes is store.Indexes<Id, Document> {
  fn add_keys(edit self, _id: Id, document: Document) {
    if document.status is :in_review(_) { @in_review.add(document.number) }
  }
}

// What a reviewer is told about a document and one of their parcels.
pub type News = claimed(overlap: Land) | possible(overlap: Land)

pub data Notice { document: Id, parcel: Id, news: News }

// This is what's saved of a notice. It has the parcel's land, which a quota bounds, and not the
// overlap, which can be as intricate as the document.
data Match { document: Id, parcel: Id, watched: Land }

pub type State {
  parcels: store.Table<ParcelKey, Land, store.InMemory, ParcelIndexes> = store.Table(),
  documents: store.Table<Id, Document, store.InMemory, DocumentIndexes> = store.Table(),

  // Each reviewer's notices are numbered from 1, and are kept until they're acknowledged.
  notices: store.Table<(Text, Int), Match> = store.Table(),
  notice_counts: store.Table<Text, Size> = store.Table(),
}

pub State is store.Tables

pub const database = saved_state.Database<State>.new()

pub State is saved_state.Stored {
  fn rules(before: State, after: State, edit tx: saved_state.Tx) {
    documents_are_kept =
      after.documents.all_changes(before.documents, (_, earlier, later) => is_kept(earlier, later))
    kept =
      tx.keeps_rule("a document is never forgotten, reworded or settled twice", documents_are_kept)
    proved require kept
  }
}

fn is_kept(before: Document?, after: Document?) -> Bool {
  earlier = before else return true
  later = after else return false
  later.description == earlier.description
    and (earlier.status is :in_review(_) or later.status == earlier.status)
}

// ## Parcels

// A name can't be given to other land while it's in use, so a slip can't end a watch unnoticed.
fn State.watch(edit self, reviewer: Str, id: Id, parcel: Land) {
  claim @parcels.differs_only_at(old @parcels, (reviewer, id))
  claim if (old @parcels).row((reviewer, id)) is some(earlier) {
    succeeds == (earlier == parcel) and identical(self, old self)
  } else if (old self).squares_used(reviewer) + parcel.squares() <= 100_000 {
    succeeds and identical(@parcels.row((reviewer, id)), some(parcel))
  } else {
    fails Refusal.over_quota and identical(self, old self)
  }

  if @parcels.get((reviewer, id)) is some(earlier) {
    if earlier != parcel { fail Refusal.conflict }
    return
  }

  if @squares_used(reviewer) + parcel.squares() > max_squares_per_reviewer {
    fail Refusal.over_quota
  }

  @parcels.insert((reviewer, id), parcel)
}

fn State.squares_used(self, reviewer: Str) -> Size { @parcels.sum_by(it => it.squares, reviewer) }

fn State.unwatch(edit self, reviewer: Str, id: Id) {
  claim @parcels.differs_only_at(old @parcels, (reviewer, id))
  claim succeeds == (old @parcels).has((reviewer, id)) and not @parcels.has((reviewer, id))

  if not @parcels.has((reviewer, id)) { fail Refusal.not_found }
  @parcels.remove((reviewer, id))
}

pub fn State.parcels_of(self, reviewer: Str) -> List<(Id, Land)> {
  claim every (id, parcel) in result { identical(@parcels.row((reviewer, id)), some(parcel)) }
  claim every key: ParcelKey {
    if key.0 == reviewer and @parcels.row(key) is not none {
      any (id, _) in result { id == key.1 }
    }
  }

  claim every later in 0..result.size {
    every earlier in 0..later { result[earlier].0 < result[later].0 }
  }

  @parcels.all().under(reviewer).to_list().map(((key, parcel)) => (key.1, parcel))
}

// ## Documents

// Publishing a document again changes nothing, so a clerk who got no reply can safely retry.
fn State.publish(edit self, id: Id, description: Str, outcome: Reading) -> Status {
  claim if (old self).documents_are_numbered() { @documents_are_numbered() }
  claim if (old @documents).has(id) { identical(self, old self) }
  claim if not (old @documents).has(id) and outcome is :unreadable(problem) {
    succeeds
      and @documents.row(id) is some(saved)
      and saved.status == :in_review(problem)
      and identical(@notices, old @notices)
  }

  claim if not (old @documents).has(id) and outcome is :readable(claimed) {
    succeeds
      and identical(result, :published(claimed))
      and is_announced(old self, self, id, claimed)
  }

  claim if succeeds {
    @documents.row(id) is some(saved)
      and saved.description == description
      and identical(saved.status, result)
  }

  if @documents.get(id) is some(earlier) {
    if earlier.description != description { fail Refusal.conflict }
    return earlier.status
  }

  status: Status = match outcome {
    :readable(claimed) => {
      @announce(id, claimed)
      :published(claimed)
    }
    :unreadable(problem) => :in_review(problem)
  }

  @documents.insert(id, Document { number: @documents.size() + 1, description, status })
  status
}

// Takes a document off the review channel, and announces it as claiming the land that a clerk gave.
fn State.correct(edit self, id: Id, claimed: Land) {
  claim if (old self).documents_are_numbered() { @documents_are_numbered() }
  claim if (old self).is_in_review(id) {
    succeeds
      and identical(@status_of(id), some(:corrected(claimed)))
      and is_announced(old self, self, id, claimed)
  } else {
    identical(self, old self)
      and succeeds == (@status_of(id) is some(:corrected(saved)) and saved == claimed)
  }

  if @end_review(id, :corrected(claimed)) { @announce(id, claimed) }
}

// Takes a document off the review channel, and announces that its claim lies somewhere in this
// land.
fn State.locate(edit self, id: Id, within: Land) {
  claim if (old self).documents_are_numbered() { @documents_are_numbered() }
  claim if (old self).is_in_review(id) {
    succeeds
      and identical(@status_of(id), some(:located(within)))
      and is_announced(old self, self, id, within)
  } else {
    identical(self, old self)
      and succeeds == (@status_of(id) is some(:located(saved)) and saved == within)
  }

  if @end_review(id, :located(within)) { @announce(id, within) }
}

fn State.dismiss(edit self, id: Id) {
  claim if (old self).documents_are_numbered() { @documents_are_numbered() }
  claim if (old self).is_in_review(id) {
    succeeds and @status_of(id) is some(:dismissed) and identical(@notices, old @notices)
  } else {
    identical(self, old self) and succeeds == (@status_of(id) is some(:dismissed))
  }

  _ = @end_review(id, :dismissed)
}

spec fn State.status_of(self, id: Id) -> Status? { @documents.row(id)?.status }

spec fn State.is_in_review(self, id: Id) -> Bool { @status_of(id) is some(:in_review(_)) }

// Returns false if the review had already ended in just this way, as it has when a clerk retries.
fn State.end_review(edit self, id: Id, status: Status) -> Bool {
  document = @documents.get(id) else fail Refusal.not_found
  if document.status == status { return false }
  if document.status is not :in_review(_) { fail Refusal.conflict }

  @documents.put(id, Document { ..document, status })
  true
}

// Returns the first document on the review channel with a higher number.
pub fn State.review_after(self, number: Int) -> (Id, Document)? {
  claim if result is some((id, found)) {
    found.number > number and @is_in_review(id) and identical(@documents.row(id), some(found))
  }

  // None is passed over.
  claim every id: Id {
    if @is_in_review(id) and @documents.row(id) is some(waiting) and waiting.number > number {
      result is some((_, found)) and found.number <= waiting.number
    }
  }

  @documents.all_by(it => it.in_review).after(number).limit(1).to_list().first()
}

// ## Notices

// Adds a notice for each parcel that shares ground with a document.
fn State.announce(edit self, document: Id, claimed: Land) {
  claim is_announced(old self, self, document, claimed)

  near = @parcels_near(claimed)
  for done, key in near {
    invariant only_adds_notices(old self, self)
    invariant new_notices_are_due(old self, self, document, claimed)
    invariant every added: NoticeKey {
      if is_new(old self, self, added) and @notices.row(added) is some(notice) {
        every at in done..near.size {
          if near[at].0 == added.0 { notice.parcel < near[at].1 }
        }
      }
    }

    invariant new_notices_are_in_order(old self, self)
    invariant every at in 0..done {
      if (old self).is_affected(near[at], claimed) { has_new_notice(old self, self, near[at]) }
    }

    watched = @parcels.get(key) else panic("the index only lists parcels that exist")
    if watched.overlaps(claimed) {
      @add_notice(key.0, Match { document, parcel: key.1, watched })
    }
  }
}

// Returns the parcels that have a section in common with this land, each of them once.
fn State.parcels_near(self, claimed: Land) -> List<ParcelKey> {
  claim every key: ParcelKey {
    if @is_affected(key, claimed) { result.has(key) }
  }

  claim every key in result { @parcels.row(key) is not none }
  claim every later in 0..result.size {
    every earlier in 0..later { result[earlier] < result[later] }
  }

  var keys = Set<ParcelKey>()
  for section, _ in claimed.shapes {
    invariant every key in keys { @parcels.row(key) is not none }
    invariant every key: ParcelKey {
      every done: Section {
        if @parcels.row(key) is some(watched)
            and watched.shapes.has(done)
            and claimed.shapes.has(done)
            and not _rest.has(done) {
          keys.has(key)
        }
      }
    }

    keys.extend(@parcels.all_with_key(it => it.section, section).keys())
  }

  keys.keys().sorted()
}

fn State.add_notice(edit self, reviewer: Str, take found: Match) {
  number = @notice_count(reviewer) + 1
  @notice_counts.put(reviewer, number)
  @notices.insert((reviewer, number), found)
}

fn State.notice_count(self, reviewer: Str) -> Size { @notice_counts.get(reviewer) else 0 }

// Returns the reviewer's first unacknowledged notice with a higher number.
pub fn State.notice_after(self, reviewer: Str, number: Int) -> (Int, Notice)? {
  claim if result is some((found, notice)) {
    found > number and @notices.row((reviewer, found)) is some(saved) and @is_told_by(saved, notice)
  }

  // None is passed over.
  claim every key: NoticeKey {
    if key.0 == reviewer and key.1 > number and @notices.row(key) is not none {
      result is some((found, _)) and found <= key.1
    }
  }

  var later = @notices.all().under(reviewer).after((reviewer, number))
  row = try later.next()
  saved = row.value()
  (row.key().1, Notice { document: saved.document, parcel: saved.parcel, news: @news_of(saved) })
}

spec fn State.is_told_by(self, saved: Match, notice: Notice) -> Bool {
  notice.document == saved.document
    and notice.parcel == saved.parcel
    and match (@status_of(saved.document), notice.news) {
      (some(:published(claimed)) | some(:corrected(claimed)), :claimed(overlap))
        | (some(:located(claimed)), :possible(overlap)) =>
          is_shared(overlap, saved.watched, claimed)
      else => false
    }
}

spec fn is_shared(overlap: Land, watched: Land, claimed: Land) -> Bool {
  every section: Section {
    every spot: Spot {
      overlap.covers(section, spot)
        == (watched.covers(section, spot) and claimed.covers(section, spot))
    }
  }
}

fn State.news_of(self, saved: Match) -> News {
  match @documents.get(saved.document)?.status {
    some(:published(claimed)) | some(:corrected(claimed)) =>
      :claimed(saved.watched.overlap(claimed))
    some(:located(within)) => :possible(saved.watched.overlap(within))
    else => panic("a notice's document is kept, and has land")
  }
}

fn State.acknowledge(edit self, reviewer: Str, number: Int) {
  claim @notices.differs_only_at(old @notices, (reviewer, number))
  claim succeeds == (1 <= number <= (old self).last_number(reviewer))
  claim if succeeds { not @notices.has((reviewer, number)) }

  if not 1 <= number <= @notice_count(reviewer) { fail Refusal.not_found }
  @notices.remove((reviewer, number))
}
