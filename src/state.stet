// What the broker saves, and the changes that can be made to it. A change that fails saves nothing.
part alerts, announcements, changes, consistency, privacy

import server/saved_state
import server/store
import ./land { Land, Section }
import ./mentions { Mentions }
import ./problems { Problem }
import ./protocol { Id, Refusal }
import ./reading { Reading }
import ./scopes { Scope, scopes_around }
import ./shapes { Spot }

// Each reviewer's quota bounds the work that their parcels can add to a clerk's PUBLISH. It's
// enough for 14,000 quarter-quarters.
const max_squares_per_reviewer = 100_000

// A reviewer's name, and their own name for the parcel.
type ParcelKey = (Text, Id)

data ParcelIndexes { scope: store.Index<Scope>, squares: store.Index<Text> }

ParcelIndexes is store.Indexes<ParcelKey, Land> {
  fn add_keys(edit self, key: ParcelKey, parcel: Land) {
    claim every scope: Scope {
      if scope.meets(parcel) { @scope.has(scope) }
    }

    for scope in scopes_around(parcel) { @scope.add(scope) }
    @squares.add_amount(key.0, parcel.squares())
  }
}

pub type Status = published(Land) | in_review(Problem) | corrected(Land) | dismissed | located(Land)

pub data Document {
  number: Int,  // Documents are numbered from 1, in the order that they were published.
  description: Text,
  status: Status,

  // This saves a watch from searching the text again. A document has none if it was read, or if it
  // went to review before there were alerts.
  mentions: Mentions? = none,
}

fn Document.named(self) -> Mentions { @mentions else Mentions.of_text(@description) }

// Returns the document's problem, if it's in review and points at a section that the parcel is in.
fn Document.alert_for(self, parcel: Land) -> Problem? {
  claim (result is not none) == (@status is :in_review(_) and @named().points_into(parcel))

  :in_review(problem) = @status else return none

  // A long text's mentions are too large to copy for every watch.
  points = if @mentions is some(saved) {
    saved.points_into(parcel)
  } else {
    @named().points_into(parcel)
  }

  if points { problem } else { none }
}

// The first index is the review channel, and the second has the same documents by where they point.
data DocumentIndexes { in_review: store.Index<Int>, scope: store.Index<Scope> }

DocumentIndexes is store.Indexes<Id, Document> {
  fn add_keys(edit self, _id: Id, document: Document) {
    if document.status is not :in_review(_) { return }
    @in_review.add(document.number)
    if document.named().scope() is some(scope) { @scope.add(scope) }
  }
}

// What a reviewer is told about a document and one of their parcels.
pub type News =
  | claimed(overlap: Land)
  | possible(overlap: Land)
  | alert(Problem, words: Text)
  | cleared(Status)

pub data Notice { document: Id, parcel: Id, news: News }

// An overlap has the parcel's land, which a quota bounds, and not the shared land, which can be as
// intricate as the document. An alert has its problem, which the document loses on leaving review.
type Topic = overlap(watched: Land) | alert(Problem) | cleared

// Every kind of line that's numbered for a reviewer is saved and delivered as a notice.
data SavedNotice { document: Id, parcel: Id, topic: Topic }

SavedNotice is store.Row {
  version = 2
  fn upgrade(take old: Match) -> SavedNotice {
    SavedNotice { document: old.document, parcel: old.parcel, topic: :overlap(old.watched) }
  }
}

// This is how a notice was saved before there were alerts.
data Match { document: Id, parcel: Id, watched: Land }
Match is store.Row

pub type State {
  parcels: store.Table<ParcelKey, Land, store.InMemory, ParcelIndexes> = store.Table(),
  documents: store.Table<Id, Document, store.InMemory, DocumentIndexes> = store.Table(),

  // Each reviewer's notices are numbered from 1, and are kept until they're acknowledged.
  notices: store.Table<(Text, Int), SavedNotice> = store.Table(),
  notice_counts: store.Table<Text, Size> = store.Table(),

  // The alerts that haven't ended, acknowledged or not, each with its document's number.
  alerts: store.Table<AlertKey, Int, store.InMemory, AlertIndexes> = store.Table(),
}

pub State is store.Tables

pub const database = saved_state.Database<State>.new()

pub State is saved_state.Stored {
  fn rules(before: State, after: State, edit tx: saved_state.Tx) {
    documents_are_kept =
      after.documents.all_changes(before.documents, (_, earlier, later) => is_kept(earlier, later))
    kept =
      tx.keeps_rule("a document is never forgotten, reworded or settled twice", documents_are_kept)
    proved require kept
  }
}

fn is_kept(before: Document?, after: Document?) -> Bool {
  earlier = before else return true
  later = after else return false
  later.description == earlier.description
    and (earlier.status is :in_review(_) or later.status == earlier.status)
}

// ## Parcels

// A name can't be given to other land while it's in use, so a slip can't end a watch unnoticed.
fn State.watch(edit self, reviewer: Str, id: Id, parcel: Land) {
  claim @parcels.differs_only_at(old @parcels, (reviewer, id))
  claim @notice_counts.differs_only_at(old @notice_counts, reviewer)
  claim if (old @parcels).row((reviewer, id)) is some(earlier) {
    succeeds == (earlier == parcel) and identical(self, old self)
  } else if (old self).squares_used(reviewer) + parcel.squares() <= 100_000 {
    succeeds
      and identical(@parcels.row((reviewer, id)), some(parcel))
      and is_announced(old self, self, :new_watch((reviewer, id), parcel))
  } else {
    fails Refusal.over_quota and identical(self, old self)
  }

  if @parcels.get((reviewer, id)) is some(earlier) {
    if earlier != parcel { fail Refusal.conflict }
    return
  }

  if @squares_used(reviewer) + parcel.squares() > max_squares_per_reviewer {
    fail Refusal.over_quota
  }

  @parcels.insert((reviewer, id), parcel)
  @alert_new_watch(reviewer, id, parcel)
}

fn State.squares_used(self, reviewer: Str) -> Size { @parcels.sum_by(it => it.squares, reviewer) }

fn State.unwatch(edit self, reviewer: Str, id: Id) {
  claim @parcels.differs_only_at(old @parcels, (reviewer, id))
  claim succeeds == (old @parcels).has((reviewer, id)) and not @parcels.has((reviewer, id))
  claim every key: AlertKey {
    @alerts.row(key)
      == if succeeds and key.0 == reviewer and key.1 == id { none } else { (old @alerts).row(key) }
  }

  if not @parcels.has((reviewer, id)) { fail Refusal.not_found }
  @parcels.remove((reviewer, id))
  _ = @alerts.remove_range(:under((reviewer, id)))
}

pub fn State.parcels_of(self, reviewer: Str) -> List<(Id, Land)> {
  claim every (id, parcel) in result { identical(@parcels.row((reviewer, id)), some(parcel)) }
  claim every key: ParcelKey {
    if key.0 == reviewer and @parcels.row(key) is not none {
      any (id, _) in result { id == key.1 }
    }
  }

  claim every later in 0..result.size {
    every earlier in 0..later { result[earlier].0 < result[later].0 }
  }

  @parcels.all().under(reviewer).to_list().map(((key, parcel)) => (key.1, parcel))
}

// ## Documents

// Publishing a document again changes nothing, so a clerk who got no reply can safely retry.
fn State.publish(edit self, id: Id, description: Str, outcome: Reading) -> Status {
  claim if (old self).documents_are_numbered() { @documents_are_numbered() }
  claim if (old @documents).has(id) { identical(self, old self) }
  claim if not (old @documents).has(id) and outcome is :unreadable(problem) {
    succeeds
      and @documents.row(id) is some(saved)
      and saved.status == :in_review(problem)
      and identical(saved.mentions, some(Mentions.of_text(description)))
      and is_announced(
        old self,
        self,
        :document(id, :review(problem, Mentions.of_text(description))),
      )
  }

  claim if not (old @documents).has(id) and outcome is :readable(claimed) {
    succeeds
      and identical(result, :published(claimed))
      and is_announced(old self, self, :document(id, :land(claimed)))
  }

  claim if succeeds {
    @documents.row(id) is some(saved)
      and saved.description == description
      and identical(saved.status, result)
  }

  if @documents.get(id) is some(earlier) {
    if earlier.description != description { fail Refusal.conflict }
    return earlier.status
  }

  (status, event): (Status, Event) = match outcome {
    :readable(claimed) => (:published(claimed), :land(claimed))
    :unreadable(problem) => (:in_review(problem), :review(problem, Mentions.of_text(description)))
  }

  mentions = if event is :review(_, named) { some(named) } else { none }
  @documents.insert(id, Document { number: @documents.size() + 1, description, status, mentions })
  @announce(id, event)
  status
}

// Takes a document off the review channel, and announces it as claiming the land that a clerk gave.
fn State.correct(edit self, id: Id, claimed: Land) {
  claim if (old self).documents_are_numbered() { @documents_are_numbered() }
  claim if (old self).is_in_review(id) {
    succeeds
      and identical(@status_of(id), some(:corrected(claimed)))
      and is_announced(old self, self, :document(id, :land(claimed)))
  } else {
    identical(self, old self)
      and succeeds == (@status_of(id) is some(:corrected(saved)) and saved == claimed)
  }

  if @end_review(id, :corrected(claimed)) { @announce(id, :land(claimed)) }
}

// Takes a document off the review channel, and announces that its claim lies somewhere in this
// land.
fn State.locate(edit self, id: Id, within: Land) {
  claim if (old self).documents_are_numbered() { @documents_are_numbered() }
  claim if (old self).is_in_review(id) {
    succeeds
      and identical(@status_of(id), some(:located(within)))
      and is_announced(old self, self, :document(id, :land(within)))
  } else {
    identical(self, old self)
      and succeeds == (@status_of(id) is some(:located(saved)) and saved == within)
  }

  if @end_review(id, :located(within)) { @announce(id, :land(within)) }
}

fn State.dismiss(edit self, id: Id) {
  claim if (old self).documents_are_numbered() { @documents_are_numbered() }
  claim if (old self).is_in_review(id) {
    succeeds
      and @status_of(id) is some(:dismissed)
      and is_announced(old self, self, :document(id, :land(Land())))
  } else {
    identical(self, old self) and succeeds == (@status_of(id) is some(:dismissed))
  }

  if @end_review(id, :dismissed) { @announce(id, :land(Land())) }
}

spec fn State.status_of(self, id: Id) -> Status? { @documents.row(id)?.status }

spec fn State.is_in_review(self, id: Id) -> Bool { @status_of(id) is some(:in_review(_)) }

// Returns false if the review had already ended in just this way, as it has when a clerk retries.
fn State.end_review(edit self, id: Id, status: Status) -> Bool {
  document = @documents.get(id) else fail Refusal.not_found
  if document.status == status { return false }
  if document.status is not :in_review(_) { fail Refusal.conflict }

  @documents.put(id, Document { ..document, status })
  true
}

// Returns the first document on the review channel with a higher number.
pub fn State.review_after(self, number: Int) -> (Id, Document)? {
  claim if result is some((id, found)) {
    found.number > number and @is_in_review(id) and identical(@documents.row(id), some(found))
  }

  // None is passed over.
  claim every id: Id {
    if @is_in_review(id) and @documents.row(id) is some(waiting) and waiting.number > number {
      result is some((_, found)) and found.number <= waiting.number
    }
  }

  @documents.all_by(it => it.in_review).after(number).limit(1).to_list().first()
}

// ## Notices

// What has just become of a document. It went to review, or it was given its land, which is empty
// if it was dismissed.
type Event = review(Problem, Mentions) | land(Land)

// Adds a notice for each parcel that the event affects, and opens or ends its alert.
fn State.announce(edit self, document: Id, event: Event) {
  claim is_announced(old self, self, :document(document, event))

  number = @documents.read(document, saved => saved.number) else panic("the caller saved it")
  near = @parcels_near(document, event)
  spec cause = Cause.document(document, event)
  for done, key in near {
    invariant only_adds_notices(old self, self)
    invariant new_notices_are_due(old self, self, cause)
    invariant every added: NoticeKey {
      if is_new(old self, self, added) and @notices.row(added) is some(notice) {
        every at in done..near.size {
          if near[at].0 == added.0 { notice.parcel < near[at].1 }
        }
      }
    }

    invariant new_notices_are_in_order(old self, self, cause)
    invariant every at in 0..done {
      if (old self).topic_due((near[at].0, near[at].1, document), cause) is not none {
        has_new_notice(old self, self, (near[at].0, near[at].1, document))
      }
    }

    invariant every each: AlertKey {
      @alerts.row(each)
        == if near[..done].has((each.0, each.1)) {
          alert_left(old self, self, each, cause)
        } else {
          (old @alerts).row(each)
        }
    }

    alert = (key.0, key.1, document)
    found = @parcels.read(key, watched => event.topic_for(watched, @alerts.has(alert)))
    topic = (found else panic("the indexes only list parcels that exist")) else continue
    if topic is :alert(_) { @alerts.put(alert, number) } else { @alerts.remove(alert) }
    @add_notice(key.0, SavedNotice { document, parcel: key.1, topic })
  }
}

fn Event.topic_for(self, watched: Land, is_alerted: Bool) -> Topic? {
  match self {
    :review(problem, named) if named.points_into(watched) => :alert(problem)
    :land(claimed) if watched.overlaps(claimed) => :overlap(watched)
    :land(_) if is_alerted => :cleared
    else => none
  }
}

// Returns the parcels that an event could affect, each of them once.
fn State.parcels_near(self, document: Id, event: Event) -> List<ParcelKey> {
  claim every key: ParcelKey {
    if @topic_due((key.0, key.1, document), :document(document, event)) is not none {
      result.has(key)
    }
  }

  claim every key in result {
    @parcels.row(key) is not none or @alerts.row((key.0, key.1, document)) is not none
  }

  claim every later in 0..result.size {
    every earlier in 0..later { result[earlier] < result[later] }
  }

  var keys = Set<ParcelKey>()
  keys.extend(@alerts_to(document).map(alert => (alert.0, alert.1)))
  scopes = event.scopes()
  for done, scope in scopes {
    invariant every key in keys {
      @parcels.row(key) is not none or @alerts.row((key.0, key.1, document)) is not none
    }

    invariant every key: ParcelKey {
      if @alerts.row((key.0, key.1, document)) is not none { keys.has(key) }
    }

    invariant every key: ParcelKey {
      every at in 0..done {
        if @parcels.row(key) is some(watched) and scopes[at].meets(watched) { keys.has(key) }
      }
    }

    keys.extend(@parcels.all_with_key(it => it.scope, scope).keys())
  }

  keys.keys().sorted()
}

fn Event.scopes(self) -> List<Scope> {
  claim every watched: Land {
    if (self is :review(_, named) and named.points_into(watched))
        or (self is :land(claimed) and watched.shares_ground(claimed)) {
      any scope in result { scope.meets(watched) }
    }
  }

  match self {
    :review(_, named) => if named.scope() is some(scope) { [scope] } else { [] }
    :land(claimed) => claimed.shapes.keys().map(section => Scope.of(section))
  }
}

fn State.add_notice(edit self, reviewer: Str, take found: SavedNotice) {
  number = @notice_count(reviewer) + 1
  @notice_counts.put(reviewer, number)
  @notices.insert((reviewer, number), found)
}

pub fn State.notice_count(self, reviewer: Str) -> Size { @notice_counts.get(reviewer) else 0 }

// Returns the reviewer's first unacknowledged notice with a higher number.
pub fn State.notice_after(self, reviewer: Str, number: Int) -> (Int, Notice)? {
  claim if result is some((found, notice)) {
    found > number and @notices.row((reviewer, found)) is some(saved) and @is_told_by(saved, notice)
  }

  // None is passed over.
  claim every key: NoticeKey {
    if key.0 == reviewer and key.1 > number and @notices.row(key) is not none {
      result is some((found, _)) and found <= key.1
    }
  }

  var later = @notices.all().under(reviewer).after((reviewer, number))
  row = try later.next()
  saved = row.value()
  (row.key().1, Notice { document: saved.document, parcel: saved.parcel, news: @news_of(saved) })
}

spec fn State.is_told_by(self, saved: SavedNotice, notice: Notice) -> Bool {
  notice.document == saved.document
    and notice.parcel == saved.parcel
    and @documents.row(saved.document) is some(document)
    and match (saved.topic, document.status, notice.news) {
      (:overlap(watched), :published(claimed) | :corrected(claimed), :claimed(overlap))
        | (:overlap(watched), :located(claimed), :possible(overlap)) =>
          is_shared(overlap, watched, claimed)
      (:alert(problem), _, :alert(told, words)) => told == problem and words == document.description
      (:cleared, status, :cleared(told)) => identical(told, status)
      else => false
    }
}

spec fn is_shared(overlap: Land, watched: Land, claimed: Land) -> Bool {
  every section: Section {
    every spot: Spot {
      overlap.covers(section, spot)
        == (watched.covers(section, spot) and claimed.covers(section, spot))
    }
  }
}

fn State.news_of(self, saved: SavedNotice) -> News {
  document = @documents.get(saved.document) else panic("a notice's document is kept")
  match (saved.topic, document.status) {
    (:overlap(watched), :published(claimed) | :corrected(claimed)) =>
      :claimed(watched.overlap(claimed))
    (:overlap(watched), :located(within)) => :possible(watched.overlap(within))
    (:overlap(_), _) => panic("a document that overlaps a parcel has land")
    (:alert(problem), _) => :alert(problem, document.description)
    (:cleared, status) => :cleared(status)
  }
}

fn State.acknowledge(edit self, reviewer: Str, number: Int) {
  claim @notices.differs_only_at(old @notices, (reviewer, number))
  claim succeeds == (1 <= number <= (old self).last_number(reviewer))
  claim if succeeds { not @notices.has((reviewer, number)) }

  if not 1 <= number <= @notice_count(reviewer) { fail Refusal.not_found }
  @notices.remove((reviewer, number))
}
