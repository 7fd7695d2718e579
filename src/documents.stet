// Publishing documents, taking them off the review channel, and following that channel.
part of state

// Publishing a document again changes nothing, so a clerk who got no reply can safely retry.
fn State.publish(edit self, id: Id, description: Str, outcome: Reading) -> Status {
  claim if (old self).documents_are_numbered() { @documents_are_numbered() }
  claim if (old @documents).has(id) { identical(self, old self) }
  claim if not (old @documents).has(id) and outcome is :unreadable(problem) {
    succeeds
      and @documents.row(id) is some(saved)
      and saved.status == :in_review(problem)
      and identical(saved.mentions, some(Mentions.of_text(description)))
      and is_announced(
        old self,
        self,
        :document(id, :review(problem, Mentions.of_text(description))),
      )
  }

  claim if not (old @documents).has(id) and outcome is :readable(claimed) {
    succeeds
      and identical(result, :published(claimed))
      and is_announced(old self, self, :document(id, :land(claimed)))
  }

  claim if succeeds {
    @documents.row(id) is some(saved)
      and saved.description == description
      and identical(saved.status, result)
  }

  if @documents.get(id) is some(earlier) {
    if earlier.description != description { fail Refusal.conflict }
    return earlier.status
  }

  (status, event): (Status, Event) = match outcome {
    :readable(claimed) => (:published(claimed), :land(claimed))
    :unreadable(problem) => (:in_review(problem), :review(problem, Mentions.of_text(description)))
  }

  mentions = if event is :review(_, named) { some(named) } else { none }
  @documents.insert(id, Document { number: @documents.size() + 1, description, status, mentions })
  @announce(id, event)
  status
}

// What a clerk makes of a document in review.
type Verdict = Status where it is :corrected(_) | :located(_) | :dismissed

// Takes a document off the review channel, announces any land that the clerk gave it, and returns
// its status. Giving the same verdict again changes nothing, so a clerk can safely retry.
fn State.settle(edit self, id: Id, take verdict: Verdict) -> Status {
  claim if (old self).documents_are_numbered() { @documents_are_numbered() }
  claim if succeeds { identical(result, verdict) }
  claim if (old self).is_in_review(id) {
    succeeds
      and identical(@status_of(id), some(verdict))
      and is_announced(old self, self, :document(id, :land(@land_of(id) else Land())))
  } else {
    identical(self, old self) and succeeds == (@status_of(id) is some(saved) and saved == verdict)
  }

  document = @documents.get(id) else fail Refusal.not_found
  if document.status == verdict { return verdict }
  if document.status is not :in_review(_) { fail Refusal.conflict }

  @documents.put(id, Document { ..document, status: verdict })
  @announce(id, :land(if verdict is :corrected(given) | :located(given) { given } else { Land() }))
  verdict
}

spec fn State.status_of(self, id: Id) -> Status? { @documents.row(id)?.status }

spec fn State.is_in_review(self, id: Id) -> Bool { @status_of(id) is some(:in_review(_)) }

// Returns the first document on the review channel with a higher number.
pub fn State.review_after(self, number: Int) -> (Id, Document)? {
  claim if result is some((id, found)) {
    found.number > number and @is_in_review(id) and identical(@documents.row(id), some(found))
  }

  // None is passed over.
  claim every id: Id {
    if @is_in_review(id) and @documents.row(id) is some(waiting) and waiting.number > number {
      result is some((_, found)) and found.number <= waiting.number
    }
  }

  @documents.all_by(it => it.in_review).after(number).limit(1).to_list().first()
}

// ## Where a document in review points

fn Document.named(self) -> Mentions { @mentions else Mentions.of_text(@description) }

// Returns the document's problem, if it's in review and points at a section that the parcel is in.
fn Document.alert_for(self, parcel: Land) -> Problem? {
  claim (result is not none) == (@status is :in_review(_) and @named().points_into(parcel))

  :in_review(problem) = @status else return none

  // A long text's mentions are too large to copy for every watch.
  points = if @mentions is some(saved) {
    saved.points_into(parcel)
  } else {
    @named().points_into(parcel)
  }

  if points { problem } else { none }
}
