// Works out whom to tell when something becomes of a document, and saves what they're to be told.
part of state

// What has just become of a document. It went to review, or it was given its land, which is empty
// if it was dismissed.
type Event = review(Problem, Mentions) | land(Land)

// Adds a line for each parcel that the event affects, and opens or ends its alert.
fn State.announce(edit self, document: Id, event: Event) {
  claim is_announced(old self, self, :document(document, event))

  number = @documents.read(document, saved => saved.number) else panic("the caller saved it")
  near = @parcels_near(document, event)
  spec cause = Cause.document(document, event)
  for done, key in near {
    invariant only_adds_lines(old self, self)
    invariant new_lines_are_due(old self, self, cause)
    invariant every added: LineKey {
      if is_new(old self, self, added) and @lines.row(added) is some(line) {
        every at in done..near.size {
          if near[at].0 == added.0 { line.parcel < near[at].1 }
        }
      }
    }

    invariant new_lines_are_in_order(old self, self, cause)
    invariant every at in 0..done {
      if (old self).topic_due(Alert.on(near[at], document), cause) is not none {
        has_new_line(old self, self, Alert.on(near[at], document))
      }
    }

    invariant every alert: Alert {
      @alerts.row(alert.key())
        == if near[..done].has(alert.parcel_key()) {
          alert_left(old self, self, alert, cause)
        } else {
          (old @alerts).row(alert.key())
        }
    }

    (reviewer, parcel) = key
    alert_key: AlertKey = (reviewer, parcel, document)
    found = @parcels.read(key, watched => event.topic_for(watched, @alerts.has(alert_key)))
    topic = (found else panic("the indexes only list parcels that exist")) else continue
    if topic is :alert(_) { @alerts.put(alert_key, number) } else { @alerts.remove(alert_key) }
    @add_line(reviewer, SavedLine { document, parcel, topic })
  }
}

fn Event.topic_for(self, watched: Land, is_alerted: Bool) -> Topic? {
  match self {
    :review(problem, named) if named.points_into(watched) => :alert(problem)
    :land(claimed) if watched.overlaps(claimed) => :overlap(watched)
    :land(_) if is_alerted => :cleared
    else => none
  }
}

// Returns the parcels that an event could affect, each of them once.
fn State.parcels_near(self, document: Id, event: Event) -> List<ParcelKey> {
  claim every key: ParcelKey {
    if @topic_due(Alert.on(key, document), :document(document, event)) is not none {
      result.has(key)
    }
  }

  claim every key in result {
    @parcels.row(key) is not none or @alerts.row(Alert.on(key, document).key()) is not none
  }

  claim every later in 0..result.size {
    every earlier in 0..later { result[earlier] < result[later] }
  }

  var keys = Set<ParcelKey>()
  keys.extend(@parcels_alerted_to(document))
  scopes = event.scopes()
  for done, scope in scopes {
    invariant every key in keys {
      @parcels.row(key) is not none or @alerts.row(Alert.on(key, document).key()) is not none
    }

    invariant every key: ParcelKey {
      if @alerts.row(Alert.on(key, document).key()) is not none { keys.has(key) }
    }

    invariant every key: ParcelKey {
      every at in 0..done {
        if @parcels.row(key) is some(watched) and scopes[at].meets(watched) { keys.has(key) }
      }
    }

    keys.extend(@parcels.all_with_key(it => it.scope, scope).keys())
  }

  keys.keys().sorted()
}

fn Event.scopes(self) -> List<Scope> {
  claim every watched: Land {
    if (self is :review(_, named) and named.points_into(watched))
        or (self is :land(claimed) and watched.shares_ground(claimed)) {
      any scope in result { scope.meets(watched) }
    }
  }

  match self {
    :review(_, named) => if named.scope() is some(scope) { [scope] } else { [] }
    :land(claimed) => claimed.shapes.keys().map(section => Scope.of(section))
  }
}
