// Carries out a request, and words its reply. A change gets its reply only once it's safely on
// disk.
import server/rules
import server/saved_state
import ./feed { Feed }
import ./messages { area_and_description }
import ./protocol { Refusal, Request }
import ./reading { read_description, Reading }
import ./state { Change, database, State }
import ./users { User }

pub fn run(user: User, edit feed: Feed, request: Request) -> Text {
  claim if user.role is not :clerk { State.publish never called and State.settle never called }

  claim before save(sender, change) {
    identical(sender, user) and is_asked_for(change, user, request)
  }

  claim if succeeds and request is not :check(_) | :follow_reviews | :parcels | :pending {
    save returned _
  }

  if not user.may_send(request) { fail Refusal.forbidden }

  match request {
    :check(description) => "OK {area_and_description(read_description(description))}"
    :follow_reviews => {
      feed.follow_reviews()
      "OK"
    }
    :publish(id, description) => save(user, :publish(id, description, Reading.of_text(description)))
    :correct(id, description) => save(user, :correct(id, read_description(description)))
    :locate(id, description) => save(user, :locate(id, read_description(description)))
    :dismiss(id) => save(user, :dismiss(id))
    :watch(id, description) => {
      parcel = read_description(description)
      confirmation = save(user, :watch(id, parcel))
      "{confirmation} {area_and_description(parcel)}"
    }
    :unwatch(id) => save(user, :unwatch(id))
    :parcels => list_parcels(user)
    :pending => list_alerts(user, edit feed)
    :acknowledge(number) => save(user, :acknowledge(number))
  }
}

// This doesn't call `User.may_send`, or a slip there would change the rule along with the code.
spec fn is_asked_for(change: Change, user: User, request: Request) -> Bool {
  match (user.role, request, change) {
    (:clerk, :publish(asked, words), :publish(id, description, outcome)) =>
      id == asked and description == words and identical(outcome, Reading.of_text(words))
    (:clerk, :correct(asked, words), :correct(id, claimed))
      | (:clerk, :locate(asked, words), :locate(id, claimed)) =>
        id == asked and read_description(words) returns found and identical(found, claimed)
    (:clerk, :dismiss(asked), :dismiss(id)) => id == asked
    (:reviewer, :watch(asked, words), :watch(id, watched)) =>
      id == asked and read_description(words) returns found and identical(found, watched)
    (:reviewer, :unwatch(asked), :unwatch(id)) => id == asked
    (:reviewer, :acknowledge(asked), :acknowledge(number)) => number == asked
    else => false
  }
}

// Returns the reply that confirms the change.
fn save(sender: User, change: Change) -> Text {
  claim before State.apply(_, name, applied) { name == sender.name and identical(applied, change) }
  claim if succeeds {
    State.apply returned _ and saved_state.Database.change returned _
  }

  status = database.change(rules.no_caller(), (state, _) => state.apply(sender.name, change))
  if status is some(current) { "OK {messages.status_text(current)}" } else { "OK" }
}

fn list_parcels(user: User) -> Text {
  parcels = database.state().parcels_of(user.name)
  var listing = ""
  for (id, parcel) in parcels { listing.add("PARCEL {id} {area_and_description(parcel)}\n") }
  "{listing}OK {parcels.size}"
}

// An alert that has ended isn't listed, so the line that ended it has to be sent first.
fn list_alerts(user: User, edit feed: Feed) -> Text {
  state = database.state()
  feed.catch_up_with(state)
  alerts = state.alerts_of(user.name)
  var listing = ""
  for alert in alerts { listing.add("OPEN {alert.document} {alert.parcel}\n") }
  "{listing}OK {alerts.size}"
}
