// Carries out a request, and words its reply. A change gets its reply only once it's safely on
// disk.
import server/rules
import ./feed { Feed }
import ./messages { area_and_description }
import ./protocol { Refusal, Request }
import ./reading { read_description, Reading }
import ./state { database, State }
import ./users { User }

pub fn run(user: User, edit feed: Feed, request: Request) -> Text {
  claim if user.role is not :clerk {
    State.publish never called and State.correct never called and State.dismiss never called
  }

  if not user.may_send(request) { fail Refusal.forbidden }

  match request {
    :check(description) => "OK {area_and_description(read_description(description))}"
    :follow_reviews => {
      feed.follow_reviews()
      "OK"
    }
    :publish(id, description) => {
      outcome = Reading.of_text(description)
      status =
        database.change(rules.no_caller(), (state, _) => state.publish(id, description, outcome))
      "OK {messages.status_text(status)}"
    }
    :correct(id, description) => {
      claimed = read_description(description)
      database.change(rules.no_caller(), (state, _) => state.correct(id, claimed))
      "OK corrected"
    }
    :dismiss(id) => {
      database.change(rules.no_caller(), (state, _) => state.dismiss(id))
      "OK dismissed"
    }
    :watch(id, description) => {
      parcel = read_description(description)
      database.change(rules.no_caller(), (state, _) => state.watch(user.name, id, parcel))
      "OK {area_and_description(parcel)}"
    }
    :unwatch(id) => {
      database.change(rules.no_caller(), (state, _) => state.unwatch(user.name, id))
      "OK"
    }
    :parcels => list_parcels(user)
    :acknowledge(number) => {
      database.change(rules.no_caller(), (state, _) => state.acknowledge(user.name, number))
      "OK"
    }
  }
}

fn list_parcels(user: User) -> Text {
  parcels = database.state().parcels_of(user.name)
  var listing = ""
  for (id, parcel) in parcels { listing.add("PARCEL {id} {area_and_description(parcel)}\n") }
  "{listing}OK {parcels.size}"
}
