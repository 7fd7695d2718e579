// Carries out a request, and words its reply. A change gets its reply only once it's safely on
// disk.
import cores
import server/listener
import server/rules
import ./land { Land }
import ./protocol { Refusal, Request }
import ./reading { read_description }
import ./state { database }
import ./users { User }
import ./writing

pub fn run(user: User, request: Request) -> Text {
  if not user.may_send(request) { fail Refusal.forbidden }

  match request {
    :check(description) => "OK {area_and_description(read_description(description))}"
    :publish(id, description) => {
      claimed = read_description(description)
      database.change(rules.no_caller(), (state, _) => state.publish(id, description, claimed))
      "OK published"
    }
    :watch(id, description) => {
      parcel = read_description(description)
      database.change(rules.no_caller(), (state, _) => state.watch(user.name, id, parcel))
      "OK {area_and_description(parcel)}"
    }
    :unwatch(id) => {
      database.change(rules.no_caller(), (state, _) => state.unwatch(user.name, id))
      "OK"
    }
    :parcels => list_parcels(user)
    :acknowledge(number) => {
      database.change(rules.no_caller(), (state, _) => state.acknowledge(user.name, number))
      "OK"
    }
  }
}

fn list_parcels(user: User) -> Text {
  parcels = database.state().parcels_of(user.name)
  var listing = ""
  for (id, parcel) in parcels { listing.add("PARCEL {id} {area_and_description(parcel)}\n") }
  "{listing}OK {parcels.size}"
}

// Intricate land is slow to describe, so this is done where it doesn't hold up other clients.
pub fn area_and_description(described: Land) -> Text {
  cores.compute(() => "{described.area()} {writing.describe(described)}")
    else fail listener.EndReason.aborted
}
