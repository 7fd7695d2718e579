// What a connection is sent without asking. It's read from the saved state and not from a queue, so
// a slow client holds up nobody, and a new connection starts with all that's unacknowledged.
import ./commands
import ./state { Notice, State }
import ./users { User }

pub type Feed { user: User, last_notice: Int = 0 }

pub fn Feed.new(user: User) -> Feed { Feed { user } }

pub fn Feed.has_next(self, state: State) -> Bool { @next_notice(state) is not none }

// Returns the next line to send, and moves past it.
pub fn Feed.next_line(edit self, state: State) -> Text? {
  (number, notice) = try @next_notice(state)
  @last_notice = number
  "NOTICE {number} {notice.document} {notice.parcel} {commands.area_and_description(notice.overlap)}"
}

fn Feed.next_notice(self, state: State) -> (Int, Notice)? {
  // A clerk may have the same name as a reviewer.
  if @user.role is not :reviewer { return none }
  state.notice_after(@user.name, @last_notice)
}
