// What a connection is sent without asking. It's read from the saved state and not from a queue, so
// a slow client holds up nobody, and a new connection starts with all that's unacknowledged.
import ./messages
import ./protocol { Id }
import ./state { Document, NumberedLine, State }
import ./users { User }

pub type Feed {
  user: User,
  last_numbered: Int = 0,
  pub readonly numbered_sent: Int = 0,
  last_due: Int = 0,         // The lines up to this number have to come before the next reply.
  last_review: Int? = none,  // This is none unless the client follows the review channel.
}

pub fn Feed.new(user: User) -> Feed { Feed { user } }

// Starts from the oldest document that's still in review.
pub fn Feed.follow_reviews(edit self) { @last_review = 0 }

// Puts every numbered line that's waiting in this state ahead of the next reply, and no later one.
pub fn Feed.catch_up_with(edit self, state: State) { @last_due = state.line_count(@user.name) }

// Returns the next line that has to come before the reply, and moves past it.
pub fn Feed.next_due_line(edit self, state: State) -> Text? {
  claim if succeeds and @user.role is :reviewer {
    if state.line_after(@user.name, old @last_numbered) is some((number, _))
        and number <= @last_due {
      result is not none and @last_numbered == number
    } else {
      result is none and @last_numbered == old @last_numbered
    }
  }

  if @last_numbered >= @last_due { return none }
  (number, _) = try @next_numbered(state)
  if number <= @last_due { @next_line(state) } else { none }
}

pub fn Feed.has_next(self, state: State) -> Bool {
  @next_numbered(state) is not none or @next_review(state) is not none
}

// Returns the next line to send, and moves past it.
pub fn Feed.next_line(edit self, state: State) -> Text? {
  // Only a reviewer is sent a numbered line, and it's their own next one.
  claim before messages.numbered_line(number, numbered) {
    (old @user).role is :reviewer
      and identical(
        state.line_after((old @user).name, old @last_numbered),
        some((number, numbered)),
      )
  }

  claim if succeeds
      and @user.role is :reviewer
      and state.line_after(@user.name, old @last_numbered) is some((number, _)) {
    @last_numbered == number and last messages.numbered_line returned line and result == some(line)
  }

  if @next_numbered(state) is some((number, numbered)) {
    @last_numbered = number
    @numbered_sent += 1
    return messages.numbered_line(number, numbered)
  }

  (id, document) = try @next_review(state)
  @last_review = document.number
  messages.review_line(id, document)
}

fn Feed.next_numbered(self, state: State) -> (Int, NumberedLine)? {
  // A clerk may have the same name as a reviewer.
  if @user.role is not :reviewer { return none }
  state.line_after(@user.name, @last_numbered)
}

fn Feed.next_review(self, state: State) -> (Id, Document)? { state.review_after(try @last_review) }
