// What a connection is sent without asking. It's read from the saved state and not from a queue, so
// a slow client holds up nobody, and a new connection starts with all that's unacknowledged.
import ./messages
import ./protocol { Id }
import ./state { Document, Notice, State }
import ./users { User }

pub type Feed {
  user: User,
  last_notice: Int = 0,
  pub readonly notices_sent: Int = 0,
  last_due: Int = 0,         // The notices up to this number have to be sent before the next reply.
  last_review: Int? = none,  // This is none unless the client follows the review channel.
}

pub fn Feed.new(user: User) -> Feed { Feed { user } }

// Starts from the oldest document that's still in review.
pub fn Feed.follow_reviews(edit self) { @last_review = 0 }

// Puts every notice that's waiting in this state ahead of the next reply, and no later one.
pub fn Feed.catch_up_with(edit self, state: State) { @last_due = state.notice_count(@user.name) }

// Returns the next line that has to come before the reply, and moves past it.
pub fn Feed.next_due_line(edit self, state: State) -> Text? {
  claim if succeeds and @user.role is :reviewer {
    if state.notice_after(@user.name, old @last_notice) is some((number, _))
        and number <= @last_due {
      result is not none and @last_notice == number
    } else {
      result is none and @last_notice == old @last_notice
    }
  }

  if @last_notice >= @last_due { return none }
  (number, _) = try @next_notice(state)
  if number <= @last_due { @next_line(state) } else { none }
}

pub fn Feed.has_next(self, state: State) -> Bool {
  @next_notice(state) is not none or @next_review(state) is not none
}

// Returns the next line to send, and moves past it.
pub fn Feed.next_line(edit self, state: State) -> Text? {
  // Only a reviewer is sent a notice, and it's their own next one.
  claim before messages.notice_line(number, notice) {
    (old @user).role is :reviewer
      and identical(state.notice_after((old @user).name, old @last_notice), some((number, notice)))
  }

  claim if succeeds
      and @user.role is :reviewer
      and state.notice_after(@user.name, old @last_notice) is some((number, _)) {
    @last_notice == number and last messages.notice_line returned line and result == some(line)
  }

  if @next_notice(state) is some((number, notice)) {
    @last_notice = number
    @notices_sent += 1
    return messages.notice_line(number, notice)
  }

  (id, document) = try @next_review(state)
  @last_review = document.number
  messages.review_line(id, document)
}

fn Feed.next_notice(self, state: State) -> (Int, Notice)? {
  // A clerk may have the same name as a reviewer.
  if @user.role is not :reviewer { return none }
  state.notice_after(@user.name, @last_notice)
}

fn Feed.next_review(self, state: State) -> (Id, Document)? { state.review_after(try @last_review) }
