// Handles one connection. Only its own task writes to it, so replies and the feed's lines never
// interleave.
import error
import net
import server/listener
import ./commands
import ./feed { Feed }
import ./problems { Problem }
import ./protocol { max_line_size, Refusal }
import ./state { database }
import ./users { Directory, User }

const max_greeting_size = 1_024
const max_ack_size = "ACK {Int.max_value()}\r\n".size

pub const options: listener.Options = listener.Options {
  request_read_timeout: 30s,
  shutdown_timeout: 4s,
  files_per_connection: 0,
  memory_per_connection: 4 * max_line_size,
}

pub fn handle_connection(edit connection: listener.Connection, directory: Directory) {
  connection.mark_idle()  // A shutdown doesn't wait for a connection that is between requests.
  greeting = connection.read_line(max_greeting_size).utf8_lossy()
  user = directory.sign_in(connection.socket, greeting) else return connection.send("ERR denied\n")
  connection.send("OK {user.name}\n")

  connection.idle_timeout = forever  // A client may only listen. TCP keepalive drops a dead one.
  connection.read_timeout = 30s
  var feed = Feed(user)
  loop {
    line = push_and_read(edit connection, edit feed) else continue

    // The client may be speaking another protocol, so its later lines mustn't run as commands.
    reply = respond(user, edit feed, line) else return connection.send("ERR unknown_command\n")

    // The state is read again for each line, or a slow client would keep an old one in memory.
    while feed.next_due_line(database.state()) is some(due) {
      send_line(edit connection, feed, due)
    }

    send_line(edit connection, feed, reply)
  }
}

// Sends the feed's next line, and then waits for a request. Returns none if the feed has more
// first.
fn push_and_read(edit connection: listener.Connection, edit feed: Feed) -> Text? {
  if feed.next_line(database.state()) is some(line) { send_line(edit connection, feed, line) }

  news = database.watch(state => feed.has_next(state)) catch e {
    Log.line("can't watch for notices: {e}")
    fail listener.EndReason.aborted
  }

  connection.mark_idle()
  request = connection.read_line_or(max_line_size, news.key, () => news.is_due()) catch :closed {
    // A client that has stopped sending may still be reading, and would take the close to mean that
    // nothing more is waiting.
    while feed.next_line(database.state()) is some(line) { send_line(edit connection, feed, line) }
    connection.mark_idle()
    fail listener.EndReason.closed
  }

  (try request).utf8_lossy()
}

// A client may be writing ACKs while it's sent a backlog, and neither side should wait for the
// other. None is answered until PENDING has replied, so there has to be room for them all.
fn send_line(edit connection: listener.Connection, feed: Feed, line: Str) {
  connection.send_while_reading("{line}\n", max_line_size + feed.numbered_sent * max_ack_size)
}

// Returns none if the line isn't a command at all.
fn respond(user: User, edit feed: Feed, line: Str) -> Text? {
  some(commands.run(user, edit feed, protocol.parse(line))) catch e {
    match e {
      Refusal(:unknown_command) => none
      Refusal(refusal) => "ERR {refusal.name}"
      Problem(problem) => "ERR unreadable {problem.name}"
      listener.EndReason(reason) => fail reason
      error.Error(failure) => {
        Log.line("can't save a change: {failure}")
        "ERR try_again"
      }
    }
  }
}

// The listener calls this whenever a connection ends, unless handle_connection returned normally.
pub fn send_goodbye(socket: net.Conn, reason: listener.EndReason) {
  match reason {
    :full => _ = Net.write(socket, "ERR busy\n")
    :too_long => _ = Net.write(socket, "ERR too_long\n")
    :draining | :idle | :stopped(_) | :closed | :aborted => {}
  }
}
