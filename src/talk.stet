// Handles one connection. A change gets its reply only once it's safely on disk.
import error
import net
import server/listener
import ./commands
import ./problems { Problem }
import ./protocol { max_line_size, Refusal }
import ./users { Directory }

const max_greeting_size = 1_024

pub const options: listener.Options = listener.Options {
  request_read_timeout: 30s,
  shutdown_timeout: 4s,
  files_per_connection: 0,
  memory_per_connection: 4 * max_line_size,
}

pub fn handle_connection(edit connection: listener.Connection, directory: Directory) {
  connection.mark_idle()  // A shutdown doesn't wait for a connection that is between requests.
  greeting = connection.read_line(max_greeting_size).utf8_lossy()
  user = directory.sign_in(connection.socket, greeting) else return connection.send("ERR denied\n")
  connection.send("OK {user.name}\n")

  connection.idle_timeout = forever  // A client may only listen. TCP keepalive drops a dead one.
  loop {
    connection.mark_idle()
    line = connection.read_line(max_line_size).utf8_lossy()
    reply = commands.run(user, protocol.parse(line)) catch e {
      match e {
        // The client may be speaking another protocol, so its later lines mustn't run as commands.
        Refusal(:unknown_command) => return connection.send("ERR unknown_command\n")
        Refusal(refusal) => "ERR {refusal.name}"
        Problem(problem) => "ERR unreadable {problem.name}"
        listener.EndReason(reason) => fail reason
        error.Error(failure) => {
          Log.line("can't save a change: {failure}")
          "ERR try_again"
        }
      }
    }

    connection.send("{reply}\n")
  }
}

// The listener calls this whenever a connection ends, unless handle_connection returned normally.
pub fn send_goodbye(socket: net.Conn, reason: listener.EndReason) {
  match reason {
    :full => _ = Net.write(socket, "ERR busy\n")
    :too_long => _ = Net.write(socket, "ERR too_long\n")
    :draining | :idle | :stopped(_) | :closed | :aborted => {}
  }
}
