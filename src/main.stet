// land-watch --listen HOST:PORT [--data DIR]
//
// A broker that tells title reviewers about newly recorded documents that overlap their parcels.
// README.md has the protocol.

import cli
import net
import system
import tasks
import server/listener
import server/saved_state
import ./commands
import ./state { database }
import ./talk
import ./users { Directory }

// So the claims on `commands.run` and `State.apply` cover all that's ever saved.
claim never uses saved_state.Database.write
claim never uses saved_state.Database.change except [commands.save]
claim never uses commands.save except [commands.run]

data Options is cli.Cli {
  listen: net.Address,  // where clerks and reviewers connect
  data: cli.File?,      // the folder for the broker's data (data by default)
}

// A document is saved in one change with all of its lines. Quotas bound those for each reviewer,
// but not in all, so any limit here would keep some documents from ever being published.
const store_options = saved_state.Options { max_change_bytes: system.no_limit }

fn serve(address: net.Address, directory: Directory) {
  has_listened = listener.serve(
    address.host,
    address.port,
    talk.options,
    port => Console.line("listening on {address.line_with_port(port)}"),
    connection => talk.handle_connection(edit connection, directory),
    talk.send_goodbye,
  )
  if not has_listened { tasks.quit(1) }
}

// The exit code is 2 for a bad setting, 3 if the data is in use, 4 if it's damaged, and 1 for any
// other failure.
fn main() {
  system.private_file_modes()  // so that this machine's other users can't read what it saves
  options = cli.read<Options>("land-watch")
  directory = Directory.from_environment()
  data: Path = options.data?.path() else "data"
  with saved_state.Store = database.open_in(data, store_options) {
    database.upkeep().run(() => serve(options.listen, directory))
  }
}
