// MANAGERS=NAME:TOKEN,… territories --listen HOST:PORT [--data DIR]
//
// A console on which managers redraw sales territories. README.md lists its commands.
import cli
import net
import system
import tasks
import server/config
import server/listener
import server/saved_state
import ./state { database }
import ./talk

data Options is cli.Cli {
  listen: net.Address,  // where managers connect
  data: cli.File?,      // the folder that holds the map (data by default)
}

// The exit code is 2 for a bad setting, 3 if the data is in use, 4 if it's damaged, and 1 for any
// other failure.
pub fn main() {
  system.private_file_modes()  // so that this machine's other users can't read what it saves
  options = cli.read<Options>("territories")
  managers = config.tokens_from_env("MANAGERS")
  data: Path = options.data?.path() else "data"
  with saved_state.Store = database.open_in(data, saved_state.Options {}) {
    database.upkeep().run(() => run_listener(options.listen, managers))
  }
}

fn run_listener(address: net.Address, managers: config.Tokens) {
  has_listened = listener.serve(
    address.host,
    address.port,
    talk.options,
    port => Console.line("listening on {address.line_with_port(port)}"),
    connection => talk.handle_connection(edit connection, managers),
    talk.send_goodbye,
  )
  if not has_listened { tasks.quit(1) }
}
