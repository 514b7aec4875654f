// ADMIN_TOKENS=name:token,… splitter --listen HOST:PORT [--data DIR]
//
// Turns a stream of job events into credit charges. README.md describes the protocol.
import cli
import net
import system
import tasks
import server/config
import server/listener
import server/saved_state
import server/saved_state_disk
import ./session
import ./state { database }
import ./talk

// Nothing else changes the data, and nothing skips the check of the token.
claim never uses saved_state.Database.change except [session.record]
claim never uses session.serve_administrator except [talk.handle_connection]

data Options is cli.Cli {
  listen: net.Address,  // where clients connect
  data: cli.File?,      // the folder that holds the charges (data by default)
}

// A marker is one change, so that it's saved whole. The largest that the quotas allow is over 64
// MiB.
const store_options: saved_state.Options = saved_state.Options { max_change_bytes: 256 << 20 }

fn run_listener(address: net.Address, tokens: config.Tokens, folder: Path) {
  // A client's only way to the data is through the function that checks its token.
  claim never uses saved_state.Store except [talk.handle_connection]

  has_listened = listener.serve(
    address.host,
    address.port,
    talk.options,
    port => Console.line("listening on {address.line_with_port(port)}"),
    connection => talk.handle_connection(edit connection, tokens, folder),
    talk.send_goodbye,
  )
  if not has_listened { tasks.quit(1) }
}

// README.md lists the exit codes.
fn main() {
  system.private_file_modes()  // so that this machine's other users can't read what it saves
  options = cli.read<Options>("splitter")
  tokens = config.tokens_from_env("ADMIN_TOKENS")
  folder: Path = options.data?.path() else "data"
  with saved_state.Store = saved_state_disk.open_in(database, folder, store_options) {
    database.upkeep().run(() => run_listener(options.listen, tokens, folder))
  }
}
