// post-office --listen HOST:PORT [--data DIR]
//
// A post office where replies arrive before their letters. README.md says how to play.
import cli
import net
import system
import tasks
import server/account
import server/listener
import server/saved_state
import ./accounts
import ./desks
import ./exchanges
import ./posting
import ./state { database }
import ./talk

// An exchange is only made from the letters that are really traveling.
claim never uses exchanges.complete except [state.State.exchange_for]

// A draft only leaves its desk to go on the wall or to be burned.
claim never uses desks.Desks.remove except [state.State.send_draft, state.State.burn_draft]
claim never uses state.State.burn_draft except [talk.Session.run]

// A password's hash is only read to check a login, so no page or refusal can show it.
claim never uses state.State.password_hash except [accounts.check_password]

data Options is cli.Cli {
  listen: net.Address,  // where players connect
  data: cli.File?,      // the folder that holds the post (data by default)
}

fn serve(address: net.Address) {
  has_listened = listener.serve(
    address.host,
    address.port,
    talk.options,
    port => Console.line("listening on {address.line_with_port(port)}"),
    connection => talk.handle_connection(edit connection),
    talk.send_goodbye,
    background: posting.declare_paradoxes,
  )
  if not has_listened { tasks.quit(1) }
}

// The exit code is 2 for a bad option, 3 if the data is in use, 4 if it's damaged, and 1 for any
// other failure.
fn main() {
  system.private_file_modes()  // The data includes password hashes.
  options = cli.read<Options>("post-office")
  data: Path = options.data?.path() else "data"
  account.reserve_hash_memory()
  var recent_logins = account.MemoryLoginCache.new()
  with account.LoginCache = edit recent_logins,
      saved_state.Store = database.open_in(data, saved_state.Options {}) {
    database.upkeep().run(() => serve(options.listen))
  }
}
