// maypole --listen HOST:PORT [--data DIR]
//
// Secrets in the Maypole, a game for any line-by-line TCP client. README.md says how to play.

import cli
import net
import system
import tasks
import server/listener
import server/rules
import server/saved_state
import ./actions
import ./green { database }
import ./talk

data Options is cli.Cli {
  listen: net.Address,  // where players connect
  data: cli.File?,      // the folder that holds the maypole (data by default)
}

fn serve(address: net.Address) {
  has_listened = listener.serve(
    address.host,
    address.port,
    talk.options,
    port => Console.line("listening on {address.line_with_port(port)}"),
    connection => talk.handle_connection(edit connection),
    talk.send_goodbye,
  )
  if not has_listened { tasks.quit(1) }
}

fn main() {
  system.private_file_modes()  // so that this machine's other users can't read the secrets
  options = cli.read<Options>("maypole")
  folder: Path = options.data?.path() else "data"
  with saved_state.Store = database.open_in(folder) {
    database.change(rules.no_caller(), (green, _) => actions.open_green(edit green))
    database.upkeep().run(() => serve(options.listen))
  }
}
