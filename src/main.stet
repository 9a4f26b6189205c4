// maypole --listen HOST:PORT [--data DIR] [--no-rumors]
//
// Secrets in the Maypole, a game for any line-by-line TCP client. README.md says how to play.

import cli
import net
import system
import tasks
import server/listener
import server/saved_state
import ./actions
import ./braid
import ./green { database }
import ./mischief
import ./secrets
import ./talk
import ./village

// A secret is only taken off the pole by the function that reads it to the green.
claim never uses secrets.Secrets.read_aloud except [actions.flutter_down]

// Every thumb is lifted at once only when the green opens.
claim never uses actions.open_green except [village.open]

// Ribbons move only for a connection's own action or figure, or for the villagers' mischief.
claim never uses braid.Braid.dance except [
  actions.perform,
  actions.call_figure,
  mischief.make_if_due,
]

claim never uses actions.perform except [talk.Player.act]
claim never uses actions.call_figure except [talk.Player.call]

// If this failed, the lines that had arrived could no longer be read. Replies go by `Link.send`.
claim never uses listener.Connection.send

data Options is cli.Cli {
  listen: net.Address,      // where players connect
  data: cli.File?,          // the folder that holds the maypole (data by default)
  no_rumors: Bool = false,  // the villagers hide no secrets of their own
}

fn serve(address: net.Address, has_rumors: Bool) {
  has_listened = listener.serve(
    address.host,
    address.port,
    talk.options,
    port => Console.line("listening on {address.line_with_port(port)}"),
    connection => talk.handle_connection(edit connection),
    talk.send_goodbye,
    background: () => village.run(has_rumors),
  )
  if not has_listened { tasks.quit(1) }
}

fn main() {
  system.private_file_modes()  // so that this machine's other users can't read the secrets
  options = cli.read<Options>("maypole")
  folder: Path = options.data?.path() else "data"
  has_rumors = not options.no_rumors
  with saved_state.Store = database.open_in(folder) {
    village.open(has_rumors)
    database.upkeep().run(() => serve(options.listen, has_rumors))
  }
}
