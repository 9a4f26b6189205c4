// Handles one connection. A player hears of a change only once it's safely on disk.
import net
import unicode
import server/listener
import server/rules
import ./green { database }

const max_line_size = 500

pub const options: listener.Options = listener.Options {
  max_connections: 256,
  idle_timeout: forever,  // A visitor may only listen. TCP keepalive drops a dead one.
  shutdown_timeout: 4s,
}

pub fn handle_connection(edit connection: listener.Connection) {
  var heard = database.state().news_end()
  loop {
    catch_up(edit connection, edit heard)
    line = read_line_or_news(edit connection, heard) else continue
    database.change(
      rules.no_caller(),
      (green, _) => green.announce("Someone says: {line}"),
    ) catch e {
      Log.line("can't save a change: {e}")
    }
  }
}

// Sends the news from number `heard` on.
fn catch_up(edit connection: listener.Connection, edit heard: Int) {
  green = database.state()
  news = green.news_from(heard)
  heard = green.news_end()
  connection.send(news)
}

// Returns none if there's news to send first, or if the line couldn't be used.
fn read_line_or_news(edit connection: listener.Connection, heard: Int) -> Text? {
  news = database.watch(green => green.has_news(heard)) catch _ { fail listener.EndReason.aborted }
  connection.mark_idle()
  line = try (connection.read_line_or(
    max_line_size,
    news.key,
    () => news.is_due(),
  ) catch :too_long {
    connection.skip_line()
    connection.send("That's too much to get out in one breath ({max_line_size} bytes at most).\n")
    return none
  })

  text = printable(line)
  if text is none { connection.send("Plain text only, please.\n") }
  text
}

// With a control character, one player's words could pass for another's, or garble a terminal.
fn printable(line: [u8]) -> Text? {
  text = unicode.trim(try line.utf8())
  if text.char_list().any(char => char.is_unsafe_to_print()) { none } else { text }
}

pub fn send_goodbye(socket: net.Conn, reason: listener.EndReason) {
  match reason {
    :full => _ = Net.write(socket, "The green is packed. Come back in a little while.\n")
    :draining => _ = Net.write(socket, "The fiddler packs up. The braid will keep.\n")
    :idle | :too_long | :stopped(_) | :closed | :aborted => {}
  }
}
