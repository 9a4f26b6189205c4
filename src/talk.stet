// Handles one connection. A player hears of a change only once it's safely on disk.
import error
import net
import tasks
import unicode
import server/listener { Connection }
import server/rules
import ./actions { Progress }
import ./commands { Action, Request }
import ./green { database, Green, VisitId }
import ./link { Link }
import ./refusal { Refusal }
import ./views
import ./braid { NoteId }

const max_line_size = 500
const time_to_give_name = 5m

pub const options: listener.Options = listener.Options {
  max_connections: 256,
  idle_timeout: time_to_give_name,
  shutdown_timeout: 4s,
}

// However the connection ends, even in a panic, its Visit is dropped, and the visitor leaves.
unique type Visit { id: VisitId } cleanup leave(id)

// This keeps trying while the disk is failing, or the visitor's name would never come free.
fn leave(visit: VisitId) {
  loop {
    database.change(rules.no_caller(), (green, _) => actions.leave(edit green, visit)) catch e {
      Log.line("can't save a departure: {e}")
      if tasks.sleep(5s) is :woke { continue }
    }

    return
  }
}

pub fn handle_connection(edit connection: Connection) {
  // A connection acts only as the one visitor that it brought onto the green.
  claim arrive.calls.size <= 1
  claim before act(_, actor, _) {
    any arrive(_, _, arrived) returned some(_) { arrived == actor }
  }

  claim before call(_, caller, _) {
    any arrive(_, _, arrived) returned some(_) { arrived == caller }
  }

  visit = Visit { id: VisitId(Random.bytes(8).le64(0) else panic("there are eight bytes")) }
  var link = Link(connection.socket)
  link.send(views.greeting)
  var heard = arrive(edit connection, edit link, visit.id) else return
  arrival = database.state()
  welcome = views.welcome(arrival, visit.id)
  send_news(edit link, arrival, edit heard)
  link.send(welcome)

  connection.idle_timeout = forever  // A visitor may only listen.
  var traced: NoteId? = none, is_skipping = false
  loop {
    send_news(edit link, database.state(), edit heard)
    line = read_line_or_news(edit connection, edit link, heard, edit is_skipping) else continue
    if line.is_empty() { continue }
    command = commands.parse(line) catch refusal {
      link.send("{refusal.message()}\n")
      continue
    }

    match command {
      :view(view) => {
        // The news comes first, so that the view never shows what the player hasn't heard of.
        green = database.state()
        reply = views.show(green, visit.id, view, edit traced)
        send_news(edit link, green, edit heard)
        link.send(reply)
      }
      :act(action) => act(edit link, visit.id, action)
      :call(figure) => if call(edit link, visit.id, figure) is some(progress) {
        green = database.state()
        reply = views.after_figure(green, visit.id, traced, progress, figure.size)
        send_news(edit link, green, edit heard)
        link.send(reply)
      }
      :quit => return link.send("The music fades behind you.\n")
    }
  }
}

// An action that works needs no reply, since the player hears of it in the news.
fn act(edit link: Link, visit: VisitId, action: Action) {
  claim before actions.perform(_, actor, done, _) { actor == visit and done == action }

  database.change(
    rules.no_caller(),
    (green, _) => actions.perform(edit green, visit, action, Clock.monotonic()),
  ) catch e {
    match e {
      Refusal(refusal) => link.send("{refusal.message()}\n")
      error.Error(failure) => link.send(explain(failure))
    }
  }
}

// Returns none if the call was refused or couldn't be saved, which the player has then been told.
fn call(edit link: Link, visit: VisitId, figure: [Request]) -> Progress? {
  claim before actions.call_figure(_, caller, called, _) { caller == visit and called == figure }

  database.change(
    rules.no_caller(),
    (green, _) => actions.call_figure(edit green, visit, figure, Clock.monotonic()),
  ) catch e {
    match e {
      Refusal(refusal) => link.send("{refusal.message()}\n")
      error.Error(failure) => link.send(explain(failure))
    }

    return none
  }
}

// Asks for a name until one will do. Returns the number of the first news that the visitor should
// hear, or none if they quit or couldn't be let in.
fn arrive(edit connection: Connection, edit link: Link, visit: VisitId) -> Int? {
  deadline = Clock.monotonic() + time_to_give_name
  loop {
    link.send("What's your name?\n")
    link.prepare_to_read(edit connection)
    name = printable(read_line_by(edit connection, deadline)) else ""
    link.keep_pace()
    if name.equals_no_case_ascii("quit") { return none }
    return database.change(rules.no_caller(), (green, _) => {
      first_news = green.news_end()
      actions.arrive(edit green, visit, name, Clock.monotonic())
      first_news
    }) catch e {
      match e {
        Refusal(refusal) => {
          link.send("{refusal.message()}\n")
          continue
        }
        error.Error(failure) => {
          link.send(explain(failure))
          return none
        }
      }
    }
  }
}

// Unlike the listener's idle timeout, the deadline isn't put off by anything that the client sends.
fn read_line_by(edit connection: Connection, deadline: MonotonicTime) -> List<u8> {
  time_left = deadline - Clock.monotonic()
  if time_left <= 0s { fail listener.EndReason.idle }
  tasks.limit_waits(time_left, () => connection.read_line(max_line_size))
}

// Logs a change that the store couldn't save, and returns what to tell the player.
fn explain(failure: error.Error) -> Text {
  Log.line("can't save a change: {failure}")
  if failure.had_no_effect() {
    "The music falters: the server couldn't save that, so nothing happened.\n"
  } else {
    "The music falters: the server may not have saved that. Look before you try again.\n"
  }
}

// Sends the news from number `heard` on.
fn send_news(edit link: Link, green: Green, edit heard: Int) {
  news = green.news_from(heard)
  heard = green.news_end()
  link.send(news)
}

// Returns none if there's no line to carry out yet, as when there's news to send first.
// `is_skipping` is true from when a line turns out to be too long until it ends.
fn read_line_or_news(
  edit connection: Connection,
  edit link: Link,
  heard: Int,
  edit is_skipping: Bool,
) -> Text? {
  news = database.watch(green => green.has_news(heard)) catch _ { fail listener.EndReason.aborted }
  link.prepare_to_read(edit connection)
  if is_skipping {
    if connection.wait_for_input_or(news.key, forever, () => news.is_due()) is :input
        and skip_to_line_end(edit connection) {
      is_skipping = false
      link.keep_pace()
      link.send("That's too much to get out in one breath ({max_line_size} bytes at most).\n")
    }

    return none
  }

  line = try (connection.read_line_or(
    max_line_size,
    news.key,
    () => news.is_due(),
  ) catch :too_long {
    is_skipping = true
    return none
  })

  link.keep_pace()
  text = printable(line)
  if text is none { link.send("Plain text only, please.\n") }
  text
}

// Drops what has arrived of the current line, without waiting. Returns whether the line has ended.
fn skip_to_line_end(edit connection: Connection) -> Bool {
  ending = connection.buffered().find('\n')
  connection.skip(if ending is some(at) { at + 1 } else { connection.buffered_size() })
  ending is not none
}

// With a control character, one player's words could pass for another's, or garble a terminal.
fn printable(line: [u8]) -> Text? {
  claim if result is some(text) {
    every char in text.chars { Int(char) >= 32 and not (127 <= Int(char) < 160) }
  }

  text = unicode.trim(try line.utf8())
  if text.char_list().any(char => char.is_unsafe_to_print()) { none } else { text }
}

pub fn send_goodbye(socket: net.Conn, reason: listener.EndReason) {
  match reason {
    :full => _ = Net.write(socket, "The green is packed. Come back in a little while.\n")
    :draining => _ = Net.write(socket, "The fiddler packs up. The braid will keep.\n")
    // These two can only happen before the visitor has a name.
    :idle => _ = Net.write(socket, "Too shy? Come back when you've thought of a name.\n")
    :too_long => _ = Net.write(socket, "That's far too long for a name.\n")
    :stopped(_) | :closed | :aborted => {}
  }
}
