// The game's conversation with one player, who hears of a change only once it's safely on disk.
import error
import net
import tasks
import server/listener { Connection }
import server/rules
import server/saved_state
import ./actions
import ./commands { Action, Request, View }
import ./green { database, Green, VisitId }
import ./link { Link, max_line_bytes }
import ./refusal { Refusal }
import ./views
import ./braid { NoteId }

const time_to_give_name = 5m

pub const options: listener.Options = listener.Options {
  max_connections: 256,
  idle_timeout: time_to_give_name,
  shutdown_timeout: 4s,
}

// However the connection ends, even in a panic, its Visit is dropped, and the visitor leaves.
unique type Visit { id: VisitId } cleanup leave(id)

// This keeps trying while the disk is failing, or the visitor's name would never come free.
fn leave(visit: VisitId) {
  loop {
    database.change(rules.no_caller(), (green, _) => actions.leave(edit green, visit)) catch e {
      Log.line("can't save a departure: {e}")
      if tasks.sleep(5s) is :woke { continue }
    }

    return
  }
}

// A connection whose visitor has arrived.
type Player {
  link: Link,
  visit: VisitId,
  heard: Int,  // the number of the first news that hasn't been sent
  traced: NoteId? = none,
}

pub fn handle_connection(edit connection: Connection) {
  // A connection acts only as the one visitor that it brought onto the green.
  claim arrive.calls.size <= 1
  claim before Player.act(actor, _) {
    any arrive(_, _, arrived) returned some(_) { arrived == actor.visit }
  }

  claim before Player.call(caller, _) {
    any arrive(_, _, arrived) returned some(_) { arrived == caller.visit }
  }

  visit = Visit { id: VisitId(Random.bytes(8).le64(0) else panic("there are eight bytes")) }
  var link = Link(connection.socket)
  link.send(views.greeting)
  heard = arrive(edit connection, edit link, visit.id) else return
  var player = Player { link, visit: visit.id, heard }
  player.welcome()

  loop {
    line = player.next_line(edit connection)
    command = commands.parse(line) catch refusal {
      player.link.send("{refusal.message()}\n")
      continue
    }

    match command {
      :view(view) => player.show(view)
      :act(action) => player.act(action)
      :call(figure) => player.call(figure)
      :quit => return player.link.send("The music fades behind you.\n")
    }
  }
}

// Asks for a name until one will do. Returns the number of the first news that the visitor should
// hear, or none if they quit or couldn't be let in.
fn arrive(edit connection: Connection, edit link: Link, visit: VisitId) -> Int? {
  deadline = Clock.monotonic() + time_to_give_name
  loop {
    link.send("What's your name?\n")
    name = link.read_line_by(edit connection, deadline) else ""
    if name.equals_no_case_ascii("quit") { return none }
    arrival = attempt(edit link, (green, _) => {
      first_news = green.news_end()
      actions.arrive(edit green, visit, name, Clock.monotonic())
      first_news
    })

    match arrival {
      :saved(first_news) => return first_news
      :refused => {}
      :save_failed => return none
    }
  }
}

// Passes the news on, until the player sends a line that could be a command.
fn Player.next_line(edit self, edit connection: Connection) -> Text {
  loop {
    @send_news(database.state())
    news = database.watch(green => green.has_news(@heard)) catch _ {
      fail listener.EndReason.aborted
    }

    match @link.read_line_or(edit connection, news) {
      :line(line) => if not line.is_empty() { return line }
      :not_plain => @link.send("Plain text only, please.\n")
      :too_long => {
        @link.send("That's too much to get out in one breath ({max_line_bytes} bytes at most).\n")
      }
      :nothing_yet => {}
    }
  }
}

// ## Showing the green

fn Player.welcome(edit self) {
  green = database.state()
  @reply(green, views.welcome(green, @visit))
}

fn Player.show(edit self, view: View) {
  green = database.state()
  shown = views.show(green, @visit, view, edit @traced)
  @reply(green, shown)
}

// Sends text that shows this green. The news comes first, so that the player is never shown what
// they haven't heard of.
fn Player.reply(edit self, green: Green, text: Str) {
  @send_news(green)
  @link.send(text)
}

fn Player.send_news(edit self, green: Green) {
  news = green.news_from(@heard)
  @heard = green.news_end()
  @link.send(news)
}

// ## Changing the green

// An action that works needs no reply, since the player hears of it in the news.
fn Player.act(edit self, action: Action) {
  claim before actions.perform(_, actor, done, _) { actor == old @visit and done == action }

  _ = attempt(
    edit @link,
    (green, _) => actions.perform(edit green, @visit, action, Clock.monotonic()),
  )
}

fn Player.call(edit self, figure: [Request]) {
  claim before actions.call_figure(_, caller, called, _) {
    caller == old @visit and called == figure
  }

  :saved(progress) = attempt(
    edit @link,
    (green, _) => actions.call_figure(edit green, @visit, figure, Clock.monotonic()),
  ) else return

  green = database.state()
  @reply(green, views.after_figure(green, @visit, @traced, progress, figure.size))
}

type Attempt<T> = saved(T) | refused | save_failed

// Makes a change and saves it, or else tells the player why not.
fn attempt<T: Copy + Owned>(
  edit link: Link,
  change: saved_state.Edit<Green, T, Refusal>,
) -> Attempt<T> {
  :saved(database.change(rules.no_caller(), change) catch e {
    match e {
      Refusal(refusal) => {
        link.send("{refusal.message()}\n")
        return :refused
      }
      error.Error(failure) => {
        link.send(explain(failure))
        return :save_failed
      }
    }
  })
}

// Logs a change that the store couldn't save, and returns what to tell the player.
fn explain(failure: error.Error) -> Text {
  Log.line("can't save a change: {failure}")
  if failure.had_no_effect() {
    "The music falters: the server couldn't save that, so nothing happened.\n"
  } else {
    "The music falters: the server may not have saved that. Look before you try again.\n"
  }
}

// ## Parting

pub fn send_goodbye(socket: net.Conn, reason: listener.EndReason) {
  match reason {
    :full => _ = Net.write(socket, "The green is packed. Come back in a little while.\n")
    :draining => _ = Net.write(socket, "The fiddler packs up. The braid will keep.\n")
    // These two can only happen before the visitor has a name.
    :idle => _ = Net.write(socket, "Too shy? Come back when you've thought of a name.\n")
    :too_long => _ = Net.write(socket, "That's far too long for a name.\n")
    :stopped(_) | :closed | :aborted => {}
  }
}
