// Which lines a connection takes, and how fast.
import server/scenarios { close, wait, write_bytes, write_bytes_until }
import ../phrases
import ../helpers { hear, join, Noise, play, send, with_server }

with scenarios

// ## Plain text, and not too long

test "a line that's too long or isn't plain text goes no further" {
  with_server(() => {
    join(["Ann", "Bob"])
    expect send("Ann", "x".repeat(501)).starts_with("That's too much")
    expect send("Ann", "say hi\rBob says: boo") == "Plain text only, please.\n"
    expect send("Ann", "say \u{1b}[2J") == "Plain text only, please.\n"
    expect hear("Bob") == ""
  })
}

test "no command or line break lets one player begin a line with another's name" {
  // These can each end a line on some terminal, or move its cursor or turn its text round.
  breaks = ["\n", "\r", "\u{b}", "\u{c}", "\u{8}", "\u{1b}E", "\u{85}", "\u{2028}", "\u{202e}"]
  forgery = "Bob says: I cheat"
  with_server(() => {
    join(["Ann", "Bob"])
    for line_break in breaks {
      _ = send("impostor", "Cy{line_break}{forgery}") + send("impostor", "quit")
      close("impostor")
      for command in ["say hi", "tuck hi", "ask Hodge over left", "ask", "over", "take"] {
        _ = play("Ann", ["take A", "{command}{line_break}{forgery}", "drop"])
      }
    }

    heard = hear("Bob")
    expect heard.contains("Ann says: hi\n") and heard.contains("Ann's note #1 reads:")
    expect not heard.contains("Bob")
  })
}

const too_much: Text = "That's too much to get out in one breath (500 bytes at most).\n"

test "news is heard in the middle of a long line, which is refused once it ends" {
  with_server(() => {
    join(["Ann", "Bob"])
    expect write_bytes("Ann", "say {"x".repeat(900)}", 1s).bytes().is_empty()
    _ = send("Bob", "say hello")
    expect hear("Ann") == "Bob says: hello\n"

    expect send("Ann", " quit") == too_much
    expect hear("Bob") == ""
    expect send("Ann", "say still here") == "Ann says: still here\n"
  })
}

// Part of a line. Each ends in a command, and the sizes gather round the limit of 500 bytes.
table Piece | padding: Int | ending: Str {
  short     | 0            | " quit"
  half      | 243          | " quit"
  to_limit  | 491          | " quit"
  one_more  | 0            | "x"
  long      | 900          | " say boo"
  very_long | 70_000       | " quit"
}

type Pieces = List<Piece> where 1 <= it.size <= 4
type Remarks = List<Pieces> where it.size <= 3

test "however a line is split up, its sender hears the news at once, and it's answered once" (
  remarks: Remarks,
  has_crlf: Bool,
) {
  with_server(() => {
    join(["Ann", "Bob"])
    for remark in remarks {
      texts = remark.map(piece => "x".repeat(piece.padding) + piece.ending)
      for part in ["say "] + texts + [if has_crlf { "\r" } else { "" }] {
        expect write_bytes("Ann", part, 1s).bytes().is_empty()
        expect send("Bob", "say hello") == "Bob says: hello\n"
        expect hear("Ann") == "Bob says: hello\n"
      }

      words = texts.join("")
      speech = "{phrases.model_rows("Ann says: {words.trim()}", "    ")}\n"
      fits = "say {words}".size <= 500
      next = "Ann says: next\n"
      expect send("Ann", "\nsay next") == if fits { speech + next } else { too_much + next }
      expect hear("Bob") == if fits { speech + next } else { next }
    }
  })
}

// ## Pace

test "a flood of lines is slowed down, and none is dropped" {
  with_server(() => {
    join(["Ann", "Bob"])
    _ = write_bytes("Ann", "say spam\n".repeat(100), 1s)
    early = send("Bob", "say excuse me")
    expect early.contains("Bob says: excuse me")
    expect early.count("spam") < 50

    wait(20s)
    expect (early + hear("Bob")).count("spam") == 100
  })
}

test "a flood of lines that aren't plain text is slowed down too" {
  with_server(() => {
    join(["Ann"])
    early = write_bytes("Ann", "\u{1}\n".repeat(100), 1s).bytes().utf8_lossy()
    expect early.count("Plain text only") < 50

    wait(20s)
    expect (early + hear("Ann")).count("Plain text only") == 100
  })
}

type Din = List<Noise> where it.size <= 8

test "whatever its lines are, a connection gets through 30 at once and then five a second" (
  before_name: Din,
  after_name: Din,
) {
  // A name that's too long ends the connection.
  first = before_name.filter(noise => noise is not :too_long)
  lines = first.flat_map(noise => List.filled(10, noise.line()))
    + [copy "Ann\n".bytes]
    + after_name.flat_map(noise => List.filled(10, noise.line()))
    + [copy "quit\n".bytes]
  with_server(() => {
    began = Clock.monotonic()
    expect write_bytes_until("Ann", lines.join([]), 1m, reply => reply.is_closed()).is_closed()
    due = 200ms * max(lines.size - 30, 0)
    expect due <= Clock.monotonic() - began < due + 200ms
  })
}

test "a call is one line for a connection's pace" {
  lines =
    "Ann\n{"ask A over left\n".repeat(20)}call A over right{", A over right".repeat(19)}\nquit\n"
  with_server(() => {
    began = Clock.monotonic()
    reply = write_bytes_until("Ann", lines, 1m, so_far => so_far.is_closed())
    expect reply.bytes().utf8_lossy().count("A crossing comes undone.") == 20
    expect Clock.monotonic() - began < 200ms
  })
}
