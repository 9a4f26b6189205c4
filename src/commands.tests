// The words of every command, and some of none.
const verbs: List<Text> = [
  "help", "who", "look", "l", "notes", "gossip", "take", "drop", "over", "under", "ask", "quit",
  "trace", "call", "find", "waltz",
]

const endings: List<Text> = [
  "",
  "up",
  "off",
  "2",
  "a",
  "g",
  "gold",
  "ribbon",
  "a ribbon",
  "gold ribbon",
  "the gold ribbon",
  "the a ribbon",
  "it",
  "left",
  "right",
  "bob",
  "hodge over left",
  "g under bob",
  "hodge to go over left",
  "hodge to pass under right",
  "hodge to dance over bob",
  "hodge to go",
  "g over h, a to go under left",
]

// Makes a capital of each byte whose bit is set.
fn with_capitals(line: Str, bits: u64) -> Text {
  var text = ""
  for at, byte in line.bytes {
    text.push_char(Char(if ((bits >> at) & 1) == 1 { byte.upper_ascii() } else { byte }))
  }

  text
}

// A name is kept as it was typed, for a refusal to repeat, and is looked up in any case.
fn with_lower_name(move: Move) -> Move {
  :called(name) = move.neighbor else return move
  Move { ..move, neighbor: :called(name.lower_ascii()) }
}

fn with_lower_names(request: Request) -> Request {
  Request { dancer: request.dancer.lower_ascii(), move: with_lower_name(request.move) }
}

type Parsed = command(Command) | refused(Refusal)

fn meaning(line: Str) -> Parsed {
  :command(match parse(line) catch refusal { return :refused(refusal) } {
    :act(:dance(move)) => :act(:dance(with_lower_name(move)))
    :act(:ask(request)) => :act(:ask(with_lower_names(request)))
    :call(figure) => :call(figure.map(with_lower_names))
    :view(:find(word)) => :view(:find(word.lower_ascii()))
    other => other
  })
}

test "a line means the same, or is refused in the same way, whichever letters are capitals" (
  bits: u64,
) {
  for verb in verbs {
    for ending in endings {
      line = "{verb} {ending}"
      for typed in [with_capitals(line, bits), with_capitals(line, ~bits)] {
        expect meaning(typed) == meaning(line)
      }
    }
  }
}

test "what a player says or tucks keeps its case" (bits: u64) {
  words = with_capitals("take the gold ribbon", bits)
  expect parse("{with_capitals("say", bits)} {words}") == :act(:say(words))
  expect parse("{with_capitals("tuck", bits)} {words}") == :act(:tuck(words))
}
