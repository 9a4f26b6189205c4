// Parses a player's line.
import ./braid { NoteId }
import ./refusal { Refusal }
import ./ring { Pass, Ribbon, Side }

const max_figure_size = 20

pub type Command = view(View) | act(Action) | call(figure: List<Request>) | quit

// These only read the green, and only the player sees the reply.
pub type View =
  | help
  | who
  | look(page: Int)
  | trace(NoteId)
  | stop_tracing
  | notes
  | gossip
  | find(word: Text)

// These change the green.
pub type Action =
  | say(Text)
  | take_ribbon(Ribbon?)
  | drop_ribbon(Ribbon?)
  | dance(Move)
  | tuck(Text)
  | ask(Request)

// A step that's asked of a dancer, who is given by their name or ribbon.
pub data Request { dancer: Text, move: Move }

// A step as a player words it. The neighbor to pass is given by their side, name or ribbon.
pub data Move { pass: Pass, neighbor: Neighbor }
pub type Neighbor = on(Side) | called(Text)

pub fn parse(line: Str) -> Command fails Refusal {
  (first_word, after_verb) = line.cut(' ')
  verb = first_word.lower_ascii()
  rest = (after_verb else "").trim()
  match verb {
    "help" | "?" => :view(:help)
    "who" => :view(:who)
    "look" | "l" => :view(:look(parse_page(rest)))
    "trace" => :view(parse_trace(rest))
    "notes" => :view(:notes)
    "gossip" => :view(:gossip)
    "find" => :view(:find(one_word(rest, "find turnips")))
    "say" => :act(:say(some_words(rest, "say Lovely day for it")))
    "take" => :act(:take_ribbon(parse_ribbon(rest, "take, take gold or take G")))
    "tuck" => :act(:tuck(some_words(rest, "tuck Hodge waters the cider")))
    "drop" => :act(:drop_ribbon(parse_ribbon(rest, "drop")))
    "over" | "under" => {
      :act(:dance(parse_move(line.words().list()) else fail Refusal.usage("{verb} left")))
    }
    "ask" => :act(:ask(parse_request(rest) else fail Refusal.usage("ask Hodge over left")))
    "call" => :call(parse_figure(rest) else fail Refusal.usage("call C over B, B over C"))
    "quit" => if rest.is_empty() { :quit } else { fail Refusal.usage("quit") }
    else => fail Refusal.unknown_command
  }
}

fn parse_page(text: Str) -> Int fails Refusal {
  if text.is_empty() or text.equals_no_case_ascii("up") { return 1 }
  if text.to_int() is some(page) and page >= 1 { return page }
  fail Refusal.usage("look, or to see further up, look 2")
}

fn parse_trace(text: Str) -> View fails Refusal {
  if text.equals_no_case_ascii("off") { return :stop_tracing }
  number = text.trim_prefix("#")
  digits = number[number.bytes.skip(0, "0")..]
  if digits.is_empty() or not digits.bytes.all(byte => byte.is_digit()) {
    fail Refusal.usage("trace 3")
  }

  // A number that's too large for an Int is still a number, though no note has it.
  :trace(NoteId(digits.to_int() else fail Refusal.no_such_note(digits)))
}

// One word names the ribbon, with any filler around it. Returns none if any ribbon will do.
fn parse_ribbon(text: Str, example: Str) -> Ribbon? fails Refusal {
  lower = text.lower_ascii()
  words = lower.words().list()
  at = words.find_where(word => not is_filler(word)) else return none
  (before, name, after) = (words[..at], words[at], words[at + 1..])
  if not after.all(is_filler) { fail Refusal.usage(example) }

  // In "a ribbon", `a` means any. By itself, or in "the a ribbon", it's the amber ribbon's letter.
  means_any = name == "a" and after.last() == "ribbon" and before.last() != "the"
  if means_any { return none }
  ring.ribbon_called(name) else fail Refusal.usage(example)
}

fn is_filler(word: Str) -> Bool { word == "the" or word == "ribbon" }

fn parse_figure(text: Str) -> List<Request>? {
  var figure = List<Request>()
  for step in text.split(',') { figure.push(try parse_request(step)) }
  if figure.size <= max_figure_size { figure } else { none }
}

// Reads "Hodge over left", or more politely, "Hodge to go over left".
fn parse_request(text: Str) -> Request? {
  words = text.words().list()
  match words.map(word => word.lower_ascii()) {
    [_, _, _] | [_, "to", "go" | "pass" | "dance", _, _] => {
      Request { dancer: words[0], move: try parse_move(words.last_items(2)) }
    }
    else => none
  }
}

fn parse_move(words: [Str]) -> Move? {
  [pass, neighbor] = words else return none
  Move {
    pass: try Pass.from_name(pass.lower_ascii()),
    neighbor: if Side.from_name(neighbor.lower_ascii()) is some(side) {
      :on(side)
    } else {
      :called(neighbor)
    },
  }
}

fn some_words(text: Str, example: Str) -> Text fails Refusal {
  if text.is_empty() { fail Refusal.usage(example) }
  text
}

fn one_word(text: Str, example: Str) -> Text fails Refusal {
  if text.has(' ') { fail Refusal.usage(example) }
  some_words(text, example)
}

expect parse("SAY  Hello there") == :act(:say("Hello there"))
expect parse("say") fails :usage(_)
expect parse("waltz") fails :unknown_command
expect parse(each("take", "take a ribbon")) == :act(:take_ribbon(none))
expect parse(each("take a", "take Amber", "take the amber ribbon")) == :act(:take_ribbon(:amber))
expect parse(each("take the A ribbon", "take THE  a ribbon")) == :act(:take_ribbon(:amber))
expect parse(each("drop", "drop ribbon", "drop a ribbon")) == :act(:drop_ribbon(none))
expect parse(each("drop G", "drop the gold ribbon")) == :act(:drop_ribbon(:gold))
expect parse("Over LEFT") == :act(:dance(Move { pass: :over, neighbor: :on(:left) }))
expect parse("under Bob") == :act(:dance(Move { pass: :under, neighbor: :called("Bob") }))
expect parse(each("take puce", "over", "under left right")) fails :usage(_)
expect parse(each("look", "look up", "l 1")) == :view(:look(1))
expect parse(each("look 0", "look -1", "look down")) fails :usage(_)
expect parse(each("trace 3", "trace #3", "trace 003")) == :view(:trace(NoteId(3)))
expect parse(each("trace #", "trace ##3", "trace #00", "trace -3", "trace 3 4")) fails :usage(_)
expect parse("FIND   Hodge's") == :view(:find("Hodge's"))
expect parse(each("find", "find ", "find my turnips")) fails :usage("find turnips")

expect parse(each("ask H under right", "ask H to go under right"))
  == :act(:ask(Request { dancer: "H", move: Move { pass: :under, neighbor: :on(:right) } }))

expect parse(each("ask", "ask Hodge", "ask Hodge about cider")) fails :usage(_)
expect parse(each("call ,", "call ,A over B", "call A over B,,B over A")) fails :usage(_)
