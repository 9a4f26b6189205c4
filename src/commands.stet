// Parses a player's line.
import ./refusal { Refusal }

pub type Command = view(View) | act(Action) | quit

// These only read, and only the player sees the reply.
pub type View = help | who

// These change the green.
pub type Action = say(Text)

pub fn parse(line: Str) -> Command fails Refusal {
  (verb, after_verb) = line.cut(' ')
  rest = (after_verb else "").trim()
  match verb.lower_ascii() {
    "help" | "?" => :view(:help)
    "who" => :view(:who)
    "say" => :act(:say(some_words(rest, "say Lovely day for it")))
    "quit" => :quit
    else => fail Refusal.unknown_command
  }
}

fn some_words(text: Str, example: Str) -> Text fails Refusal {
  if text.is_empty() { fail Refusal.usage(example) }
  text
}

expect parse("SAY  Hello there") == :act(:say("Hello there"))
expect parse("say") fails :usage(_)
expect parse("waltz") fails :unknown_command
