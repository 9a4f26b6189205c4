// Why a player's line did nothing, and how that's put to them.

pub type Refusal = unknown_command | usage(Text) | bad_name | name_taken

pub fn Refusal.message(self) -> Text {
  match self {
    :unknown_command => "Nobody knows that dance. Type `help`, or `say` something."
    :usage(example) => "Try it like this: {example}"
    :bad_name => "A name is 2 to 16 letters or digits, and begins with a letter."
    :name_taken => "That name already means someone or something here."
  }
}
