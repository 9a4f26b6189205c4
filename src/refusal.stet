// Why a player's line did nothing, and how that's put to them.

pub type Refusal =
  | unknown_command
  | usage(Text)
  | bad_name
  | name_taken
  | no_ribbon
  | has_ribbon
  | ribbon_taken(holder: Text)
  | no_spare_ribbon
  | not_dancing(name: Text)
  | not_beside(dancer: Text, other: Text)
  | pole_is_full
  | holding_note
  | too_many_notes
  | no_such_note(number: Text)

pub fn Refusal.message(self) -> Text {
  match self {
    :unknown_command => "Nobody knows that dance. Type `help`, or `say` something."
    :usage(example) => "Try it like this: {example}"
    :bad_name => "A name is 2 to 16 letters or digits, and begins with a letter."
    :name_taken => "That name already means someone or something here."
    :no_ribbon => "You have no ribbon. Type `take` to get one."
    :has_ribbon => "You have a ribbon already. To change it, `drop` it first."
    :ribbon_taken(holder) => "{holder} has that ribbon."
    :no_spare_ribbon => "Players have all eight ribbons. You can still `ask` them to dance."
    :not_dancing(name) => "Nobody called {name} is holding a ribbon. Type `who` to see who is."
    :not_beside(dancer, other) => "{dancer} isn't next to {other}."
    :pole_is_full => "The braid has reached the ground. Something has to be undone first."
    :holding_note => "Your thumb is on a note already. Dance over or under someone to bury it."
    :too_many_notes => "The pole is more paper than ribbon. Free a note to make room."
    :no_such_note(number) => "There's no note #{number} on the pole."
  }
}
