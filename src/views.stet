// What a player is shown when they ask.
import ./commands { View }
import ./green { Green }
import ./names

pub const greeting: Text = """
  ~~~ SECRETS IN THE MAYPOLE ~~~
  A fiddle is playing on the village green. Eight ribbons hang from the pole,
  and there's paper poking out of the braid.

  """

const help: Text = """
  who                  see who is here
  say WORDS            talk to the green
  quit                 go home

  """

pub fn show(green: Green, view: View) -> Text {
  match view {
    :help => help
    :who => who(green)
  }
}

fn who(green: Green) -> Text {
  "Watching: {names.in_words(green.visitors.all().values().map(visitor => visitor.name).sorted())}.\n"
}
