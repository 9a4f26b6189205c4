// What a player is shown when they ask.
import ./commands { View }
import ./green { Green }
import ./names
import ./ring { ribbon_count }

pub const greeting: Text = """
  ~~~ SECRETS IN THE MAYPOLE ~~~
  A fiddle is playing on the village green. Eight ribbons hang from the pole,
  and there's paper poking out of the braid.

  """

const help: Text = """
  take [RIBBON]        take a ribbon from a villager: `take`, `take gold`, `take G`
  over SIDE            pass over a neighbor: `over left`, `over Hodge`, `over H`
  under SIDE           pass under a neighbor
  drop                 give your ribbon back
  who                  see who is here
  say WORDS            talk to the green
  quit                 go home

  """

pub fn show(green: Green, view: View) -> Text {
  match view {
    :help => help
    :who => who(green)
  }
}

fn who(green: Green) -> Text {
  var text = "Round the pole, from left to right:\n"
  for place in 0..ribbon_count {
    ribbon = green.braid.ribbon_at(place)
    role = if green.player_holding(ribbon) is none { ", a villager" } else { "" }
    text.add("  {ribbon.letter()}  {ribbon.name.pad_end(8)} {green.holder(ribbon)}{role}\n")
  }

  watchers = green.visitors.all().values().filter(visitor => visitor.ribbon is none)
  text + "Watching: {names.in_words(watchers.map(visitor => visitor.name).sorted())}.\n"
}
