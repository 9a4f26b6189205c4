// The villagers, who hold whichever ribbons the players don't.
import ./ring { Ribbon }

// Each minds one ribbon and shares its initial, which makes the picture easier to read.
pub table minder(ribbon: Ribbon) -> Str {
  :amber   => "Agnes"
  :blue    => "Barnaby"
  :crimson => "Cicely"
  :damson  => "Dunstan"
  :emerald => "Edith"
  :fawn    => "Fulke"
  :gold    => "Godiva"
  :heather => "Hodge"
}

pub fn ribbon_minded_by(name: Str) -> Ribbon? {
  Ribbon.all.first_where(ribbon => name.equals_no_case_ascii(minder(ribbon)))
}

// Returns what a ribbon's minder says when asked to dance. `turn` picks among their sayings.
pub fn assent(ribbon: Ribbon, turn: Int) -> Text {
  sayings: List<Text> = match ribbon {
    :amber => ["Of course, dear.", "If you're sure, dear.", "Mind my bad hip."]
    :blue => ["Aye aye!", "Coming about!", "I've tied worse knots at sea."]
    :crimson => ["Ooh, is it a juicy one?", "I shan't tell a soul.", "Watch my new shoes!"]
    :damson => ["As it is written.", "Heaven forgive us.", "Solemnly, then."]
    :emerald => ["I was about to anyway.", "Keep up, everyone.", "On your head be it."]
    :fawn => ["Wha? Oh. Right.", "I wasn't asleep.", "Then can I sit down?"]
    :gold => ["Delighted!", "Is everybody watching?", "With a twirl, I think."]
    :heather => ["Arr.", "Right you are.", "Same as turning a cow."]
  }

  sayings[turn.floor_mod(sayings.size)]
}
