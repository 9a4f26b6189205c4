// The villagers, who hold whichever ribbons the players don't.
import ./ring { Ribbon }

// Each minds one ribbon and shares its initial, which makes the picture easier to read.
pub table minder(ribbon: Ribbon) -> Str {
  :amber   => "Agnes"
  :blue    => "Barnaby"
  :crimson => "Cicely"
  :damson  => "Dunstan"
  :emerald => "Edith"
  :fawn    => "Fulke"
  :gold    => "Godiva"
  :heather => "Hodge"
}

pub fn ribbon_minded_by(name: Str) -> Ribbon? {
  Ribbon.all.first_where(ribbon => name.equals_no_case_ascii(minder(ribbon)))
}

// Returns what a ribbon's minder says when asked to dance. `turn` picks among their sayings.
pub fn assent(ribbon: Ribbon, turn: Int) -> Text {
  sayings: List<Text> = match ribbon {
    :amber => ["Of course, dear.", "If you're sure, dear.", "Mind my bad hip."]
    :blue => ["Aye aye!", "Coming about!", "I've tied worse knots at sea."]
    :crimson => ["Ooh, is it a juicy one?", "I shan't tell a soul.", "Watch my new shoes!"]
    :damson => ["As it is written.", "Heaven forgive us.", "Solemnly, then."]
    :emerald => ["I was about to anyway.", "Keep up, everyone.", "On your head be it."]
    :fawn => ["Wha? Oh. Right.", "I wasn't asleep.", "Then can I sit down?"]
    :gold => ["Delighted!", "Is everybody watching?", "With a twirl, I think."]
    :heather => ["Arr.", "Right you are.", "Same as turning a cow."]
  }

  sayings[turn.floor_mod(sayings.size)]
}

pub const chatter: List<Text> = [
  "Agnes says: Last on, first off, dear. It's the same with petticoats.",
  "Agnes says: In my day we had forty ribbons, and nothing to hide.",
  "Barnaby says: What's on top stays on top. That's how you get a knot out.",
  "Barnaby says: Off the left edge and back on the right. Like sailing round the world!",
  "Cicely says: I never repeat gossip, so listen carefully the first time.",
  "Cicely says: I saw a corner of one, and I'm sure it said 'goat'.",
  "Dunstan says: All that is hidden shall be made known. Not mine, ideally.",
  "Dunstan says: To go round the wrong way once is human. Twice is suspicious.",
  "Edith says: You only have to `ask`, you know. We can't read minds.",
  "Edith says: That marrow won fair and square.",
  "Fulke snores, with one eye slightly open.",
  "Fulke says: Is it still May?",
  "Godiva says: If you want a thing buried, keep dancing. I always have.",
  "Godiva pats her hair. Somewhere, a horse shivers.",
  "Hodge says: Rain by Tuesday. Or after.",
  "Hodge's goat eyes the lowest note, and thinks better of it.",
]
