// What a player is shown when they ask.
import ./actions { Progress }
import ./braid { NoteId }
import ./commands { View }
import ./green { Green, VisitId }
import ./names
import ./picture
import ./refusal { Refusal }
import ./ring { ribbon_count }
import ./search

const max_gossip = 20

pub const greeting: Text = """
  ~~~ SECRETS IN THE MAYPOLE ~~~
  A fiddle is playing on the village green. Eight ribbons hang from the pole,
  and there's paper poking out of the braid.

  """

const help: Text = """
  look [PAGE]          look up at the braid; `look 2` looks higher
  take [RIBBON]        take a villager's ribbon: `take`, `take gold`, `take G`
  tuck WORDS           hide a secret under your ribbon, and then dance to bury it
  over SIDE            pass over a neighbor: `over left`, `over Hodge`, `over H`
  under SIDE           pass under a neighbor
  ask NAME over SIDE   coax someone to dance (or `under`); villagers always will
  call STEP, STEP      ask for up to 20 steps at once: `call C over B, B over C`
  drop                 give your ribbon back
  notes                see whose notes are hidden, and how deep
  trace NUMBER         mark what pins a note as you look: `trace 3`, `trace off`
  gossip               hear the last 20 notes that fell
  find NAME            pick out someone's notes, hidden or fallen: `find Ann`
  find WORD            pick out the fallen notes that use it: `find turnips`
                       (both look through the last 200 notes that fell)
  who                  see who is here
  say WORDS            talk to the green
  quit                 go home

  In the picture, the newest crossings are at the bottom, and the letter where
  two ribbons meet is the one on top. The left and right edges join up.
  A > is the corner of a note, which falls when the crossing below it is undone.
  A * marks each crossing that has to be undone to free the note that you trace.

  To undo a crossing, swap the same two back and KEEP THE TOP RIBBON ON TOP:
  if A is on top of B, then A goes over B, or B goes under A. The other way
  adds a twist. Anything lower down on either ribbon has to be undone first.
  A figure that you call stops after a step that adds a crossing, and at one
  that's refused or is another player's to take.

  """

pub fn welcome(green: Green, visit: VisitId) -> Text {
  """

    {look(green, visit, 1, none)}
    The pole is keeping {green.secrets.notes().size.with_noun("secret", "secrets")}.
    To see which crossings pin a note, type `trace` and its number.
    Type `take` for a ribbon, `notes` for the mischief, or `help` for the steps.

    """
}

// `traced` is the note that this player last chose to trace, and may have fallen since.
pub fn show(green: Green, visit: VisitId, view: View, edit traced: NoteId?) -> Text {
  claim view is :trace(_) | :stop_tracing or traced == old traced

  match view {
    :help => help
    :who => who(green)
    :look(page) => look(green, visit, page, traced)
    :trace(note) => {
      if not green.secrets.notes().has(note) {
        return "{Refusal.no_such_note("{Int(note)}").message()}\n"
      }

      traced = note
      look(green, visit, 1, traced)
    }
    :stop_tracing => {
      traced = none
      "You stop tracing.\n"
    }
    :notes => notes(green)
    :gossip => gossip(green)
    :find(word) => find(green, word)
  }
}

// What only its caller is told, after a figure of `called` steps.
pub fn after_figure(
  green: Green,
  visit: VisitId,
  traced: NoteId?,
  progress: Progress,
  called: Int,
) -> Text {
  // A figure that only asked another player is just that `ask`, which has no reply.
  :danced(tally) = progress else return ""

  // A picture would push the reading out of view.
  var text: Text = if tally.has_just_freed { "" } else { look(green, visit, 1, traced) }
  if tally.refusal is some(refusal) { text.add("{refusal.message()}\n") }
  if tally.taken < called {
    text.add("The figure stopped after {tally.taken} of {called} steps.\n")
  }

  text
}

fn notes(green: Green) -> Text {
  // There's one line for each unread note, and nothing else.
  claim green.secrets.notes().is_empty()
    or result == green.secrets.notes().map(note => note_line(green, note)).join("")

  lines = green.secrets.notes().map(note => note_line(green, note))
  listing(lines, [], "The pole has no secrets. You could `tuck` one.\n")
}

pub fn note_line(green: Green, note: NoteId) -> Text {
  // The number that's shown is the one that src/pin_rules.stet is about.
  claim if green.notes_match() {
    result.bytes
      == green.secrets.title(note).bytes
        + " is pinned by ".bytes
        + pins_in_words(braid.pins(green.braid.crossings, note))
        + ".\n".bytes
  }

  pins = green.braid.pin_count(note)
  pinned_by: Text = if pins == 0 { "only a thumb" } else { pins.with_noun("crossing", "crossings") }
  "{green.secrets.title(note)} is pinned by {pinned_by}.\n"
}

spec fn pins_in_words(pins: Int) -> [u8] {
  match pins {
    0 => "only a thumb".bytes
    1 => "1 crossing".bytes
    else => decimal_with_commas(pins) + " crossings".bytes
  }
}

fn gossip(green: Green) -> Text {
  listing([], green.secrets.readings(max_gossip), "No note has fallen yet.\n")
}

fn find(green: Green, word: Str) -> Text {
  // If an unread note's words counted, anyone could test guesses at its secret.
  lines = green.secrets.notes_by(word).map(note => note_line(green, note))
  listing(lines, search.fitting(green.secrets.readings(), word), "No note fits that.\n")
}

// The lines of unread notes come first, and then the readings, each set off by an empty line.
fn listing(lines: [Text], readings: [Text], if_empty: Str) -> Text {
  if readings.is_empty() {
    return if lines.is_empty() { if_empty } else { lines.join("") }
  }

  gap = if lines.is_empty() { "" } else { "\n" }
  "{lines.join("")}{gap}{readings.join("\n\n")}\n"
}

fn look(green: Green, visit: VisitId, page: Int, traced: NoteId?) -> Text {
  pages = picture.page_count(green.braid)
  if page > pages {
    return "That's only sky. The top of the pole is at `look {pages}`.\n"
  }

  // A number is never given out again, so a trace ends for good when its note falls.
  unread = green.secrets.notes().first_where(note => note == traced)
  seen = picture.page_text(green, visit, page, is_top: page == pages, traced: unread)
  if unread is some(note) { seen + note_line(green, note) } else { seen }
}

fn who(green: Green) -> Text {
  var text = "Round the pole, from left to right:\n"
  for place in 0..ribbon_count {
    ribbon = green.braid.ribbon_at(place)
    role = if green.player_holding(ribbon) is none { ", a villager" } else { "" }
    text.add("  {ribbon.letter()}  {ribbon.name.pad_end(8)} {green.holder(ribbon)}{role}\n")
  }

  watchers = green.visitors.all().values().filter(visitor => visitor.ribbon is none)
  text + "Watching: {names.in_words(watchers.map(visitor => visitor.name).sorted())}.\n"
}
