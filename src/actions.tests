import ./ring { Pass }

type Player = ann | bob | cy

// With three ribbons, the players often get in each other's way.
type Near = Int where 0 <= it <= 2

type Deed =
  | take_ribbon(Near)
  | drop_ribbon
  | tuck
  | dance(Pass, Side)
  | ask(Near, Pass, Side)
  | rejoin
  | doze_off

type Deeds = List<(Player, Deed)> where it.size <= 40

const dawn = MonotonicTime.distant_past()

fn visit_of(player: Player) -> VisitId { VisitId(u64(Int(player))) }

fn attempt(edit green: Green, player: Player, deed: Deed, secret: Str) fails Refusal {
  action: Action = match deed {
    :take_ribbon(near) => :take_ribbon(Ribbon.all[near])
    :drop_ribbon => :drop_ribbon(none)
    :tuck => :tuck(secret)
    :dance(pass, side) => :dance(Move { pass, neighbor: :on(side) })
    :ask(near, pass, side) =>
      :ask(Request { dancer: Ribbon.all[near].name, move: Move { pass, neighbor: :on(side) } })
    :doze_off => {
      for other in Player.all.filter(each => each != player) {
        green.mark_active(visit_of(other), dawn + 1m)
      }

      green.mark_active(visit_of(player), dawn)
      return relieve_dozers(edit green, dawn + 10m)
    }
    :rejoin => {
      leave(edit green, visit_of(player))
      return arrive(edit green, visit_of(player), player.name, dawn)
    }
  }

  perform(edit green, visit_of(player), action, dawn)
}

test "whatever players do, each secret is either unseen on the pole or was read aloud once" (
  deeds: Deeds,
) {
  var green = Green.new(), tucked = List<Text>()
  for player in Player.all { arrive(edit green, visit_of(player), player.name, dawn) }

  for turn, (player, deed) in deeds {
    var draft = copy green
    attempt(edit draft, player, deed, "<{turn}>") catch _ { continue }
    green = draft
    if deed is :tuck { tucked.push("<{turn}>") }

    // Only a player's thumb can hold a note.
    for place, note in green.braid.held {
      expect note is none or green.player_holding(green.braid.ribbon_at(place)) is not none
    }
  }

  news = green.news_from(0)
  var traced: NoteId? = none
  shown = [View.who, :look(1), :look(2), :trace(NoteId(1)), :notes, :gossip]
    .map(view => views.show(green, visit_of(:ann), view, edit traced))
    .join("")
  for index, secret in tucked {
    if green.braid.notes().has(NoteId(index + 1)) {
      expect not news.contains(secret) and not shown.contains(secret)
    } else {
      expect news.count(secret) == 1
    }
  }
}

// All that anyone can see or has heard.
fn all_seen(green: Green) -> Text {
  var seen = green.news_from(0)
  for player in Player.all {
    seen.add(views.welcome(green, visit_of(player)))
    var traced: NoteId? = none
    note = NoteId(Int(player) + 1)
    for view in [View.help, :who, :look(1), :look(2), :trace(note), :notes, :gossip] {
      seen.add(views.show(green, visit_of(player), view, edit traced))
    }
  }

  seen
}

// Returns what the player is told, if the deed is refused.
fn reply_to(edit green: Green, player: Player, deed: Deed, secret: Str) -> Text {
  var draft = copy green
  attempt(edit draft, player, deed, secret) catch refusal { return refusal.message() }
  green = draft
  ""
}

// The two have no word, length or order in common. The second world's are all the same.
fn first_wording(number: Int) -> Text { "<{number}>" }
const second_wording: Text = "Zounds, {"turnips ".repeat(60)}!"

// Shows the notes that have fallen as the second world would have them.
fn reworded(seen: Text, green: Green, tucked: Int) -> Text {
  var text = copy seen
  for number in 1..=tucked {
    if not green.braid.notes().has(NoteId(number)) {
      text =
        text.replace(wrapping.quotation(first_wording(number)), wrapping.quotation(second_wording))
    }
  }

  text
}

test "two greens whose unread secrets differ can't be told apart, whatever players do" (
  deeds: Deeds,
) {
  var first = Green.new(), second = Green.new(), tucked = 0
  for player in Player.all {
    arrive(edit first, visit_of(player), player.name, dawn)
    arrive(edit second, visit_of(player), player.name, dawn)
  }

  opening: List<(Player, Deed)> = [(:ann, :take_ribbon(0)), (:ann, :tuck), (:bob, :take_ribbon(1))]
  for (player, deed) in opening + deeds {
    refusal = reply_to(edit first, player, deed, first_wording(tucked + 1))
    expect reply_to(edit second, player, deed, second_wording) == refusal
    if deed is :tuck and refusal.is_empty() { tucked += 1 }
    expect reworded(all_seen(first), first, tucked) == all_seen(second)
  }
}

// Whether a line does away with the note under Ann's thumb.
fn spills(held: Ribbon, line: Str) -> Bool {
  var green = Green.new()
  ann = visit_of(:ann)
  {
    arrive(edit green, ann, "Ann", dawn)
    perform(edit green, ann, :take_ribbon(held), dawn)
    perform(edit green, ann, :tuck("turnips"), dawn)
  } catch _ {
    panic("the green is empty")
  }

  {
    match commands.parse(line) {
      :view(_) => {}
      :act(action) => perform(edit green, ann, action, dawn)
      :call(figure) => _ = call_figure(edit green, ann, figure, dawn)
      :quit => leave(edit green, ann)
    }
  } catch _ {
    return false
  }

  green.secrets.notes().is_empty()
}

// Whether the words after `drop` can only mean the ribbon that's held.
fn means(held: Ribbon, words: [Text]) -> Bool {
  match words.filter(word => word != "the" and word != "ribbon") {
    [] => true
    ["a"] => held is :amber or (words.last() == "ribbon" and words != ["the", "a", "ribbon"])
    [color] => color == held.name
    else => false
  }
}

test "no line spills a note under a thumb but a bare `quit`, or a `drop` of that ribbon" {
  held = each(Ribbon.amber, :gold)
  verb = each(
    "drop",
    "quit",
    "help",
    "who",
    "look",
    "trace",
    "notes",
    "gossip",
    "say",
    "take",
    "tuck",
    "over",
    "under",
    "ask",
    "call",
  )

  vocabulary: List<Text> = ["", "the", "ribbon", "a", "amber", "gold", "it", "left"]
  for first in vocabulary {
    for second in vocabulary {
      for third in vocabulary {
        words = [first, second, third].filter(word => not word.is_empty())
        line = "{verb} {words.join(" ")}"
        is_meant = (verb == "quit" and words.is_empty()) or (verb == "drop" and means(held, words))
        expect (line, spills(held, line)) == (line, is_meant)
      }
    }
  }
}
