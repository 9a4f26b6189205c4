import ./reading_layout
import ./ring { Pass }

type Player = ann | bob | cy

// With three ribbons, the players often get in each other's way.
type Near = Int where 0 <= it <= 2

type Deed =
  | take_ribbon(Near)
  | drop_ribbon
  | tuck
  | dance(Pass, Side)
  | ask(Near, Pass, Side)
  | call(List<(Near, Pass, Side)>)
  | rejoin
  | doze_off

type Deeds = List<(Player, Deed)> where it.size <= 40

const dawn = MonotonicTime.distant_past()

fn visit_of(player: Player) -> VisitId { VisitId(u64(Int(player))) }

fn green_with_players() -> Green {
  var green = Green.new()
  for player in Player.all { arrive(edit green, visit_of(player), player.name, dawn) }
  green
}

fn request_of(ribbon: Ribbon, pass: Pass, side: Side) -> Request {
  Request { dancer: ribbon.name, move: Move { pass, neighbor: :on(side) } }
}

fn attempt(edit green: Green, player: Player, deed: Deed, secret: Str) fails Refusal {
  action: Action = match deed {
    :take_ribbon(near) => :take_ribbon(Ribbon.all[near])
    :drop_ribbon => :drop_ribbon(none)
    :tuck => :tuck(secret)
    :dance(pass, side) => :dance(Move { pass, neighbor: :on(side) })
    :ask(near, pass, side) => :ask(request_of(Ribbon.all[near], pass, side))
    :call(steps) => {
      figure = steps.map(((near, pass, side)) => request_of(Ribbon.all[near], pass, side))
      _ = call_figure(edit green, visit_of(player), figure, dawn)
      return
    }
    :doze_off => {
      for other in Player.all.filter(each => each != player) {
        green.mark_active(visit_of(other), dawn + 1m)
      }

      green.mark_active(visit_of(player), dawn)
      return relieve_dozers(edit green, dawn + 10m)
    }
    :rejoin => {
      leave(edit green, visit_of(player))
      return arrive(edit green, visit_of(player), player.name, dawn)
    }
  }

  perform(edit green, visit_of(player), action, dawn)
}

// Returns what the player is told, if the deed is refused.
fn reply_to(edit green: Green, player: Player, deed: Deed, secret: Str) -> Text {
  var draft = copy green
  attempt(edit draft, player, deed, secret) catch refusal { return refusal.message() }
  green = draft
  ""
}

// ## Secrecy

test "whatever players do, each secret is either unseen on the pole or was read aloud once" (
  deeds: Deeds,
) {
  var green = green_with_players(), tucked = List<Text>()
  for turn, (player, deed) in deeds {
    refusal = reply_to(edit green, player, deed, "<{turn}>")
    if deed is :tuck and refusal.is_empty() { tucked.push("<{turn}>") }

    // Only a player's thumb can hold a note.
    for place, note in green.braid.held {
      expect note is none or green.player_holding(green.braid.ribbon_at(place)) is not none
    }
  }

  news = green.news_from(0)
  var traced: NoteId? = none
  shown = [View.who, :look(1), :look(2), :trace(NoteId(1)), :notes, :gossip]
    .map(view => views.show(green, visit_of(:ann), view, edit traced))
    .join("")
  for index, secret in tucked {
    if green.braid.notes().has(NoteId(index + 1)) {
      expect not news.contains(secret) and not shown.contains(secret)
    } else {
      expect news.count(secret) == 1
    }
  }
}

// All that anyone can see or has heard.
fn all_seen(green: Green) -> Text {
  var seen = green.news_from(0)
  for player in Player.all {
    seen.add(views.welcome(green, visit_of(player)))
    var traced: NoteId? = none
    note = NoteId(Int(player) + 1)
    for view in [View.help, :who, :look(1), :look(2), :trace(note), :notes, :gossip] {
      seen.add(views.show(green, visit_of(player), view, edit traced))
    }
  }

  seen
}

// The two have no word, length or order in common. The second world's are all the same.
fn first_wording(number: Int) -> Text { "<{number}>" }
const second_wording: Text = "Zounds, {"turnips ".repeat(60)}!"

// Shows the notes that have fallen as the second world would have them.
fn reworded(seen: Text, green: Green, tucked: Int) -> Text {
  var text = copy seen
  for number in 1..=tucked {
    if not green.braid.notes().has(NoteId(number)) {
      text = text.replace(
        reading_layout.quotation(first_wording(number)),
        reading_layout.quotation(second_wording),
      )
    }
  }

  text
}

test "two greens whose unread secrets differ can't be told apart, whatever players do" (
  deeds: Deeds,
) {
  var first = green_with_players(), second = green_with_players(), tucked = 0
  opening: List<(Player, Deed)> = [(:ann, :take_ribbon(0)), (:ann, :tuck), (:bob, :take_ribbon(1))]
  for (player, deed) in opening + deeds {
    refusal = reply_to(edit first, player, deed, first_wording(tucked + 1))
    expect reply_to(edit second, player, deed, second_wording) == refusal
    if deed is :tuck and refusal.is_empty() { tucked += 1 }
    expect reworded(all_seen(first), first, tucked) == all_seen(second)
  }
}

// ## Notes under thumbs

// Whether a line does away with the note under Ann's thumb.
fn spills(held: Ribbon, line: Str) -> Bool {
  var green = Green.new()
  ann = visit_of(:ann)
  {
    arrive(edit green, ann, "Ann", dawn)
    perform(edit green, ann, :take_ribbon(held), dawn)
    perform(edit green, ann, :tuck("turnips"), dawn)
  } catch _ {
    panic("the green is empty")
  }

  {
    match commands.parse(line) {
      :view(_) => {}
      :act(action) => perform(edit green, ann, action, dawn)
      :call(figure) => _ = call_figure(edit green, ann, figure, dawn)
      :quit => leave(edit green, ann)
    }
  } catch _ {
    return false
  }

  green.secrets.notes().is_empty()
}

// Whether the words after `drop` can only mean the ribbon that's held.
fn means(held: Ribbon, words: [Text]) -> Bool {
  match words.filter(word => word != "the" and word != "ribbon") {
    [] => true
    ["a"] => held is :amber or (words.last() == "ribbon" and words != ["the", "a", "ribbon"])
    [color] => color == held.name
    else => false
  }
}

test "no line spills a note under a thumb but a bare `quit`, or a `drop` of that ribbon" {
  held = each(Ribbon.amber, :gold)
  verb = each(
    "drop",
    "quit",
    "help",
    "who",
    "look",
    "trace",
    "notes",
    "gossip",
    "say",
    "take",
    "tuck",
    "over",
    "under",
    "ask",
    "call",
  )

  vocabulary: List<Text> = ["", "the", "ribbon", "a", "amber", "gold", "it", "left"]
  for first in vocabulary {
    for second in vocabulary {
      for third in vocabulary {
        words = [first, second, third].filter(word => not word.is_empty())
        line = "{verb} {words.join(" ")}"
        is_meant = (verb == "quit" and words.is_empty()) or (verb == "drop" and means(held, words))
        expect (line, spills(held, line)) == (line, is_meant)
      }
    }
  }
}

// ## Figures

// A slow model of Bob's call, made of his `ask`s. Returns what everyone hears, and then what he
// alone is told.
fn ask_one_by_one(edit green: Green, figure: [Request]) -> (Text, Text) {
  var news = "", refusal = "", taken = 0, is_reading = false
  for request in figure {
    var next = copy green
    perform(edit next, visit_of(:bob), :ask(request), dawn + 1h) catch reason {
      refusal = "{reason.message()}\n"
      break
    }

    heard = next.news_from(green.news_end())
    growth = next.braid.crossings.size - green.braid.crossings.size
    green = next
    if growth == 0 {
      news.add(heard)
      break
    }

    for line in heard.lines().filter(each => not each.starts_with("bob asks ")) {
      news.add("{line}\n")
    }

    taken += 1
    is_reading = heard.contains("flutters down")
    if growth > 0 { break }
  }

  if taken == 0 { return (news, refusal) }
  var traced: NoteId? = NoteId(1)
  look: Text = if is_reading {
    ""
  } else {
    views.show(green, visit_of(:bob), :look(1), edit traced)
  }

  count: Text = if taken == figure.size {
    ""
  } else {
    "The figure stopped after {taken} of {figure.size} steps.\n"
  }

  ("bob calls a figure.\n{news}", look + refusal + count)
}

fn call_at_once(edit green: Green, figure: [Request]) -> (Text, Text) {
  var draft = copy green
  progress = call_figure(edit draft, visit_of(:bob), figure, dawn + 1h) catch refusal {
    return ("", "{refusal.message()}\n")
  }

  news = draft.news_from(green.news_end())
  green = draft
  (news, views.after_figure(green, visit_of(:bob), NoteId(1), progress, figure.size))
}

// Shows each note's helpers, whether or not it has fallen.
fn all_readings(take secrets: Secrets) -> List<Text> {
  var readings = secrets.readings()
  for note in secrets.notes() { readings.push(secrets.read_aloud(note)) }
  readings
}

// Returns all that Bob was sent.
fn expect_same_as_asking(green: Green, figure: [Request]) -> Text {
  var called = copy green, asked = copy green
  (news, reply) = call_at_once(edit called, figure)
  expect (news, reply) == ask_one_by_one(edit asked, figure)
  expect called.braid.crossings == asked.braid.crossings and called.braid.held == asked.braid.held
  expect all_readings(called.secrets) == all_readings(asked.secrets)
  expect called.visitors.all().values() == asked.visitors.all().values()
  news + reply
}

type Weave = List<(Near, Pass, Side, Bool)> where 1 <= it.size <= 18
type Slips = List<(Size, Request)> where it.size <= 2
type Meddling = List<(Player, Deed)> where it.size <= 5

test "a figure does and tells just what asking for its steps one by one would" (
  weave: Weave,
  meddling: Meddling,
  slips: Slips,
) {
  var green = green_with_players(), figure = List<Request>()

  // The figure is the way back, so that it often gets far before a slip or a meddler stops it.
  for (from, pass, toward, has_note) in weave {
    if has_note {
      green.braid.tuck(from, green.secrets.hide("Hodge", "turnips"))
    }

    figure.insert(0, request_of(green.braid.ribbon_at(from), pass, toward.opposite()))
    _ = green.braid.dance(Step { from, pass, toward })
  }

  for (player, deed) in meddling { _ = reply_to(edit green, player, deed, "swedes") }
  _ = expect_same_as_asking(green, figure)

  for (at, slip) in slips { figure.insert(at % (figure.size + 1), slip) }
  _ = expect_same_as_asking(green, figure)
}

test "a full pole refuses a figure's first step or a later one, as it would an `ask`" {
  var green = green_with_players()
  for deed in [Deed.take_ribbon(0), :tuck] { attempt(edit green, :ann, deed, "turnips") }
  for _ in 0..1_000 {
    _ = green.braid.dance(Step { from: 4, pass: :over, toward: :right })
  }

  full = "The braid has reached the ground. Something has to be undone first.\n"
  (cross, undo) = (request_of(:gold, :over, :right), request_of(:blue, :under, :right))
  expect expect_same_as_asking(green, [cross, undo]) == full

  attempt(edit green, :ann, :dance(:over, :right), "")
  expect expect_same_as_asking(green, [undo, cross])
    .ends_with("*** Freed by bob and Barnaby.\n{full}The figure stopped after 1 of 2 steps.\n")
}
