import ./commands { View }
import ./ring { Pass }
import ./views

type Player = ann | bob | cy

// With three ribbons, the players often get in each other's way.
type Near = Int where 0 <= it <= 2

type Deed =
  | take_ribbon(Near)
  | drop_ribbon
  | tuck
  | dance(Pass, Side)
  | ask(Near, Pass, Side)
  | rejoin

type Deeds = List<(Player, Deed)> where it.size <= 40

fn visit_of(player: Player) -> VisitId { VisitId(u64(Int(player))) }

fn attempt(edit green: Green, player: Player, deed: Deed, secret: Str) fails Refusal {
  action: Action = match deed {
    :take_ribbon(near) => :take_ribbon(Ribbon.all[near])
    :drop_ribbon => :drop_ribbon
    :tuck => :tuck(secret)
    :dance(pass, side) => :dance(Move { pass, neighbor: :on(side) })
    :ask(near, pass, side) => :ask(Ribbon.all[near].name, Move { pass, neighbor: :on(side) })
    :rejoin => {
      leave(edit green, visit_of(player))
      return arrive(edit green, visit_of(player), player.name, Moment.epoch())
    }
  }

  perform(edit green, visit_of(player), action, Moment.epoch())
}

test "whatever players do, each secret is either unseen on the pole or was read aloud once" (
  deeds: Deeds,
) {
  var green = Green.new(), tucked = List<Text>()
  for player in Player.all {
    arrive(edit green, visit_of(player), player.name, Moment.epoch())
  }

  for turn, (player, deed) in deeds {
    var draft = copy green
    attempt(edit draft, player, deed, "<{turn}>") catch _ { continue }
    green = draft
    if deed is :tuck { tucked.push("<{turn}>") }

    // Only a player's thumb can hold a note.
    for place, note in green.braid.held {
      expect note is none or green.player_holding(green.braid.ribbon_at(place)) is not none
    }
  }

  news = green.news_from(0)
  shown = [View.who, :look(1), :look(2), :notes, :gossip]
    .map(view => views.show(green, visit_of(:ann), view))
    .join("")
  for index, secret in tucked {
    if green.braid.notes().has(NoteId(index + 1)) {
      expect not news.contains(secret) and not shown.contains(secret)
    } else {
      expect news.count(secret) == 1
    }
  }
}
