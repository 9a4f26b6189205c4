// The secrets that the villagers hide when the pole has none and nobody is watching.
import random
import ./braid { max_crossings }
import ./green { Green, VisitId }
import ./ring { Pass, Ribbon, Side, Step }
import ./villagers

// How many steps bury each of a batch of rumors. The last is on top, and teaches the game.
const dance_lengths: List<Int> = [5, 3, 2]

const rumors: List<(Ribbon, Text)> = [
  (:damson, "I have preached the same sermon for eleven years. Nobody has noticed."),
  (:gold, "My hair is on loan from a horse."),
  (:blue, "I have never been to sea. I was once sick on the ferry."),
  (:amber, "Edith's prize marrow was two marrows and a hatpin."),
  (:fawn, "I am never asleep. I have heard everything."),
  (:heather, "The ghost in the churchyard is my goat. He likes the attention."),
  (:crimson, "I made up the rumor about the miller, and then it came true."),
  (:emerald, "Agnes's bad hip changes sides on Thursdays."),
  (:blue, "The love poems under Godiva's door are from Hodge. I only do the spelling."),
  (:heather, "It was me that moved the boundary stone. A foot a year, since 'eighty-one."),
  (:amber, "The secret ingredient in my famous jam is other people's jam."),
  (:fawn, "The fiddler knows one tune. He plays it backward for weddings."),
]

fn is_due(green: Green) -> Bool {
  green.visitors.size() == 0
    and green.secrets.notes().is_empty()
    and green.braid.crossings.size + dance_lengths.sum() <= max_crossings
}

spec fn has_no_thumbs(green: Green) -> Bool {
  every held in green.braid.held { held is none }
}

pub fn make_if_due(edit green: Green) {
  // The villagers never dance unasked while anyone is here.
  claim if any visit: VisitId { (old green).visitors.row(visit) is not none } {
    identical(green, old green)
  }

  claim green.is_as_sound_as(old green)

  if not is_due(green) { return }
  for length in dance_lengths {
    hide_rumor(edit green, length) catch _ { panic("`is_due` found room for the whole batch") }
  }
}

fn hide_rumor(edit green: Green, length: Int) {
  proved require length >= 1
  claim if succeeds { green.secrets.follows(old green.secrets) }
  claim if succeeds and has_no_thumbs(old green) { has_no_thumbs(green) }
  claim if succeeds and (old green).notes_match() { green.notes_match() }

  (ribbon, words) = rumors[green.rumors_told % rumors.size]
  var rng = random.new(green.rumors_told)
  green.rumors_told += 1

  note = green.secrets.hide(villagers.minder(ribbon), words)
  green.braid.tuck(green.braid.place_of(ribbon), note)

  var pass = Pass.all[rng.below(2)], toward = Side.all[rng.below(2)]
  for done in 0..length {
    invariant if has_no_thumbs(old green) {
      every place in 0..8 {
        green.braid.held[place] is none
          or (done == 0 and braid.origin(green.braid.crossings, place) == Int(ribbon))
      }
    }

    invariant if (old green).notes_match() { green.notes_match() }
    invariant every place in 0..8 {
      if braid.origin(green.braid.crossings, place) == Int(ribbon) {
        green.braid.held[place] is not none
          or braid.has_just_gone(green.braid, place, if pass is :over { :under } else { :over })
      }
    }

    _ = green.braid.dance(Step { from: green.braid.place_of(ribbon), pass, toward })

    // Weaving over and under in turn, they can turn back without undoing their last step.
    pass = if pass is :over { :under } else { :over }
    if rng.below(4) == 0 { toward = toward.opposite() }
  }
}
