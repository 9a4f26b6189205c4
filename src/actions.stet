// What players do. Each action edits a draft of the Green, which is discarded if it's refused.
//
// Steps are taken in steps.stet, and figures in figures.stet. The other parts are only proofs.
part steps, figures, action_rules, figure_rules, secrecy

import ./braid { Braid, NoteId, Outcome }
import ./commands { Action, Move, Request, View }
import ./green { Green, thumbs_stay_put, VisitId, Visitor }
import ./names
import ./refusal { Refusal }
import ./ring { Place, Ribbon, Side, Step }
import ./secrets { Secrets }
import ./views
import ./villagers
import ./wrapping

const time_to_doze_off = 10m

// ## Coming and going

// After a crash the players are gone, so nothing pins the notes that were under their thumbs.
pub fn open_green(edit green: Green) {
  claim green.secrets.follows(old green.secrets)
  claim identical(green.visitors, old green.visitors)
  claim every held in green.braid.held { held is none }
  claim if (old green).notes_match() { green.notes_match() }

  for place in 0..ring.ribbon_count { lift_thumb(edit green, place) }
}

pub fn arrive(edit green: Green, visit: VisitId, name: Str, now: MonotonicTime) fails Refusal {
  claim if succeeds {
    green.visitors.row(visit)?.name == name and names.is_unmistakable(name)
  }

  claim if succeeds { green.is_as_sound_as(old green) }
  claim identical(green.braid, old green.braid) and identical(green.secrets, old green.secrets)

  names.check(name)
  green.add_visitor(visit, name, now)
  green.announce("{name} strolls onto the green.")
}

// Does nothing if the visit never began, or has ended already.
pub fn leave(edit green: Green, visit: VisitId) {
  claim green.is_as_sound_as(old green)
  claim green.visitors.row(visit) is none and green.only_lost_abandoned_notes(old green)

  visitor = green.visitors.get(visit) else return
  green.announce("{visitor.name} wanders off.")
  if visitor.ribbon is some(ribbon) { let_go(edit green, visit, ribbon) }
  green.remove_visitor(visit)
}

// Otherwise two neighbors who had walked away from their screens could pin a note for good.
pub fn relieve_dozers(edit green: Green, now: MonotonicTime) {
  claim green.is_as_sound_as(old green)

  // Those who have been idle for ten minutes lose their ribbons, and nobody else does.
  claim green.only_lost_abandoned_notes(old green)
  claim every visit: VisitId {
    green.visitors.row(visit) == (old green).visitors.row(visit).map(was => after_dozing(was, now))
  }

  visitors = green.visitors.all().to_list()
  for done, (visit, visitor) in visitors {
    invariant every i in 0..visitors.size {
      green.visitors.row(visitors[i].0)
        == if i < done { after_dozing(visitors[i].1, now) } else { visitors[i].1 }
    }

    invariant every other: VisitId {
      if (old green).visitors.row(other) is none { green.visitors.row(other) is none }
    }

    if visitor.ribbon is some(ribbon) and now - visitor.last_action >= time_to_doze_off {
      green.announce("{visitor.name} has dozed off.")
      let_go(edit green, visit, ribbon)
    }
  }
}

// ## Actions

pub fn perform(edit green: Green, visit: VisitId, action: Action, now: MonotonicTime)
    fails Refusal {
  // A player changes nobody else's name or ribbon, and keeps their own name.
  claim if succeeds { green.visitors.differs_only_at(old green.visitors, visit) }
  claim if succeeds {
    green.visitors.row(visit)?.name == (old green).visitors.row(visit)?.name
  }

  // A secret is hidden in the player's own name, under their own thumb, just as they worded it.
  claim if succeeds and action is :tuck(words) and (old green).nobody_shares() {
    note = green.secrets.newest()
    green.secrets.says(note, words)
      and green.secrets.author(note) == green.visitors.row(visit)?.name
      and every place in 0..8 {
        green.braid.held[place]
          == if green.stands_at(visit, place) { note } else { (old green).braid.held[place] }
      }
  }

  // Words are passed on once, under the name of whoever said them.
  claim if action is :say(words) and (old green).visitors.row(visit) is some(speaker) {
    succeeds
      and Green.announce.calls.size == 1
      and Green.announce(line: wrapping.speech(speaker.name, words)) called
  }

  // Each announcement begins with the player's own name, a villager's, or the fiddler's stars.
  claim before Green.announce(_, line) {
    if (old green).nobody_shares() and (old green).visitors.row(visit) is some(actor) {
      speaks_for_no_other(line, actor.name)
    }
  }

  // An action takes at most one step, and never with another player's ribbon.
  claim Braid.dance.calls.size <= 1
  claim if succeeds {
    Braid.dance called or green.braid.crossings == old green.braid.crossings
  }

  claim before Braid.dance(braid, step) {
    identical(braid, old green.braid)
      and if (old green).nobody_shares() {
        every other: VisitId {
          other == visit or not (old green).stands_at(other, step.from)
        }
      }
  }

  // A player's own step is the one that they asked for, and only a full pole refuses it.
  claim before Braid.dance(_, step) {
    if action is :dance(move) {
      (old green).stands_at(visit, step.from)
        and step.pass == move.pass
        and (if move.neighbor is :on(side) { step.toward == side })
    }
  }

  claim if action is :dance(move)
      and move.neighbor is :on(_)
      and (old green).visitors.row(visit)?.ribbon is not none {
    (succeeds and Braid.dance returned _) or Braid.dance failed _
  }

  claim if succeeds { green.is_as_sound_as(old green) }
  claim if succeeds and action is :drop_ribbon(_) {
    green.visitors.row(visit)?.ribbon is none and green.only_lost_abandoned_notes(old green)
  }

  // A drop works exactly when the player has a ribbon, and names no other.
  claim if action is :drop_ribbon(named) {
    held = (old green).visitors.row(visit)?.ribbon
    succeeds == (held is not none and (named is none or named == held))
  }

  // Any other action makes a note fall only by a step that undoes the crossing on top of it.
  claim every note: NoteId {
    if succeeds
        and action is not :drop_ribbon(_)
        and (old green).secrets.is_hidden(note)
        and not green.secrets.is_hidden(note) {
      any Braid.dance(_, _) returned :undone(fallen, _) { fallen.has(note) }
    }
  }

  if perform_all_but_step(edit green, visit, action, now) is some(turn) {
    _ = take_turn(edit green, turn)
  }
}

// Returns the step that is still to be taken, if the action has one.
fn perform_all_but_step(
  edit green: Green,
  visit: VisitId,
  action: Action,
  now: MonotonicTime,
) -> Turn? fails Refusal {
  green.mark_active(visit, now)
  name = green.visitor(visit).name
  match action {
    :say(words) => green.announce(wrapping.speech(name, words))
    :take_ribbon(wanted) => take_ribbon(edit green, visit, wanted)
    :drop_ribbon(named) => drop_ribbon(edit green, visit, named)
    :dance(move) => return Turn { ribbon: green.ribbon_of(visit), move, helpers: [name] }
    :ask(request) => return ask(edit green, name, request)
    :tuck(words) => tuck(edit green, green.ribbon_of(visit), words)
  }

  none
}

fn take_ribbon(edit green: Green, visit: VisitId, wanted: Ribbon?) fails Refusal {
  claim if succeeds { green.is_as_sound_as(old green) }

  ribbon = wanted
    else Ribbon.all.first_where(spare => green.player_holding(spare) is none)
    else fail Refusal.no_spare_ribbon
  green.hand_over(visit, ribbon)
  green.announce(
    "{green.holder(ribbon)} takes the {ribbon.name} ribbon ({ribbon.letter()}) from {villagers.minder(ribbon)}."
  )
}

fn drop_ribbon(edit green: Green, visit: VisitId, named: Ribbon?) fails Refusal {
  held = green.ribbon_of(visit)
  if named is some(ribbon) and ribbon != held { fail Refusal.usage("drop") }
  let_go(edit green, visit, held)
}

fn let_go(edit green: Green, visit: VisitId, ribbon: Ribbon) {
  proved require green.visitors.row(visit)?.ribbon == ribbon
  claim green.is_as_sound_as(old green)
  claim green.only_lost_abandoned_notes(old green)
  claim green.visitors.differs_only_at(old green.visitors, visit)
  claim (old green).visitors.row(visit) is some(was)
    and green.visitors.row(visit) == Visitor { ..was, ribbon: none }

  green.announce(
    "{villagers.minder(ribbon)} takes the {ribbon.name} ribbon back from {green.holder(ribbon)}."
  )
  green.hand_back(visit)
  lift_thumb(edit green, green.braid.place_of(ribbon))
  proof if (old green).notes_match() { thumbs_stay_put(old green, green) }
}

fn lift_thumb(edit green: Green, place: Place) {
  claim if (old green).braid.held[place] is some(note) { flutter_down(note: note) called }
  claim green.secrets.follows(old green.secrets)
  claim identical(green.visitors, old green.visitors)
  claim green.braid.crossings == old green.braid.crossings
  claim every other in 0..8 {
    green.braid.held[other] == if other == place { none } else { (old green).braid.held[other] }
  }

  claim every note: NoteId {
    green.secrets.author(note)
      == if (old green).braid.held[place] == note { none } else { (old green).secrets.author(note) }
  }

  claim if (old green).notes_match() { green.notes_match() }

  if green.braid.lift_thumb(place) is some(note) { flutter_down(edit green, note) }
}

fn flutter_down(edit green: Green, note: NoteId) {
  // The green is told just what the note says.
  claim Secrets.read_aloud(note: note) called
  claim after Secrets.read_aloud(_, _) returned reading {
    any Green.announce(_, line) returned _ { line.ends_with(reading) }
  }

  claim identical(green.braid, old green.braid) and identical(green.visitors, old green.visitors)
  claim (old green).secrets.is_hidden(note) and green.secrets.follows(old green.secrets)
  claim every other: NoteId {
    green.secrets.author(other)
      == if other == note { none } else { (old green).secrets.author(other) }
  }

  reading = green.secrets.read_aloud(note)
  green.announce(
    "*** A note flutters down! The fiddler stops, and reads it to the green.\n{reading}"
  )
}

fn tuck(edit green: Green, ribbon: Ribbon, words: Str) fails Refusal {
  proved require any visit: VisitId { green.visitors.row(visit)?.ribbon == ribbon }
  claim if succeeds { green.is_as_sound_as(old green) }

  place = green.braid.place_of(ribbon)
  if green.braid.held[place] is not none { fail Refusal.holding_note }
  note = green.secrets.hide(green.holder(ribbon), words)
  green.braid.tuck(place, note) catch _ { fail Refusal.pole_is_full }
  green.announce(
    "{green.label(ribbon)} has hidden something! Only a thumb holds note #{Int(note)} until they dance."
  )
}

fn ask(edit green: Green, asker: Text, request: Request) -> Turn? fails Refusal {
  match response_to(green, asker, request) {
    :own_step(turn) => turn
    :villager_obliges(turn, asking) => {
      green.announce("{asking} \"{villagers.assent(turn.ribbon, green.news_end())}\"")
      turn
    }
    :up_to_player(asking) => {
      green.announce(asking)
      none
    }
  }
}

// What comes of asking for a step. `asking` is the request, as the green would hear it.
type Response =
  | own_step(Turn)
  | villager_obliges(turn: Turn, asking: Text)
  | up_to_player(asking: Text)

// A villager always obliges. A player only hears the request, and makes up their own mind.
fn response_to(green: Green, asker: Text, request: Request) -> Response fails Refusal {
  (ribbon, move) = (green.find_ribbon(request.dancer), request.move)
  step = step_meant_by(green, ribbon, move)
  passed = green.label(green.braid.ribbon_at(step.to()))
  asking = "{asker} asks {green.label(ribbon)} to go {step.pass.name} {passed}."
  match green.player_holding(ribbon) {
    none => :villager_obliges(Turn { ribbon, move, helpers: [asker, green.holder(ribbon)] }, asking)
    some(player) if player.name == asker => :own_step(Turn { ribbon, move, helpers: [asker] })
    some(_) => :up_to_player(asking)
  }
}
