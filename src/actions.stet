// What players do. Each action edits a draft of the Green, which is discarded if it's refused.
import ./commands { Action, Move }
import ./green { Green, VisitId }
import ./names
import ./refusal { Refusal }
import ./ring { Ribbon, Side, Step }
import ./villagers

pub fn arrive(edit green: Green, visit: VisitId, name: Str) fails Refusal {
  names.check(name)
  green.add_visitor(visit, name)
  green.announce("{name} strolls onto the green.")
}

// Does nothing if the visit never began, or has ended already.
pub fn leave(edit green: Green, visit: VisitId) {
  visitor = green.visitors.get(visit) else return
  green.announce("{visitor.name} wanders off.")
  if visitor.ribbon is some(ribbon) { let_go(edit green, visit, ribbon) }
  green.remove_visitor(visit)
}

pub fn perform(edit green: Green, visit: VisitId, action: Action) fails Refusal {
  name = green.visitor(visit).name
  match action {
    :say(words) => green.announce("{name} says: {words}")
    :take_ribbon(wanted) => take_ribbon(edit green, visit, wanted)
    :drop_ribbon => let_go(edit green, visit, green.ribbon_of(visit))
    :dance(move) => dance(edit green, green.ribbon_of(visit), move)
  }
}

fn take_ribbon(edit green: Green, visit: VisitId, wanted: Ribbon?) fails Refusal {
  ribbon = wanted
    else Ribbon.all.first_where(spare => green.player_holding(spare) is none)
    else fail Refusal.no_spare_ribbon
  green.hand_over(visit, ribbon)
  green.announce(
    "{green.holder(ribbon)} takes the {ribbon.name} ribbon ({ribbon.letter()}) from {villagers.minder(ribbon)}."
  )
}

fn let_go(edit green: Green, visit: VisitId, ribbon: Ribbon) {
  green.announce(
    "{villagers.minder(ribbon)} takes the {ribbon.name} ribbon back from {green.holder(ribbon)}."
  )
  green.hand_back(visit)
}

fn dance(edit green: Green, ribbon: Ribbon, move: Move) fails Refusal {
  step = step_for(green, ribbon, move)
  passed = green.braid.ribbon_at(step.to())
  outcome = green.braid.dance(step) catch _ { fail Refusal.pole_is_full }
  remark = match outcome {
    :crossed => "The ribbons cross."
    :twisted => "That adds a twist!"
    :buried(_) => "The ribbons cross on a note."
    :undone(_, _) => "A crossing comes undone."
  }

  green.announce(
    "{green.label(ribbon)} goes {step.toward.name}, {step.pass.name} {green.label(passed)}. {remark}"
  )
}

fn step_for(green: Green, ribbon: Ribbon, move: Move) -> Step fails Refusal {
  from = green.braid.place_of(ribbon)
  toward = match move.neighbor {
    :on(side) => side
    :called(word) => {
      other = green.find_ribbon(word)
      Side.all.first_where(side => green.braid.ribbon_at(ring.beside(from, side)) == other)
        else fail Refusal.not_beside(green.label(ribbon), green.label(other))
    }
  }

  Step { from, pass: move.pass, toward }
}
