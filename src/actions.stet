// What players do. Each action edits a draft of the Green, which is discarded if it's refused.
import ./commands { Action }
import ./green { Green, VisitId }
import ./names
import ./refusal { Refusal }

pub fn arrive(edit green: Green, visit: VisitId, name: Str) fails Refusal {
  names.check(name)
  green.add_visitor(visit, name)
  green.announce("{name} strolls onto the green.")
}

// Does nothing if the visit never began, or has ended already.
pub fn leave(edit green: Green, visit: VisitId) {
  visitor = green.visitors.get(visit) else return
  green.announce("{visitor.name} wanders off.")
  green.remove_visitor(visit)
}

pub fn perform(edit green: Green, visit: VisitId, action: Action) {
  name = green.visitor(visit).name
  match action {
    :say(words) => green.announce("{name} says: {words}")
  }
}
