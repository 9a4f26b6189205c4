// Taking one step, whether it was danced, asked for or called.
part of actions

// A step that's to be taken. The helpers are credited with each note that it loosens.
type Turn { ribbon: Ribbon, move: Move, helpers: List<Text> }

// Does all that follows from a step: the ribbons move, the helpers are credited, and each note that
// it frees is read aloud.
fn take_turn(edit green: Green, turn: Turn) -> Outcome fails Refusal {
  // A note falls only if the step freed it, and is then read to the green.
  claim every note: NoteId {
    if succeeds and (old green).secrets.is_hidden(note) and not green.secrets.is_hidden(note) {
      flutter_down(note: note) called
        and any Braid.dance(_, _) returned :undone(fallen, _) { fallen.has(note) }
    }
  }

  claim if succeeds { green.is_as_sound_as(old green) } else { identical(green, old green) }

  outcome = move_ribbons(edit green, turn.ribbon, turn.move)
  if outcome is :undone(fallen, loosened) {
    credit_and_read(edit green, fallen, loosened, turn.helpers)
  }

  prove if (old green).notes_match() { green.notes_match() }
  prove every note: NoteId {
    if green.secrets.is_hidden(note) {
      green.secrets.author(note) == (old green).secrets.author(note)
    }
  }

  prove if (old green).notes_match() {
    every place in 0..8 {
      if green.braid.held[place] is some(note) { green.secrets.is_hidden(note) }
    }
  }

  proof if (old green).notes_match() { thumbs_stay_put(old green, green) }
  outcome
}

fn credit_and_read(edit green: Green, fallen: [NoteId], loosened: [NoteId], helpers: [Text]) {
  green.secrets.credit_all(loosened, helpers)

  // A crossing lies on at most two notes. src/secrecy.stet couldn't compare two runs of a loop.
  if fallen.get(0) is some(note) { flutter_down(edit green, note) }
  if fallen.get(1) is some(note) { flutter_down(edit green, note) }
}

// Changes the braid and tells the green, and leaves the secrets alone.
fn move_ribbons(edit green: Green, ribbon: Ribbon, move: Move) -> Outcome fails Refusal {
  step = step_meant_by(green, ribbon, move)
  passed = green.braid.ribbon_at(step.to())
  outcome = green.braid.dance(step) catch _ { fail Refusal.pole_is_full }
  remark: Text = match outcome {
    :crossed => "The ribbons cross."
    :twisted => "That adds a twist!"
    :buried(notes) => "That buries {names.in_words(notes.map(note => green.secrets.title(note)))}."
    :undone(_, loosened) => {
      if loosened.is_empty() {
        "A crossing comes undone."
      } else {
        "A crossing comes undone, and paper rustles."
      }
    }
  }

  green.announce(
    "{green.label(ribbon)} goes {step.toward.name}, {step.pass.name} {green.label(passed)}. {remark}"
  )
  outcome
}

// Works out which places a move is about, and changes nothing.
fn step_meant_by(green: Green, ribbon: Ribbon, move: Move) -> Step fails Refusal {
  from = green.braid.place_of(ribbon)
  toward = match move.neighbor {
    :on(side) => side
    :called(word) => {
      other = green.find_ribbon(word)
      Side.all.first_where(side => green.braid.ribbon_at(ring.beside(from, side)) == other)
        else fail Refusal.not_beside(green.label(ribbon), green.label(other))
    }
  }

  Step { from, pass: move.pass, toward }
}
