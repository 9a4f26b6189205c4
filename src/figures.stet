// A figure is several steps that are called in one line, and taken in one change to the green.
part of actions

// How far a figure has got.
pub type Progress =
  | not_begun
  | refused(Refusal)  // Its first step was refused, and so the whole call is.
  | only_asked        // Its first step was only put to another player.
  | danced(Tally)

pub data Tally {
  taken: Int,
  has_just_freed: Bool,      // whether the last step taken made a note fall
  refusal: Refusal? = none,  // why the step after that wasn't taken
}

fn Progress.taken(self) -> Int {
  if self is :danced(tally) { tally.taken } else { 0 }
}

// This fails only if the first step is refused. After that, the steps already taken have to stand.
pub fn call_figure(
  edit green: Green,
  visit: VisitId,
  figure: [Request],
  now: MonotonicTime,
) -> Progress fails Refusal {
  // Each step but the last that's taken undoes a crossing, and the last adds one at most.
  claim before Braid.dance(_, _) {
    every Braid.dance(_, _) returned outcome { outcome is :undone(_, _) }
  }

  claim if succeeds {
    growth = green.braid.crossings.size - (old green).braid.crossings.size
    result.taken() <= figure.size
      and (growth == -result.taken() or (result.taken() > 0 and growth == 2 - result.taken()))
  }

  // No step is taken with another player's ribbon.
  claim before Braid.dance(pole, step) {
    if (old green).nobody_shares() {
      every other: VisitId {
        if other != visit and (old green).visitors.row(other)?.ribbon is some(ribbon) {
          Int(ribbon) != braid.origin(pole.crossings, step.from)
        }
      }
    }
  }

  claim before Green.announce(_, line) {
    if (old green).nobody_shares() and (old green).visitors.row(visit) is some(caller) {
      speaks_for_no_other(line, caller.name)
    }
  }

  // The caller is kept awake, and nobody's name or ribbon changes.
  claim green.visitors.differs_only_at(old green.visitors, visit)
  claim (old green).visitors.row(visit) is some(was)
    and green.visitors.row(visit) == Visitor { ..was, last_action: now }

  claim green.is_as_sound_as(old green)
  claim only_lost_freed_notes(green, old green)

  // With this, src/secrecy.stet can compare two runs of the loop.
  claim replay(old green, visit, figure, now) is some(run)
    and identical(run.green, green)
    and if run.progress is :refused(refusal) {
      fails refusal
    } else {
      succeeds and result == run.progress
    }

  green.mark_active(visit, now)
  spec awake = green
  var progress = Progress.not_begun
  for done, request in figure {
    invariant identical(green.visitors, awake.visitors)
    invariant green.is_as_sound_as(old green)
    invariant only_lost_freed_notes(green, old green)
    invariant every Braid.dance(_, _) returned outcome { outcome is :undone(_, _) }
    invariant progress.taken() == done
    invariant green.braid.crossings.size == awake.braid.crossings.size - done
    invariant replay(old green, visit, figure[..done], now) is some(run)
      and identical(run, Run { green, progress, goes_on: true })

    if not advance(edit green, visit, request, edit progress) {
      proof stays_stopped(old green, visit, figure, now, done + 1)
      break
    }
  }

  if progress is :refused(refusal) { fail refusal }
  progress
}

// Tries a figure's next step, and returns whether the figure goes on.
fn advance(edit green: Green, visit: VisitId, request: Request, edit progress: Progress) -> Bool {
  is_first = progress is :not_begun
  outcome = call_step(edit green, visit, request, is_first) catch refusal {
    progress = if progress is :danced(tally) {
      :danced(Tally { ..tally, refusal })
    } else {
      :refused(refusal)
    }

    return false
  }

  if outcome is none {
    if is_first { progress = :only_asked }
    return false
  }

  has_just_freed = outcome is some(:undone(fallen, _)) and not fallen.is_empty()
  progress = :danced(Tally { taken: progress.taken() + 1, has_just_freed })
  outcome is some(:undone(_, _))
}

// Returns none if the step was only put to another player.
fn call_step(edit green: Green, visit: VisitId, request: Request, is_first: Bool) -> Outcome?
    fails Refusal {
  // The draft is kept when a later step is refused, so that step has to leave no trace.
  claim if fails and not is_first { identical(green, old green) }
  claim every Braid.dance(_, _) returned outcome { succeeds and result == outcome }
  claim every note: NoteId {
    if green.secrets.is_hidden(note) { (old green).secrets.is_hidden(note) }
  }

  claim green.is_as_sound_as(old green) and identical(green.visitors, old green.visitors)
  claim green.braid.crossings.size - (old green).braid.crossings.size
    == if succeeds and result is some(outcome) {
      if outcome is :undone(_, _) { -1 } else { 1 }
    } else {
      0
    }

  caller = green.visitor(visit).name
  turn = try ask_quietly(edit green, caller, request)
  if is_first { green.announce("{caller} calls a figure.") }
  take_turn(edit green, turn)
}

// This is `ask` without the exchange with a villager. The green has heard the figure called, and a
// step that's then refused must have announced nothing.
fn ask_quietly(edit green: Green, caller: Text, request: Request) -> Turn? fails Refusal {
  match response_to(green, caller, request) {
    :own_step(turn) | :villager_obliges(turn, _) => turn
    :up_to_player(asking) => {
      green.announce(asking)
      none
    }
  }
}
