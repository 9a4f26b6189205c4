// A figure is several steps that are called in one line, and taken in one change to the green.
part of actions

// How far a figure got. If it took no step, its first was only put to another player.
pub data Progress {
  taken: Int = 0,
  has_just_freed: Bool = false,  // whether the last step taken made a note fall
  refusal: Refusal? = none,
}

// This fails only if the first step is refused. After that, the steps already taken have to stand.
pub fn call_figure(
  edit green: Green,
  visit: VisitId,
  figure: [Request],
  now: MonotonicTime,
) -> Progress fails Refusal {
  green.mark_active(visit, now)
  var progress = Progress {}
  for request in figure {
    if not advance(edit green, visit, request, edit progress) { break }
  }

  if progress.taken == 0 and progress.refusal is some(refusal) { fail refusal }
  progress
}

// Tries a figure's next step, and returns whether the figure goes on.
fn advance(edit green: Green, visit: VisitId, request: Request, edit progress: Progress) -> Bool {
  outcome = call_step(edit green, visit, request, is_first: progress.taken == 0) catch refusal {
    progress.refusal = refusal
    return false
  }

  if outcome is none { return false }
  progress.taken += 1
  progress.has_just_freed = outcome is some(:undone(fallen, _)) and not fallen.is_empty()
  outcome is some(:undone(_, _))
}

// Returns none if the step was only put to another player.
fn call_step(edit green: Green, visit: VisitId, request: Request, is_first: Bool) -> Outcome?
    fails Refusal {
  caller = green.visitor(visit).name
  turn = try ask(edit green, caller, request, is_in_figure: true)
  if is_first { green.announce("{caller} calls a figure.") }
  dance(edit green, turn)
}
