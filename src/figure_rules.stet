// The words that claims about figures use, and their proofs. The game calls none of this.
part of actions

// Whether each note that has fallen was freed by a step that undid the crossing on top of it.
spec fn only_lost_freed_notes(green: Green, before: Green) -> Bool {
  every note: NoteId {
    if before.secrets.is_hidden(note) and not green.secrets.is_hidden(note) {
      any Braid.dance(_, _) returned :undone(fallen, _) { fallen.has(note) }
    }
  }
}

// **A figure's step does what the caller's `ask` would,** in all but the news. It's refused in the
// same way, or leaves the same braid, notes and helpers.
pub fn step_is_as_asked(
  edit called: Green,
  edit asked: Green,
  visit: VisitId,
  request: Request,
  is_first: Bool,
  now: MonotonicTime,
) -> ProofOnly<Bool> fails nothing {
  proved require identical(called.braid, asked.braid)
    and identical(called.secrets, asked.secrets)
    and identical(called.visitors, asked.visitors)
  claim result

  called.mark_active(visit, now)
  ending = ending_of(() => { _ = call_step(edit called, visit, request, is_first) })
  other = ending_of(() => perform(edit asked, visit, :ask(request), now))
  prove ending == other
  prove identical(called.braid, asked.braid)
  proof_only(
    ending == other
      and identical(called.braid, asked.braid)
      and identical(called.secrets, asked.secrets)
  )
}

// ## Steps of the proofs

// A figure that's under way.
type Run { green: Green, progress: Progress, goes_on: Bool }

// The loop in `call_figure`, as a recursion. It's none if a call in it doesn't return.
spec fn replay(green: Green, visit: VisitId, figure: [Request], now: MonotonicTime) -> Run? {
  last = figure.last() else return begun(green, visit, now)
  run = try replay(green, visit, figure[..figure.size - 1], now)
  if run.goes_on { advanced(run, visit, last) } else { run }
}

fn begun(green: Green, visit: VisitId, now: MonotonicTime) -> Run? {
  var awake = copy green
  awake.mark_active(visit, now)
  Run { green: awake, progress: :not_begun, goes_on: true }
}

fn advanced(run: Run, visit: VisitId, request: Request) -> Run? {
  var green = copy run.green, progress = copy run.progress
  goes_on = advance(edit green, visit, request, edit progress)
  Run { green, progress, goes_on }
}

proof fn stays_stopped(
  green: Green,
  visit: VisitId,
  figure: [Request],
  now: MonotonicTime,
  tried: Int,
) {
  require 0 <= tried <= figure.size
  require replay(green, visit, figure[..tried], now) is some(run) and not run.goes_on
  claim identical(replay(green, visit, figure, now), replay(green, visit, figure[..tried], now))

  if tried < figure.size {
    stays_stopped(green, visit, figure[..figure.size - 1], now, tried)
  }
}
