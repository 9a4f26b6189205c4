// Proves that what players are sent doesn't depend on what an unread note says. The game calls none
// of this. Each proof runs the real code on two greens that differ only in one note's words.
part of actions

// **Tucking a secret gives nothing away.** Whatever its words, it's refused in the same way, or
// else leaves two such greens.
pub fn tucks_agree(
  edit a: Green,
  edit b: Green,
  visit: VisitId,
  words: Text,
  other_words: Text,
  now: MonotonicTime,
) -> ProofOnly<Bool> fails nothing {
  proved require identical(a, b)
  claim result

  ending = ending_of(() => perform(edit a, visit, :tuck(words), now))
  other = ending_of(() => perform(edit b, visit, :tuck(other_words), now))
  proof_only(
    ending == other and (ending is :refused(_) or a.differs_only_in_words(b, a.secrets.newest()))
  )
}

// **The two greens look and sound the same,** in every view, the welcome, what follows a figure
// and the news.
pub fn views_agree(
  a: Green,
  b: Green,
  note: NoteId,
  visit: VisitId,
  view: View,
  traced: NoteId?,
  progress: Progress,
  called: Int,
  first: Int,
) -> Bool fails nothing {
  proved require a.differs_only_in_words(b, note)
  claim result

  proof secrets.lists_agree(a.secrets, b.secrets, note)
  prove every each in a.secrets.notes() { views.note_line(a, each) == views.note_line(b, each) }
  var traced_a = traced, traced_b = traced
  shown = views.show(a, visit, view, edit traced_a)
  other = views.show(b, visit, view, edit traced_b)
  prove if view is :help | :who | :gossip | :stop_tracing { shown == other }
  prove if view is :notes { shown == other }
  prove if view is :look(_) { shown == other }
  prove if view is :trace(_) { shown == other }
  proof if view is :find(word) { secrets.finds_agree(a.secrets, b.secrets, note, word) }
  prove if view is :find(_) { shown == other }
  prove traced_a == traced_b
  shown == other
    and traced_a == traced_b
    and views.welcome(a, visit) == views.welcome(b, visit)
    and views.after_figure(a, visit, traced, progress, called)
      == views.after_figure(b, visit, traced, progress, called)
    and a.news_from(first) == b.news_from(first)
    and a.has_news(first) == b.has_news(first)
}

// **No action tells them apart.** It's refused in the same way in both, or else they still look and
// sound the same afterward, unless it made that note fall.
pub fn actions_agree(
  edit a: Green,
  edit b: Green,
  note: NoteId,
  visit: VisitId,
  action: Action,
  now: MonotonicTime,
) -> ProofOnly<Bool> fails nothing {
  proved require a.differs_only_in_words(b, note)
  claim result

  var trial_a = copy a, trial_b = copy b
  ending = ending_of(() => perform(edit a, visit, action, now))
  other = ending_of(() => perform(edit b, visit, action, now))

  // The rest only shows the prover why, by doing the same again in two halves.
  match all_but_step_in_both(edit trial_a, edit trial_b, note, visit, action, now).0 {
    :refused(refusal) => return proof_only(ending == :refused(refusal) and other == ending)
    :done(some(turn)) => if take_turn_in_both(edit trial_a, edit trial_b, note, turn).0
        is :refused(refusal) {
      return proof_only(ending == :refused(refusal) and other == ending)
    }
    :done(none) => {}
  }

  prove identical(trial_a, a)
  prove identical(trial_b, b)
  proof_only(ending is :done(_) and other is :done(_) and still_agree(a, b, note))
}

// **Nor does a figure,** which gets as far in both, unless it makes that note fall.
pub fn figures_agree(
  edit a: Green,
  edit b: Green,
  note: NoteId,
  visit: VisitId,
  figure: [Request],
  now: MonotonicTime,
) -> ProofOnly<Bool> fails nothing {
  proved require a.differs_only_in_words(b, note)
  claim result

  _ = replay_in_both(a, b, note, visit, figure, now)
  ending = ending_of(() => call_figure(edit a, visit, figure, now))
  other = ending_of(() => call_figure(edit b, visit, figure, now))
  proof_only(still_agree(a, b, note) and (ending == other or not a.secrets.is_hidden(note)))
}

// **Nor does coming or going.**
pub fn arrivals_agree(
  edit a: Green,
  edit b: Green,
  note: NoteId,
  visit: VisitId,
  name: Str,
  now: MonotonicTime,
) -> ProofOnly<Bool> fails nothing {
  proved require a.differs_only_in_words(b, note)
  claim result

  ending = ending_of(() => arrive(edit a, visit, name, now))
  other = ending_of(() => arrive(edit b, visit, name, now))
  proof_only(ending == other and (ending is :refused(_) or still_agree(a, b, note)))
}

pub fn departures_agree(
  edit a: Green,
  edit b: Green,
  note: NoteId,
  visit: VisitId,
) -> ProofOnly<Bool> fails nothing {
  proved require a.differs_only_in_words(b, note)
  claim result

  leave(edit a, visit)
  leave(edit b, visit)
  prove identical(a.braid, b.braid) and identical(a.visitors, b.visitors)
  prove a.secrets.is_hidden(note) == b.secrets.is_hidden(note)
  prove if a.secrets.is_hidden(note) { a.secrets.differs_only_in_words(b.secrets, note) }
  proof_only(still_agree(a, b, note))
}

// Whether the note has now fallen in both greens, or they still differ only in its words.
spec fn still_agree(a: Green, b: Green, note: NoteId) -> Bool {
  a.differs_only_in_words(b, note) or not (a.secrets.is_hidden(note) or b.secrets.is_hidden(note))
}

// ## Steps of the proof

fn all_but_step_in_both(
  edit a: Green,
  edit b: Green,
  note: NoteId,
  visit: VisitId,
  action: Action,
  now: MonotonicTime,
) -> (Ending<Turn?>, Ending<Turn?>) {
  proved require a.differs_only_in_words(b, note)
  claim result.0 == result.1
  claim if result.0 is :done(turn) {
    still_agree(a, b, note) and (turn is none or a.differs_only_in_words(b, note))
  }

  proof secrets.lists_agree(a.secrets, b.secrets, note)
  ending = ending_of(() => perform_all_but_step(edit a, visit, action, now))
  other = ending_of(() => perform_all_but_step(edit b, visit, action, now))
  prove if action is :say(_) { ending == other }
  prove if action is :take_ribbon(_) { ending == other }
  prove if action is :drop_ribbon(_) { ending == other }
  prove if action is :tuck(_) { ending == other }
  prove if action is :dance(_) { ending == other }
  prove if action is :ask(_) { ending == other }
  if ending is :refused(_) { return (ending, other) }
  prove if action is :say(_) | :take_ribbon(_) | :dance(_) { a.differs_only_in_words(b, note) }
  prove if action is :ask(_) { a.differs_only_in_words(b, note) }
  prove if action is :drop_ribbon(_) {
    identical(a.braid, b.braid) and identical(a.visitors, b.visitors)
  }

  prove if action is :drop_ribbon(_) { a.secrets.is_hidden(note) == b.secrets.is_hidden(note) }
  prove if action is :drop_ribbon(_) and a.secrets.is_hidden(note) {
    a.secrets.differs_only_in_words(b.secrets, note)
  }

  prove if action is :drop_ribbon(_) { still_agree(a, b, note) }
  (ending, other)
}

fn take_turn_in_both(
  edit a: Green,
  edit b: Green,
  note: NoteId,
  turn: Turn,
) -> (Ending<Outcome>, Ending<Outcome>) {
  proved require a.differs_only_in_words(b, note)
  claim result.0 == result.1
  claim if result.0 is :done(_) { still_agree(a, b, note) }

  var trial_a = copy a, trial_b = copy b
  endings = (ending_of(() => take_turn(edit a, turn)), ending_of(() => take_turn(edit b, turn)))
  prove endings.0 == endings.1
  if endings.0 is :refused(_) { return endings }

  // These are the lines of `take_turn`, taken by each green in turn.
  outcome = move_ribbons(edit trial_a, turn.ribbon, turn.move) catch _ { return endings }
  other = move_ribbons(edit trial_b, turn.ribbon, turn.move) catch _ { return endings }
  prove trial_a.differs_only_in_words(trial_b, note) and outcome == other
  if outcome is :undone(fallen, loosened) {
    credit_and_read_in_both(edit trial_a, edit trial_b, note, fallen, loosened, turn.helpers)
  }

  prove identical(trial_a, a)
  prove identical(trial_b, b)
  endings
}

fn credit_and_read_in_both(
  edit a: Green,
  edit b: Green,
  note: NoteId,
  fallen: [NoteId],
  loosened: [NoteId],
  helpers: [Text],
) {
  proved require a.differs_only_in_words(b, note)
  claim still_agree(a, b, note)

  var trial_a = copy a, trial_b = copy b
  credit_and_read(edit a, fallen, loosened, helpers)
  credit_and_read(edit b, fallen, loosened, helpers)

  // These are the lines of `credit_and_read`, taken by each green in turn.
  spec (a_was, b_was) = (trial_a.secrets, trial_b.secrets)
  trial_a.secrets.credit_all(loosened, helpers)
  trial_b.secrets.credit_all(loosened, helpers)
  proof secrets.credits_agree(
    a_was, b_was, trial_a.secrets, trial_b.secrets, note, loosened, helpers,
  )
  if fallen.get(0) is some(each) { fall_in_both(edit trial_a, edit trial_b, note, each) }
  if fallen.get(1) is some(each) { fall_in_both(edit trial_a, edit trial_b, note, each) }
  prove identical(trial_a, a)
  prove identical(trial_b, b)
}

fn replay_in_both(
  a: Green,
  b: Green,
  note: NoteId,
  visit: VisitId,
  figure: [Request],
  now: MonotonicTime,
) -> (Run, Run) {
  proved require a.differs_only_in_words(b, note)
  claim identical(replay(a, visit, figure, now), some(result.0))
  claim identical(replay(b, visit, figure, now), some(result.1))
  claim runs_agree(result.0, result.1, note)

  var run_a = begun(a, visit, now) else panic("only a proof sees none")
  var run_b = begun(b, visit, now) else panic("only a proof sees none")
  for done, request in figure {
    invariant identical(replay(a, visit, figure[..done], now), some(run_a))
    invariant identical(replay(b, visit, figure[..done], now), some(run_b))
    invariant runs_agree(run_a, run_b, note)

    advance_in_both(edit run_a, edit run_b, note, visit, request)
  }

  (run_a, run_b)
}

spec fn runs_agree(a: Run, b: Run, note: NoteId) -> Bool {
  still_agree(a.green, b.green, note)
    and if a.green.secrets.is_hidden(note) { a.progress == b.progress and a.goes_on == b.goes_on }
}

fn advance_in_both(edit a: Run, edit b: Run, note: NoteId, visit: VisitId, request: Request) {
  proved require runs_agree(a, b, note)
  claim runs_agree(a, b, note)
  claim identical(
    some(a),
    if (old a).goes_on { advanced(old a, visit, request) } else { some(old a) },
  )
  claim identical(
    some(b),
    if (old b).goes_on { advanced(old b, visit, request) } else { some(old b) },
  )

  if a.goes_on and a.green.secrets.notes().has(note) {
    var trial_a = copy a.green, trial_b = copy b.green
    _ = call_step_in_both(
      edit trial_a,
      edit trial_b,
      note,
      visit,
      request,
      a.progress is :not_begun,
    )
  }

  if a.goes_on {
    a = advanced(a, visit, request) else panic("only a proof sees none")
  }

  if b.goes_on {
    b = advanced(b, visit, request) else panic("only a proof sees none")
  }
}

fn call_step_in_both(
  edit a: Green,
  edit b: Green,
  note: NoteId,
  visit: VisitId,
  request: Request,
  is_first: Bool,
) -> (Ending<Outcome?>, Ending<Outcome?>) {
  proved require a.differs_only_in_words(b, note)
  claim result.0 == result.1
  claim still_agree(a, b, note)

  var trial_a = copy a, trial_b = copy b
  endings = (
    ending_of(() => call_step(edit a, visit, request, is_first)),
    ending_of(() => call_step(edit b, visit, request, is_first)),
  )

  // These are the lines of `call_step`, taken by each green in turn.
  caller = trial_a.visitor(visit).name
  asked = ending_of(() => ask_quietly(edit trial_a, caller, request))
  other = ending_of(() => ask_quietly(edit trial_b, caller, request))
  prove asked == other and trial_a.differs_only_in_words(trial_b, note)
  if asked is :done(some(turn)) {
    if is_first {
      trial_a.announce("{caller} calls a figure.")
      trial_b.announce("{caller} calls a figure.")
    }

    _ = take_turn_in_both(edit trial_a, edit trial_b, note, turn)
  }

  prove still_agree(trial_a, trial_b, note)
  prove identical(trial_a, a)
  prove identical(trial_b, b)
  endings
}

fn fall_in_both(edit a: Green, edit b: Green, note: NoteId, fallen: NoteId) {
  claim if still_agree(old a, old b, note) { still_agree(a, b, note) }

  flutter_down(edit a, fallen)
  flutter_down(edit b, fallen)
}
