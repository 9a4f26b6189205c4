// The words that the braid's claims use. They're written apart from the code that they judge.
part of braid

// Whether a crossing involves the ribbon at a place.
pub spec fn involves(crossing: Crossing, place: Int) -> Bool {
  place == crossing.left or place == (crossing.left + 1) % 8
}

// Whether no later crossing involves either of this one's ribbons.
pub spec fn is_loose(crossings: [Crossing], at: Int) -> Bool {
  0 <= at < crossings.size and every later in at + 1..crossings.size {
    not involves(crossings[later], crossings[at].left)
      and not involves(crossings[later], (crossings[at].left + 1) % 8)
  }
}

spec fn neighbor(step: Step) -> Int {
  (step.from + if step.toward is :right { 1 } else { 7 }) % 8
}

// Where the ribbon that's on top comes out, below a crossing.
spec fn top_place(crossing: Crossing) -> Int {
  if crossing.top_heads is :right { (crossing.left + 1) % 8 } else { crossing.left }
}

// Whether a step swaps a crossing's two ribbons back, and keeps the top one on top.
spec fn reverses(step: Step, crossing: Crossing) -> Bool {
  involves(crossing, step.from)
    and involves(crossing, neighbor(step))
    and (step.pass is :over) == (step.from == top_place(crossing))
}

// Whether either dancer has a thumb on a note.
spec fn buries(braid: Braid, step: Step) -> Bool {
  braid.held[step.from] is not none or braid.held[neighbor(step)] is not none
}

// Whether this step, on this braid, ought to undo the crossing at `at`.
pub spec fn undoes(braid: Braid, step: Step, at: Int) -> Bool {
  is_loose(braid.crossings, at)
    and reverses(step, braid.crossings[at])
    and braid.held[step.from] is none
    and braid.held[neighbor(step)] is none
}

// Whether the dancer at a place made the newest crossing, and went over or under as given.
pub spec fn has_just_gone(braid: Braid, place: Int, pass: ring.Pass) -> Bool {
  braid.crossings.last() is some(last)
    and involves(last, place)
    and (pass is :over) == (place == top_place(last))
}

// The note under the ribbon that comes down into a crossing from one of its two places.
pub spec fn note_under(crossing: Crossing, place: Int) -> NoteId? {
  if place == crossing.left { crossing.left_note } else { crossing.right_note }
}

spec fn copies_under(crossing: Crossing, note: NoteId) -> Int {
  (if crossing.left_note == note { 1 } else { 0 })
    + (if crossing.right_note == note { 1 } else { 0 })
}

spec fn buried_copies(crossings: [Crossing], note: NoteId) -> Int {
  crossings.sum(crossing => copies_under(crossing, note))
}

// How many times a note is on the pole, under a crossing or a thumb.
pub spec fn copies(braid: Braid, note: NoteId) -> Int {
  buried_copies(braid.crossings, note) + braid.held.count(held => held == note)
}

spec fn fallen_by(outcome: Outcome) -> [NoteId] {
  if outcome is :undone(fallen, _) { fallen } else { [] }
}

// The place at the top of the pole from which a place's ribbon comes down.
pub spec fn origin(crossings: [Crossing], place: Int) -> Int {
  claim if 0 <= place < 8 { 0 <= result < 8 }

  last = crossings.last() else return place
  origin(crossings[..crossings.size - 1], swapped(place, last.left, (last.left + 1) % 8))
}

pub spec fn swapped(place: Int, a: Int, b: Int) -> Int {
  if place == a { b } else if place == b { a } else { place }
}

// No two places have the same ribbon.
pub proof fn origins_differ(crossings: [Crossing], a: Int, b: Int) {
  require a != b
  claim origin(crossings, a) != origin(crossings, b)

  if crossings.last() is some(last) {
    right = (last.left + 1) % 8
    origins_differ(
      crossings[..crossings.size - 1],
      swapped(a, last.left, right),
      swapped(b, last.left, right),
    )
  }
}

// Taking a loose crossing out of the middle swaps the same two dancers as if it had been the last.
proof fn removal_swaps(crossings: [Crossing], at: Int, place: Int) {
  require is_loose(crossings, at)
  claim origin(crossings[..at] + crossings[at + 1..], place)
    == origin(crossings, swapped(place, crossings[at].left, (crossings[at].left + 1) % 8))

  if at < crossings.size - 1 {
    last = crossings[crossings.size - 1]
    removal_swaps(
      crossings[..crossings.size - 1],
      at,
      swapped(place, last.left, (last.left + 1) % 8),
    )
  }
}

// **Any tangle can be danced out.** Nothing calls this. It's the proof, in the form of a dance that
// uses only ordinary steps, is never refused, and ends with a bare pole.
pub fn dance_out(edit braid: Braid) {
  claim terminates
  claim never panics
  claim succeeds
  claim braid.crossings.is_empty() and every held in braid.held { held is none }

  // A step across a held note buries it, even on a full pole.
  for place in 0..ribbon_count {
    invariant every earlier in 0..place { braid.held[earlier] is none }

    if braid.held[place] is not none {
      _ = braid.dance(Step { from: place, pass: :over, toward: :right })
    }
  }

  while braid.crossings.last() is some(last) {
    invariant every held in braid.held { held is none }
    decreases braid.crossings.size

    step = Step {
      from: last.left,
      pass: if last.top_heads is :left { :over } else { :under },
      toward: :right,
    }

    _ = braid.dance(step)
  }
}
