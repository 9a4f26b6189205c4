// What it means for crossings to pin a note, and the proof that their count is the number of steps
// that it takes to free it.
part of braid

// Whether a crossing that's laid below these pins a note, directly or by lying on one that does.
spec fn would_pin(above: [Crossing], crossing: Crossing, note: NoteId) -> Bool {
  copies_under(crossing, note) > 0
    or leads_to_pin(above, crossing.left, note)
    or leads_to_pin(above, (crossing.left + 1) % 8, note)
}

// Whether the lowest crossing at a place pins a note.
spec fn leads_to_pin(crossings: [Crossing], place: Int, note: NoteId) -> Bool {
  last = crossings.last() else return false
  above = crossings[..crossings.size - 1]
  if involves(last, place) {
    copies_under(last, note) > 0
      or leads_to_pin(above, last.left, note)
      or leads_to_pin(above, (last.left + 1) % 8, note)
  } else {
    leads_to_pin(above, place, note)
  }
}

pub spec fn is_pin(crossings: [Crossing], at: Int, note: NoteId) -> Bool {
  0 <= at < crossings.size and would_pin(crossings[..at], crossings[at], note)
}

// How many crossings pin a note.
pub spec fn pins(crossings: [Crossing], note: NoteId) -> Int {
  claim 0 <= result <= crossings.size

  last = crossings.last() else return 0
  above = crossings[..crossings.size - 1]
  pins(above, note) + if would_pin(above, last, note) { 1 } else { 0 }
}

// A note has no pins exactly when it's under no crossing.
proof fn unpinned(crossings: [Crossing], note: NoteId) {
  claim (pins(crossings, note) == 0) == (buried_copies(crossings, note) == 0)
  claim if pins(crossings, note) == 0 {
    every place in 0..8 { not leads_to_pin(crossings, place, note) }
  }

  if crossings.size > 0 { unpinned(crossings[..crossings.size - 1], note) }
}

// Taking out a loose crossing makes no difference to whether any other is a pin.
proof fn removal_unpins(crossings: [Crossing], at: Int, note: NoteId) {
  require is_loose(crossings, at)

  spec rest = crossings[..at] + crossings[at + 1..]
  claim pins(rest, note) == pins(crossings, note) - if is_pin(crossings, at, note) { 1 } else { 0 }
  claim every place in 0..8 {
    involves(crossings[at], place)
      or leads_to_pin(rest, place, note) == leads_to_pin(crossings, place, note)
  }

  if at < crossings.size - 1 { removal_unpins(crossings[..crossings.size - 1], at, note) }
}

// A crossing that lies on a pin is a pin too, so the lowest pin is loose.
proof fn lowest_pin_is_loose(crossings: [Crossing], at: Int, note: NoteId) {
  require is_pin(crossings, at, note)
  require pins(crossings[..at + 1], note) == pins(crossings, note)
  claim is_loose(crossings, at)
  claim every place in 0..8 {
    if involves(crossings[at], place) { leads_to_pin(crossings, place, note) }
  }

  if at < crossings.size - 1 {
    lowest_pin_is_loose(crossings[..crossings.size - 1], at, note)
  }
}

// **A note can't be freed in fewer steps than its count,** whichever steps they are. Like
// `dance_out`, this and the next are proofs in the form of a dance, and the game never calls them.
pub fn has_no_shortcut(edit braid: Braid, steps: [Step], note: NoteId) -> ProofOnly<Bool> {
  proved require copies(braid, note) == 1
  claim result

  count = braid.pin_count(note)
  for done, step in steps {
    invariant pins(braid.crossings, note) >= count - done

    _ = braid.dance(step) catch _ { continue }
  }

  proof unpinned(braid.crossings, note)
  proof_only(steps.size >= count or copies(braid, note) > 0)
}

// **A note can be freed in exactly as many steps as its count,** if no thumb is in the way.
pub fn dance_free(edit braid: Braid, note: NoteId) {
  proved require copies(braid, note) == 1
  proved require every held in braid.held { held is none }
  claim terminates
  claim never panics
  claim succeeds and copies(braid, note) == 0
  claim if succeeds { Braid.dance.calls.size == (old braid).pin_count(note) }

  count = braid.pin_count(note)
  for done in 0..count {
    invariant every held in braid.held { held is none }
    invariant pins(braid.crossings, note) == count - done

    at = lowest_pin(braid, note)
    crossing = braid.crossings[at]
    _ = braid.dance(Step {
      from: crossing.left,
      pass: if crossing.top_heads is :left { :over } else { :under },
      toward: :right,
    })
  }

  proof unpinned(braid.crossings, note)
}

fn lowest_pin(braid: Braid, note: NoteId) -> Size {
  proved require pins(braid.crossings, note) > 0
  claim terminates
  claim never panics
  claim is_pin(braid.crossings, result, note) and is_loose(braid.crossings, result)

  for at in reverse 0..braid.crossings.size {
    // None of the crossings that have been passed is a pin.
    invariant pins(braid.crossings[..at], note) == pins(braid.crossings, note)

    if braid.notes_pinned_by(at).has(note) {
      proof lowest_pin_is_loose(braid.crossings, at, note)
      return at
    }
  }

  panic("the note has a pin")
}
