// The braid: the crossings and notes on the pole, and how a step changes them.
//
// Ribbons lie tight, so a crossing stays where it was laid. A later crossing lies on an earlier one
// if they share a place, and a crossing can be undone only while nothing lies on it.
//
// A note is tucked under one ribbon, and is held by a thumb until that ribbon next crosses another.
// From then on it's stored in that crossing, so there's no way to record a note that nothing pins.
part braid_rules, pin_rules

import server/store
import ./ring { beside, Place, Ribbon, ribbon_count, Side, Step }

pub const max_crossings = 1_000  // This many reach the ground.

pub type NoteId = distinct Int

// The ribbons at `left` and at the place to its right have changed places.
pub data Crossing {
  left: Place,
  top_heads: Side,
  left_note: NoteId? = none,  // This is under the ribbon that comes down from the left.
  right_note: NoteId? = none,
}

// Returns the notes that this crossing lies directly on.
pub fn Crossing.notes(self) -> List<NoteId> {
  claim every note: NoteId {
    result.count(each => each == note) == copies_under(self, note)
  }

  var notes = List<NoteId>()
  if @left_note is some(note) { notes.push(note) }
  if @right_note is some(note) { notes.push(note) }
  notes
}

pub fn Crossing.right(self) -> Place { beside(@left, :right) }

pub fn Crossing.touches(self, place: Place) -> Bool { place == @left or place == @right() }

// Returns where the ribbon at `place` is on the other side of this crossing, above or below.
pub fn Crossing.across(self, place: Place) -> Place {
  if place == @left { @right() } else if place == @right() { @left } else { place }
}

fn Crossing.overlaps(self, other: Crossing) -> Bool {
  @touches(other.left) or @touches(other.right())
}

pub type Braid {
  pub readonly crossings: List<Crossing> = [],  // The oldest is first, and highest on the pole.
  pub readonly held: [NoteId?; ribbon_count] = [none; ribbon_count],  // By each place's thumb.
}

pub Braid is store.Row

pub fn Braid.new() -> Braid { Braid {} }

// Follows a place's ribbon up to the top of the pole, to see which it is.
pub fn Braid.ribbon_at(self, place: Place) -> Ribbon {
  claim Int(result) == origin(@crossings, place)

  var above: Place = place
  for at, crossing in reverse @crossings {
    // It's the same ribbon all the way up.
    invariant origin(@crossings[..at], above) == origin(@crossings, place)

    above = crossing.across(above)
  }

  Ribbon.all[above]
}

pub fn Braid.place_of(self, ribbon: Ribbon) -> Place {
  claim origin(@crossings, result) == Int(ribbon)
  claim every other in 0..8 { other == result or origin(@crossings, other) != Int(ribbon) }

  var place: Place = Int(ribbon)
  for crossing in @crossings { place = crossing.across(place) }

  place
}

// ## Dancing

pub data PoleIsFull {}

pub fn Braid.is_full(self) -> Bool { @crossings.size >= max_crossings }

pub type Outcome =
  | crossed
  | twisted  // The same two ribbons went round each other again, the same way.
  | buried(List<NoteId>)
  | undone(fallen: List<NoteId>, loosened: List<NoteId>)  // `loosened` includes the fallen.

pub fn Braid.dance(edit self, step: Step) -> Outcome fails PoleIsFull {
  claim if succeeds { fallen_by(result).size <= 2 }

  // A step that reverses a loose crossing removes just that one, and the notes under it fall.
  claim every at in 0..(old @crossings).size {
    if undoes(old self, step, at) {
      succeeds
        and @crossings == (old @crossings)[..at] + (old @crossings)[at + 1..]
        and fallen_by(result) == (old @crossings)[at].notes()
    }
  }

  // Any other step adds one crossing, which the same dancer can reverse by going back the same way.
  // Nothing falls.
  claim if succeeds and not (any at in 0..(old @crossings).size { undoes(old self, step, at) }) {
    @crossings.size == (old @crossings).size + 1
      and @crossings[..@crossings.size - 1] == old @crossings
      and undoes(
        self,
        Step { from: step.to(), pass: step.pass, toward: step.toward.opposite() },
        @crossings.size - 1,
      )
      and result is not :undone(_, _)
  }

  // The two dancers change places, and take their thumbs off. Nobody else moves.
  claim if succeeds {
    every place in 0..8 {
      origin(@crossings, place) == origin(old @crossings, swapped(place, step.from, neighbor(step)))
    }
  }

  claim if succeeds {
    every place in 0..8 {
      @held[place]
        == if place == step.from or place == neighbor(step) { none } else { (old @held)[place] }
    }
  }

  // No note is lost or copied, and none falls while it's still on the pole.
  claim if succeeds {
    every note: NoteId {
      copies(self, note) + fallen_by(result).count(fallen => fallen == note)
        == copies(old self, note)
    }
  }

  // A note loses one pin if the step undoes one, and just those notes are reported as loosened.
  claim every note: NoteId {
    if succeeds and result is :undone(_, loosened) and loosened.has(note) {
      pins(@crossings, note) == pins(old @crossings, note) - 1
    } else {
      pins(@crossings, note) >= pins(old @crossings, note)
    }
  }

  claim every note: NoteId {
    every at in 0..(old @crossings).size {
      if undoes(old self, step, at) and is_pin(old @crossings, at, note) {
        pins(@crossings, note) == pins(old @crossings, note) - 1
      }
    }
  }

  // A note under either dancer's thumb is buried under that dancer's own ribbon.
  claim if succeeds and buries(old self, step) {
    @crossings.last() is some(added)
      and note_under(added, step.from) == (old @held)[step.from]
      and note_under(added, neighbor(step)) == (old @held)[neighbor(step)]
      and result == :buried(added.notes())
  }

  // A full pole refuses every step but those that bury a note or undo a crossing. No other step is
  // refused, and one that is changes nothing.
  claim fails
    == ((old @crossings).size >= 1_000
      and not buries(old self, step)
      and not (any at in 0..(old @crossings).size { undoes(old self, step, at) }))

  claim if fails { identical(self, old self) }

  crossing = @crossing_for(step)

  // Paper wedges the ribbons apart, so a step across a held note never undoes anything. It's
  // allowed on a full pole, or the note would block the crossings above it.
  if crossing.left_note is not none or crossing.right_note is not none {
    @held[crossing.left] = none
    @held[crossing.right()] = none
    @crossings.push(crossing)
    return :buried(crossing.notes())
  }

  var outcome = Outcome.crossed
  if @loose_crossing_under(crossing) is some(index) {
    if @crossings[index].top_heads != crossing.top_heads {
      prove every place in 0..8 {
        origin(@crossings[..index] + @crossings[index + 1..], place)
          == origin(@crossings, swapped(place, step.from, neighbor(step)))
      } by {
        removal_swaps(@crossings, index, place)
      }

      prove every note: NoteId {
        pins(@crossings[..index] + @crossings[index + 1..], note)
          == pins(@crossings, note) - if is_pin(@crossings, index, note) { 1 } else { 0 }
      } by {
        removal_unpins(@crossings, index, note)
      }

      loosened = @notes_pinned_by(index)
      return :undone(@crossings.remove(index).notes(), loosened)
    }

    outcome = :twisted
  }

  if @is_full() { fail PoleIsFull {} }
  @crossings.push(crossing)
  outcome
}

fn Braid.crossing_for(self, step: Step) -> Crossing {
  left: Place = if step.toward is :right { step.from } else { step.to() }
  Crossing {
    left,
    top_heads: if step.pass is :over { step.toward } else { step.toward.opposite() },
    left_note: @held[left],
    right_note: @held[beside(left, :right)],
  }
}

// Finds the crossing of the same two places, if there's one with nothing lying on it.
fn Braid.loose_crossing_under(self, crossing: Crossing) -> Size? {
  index = try @crossings.find_last_where(earlier => earlier.overlaps(crossing))
  if @crossings[index].left == crossing.left { index } else { none }
}

// ## Notes

pub fn Braid.tuck(edit self, place: Place, note: NoteId) fails PoleIsFull {
  require @held[place] is none
  claim succeeds == ((old @crossings).size < 1_000)
  claim @crossings == old @crossings
  claim every other in 0..8 {
    @held[other] == if succeeds and other == place { note } else { (old @held)[other] }
  }

  if @is_full() { fail PoleIsFull {} }
  @held[place] = note
}

// Returns the note that falls, if there was one under that thumb.
pub fn Braid.lift_thumb(edit self, place: Place) -> NoteId? {
  claim result == (old @held)[place] and @crossings == old @crossings
  claim every other in 0..8 {
    @held[other] == if other == place { none } else { (old @held)[other] }
  }

  @held[place].take()
}

pub fn Braid.notes(self) -> List<NoteId> {
  @crossings.flat_map(crossing => crossing.notes()) + @held.filter_map(note => note)
}

// Returns how many crossings have to be undone before a note falls, or 0 if none lies on it.
pub fn Braid.pin_count(self, note: NoteId) -> Int {
  claim if copies(self, note) <= 1 { result == pins(@crossings, note) }

  @pins_of(note).size
}

// Returns the positions of the crossings that pin a note, directly or by lying on others that do.
pub fn Braid.pins_of(self, note: NoteId) -> List<Size> {
  claim if copies(self, note) <= 1 { result.size == pins(@crossings, note) }
  claim every at in result { at < @crossings.size }
  claim if copies(self, note) <= 1 {
    every at in 0..@crossings.size { result.has(at) == is_pin(@crossings, at, note) }
  }

  proof unpinned(@crossings, note)
  first = @crossings.find_where(it => it.left_note == note or it.right_note == note) else return []
  proof unpinned(@crossings[..first], note)
  prove every at in 0..first { not is_pin(@crossings, at, note) } by {
    unpinned(@crossings[..at], note)
  }

  var pile = Pile(@crossings[first]), found: List<Size> = [first]
  for done, crossing in @crossings[first + 1..] {
    invariant if copies(self, note) <= 1 {
      found.size == pins(@crossings[..first + 1 + done], note) and every place in 0..8 {
        pile.places[place] == leads_to_pin(@crossings[..first + 1 + done], place, note)
      }
    }

    invariant every at in found { at < first + 1 + done }
    invariant if copies(self, note) <= 1 {
      every at in 0..first + 1 + done { found.has(at) == is_pin(@crossings, at, note) }
    }

    if pile.add_if_touching(crossing) { found.push(first + 1 + done) }
  }

  found
}

// Returns the notes that a crossing pins, directly or by lying on other crossings.
fn Braid.notes_pinned_by(self, index: Size) -> List<NoteId> {
  claim every note: NoteId { result.has(note) == is_pin(@crossings, index, note) }

  var pile = Pile(@crossings[index]), notes = @crossings[index].notes()
  for at, crossing in reverse @crossings[..index] {
    invariant every note: NoteId {
      is_pin(@crossings, index, note)
        == (notes.has(note) or any place in 0..8 {
          pile.places[place] and leads_to_pin(@crossings[..at], place, note)
        })
    }

    if pile.add_if_touching(crossing) { notes.append(crossing.notes()) }
  }

  notes
}

// The places taken up by crossings that lie on one another, on a walk up or down the pole.
type Pile { places: [Bool; ribbon_count] }

fn Pile.new(first: Crossing) -> Pile {
  var places = [false; ribbon_count]
  places[first.left] = true
  places[first.right()] = true
  Pile { places }
}

fn Pile.add_if_touching(edit self, crossing: Crossing) -> Bool {
  if not @places[crossing.left] and not @places[crossing.right()] { return false }
  @places[crossing.left] = true
  @places[crossing.right()] = true
  true
}
