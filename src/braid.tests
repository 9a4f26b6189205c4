import ./ring { Pass }

fn step(from: Place, pass: Pass, toward: Side) -> Step { Step { from, pass, toward } }

fn Braid.letters(self) -> Text {
  var letters = ""
  for place in 0..ring.ribbon_count { letters.add(@ribbon_at(place).letter()) }
  letters
}

test "a step swaps two neighbors, even round the back of the pole" {
  var braid = Braid.new()
  expect braid.dance(step(0, :over, :right)) == :crossed
  expect braid.letters() == "BACDEFGH"
  expect braid.dance(step(0, :under, :left)) == :crossed
  expect braid.letters() == "HACDEFGB"
}

test "either dancer undoes a crossing by keeping the top ribbon on top" {
  var braid = Braid.new()
  _ = braid.dance(step(0, :over, :right))
  expect braid.dance(each(step(1, :over, :left), step(0, :under, :right))) == :undone([], [])
  expect braid.crossings.is_empty()
}

test "going round the wrong way adds a twist" {
  var braid = Braid.new()
  _ = braid.dance(step(0, :over, :right))
  expect braid.dance(each(step(1, :under, :left), step(0, :over, :right))) == :twisted
  expect braid.crossings.size == 2
  expect braid.letters() == "ABCDEFGH"
}

test "a crossing is pinned by a later one beside it, and not by one across the ring" {
  var braid = Braid.new()
  _ = braid.dance(step(0, :over, :right))
  _ = braid.dance(step(4, :over, :right))
  var pinned = copy braid
  _ = pinned.dance(step(each(1, 7), :over, :right))

  expect braid.dance(step(1, :over, :left)) == :undone([], [])
  expect pinned.dance(step(1, :over, :left)) == :crossed
}

test "a full pole takes no more crossings, but can be undone" {
  var braid = Braid.new()
  for _ in 0..max_crossings { _ = braid.dance(step(0, :over, :right)) }
  expect braid.dance(step(4, :over, :right)) fails PoleIsFull {}
  expect braid.dance(step(0, :under, :right)) == :undone([], [])
}

test "any dance, danced backward, leaves a bare pole" (steps: List<Step>) {
  var braid = Braid.new()
  for forward in steps { _ = braid.dance(forward) }
  for ribbon in Ribbon.all { expect braid.ribbon_at(braid.place_of(ribbon)) == ribbon }

  for forward in reverse steps {
    _ = braid.dance(step(forward.to(), forward.pass, forward.toward.opposite()))
  }

  expect braid.crossings.is_empty()
}

test "a note falls when the last crossing on it comes off" {
  var braid = Braid.new()
  note = NoteId(1)
  braid.tuck(0, note)
  expect braid.dance(step(0, :over, :right)) == :buried([note])
  expect braid.dance(step(1, :under, :right)) == :crossed
  expect braid.dance(step(5, :under, :right)) == :crossed
  expect braid.pin_count(note) == 2

  expect braid.dance(step(2, :under, :left)) == :undone([], [note])
  expect braid.dance(step(1, :over, :left)) == :undone([note], [note])
  expect braid.notes().is_empty()
}

test "a note held below a full braid doesn't stop it from being undone" {
  var braid = Braid.new()
  for _ in 1..max_crossings { _ = braid.dance(step(0, :over, :right)) }
  braid.tuck(0, NoteId(1))
  _ = braid.dance(step(4, :over, :right))
  expect braid.tuck(1, NoteId(2)) fails PoleIsFull {}

  expect braid.dance(step(0, :under, :right)) == :buried([NoteId(1)])
  expect braid.dance(step(1, :under, :left)) == :undone([NoteId(1)], [NoteId(1)])
  expect braid.dance(step(0, :under, :right)) == :undone([], [])
}

test "on a full pole, a step buries a neighbor's note, under the neighbor's ribbon" {
  var braid = Braid.new()
  for _ in 1..max_crossings { _ = braid.dance(step(4, :over, :right)) }
  braid.tuck(0, NoteId(1))
  _ = braid.dance(step(4, :over, :right))

  expect braid.dance(step(7, :over, :right)) == :buried([NoteId(1)])
  expect braid.crossings.last() == Crossing { left: 7, top_heads: :right, right_note: NoteId(1) }
  expect braid.dance(step(7, :over, :right)) fails PoleIsFull {}
}

test "a thumb below a pin isn't counted, and its note has to be buried and freed on the way" {
  var braid = Braid.new()
  (deep, fresh) = (NoteId(1), NoteId(2))
  braid.tuck(0, deep)
  _ = braid.dance(step(0, :over, :right))
  braid.tuck(0, fresh)
  expect braid.pin_count(deep) == 1

  expect braid.dance(step(1, :over, :left)) == :buried([fresh])
  expect braid.pin_count(deep) == 2
  expect braid.dance(step(0, :over, :right)) == :undone([fresh], [fresh, deep])
  expect braid.dance(step(1, :over, :left)) == :undone([deep], [deep])
}
