import ./ring { Pass }

fn step(from: Place, pass: Pass, toward: Side) -> Step { Step { from, pass, toward } }

fn Braid.letters(self) -> Text {
  var letters = ""
  for place in 0..ring.ribbon_count { letters.add(@ribbon_at(place).letter()) }
  letters
}

test "a step swaps two neighbors, even round the back of the pole" {
  var braid = Braid.new()
  expect braid.dance(step(0, :over, :right)) == :crossed
  expect braid.letters() == "BACDEFGH"
  expect braid.dance(step(0, :under, :left)) == :crossed
  expect braid.letters() == "HACDEFGB"
}

test "either dancer undoes a crossing by keeping the top ribbon on top" {
  var braid = Braid.new()
  _ = braid.dance(step(0, :over, :right))
  expect braid.dance(each(step(1, :over, :left), step(0, :under, :right))) == :undone
  expect braid.crossings.is_empty()
}

test "going round the wrong way adds a twist" {
  var braid = Braid.new()
  _ = braid.dance(step(0, :over, :right))
  expect braid.dance(each(step(1, :under, :left), step(0, :over, :right))) == :twisted
  expect braid.crossings.size == 2
  expect braid.letters() == "ABCDEFGH"
}

test "a crossing is pinned by a later one beside it, and not by one across the ring" {
  var braid = Braid.new()
  _ = braid.dance(step(0, :over, :right))
  _ = braid.dance(step(4, :over, :right))
  var pinned = copy braid
  _ = pinned.dance(step(each(1, 7), :over, :right))

  expect braid.dance(step(1, :over, :left)) == :undone
  expect pinned.dance(step(1, :over, :left)) == :crossed
}

test "a full pole takes no more crossings, but can be undone" {
  var braid = Braid.new()
  for _ in 0..max_crossings { _ = braid.dance(step(0, :over, :right)) }
  expect braid.dance(step(4, :over, :right)) fails PoleIsFull {}
  expect braid.dance(step(0, :under, :right)) == :undone
}

test "any dance, danced backward, leaves a bare pole" (steps: List<Step>) {
  var braid = Braid.new()
  for forward in steps { _ = braid.dance(forward) }
  for ribbon in Ribbon.all { expect braid.ribbon_at(braid.place_of(ribbon)) == ribbon }

  for forward in reverse steps {
    _ = braid.dance(step(forward.to(), forward.pass, forward.toward.opposite()))
  }

  expect braid.crossings.is_empty()
}
