// Compares the braid with a slow model that shares none of its code. The model knows ribbons and
// not places, keeps notes apart from crossings, and searches the whole pole after each step.
import ./braid { Braid, NoteId }
import ./ring { Pass, Side, Step }

type Thing = crossing(top: Int, bottom: Int, gap: Int) | note(id: Int, ribbon: Int)

fn Thing.ribbons(self) -> List<Int> {
  match self {
    :crossing(top, bottom, _) => [top, bottom]
    :note(_, ribbon) => [ribbon]
  }
}

type Model {
  order: List<Int> = [0, 1, 2, 3, 4, 5, 6, 7],
  things: List<Thing> = [],  // from the top of the pole down
  thumbed: List<Int> = [],   // the notes that no ribbon has crossed yet
}

fn Model.shares_ribbon(self, i: Int, j: Int) -> Bool {
  @things[i].ribbons().any(ribbon => @things[j].ribbons().has(ribbon))
}

// Returns the positions of the crossings that lie on a thing, or on others that do.
fn Model.pins(self, at: Int) -> List<Int> {
  var pins = List<Int>()
  for later in at + 1..@things.size {
    lies_on_it = @shares_ribbon(at, later) or pins.any(pin => @shares_ribbon(pin, later))
    if lies_on_it and @things[later] is :crossing(_, _, _) { pins.push(later) }
  }

  pins
}

fn Model.pin_counts(self) -> Map<Int, Int> {
  var counts = Map<Int, Int>()
  for at, thing in @things {
    if thing is :note(id, _) { counts[id] = @pins(at).size }
  }

  counts
}

// One ribbon that passes over another and straight back, with nothing between, just lies beside it.
fn Model.straighten(edit self) {
  for i in 0..@things.size {
    var next = i + 1
    while next < @things.size and not @shares_ribbon(i, next) { next += 1 }
    if next < @things.size and @things[i] is :crossing(_, _, _) and @things[i] == @things[next] {
      _ = @things.remove(next)
      _ = @things.remove(i)
      return
    }
  }
}

// Drops the notes that nothing pins, and returns them.
fn Model.settle(edit self) -> List<Int> {
  counts = @pin_counts()
  @thumbed.retain(id => counts.get(id) == 0)
  fallen = counts.keys().filter(id => counts.get(id) == 0 and not @thumbed.has(id))
  @things.retain(thing => not (thing is :note(id, _) and fallen.has(id)))
  fallen
}

fn Model.dance(edit self, from: Int, pass: Pass, toward: Side) {
  to = (from + if toward is :right { 1 } else { 7 }) % 8
  (dancer, other, gap) = (@order[from], @order[to], if toward is :right { from } else { to })
  @things.push(
    if pass is :over { :crossing(dancer, other, gap) } else { :crossing(other, dancer, gap) }
  )
  @order.swap(from, to)
  @straighten()
}

fn Model.thumbed_at(self, place: Int) -> Int? {
  @thumbed.first_where(id => @things.has(:note(id, @order[place])))
}

// A few places, on both sides of the seam, so that steps often meet.
type Spot = Int where -2 <= it <= 2
type Event = dance(Spot, Pass, Side) | step_back | tuck(Spot) | lift_thumb(Spot)
type Events = List<Event> where it.size <= 50

fn numbers(notes: [NoteId]) -> List<Int> { notes.map(note => Int(note)).sorted() }

type Trial { braid: Braid = Braid.new(), model: Model = Model {} }

fn Trial.dance(edit self, step: Step) {
  before = @model.pin_counts()
  @model.dance(step.from, step.pass, step.toward)
  after = @model.pin_counts()
  loosened = before.keys().filter(id => after.get(id) == before.get(id).map(count => count - 1))
  expected = (@model.settle(), loosened)
  match @braid.dance(step) {
    :undone(fallen, eased) => expect (numbers(fallen), numbers(eased)) == expected
    else => expect expected == ([], [])
  }
}

fn Trial.compare(self) {
  counts = @model.pin_counts()
  expect numbers(@braid.notes()) == counts.keys()
  for id, count in counts { expect @braid.pin_count(NoteId(id)) == count }
  for place in 0..8 { expect Int(@braid.ribbon_at(place)) == @model.order[place] }
  expect @braid.crossings.size == @model.things.size - counts.size
}

test "notes fall, loosen and stay pinned just as in the model" (events: Events) {
  var trial = Trial {}, ways_back = List<Step>()
  for id, event in events {
    match event {
      :dance(spot, pass, toward) => {
        step = Step { from: (spot + 8) % 8, pass, toward }
        trial.dance(step)
        ways_back.push(Step { from: step.to(), pass, toward: toward.opposite() })
      }
      :step_back => trial.dance(ways_back.pop() else continue)
      :tuck(spot) => {
        place = (spot + 8) % 8
        if trial.model.thumbed_at(place) is not none { continue }
        trial.braid.tuck(place, NoteId(id))
        trial.model.things.push(:note(id, trial.model.order[place]))
        trial.model.thumbed.push(id)
      }
      :lift_thumb(spot) => {
        place = (spot + 8) % 8
        lifted = trial.model.thumbed_at(place)
        trial.model.thumbed.retain(held => held != lifted)
        expect trial.braid.lift_thumb(place).map(note => Int(note)) == trial.model.settle().first()
      }
    }

    trial.compare()
  }

  for step in reverse ways_back {
    trial.dance(step)
    trial.compare()
  }
}
