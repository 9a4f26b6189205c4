// The braid: the crossings on the pole, and how a step changes them.
//
// Ribbons lie tight, so a crossing stays where it was laid. A later crossing lies on an earlier one
// if they share a place, and a crossing can be undone only while nothing lies on it.
import server/store
import ./ring { beside, Place, Ribbon, Side, Step }

pub const max_crossings = 1_000  // This many reach the ground.

// The ribbons at `left` and at the place to its right have changed places.
pub data Crossing { left: Place, top_heads: Side }

pub fn Crossing.right(self) -> Place { beside(@left, :right) }

pub fn Crossing.touches(self, place: Place) -> Bool { place == @left or place == @right() }

// Returns where the ribbon at `place` is on the other side of this crossing, above or below.
pub fn Crossing.across(self, place: Place) -> Place {
  if place == @left { @right() } else if place == @right() { @left } else { place }
}

fn Crossing.overlaps(self, other: Crossing) -> Bool {
  @touches(other.left) or @touches(other.right())
}

fn crossing_of(step: Step) -> Crossing {
  Crossing {
    left: if step.toward is :right { step.from } else { step.to() },
    top_heads: if step.pass is :over { step.toward } else { step.toward.opposite() },
  }
}

pub type Braid {
  pub readonly crossings: List<Crossing> = [],  // The oldest is first, and highest on the pole.
}

pub Braid is store.Row

pub fn Braid.new() -> Braid { Braid {} }

// Follows a place's ribbon up to the top of the pole, to see which it is.
pub fn Braid.ribbon_at(self, place: Place) -> Ribbon {
  var above: Place = place
  for crossing in reverse @crossings { above = crossing.across(above) }
  Ribbon.all[above]
}

pub fn Braid.place_of(self, ribbon: Ribbon) -> Place {
  var place: Place = Int(ribbon)
  for crossing in @crossings { place = crossing.across(place) }
  place
}

pub data PoleIsFull {}

pub type Outcome =
  | crossed
  | twisted  // The same two ribbons went round each other again, the same way.
  | undone

pub fn Braid.dance(edit self, step: Step) -> Outcome fails PoleIsFull {
  crossing = crossing_of(step)
  var outcome = Outcome.crossed
  if @loose_crossing_under(crossing) is some(index) {
    if @crossings[index].top_heads != crossing.top_heads {
      _ = @crossings.remove(index)
      return :undone
    }

    outcome = :twisted
  }

  if @crossings.size >= max_crossings { fail PoleIsFull {} }
  @crossings.push(crossing)
  outcome
}

// Finds the crossing of the same two places, if there's one with nothing lying on it.
fn Braid.loose_crossing_under(self, crossing: Crossing) -> Size? {
  index = try @crossings.find_last_where(earlier => earlier.overlaps(crossing))
  if @crossings[index].left == crossing.left { index } else { none }
}
