// The ring of dancers around the pole, and the steps that they can take.

pub const ribbon_count = 8

// Places are numbered from the left of the picture. The last one is next to the first.
pub type Place = Int where 0 <= it < ribbon_count

// On a bare pole, the ribbons hang in this order.
pub type Ribbon = amber | blue | crimson | damson | emerald | fawn | gold | heather

pub fn Ribbon.letter(self) -> Text {
  claim result.size == 1 and Int(result[0]) == 'A' + Int(self)

  @name.first_bytes(1).upper_ascii()
}

// Reads a ribbon's color or its letter.
pub fn ribbon_called(word: Str) -> Ribbon? {
  Ribbon.all.first_where(ribbon => {
    word.equals_no_case_ascii(ribbon.name) or word.equals_no_case_ascii(ribbon.letter())
  })
}

pub type Side = left | right

pub fn Side.opposite(self) -> Side {
  if self is :left { :right } else { :left }
}

pub fn beside(place: Place, side: Side) -> Place {
  match side {
    :left => if place == 0 { ribbon_count - 1 } else { place - 1 }
    :right => if place == ribbon_count - 1 { 0 } else { place + 1 }
  }
}

pub type Pass = over | under

// The dancer at `from` passes over or under the neighbor on that side.
pub data Step { from: Place, pass: Pass, toward: Side }

pub fn Step.to(self) -> Place { beside(@from, @toward) }
