// What the picture has to show, in words that are written apart from the code that draws it.
part of picture

// ## Rows

// How many rows, from the bottom, these crossings take up at one place.
spec fn rows_taken(crossings: [Crossing], place: Int) -> Int {
  claim result >= 0

  highest = crossings.first() else return 0
  below = crossings[1..]
  if not involves(highest, place) { return rows_taken(below, place) }
  max(rows_taken(below, highest.left), rows_taken(below, (highest.left + 1) % 8)) + 1
}

// The row that a crossing is drawn in. The bottom one is 0.
spec fn level(crossings: [Crossing], at: Int) -> Int {
  crossing = crossings.get(at) else return 0
  below = crossings[at + 1..]
  max(rows_taken(below, crossing.left), rows_taken(below, (crossing.left + 1) % 8))
}

// **A crossing is drawn above each one that lies on it.**
pub proof fn pins_are_drawn_lower(crossings: [Crossing], earlier: Int, later: Int, place: Int) {
  require 0 <= earlier < later < crossings.size
  require involves(crossings[earlier], place), involves(crossings[later], place)
  claim level(crossings, earlier) > level(crossings, later)

  rows_are_taken(crossings, earlier + 1, later, place)
}

proof fn rows_are_taken(crossings: [Crossing], from: Int, at: Int, place: Int) {
  require 0 <= from <= at < crossings.size, involves(crossings[at], place)
  decreases at - from
  claim rows_taken(crossings[from..], place) > level(crossings, at)

  if from < at { rows_are_taken(crossings, from + 1, at, place) }
}

// **The bottom row has just the crossings that nothing lies on.**
pub proof fn bottom_row_is_loose(crossings: [Crossing], at: Int) {
  require 0 <= at < crossings.size
  claim (level(crossings, at) == 0) == is_loose(crossings, at)

  no_rows_are_taken(crossings, at + 1, crossings[at].left)
  no_rows_are_taken(crossings, at + 1, (crossings[at].left + 1) % 8)
}

proof fn no_rows_are_taken(crossings: [Crossing], from: Int, place: Int) {
  require 0 <= from <= crossings.size
  decreases crossings.size - from
  claim (rows_taken(crossings[from..], place) == 0)
    == every at in from..crossings.size { not involves(crossings[at], place) }

  if from < crossings.size { no_rows_are_taken(crossings, from + 1, place) }
}

// Whether no two crossings in a row share a place.
spec fn is_side_by_side(row: [Crossing]) -> Bool {
  every j in 0..row.size {
    every i in 0..j {
      not involves(row[i], row[j].left) and not involves(row[i], (row[j].left + 1) % 8)
    }
  }
}

// Whether the rows have each of the crossings from `from` on, once and at its level, and no others.
spec fn lays_out(rows: [Row], crossings: [Crossing], from: Int) -> Bool {
  0 <= from
    and (every at in from..crossings.size {
      level(crossings, at) < rows.size and rows[level(crossings, at)].has(crossings[at])
    })
    and every row in 0..rows.size {
      is_side_by_side(rows[row]) and every crossing in rows[row] {
        any at in from..crossings.size { crossings[at] == crossing and level(crossings, at) == row }
      }
    }
}

// ## One line

// What a line has in a column. Blanks at its end are left off.
spec fn cell(line: [u8], column: Int) -> u8 { line.get(column) else ' ' }

spec fn is_crossed(row: [Crossing], place: Int) -> Bool {
  any crossing in row { involves(crossing, place) }
}

// Where the ribbon at a place is on the other side of a row.
spec fn across(row: [Crossing], place: Int) -> Int {
  claim if 0 <= place < 8 { 0 <= result < 8 }

  if row.any(it => it.left == place) { return (place + 1) % 8 }
  if row.any(it => (it.left + 1) % 8 == place) { (place + 7) % 8 } else { place }
}

spec fn has_slants(line: [u8], row: [Crossing], on_left: u8, on_right: u8) -> Bool {
  every place in 0..8 {
    cell(line, 4 * place + 2) == (if is_crossed(row, place) { ' ' } else { '|' })
      and cell(line, 4 * place + 3) == (if row.any(it => it.left == place) { on_left } else { ' ' })
      and cell(line, 4 * place + 1)
        == (if row.any(it => (it.left + 1) % 8 == place) { on_right } else { ' ' })
  }
}

spec fn names_top(line: [u8], crossing: Crossing, above: [Ribbon]) -> Bool {
  right = (crossing.left + 1) % 8
  above.get(if crossing.top_heads is :right { crossing.left } else { right }) is some(top)
    and Int(cell(line, 4 * crossing.left + 4)) == 'A' + Int(top)
    and Int(cell(line, 4 * right)) == 'A' + Int(top)
}

spec fn has_meetings(line: [u8], row: [Crossing], above: [Ribbon]) -> Bool {
  (every crossing in row { names_top(line, crossing, above) }) and every place in 0..8 {
    cell(line, 4 * place + 2) == if is_crossed(row, place) { ' ' } else { '|' }
  }
}

// ## A page

spec fn has_letter(line: [u8], place: Int, ribbon: Int) -> Bool {
  Int(cell(line, 4 * place + 2)) == 'A' + ribbon
}

spec fn has_corner(line: [u8], place: Int) -> Bool { cell(line, 4 * place + 3) == '>' }

spec fn shows_hands(line: [u8], braid: Braid) -> Bool {
  every place in 0..8 {
    has_letter(line, place, origin(braid.crossings, place))
      and has_corner(line, place) == (braid.held[place] is not none)
  }
}

// The ribbon whose letter is drawn where a crossing's two ribbons meet.
spec fn ribbon_on_top(crossings: [Crossing], at: Int) -> Int {
  crossing = crossings.get(at) else return 0
  origin(crossings[..at], (crossing.left + if crossing.top_heads is :right { 0 } else { 1 }) % 8)
}

// **The advice in `help` works.** With no thumb in the way, a step across a crossing in the bottom
// row undoes it exactly when the ribbon whose letter is drawn there stays on top.
pub proof fn top_stays_on_top(braid: Braid, at: Int, step: Step) {
  spec crossings = braid.crossings

  require 0 <= at < crossings.size, level(crossings, at) == 0
  require involves(crossings[at], step.from), involves(crossings[at], step.to())
  require braid.held[step.from] is none, braid.held[step.to()] is none

  claim undoes(braid, step, at)
    == ((step.pass is :over) == (origin(crossings, step.from) == ribbon_on_top(crossings, at)))

  bottom_row_is_loose(crossings, at)
  hangs_past(crossings, at + 1, crossings.size, step.from)
  origins_differ(crossings[..at], step.from, step.to())
}

// Whether a page's lines, counted from its foot, have just the crossings of one level in this row.
spec fn shows_row(lines: [Strip], row: Int, crossings: [Crossing], height: Int) -> Bool {
  foot = 4 * row
  0 <= foot
    and foot + 4 < lines.size
    and is_drawn(
      lines[foot].drawing,
      lines[foot + 1].drawing,
      lines[foot + 2].drawing,
      lines[foot + 3].drawing,
      lines[foot + 4].drawing,
      crossings,
      height,
    )
}

spec fn is_drawn(
  foot: [u8],
  lower: [u8],
  middle: [u8],
  upper: [u8],
  head: [u8],
  crossings: [Crossing],
  height: Int,
) -> Bool {
  opaque
  (every at in 0..crossings.size {
    crossing = crossings[at]
    (left, right) = (crossing.left, (crossing.left + 1) % 8)
    (from_left, from_right) = (origin(crossings[..at], left), origin(crossings[..at], right))
    on_top = ribbon_on_top(crossings, at)
    if level(crossings, at) == height {
      has_letter(head, left, from_left)
        and has_letter(head, right, from_right)
        and has_corner(head, left) == (crossing.left_note is not none)
        and has_corner(head, right) == (crossing.right_note is not none)
        and cell(upper, 4 * left + 3) == '\\'
        and cell(upper, 4 * right + 1) == '/'
        and Int(cell(middle, 4 * left + 4)) == 'A' + on_top
        and Int(cell(middle, 4 * right)) == 'A' + on_top
        and cell(lower, 4 * left + 3) == '/'
        and cell(lower, 4 * right + 1) == '\\'
        and has_letter(foot, left, from_right)
        and has_letter(foot, right, from_left)
    }
  })
    and every place in 0..8 {
      (any at in 0..crossings.size {
        level(crossings, at) == height and involves(crossings[at], place)
      })
        or (hangs_straight(upper, place)
          and hangs_straight(lower, place)
          and cell(middle, 4 * place + 2) == '|'
          and not has_corner(head, place))
    }
}

spec fn hangs_straight(line: [u8], place: Int) -> Bool {
  cell(line, 4 * place + 1) == ' '
    and cell(line, 4 * place + 2) == '|'
    and cell(line, 4 * place + 3) == ' '
}

// ## Marks

// Whether a line has a star, or none, after each copy of the top letter of a crossing at `left`.
spec fn has_mark(line: [u8], left: Int, is_marked: Bool) -> Bool {
  (cell(line, 4 * left + 5) == '*') == is_marked
    and (cell(line, 4 * ((left + 1) % 8) + 1) == '*') == is_marked
}

// Whether the middle line of a row marks just those of its crossings that pin the traced note.
spec fn shows_pins(line: [u8], braid: Braid, height: Int, traced: NoteId?) -> Bool {
  crossings = braid.crossings
  note = traced else return every left in 0..8 { has_mark(line, left, false) }
  copies(braid, note) > 1 or every left in 0..8 {
    has_mark(line, left, any at in 0..crossings.size {
      is_pin(crossings, at, note) and level(crossings, at) == height and crossings[at].left == left
    })
  }
}

// ## The margin

// Whether each caption would fit in a margin of its own, with a comma.
spec fn are_short(captions: [Text]) -> Bool { captions.all(caption => 35 + caption.size + 1 <= 79) }

spec fn keeps(line: [u8], drawing: [u8]) -> Bool {
  drawing.is_prefix_of(line) and every at in drawing.size..min(35, line.size) { line[at] == ' ' }
}

// ## Steps of the proof

// The ribbon that's at a place just below a row, found by following it up from the dancers.
spec fn ribbon_below(crossings: [Crossing], rows: [Row], height: Int, place: Int) -> Int {
  if height <= 0 or height > rows.size { return origin(crossings, place) }
  ribbon_below(crossings, rows, height - 1, across(rows[height - 1], place))
}

spec fn is_order_below(order: [Ribbon], crossings: [Crossing], rows: [Row], height: Int) -> Bool {
  order.size == 8 and every place in 0..8 {
    Int(order[place]) == ribbon_below(crossings, rows, height, place)
  }
}

spec fn names_crossers(line: [u8], row: [Crossing], order: [Ribbon]) -> Bool {
  order.size == 8 and every place in 0..8 {
    if is_crossed(row, place) { has_letter(line, place, Int(order[place])) }
  }
}

proof fn hangs_past(crossings: [Crossing], from: Int, to: Int, place: Int) {
  require 0 <= from <= to <= crossings.size
  require every at in from..to { not involves(crossings[at], place) }
  decreases to - from
  claim origin(crossings[..to], place) == origin(crossings[..from], place)

  if from < to { hangs_past(crossings, from, to - 1, place) }
}

// Drawing the crossings out of their order names the same ribbons. `cut` parts the crossings at a
// place that are drawn below this height from those that aren't.
proof fn names_the_real_ribbon(
  crossings: [Crossing],
  rows: [Row],
  height: Int,
  place: Int,
  cut: Int,
) {
  require lays_out(rows, crossings, 0),
    0 <= height <= rows.size,
    0 <= place < 8,
    0 <= cut <= crossings.size
  require every at in 0..crossings.size {
    if involves(crossings[at], place) { (at < cut) == (level(crossings, at) >= height) }
  }

  decreases height
  claim ribbon_below(crossings, rows, height, place) == origin(crossings[..cut], place)

  if height == 0 {
    hangs_past(crossings, cut, crossings.size, place)
  } else if range_list(0, crossings.size)
        .first_where(at => level(crossings, at) == height - 1 and involves(crossings[at], place))
      is some(at) {
    other = swapped(place, crossings[at].left, (crossings[at].left + 1) % 8)
    is_its_own_cut(crossings, at, place)
    names_the_real_ribbon(crossings, rows, height - 1, other, at + 1)
    hangs_past(crossings, cut, at, place)
  } else {
    names_the_real_ribbon(crossings, rows, height - 1, place, cut)
  }
}

proof fn is_its_own_cut(crossings: [Crossing], at: Int, place: Int) {
  require 0 <= at < crossings.size, involves(crossings[at], place)
  claim every other in 0..crossings.size {
    if involves(crossings[other], place) {
      (if other < at { level(crossings, other) > level(crossings, at) })
        and (if other > at { level(crossings, other) < level(crossings, at) })
    }
  } by {
    if involves(crossings[other], place) and other != at {
      pins_are_drawn_lower(crossings, min(at, other), max(at, other), place)
    }
  }
}

proof fn names_both_ends(crossings: [Crossing], rows: [Row], at: Int, place: Int) {
  require lays_out(rows, crossings, 0), 0 <= at < crossings.size, involves(crossings[at], place)

  spec height = level(crossings, at)
  claim ribbon_below(crossings, rows, height + 1, place) == origin(crossings[..at], place)
  claim ribbon_below(crossings, rows, height, place)
    == origin(crossings[..at], swapped(place, crossings[at].left, (crossings[at].left + 1) % 8))

  is_its_own_cut(crossings, at, place)
  names_the_real_ribbon(crossings, rows, height + 1, place, at)
  names_the_real_ribbon(crossings, rows, height, place, at + 1)
}

proof fn row_is_shown(
  lines: [Strip],
  row: Int,
  crossings: [Crossing],
  rows: [Row],
  height: Int,
  below: [Ribbon],
  above: [Ribbon],
) {
  require lays_out(rows, crossings, 0), 0 <= height < rows.size, 0 <= row, 4 * row + 4 < lines.size
  require is_order_below(below, crossings, rows, height),
    is_order_below(above, crossings, rows, height + 1)
  require names_crossers(lines[4 * row].drawing, rows[height], below)
  require has_slants(lines[4 * row + 1].drawing, rows[height], '/', '\\')
  require has_meetings(lines[4 * row + 2].drawing, rows[height], above)
  require has_slants(lines[4 * row + 3].drawing, rows[height], '\\', '/')
  require names_crossers(lines[4 * row + 4].drawing, rows[height], above)
  require every place in 0..8 {
    has_corner(lines[4 * row + 4].drawing, place) == any crossing in rows[height] {
      involves(crossing, place) and note_under(crossing, place) is not none
    }
  }

  claim shows_row(lines, row, crossings, height)

  prove every at in 0..crossings.size {
    (left, right) = (crossings[at].left, (crossings[at].left + 1) % 8)
    if level(crossings, at) == height {
      rows[height].has(crossings[at])
        and Int(above[left]) == origin(crossings[..at], left)
        and Int(below[right]) == Int(above[left])
        and Int(above[right]) == origin(crossings[..at], right)
        and Int(below[left]) == Int(above[right])
    }
  } by {
    // One ribbon comes in on the left, and leaves on the right.
    names_both_ends(crossings, rows, at, crossings[at].left)

    // The other goes the opposite way.
    names_both_ends(crossings, rows, at, (crossings[at].left + 1) % 8)
  }
}
