// What the picture has to show, in words that are written apart from the code that draws it.
part of picture

// ## Rows

// How many rows, from the bottom, these crossings take up at one place.
spec fn rows_taken(crossings: [Crossing], place: Int) -> Int {
  claim result >= 0

  highest = crossings.first() else return 0
  below = crossings[1..]
  if not involves(highest, place) { return rows_taken(below, place) }
  max(rows_taken(below, highest.left), rows_taken(below, (highest.left + 1) % 8)) + 1
}

// The row that a crossing is drawn in. The bottom one is 0.
spec fn level(crossings: [Crossing], at: Int) -> Int {
  crossing = crossings.get(at) else return 0
  below = crossings[at + 1..]
  max(rows_taken(below, crossing.left), rows_taken(below, (crossing.left + 1) % 8))
}

// **A crossing is drawn above each one that lies on it.**
pub proof fn pins_are_drawn_lower(crossings: [Crossing], earlier: Int, later: Int, place: Int) {
  require 0 <= earlier < later < crossings.size
  require involves(crossings[earlier], place), involves(crossings[later], place)
  claim level(crossings, earlier) > level(crossings, later)

  rows_are_taken(crossings, earlier + 1, later, place)
}

proof fn rows_are_taken(crossings: [Crossing], from: Int, at: Int, place: Int) {
  require 0 <= from <= at < crossings.size, involves(crossings[at], place)
  decreases at - from
  claim rows_taken(crossings[from..], place) > level(crossings, at)

  if from < at { rows_are_taken(crossings, from + 1, at, place) }
}

// **The bottom row has just the crossings that nothing lies on.**
pub proof fn bottom_row_is_loose(crossings: [Crossing], at: Int) {
  require 0 <= at < crossings.size
  claim (level(crossings, at) == 0) == is_loose(crossings, at)

  no_rows_are_taken(crossings, at + 1, crossings[at].left)
  no_rows_are_taken(crossings, at + 1, (crossings[at].left + 1) % 8)
}

proof fn no_rows_are_taken(crossings: [Crossing], from: Int, place: Int) {
  require 0 <= from <= crossings.size
  decreases crossings.size - from
  claim (rows_taken(crossings[from..], place) == 0)
    == every at in from..crossings.size { not involves(crossings[at], place) }

  if from < crossings.size { no_rows_are_taken(crossings, from + 1, place) }
}

// Whether no two crossings in a row share a place.
spec fn is_side_by_side(row: [Crossing]) -> Bool {
  every j in 0..row.size {
    every i in 0..j {
      not involves(row[i], row[j].left) and not involves(row[i], (row[j].left + 1) % 8)
    }
  }
}

// Whether the rows have each of the crossings from `from` on, once and at its level, and no others.
spec fn lays_out(rows: [Row], crossings: [Crossing], from: Int) -> Bool {
  0 <= from
    and (every at in from..crossings.size {
      level(crossings, at) < rows.size and rows[level(crossings, at)].has(crossings[at])
    })
    and every row in 0..rows.size {
      is_side_by_side(rows[row]) and every crossing in rows[row] {
        any at in from..crossings.size { crossings[at] == crossing and level(crossings, at) == row }
      }
    }
}

// ## One line

// What a line has in a column. Blanks at its end are left off.
spec fn cell(line: [u8], column: Int) -> u8 { line.get(column) else ' ' }

spec fn is_crossed(row: [Crossing], place: Int) -> Bool {
  any crossing in row { involves(crossing, place) }
}

// Where the ribbon at a place is on the other side of a row.
spec fn across(row: [Crossing], place: Int) -> Int {
  claim if 0 <= place < 8 { 0 <= result < 8 }

  if row.any(it => it.left == place) { return (place + 1) % 8 }
  if row.any(it => (it.left + 1) % 8 == place) { (place + 7) % 8 } else { place }
}

spec fn has_slants(line: [u8], row: [Crossing], on_left: u8, on_right: u8) -> Bool {
  every place in 0..8 {
    cell(line, 4 * place + 2) == (if is_crossed(row, place) { ' ' } else { '|' })
      and cell(line, 4 * place + 3) == (if row.any(it => it.left == place) { on_left } else { ' ' })
      and cell(line, 4 * place + 1)
        == (if row.any(it => (it.left + 1) % 8 == place) { on_right } else { ' ' })
  }
}

spec fn names_top(line: [u8], crossing: Crossing, above: [Ribbon]) -> Bool {
  right = (crossing.left + 1) % 8
  above.get(if crossing.top_heads is :right { crossing.left } else { right }) is some(top)
    and Int(cell(line, 4 * crossing.left + 4)) == 'A' + Int(top)
    and Int(cell(line, 4 * right)) == 'A' + Int(top)
}

spec fn has_meetings(line: [u8], row: [Crossing], above: [Ribbon]) -> Bool {
  (every crossing in row { names_top(line, crossing, above) }) and every place in 0..8 {
    cell(line, 4 * place + 2) == if is_crossed(row, place) { ' ' } else { '|' }
  }
}
