// Draws the braid, unrolled from the pole, with the oldest crossings at the top.
//
//     A>  B   C      Ribbons slant past each other, and the letter where they meet is the one on
//      \ /    |      top. The two edges of the picture join behind the pole, so a crossing there
//       A     |      is drawn half at each edge.
//      / \    |      A > is the corner of a note, which the margin numbers.
//     B   A   C      A * after the top letter marks a crossing that pins the traced note.
part margin, picture_rules

import ./braid {
  Braid, copies, Crossing, involves, is_loose, is_pin, note_under, NoteId, origin, origins_differ,
  swapped, undoes,
}
import ./green { Green, VisitId }
import ./ring { Place, Ribbon, ribbon_count, Step }

const rows_per_page = 5

// A line has the ribbons, a space and then the margin. The ribbons' last two columns are for a
// crossing behind the pole, and its mark.
const ribbons_width = 4 * ribbon_count + 2
const margin_column = ribbons_width + 1
const page_width = 79
const margin_width = page_width - margin_column

fn column_of(place: Place) -> Int { 4 * place + 2 }

// ## A page

// Puts a whole page together: its heading, the ribbons, what's below them and the margin. Page 1 is
// at the dancers' hands, and later pages are further up the pole.
pub fn page_text(green: Green, visit: VisitId, page: Int, is_top: Bool, traced: NoteId?) -> Text {
  heading: Text = if is_top {
    "  *~*~*~*~ the  garland ~*~*~*~"
  } else {
    "  . . . `look {page + 1}` for more . . ."
  }

  below: List<Text> = if page == 1 {
    name_lines(green, visit)
  } else {
    ["  . . . `look {page - 1}` is below . . ."]
  }

  strips = draw(green.braid, page, traced) + below.map(drawing => Strip { drawing })
  "{heading}\n{with_margin(strips).join("\n")}\n"
}

// Names each dancer below their ribbon. The names take turns on two lines, and one drops lower if
// a long name is in its way, so that each is whole and begins in its ribbon's column.
fn name_lines(green: Green, visit: VisitId) -> List<Text> {
  var lines: List<Text> = ["", ""]
  for place in 0..ribbon_count {
    ribbon = green.braid.ribbon_at(place)
    name: Text = if green.visitor(visit).ribbon == ribbon { "YOU" } else { green.holder(ribbon) }
    column = column_of(place)
    var at = place % 2
    while at < lines.size and lines[at].size >= column { at += 1 }
    if at == lines.size { lines.push("") }
    lines[at] = lines[at].pad_end(column) + name
  }

  lines
}

// ## The ribbons

// Crossings that are drawn side by side. No two of them share a place.
type Row = List<Crossing>

// The rows are from the bottom up, and `levels` says which of them each crossing is in.
type Layout { rows: List<Row>, levels: List<Int> }

// Each crossing is as low as it can go, so the first row has exactly those with nothing lying on
// them.
fn layout_of(braid: Braid) -> Layout {
  claim lays_out(result.rows, braid.crossings, 0)
  claim result.levels.size == braid.crossings.size
  claim every at in 0..braid.crossings.size { result.levels[at] == level(braid.crossings, at) }

  var rows = List<Row>(), levels = List.filled(braid.crossings.size, 0), heights = [0; ribbon_count]
  for at, crossing in reverse braid.crossings {
    invariant lays_out(rows, braid.crossings, at)
    invariant every place in 0..8 {
      heights[place] == rows_taken(braid.crossings[at..], place) and heights[place] <= rows.size
    }

    invariant every row in 0..rows.size {
      every other in rows[row] {
        heights[other.left] > row and heights[(other.left + 1) % 8] > row
      }
    }

    height = max(heights[crossing.left], heights[crossing.right()])
    if height == rows.size { rows.push([]) }
    rows[height].push(crossing)
    levels[at] = height
    heights[crossing.left] = height + 1
    heights[crossing.right()] = height + 1
  }

  Layout { rows, levels }
}

pub fn page_count(braid: Braid) -> Int {
  // Every crossing is on some page.
  claim every at in 0..braid.crossings.size { level(braid.crossings, at) < 5 * result }

  max(layout_of(braid).rows.size.ceil_div(rows_per_page), 1)
}

// Returns the lines of a page that show ribbons, each with the captions for its corners.
fn draw(braid: Braid, page: Int, traced: NoteId? = none) -> List<Strip> {
  require 1 <= page <= page_count(braid)

  // Each crossing whose row is on this page is drawn there, and no other is.
  claim result.size % 4 == 1 and result.size <= 21
  claim every at in 0..braid.crossings.size {
    row = level(braid.crossings, at) - 5 * (page - 1)
    if 0 <= row < 5 { 4 * row + 4 < result.size }
  }

  claim every row in 0..result.size / 4 {
    shows_row(result.reversed(), row, braid.crossings, 5 * (page - 1) + row)
  }

  // The crossings that pin the traced note are marked, and no others.
  claim every row in 0..result.size / 4 {
    shows_pins(result.reversed()[4 * row + 2].drawing, braid, 5 * (page - 1) + row, traced)
  }

  // The last line of the first page has the ribbons that the dancers hold, and their thumbs' notes.
  claim if page == 1 { shows_hands(result[result.size - 1].drawing, braid) }

  // Every drawing ends before the margin, and every caption fits in it.
  claim every strip in result { strip.drawing.size < 35 and are_short(strip.captions) }

  Layout { rows, levels } = layout_of(braid)
  pins: List<Size> = if traced is some(note) { braid.pins_of(note) } else { [] }
  marks = pins.map(pin => (levels[pin], braid.crossings[pin].left))
  first = (page - 1) * rows_per_page
  end = min(first + rows_per_page, rows.size)

  // This works upward from the dancers, and turns the lines over at the end.
  var order = List.filled_by(ribbon_count, place => braid.ribbon_at(place))
  for done, row in rows[..first] {
    invariant is_order_below(order, braid.crossings, rows, done)

    order = order_above(row, order)
  }

  var lines = List<Strip>()
  lines.push(letters(order, _ => true, place => if page == 1 { braid.held[place] } else { none }))
  for at in first..end {
    // `order` has the ribbons as they hang just below this row.
    invariant is_order_below(order, braid.crossings, rows, at)
    invariant every strip in lines { strip.drawing.size < 35 and are_short(strip.captions) }
    invariant lines.size == 4 * (at - first) + 1

    // The line at the dancers' hands stays as it was drawn.
    invariant if page == 1 { shows_hands(lines[0].drawing, braid) }

    // The head of one row is the foot of the next, so it already names that row's ribbons.
    invariant if at < end {
      names_crossers(lines[lines.size - 1].drawing, rows[at], order)
    }

    invariant every done in 0..at - first { shows_row(lines, done, braid.crossings, first + done) }
    invariant every done in 0..at - first {
      shows_pins(lines[4 * done + 2].drawing, braid, first + done, traced)
    }

    spec below = order
    row = rows[at]
    lines.push(Strip { drawing: slants(row, '/', '\\') })
    order = order_above(row, order)
    lines.push(Strip { drawing: meetings(row, order, left => marks.has((at, left))) })
    prove shows_pins(lines[lines.size - 1].drawing, braid, at, traced)
    lines.push(Strip { drawing: slants(row, '\\', '/') })
    lines.push(
      letters(
        order,
        place => at == end - 1 or crosses(row, place) or crosses(rows[at + 1], place),
        place => note_above(row, place),
      )
    )

    proof row_is_shown(lines, at - first, braid.crossings, rows, at, below, order)
  }

  lines.reversed()
}

fn order_above(row: Row, below: [Ribbon]) -> List<Ribbon> {
  proved require is_side_by_side(row) and below.size == 8
  claim result.size == 8 and every place in 0..8 { result[place] == below[across(row, place)] }

  var order = copy below
  for crossing in row { order.swap(crossing.left, crossing.right()) }

  order
}

fn crosses(row: Row, place: Place) -> Bool { row.any(crossing => crossing.touches(place)) }

fn note_above(row: Row, place: Place) -> NoteId? {
  crossing = try row.first_where(it => it.touches(place))
  if place == crossing.left { crossing.left_note } else { crossing.right_note }
}

// A ribbon that's only hanging straight isn't named again, so that the crossings stand out.
fn letters(order: [Ribbon], is_named: fn(Place) -> Bool, note_at: fn(Place) -> NoteId?) -> Strip {
  proved require order.size == 8
  claim every place in 0..8 {
    (not is_named(place) or Int(cell(result.drawing, 4 * place + 2)) == 'A' + Int(order[place]))
      and (cell(result.drawing, 4 * place + 3) == '>') == (note_at(place) is not none)
  }

  claim result.drawing.size < 35 and are_short(result.captions)

  var line = Line {}, captions = List<Text>()
  for place, ribbon in order {
    invariant every other in 0..place {
      (not is_named(other) or Int(line.cells[4 * other + 2]) == 'A' + Int(order[other]))
        and (line.cells[4 * other + 3] == '>') == (note_at(other) is not none)
    }

    invariant every other in place..8 { line.cells[4 * other + 3] == ' ' }

    line.cells[column_of(place)] = if is_named(place) { ribbon.letter()[0] } else { '|' }
    if note_at(place) is some(note) {
      line.cells[column_of(place) + 1] = '>'
      captions.push("#{Int(note)} under {ribbon.letter()}")
    }
  }

  Strip { drawing: line.text(), captions }
}

fn slants(row: Row, on_left: u8, on_right: u8) -> Text {
  proved require 32 <= on_left < 127 and 32 <= on_right < 127
  claim has_slants(result, row, on_left, on_right) and result.size < 35

  var line = straight_ribbons(row)
  for done, crossing in row {
    invariant every place in 0..8 {
      line.cells[4 * place + 2] == (if is_crossed(row, place) { ' ' } else { '|' })
        and line.cells[4 * place + 3]
          == (if row[..done].any(it => it.left == place) { on_left } else { ' ' })
        and line.cells[4 * place + 1]
          == (if row[..done].any(it => (it.left + 1) % 8 == place) { on_right } else { ' ' })
    }

    line.cells[column_of(crossing.left) + 1] = on_left
    line.cells[column_of(crossing.right()) - 1] = on_right
  }

  line.text()
}

// `is_marked` is given a crossing's left place.
fn meetings(row: Row, above: [Ribbon], is_marked: fn(Place) -> Bool) -> Text {
  proved require is_side_by_side(row) and above.size == 8
  claim has_meetings(result, row, above) and result.size < 35
  claim every left in 0..8 {
    has_mark(result, left, row.any(it => it.left == left) and is_marked(left))
  }

  var line = straight_ribbons(row)
  for done, crossing in row {
    invariant every place in 0..8 {
      line.cells[4 * place + 2] == if is_crossed(row, place) { ' ' } else { '|' }
    }

    invariant every earlier in row[..done] { names_top(line.cells, earlier, above) }
    invariant every left in 0..8 {
      has_mark(line.cells, left, row[..done].any(it => it.left == left) and is_marked(left))
    }

    top = above[if crossing.top_heads is :right { crossing.left } else { crossing.right() }]

    // These are the same column, except behind the pole.
    line.cells[column_of(crossing.left) + 2] = top.letter()[0]
    line.cells[column_of(crossing.right()) - 2] = top.letter()[0]
    if is_marked(crossing.left) {
      line.cells[column_of(crossing.left) + 3] = '*'
      line.cells[column_of(crossing.right()) - 1] = '*'
    }
  }

  line.text()
}

fn straight_ribbons(row: Row) -> Line {
  claim every column in 0..34 {
    result.cells[column]
      == if column % 4 == 2 and not is_crossed(row, column / 4) { '|' } else { ' ' }
  }

  var line = Line {}
  for place in 0..ribbon_count {
    if not crosses(row, place) { line.cells[column_of(place)] = '|' }
  }

  line
}

type Line { cells: [u8; ribbons_width] = [' '; ribbons_width] }

fn Line.text(self) -> Text {
  proved require @is_plain()
  claim result.size <= 34 and every column in 0..34 { cell(result, column) == @cells[column] }
  claim result.is_ascii()

  @cells.utf8_lossy().trim_end()
}

spec fn Line.is_plain(self) -> Bool {
  every byte in @cells { 32 <= byte < 127 }
}
