// Sets captions beside a picture, so that it fits a terminal of 80 columns.

const column = 35  // where each line's margin begins
const max_line_size = 79

// One line of a picture, and the captions that begin beside it.
pub data Strip { drawing: Text, captions: List<Text> = [] }

// Captions that don't fit beside their own strip run on below it, past the last strip if need be.
pub fn lay_out(strips: [Strip]) -> List<Text> {
  // Each drawing keeps its line, and only spaces come between it and the margin.
  claim result.size >= strips.size
  claim every at in 0..strips.size { keeps(result[at], strips[at].drawing) }

  // A line is never too wide, unless a drawing or a single caption is.
  claim if strips.all(strip => strip.drawing.size <= 79 and are_short(strip.captions)) {
    every line in result { line.size <= 79 }
  }

  var lines = List<Text>(), waiting = List<Text>()
  for strip in strips {
    invariant if strips.all(it => it.drawing.size <= 79 and are_short(it.captions)) {
      lines.all(line => line.size <= 79) and waiting.all(row => 35 + row.size <= 79)
    }

    waiting.append(rows(strip.captions))
    has_row = strip.drawing.size < column and not waiting.is_empty()
    lines.push(if has_row { beside(strip.drawing, waiting.remove(0)) } else { strip.drawing })
  }

  lines + waiting.map(row => beside("", row))
}

fn beside(drawing: Str, row: Str) -> Text {
  proved require drawing.size < 35
  claim result.size == 35 + row.size and keeps(result, drawing)

  drawing + " ".repeat(column - drawing.size) + row
}

// Each row takes as many whole captions as fit, with their commas.
fn rows(captions: [Text]) -> List<Text> {
  claim if are_short(captions) {
    every row in result { 35 + row.size <= 79 }
  }

  var done = List<Text>()
  for at, caption in captions {
    entry: Text = if at == captions.size - 1 { caption } else { "{caption}," }
    if edit done.last() is some(row) and column + row.size + 1 + entry.size <= max_line_size {
      row.add(" {entry}")
    } else {
      done.push(entry)
    }
  }

  done
}

// Whether each caption would fit in a margin of its own, with a comma.
pub spec fn are_short(captions: [Text]) -> Bool {
  captions.all(caption => 35 + caption.size + 1 <= 79)
}

spec fn keeps(line: [u8], drawing: [u8]) -> Bool {
  drawing.is_prefix_of(line) and every at in drawing.size..min(35, line.size) { line[at] == ' ' }
}
