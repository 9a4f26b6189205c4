// Sets captions beside a picture, so that it fits a terminal of 80 columns.

const column = 35  // where each line's margin begins
const max_line_size = 79

// One line of a picture, and the captions that begin beside it.
pub data Strip { drawing: Text, captions: List<Text> = [] }

// Captions that don't fit beside their own strip run on below it, past the last strip if need be.
pub fn lay_out(strips: [Strip]) -> List<Text> {
  var lines = List<Text>(), waiting = List<Text>()
  for strip in strips {
    waiting.append(rows(strip.captions))
    has_row = strip.drawing.size < column and not waiting.is_empty()
    lines.push(if has_row { beside(strip.drawing, waiting.remove(0)) } else { strip.drawing })
  }

  lines + waiting.map(row => beside("", row))
}

fn beside(drawing: Str, row: Str) -> Text { drawing.pad_end(column) + row }

// Each row takes as many whole captions as fit, with their commas.
fn rows(captions: [Text]) -> List<Text> {
  var done = List<Text>()
  for at, caption in captions {
    entry: Text = if at == captions.size - 1 { caption } else { "{caption}," }
    if edit done.last() is some(row) and column + row.size + 1 + entry.size <= max_line_size {
      row.add(" {entry}")
    } else {
      done.push(entry)
    }
  }

  done
}
