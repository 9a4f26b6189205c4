// Sets captions beside the picture, so that it fits a terminal of 80 columns.
part of picture

// One line of a picture, and the captions that begin beside it.
type Strip { drawing: Text, captions: List<Text> = [] }

// Captions that don't fit beside their own strip run on below it, past the last strip if need be.
fn with_margin(strips: [Strip]) -> List<Text> {
  // Each drawing keeps its line, and only spaces come between it and the margin.
  claim result.size >= strips.size
  claim every at in 0..strips.size { keeps(result[at], strips[at].drawing) }

  // A line is never too wide, unless a drawing or a single caption is.
  claim if strips.all(strip => strip.drawing.size <= 79 and are_short(strip.captions)) {
    every line in result { line.size <= 79 }
  }

  var lines = List<Text>(), waiting = List<Text>()
  for strip in strips {
    invariant if strips.all(it => it.drawing.size <= 79 and are_short(it.captions)) {
      lines.all(line => line.size <= 79) and waiting.all(margin => 35 + margin.size <= 79)
    }

    waiting.append(margins(strip.captions))
    has_margin = strip.drawing.size < margin_column and not waiting.is_empty()
    lines.push(if has_margin { beside(strip.drawing, waiting.remove(0)) } else { strip.drawing })
  }

  lines + waiting.map(margin => beside("", margin))
}

fn beside(drawing: Str, margin: Str) -> Text {
  proved require drawing.size < 35
  claim result.size == 35 + margin.size and keeps(result, drawing)

  drawing + " ".repeat(margin_column - drawing.size) + margin
}

// Each line's margin takes as many whole captions as fit, with their commas.
fn margins(captions: [Text]) -> List<Text> {
  claim if are_short(captions) {
    every margin in result { 35 + margin.size <= 79 }
  }

  var done = List<Text>()
  for at, caption in captions {
    entry: Text = if at == captions.size - 1 { caption } else { "{caption}," }
    if edit done.last() is some(margin) and margin.size + 1 + entry.size <= margin_width {
      margin.add(" {entry}")
    } else {
      done.push(entry)
    }
  }

  done
}
