// Breaks the lines that carry a player's own words into rows. If a terminal had to do that, a row
// could begin with those words, and they could pass for someone else's.

const max_row_size = 79  // in bytes, since no character takes more columns than it has bytes

pub fn speech(name: Str, words: Str) -> Text { rows("{name} says:", " {words}", "    ").join("\n") }

// The quoted line of a reading.
pub fn quotation(words: Str) -> Text { rows("***", "   \"{words}\"", "***    ").join("\n") }

// Wraps a reading's quotation, if it was saved on one long line.
pub fn saved_reading(reading: Str) -> Text {
  lines = reading.split('\n').map(line => {
    if line.strip_prefix("***   \"")?.strip_suffix("\"") is some(words) {
      quotation(words)
    } else {
      copy line
    }
  })

  lines.join("\n")
}

// The first row begins with `head`, and each later one with `indent`.
fn rows(head: Str, text: Str, indent: Str) -> List<Text> {
  var done = List<Text>(), rest = text
  loop {
    lead = if done.is_empty() { head } else { indent }
    piece = first_piece(rest, max_row_size - lead.size, max_row_size - indent.size)
    done.push("{lead}{piece}")
    rest = rest[piece.size..].trim_start_chars(" ")
    if rest.is_empty() { return done }
  }
}

// Returns as many whole words as fit in `room`. If the next is longer than `max_word_size`, no row
// could hold it, so it's cut where this one ends.
fn first_piece(text: Str, room: Int, max_word_size: Int) -> Str {
  if text.size <= room { return text }

  fitting = text.first_bytes(room)
  word_start = if fitting.bytes.find_last(' ') is some(space) { space + 1 } else { 0 }
  word = text[word_start..].cut(' ').0
  moves_down = word_start + word.size > room and word.size <= max_word_size
  (if moves_down { text[..word_start] } else { fitting }).trim_end_chars(" ")
}
