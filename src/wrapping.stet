// Breaks the lines that carry a player's own words into rows. If a terminal had to do that, a row
// could begin with those words, and they could pass for someone else's.
part wrapping_rules

const max_row_size = 79  // in bytes, since no character takes more columns than it has bytes

pub fn speech(name: Str, words: Str) -> Text {
  claim (name.bytes + " says:".bytes).is_prefix_of(result.bytes)
  claim any sent: List<Text> {
    result == sent.join("\n")
      and are_rows_of(sent, name.bytes + " says:".bytes, " ".bytes + words.bytes, "    ".bytes)
  }

  spoken = rows("{name} says:", " {words}", "    ")
  proof first_row_leads(spoken)
  spoken.join("\n")
}

// The first row begins with `head`, and each later one with `indent`.
pub fn rows(head: Str, text: Str, indent: Str) -> List<Text> {
  proved require indent.size <= 75  // This leaves room for any character.
  claim are_rows_of(result, head.bytes, text.bytes, indent.bytes)
  claim terminates

  var done = List<Text>(), rest = text
  loop {
    decreases rest.size + if done.is_empty() { 1 } else { 0 }
    invariant left_over(done, head.size, text.bytes, indent.size) == rest.bytes
    invariant if head.size <= 79 {
      every row in done { row.size <= 79 }
    }

    invariant done.is_empty()
      or (head.bytes.is_prefix_of(done[0].bytes) and head.size + text.size > 79)

    lead = if done.is_empty() { head } else { indent }
    piece = first_piece(rest, max_row_size - lead.size, max_row_size - indent.size)
    done.push("{lead}{piece}")
    rest = rest[piece.size..].trim_start_chars(" ")
    if rest.is_empty() { return done }
  }
}

// Returns as many whole words as fit in `room`. If the next is longer than `max_word_size`, no row
// could hold it, so it's cut where this one ends.
fn first_piece(text: Str, room: Int, max_word_size: Int) -> Str {
  claim result.size <= max(room, 0) and result.bytes.is_prefix_of(text.bytes)
  claim if text.size <= room { result == text }
  claim if room >= max(max_word_size, 4) and text.size > 0 and text[0] != ' ' { result.size > 0 }

  if text.size <= room { return text }

  fitting = text.first_bytes(room)
  word_start = if fitting.bytes.find_last(' ') is some(space) { space + 1 } else { 0 }
  word = text[word_start..].cut(' ').0
  moves_down = word_start + word.size > room and word.size <= max_word_size
  (if moves_down { text[..word_start] } else { fitting }).trim_end_chars(" ")
}
