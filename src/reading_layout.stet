// How a reading is laid out, both to write one and to take it apart.
//
//     *** Ann's note #5 reads:
//     ***   "Ann saw the miller and the baker row across the pond at midnight with a
//     ***    stolen cheese"
//     *** Freed by Bob.
//
// A fallen note is saved only as this text. So saved poles depend on the layout, and if it changes,
// the functions that take a reading apart still have to understand the old one.
import ./braid { NoteId }
import ./wrapping { are_rows_of }

const stars = "***"  // These begin every row.
const after_author = "'s note #"
const mark = "\""
const opening: Text = "   {mark}"
const indent: Text = "{stars}    "  // for the quotation's later rows
const row_break: Text = "\n{indent}"

// ## Writing

pub fn compose(author: Str, note: NoteId, words: Str, thanks: Str) -> Text {
  "{stars} {title(author, note)} reads:\n{quotation(words)}\n{stars} {thanks}"
}

// As in "Ann's note #3". The news and `notes` call a note this too.
pub fn title(author: Str, note: NoteId) -> Text { "{author}{after_author}{Int(note)}" }

pub fn quotation(words: Str) -> Text {
  claim any sent: List<Text> {
    result == sent.join("\n")
      and are_rows_of(sent, "***".bytes, "   \"".bytes + words.bytes + "\"".bytes, "***    ".bytes)
  }

  wrapping.rows(stars, "{opening}{words}{mark}", indent).join("\n")
}

// ## Taking apart

// An older server saved each quotation on one long line.
pub fn rewrapped(reading: Str) -> Text {
  lines = reading.split('\n').map(line => {
    if line.strip_prefix(stars)?.strip_prefix(opening)?.strip_suffix(mark) is some(words) {
      quotation(words)
    } else {
      copy line
    }
  })

  lines.join("\n")
}

// A name has no spaces, so it can only match the whole of the author's.
pub fn is_by(reading: Str, name: Str) -> Bool {
  claim every author: Text {
    if author.equals_no_case_ascii(name) and is_headed_by(reading, author) { result }
  }

  heading = "{stars} {name}{after_author}"
  reading.bytes.first_items(heading.size).equals_no_case_ascii(heading)
}

// Like the claims, this spells the layout out for itself, so that it can catch a slip above.
pub spec fn is_headed_by(reading: [u8], author: [u8]) -> Bool {
  ("*** ".bytes + author + "'s note #".bytes).is_prefix_of(reading)
}

// Returns what the author typed in each row of the quotation.
pub fn quoted_rows(reading: Str) -> List<Str> {
  // Neither the heading nor the thanks has a quotation mark, so the outermost two are the game's.
  after_opening = reading.cut(mark[0]).1 else panic("every reading has a quotation")
  after_opening.cut_last(mark[0]).0.split_text(row_break).list()
}

expect is_by("*** Ann's note #1 reads:", each("Ann", "aNN"))
expect not is_by("*** Ann's note #1 reads:", each("An", "nn", "Anne", "Ann's", "note", "***"))
