// Drawn phrases, and a slow model of the rows that they come in, which shares no code with the
// game.

// The game's own words have none of these, so it's plain which characters a player typed.
pub const letters: List<Text> = ["%", "é", "€", "𝄞"]

type Letter = Int where 0 <= it <= 3
type Length = Int where 1 <= it <= 90
type Word { spaces_before: Length, letter: Letter, length: Length }
pub type Phrase = List<Word> where 1 <= it.size <= 8

// Returns as much of the phrase as a player can type after `tuck`.
pub fn typed(phrase: Phrase) -> Text {
  words = phrase.map(word => {
    " ".repeat(word.spaces_before) + letters[word.letter].repeat(word.length)
  })

  words.join("").trim().first_bytes(495).trim()
}

// Lays out a line a word at a time, or a character at a time if no row could hold the word.
pub fn model_rows(line: Str, indent: Str) -> Text {
  var done = "", row = "", gap = ""
  for word in line.split(' ') {
    is_cut = indent.size + word.size > 79
    units: List<Text> = if is_cut { word.char_list().map(char => "{char}") } else { [word] }
    for unit in units.filter(each => not each.is_empty()) {
      if row.size + gap.size + unit.size <= 79 {
        row += gap + unit
      } else {
        done += "{row}\n"
        row = indent + unit
      }

      gap = ""
    }

    gap += " "
  }

  done + row
}

// Returns the rows that a terminal shows, if each character takes one column.
pub fn on_terminal(sent: Str, width: Int) -> List<Text> {
  var rows = List<Text>()
  for line in sent.lines() {
    for chars in line.char_list().chunks(width) { rows.push(chars.map(char => "{char}").join("")) }
  }

  rows
}
