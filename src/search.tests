import ./phrases

// These are chosen to collide with each other, and with the game's own wording.
const pieces: List<Text> = [
  "a",
  "A",
  "1",
  "é",
  "É",
  "-",
  "\"",
  "***",
  " ",
  "Ann",
  "Bob",
  "note",
  "reads",
  "x".repeat(35),
]

type Piece = Int where 0 <= it < 14
type Scrawl = List<Piece> where 1 <= it.size <= 12

// Lists every word that a row uses, in small letters. This shares no code with the game.
fn model_words(row: Str) -> List<Text> {
  chars = " {row.lower_ascii()} ".char_list()
  edges = List.filled_by(chars.size, at => at).filter(at => chars[at] is not 'a'..='z' | '0'..='9')
  var words = List<Text>()
  for done, left in edges {
    for right in edges[done + 1..] {
      words.push(chars[left + 1..right].map(char => "{char}").join(""))
    }
  }

  words.filter(word => not word.is_empty() and not word.has(' '))
}

fn reading_of(words: Str) -> Text {
  "*** Ann's note #1 reads:\n{reading_layout.quotation(words)}\n*** Freed by Bob."
}

test "a reading fits just its author's name and the words that they typed, row by row" (
  scrawl: Scrawl,
) {
  for lead in ["", "y".repeat(66) + " ", "y-".repeat(35)] {
    words = (lead + scrawl.map(piece => pieces[piece]).join("")).trim()

    // A bar stands in for each of the game's quotation marks, and tildes for its stars.
    rows = phrases.model_rows("~~~   |{words}|", "~~~    ").replace("~", "").replace("|", "")
    expected = rows.lines().flat_map(model_words) + ["ann"]
    reading = reading_of(words)
    guesses = reading.lines().flat_map(model_words) + model_words(words) + expected + pieces
    for guess in guesses.filter(each => each != " ") {
      expect fits(reading, guess.upper_ascii()) == expected.has(guess.lower_ascii())
    }
  }
}

test "a word that wrapping has cut counts as its pieces" {
  first = "x".repeat(72)
  reading = reading_of("{first}tail")
  expect fits(reading, first) and fits(reading, "tail")
  expect not fits(reading, "{first}tail")
}

test "stars and quotation marks count only if the author typed them" {
  expect fits(reading_of("\"hi\""), "\"hi\"") and not fits(reading_of("hi"), "\"hi\"")
  expect fits(reading_of("{"x".repeat(70)} *** y"), "***")

  // Here the closing mark has a row to itself, and then the author's mark ends a row.
  expect not fits(reading_of("-".repeat(72)), "\"")
  expect fits(reading_of("{"x".repeat(69)} \" more"), "\"")
}
