import ./phrases

test "two words wrap as in the model, wherever the edge of a row falls" {
  for letter in phrases.letters {
    for first in 1..=80 / letter.size {
      for second in [1, 2, 71, 72, 73, 75, 76, 150] {
        for gap in [" ", "  ", " ".repeat(80)] {
          words = letter.repeat(first) + gap + letter.repeat(second.ceil_div(letter.size))
          expect speech("Ann", words) == phrases.model_rows("Ann says: {words}", "    ")
          expect quotation(words) == phrases.model_rows("***   \"{words}\"", "***    ")
        }
      }
    }
  }
}

test "a saved reading is shown in the same rows, whether or not it was saved in them" (
  phrase: phrases.Phrase,
) {
  words = phrases.typed(phrase).replace("%", "\"")
  wrapped = "heading\n{quotation(words)}\nthanks"
  expect saved_reading("heading\n***   \"{words}\"\nthanks") == wrapped
  expect saved_reading(wrapped) == wrapped
}

expect speech("Ann", "well,   well") == "Ann says: well,   well"
expect speech("Ann", "x".repeat(75)) == "Ann says:\n    {"x".repeat(75)}"
expect speech("Ann", "x".repeat(76)) == "Ann says: {"x".repeat(69)}\n    xxxxxxx"
