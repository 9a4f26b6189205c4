import ./phrases
import ./reading_layout { quotation }

test "two words wrap as in the model, wherever the edge of a row falls" {
  for letter in phrases.letters {
    for first in 1..=80 / letter.size {
      for second in [1, 2, 71, 72, 73, 75, 76, 150] {
        for gap in [" ", "  ", " ".repeat(80)] {
          words = letter.repeat(first) + gap + letter.repeat(second.ceil_div(letter.size))
          expect speech("Ann", words) == phrases.model_rows("Ann says: {words}", "    ")
          expect quotation(words) == phrases.model_rows("***   \"{words}\"", "***    ")
        }
      }
    }
  }
}

expect speech("Ann", "well,   well") == "Ann says: well,   well"
expect speech("Ann", "x".repeat(75)) == "Ann says:\n    {"x".repeat(75)}"
expect speech("Ann", "x".repeat(76)) == "Ann says: {"x".repeat(69)}\n    xxxxxxx"
