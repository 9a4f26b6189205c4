import ./phrases

test "a saved reading is shown in the same rows, whether or not it was saved in them" (
  phrase: phrases.Phrase,
) {
  words = phrases.typed(phrase).replace("%", "\"")
  wrapped = "heading\n{quotation(words)}\nthanks"
  expect rewrapped("heading\n***   \"{words}\"\nthanks") == wrapped
  expect rewrapped(wrapped) == wrapped
}
