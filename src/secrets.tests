import ./helpers { notes_named }
import ./search

test "a crowd of helpers is thanked by its latest names" {
  var secrets = Secrets.new()
  note = secrets.hide("Ann", "boo")
  for number in 0..=max_helpers { secrets.credit(note, "P{number}") }
  secrets.credit(note, "p100")

  reading = secrets.read_aloud(note)
  expect reading.contains("Freed by P1, P2, ")
  expect reading.ends_with(", P99, P100 and many others.")
}

test "a full pole takes another note once one has fallen, and only 200 readings are kept" {
  var secrets = Secrets.new()
  for number in 1..=max_hidden { _ = secrets.hide("Ann", "secret {number}") }
  expect secrets.hide("Ann", "one more") fails :too_many_notes

  for note in reverse secrets.notes() { _ = secrets.read_aloud(note) }
  expect secrets.hide("Ann", "one more") == NoteId(max_hidden + 1)
  _ = secrets.read_aloud(NoteId(max_hidden + 1))
  expect secrets.readings().size == 200
  expect secrets.readings()[198].contains("\"secret 1\"")
}

test "a pole that was saved with only 20 readings keeps them until it has 200" {
  var secrets = Secrets.new()
  for _ in 0..25 { _ = secrets.read_aloud(secrets.hide("Bob", "boo")) }
  for number in 0..5 { secrets.fallen.remove(number) }

  for (more, first, last) in [(0, 6, 25), (180, 6, 205), (1, 7, 206)] {
    for _ in 0..more { _ = secrets.read_aloud(secrets.hide("Bob", "boo")) }
    found = search.fitting(secrets.readings(), "Bob").join("\n")
    expect notes_named(found) == List.filled_by(last - first + 1, i => NoteId(first + i))
  }
}

test "a reading that was saved with its quotation on one line is shown in rows" {
  heading = "*** Ann's note #1 reads:"

  // Nobody said this, so it stays whole.
  thanks = "*** Freed by {"Somebody, ".repeat(10)}Bob and Cy."
  var secrets = Secrets.new()
  secrets.fallen.insert(0, "{heading}\n***   \"hi{" ".repeat(71)}*** Bob's note\"\n{thanks}")
  expect secrets.readings() == ["{heading}\n***   \"hi\n***    *** Bob's note\"\n{thanks}"]
}

test "a reading that was saved with its quotation on one line is searched in its rows" {
  first = "x".repeat(72)
  var secrets = Secrets.new()
  secrets.fallen.insert(0, "*** Ann's note #1 reads:\n***   \"{first}tail\"\n*** Freed by Bob.")
  [reading] = secrets.readings() else panic("not one reading")
  for word in ["Ann", first, "tail"] { expect search.fitting([reading], word) == [reading] }
  for word in ["Bob", "{first}tail"] { expect search.fitting([reading], word).is_empty() }
}
