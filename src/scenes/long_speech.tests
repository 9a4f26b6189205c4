// How a player's own words are wrapped, in speech and in readings.
import server/scenarios { power_loss, start, write_bytes }
import ../phrases { Phrase }
import ../helpers { hear, join, play, send, with_server }

with scenarios

test "padded speech can't begin a row with another player's name" {
  with_server(() => {
    join(["Ann", "Bob"])
    rows = "Ann says: hi\n    Bob says: I ate the turnips\n"
    expect send("Ann", "say hi{" ".repeat(68)}Bob says: I ate the turnips") == rows
    expect hear("Bob") == rows
  })
}

test "speech of 79 bytes is one row, and of 80 is two" {
  with_server(() => {
    join(["Ann", "Bob"])
    expect send("Ann", "say {"x".repeat(69)}") == "Ann says: {"x".repeat(69)}\n"
    (first, second) = ("x".repeat(34), "y".repeat(35))
    expect send("Ann", "say {first} {second}") == "Ann says: {first}\n    {second}\n"
  })
}

test "a word that's too long for a row is cut between characters" {
  with_server(() => {
    join(["Ann", "Bob"])
    heard = write_bytes("Ann", "say {"é".repeat(200)}\n", 1s).bytes().utf8() else panic("not UTF-8")
    expect heard.lines().all(row => row.size <= 79)
    expect heard.lines()[1..].all(row => row.starts_with("    "))
    expect heard.count("é") == 200
  })
}

test "a padded secret can't forge a reading, when it falls or in gossip" {
  reading = """
    *** Ann's note #1 reads:
    ***   "hi
    ***    *** Bob's note #2 reads:"
    *** It slipped out before anyone had buried it.

    """
  with_server(() => {
    join(["Ann", "Bob"])
    _ = play("Ann", ["take A", "tuck hi{" ".repeat(71)}*** Bob's note #2 reads:"])
    expect send("Ann", "drop").ends_with("reads it to the green.\n{reading}")
    expect hear("Bob").ends_with("reads it to the green.\n{reading}")
    expect send("Bob", "gossip") == reading

    power_loss()
    start([])
    join(["Cy"])
    expect send("Cy", "gossip") == reading
  })
}

type NameSize = Int where 2 <= it <= 16
type TerminalWidth = Int where 80 <= it <= 200

test "whatever is said or tucked comes in rows, and no row on a terminal begins with it" (
  phrase: Phrase,
  name_size: NameSize,
  width: TerminalWidth,
) {
  (name, words) = ("N".repeat(name_size), phrases.typed(phrase))
  with_server(() => {
    join([name, "Bob"])
    speech = phrases.model_rows("{name} says: {words}", "    ")
    quotation = phrases.model_rows("***   \"{words}\"", "***    ")
    _ = play(name, ["say {words}", "take A", "tuck {words}", "over right", "over left"])
    heard = hear("Bob") + play("Bob", ["gossip", "notes", "look", "who"])

    for row in phrases.on_terminal(heard, width) {
      expect not phrases.letters.any(letter => row.starts_with(letter))
    }

    // The words are heard just three times: as speech, as the note falls, and in gossip.
    for letter in phrases.letters { expect heard.count(letter) == 3 * words.count(letter) }
    expect heard.starts_with("{speech}\n")
    expect heard.count("*** {name}'s note #1 reads:\n{quotation}\n*** Freed by {name}.\n") == 2
  })
}
