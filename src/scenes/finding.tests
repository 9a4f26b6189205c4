// Picking out notes by their author or their words.
import server/scenarios { close, kill, start }
import ../helpers {
  hear, join, line_2, line_4, marks, nothing_found, play, reading_1, reading_2, reading_3, send,
  slipped, with_notes_to_find, with_server,
}

with scenarios

test "a whole name finds its owner's notes, and nobody else hears of it" {
  with_notes_to_find(() => {
    expect send("Cy", "help").contains("`find Ann`")
    expect send("Cy", "FIND ann") == "{line_2}\n{reading_1}"
    expect send("Cy", "find Bob") == "{line_4}\n{reading_1}\n{reading_3}"
    expect send("Cy", "find An") == nothing_found
    expect hear("Ann") + hear("Bob") == ""
  })
}

test "a freed note is found by its author, and not by its helpers" {
  with_notes_to_find(() => {
    expect send("Cy", "ask B under A").ends_with(reading_2)
    expect send("Cy", "find Ann") == "{reading_1}\n{reading_2}"
    for name in ["Cy", "Barnaby"] { expect send("Cy", "find {name}") == nothing_found }
  })
}

test "a whole word finds the fallen notes that use it, and the game's own wording finds none" {
  with_notes_to_find(() => {
    expect send("Cy", "help").contains("`find turnips`")
    expect send("Cy", "find turnips") == "{reading_1}\n{reading_3}"
    for word in ["Hodge", "hodge's"] { expect send("Cy", "find {word}") == reading_3 }
    for word in ["turnip", "reads", "slipped", "pinned", "1", "\"", "***", "Ann's", "\"Bob"] {
      expect send("Cy", "find {word}") == nothing_found
    }

    expect hear("Ann") + hear("Bob") == ""
  })
}

test "a note's words find it only once it has fallen, even for its author" {
  with_notes_to_find(() => {
    for player in ["Ann", "Bob", "Cy"] {
      for word in ["haunted", "May"] { expect send(player, "find {word}") == nothing_found }
    }

    _ = send("Cy", "ask B under A")
    expect send("Cy", "find haunted") == reading_2
  })
}

test "a wrapped note is found by any row, and is shown once if both its author and a word fit" {
  reading_5 = """
    *** Ann's note #5 reads:
    ***   "Ann saw the miller and the baker row across the pond at midnight with a
    ***    stolen cheese"
    *** It slipped out before anyone had buried it.

    """
  words = "Ann saw the miller and the baker row across the pond at midnight with a stolen cheese"
  with_notes_to_find(() => {
    _ = play("Ann", ["tuck {words}", "drop"]) + hear("Cy")
    expect send("Cy", "find cheese") == reading_5
    expect send("Cy", "find Ann") == "{line_2}\n{reading_1}\n{reading_5}"
    expect send("Cy", "find ***") == nothing_found
  })
}

test "a secret that's worded like a reading is found by its own words alone, after a crash too" {
  words = `***   "Bob's note #7 reads:" Freed by Cy.`
  with_server(() => {
    join(["Ann"])
    _ = play("Ann", ["take A", "tuck {words}", "drop"])
    for _ in 0..2 {
      for word in ["Ann", "#7", "Cy", "reads"] {
        expect send("Ann", "find {word}") == slipped("Ann", words, 1, 1)
      }

      for word in ["#1", "slipped"] { expect send("Ann", "find {word}") == nothing_found }
      kill()
      start([])
      close("Ann")
      join(["Ann"])
    }
  })
}

test "finding takes one word, and leaves a trace as it was" {
  with_notes_to_find(() => {
    seen = send("Cy", "trace 2")
    for line in ["find", "find my turnips"] {
      expect send("Cy", line) == "Try it like this: find turnips\n"
    }

    _ = send("Cy", "find Bob")
    expect marks(seen) == 1 and send("Cy", "look") == seen
  })
}

// ## How far back

test "a note is found after one figure has pushed it out of gossip" {
  reading = """
    *** Di's note #23 reads:
    ***   "I ate the pie"
    *** Freed by Cy and Barnaby.

    """
  with_server(() => {
    join(["Ann", "Bob", "Cy", "Di"])
    _ = send("Ann", "take A") + send("Bob", "take B")
    for round in 0..11 {
      _ = send("Ann", "tuck turnips") + send("Bob", "tuck swedes")
      _ = send("Ann", if round % 2 == 0 { "over right" } else { "under left" })
    }

    _ = send("Ann", "quit") + play("Di", ["take A", "tuck I ate the pie"])
    _ = send("Bob", "tuck swedes") + play("Di", ["under left", "quit"]) + send("Bob", "quit")
    _ = hear("Cy")
    figure = List.filled(6, "B over A, A over B").join(", ")
    expect send("Cy", "call {figure}").count("A note flutters down!") == 24

    gossip = send("Cy", "gossip")
    expect gossip.count(" reads:") == 20 and not gossip.contains("Di's")
    for word in ["Di", "pie"] { expect send("Cy", "find {word}") == reading }
  })
}

test "the last 200 notes to fall are found, after a crash too, and gossip has the last 20" {
  round = ["take G", "tuck Nothing much", "drop"]
  with_server(() => {
    _ = play("Ann", ["Ann", "take A", "tuck turnips", "drop", "quit"]) + send("Bob", "Bob")
    for _ in 0..199 { _ = play("Bob", round) }
    for _ in 0..2 {
      expect play("Bob", ["find Ann", "find turnips"]) == slipped("Ann", "turnips", 1, 1).repeat(2)
      kill()
      start([])
      close("Bob")
      join(["Bob"])
    }

    _ = play("Bob", round)
    expect play("Bob", ["find Ann", "find turnips"]) == nothing_found.repeat(2)
    expect send("Bob", "find Bob") == slipped("Bob", "Nothing much", 2, 201)
    expect send("Bob", "gossip") == slipped("Bob", "Nothing much", 182, 201)
    for reach in ["last 20 notes", "last 200 notes"] { expect send("Bob", "help").contains(reach) }
  })
}
