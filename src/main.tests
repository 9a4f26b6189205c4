// These tests run the real main on a simulated network, disk and clock.
import tasks
import server/scenarios { close, kill, start }
import ./scenes/helpers {
  hear, is_untraced, join, line_2, line_4, marks, nothing_found, play, reading_1, reading_2,
  reading_3, send, slipped, way_out, with_buried_note, with_notes_to_find, with_server,
}

with scenarios

const call_hint: Text = "Try it like this: call C over B, B over C\n"

const first_step: Text = """
  Bob calls a figure.
  Dunstan (D) goes right, under Ann (A). A crossing comes undone, and paper rustles.

  """

test "a figure digs a note out, and leaves its reading in view" {
  heard = first_step + """
    Cicely (C) goes right, over Ann (A). A crossing comes undone, and paper rustles.
    Barnaby (B) goes right, under Ann (A). A crossing comes undone, and paper rustles.
    *** A note flutters down! The fiddler stops, and reads it to the green.
    *** Ann's note #1 reads:
    ***   "I like turnips"
    *** Freed by Bob, Dunstan, Cicely and Barnaby.

    """
  with_buried_note(() => {
    expect play("Bob", ["help", "trace #1"]).contains("`call C over B, B over C`")
    expect send("Bob", "call D under A, Cicely to go over right,B UNDER Ann") == heard
    expect hear("Ann") == heard

    seen = send("Bob", "look")
    expect is_untraced(seen) and seen.count(`\ /`) == 1 and seen.contains("|     G\n")
  })
}

test "a figure stops after a twist" {
  heard = "{first_step}Cicely (C) goes right, under Ann (A). That adds a twist!\n"
  with_buried_note(() => {
    _ = send("Bob", "trace 1")
    reply = send("Bob", "call D under A, C under A, B under A")
    seen = send("Bob", "look")
    expect reply == "{heard}{seen}The figure stopped after 2 of 3 steps.\n"
    expect marks(seen) == 3 and seen.ends_with("Ann's note #1 is pinned by 3 crossings.\n")
    expect hear("Ann") == heard
  })
}

test "a figure only asks another player, and dances for its own caller" {
  request = "Bob asks Ann (A) to go under Cicely (C).\n"
  with_buried_note(() => {
    reply = send("Bob", "call D under A, Ann under C, B under A")
    seen = send("Bob", "look")
    expect reply == "{first_step}{request}{seen}The figure stopped after 1 of 3 steps.\n"
    expect hear("Ann") == first_step + request
    expect send("Bob", "notes") == "Ann's note #1 is pinned by 2 crossings.\n"

    expect send("Bob", "call Ann under C, B under A") == request
    expect hear("Ann") == request
    expect send("Ann", "call Ann under C, B under A")
      .ends_with("*** Freed by Bob, Dunstan, Ann and Barnaby.\n")
  })
}

test "the green hears nothing of a malformed call or a refused step" {
  refusal = "Hodge (H) isn't next to Ann (A).\n"
  with_buried_note(() => {
    for line in ["call", "call D under A, waltz", "call D under A,"] {
      expect send("Bob", line) == call_hint
    }

    expect send("Bob", "call H over A, D under A") == refusal
    expect hear("Ann") == ""
    expect send("Bob", "notes") == "Ann's note #1 is pinned by 3 crossings.\n"

    reply = send("Bob", "call D under A, H over A")
    seen = send("Bob", "look")
    expect reply == "{first_step}{seen}{refusal}The figure stopped after 1 of 2 steps.\n"
    expect hear("Ann") == first_step
  })
}

test "a figure stops after it buries a note" {
  with_buried_note(() => {
    _ = send("Ann", "tuck And swedes") + hear("Bob")
    reply = send("Bob", "call D under A, D under A")
    expect reply.contains("That buries Ann's note #2.\n") and not reply.contains("flutters")
    expect reply.ends_with("The figure stopped after 1 of 2 steps.\n")
    expect send("Bob", "notes")
      == "Ann's note #1 is pinned by 4 crossings.\nAnn's note #2 is pinned by 1 crossing.\n"
  })
}

test "a figure may have 20 steps, and no more" {
  with_server(() => {
    join(["Ann", "Bob"])
    _ = play("Ann", ["take A", "tuck I like turnips"])
    for _ in 0..20 { _ = send("Ann", "over left") }
    line = "call A over right{", A over right".repeat(19)}"
    expect send("Ann", "{line}, A over right") == call_hint
    expect send("Ann", line).ends_with("*** Freed by Ann.\n")
  })
}

test "nothing comes between a figure's steps, whoever else acts at the same time" {
  with_buried_note(() => {
    join(["Cy", "Dee"])
    _ = simulate(only: [], () => {
      tasks.all(
        () => send("Bob", way_out),
        () => send("Ann", "say stop\nsay thief"),
        () => send("Cy", "call G over H, E over F"),
      )
    })

    lines = hear("Dee").lines()
    bob = lines.find("Bob calls a figure.") else panic("Bob wasn't heard")
    cy = lines.find("Cy calls a figure.") else panic("Cy wasn't heard")
    speakers = lines.map(line => line.cut(' ').0)
    expect speakers[bob..bob + 8].join(" ") == "Bob Dunstan Cicely Barnaby *** *** *** ***"
    expect speakers[cy..cy + 3].join(" ") == "Cy Godiva Edith"
    expect lines.size == 13
  })
}

test "a whole name finds its owner's notes, and nobody else hears of it" {
  with_notes_to_find(() => {
    expect send("Cy", "help").contains("`find Ann`")
    expect send("Cy", "FIND ann") == "{line_2}\n{reading_1}"
    expect send("Cy", "find Bob") == "{line_4}\n{reading_1}\n{reading_3}"
    expect send("Cy", "find An") == nothing_found
    expect hear("Ann") + hear("Bob") == ""
  })
}

test "a freed note is found by its author, and not by its helpers" {
  with_notes_to_find(() => {
    expect send("Cy", "ask B under A").ends_with(reading_2)
    expect send("Cy", "find Ann") == "{reading_1}\n{reading_2}"
    for name in ["Cy", "Barnaby"] { expect send("Cy", "find {name}") == nothing_found }
  })
}

test "finding takes one word, and leaves a trace as it was" {
  with_notes_to_find(() => {
    seen = send("Cy", "trace 2")
    for line in ["find", "find my turnips"] {
      expect send("Cy", line) == "Try it like this: find turnips\n"
    }

    _ = send("Cy", "find Bob")
    expect marks(seen) == 1 and send("Cy", "look") == seen
  })
}

test "a whole word finds the fallen notes that use it, and the game's own wording finds none" {
  with_notes_to_find(() => {
    expect send("Cy", "help").contains("`find turnips`")
    expect send("Cy", "find turnips") == "{reading_1}\n{reading_3}"
    for word in ["Hodge", "hodge's"] { expect send("Cy", "find {word}") == reading_3 }
    for word in ["turnip", "reads", "slipped", "pinned", "1", "\"", "***", "Ann's", "\"Bob"] {
      expect send("Cy", "find {word}") == nothing_found
    }

    expect hear("Ann") + hear("Bob") == ""
  })
}

test "a note's words find it only once it has fallen, even for its author" {
  with_notes_to_find(() => {
    for player in ["Ann", "Bob", "Cy"] {
      for word in ["haunted", "May"] { expect send(player, "find {word}") == nothing_found }
    }

    _ = send("Cy", "ask B under A")
    expect send("Cy", "find haunted") == reading_2
  })
}

test "a wrapped note is found by any row, and is shown once if both its author and a word fit" {
  reading_5 = """
    *** Ann's note #5 reads:
    ***   "Ann saw the miller and the baker row across the pond at midnight with a
    ***    stolen cheese"
    *** It slipped out before anyone had buried it.

    """
  words = "Ann saw the miller and the baker row across the pond at midnight with a stolen cheese"
  with_notes_to_find(() => {
    _ = play("Ann", ["tuck {words}", "drop"]) + hear("Cy")
    expect send("Cy", "find cheese") == reading_5
    expect send("Cy", "find Ann") == "{line_2}\n{reading_1}\n{reading_5}"
    expect send("Cy", "find ***") == nothing_found
  })
}

test "a note is found after one figure has pushed it out of gossip" {
  reading = """
    *** Di's note #23 reads:
    ***   "I ate the pie"
    *** Freed by Cy and Barnaby.

    """
  with_server(() => {
    join(["Ann", "Bob", "Cy", "Di"])
    _ = send("Ann", "take A") + send("Bob", "take B")
    for round in 0..11 {
      _ = send("Ann", "tuck turnips") + send("Bob", "tuck swedes")
      _ = send("Ann", if round % 2 == 0 { "over right" } else { "under left" })
    }

    _ = send("Ann", "quit") + play("Di", ["take A", "tuck I ate the pie"])
    _ = send("Bob", "tuck swedes") + play("Di", ["under left", "quit"]) + send("Bob", "quit")
    _ = hear("Cy")
    figure = List.filled(6, "B over A, A over B").join(", ")
    expect send("Cy", "call {figure}").count("A note flutters down!") == 24

    gossip = send("Cy", "gossip")
    expect gossip.count(" reads:") == 20 and not gossip.contains("Di's")
    for word in ["Di", "pie"] { expect send("Cy", "find {word}") == reading }
  })
}

test "the last 200 notes to fall are found, after a crash too, and gossip has the last 20" {
  round = ["take G", "tuck Nothing much", "drop"]
  with_server(() => {
    _ = play("Ann", ["Ann", "take A", "tuck turnips", "drop", "quit"]) + send("Bob", "Bob")
    for _ in 0..199 { _ = play("Bob", round) }
    for _ in 0..2 {
      expect play("Bob", ["find Ann", "find turnips"]) == slipped("Ann", "turnips", 1, 1).repeat(2)
      kill()
      start([])
      close("Bob")
      join(["Bob"])
    }

    _ = play("Bob", round)
    expect play("Bob", ["find Ann", "find turnips"]) == nothing_found.repeat(2)
    expect send("Bob", "find Bob") == slipped("Bob", "Nothing much", 2, 201)
    expect send("Bob", "gossip") == slipped("Bob", "Nothing much", 182, 201)
    for reach in ["last 20 notes", "last 200 notes"] { expect send("Bob", "help").contains(reach) }
  })
}

test "a secret that's worded like a reading is found by its own words alone, after a crash too" {
  words = `***   "Bob's note #7 reads:" Freed by Cy.`
  with_server(() => {
    join(["Ann"])
    _ = play("Ann", ["take A", "tuck {words}", "drop"])
    for _ in 0..2 {
      for word in ["Ann", "#7", "Cy", "reads"] {
        expect send("Ann", "find {word}") == slipped("Ann", words, 1, 1)
      }

      for word in ["#1", "slipped"] { expect send("Ann", "find {word}") == nothing_found }
      kill()
      start([])
      close("Ann")
      join(["Ann"])
    }
  })
}
