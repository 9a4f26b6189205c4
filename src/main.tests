// These tests run the real main on a simulated network, disk and clock.
import tasks
import server/scenarios { close, kill, power_loss, start, write_bytes }
import ./phrases { Phrase }
import ./scenes/helpers {
  hear, is_untraced, join, line_2, line_4, marks, nothing_found, play, reading_1, reading_2,
  reading_3, send, slipped, way_out, with_buried_note, with_notes_to_find, with_server,
}

with scenarios

test "everyone sees the same braid, with the dancers named below it" {
  with_server(() => {
    join(["Ann", "Bob"])
    for line in ["take", "over right"] { _ = send("Ann", line) }
    _ = hear("Bob")
    picture = send("Bob", "look")
    expect picture.ends_with("""
        B   A   C   D   E   F   G   H
        Barnaby Cicely  Edith   Godiva
            Ann     Dunstan Fulke   Hodge

      """)
    expect send("Ann", "look") == picture.replace("Ann", "YOU")
    expect send("Ann", "look 9223372036854775807").starts_with("That's only sky.")
  })
}

test "a player with a long name isn't shown as a villager" {
  with_server(() => {
    join(["Barnaby2", "Bob"])
    _ = send("Barnaby2", "take D") + hear("Bob")
    expect send("Bob", "look").words().list().count(word => word == "Barnaby") == 1
  })
}

test "padded speech can't begin a row with another player's name" {
  with_server(() => {
    join(["Ann", "Bob"])
    rows = "Ann says: hi\n    Bob says: I ate the turnips\n"
    expect send("Ann", "say hi{" ".repeat(68)}Bob says: I ate the turnips") == rows
    expect hear("Bob") == rows
  })
}

test "speech of 79 bytes is one row, and of 80 is two" {
  with_server(() => {
    join(["Ann", "Bob"])
    expect send("Ann", "say {"x".repeat(69)}") == "Ann says: {"x".repeat(69)}\n"
    (first, second) = ("x".repeat(34), "y".repeat(35))
    expect send("Ann", "say {first} {second}") == "Ann says: {first}\n    {second}\n"
  })
}

test "a word that's too long for a row is cut between characters" {
  with_server(() => {
    join(["Ann", "Bob"])
    heard = write_bytes("Ann", "say {"é".repeat(200)}\n", 1s).bytes().utf8() else panic("not UTF-8")
    expect heard.lines().all(row => row.size <= 79)
    expect heard.lines()[1..].all(row => row.starts_with("    "))
    expect heard.count("é") == 200
  })
}

test "a padded secret can't forge a reading, when it falls or in gossip" {
  reading = """
    *** Ann's note #1 reads:
    ***   "hi
    ***    *** Bob's note #2 reads:"
    *** It slipped out before anyone had buried it.

    """
  with_server(() => {
    join(["Ann", "Bob"])
    _ = play("Ann", ["take A", "tuck hi{" ".repeat(71)}*** Bob's note #2 reads:"])
    expect send("Ann", "drop").ends_with("reads it to the green.\n{reading}")
    expect hear("Bob").ends_with("reads it to the green.\n{reading}")
    expect send("Bob", "gossip") == reading

    power_loss()
    start([])
    join(["Cy"])
    expect send("Cy", "gossip") == reading
  })
}

type NameSize = Int where 2 <= it <= 16
type TerminalWidth = Int where 80 <= it <= 200

test "whatever is said or tucked comes in rows, and no row on a terminal begins with it" (
  phrase: Phrase,
  name_size: NameSize,
  width: TerminalWidth,
) {
  (name, words) = ("N".repeat(name_size), phrases.typed(phrase))
  with_server(() => {
    join([name, "Bob"])
    speech = phrases.model_rows("{name} says: {words}", "    ")
    quotation = phrases.model_rows("***   \"{words}\"", "***    ")
    _ = play(name, ["say {words}", "take A", "tuck {words}", "over right", "over left"])
    heard = hear("Bob") + play("Bob", ["gossip", "notes", "look", "who"])

    for row in phrases.on_terminal(heard, width) {
      expect not phrases.letters.any(letter => row.starts_with(letter))
    }

    // The words are heard just three times: as speech, as the note falls, and in gossip.
    for letter in phrases.letters { expect heard.count(letter) == 3 * words.count(letter) }
    expect heard.starts_with("{speech}\n")
    expect heard.count("*** {name}'s note #1 reads:\n{quotation}\n*** Freed by {name}.\n") == 2
  })
}

const marked_picture: Text = [
  `  *~*~*~*~ the  garland ~*~*~*~`,
  `  A>  B   C   D   E   F   G   H    #1 under A`,
  `   \ /    |   |   |   |   |   |`,
  `    A*    |   |   |   |   |   |`,
  `   / \    |   |   |   |   |   |`,
  `  B   A   C   |   |   |   |   |`,
  `  |    \ /    |   |   |   |   |`,
  `  |     C*    |   |   |   |   |`,
  `  |    / \    |   |   |   |   |`,
  `  |   C   A   D   |   |   G   H`,
  `  |   |    \ /    |   |    \ /`,
  `  |   |     A*    |   |     G`,
  `  |   |    / \    |   |    / \`,
  `  B   C   D   A   E   F   H   G`,
  `  Barnaby Dunstan Edith   Hodge`,
  `      Cicely  Ann     Fulke   Godiva`,
  "Ann's note #1 is pinned by 3 crossings.\n",
].join("\n")

test "a traced note's pins are marked for its tracer alone, until they stop" {
  with_buried_note(() => {
    expect send("Bob", "trace 1") == marked_picture
    expect hear("Ann") == ""
    expect is_untraced(send("Ann", "look"))

    for number in ["9", "99999999999999999999"] {
      expect send("Bob", "trace {number}") == "There's no note #{number} on the pole.\n"
    }

    for line in ["trace", "trace 0", "trace Ann"] {
      expect send("Bob", line) == "Try it like this: trace 3\n"
    }

    expect send("Bob", "look") == marked_picture
    _ = send("Ann", "over right") + hear("Bob")
    expect marks(send("Bob", "look")) == 4
    expect play("Bob", ["TRACE OFF", "trace off"]) == "You stop tracing.\n".repeat(2)
    expect is_untraced(send("Bob", "look"))
  })
}

test "a trace takes the place of another, and ends when its note falls or its tracer leaves" {
  with_buried_note(() => {
    _ = send("Ann", "tuck And swedes") + hear("Bob") + send("Bob", "trace 1")
    seen = send("Bob", "trace #2")
    expect marks(seen) == 0 and seen.ends_with("\nAnn's note #2 is pinned by only a thumb.\n")
    expect send("Bob", "look") == seen

    _ = play("Ann", ["drop", "take A", "tuck And leeks", "over right"]) + hear("Bob")
    expect is_untraced(send("Bob", "look"))
    expect send("Bob", "trace 2") == "There's no note #2 on the pole.\n"

    expect marks(send("Bob", "trace 3")) == 1
    close("Bob")
    _ = hear("Ann")
    join(["Bob"])
    expect is_untraced(send("Bob", "look"))
  })
}

test "every page of a tracer's look has its marks, and ends with the note's line" {
  with_server(() => {
    join(["Ann", "Bob"])
    _ = play("Ann", ["take A", "tuck I like turnips"])
    for _ in 0..20 { _ = send("Ann", "over left") }
    _ = hear("Bob") + send("Bob", "trace 1")
    for page in 1..=4 {
      seen = send("Bob", "look {page}")
      expect marks(seen) == 5 and seen.ends_with("\nAnn's note #1 is pinned by 20 crossings.\n")
    }

    expect send("Bob", "look 4").lines()[3] == "A*    |   |   |   |   |   |     A*"
    expect send("Bob", "look 5") == "That's only sky. The top of the pole is at `look 4`.\n"
  })
}

test "the welcome and `help` mention tracing" {
  with_server(() => {
    expect (send("Ann", "Ann") + hear("Ann")).contains("`trace`")
    expect send("Ann", "help").contains("`trace 3`")
  })
}

const call_hint: Text = "Try it like this: call C over B, B over C\n"

const first_step: Text = """
  Bob calls a figure.
  Dunstan (D) goes right, under Ann (A). A crossing comes undone, and paper rustles.

  """

test "a figure digs a note out, and leaves its reading in view" {
  heard = first_step + """
    Cicely (C) goes right, over Ann (A). A crossing comes undone, and paper rustles.
    Barnaby (B) goes right, under Ann (A). A crossing comes undone, and paper rustles.
    *** A note flutters down! The fiddler stops, and reads it to the green.
    *** Ann's note #1 reads:
    ***   "I like turnips"
    *** Freed by Bob, Dunstan, Cicely and Barnaby.

    """
  with_buried_note(() => {
    expect play("Bob", ["help", "trace #1"]).contains("`call C over B, B over C`")
    expect send("Bob", "call D under A, Cicely to go over right,B UNDER Ann") == heard
    expect hear("Ann") == heard

    seen = send("Bob", "look")
    expect is_untraced(seen) and seen.count(`\ /`) == 1 and seen.contains("|     G\n")
  })
}

test "a figure stops after a twist" {
  heard = "{first_step}Cicely (C) goes right, under Ann (A). That adds a twist!\n"
  with_buried_note(() => {
    _ = send("Bob", "trace 1")
    reply = send("Bob", "call D under A, C under A, B under A")
    seen = send("Bob", "look")
    expect reply == "{heard}{seen}The figure stopped after 2 of 3 steps.\n"
    expect marks(seen) == 3 and seen.ends_with("Ann's note #1 is pinned by 3 crossings.\n")
    expect hear("Ann") == heard
  })
}

test "a figure only asks another player, and dances for its own caller" {
  request = "Bob asks Ann (A) to go under Cicely (C).\n"
  with_buried_note(() => {
    reply = send("Bob", "call D under A, Ann under C, B under A")
    seen = send("Bob", "look")
    expect reply == "{first_step}{request}{seen}The figure stopped after 1 of 3 steps.\n"
    expect hear("Ann") == first_step + request
    expect send("Bob", "notes") == "Ann's note #1 is pinned by 2 crossings.\n"

    expect send("Bob", "call Ann under C, B under A") == request
    expect hear("Ann") == request
    expect send("Ann", "call Ann under C, B under A")
      .ends_with("*** Freed by Bob, Dunstan, Ann and Barnaby.\n")
  })
}

test "the green hears nothing of a malformed call or a refused step" {
  refusal = "Hodge (H) isn't next to Ann (A).\n"
  with_buried_note(() => {
    for line in ["call", "call D under A, waltz", "call D under A,"] {
      expect send("Bob", line) == call_hint
    }

    expect send("Bob", "call H over A, D under A") == refusal
    expect hear("Ann") == ""
    expect send("Bob", "notes") == "Ann's note #1 is pinned by 3 crossings.\n"

    reply = send("Bob", "call D under A, H over A")
    seen = send("Bob", "look")
    expect reply == "{first_step}{seen}{refusal}The figure stopped after 1 of 2 steps.\n"
    expect hear("Ann") == first_step
  })
}

test "a figure stops after it buries a note" {
  with_buried_note(() => {
    _ = send("Ann", "tuck And swedes") + hear("Bob")
    reply = send("Bob", "call D under A, D under A")
    expect reply.contains("That buries Ann's note #2.\n") and not reply.contains("flutters")
    expect reply.ends_with("The figure stopped after 1 of 2 steps.\n")
    expect send("Bob", "notes")
      == "Ann's note #1 is pinned by 4 crossings.\nAnn's note #2 is pinned by 1 crossing.\n"
  })
}

test "a figure may have 20 steps, and no more" {
  with_server(() => {
    join(["Ann", "Bob"])
    _ = play("Ann", ["take A", "tuck I like turnips"])
    for _ in 0..20 { _ = send("Ann", "over left") }
    line = "call A over right{", A over right".repeat(19)}"
    expect send("Ann", "{line}, A over right") == call_hint
    expect send("Ann", line).ends_with("*** Freed by Ann.\n")
  })
}

test "nothing comes between a figure's steps, whoever else acts at the same time" {
  with_buried_note(() => {
    join(["Cy", "Dee"])
    _ = simulate(only: [], () => {
      tasks.all(
        () => send("Bob", way_out),
        () => send("Ann", "say stop\nsay thief"),
        () => send("Cy", "call G over H, E over F"),
      )
    })

    lines = hear("Dee").lines()
    bob = lines.find("Bob calls a figure.") else panic("Bob wasn't heard")
    cy = lines.find("Cy calls a figure.") else panic("Cy wasn't heard")
    speakers = lines.map(line => line.cut(' ').0)
    expect speakers[bob..bob + 8].join(" ") == "Bob Dunstan Cicely Barnaby *** *** *** ***"
    expect speakers[cy..cy + 3].join(" ") == "Cy Godiva Edith"
    expect lines.size == 13
  })
}

test "a whole name finds its owner's notes, and nobody else hears of it" {
  with_notes_to_find(() => {
    expect send("Cy", "help").contains("`find Ann`")
    expect send("Cy", "FIND ann") == "{line_2}\n{reading_1}"
    expect send("Cy", "find Bob") == "{line_4}\n{reading_1}\n{reading_3}"
    expect send("Cy", "find An") == nothing_found
    expect hear("Ann") + hear("Bob") == ""
  })
}

test "a freed note is found by its author, and not by its helpers" {
  with_notes_to_find(() => {
    expect send("Cy", "ask B under A").ends_with(reading_2)
    expect send("Cy", "find Ann") == "{reading_1}\n{reading_2}"
    for name in ["Cy", "Barnaby"] { expect send("Cy", "find {name}") == nothing_found }
  })
}

test "finding takes one word, and leaves a trace as it was" {
  with_notes_to_find(() => {
    seen = send("Cy", "trace 2")
    for line in ["find", "find my turnips"] {
      expect send("Cy", line) == "Try it like this: find turnips\n"
    }

    _ = send("Cy", "find Bob")
    expect marks(seen) == 1 and send("Cy", "look") == seen
  })
}

test "a whole word finds the fallen notes that use it, and the game's own wording finds none" {
  with_notes_to_find(() => {
    expect send("Cy", "help").contains("`find turnips`")
    expect send("Cy", "find turnips") == "{reading_1}\n{reading_3}"
    for word in ["Hodge", "hodge's"] { expect send("Cy", "find {word}") == reading_3 }
    for word in ["turnip", "reads", "slipped", "pinned", "1", "\"", "***", "Ann's", "\"Bob"] {
      expect send("Cy", "find {word}") == nothing_found
    }

    expect hear("Ann") + hear("Bob") == ""
  })
}

test "a note's words find it only once it has fallen, even for its author" {
  with_notes_to_find(() => {
    for player in ["Ann", "Bob", "Cy"] {
      for word in ["haunted", "May"] { expect send(player, "find {word}") == nothing_found }
    }

    _ = send("Cy", "ask B under A")
    expect send("Cy", "find haunted") == reading_2
  })
}

test "a wrapped note is found by any row, and is shown once if both its author and a word fit" {
  reading_5 = """
    *** Ann's note #5 reads:
    ***   "Ann saw the miller and the baker row across the pond at midnight with a
    ***    stolen cheese"
    *** It slipped out before anyone had buried it.

    """
  words = "Ann saw the miller and the baker row across the pond at midnight with a stolen cheese"
  with_notes_to_find(() => {
    _ = play("Ann", ["tuck {words}", "drop"]) + hear("Cy")
    expect send("Cy", "find cheese") == reading_5
    expect send("Cy", "find Ann") == "{line_2}\n{reading_1}\n{reading_5}"
    expect send("Cy", "find ***") == nothing_found
  })
}

test "a note is found after one figure has pushed it out of gossip" {
  reading = """
    *** Di's note #23 reads:
    ***   "I ate the pie"
    *** Freed by Cy and Barnaby.

    """
  with_server(() => {
    join(["Ann", "Bob", "Cy", "Di"])
    _ = send("Ann", "take A") + send("Bob", "take B")
    for round in 0..11 {
      _ = send("Ann", "tuck turnips") + send("Bob", "tuck swedes")
      _ = send("Ann", if round % 2 == 0 { "over right" } else { "under left" })
    }

    _ = send("Ann", "quit") + play("Di", ["take A", "tuck I ate the pie"])
    _ = send("Bob", "tuck swedes") + play("Di", ["under left", "quit"]) + send("Bob", "quit")
    _ = hear("Cy")
    figure = List.filled(6, "B over A, A over B").join(", ")
    expect send("Cy", "call {figure}").count("A note flutters down!") == 24

    gossip = send("Cy", "gossip")
    expect gossip.count(" reads:") == 20 and not gossip.contains("Di's")
    for word in ["Di", "pie"] { expect send("Cy", "find {word}") == reading }
  })
}

test "the last 200 notes to fall are found, after a crash too, and gossip has the last 20" {
  round = ["take G", "tuck Nothing much", "drop"]
  with_server(() => {
    _ = play("Ann", ["Ann", "take A", "tuck turnips", "drop", "quit"]) + send("Bob", "Bob")
    for _ in 0..199 { _ = play("Bob", round) }
    for _ in 0..2 {
      expect play("Bob", ["find Ann", "find turnips"]) == slipped("Ann", "turnips", 1, 1).repeat(2)
      kill()
      start([])
      close("Bob")
      join(["Bob"])
    }

    _ = play("Bob", round)
    expect play("Bob", ["find Ann", "find turnips"]) == nothing_found.repeat(2)
    expect send("Bob", "find Bob") == slipped("Bob", "Nothing much", 2, 201)
    expect send("Bob", "gossip") == slipped("Bob", "Nothing much", 182, 201)
    for reach in ["last 20 notes", "last 200 notes"] { expect send("Bob", "help").contains(reach) }
  })
}

// Eight players each hold a ribbon and a note, and Hal has H.
fn with_eight_notes(holder_of_g: Str, scenario: fn()) {
  players = ["Ann", "Bob", "Cy", "Di", "Ed", "Flo", holder_of_g, "Hal"]
  with_server(() => {
    join(players)
    for player in players { _ = play(player, ["take", "tuck turnips"]) }
    scenario()
  })
}

test "note numbers that don't fit on their line run on beside the names, or the crossing below" {
  with_eight_notes("Gus", () => {
    expect send("Hal", "look").lines() == [
      `  *~*~*~*~ the  garland ~*~*~*~`,
      `  A>  B>  C>  D>  E>  F>  G>  H>   #1 under A, #2 under B, #3 under C,`,
      `  Ann     Cy      Ed      Gus      #4 under D, #5 under E, #6 under F,`,
      `      Bob     Di      Flo     YOU  #7 under G, #8 under H`,
    ]

    for player in ["Ann", "Cy", "Ed", "Gus"] { _ = send(player, "over right") }
    _ = hear("Hal")
    expect send("Hal", "look").lines() == [
      `  *~*~*~*~ the  garland ~*~*~*~`,
      `  A>  B>  C>  D>  E>  F>  G>  H>   #1 under A, #2 under B, #3 under C,`,
      `   \ /     \ /     \ /     \ /     #4 under D, #5 under E, #6 under F,`,
      `    A       C       E       G      #7 under G, #8 under H`,
      `   / \     / \     / \     / \`,
      `  B   A   D   C   F   E   H   G`,
      `  Bob     Di      Flo     YOU`,
      `      Ann     Cy      Ed      Gus`,
    ]
  })
}

test "note numbers skip a line with a long name, and go on below the names" {
  with_eight_notes("Augustinus", () => {
    seen = send("Hal", "look")
    expect seen.lines() == [
      `  *~*~*~*~ the  garland ~*~*~*~`,
      `  A>  B>  C>  D>  E>  F>  G>  H>   #1 under A, #2 under B, #3 under C,`,
      `  Ann     Cy      Ed      Augustinus`,
      `      Bob     Di      Flo     YOU  #4 under D, #5 under E, #6 under F,`,
      `                                   #7 under G, #8 under H`,
    ]

    expect send("Hal", "trace 8") == "{seen}Hal's note #8 is pinned by only a thumb.\n"
  })
}

test "the welcome and `help` fit a terminal of 80 columns" {
  with_eight_notes("Gus", () => {
    seen = play("Ivy", ["Ivy", "help"])
    expect seen.contains("The pole is keeping 8 secrets.") and seen.contains("go home")
    expect seen.lines().filter(line => line.size > 79) == []
  })
}

test "a secret that's worded like a reading is found by its own words alone, after a crash too" {
  words = `***   "Bob's note #7 reads:" Freed by Cy.`
  with_server(() => {
    join(["Ann"])
    _ = play("Ann", ["take A", "tuck {words}", "drop"])
    for _ in 0..2 {
      for word in ["Ann", "#7", "Cy", "reads"] {
        expect send("Ann", "find {word}") == slipped("Ann", words, 1, 1)
      }

      for word in ["#1", "slipped"] { expect send("Ann", "find {word}") == nothing_found }
      kill()
      start([])
      close("Ann")
      join(["Ann"])
    }
  })
}
