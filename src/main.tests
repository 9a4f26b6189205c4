// These tests run the real main on a simulated network, disk and clock.
import tasks
import server/scenarios { close, kill, power_loss, set_disk_fault, start, wait, write_bytes }
import ./phrases { Phrase }
import ./villagers
import ./scenes/helpers {
  hear, is_untraced, join, line_2, line_4, marks, nothing_found, order_seen_by, play, reading_1,
  reading_2, reading_3, send, slipped, way_out, with_buried_note, with_notes_to_find, with_rumors,
  with_server,
}

with scenarios

test "players take ribbons and dance past each other" {
  with_server(() => {
    join(["Ann", "Bob"])
    expect send("Ann", "over left").starts_with("You have no ribbon.")
    expect send("Ann", "take") == "Ann takes the amber ribbon (A) from Agnes.\n"
    expect send("Ann", "take gold").starts_with("You have a ribbon already.")
    expect send("Bob", "take A").ends_with("Ann has that ribbon.\n")
    expect send("Bob", "take") == "Bob takes the blue ribbon (B) from Barnaby.\n"

    expect send("Bob", "over ann") == "Bob (B) goes left, over Ann (A). The ribbons cross.\n"
    expect send("Bob", "under A") == "Bob (B) goes right, under Ann (A). That adds a twist!\n"
    expect send("Bob", "under left")
      == "Bob (B) goes left, under Ann (A). A crossing comes undone.\n"
    expect send("Bob", "over Edith") == "Bob (B) isn't next to Edith (E).\n"
    expect send("Bob", "over Agnes").starts_with("Nobody called Agnes is holding a ribbon.")
    expect order_seen_by("Ann") == "BACDEFGH"

    expect send("Ann", "drop") == "Agnes takes the amber ribbon back from Ann.\n"
    close("Bob")
    expect hear("Ann") == "Bob wanders off.\nBarnaby takes the blue ribbon back from Bob.\n"
  })
}

test "when nine players reach for eight ribbons at once, each ribbon goes to one of them" {
  with_server(() => {
    players = List.filled_by(9, i => "P{i}")
    join(players.map(player => player[..]))
    replies = simulate(only: [], () => tasks.map(players, player => send(player, "take")))

    // `send` returns at the first pause, which may follow news of another player's `take`.
    heard = replies.join("") + players.map(player => hear(player)).join("")
    expect heard.count("Players have all eight ribbons.") == 1
    expect not send("P0", "who").contains("a villager")
  })
}

test "everyone sees the same braid, with the dancers named below it" {
  with_server(() => {
    join(["Ann", "Bob"])
    for line in ["take", "over right"] { _ = send("Ann", line) }
    _ = hear("Bob")
    picture = send("Bob", "look")
    expect picture.ends_with("""
        B   A   C   D   E   F   G   H
        Barnaby Cicely  Edith   Godiva
            Ann     Dunstan Fulke   Hodge

      """)
    expect send("Ann", "look") == picture.replace("Ann", "YOU")
    expect send("Ann", "look 9223372036854775807").starts_with("That's only sky.")
  })
}

test "a player with a long name isn't shown as a villager" {
  with_server(() => {
    join(["Barnaby2", "Bob"])
    _ = send("Barnaby2", "take D") + hear("Bob")
    expect send("Bob", "look").words().list().count(word => word == "Barnaby") == 1
  })
}

test "a secret stays unread until its last pin is undone, and then everyone hears it once" {
  with_server(() => {
    join(["Ann", "Bob", "Cy", "Dee"])
    var heard = play("Ann", ["take A", "tuck I like turnips", "tuck and swedes"])
    expect heard.ends_with("Dance over or under someone to bury it.\n")
    heard += play("Ann", ["over right", "under right"])
    expect hear("Dee").contains("Ann (A) has hidden something!")

    heard += play("Cy", ["take C", "under A"])  // the wrong way round
    expect send("Cy", "notes").contains("Ann's note #1 is pinned by 3 crossings.")
    heard += play("Cy", ["under A", "over A", "look", "notes", "gossip", "who"])
    heard += play("Bob", ["take B"]) + hear("Dee") + hear("Ann")
    expect not heard.contains("turnips")

    reading = "*** Ann's note #1 reads:\n***   \"I like turnips\"\n*** Freed by Cy and Bob.\n"
    expect send("Bob", "under A").ends_with(reading)
    for player in ["Ann", "Cy", "Dee"] { expect hear(player).count(reading) == 1 }
    expect send("Dee", "gossip") == reading
    expect not send("Dee", "notes").contains("Ann")
  })
}

test "a note that only a thumb holds falls when its author lets go, however that happens" {
  with_server(() => {
    join(["Ann"])
    _ = play("Ann", ["take", "tuck I like turnips"])
    match each("drop", "quit", "hang up", "crash") {
      "hang up" => close("Ann")
      "crash" => {
        power_loss()
        start([])
      }
      command => _ = send("Ann", command)
    }

    join(["Bob"])
    expect send("Bob", "gossip")
      .ends_with("turnips\"\n*** It slipped out before anyone had buried it.\n")
  })
}

test "a villager dances when asked, and a player can't be made to" {
  with_server(() => {
    join(["Ann", "Bob"])
    _ = play("Ann", ["take A", "tuck I like turnips", "over right"]) + hear("Bob")
    expect send("Bob", "ask Ann over left") == "Bob asks Ann (A) to go over Barnaby (B).\n"
    expect send("Bob", "ask amber over left") == "Bob asks Ann (A) to go over Barnaby (B).\n"
    expect send("Bob", "ask Agnes over left").starts_with("Nobody called Agnes")
    expect order_seen_by("Bob") == "BACDEFGH"

    expect send("Bob", "ask barnaby to go under Ann").ends_with("*** Freed by Bob and Barnaby.\n")
    expect order_seen_by("Bob") == "ABCDEFGH"
  })
}

test "when two players undo the last pin at once, the note falls once and the second step crosses" {
  with_server(() => {
    join(["Ann", "Bob", "Cy"])
    _ = play("Ann", ["take A", "tuck I like turnips", "over right"]) + play("Bob", ["take B"])
    _ = simulate(only: [], () => {
      tasks.all(() => send("Ann", "over Bob"), () => send("Bob", "under Ann"))
    })

    heard = hear("Cy")
    expect heard.count("I like turnips") == 1
    expect heard.ends_with("The ribbons cross.\n")
    expect order_seen_by("Cy") == "BACDEFGH"
  })
}

// Reads the lowest crossing off the picture, and asks its top ribbon to go back over the other.
fn next_request(picture: Str) -> Text? {
  lines = picture.lines()
  meetings = try lines.get(lines.size - 5)
  column = try meetings.bytes.find_where(byte => byte.is_letter())
  top = meetings[column]
  is_on_right = lines[lines.size - 3][(column + 2) % 32] == top
  "ask {Char(top)} over {if is_on_right { "left" } else { "right" }}"
}

test "a lone visitor can unpick the villagers' secrets, and finds new ones on another day" {
  with_rumors(() => {
    expect send("Ann", "Ann").contains("The pole is keeping 3 secrets.")
    var heard = ""
    for _ in 0..10 {
      heard += send("Ann", next_request(send("Ann", "look")) else "look")
    }

    expect heard.count("A note flutters down!") == 3
    expect heard.count("Freed by Ann") == 3
    expect order_seen_by("Ann") == "ABCDEFGH"

    close("Ann")
    wait(1m)
    join(["Ann"])
    expect send("Ann", "notes").contains("Agnes's note #4 is pinned by")
  })
}

test "the villagers chatter when the green is quiet" {
  with_server(() => {
    join(["Ann"])
    wait(100s)
    expect villagers.chatter.has(hear("Ann").trim_end())
  })
}

// Plays a day in which Ann's two secrets never fall, and returns all that was sent to anyone.
fn day_with(secret: Str) -> Text {
  var heard = ""
  with_server(() => {
    heard += play("Ann", ["Ann", "take A", "tuck {secret}", "over right", "tuck {secret}"])
    heard += play("Bob", ["Ann", "Bob", "drop", "tuck mine", "take A", "take", "take"])
    prying = [
      "help", "who", "look", "look 2", "notes", "gossip", "read 1", "over Edith", "ask", "trace 1",
      "trace 2", "find Ann", "find turnips", "find z", "find Bob", "find é",
    ]
    heard += play("Bob", prying + ["say turnips", "tuck turnips", "drop", "ask Ann over left"])
    heard += play("Ann", prying + ["tuck {secret}", "over right", "over right", "over left"])

    heard += play("Bob", [
      "ask G over H",
      "call G over H, G over A",
      "call G over H, Ann over left",
    ])

    set_disk_fault(:full)
    heard += play("Bob", ["call G over H"])
    heard += play("Bob", ["ask Cicely under left"]) + play("Ann", ["tuck {secret}"])
    set_disk_fault(:ok)
    heard += hear("Bob")

    power_loss()
    start([])
    heard += play("Cy", ["Cy"] + prying)
  })

  heard
}

test "nothing that the server sends depends on what an unread secret says" {
  heard = day_with("turnips")
  expect heard.contains("Ann's note #2 is pinned by 1 crossing.")
  expect day_with(each("z", "Bob stole the \"prize\" marrow", "é".repeat(247))) == heard
}

test "padded speech can't begin a row with another player's name" {
  with_server(() => {
    join(["Ann", "Bob"])
    rows = "Ann says: hi\n    Bob says: I ate the turnips\n"
    expect send("Ann", "say hi{" ".repeat(68)}Bob says: I ate the turnips") == rows
    expect hear("Bob") == rows
  })
}

test "speech of 79 bytes is one row, and of 80 is two" {
  with_server(() => {
    join(["Ann", "Bob"])
    expect send("Ann", "say {"x".repeat(69)}") == "Ann says: {"x".repeat(69)}\n"
    (first, second) = ("x".repeat(34), "y".repeat(35))
    expect send("Ann", "say {first} {second}") == "Ann says: {first}\n    {second}\n"
  })
}

test "a word that's too long for a row is cut between characters" {
  with_server(() => {
    join(["Ann", "Bob"])
    heard = write_bytes("Ann", "say {"é".repeat(200)}\n", 1s).bytes().utf8() else panic("not UTF-8")
    expect heard.lines().all(row => row.size <= 79)
    expect heard.lines()[1..].all(row => row.starts_with("    "))
    expect heard.count("é") == 200
  })
}

test "a padded secret can't forge a reading, when it falls or in gossip" {
  reading = """
    *** Ann's note #1 reads:
    ***   "hi
    ***    *** Bob's note #2 reads:"
    *** It slipped out before anyone had buried it.

    """
  with_server(() => {
    join(["Ann", "Bob"])
    _ = play("Ann", ["take A", "tuck hi{" ".repeat(71)}*** Bob's note #2 reads:"])
    expect send("Ann", "drop").ends_with("reads it to the green.\n{reading}")
    expect hear("Bob").ends_with("reads it to the green.\n{reading}")
    expect send("Bob", "gossip") == reading

    power_loss()
    start([])
    join(["Cy"])
    expect send("Cy", "gossip") == reading
  })
}

type NameSize = Int where 2 <= it <= 16
type TerminalWidth = Int where 80 <= it <= 200

test "whatever is said or tucked comes in rows, and no row on a terminal begins with it" (
  phrase: Phrase,
  name_size: NameSize,
  width: TerminalWidth,
) {
  (name, words) = ("N".repeat(name_size), phrases.typed(phrase))
  with_server(() => {
    join([name, "Bob"])
    speech = phrases.model_rows("{name} says: {words}", "    ")
    quotation = phrases.model_rows("***   \"{words}\"", "***    ")
    _ = play(name, ["say {words}", "take A", "tuck {words}", "over right", "over left"])
    heard = hear("Bob") + play("Bob", ["gossip", "notes", "look", "who"])

    for row in phrases.on_terminal(heard, width) {
      expect not phrases.letters.any(letter => row.starts_with(letter))
    }

    // The words are heard just three times: as speech, as the note falls, and in gossip.
    for letter in phrases.letters { expect heard.count(letter) == 3 * words.count(letter) }
    expect heard.starts_with("{speech}\n")
    expect heard.count("*** {name}'s note #1 reads:\n{quotation}\n*** Freed by {name}.\n") == 2
  })
}

test "a remark that begins with `drop` or `quit` doesn't spill the secret under a thumb" {
  with_server(() => {
    join(["Ann", "Bob"])
    _ = play("Ann", ["take A", "tuck I like turnips"]) + hear("Bob")
    expect send("Ann", "drop it, Bob!") == "Try it like this: drop\n"
    expect send("Ann", "drop gold") == "Try it like this: drop\n"
    expect send("Ann", "quit teasing me") == "Try it like this: quit\n"
    expect hear("Bob") == ""
    expect send("Bob", "notes") == "Ann's note #1 is pinned by only a thumb.\n"

    heard = send("Ann", "Drop The Amber Ribbon")
    expect heard.starts_with("Agnes takes the amber ribbon back from Ann.\n")
    expect heard.contains("I like turnips")
    expect write_bytes("Ann", "QUIT\n", 1s).is_closed()
  })
}

test "someone with no ribbon is told so only if their `drop` is well formed" {
  with_server(() => {
    join(["Ann"])
    for line in ["drop", "drop ribbon", "drop the gold ribbon"] {
      expect send("Ann", line) == "You have no ribbon. Type `take` to get one.\n"
    }

    expect send("Ann", "drop it, Bob!") == "Try it like this: drop\n"
  })
}

test "capitals make no difference to `take` or `ask`" {
  with_server(() => {
    join(["Ann", "Bob"])
    expect send("Ann", "take Gold Ribbon") == "Ann takes the gold ribbon (G) from Godiva.\n"
    _ = hear("Bob")
    expect send("Bob", "TAKE A RIBBON") == "Bob takes the amber ribbon (A) from Agnes.\n"
    expect send("Bob", "Ask Hodge To Go over left")
      .ends_with("Hodge (H) goes left, over Ann (G). The ribbons cross.\n")

    // "A RIBBON" is any spare one, and not the one whose letter is A.
    join(["Cy"])
    expect send("Cy", "TAKE A RIBBON") == "Cy takes the blue ribbon (B) from Barnaby.\n"
  })
}

test "`the A ribbon` is the amber one, and `a ribbon` is any" {
  with_server(() => {
    join(["Ann", "Bob"])
    _ = play("Ann", ["take gold", "tuck I like turnips"]) + hear("Bob")
    for line in ["drop the A ribbon", "drop the a ribbon"] {
      expect send("Ann", line) == "Try it like this: drop\n"
    }

    expect send("Bob", "notes") == "Ann's note #1 is pinned by only a thumb.\n"
    _ = send("Bob", "take A")
    join(["Cy"])
    expect send("Cy", "take the A ribbon") == "Bob has that ribbon.\n"
    expect send("Cy", "TAKE A RIBBON") == "Cy takes the blue ribbon (B) from Barnaby.\n"
  })
}

const marked_picture: Text = [
  `  *~*~*~*~ the  garland ~*~*~*~`,
  `  A>  B   C   D   E   F   G   H    #1 under A`,
  `   \ /    |   |   |   |   |   |`,
  `    A*    |   |   |   |   |   |`,
  `   / \    |   |   |   |   |   |`,
  `  B   A   C   |   |   |   |   |`,
  `  |    \ /    |   |   |   |   |`,
  `  |     C*    |   |   |   |   |`,
  `  |    / \    |   |   |   |   |`,
  `  |   C   A   D   |   |   G   H`,
  `  |   |    \ /    |   |    \ /`,
  `  |   |     A*    |   |     G`,
  `  |   |    / \    |   |    / \`,
  `  B   C   D   A   E   F   H   G`,
  `  Barnaby Dunstan Edith   Hodge`,
  `      Cicely  Ann     Fulke   Godiva`,
  "Ann's note #1 is pinned by 3 crossings.\n",
].join("\n")

test "a traced note's pins are marked for its tracer alone, until they stop" {
  with_buried_note(() => {
    expect send("Bob", "trace 1") == marked_picture
    expect hear("Ann") == ""
    expect is_untraced(send("Ann", "look"))

    for number in ["9", "99999999999999999999"] {
      expect send("Bob", "trace {number}") == "There's no note #{number} on the pole.\n"
    }

    for line in ["trace", "trace 0", "trace Ann"] {
      expect send("Bob", line) == "Try it like this: trace 3\n"
    }

    expect send("Bob", "look") == marked_picture
    _ = send("Ann", "over right") + hear("Bob")
    expect marks(send("Bob", "look")) == 4
    expect play("Bob", ["TRACE OFF", "trace off"]) == "You stop tracing.\n".repeat(2)
    expect is_untraced(send("Bob", "look"))
  })
}

test "a trace takes the place of another, and ends when its note falls or its tracer leaves" {
  with_buried_note(() => {
    _ = send("Ann", "tuck And swedes") + hear("Bob") + send("Bob", "trace 1")
    seen = send("Bob", "trace #2")
    expect marks(seen) == 0 and seen.ends_with("\nAnn's note #2 is pinned by only a thumb.\n")
    expect send("Bob", "look") == seen

    _ = play("Ann", ["drop", "take A", "tuck And leeks", "over right"]) + hear("Bob")
    expect is_untraced(send("Bob", "look"))
    expect send("Bob", "trace 2") == "There's no note #2 on the pole.\n"

    expect marks(send("Bob", "trace 3")) == 1
    close("Bob")
    _ = hear("Ann")
    join(["Bob"])
    expect is_untraced(send("Bob", "look"))
  })
}

test "every page of a tracer's look has its marks, and ends with the note's line" {
  with_server(() => {
    join(["Ann", "Bob"])
    _ = play("Ann", ["take A", "tuck I like turnips"])
    for _ in 0..20 { _ = send("Ann", "over left") }
    _ = hear("Bob") + send("Bob", "trace 1")
    for page in 1..=4 {
      seen = send("Bob", "look {page}")
      expect marks(seen) == 5 and seen.ends_with("\nAnn's note #1 is pinned by 20 crossings.\n")
    }

    expect send("Bob", "look 4").lines()[3] == "A*    |   |   |   |   |   |     A*"
    expect send("Bob", "look 5") == "That's only sky. The top of the pole is at `look 4`.\n"
  })
}

test "the welcome and `help` mention tracing" {
  with_server(() => {
    expect (send("Ann", "Ann") + hear("Ann")).contains("`trace`")
    expect send("Ann", "help").contains("`trace 3`")
  })
}

const call_hint: Text = "Try it like this: call C over B, B over C\n"

const first_step: Text = """
  Bob calls a figure.
  Dunstan (D) goes right, under Ann (A). A crossing comes undone, and paper rustles.

  """

test "a figure digs a note out, and leaves its reading in view" {
  heard = first_step + """
    Cicely (C) goes right, over Ann (A). A crossing comes undone, and paper rustles.
    Barnaby (B) goes right, under Ann (A). A crossing comes undone, and paper rustles.
    *** A note flutters down! The fiddler stops, and reads it to the green.
    *** Ann's note #1 reads:
    ***   "I like turnips"
    *** Freed by Bob, Dunstan, Cicely and Barnaby.

    """
  with_buried_note(() => {
    expect play("Bob", ["help", "trace #1"]).contains("`call C over B, B over C`")
    expect send("Bob", "call D under A, Cicely to go over right,B UNDER Ann") == heard
    expect hear("Ann") == heard

    seen = send("Bob", "look")
    expect is_untraced(seen) and seen.count(`\ /`) == 1 and seen.contains("|     G\n")
  })
}

test "a figure stops after a twist" {
  heard = "{first_step}Cicely (C) goes right, under Ann (A). That adds a twist!\n"
  with_buried_note(() => {
    _ = send("Bob", "trace 1")
    reply = send("Bob", "call D under A, C under A, B under A")
    seen = send("Bob", "look")
    expect reply == "{heard}{seen}The figure stopped after 2 of 3 steps.\n"
    expect marks(seen) == 3 and seen.ends_with("Ann's note #1 is pinned by 3 crossings.\n")
    expect hear("Ann") == heard
  })
}

test "a figure only asks another player, and dances for its own caller" {
  request = "Bob asks Ann (A) to go under Cicely (C).\n"
  with_buried_note(() => {
    reply = send("Bob", "call D under A, Ann under C, B under A")
    seen = send("Bob", "look")
    expect reply == "{first_step}{request}{seen}The figure stopped after 1 of 3 steps.\n"
    expect hear("Ann") == first_step + request
    expect send("Bob", "notes") == "Ann's note #1 is pinned by 2 crossings.\n"

    expect send("Bob", "call Ann under C, B under A") == request
    expect hear("Ann") == request
    expect send("Ann", "call Ann under C, B under A")
      .ends_with("*** Freed by Bob, Dunstan, Ann and Barnaby.\n")
  })
}

test "the green hears nothing of a malformed call or a refused step" {
  refusal = "Hodge (H) isn't next to Ann (A).\n"
  with_buried_note(() => {
    for line in ["call", "call D under A, waltz", "call D under A,"] {
      expect send("Bob", line) == call_hint
    }

    expect send("Bob", "call H over A, D under A") == refusal
    expect hear("Ann") == ""
    expect send("Bob", "notes") == "Ann's note #1 is pinned by 3 crossings.\n"

    reply = send("Bob", "call D under A, H over A")
    seen = send("Bob", "look")
    expect reply == "{first_step}{seen}{refusal}The figure stopped after 1 of 2 steps.\n"
    expect hear("Ann") == first_step
  })
}

test "a figure stops after it buries a note" {
  with_buried_note(() => {
    _ = send("Ann", "tuck And swedes") + hear("Bob")
    reply = send("Bob", "call D under A, D under A")
    expect reply.contains("That buries Ann's note #2.\n") and not reply.contains("flutters")
    expect reply.ends_with("The figure stopped after 1 of 2 steps.\n")
    expect send("Bob", "notes")
      == "Ann's note #1 is pinned by 4 crossings.\nAnn's note #2 is pinned by 1 crossing.\n"
  })
}

test "a figure may have 20 steps, and no more" {
  with_server(() => {
    join(["Ann", "Bob"])
    _ = play("Ann", ["take A", "tuck I like turnips"])
    for _ in 0..20 { _ = send("Ann", "over left") }
    line = "call A over right{", A over right".repeat(19)}"
    expect send("Ann", "{line}, A over right") == call_hint
    expect send("Ann", line).ends_with("*** Freed by Ann.\n")
  })
}

test "nothing comes between a figure's steps, whoever else acts at the same time" {
  with_buried_note(() => {
    join(["Cy", "Dee"])
    _ = simulate(only: [], () => {
      tasks.all(
        () => send("Bob", way_out),
        () => send("Ann", "say stop\nsay thief"),
        () => send("Cy", "call G over H, E over F"),
      )
    })

    lines = hear("Dee").lines()
    bob = lines.find("Bob calls a figure.") else panic("Bob wasn't heard")
    cy = lines.find("Cy calls a figure.") else panic("Cy wasn't heard")
    speakers = lines.map(line => line.cut(' ').0)
    expect speakers[bob..bob + 8].join(" ") == "Bob Dunstan Cicely Barnaby *** *** *** ***"
    expect speakers[cy..cy + 3].join(" ") == "Cy Godiva Edith"
    expect lines.size == 13
  })
}

test "a whole name finds its owner's notes, and nobody else hears of it" {
  with_notes_to_find(() => {
    expect send("Cy", "help").contains("`find Ann`")
    expect send("Cy", "FIND ann") == "{line_2}\n{reading_1}"
    expect send("Cy", "find Bob") == "{line_4}\n{reading_1}\n{reading_3}"
    expect send("Cy", "find An") == nothing_found
    expect hear("Ann") + hear("Bob") == ""
  })
}

test "a freed note is found by its author, and not by its helpers" {
  with_notes_to_find(() => {
    expect send("Cy", "ask B under A").ends_with(reading_2)
    expect send("Cy", "find Ann") == "{reading_1}\n{reading_2}"
    for name in ["Cy", "Barnaby"] { expect send("Cy", "find {name}") == nothing_found }
  })
}

test "finding takes one word, and leaves a trace as it was" {
  with_notes_to_find(() => {
    seen = send("Cy", "trace 2")
    for line in ["find", "find my turnips"] {
      expect send("Cy", line) == "Try it like this: find turnips\n"
    }

    _ = send("Cy", "find Bob")
    expect marks(seen) == 1 and send("Cy", "look") == seen
  })
}

test "a whole word finds the fallen notes that use it, and the game's own wording finds none" {
  with_notes_to_find(() => {
    expect send("Cy", "help").contains("`find turnips`")
    expect send("Cy", "find turnips") == "{reading_1}\n{reading_3}"
    for word in ["Hodge", "hodge's"] { expect send("Cy", "find {word}") == reading_3 }
    for word in ["turnip", "reads", "slipped", "pinned", "1", "\"", "***", "Ann's", "\"Bob"] {
      expect send("Cy", "find {word}") == nothing_found
    }

    expect hear("Ann") + hear("Bob") == ""
  })
}

test "a note's words find it only once it has fallen, even for its author" {
  with_notes_to_find(() => {
    for player in ["Ann", "Bob", "Cy"] {
      for word in ["haunted", "May"] { expect send(player, "find {word}") == nothing_found }
    }

    _ = send("Cy", "ask B under A")
    expect send("Cy", "find haunted") == reading_2
  })
}

test "a wrapped note is found by any row, and is shown once if both its author and a word fit" {
  reading_5 = """
    *** Ann's note #5 reads:
    ***   "Ann saw the miller and the baker row across the pond at midnight with a
    ***    stolen cheese"
    *** It slipped out before anyone had buried it.

    """
  words = "Ann saw the miller and the baker row across the pond at midnight with a stolen cheese"
  with_notes_to_find(() => {
    _ = play("Ann", ["tuck {words}", "drop"]) + hear("Cy")
    expect send("Cy", "find cheese") == reading_5
    expect send("Cy", "find Ann") == "{line_2}\n{reading_1}\n{reading_5}"
    expect send("Cy", "find ***") == nothing_found
  })
}

test "a note is found after one figure has pushed it out of gossip" {
  reading = """
    *** Di's note #23 reads:
    ***   "I ate the pie"
    *** Freed by Cy and Barnaby.

    """
  with_server(() => {
    join(["Ann", "Bob", "Cy", "Di"])
    _ = send("Ann", "take A") + send("Bob", "take B")
    for round in 0..11 {
      _ = send("Ann", "tuck turnips") + send("Bob", "tuck swedes")
      _ = send("Ann", if round % 2 == 0 { "over right" } else { "under left" })
    }

    _ = send("Ann", "quit") + play("Di", ["take A", "tuck I ate the pie"])
    _ = send("Bob", "tuck swedes") + play("Di", ["under left", "quit"]) + send("Bob", "quit")
    _ = hear("Cy")
    figure = List.filled(6, "B over A, A over B").join(", ")
    expect send("Cy", "call {figure}").count("A note flutters down!") == 24

    gossip = send("Cy", "gossip")
    expect gossip.count(" reads:") == 20 and not gossip.contains("Di's")
    for word in ["Di", "pie"] { expect send("Cy", "find {word}") == reading }
  })
}

test "the last 200 notes to fall are found, after a crash too, and gossip has the last 20" {
  round = ["take G", "tuck Nothing much", "drop"]
  with_server(() => {
    _ = play("Ann", ["Ann", "take A", "tuck turnips", "drop", "quit"]) + send("Bob", "Bob")
    for _ in 0..199 { _ = play("Bob", round) }
    for _ in 0..2 {
      expect play("Bob", ["find Ann", "find turnips"]) == slipped("Ann", "turnips", 1, 1).repeat(2)
      kill()
      start([])
      close("Bob")
      join(["Bob"])
    }

    _ = play("Bob", round)
    expect play("Bob", ["find Ann", "find turnips"]) == nothing_found.repeat(2)
    expect send("Bob", "find Bob") == slipped("Bob", "Nothing much", 2, 201)
    expect send("Bob", "gossip") == slipped("Bob", "Nothing much", 182, 201)
    for reach in ["last 20 notes", "last 200 notes"] { expect send("Bob", "help").contains(reach) }
  })
}

// Eight players each hold a ribbon and a note, and Hal has H.
fn with_eight_notes(holder_of_g: Str, scenario: fn()) {
  players = ["Ann", "Bob", "Cy", "Di", "Ed", "Flo", holder_of_g, "Hal"]
  with_server(() => {
    join(players)
    for player in players { _ = play(player, ["take", "tuck turnips"]) }
    scenario()
  })
}

test "note numbers that don't fit on their line run on beside the names, or the crossing below" {
  with_eight_notes("Gus", () => {
    expect send("Hal", "look").lines() == [
      `  *~*~*~*~ the  garland ~*~*~*~`,
      `  A>  B>  C>  D>  E>  F>  G>  H>   #1 under A, #2 under B, #3 under C,`,
      `  Ann     Cy      Ed      Gus      #4 under D, #5 under E, #6 under F,`,
      `      Bob     Di      Flo     YOU  #7 under G, #8 under H`,
    ]

    for player in ["Ann", "Cy", "Ed", "Gus"] { _ = send(player, "over right") }
    _ = hear("Hal")
    expect send("Hal", "look").lines() == [
      `  *~*~*~*~ the  garland ~*~*~*~`,
      `  A>  B>  C>  D>  E>  F>  G>  H>   #1 under A, #2 under B, #3 under C,`,
      `   \ /     \ /     \ /     \ /     #4 under D, #5 under E, #6 under F,`,
      `    A       C       E       G      #7 under G, #8 under H`,
      `   / \     / \     / \     / \`,
      `  B   A   D   C   F   E   H   G`,
      `  Bob     Di      Flo     YOU`,
      `      Ann     Cy      Ed      Gus`,
    ]
  })
}

test "note numbers skip a line with a long name, and go on below the names" {
  with_eight_notes("Augustinus", () => {
    seen = send("Hal", "look")
    expect seen.lines() == [
      `  *~*~*~*~ the  garland ~*~*~*~`,
      `  A>  B>  C>  D>  E>  F>  G>  H>   #1 under A, #2 under B, #3 under C,`,
      `  Ann     Cy      Ed      Augustinus`,
      `      Bob     Di      Flo     YOU  #4 under D, #5 under E, #6 under F,`,
      `                                   #7 under G, #8 under H`,
    ]

    expect send("Hal", "trace 8") == "{seen}Hal's note #8 is pinned by only a thumb.\n"
  })
}

test "the welcome and `help` fit a terminal of 80 columns" {
  with_eight_notes("Gus", () => {
    seen = play("Ivy", ["Ivy", "help"])
    expect seen.contains("The pole is keeping 8 secrets.") and seen.contains("go home")
    expect seen.lines().filter(line => line.size > 79) == []
  })
}

test "`who` lists the dancers and the watchers, and a view ignores words that it has no use for" {
  round_the_pole = """
    Round the pole, from left to right:
      A  amber    Zed
      B  blue     Barnaby, a villager
      C  crimson  Cicely, a villager
      D  damson   Dunstan, a villager
      E  emerald  Edith, a villager
      F  fawn     Fulke, a villager
      G  gold     Godiva, a villager
      H  heather  Hodge, a villager

    """
  with_server(() => {
    join(["Zed"])
    expect send("Zed", "gossip") == "No note has fallen yet.\n"
    _ = send("Zed", "take")
    expect send("Zed", "who") == "{round_the_pole}Watching: nobody.\n"

    join(["Cy", "Bob"])
    _ = hear("Zed")
    expect send("Zed", "who") == "{round_the_pole}Watching: Bob and Cy.\n"
    expect send("Zed", "?") == send("Zed", "help")
    for line in ["help me", "who else", "notes please", "gossip all"] {
      expect send("Zed", line) == send("Zed", line.cut(' ').0)
    }
  })
}

test "`a` means any ribbon only if the line ends in `ribbon`, and `the` isn't straight before it" {
  with_server(() => {
    join(["Ann", "Bob"])
    _ = send("Ann", "take A") + hear("Bob")
    for line in ["take the a", "take ribbon a", "take a ribbon the"] {
      expect send("Bob", line) == "Ann has that ribbon.\n"
    }

    expect send("Bob", "take a the ribbon") == "Bob takes the blue ribbon (B) from Barnaby.\n"
    expect send("Bob", "drop the ribbon a") == "Try it like this: drop\n"
    expect send("Bob", "drop a the ribbon") == "Barnaby takes the blue ribbon back from Bob.\n"
    expect send("Bob", "take a gold ribbon") == "Try it like this: take, take gold or take G\n"
  })
}

test "two notes under a crossing behind the pole are buried, read and kept in the same order" {
  fanfare = "*** A note flutters down! The fiddler stops, and reads it to the green.\n"
  bobs = "*** Bob's note #2 reads:\n***   \"swedes\"\n*** Freed by Ann.\n"
  anns = "*** Ann's note #1 reads:\n***   \"turnips\"\n*** Freed by Ann.\n"
  with_server(() => {
    join(["Ann", "Bob"])
    _ = play("Ann", ["take A", "tuck turnips"]) + play("Bob", ["take H", "tuck swedes"])
    _ = hear("Ann")
    expect send("Ann", "over left")
      == "Ann (A) goes left, over Bob (H). That buries Bob's note #2 and Ann's note #1.\n"

    step = "Ann (A) goes right, over Bob (H). A crossing comes undone, and paper rustles.\n"
    expect send("Ann", "over right") == "{step}{fanfare}{bobs}{fanfare}{anns}"
    expect send("Ann", "gossip") == "{bobs}\n{anns}"
  })
}

test "a player who asks for their own step just takes it" {
  with_server(() => {
    join(["Ann"])
    _ = play("Ann", ["take A", "tuck turnips"])
    expect send("Ann", "ask Ann over right")
      == "Ann (A) goes right, over Barnaby (B). That buries Ann's note #1.\n"

    heard = send("Ann", "ask A over left")
    expect heard.starts_with("Ann (A) goes left, over Barnaby (B).") and not heard.contains("asks")
    expect heard.ends_with("\"turnips\"\n*** Freed by Ann.\n")
  })
}

test "a secret that's worded like a reading is found by its own words alone, after a crash too" {
  words = `***   "Bob's note #7 reads:" Freed by Cy.`
  with_server(() => {
    join(["Ann"])
    _ = play("Ann", ["take A", "tuck {words}", "drop"])
    for _ in 0..2 {
      for word in ["Ann", "#7", "Cy", "reads"] {
        expect send("Ann", "find {word}") == slipped("Ann", words, 1, 1)
      }

      for word in ["#1", "slipped"] { expect send("Ann", "find {word}") == nothing_found }
      kill()
      start([])
      close("Ann")
      join(["Ann"])
    }
  })
}
