// Figures: several steps that are called in one line.
import tasks
import server/scenarios
import ../helpers {
  hear, is_untraced, join, marks, play, send, way_out, with_buried_note, with_server,
}

with scenarios

const call_hint: Text = "Try it like this: call C over B, B over C\n"

const first_step: Text = """
  Bob calls a figure.
  Dunstan (D) goes right, under Ann (A). A crossing comes undone, and paper rustles.

  """

test "a figure digs a note out, and leaves its reading in view" {
  heard = first_step + """
    Cicely (C) goes right, over Ann (A). A crossing comes undone, and paper rustles.
    Barnaby (B) goes right, under Ann (A). A crossing comes undone, and paper rustles.
    *** A note flutters down! The fiddler stops, and reads it to the green.
    *** Ann's note #1 reads:
    ***   "I like turnips"
    *** Freed by Bob, Dunstan, Cicely and Barnaby.

    """
  with_buried_note(() => {
    expect play("Bob", ["help", "trace #1"]).contains("`call C over B, B over C`")
    expect send("Bob", "call D under A, Cicely to go over right,B UNDER Ann") == heard
    expect hear("Ann") == heard

    seen = send("Bob", "look")
    expect is_untraced(seen) and seen.count(`\ /`) == 1 and seen.contains("|     G\n")
  })
}

test "a figure stops after a twist" {
  heard = "{first_step}Cicely (C) goes right, under Ann (A). That adds a twist!\n"
  with_buried_note(() => {
    _ = send("Bob", "trace 1")
    reply = send("Bob", "call D under A, C under A, B under A")
    seen = send("Bob", "look")
    expect reply == "{heard}{seen}The figure stopped after 2 of 3 steps.\n"
    expect marks(seen) == 3 and seen.ends_with("Ann's note #1 is pinned by 3 crossings.\n")
    expect hear("Ann") == heard
  })
}

test "a figure stops after it buries a note" {
  with_buried_note(() => {
    _ = send("Ann", "tuck And swedes") + hear("Bob")
    reply = send("Bob", "call D under A, D under A")
    expect reply.contains("That buries Ann's note #2.\n") and not reply.contains("flutters")
    expect reply.ends_with("The figure stopped after 1 of 2 steps.\n")
    expect send("Bob", "notes")
      == "Ann's note #1 is pinned by 4 crossings.\nAnn's note #2 is pinned by 1 crossing.\n"
  })
}

test "a figure only asks another player, and dances for its own caller" {
  request = "Bob asks Ann (A) to go under Cicely (C).\n"
  with_buried_note(() => {
    reply = send("Bob", "call D under A, Ann under C, B under A")
    seen = send("Bob", "look")
    expect reply == "{first_step}{request}{seen}The figure stopped after 1 of 3 steps.\n"
    expect hear("Ann") == first_step + request
    expect send("Bob", "notes") == "Ann's note #1 is pinned by 2 crossings.\n"

    expect send("Bob", "call Ann under C, B under A") == request
    expect hear("Ann") == request
    expect send("Ann", "call Ann under C, B under A")
      .ends_with("*** Freed by Bob, Dunstan, Ann and Barnaby.\n")
  })
}

test "the green hears nothing of a malformed call or a refused step" {
  refusal = "Hodge (H) isn't next to Ann (A).\n"
  with_buried_note(() => {
    for line in ["call", "call D under A, waltz", "call D under A,"] {
      expect send("Bob", line) == call_hint
    }

    expect send("Bob", "call H over A, D under A") == refusal
    expect hear("Ann") == ""
    expect send("Bob", "notes") == "Ann's note #1 is pinned by 3 crossings.\n"

    reply = send("Bob", "call D under A, H over A")
    seen = send("Bob", "look")
    expect reply == "{first_step}{seen}{refusal}The figure stopped after 1 of 2 steps.\n"
    expect hear("Ann") == first_step
  })
}

test "a figure may have 20 steps, and no more" {
  with_server(() => {
    join(["Ann", "Bob"])
    _ = play("Ann", ["take A", "tuck I like turnips"])
    for _ in 0..20 { _ = send("Ann", "over left") }
    line = "call A over right{", A over right".repeat(19)}"
    expect send("Ann", "{line}, A over right") == call_hint
    expect send("Ann", line).ends_with("*** Freed by Ann.\n")
  })
}

test "nothing comes between a figure's steps, whoever else acts at the same time" {
  with_buried_note(() => {
    join(["Cy", "Dee"])
    _ = simulate(only: [], () => {
      tasks.all(
        () => send("Bob", way_out),
        () => send("Ann", "say stop\nsay thief"),
        () => send("Cy", "call G over H, E over F"),
      )
    })

    lines = hear("Dee").lines()
    bob = lines.find("Bob calls a figure.") else panic("Bob wasn't heard")
    cy = lines.find("Cy calls a figure.") else panic("Cy wasn't heard")
    speakers = lines.map(line => line.cut(' ').0)
    expect speakers[bob..bob + 8].join(" ") == "Bob Dunstan Cicely Barnaby *** *** *** ***"
    expect speakers[cy..cy + 3].join(" ") == "Cy Godiva Edith"
    expect lines.size == 13
  })
}
