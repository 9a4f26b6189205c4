// Marking the crossings that pin a note.
import server/scenarios { close }
import ../helpers { hear, is_untraced, join, marks, play, send, with_buried_note, with_server }

with scenarios

const marked_picture: Text = [
  `  *~*~*~*~ the  garland ~*~*~*~`,
  `  A>  B   C   D   E   F   G   H    #1 under A`,
  `   \ /    |   |   |   |   |   |`,
  `    A*    |   |   |   |   |   |`,
  `   / \    |   |   |   |   |   |`,
  `  B   A   C   |   |   |   |   |`,
  `  |    \ /    |   |   |   |   |`,
  `  |     C*    |   |   |   |   |`,
  `  |    / \    |   |   |   |   |`,
  `  |   C   A   D   |   |   G   H`,
  `  |   |    \ /    |   |    \ /`,
  `  |   |     A*    |   |     G`,
  `  |   |    / \    |   |    / \`,
  `  B   C   D   A   E   F   H   G`,
  `  Barnaby Dunstan Edith   Hodge`,
  `      Cicely  Ann     Fulke   Godiva`,
  "Ann's note #1 is pinned by 3 crossings.\n",
].join("\n")

test "a traced note's pins are marked for its tracer alone, until they stop" {
  with_buried_note(() => {
    expect send("Bob", "trace 1") == marked_picture
    expect hear("Ann") == ""
    expect is_untraced(send("Ann", "look"))

    for number in ["9", "99999999999999999999"] {
      expect send("Bob", "trace {number}") == "There's no note #{number} on the pole.\n"
    }

    for line in ["trace", "trace 0", "trace Ann"] {
      expect send("Bob", line) == "Try it like this: trace 3\n"
    }

    expect send("Bob", "look") == marked_picture
    _ = send("Ann", "over right") + hear("Bob")
    expect marks(send("Bob", "look")) == 4
    expect play("Bob", ["TRACE OFF", "trace off"]) == "You stop tracing.\n".repeat(2)
    expect is_untraced(send("Bob", "look"))
  })
}

test "a trace takes the place of another, and ends when its note falls or its tracer leaves" {
  with_buried_note(() => {
    _ = send("Ann", "tuck And swedes") + hear("Bob") + send("Bob", "trace 1")
    seen = send("Bob", "trace #2")
    expect marks(seen) == 0 and seen.ends_with("\nAnn's note #2 is pinned by only a thumb.\n")
    expect send("Bob", "look") == seen

    _ = play("Ann", ["drop", "take A", "tuck And leeks", "over right"]) + hear("Bob")
    expect is_untraced(send("Bob", "look"))
    expect send("Bob", "trace 2") == "There's no note #2 on the pole.\n"

    expect marks(send("Bob", "trace 3")) == 1
    close("Bob")
    _ = hear("Ann")
    join(["Bob"])
    expect is_untraced(send("Bob", "look"))
  })
}

test "every page of a tracer's look has its marks, and ends with the note's line" {
  with_server(() => {
    join(["Ann", "Bob"])
    _ = play("Ann", ["take A", "tuck I like turnips"])
    for _ in 0..20 { _ = send("Ann", "over left") }
    _ = hear("Bob") + send("Bob", "trace 1")
    for page in 1..=4 {
      seen = send("Bob", "look {page}")
      expect marks(seen) == 5 and seen.ends_with("\nAnn's note #1 is pinned by 20 crossings.\n")
    }

    expect send("Bob", "look 4").lines()[3] == "A*    |   |   |   |   |   |     A*"
    expect send("Bob", "look 5") == "That's only sky. The top of the pole is at `look 4`.\n"
  })
}

test "the welcome and `help` mention tracing" {
  with_server(() => {
    expect (send("Ann", "Ann") + hear("Ann")).contains("`trace`")
    expect send("Ann", "help").contains("`trace 3`")
  })
}
