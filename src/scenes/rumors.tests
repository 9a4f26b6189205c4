// The villagers' own secrets, and their chatter.
import server/scenarios { close, wait }
import ../villagers
import ../helpers { hear, join, order_seen_by, send, with_rumors, with_server }

with scenarios

// Reads the lowest crossing off the picture, and asks its top ribbon to go back over the other.
fn next_request(picture: Str) -> Text? {
  lines = picture.lines()
  meetings = try lines.get(lines.size - 5)
  column = try meetings.bytes.find_where(byte => byte.is_letter())
  top = meetings[column]
  is_on_right = lines[lines.size - 3][(column + 2) % 32] == top
  "ask {Char(top)} over {if is_on_right { "left" } else { "right" }}"
}

test "a lone visitor can unpick the villagers' secrets, and finds new ones on another day" {
  with_rumors(() => {
    expect send("Ann", "Ann").contains("The pole is keeping 3 secrets.")
    var heard = ""
    for _ in 0..10 {
      heard += send("Ann", next_request(send("Ann", "look")) else "look")
    }

    expect heard.count("A note flutters down!") == 3
    expect heard.count("Freed by Ann") == 3
    expect order_seen_by("Ann") == "ABCDEFGH"

    close("Ann")
    wait(1m)
    join(["Ann"])
    expect send("Ann", "notes").contains("Agnes's note #4 is pinned by")
  })
}

test "a first visit goes as in README.md" {
  heard = """
    Ann calls a figure.
    Cicely (C) goes left, over Barnaby (B). A crossing comes undone, and paper rustles.
    Barnaby (B) goes left, over Cicely (C). A crossing comes undone, and paper rustles.
    *** A note flutters down! The fiddler stops, and reads it to the green.
    *** Barnaby's note #3 reads:
    ***   "I have never been to sea. I was once sick on the ferry."
    *** Freed by Ann, Cicely and Barnaby.

    """
  with_rumors(() => {
    expect send("Ann", "Ann").contains("  D   A   B>  C   |   |   H   G    #3 under B\n")
    expect send("Ann", "call C over B, B over C") == heard
  })
}

test "the villagers chatter when the green is quiet" {
  with_server(() => {
    join(["Ann"])
    wait(100s)
    expect villagers.chatter.has(hear("Ann").trim_end())
  })
}
