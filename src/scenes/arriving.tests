// Coming onto the green, and giving a name.
import tasks
import server/scenarios { close, wait, write_bytes, write_bytes_until }
import ../views
import ../helpers { hear, join, paste_and_hang_up, send, with_server }

with scenarios

test "everyone hears who comes, what they say and when they go" {
  with_server(() => {
    join(["Bob"])
    expect hear("Ann").ends_with("What's your name?\n")
    _ = send("Ann", "Ann")
    expect send("Ann", "say hello") == "Ann says: hello\n"
    expect send("Ann", "waltz").starts_with("Nobody knows that dance.")
    expect write_bytes("Ann", "quit\n", 1s).is_closed()
    expect hear("Bob") == "Ann strolls onto the green.\nAnn says: hello\nAnn wanders off.\n"
  })
}

test "a newcomer's lines are answered in turn, though they all come at once" {
  answers = """
    What's your name?
    A name is 2 to 16 letters or digits, and begins with a letter.
    What's your name?
    That name already means someone or something here.
    What's your name?
    A name is 2 to 16 letters or digits, and begins with a letter.
    What's your name?
    Ann strolls onto the green.

      *~*~*~*~ the  garland ~*~*~*~
      A   B   C   D   E   F   G   H
      Agnes   Cicely  Edith   Godiva
          Barnaby Dunstan Fulke   Hodge

    The pole is keeping 0 secrets.
    To see which crossings pin a note, type `trace` and its number.
    Type `take` for a ribbon, `notes` for the mischief, or `help` for the steps.
    The music fades behind you.

    """
  with_server(() => {
    lines = "A\nHodge\nA\u{7}nn\nAnn\nquit\n"
    reply = write_bytes_until("Ann", lines, 5s, so_far => so_far.is_closed())
    expect reply.is_closed() and reply.bytes().utf8_lossy() == views.greeting + answers
  })
}

test "a name is taken until its owner's connection ends" {
  with_server(() => {
    join(["Ann"])
    expect send("other", "aNN").ends_with("something here.\nWhat's your name?\n")
    close("Ann")
    _ = hear("other")
    expect send("other", "aNN").starts_with("aNN strolls onto the green.\n")
  })
}

test "of several who ask for one name at once, one gets it" {
  with_server(() => {
    replies = simulate(only: [], () => tasks.map_index(3, i => send("client-{i}", "Ann")))
    expect replies.count(reply => reply.contains("Ann strolls")) == 1
  })
}

test "a web page can't post its way onto the green, even if it hangs up at once" {
  with_server(() => {
    join(["Bob"])
    paste_and_hang_up("browser", "POST / HTTP/1.1\r\nHost: green\r\n\r\nEve\nsay boo\n")
    expect hear("Bob") == ""
  })
}

// ## The time to give a name

test "someone who gives no name is told why they're let go, and may quit" {
  with_server(() => {
    expect write_bytes("quitter", "quit\n", 1s).is_closed()
    expect send("rambler", "x".repeat(501)).ends_with("That's far too long for a name.\n")
    _ = hear("shy")
    wait(6m)
    expect hear("shy").starts_with("Too shy?")
  })
}

test "pressing Enter doesn't give a newcomer more than five minutes" {
  with_server(() => {
    _ = hear("shy")
    wait(4m)
    expect send("shy", "").ends_with("What's your name?\n")
    wait(2m)
    expect hear("shy").starts_with("Too shy?")
  })
}

// What a newcomer might send in place of a name. The flood takes 94 seconds to get through.
table Stalling | text: Str | times: Int {
  silence      | ""        | 0
  blank_line   | "\n"      | 1
  taken_name   | "Hodge\n" | 1
  part_of_line | "-"       | 1
  flood        | "-\n"     | 500
}

type Dither = List<Stalling> where it.size <= 5

test "whatever a newcomer sends in place of a name, they're let go after five minutes" (
  dither: Dither,
) {
  with_server(() => {
    began = Clock.monotonic()
    _ = hear("shy")
    for stalling in dither {
      expect not write_bytes("shy", stalling.text.repeat(stalling.times), 1s).is_closed()
      wait(55s)
    }

    reply = write_bytes_until("shy", "", 20m, so_far => so_far.is_closed())
    expect reply.bytes().ends_with("Too shy? Come back when you've thought of a name.\n")
    expect 5m <= Clock.monotonic() - began < 5m + 1s
  })
}

test "a name that's given at the last moment is good for as long as its owner stays" {
  with_server(() => {
    _ = hear("Ann")
    wait(298s)
    join(["Ann"])
    wait(6m)
    expect send("Ann", "say still here").ends_with("Ann says: still here\n")
  })
}
