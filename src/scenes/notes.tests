// When a note falls, and that nothing gives it away before then.
import tasks
import server/scenarios { close, power_loss, set_disk_fault, start, write_bytes }
import ../helpers { hear, join, order_seen_by, play, send, with_server }

with scenarios

test "a secret stays unread until its last pin is undone, and then everyone hears it once" {
  with_server(() => {
    join(["Ann", "Bob", "Cy", "Dee"])
    var heard = play("Ann", ["take A", "tuck I like turnips", "tuck and swedes"])
    expect heard.ends_with("Dance over or under someone to bury it.\n")
    heard += play("Ann", ["over right", "under right"])
    expect hear("Dee").contains("Ann (A) has hidden something!")

    heard += play("Cy", ["take C", "under A"])  // the wrong way round
    expect send("Cy", "notes").contains("Ann's note #1 is pinned by 3 crossings.")
    heard += play("Cy", ["under A", "over A", "look", "notes", "gossip", "who"])
    heard += play("Bob", ["take B"]) + hear("Dee") + hear("Ann")
    expect not heard.contains("turnips")

    reading = "*** Ann's note #1 reads:\n***   \"I like turnips\"\n*** Freed by Cy and Bob.\n"
    expect send("Bob", "under A").ends_with(reading)
    for player in ["Ann", "Cy", "Dee"] { expect hear(player).count(reading) == 1 }
    expect send("Dee", "gossip") == reading
    expect not send("Dee", "notes").contains("Ann")
  })
}

test "two notes under a crossing behind the pole are buried, read and kept in the same order" {
  fanfare = "*** A note flutters down! The fiddler stops, and reads it to the green.\n"
  bobs = "*** Bob's note #2 reads:\n***   \"swedes\"\n*** Freed by Ann.\n"
  anns = "*** Ann's note #1 reads:\n***   \"turnips\"\n*** Freed by Ann.\n"
  with_server(() => {
    join(["Ann", "Bob"])
    _ = play("Ann", ["take A", "tuck turnips"]) + play("Bob", ["take H", "tuck swedes"])
    _ = hear("Ann")
    expect send("Ann", "over left")
      == "Ann (A) goes left, over Bob (H). That buries Bob's note #2 and Ann's note #1.\n"

    step = "Ann (A) goes right, over Bob (H). A crossing comes undone, and paper rustles.\n"
    expect send("Ann", "over right") == "{step}{fanfare}{bobs}{fanfare}{anns}"
    expect send("Ann", "gossip") == "{bobs}\n{anns}"
  })
}

test "when two players undo the last pin at once, the note falls once and the second step crosses" {
  with_server(() => {
    join(["Ann", "Bob", "Cy"])
    _ = play("Ann", ["take A", "tuck I like turnips", "over right"]) + play("Bob", ["take B"])
    _ = simulate(only: [], () => {
      tasks.all(() => send("Ann", "over Bob"), () => send("Bob", "under Ann"))
    })

    heard = hear("Cy")
    expect heard.count("I like turnips") == 1
    expect heard.ends_with("The ribbons cross.\n")
    expect order_seen_by("Cy") == "BACDEFGH"
  })
}

// ## Under a thumb

test "a note that only a thumb holds falls when its author lets go, however that happens" {
  with_server(() => {
    join(["Ann"])
    _ = play("Ann", ["take", "tuck I like turnips"])
    match each("drop", "quit", "hang up", "crash") {
      "hang up" => close("Ann")
      "crash" => {
        power_loss()
        start([])
      }
      command => _ = send("Ann", command)
    }

    join(["Bob"])
    expect send("Bob", "gossip")
      .ends_with("turnips\"\n*** It slipped out before anyone had buried it.\n")
  })
}

test "a remark that begins with `drop` or `quit` doesn't spill the secret under a thumb" {
  with_server(() => {
    join(["Ann", "Bob"])
    _ = play("Ann", ["take A", "tuck I like turnips"]) + hear("Bob")
    expect send("Ann", "drop it, Bob!") == "Try it like this: drop\n"
    expect send("Ann", "drop gold") == "Try it like this: drop\n"
    expect send("Ann", "quit teasing me") == "Try it like this: quit\n"
    expect hear("Bob") == ""
    expect send("Bob", "notes") == "Ann's note #1 is pinned by only a thumb.\n"

    heard = send("Ann", "Drop The Amber Ribbon")
    expect heard.starts_with("Agnes takes the amber ribbon back from Ann.\n")
    expect heard.contains("I like turnips")
    expect write_bytes("Ann", "QUIT\n", 1s).is_closed()
  })
}

// ## Secrecy

// Plays a day in which Ann's two secrets never fall, and returns all that was sent to anyone.
fn day_with(secret: Str) -> Text {
  var heard = ""
  with_server(() => {
    heard += play("Ann", ["Ann", "take A", "tuck {secret}", "over right", "tuck {secret}"])
    heard += play("Bob", ["Ann", "Bob", "drop", "tuck mine", "take A", "take", "take"])
    prying = [
      "help", "who", "look", "look 2", "notes", "gossip", "read 1", "over Edith", "ask", "trace 1",
      "trace 2", "find Ann", "find turnips", "find z", "find Bob", "find é",
    ]
    heard += play("Bob", prying + ["say turnips", "tuck turnips", "drop", "ask Ann over left"])
    heard += play("Ann", prying + ["tuck {secret}", "over right", "over right", "over left"])

    heard += play("Bob", [
      "ask G over H",
      "call G over H, G over A",
      "call G over H, Ann over left",
    ])

    set_disk_fault(:full)
    heard += play("Bob", ["call G over H"])
    heard += play("Bob", ["ask Cicely under left"]) + play("Ann", ["tuck {secret}"])
    set_disk_fault(:ok)
    heard += hear("Bob")

    power_loss()
    start([])
    heard += play("Cy", ["Cy"] + prying)
  })

  heard
}

test "nothing that the server sends depends on what an unread secret says" {
  heard = day_with("turnips")
  expect heard.contains("Ann's note #2 is pinned by 1 crossing.")
  expect day_with(each("z", "Bob stole the \"prize\" marrow", "é".repeat(247))) == heard
}
