// What's kept when the server stops or crashes, or its disk fails.
import server/scenarios { checkpoint, close, power_loss, send_sigterm, set_disk_fault, start, wait }
import ../helpers {
  hear, join, line_2, order_seen_by, play, reading_1, reading_3, send, way_out, with_buried_note,
  with_notes_to_find, with_server,
}

with scenarios

test "a shutdown doesn't wait for an idle visitor" {
  with_server(() => {
    join(["Ann"])
    since = checkpoint()
    send_sigterm()
    expect since.exit_codes() == [0]
    expect hear("Ann") == "The fiddler packs up. The braid will keep.\n"
  })
}

// ## Crashes

test "the braid outlasts a power cut, and the villagers take the ribbons back" {
  with_server(() => {
    join(["Ann"])
    for line in ["take", "over right", "under right"] { _ = send("Ann", line) }
    power_loss()
    start([])
    close("Ann")
    join(["Ann"])
    expect order_seen_by("Ann") == "BCADEFGH"
    expect send("Ann", "who").contains("Agnes, a villager")
  })
}

test "all 20 steps of a figure outlast a crash" {
  with_server(() => {
    join(["Ann", "Bob"])
    _ = play("Ann", ["take A", "tuck I like turnips"])
    for _ in 0..20 { _ = send("Ann", "over left") }
    expect send("Ann", "call A over right{", A over right".repeat(19)}")
      .ends_with("*** Freed by Ann.\n")

    power_loss()
    start([])
    join(["Cy"])
    expect send("Cy", "look").contains("~\n  A   B   C   D   E   F   G   H\n  Agnes")
    expect send("Cy", "notes").starts_with("The pole has no secrets.")
  })
}

test "notes and gossip are there to be found after a crash" {
  reading_4 = """
    *** Bob's note #4 reads:
    ***   "I hate May"
    *** It slipped out before anyone had buried it.

    """
  with_notes_to_find(() => {
    power_loss()
    start([])
    join(["Dee"])
    expect send("Dee", "find Ann") == "{line_2}\n{reading_1}"
    expect send("Dee", "find Bob") == "{reading_1}\n{reading_3}\n{reading_4}"
  })
}

test "whatever fails, a secret is either still pinned or has fallen, and what was announced is kept" {
  with_server(() => {
    join(["Ann"])
    _ = play("Ann", ["take A", "tuck I like turnips", "over right"])
    heard = simulate(() => send("Ann", "over left"))

    join(["Bob"])
    has_fallen = send("Bob", "gossip").contains("turnips")
    expect send("Bob", "notes").contains("Ann's note") == not has_fallen
    expect order_seen_by("Bob") == if has_fallen { "ABCDEFGH" } else { "BACDEFGH" }
    expect has_fallen or not heard.contains("turnips")
  })
}

test "whatever fails, all of a figure's steps are kept or none, and all if any was announced" {
  with_buried_note(() => {
    heard = simulate(() => send("Bob", way_out))

    join(["Cy"])
    if send("Cy", "gossip").contains("turnips") {
      expect order_seen_by("Cy") == "ABCDEFHG"
    } else {
      expect send("Cy", "notes").ends_with("Ann's note #1 is pinned by 3 crossings.\n")
      expect not heard.contains("calls a figure") and not heard.contains("goes right")
    }
  })
}

// ## A full disk

test "nothing is announced while the disk is full, and a departure is completed afterward" {
  with_server(() => {
    join(["Ann", "Bob"])
    _ = play("Ann", ["take A", "tuck I like turnips"]) + hear("Bob")
    set_disk_fault(:full)
    expect send("Ann", "over right").contains("couldn't save that, so nothing happened")
    close("Ann")
    expect hear("Bob") == ""
    expect order_seen_by("Bob") == "ABCDEFGH"

    set_disk_fault(:ok)
    wait(10s)
    heard = hear("Bob")
    expect heard.starts_with("Ann wanders off.")
    expect heard.count("I like turnips") == 1
  })
}

test "a note falls after its author hangs up, however long the disk has been failing" {
  with_server(() => {
    join(["Ann", "Bob"])
    _ = play("Ann", ["take A", "tuck I like turnips"]) + hear("Bob")
    set_disk_fault(:full)
    close("Ann")
    wait(each(1m, 20m))
    expect not hear("Bob").contains("turnips")

    set_disk_fault(:ok)
    wait(10s)
    heard = hear("Bob")
    expect heard.count("Ann wanders off.") == 1 and heard.count("I like turnips") == 1
    expect not send("Bob", "who").contains("Ann")
  })
}
