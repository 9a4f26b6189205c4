// Who dozes off and when, and what keeps a player awake.
import server/scenarios { move_clock, wait }
import ../helpers { hear, join, play, send, with_notes_to_find, with_server }

with scenarios

test "a player who dozes off loses their ribbon, and one who keeps talking doesn't" {
  with_server(() => {
    join(["Ann", "Bob"])
    _ = play("Ann", ["take A", "tuck I like turnips"]) + play("Bob", ["take B"])
    wait(9m)
    expect not send("Bob", "say still here").contains("dozed")

    wait(2m)
    heard = hear("Bob")
    expect heard.contains("Ann has dozed off.\nAgnes takes the amber ribbon back from Ann.\n")
    expect heard.contains("I like turnips")
    expect not heard.contains("Bob has dozed")
    expect send("Ann", "take").ends_with("Ann takes the amber ribbon (A) from Agnes.\n")
  })
}

test "setting the machine's clock forward doesn't spill a fresh secret" {
  with_server(() => {
    join(["Ann"])
    _ = play("Ann", ["take A", "tuck I like turnips"])
    move_clock(1h)
    wait(1m)
    expect not hear("Ann").contains("turnips")
  })
}

type ClockShift = Int where -2_000 <= it <= 2_000  // in minutes

test "a player dozes off after ten idle minutes, however the machine's clock is set meanwhile" (
  before_acting: ClockShift,
  after_acting: ClockShift,
) {
  with_server(() => {
    join(["Ann"])
    move_clock(1m * before_acting)
    _ = play("Ann", ["take A", "tuck I like turnips"])
    move_clock(1m * after_acting)
    wait(595s)
    expect not hear("Ann").contains("dozed")

    wait(50s)  // The villagers look every 45 seconds.
    expect hear("Ann").contains("Ann has dozed off.")
  })
}

test "a call keeps its caller awake, even one that only asks another player" {
  with_server(() => {
    join(["Ann", "Bob"])
    _ = send("Ann", "take A") + send("Bob", "take B")
    wait(9m)
    _ = send("Bob", each("call G over H", "call Ann over left"))
    wait(2m)
    heard = hear("Bob")
    expect heard.contains("Ann has dozed off.") and not heard.contains("Bob has dozed")
  })
}

test "tracing keeps nobody awake" {
  with_server(() => {
    join(["Ann"])
    _ = play("Ann", ["take A", "tuck I like turnips"])
    wait(9m)
    _ = play("Ann", ["trace 1", "trace off"])
    wait(2m)
    expect hear("Ann").contains("Ann has dozed off.")
  })
}

test "finding keeps nobody awake" {
  with_notes_to_find(() => {
    wait(9m)
    _ = send("Ann", "find Ann")
    wait(2m)
    expect hear("Ann").contains("Ann has dozed off.")
  })
}

test "a refused line changes nothing, not even when its player dozes off" {
  line = each(
    "drop it",
    "drop gold",
    "quit it",
    "take",
    "tuck more",
    "over Edith",
    "waltz",
    "call A over E",
  )
  with_server(() => {
    join(["Ann", "Bob"])
    _ = play("Ann", ["take A", "tuck I like turnips"])
    wait(9m)
    _ = hear("Ann") + send("Bob", "say Ann?") + hear("Ann")
    seen = play("Bob", ["who", "look", "notes", "gossip"])
    expect send("Ann", line).lines().size == 1
    expect play("Bob", ["who", "look", "notes", "gossip"]) == seen

    wait(2m)
    expect hear("Bob").contains("Ann has dozed off.")
  })
}
