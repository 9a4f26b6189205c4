// These tests run the real main on a simulated network, disk and clock.
import tasks
import server/scenarios { checkpoint, close, send_sigterm, write_bytes }

with scenarios

fn with_server(scenario: fn()) {
  scenarios.run(main, settings: ["--listen", "127.0.0.1:8090"], scenario)
}

// Sends a line on the named connection, which stays open, and returns what arrives.
fn send(player: Str, line: Str) -> Text { write_bytes(player, "{line}\n", 1s).bytes().utf8_lossy() }

fn hear(player: Str) -> Text { write_bytes(player, "", 1s).bytes().utf8_lossy() }

// Each player's connection has their name. This also skips what they've been sent so far.
fn join(players: [Str]) {
  for player in players {
    expect send(player, player).contains("{player} strolls onto the green.")
  }

  for player in players { _ = hear(player) }
}

test "everyone hears who comes, what they say and when they go" {
  with_server(() => {
    join(["Bob"])
    expect hear("Ann").ends_with("What's your name?\n")
    _ = send("Ann", "Ann")
    expect send("Ann", "say hello") == "Ann says: hello\n"
    expect send("Ann", "waltz").starts_with("Nobody knows that dance.")
    expect write_bytes("Ann", "quit\n", 1s).is_closed()
    expect hear("Bob") == "Ann strolls onto the green.\nAnn says: hello\nAnn wanders off.\n"
  })
}

test "a name is taken until its owner's connection ends" {
  with_server(() => {
    join(["Ann"])
    expect send("other", "aNN").ends_with("something here.\nWhat's your name?\n")
    close("Ann")
    _ = hear("other")
    expect send("other", "aNN").starts_with("aNN strolls onto the green.\n")
  })
}

test "of several who ask for one name at once, one gets it" {
  with_server(() => {
    replies = simulate(only: [], () => tasks.map_index(3, i => send("client-{i}", "Ann")))
    expect replies.count(reply => reply.contains("Ann strolls")) == 1
  })
}

test "a line that's too long or isn't plain text goes no further" {
  with_server(() => {
    join(["Ann", "Bob"])
    expect send("Ann", "x".repeat(501)).starts_with("That's too much")
    expect send("Ann", "say hi\rBob says: boo") == "Plain text only, please.\n"
    expect send("Ann", "say \u{1b}[2J") == "Plain text only, please.\n"
    expect hear("Bob") == ""
  })
}

test "a shutdown doesn't wait for an idle visitor" {
  with_server(() => {
    join(["Ann"])
    since = checkpoint()
    send_sigterm()
    expect since.exit_codes() == [0]
    expect hear("Ann") == "The fiddler packs up. The braid will keep.\n"
  })
}
