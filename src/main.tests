// These tests run the real main on a simulated network, disk and clock.
import server/scenarios { checkpoint, send_sigterm, write_bytes }

with scenarios

fn with_server(scenario: fn()) {
  scenarios.run(main, settings: ["--listen", "127.0.0.1:8090"], scenario)
}

// Sends a line on the named connection, which stays open, and returns what arrives.
fn send(player: Str, line: Str) -> Text { write_bytes(player, "{line}\n", 1s).bytes().utf8_lossy() }

fn hear(player: Str) -> Text { write_bytes(player, "", 1s).bytes().utf8_lossy() }

test "everyone hears what's said" {
  with_server(() => {
    expect hear("Bob") == ""
    expect send("Ann", "hello") == "Someone says: hello\n"
    expect hear("Bob") == "Someone says: hello\n"
  })
}

test "a line that's too long or isn't plain text goes no further" {
  with_server(() => {
    _ = hear("Bob")
    expect send("Ann", "x".repeat(501)).starts_with("That's too much")
    expect send("Ann", "hi\rBob says: boo") == "Plain text only, please.\n"
    expect send("Ann", "\u{1b}[2J") == "Plain text only, please.\n"
    expect hear("Bob") == ""
  })
}

test "a shutdown doesn't wait for an idle visitor" {
  with_server(() => {
    _ = send("Ann", "hello")
    since = checkpoint()
    send_sigterm()
    expect since.exit_codes() == [0]
    expect hear("Ann") == "The fiddler packs up. The braid will keep.\n"
  })
}
