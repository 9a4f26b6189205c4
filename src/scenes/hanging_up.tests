// What becomes of the lines of a player who hangs up, or stops reading.
import server/scenarios { close, wait, write_bytes }
import ../helpers { hear, join, Noise, paste_and_hang_up, play, send, slipped, with_server }

with scenarios

const di_steps: Text = "Di (A) goes right, over Barnaby (B). That buries Di's note #1.\n"

test "a long paste buries its note, though its sender hangs up at once" {
  with_server(() => {
    join(["Bob", "Di"])
    paste_and_hang_up("Di", "take A\ntuck paste\n{"who\n".repeat(35)}over right\n")
    wait(30s)
    heard = hear("Bob")
    expect heard.contains("{di_steps}Di wanders off.\n") and not heard.contains("paste")
    expect send("Bob", "notes") == "Di's note #1 is pinned by 1 crossing.\n"
  })
}

test "a step isn't taken if it has no line ending, follows `quit` or is far past a failed reply" {
  (padding, ending) = each((35, "over right"), (35, "quit\nover right\n"), (300, "over right\n"))
  with_server(() => {
    join(["Bob", "Di"])
    paste_and_hang_up("Di", "take A\ntuck paste\n{"who\n".repeat(padding)}{ending}")
    wait(30s)
    heard = hear("Bob")
    expect heard.contains("Di wanders off.\n") and not heard.contains(di_steps)
    expect heard.ends_with(slipped("Di", "paste", 1, 1))
  })
}

table Deed | line: Str {
  taking   | "take\n"
  tucking  | "tuck turnips\n"
  passing  | "over right\n"
  dropping | "drop\n"
  calling  | "call G over H, G over H\n"
  quitting | "quit\n"
}

// A run of one kind of noise, and then a deed.
type Passage { noise: Noise, times: Int, deed: Deed } where 0 <= times <= 15

type Paste = List<Passage> where it.size <= 4

// Returns all that Bob hears of Di's visit, and how he finds the pole afterward.
fn aftermath(paste: [u8], stays: Bool) -> Text {
  var seen = ""
  with_server(() => {
    join(["Bob"])
    _ = write_bytes("Di", paste, 0s)
    if stays { wait(20s) }
    close("Di")
    wait(20s)
    seen = hear("Bob") + play("Bob", ["look", "notes", "gossip", "who"])
  })

  seen
}

test "up to 100 lines do the same, whether or not their sender stays for the replies" (
  passages: Paste,
) {
  // The opening uses up the burst, so that the rest comes after a reply has failed.
  var paste = concat(["Di\ntake A\ntuck paste\n", "who\n".repeat(32)])
  for passage in passages {
    for _ in 0..passage.times { paste.extend(passage.noise.line()) }
    paste.extend(passage.deed.line)
  }

  paste.extend("under left\n")
  expect aftermath(paste, stays: false) == aftermath(paste, stays: true)
}

test "once a reply has failed, just 100 more lines are carried out, at the usual pace" {
  with_server(() => {
    join(["Bob", "Di"])

    // Blank lines get no reply. The system accepts the first remark's, and the second's fails.
    paste_and_hang_up("Di", "\n".repeat(35) + "say la\n".repeat(200))
    wait(10s)
    early = hear("Bob")
    expect 40 <= early.count("Di says") <= 50

    wait(15s)
    expect early + hear("Bob") == "Di says: la\n".repeat(2 + 100) + "Di wanders off.\n"
  })
}

test "someone who stops reading has their whole lines carried out, and is then let go" {
  with_server(() => {
    join(["Bob", "Di"])
    _ = write_bytes("Di", "take A\ntuck paste\n{"help\n".repeat(100)}", 0s)
    wait(30s)
    _ = write_bytes("Di", "over right\nover left", 0s)
    wait(30s)
    expect not hear("Bob").contains(di_steps)

    wait(1m)
    expect hear("Bob").contains("{di_steps}Di wanders off.\n")
  })
}
