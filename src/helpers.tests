// What the tests share. Most of it is for the scenes in src/scenes/, which run the real main on a
// simulated network, disk and clock.
import server/scenarios { close, write_bytes, write_bytes_until }
import ./braid { NoteId }
import ./main

// ## Where a scene begins

// The pole begins bare.
pub fn with_server(scenario: fn()) {
  scenarios.run(main.main, settings: ["--listen", "127.0.0.1:8090", "--no-rumors"], scenario)
}

pub fn with_rumors(scenario: fn()) {
  scenarios.run(main.main, settings: ["--listen", "127.0.0.1:8090"], scenario)
}

// Three crossings pin Ann's note, and a fourth has nothing to do with it.
pub fn with_buried_note(scenario: fn()) {
  with_server(() => {
    join(["Ann", "Bob"])
    _ = play("Ann", ["take A", "tuck I like turnips", "over right", "under right", "over right"])
    _ = hear("Bob") + send("Bob", "ask G over H") + hear("Ann")
    scenario()
  })
}

// This frees the note in `with_buried_note`.
pub const way_out: Text = "call D under A, C over A, B under A"

// Notes #1 and #3 have fallen, a crossing pins #2, and Bob's thumb is on #4. Cy has no ribbon.
pub fn with_notes_to_find(scenario: fn()) {
  with_server(() => {
    join(["Ann", "Bob"])
    _ = play("Ann", ["take A", "tuck Bob stole my Turnips!", "drop"])
    _ = play("Ann", ["take A", "tuck The well is haunted", "over right"]) + hear("Bob")
    _ = play("Bob", ["take G", "tuck Hodge's goat cannot abide turnips", "over right", "over left"])
    _ = send("Bob", "tuck I hate May")
    join(["Cy"])
    _ = hear("Ann") + hear("Bob")
    scenario()
  })
}

// The notes of `with_notes_to_find`, as `notes` shows them and as they're read aloud.
pub const line_2: Text = "Ann's note #2 is pinned by 1 crossing.\n"
pub const line_4: Text = "Bob's note #4 is pinned by only a thumb.\n"

pub const reading_1: Text = """
  *** Ann's note #1 reads:
  ***   "Bob stole my Turnips!"
  *** It slipped out before anyone had buried it.

  """

pub const reading_2: Text = """
  *** Ann's note #2 reads:
  ***   "The well is haunted"
  *** Freed by Cy and Barnaby.

  """

pub const reading_3: Text = """
  *** Bob's note #3 reads:
  ***   "Hodge's goat cannot abide turnips"
  *** Freed by Bob.

  """

// ## Playing

// Each player's connection has their name. This also skips what they've been sent so far.
pub fn join(players: [Str]) {
  for player in players {
    // There's a pause after the greeting, if an earlier change is still being saved.
    arrival = "{player} strolls onto the green."
    reply = write_bytes_until(player, "{player}\n", 5s, so_far => so_far.bytes().contains(arrival))
    expect reply.bytes().contains(arrival)
  }

  for player in players { _ = hear(player) }
}

// Sends a line on the named connection, which stays open, and returns what arrives.
pub fn send(player: Str, line: Str) -> Text {
  write_bytes(player, "{line}\n", 1s).bytes().utf8_lossy()
}

// Sends each line, and returns all that the player heard.
pub fn play(player: Str, lines: [Str]) -> Text { lines.map(line => send(player, line)).join("") }

pub fn hear(player: Str) -> Text { write_bytes(player, "", 1s).bytes().utf8_lossy() }

pub fn paste_and_hang_up(player: Str, paste: [u8]) {
  _ = write_bytes(player, paste, 0s)
  close(player)
}

// None of these is a name, or ends the visit.
pub type Noise = blank | spaces | control | not_utf8 | too_long | nonsense | view | action | refused

pub fn Noise.line(self) -> List<u8> {
  match self {
    :blank => copy "\n".bytes
    :spaces => copy "  \r\n".bytes
    :control => copy "\u{1b}[A\n".bytes
    :not_utf8 => [0xff, '\n']
    :too_long => concat(["x".repeat(501), "\n"])
    :nonsense => copy "waltz about\n".bytes
    :view => copy "who\n".bytes
    :action => copy "say la\n".bytes
    :refused => copy "over left\n".bytes
  }
}

// ## What players see

// Returns the ribbons' letters as `who` lists them.
pub fn order_seen_by(player: Str) -> Text {
  send(player, "who").lines().filter_map(line => line.strip_prefix("  ")?.first_bytes(1)).join("")
}

// Returns the notes that a reply names, in order.
pub fn notes_named(reply: Str) -> List<NoteId> {
  reply.words().filter_map(word => word.strip_prefix("#")?.to_int()).map(number => NoteId(number))
}

// Counts the marked crossings. One that's behind the pole is counted at the right edge only.
pub fn marks(seen: Str) -> Int {
  "ABCDEFGH".char_list().sum(letter => seen.count("{letter}*") - seen.count("\n{letter}*"))
}

pub fn is_untraced(seen: Str) -> Bool { marks(seen) == 0 and not seen.contains("is pinned by") }

// The readings of notes that were each tucked and then dropped.
pub fn slipped(author: Str, words: Str, first: Int, last: Int) -> Text {
  ending = "***   \"{words}\"\n*** It slipped out before anyone had buried it.\n"
  List
    .filled_by(last - first + 1, i => "*** {author}'s note #{first + i} reads:\n{ending}")
    .join("\n")
}

pub const nothing_found: Text = "No note fits that.\n"
