// Taking ribbons, giving them back and dancing.
import tasks
import server/scenarios { close }
import ../helpers { hear, join, order_seen_by, play, send, with_server }

with scenarios

test "players take ribbons and dance past each other" {
  with_server(() => {
    join(["Ann", "Bob"])
    expect send("Ann", "over left").starts_with("You have no ribbon.")
    expect send("Ann", "take") == "Ann takes the amber ribbon (A) from Agnes.\n"
    expect send("Ann", "take gold").starts_with("You have a ribbon already.")
    expect send("Bob", "take A").ends_with("Ann has that ribbon.\n")
    expect send("Bob", "take") == "Bob takes the blue ribbon (B) from Barnaby.\n"

    expect send("Bob", "over ann") == "Bob (B) goes left, over Ann (A). The ribbons cross.\n"
    expect send("Bob", "under A") == "Bob (B) goes right, under Ann (A). That adds a twist!\n"
    expect send("Bob", "under left")
      == "Bob (B) goes left, under Ann (A). A crossing comes undone.\n"
    expect send("Bob", "over Edith") == "Bob (B) isn't next to Edith (E).\n"
    expect send("Bob", "over Agnes").starts_with("Nobody called Agnes is holding a ribbon.")
    expect order_seen_by("Ann") == "BACDEFGH"

    expect send("Ann", "drop") == "Agnes takes the amber ribbon back from Ann.\n"
    close("Bob")
    expect hear("Ann") == "Bob wanders off.\nBarnaby takes the blue ribbon back from Bob.\n"
  })
}

test "when nine players reach for eight ribbons at once, each ribbon goes to one of them" {
  with_server(() => {
    players = List.filled_by(9, i => "P{i}")
    join(players.map(player => player[..]))
    replies = simulate(only: [], () => tasks.map(players, player => send(player, "take")))

    // `send` returns at the first pause, which may follow news of another player's `take`.
    heard = replies.join("") + players.map(player => hear(player)).join("")
    expect heard.count("Players have all eight ribbons.") == 1
    expect not send("P0", "who").contains("a villager")
  })
}

test "`who` lists the dancers and the watchers, and a view ignores words that it has no use for" {
  round_the_pole = """
    Round the pole, from left to right:
      A  amber    Zed
      B  blue     Barnaby, a villager
      C  crimson  Cicely, a villager
      D  damson   Dunstan, a villager
      E  emerald  Edith, a villager
      F  fawn     Fulke, a villager
      G  gold     Godiva, a villager
      H  heather  Hodge, a villager

    """
  with_server(() => {
    join(["Zed"])
    expect send("Zed", "gossip") == "No note has fallen yet.\n"
    _ = send("Zed", "take")
    expect send("Zed", "who") == "{round_the_pole}Watching: nobody.\n"

    join(["Cy", "Bob"])
    _ = hear("Zed")
    expect send("Zed", "who") == "{round_the_pole}Watching: Bob and Cy.\n"
    expect send("Zed", "?") == send("Zed", "help")
    for line in ["help me", "who else", "notes please", "gossip all"] {
      expect send("Zed", line) == send("Zed", line.cut(' ').0)
    }
  })
}

// ## Asking

test "a villager dances when asked, and a player can't be made to" {
  with_server(() => {
    join(["Ann", "Bob"])
    _ = play("Ann", ["take A", "tuck I like turnips", "over right"]) + hear("Bob")
    expect send("Bob", "ask Ann over left") == "Bob asks Ann (A) to go over Barnaby (B).\n"
    expect send("Bob", "ask amber over left") == "Bob asks Ann (A) to go over Barnaby (B).\n"
    expect send("Bob", "ask Agnes over left").starts_with("Nobody called Agnes")
    expect order_seen_by("Bob") == "BACDEFGH"

    expect send("Bob", "ask barnaby to go under Ann").ends_with("*** Freed by Bob and Barnaby.\n")
    expect order_seen_by("Bob") == "ABCDEFGH"
  })
}

test "a player who asks for their own step just takes it" {
  with_server(() => {
    join(["Ann"])
    _ = play("Ann", ["take A", "tuck turnips"])
    expect send("Ann", "ask Ann over right")
      == "Ann (A) goes right, over Barnaby (B). That buries Ann's note #1.\n"

    heard = send("Ann", "ask A over left")
    expect heard.starts_with("Ann (A) goes left, over Barnaby (B).") and not heard.contains("asks")
    expect heard.ends_with("\"turnips\"\n*** Freed by Ann.\n")
  })
}

// ## Naming a ribbon

test "capitals make no difference to `take` or `ask`" {
  with_server(() => {
    join(["Ann", "Bob"])
    expect send("Ann", "take Gold Ribbon") == "Ann takes the gold ribbon (G) from Godiva.\n"
    _ = hear("Bob")
    expect send("Bob", "TAKE A RIBBON") == "Bob takes the amber ribbon (A) from Agnes.\n"
    expect send("Bob", "Ask Hodge To Go over left")
      .ends_with("Hodge (H) goes left, over Ann (G). The ribbons cross.\n")

    // "A RIBBON" is any spare one, and not the one whose letter is A.
    join(["Cy"])
    expect send("Cy", "TAKE A RIBBON") == "Cy takes the blue ribbon (B) from Barnaby.\n"
  })
}

test "`the A ribbon` is the amber one, and `a ribbon` is any" {
  with_server(() => {
    join(["Ann", "Bob"])
    _ = play("Ann", ["take gold", "tuck I like turnips"]) + hear("Bob")
    for line in ["drop the A ribbon", "drop the a ribbon"] {
      expect send("Ann", line) == "Try it like this: drop\n"
    }

    expect send("Bob", "notes") == "Ann's note #1 is pinned by only a thumb.\n"
    _ = send("Bob", "take A")
    join(["Cy"])
    expect send("Cy", "take the A ribbon") == "Bob has that ribbon.\n"
    expect send("Cy", "TAKE A RIBBON") == "Cy takes the blue ribbon (B) from Barnaby.\n"
  })
}

test "`a` means any ribbon only if the line ends in `ribbon`, and `the` isn't straight before it" {
  with_server(() => {
    join(["Ann", "Bob"])
    _ = send("Ann", "take A") + hear("Bob")
    for line in ["take the a", "take ribbon a", "take a ribbon the"] {
      expect send("Bob", line) == "Ann has that ribbon.\n"
    }

    expect send("Bob", "take a the ribbon") == "Bob takes the blue ribbon (B) from Barnaby.\n"
    expect send("Bob", "drop the ribbon a") == "Try it like this: drop\n"
    expect send("Bob", "drop a the ribbon") == "Barnaby takes the blue ribbon back from Bob.\n"
    expect send("Bob", "take a gold ribbon") == "Try it like this: take, take gold or take G\n"
  })
}

test "someone with no ribbon is told so only if their `drop` is well formed" {
  with_server(() => {
    join(["Ann"])
    for line in ["drop", "drop ribbon", "drop the gold ribbon"] {
      expect send("Ann", line) == "You have no ribbon. Type `take` to get one.\n"
    }

    expect send("Ann", "drop it, Bob!") == "Try it like this: drop\n"
  })
}
