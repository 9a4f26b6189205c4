// The picture, with its names and its margin.
import server/scenarios
import ../helpers { hear, join, play, send, with_server }

with scenarios

test "everyone sees the same braid, with the dancers named below it" {
  with_server(() => {
    join(["Ann", "Bob"])
    for line in ["take", "over right"] { _ = send("Ann", line) }
    _ = hear("Bob")
    picture = send("Bob", "look")
    expect picture.ends_with("""
        B   A   C   D   E   F   G   H
        Barnaby Cicely  Edith   Godiva
            Ann     Dunstan Fulke   Hodge

      """)
    expect send("Ann", "look") == picture.replace("Ann", "YOU")
    expect send("Ann", "look 9223372036854775807").starts_with("That's only sky.")
  })
}

test "a player with a long name isn't shown as a villager" {
  with_server(() => {
    join(["Barnaby2", "Bob"])
    _ = send("Barnaby2", "take D") + hear("Bob")
    expect send("Bob", "look").words().list().count(word => word == "Barnaby") == 1
  })
}

// ## Fitting a terminal

// Eight players each hold a ribbon and a note, and Hal has H.
fn with_eight_notes(holder_of_g: Str, scenario: fn()) {
  players = ["Ann", "Bob", "Cy", "Di", "Ed", "Flo", holder_of_g, "Hal"]
  with_server(() => {
    join(players)
    for player in players { _ = play(player, ["take", "tuck turnips"]) }
    scenario()
  })
}

test "note numbers that don't fit on their line run on beside the names, or the crossing below" {
  with_eight_notes("Gus", () => {
    expect send("Hal", "look").lines() == [
      `  *~*~*~*~ the  garland ~*~*~*~`,
      `  A>  B>  C>  D>  E>  F>  G>  H>   #1 under A, #2 under B, #3 under C,`,
      `  Ann     Cy      Ed      Gus      #4 under D, #5 under E, #6 under F,`,
      `      Bob     Di      Flo     YOU  #7 under G, #8 under H`,
    ]

    for player in ["Ann", "Cy", "Ed", "Gus"] { _ = send(player, "over right") }
    _ = hear("Hal")
    expect send("Hal", "look").lines() == [
      `  *~*~*~*~ the  garland ~*~*~*~`,
      `  A>  B>  C>  D>  E>  F>  G>  H>   #1 under A, #2 under B, #3 under C,`,
      `   \ /     \ /     \ /     \ /     #4 under D, #5 under E, #6 under F,`,
      `    A       C       E       G      #7 under G, #8 under H`,
      `   / \     / \     / \     / \`,
      `  B   A   D   C   F   E   H   G`,
      `  Bob     Di      Flo     YOU`,
      `      Ann     Cy      Ed      Gus`,
    ]
  })
}

test "note numbers skip a line with a long name, and go on below the names" {
  with_eight_notes("Augustinus", () => {
    seen = send("Hal", "look")
    expect seen.lines() == [
      `  *~*~*~*~ the  garland ~*~*~*~`,
      `  A>  B>  C>  D>  E>  F>  G>  H>   #1 under A, #2 under B, #3 under C,`,
      `  Ann     Cy      Ed      Augustinus`,
      `      Bob     Di      Flo     YOU  #4 under D, #5 under E, #6 under F,`,
      `                                   #7 under G, #8 under H`,
    ]

    expect send("Hal", "trace 8") == "{seen}Hal's note #8 is pinned by only a thumb.\n"
  })
}

test "the welcome and `help` fit a terminal of 80 columns" {
  with_eight_notes("Gus", () => {
    seen = play("Ivy", ["Ivy", "help"])
    expect seen.contains("The pole is keeping 8 secrets.") and seen.contains("go home")
    expect seen.lines().filter(line => line.size > 79) == []
  })
}
