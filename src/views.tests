import ./ring { Place, Ribbon }

// A player's name is their ribbon's letter, and then this many more. With none, a villager has it.
type Tail = Int where 0 <= it <= 15

// Returns the word that begins in a column, if one does.
fn word_at(line: Str, column: Int) -> Text? {
  if try line.get(column - 1) != ' ' or try line.get(column) == ' ' { return none }
  line[column..].cut(' ').0
}

test "the name that begins under each ribbon is the one that finds it, and there are no others" (
  tails: [Tail; 8],
  crossed: Place,
) {
  var green = Green.new()
  watcher = VisitId(8)
  green.add_visitor(watcher, "Watcher", Clock.monotonic())
  for place, ribbon in Ribbon.all {
    if tails[place] == 0 { continue }
    visit = VisitId(u64(place))
    green.add_visitor(visit, ribbon.letter() + "x".repeat(tails[place]), Clock.monotonic())
    green.hand_over(visit, ribbon)
  }

  _ = green.braid.dance(ring.Step { from: crossed, pass: :over, toward: :right })

  below = look(green, watcher, 1, none).lines()[1 + picture.draw(green.braid, 1).size..]
  expect below.join(" ").words().count() == 8 and not below.has("")
  for place in 0..8 {
    [name] = below.filter_map(line => word_at(line, 4 * place + 2)) else panic("not one name")
    expect name == green.holder(green.braid.ribbon_at(place))
    expect green.find_ribbon(name) == green.braid.ribbon_at(place)
  }
}
