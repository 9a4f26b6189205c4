test "each batch is three notes, pinned by at least their own dances" {
  var green = Green.new()
  green.rumors_told = each(0..30)
  make_if_due(edit green)
  expect green.braid.crossings.size == 10
  pins = green.secrets.notes().map(note => green.braid.pin_count(note))
  expect pins.size == 3 and pins[0] >= 5 and pins[1] >= 3 and pins[2] == 2
}

test "the villagers leave the braid alone if it has a note, a watcher or no room" {
  var green = Green.new()
  match each("note", "watcher", "no room") {
    "note" => make_if_due(edit green)
    "watcher" => green.add_visitor(VisitId(1), "Ann", Clock.monotonic())
    else => for _ in 0..991 {
      _ = green.braid.dance(Step { from: 0, pass: :over, toward: :right })
    }
  }

  before = copy green.braid
  make_if_due(edit green)
  expect green.braid == before
}
