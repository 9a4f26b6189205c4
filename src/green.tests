test "a listener who falls far behind is told so, and hears the latest news" {
  var green = Green.new()
  for number in 0..=max_news { green.announce("line {number}") }

  expect green.news_from(max_news + 1) == ""
  expect green.news_from(max_news) == "line 1000\n"
  expect green.news_from(1).starts_with("line 1\nline 2\n")
  expect green.news_from(0).starts_with("(You were daydreaming")
  expect green.news_from(0).lines().size == max_news + 1
}

fn is_allowed(change: fn(edit Green)) -> Bool {
  var before = Green.new()
  before.braid.tuck(0, before.secrets.hide("Ann", "boo"))
  var after = copy before, tx = saved_state.fake_tx("", Moment.epoch())
  change(edit after)
  saved_state.run_rules(before, after, edit tx)
  tx.broken_rule is none
}

test "no change can read a pinned secret, lose a note or copy one" {
  note = braid.NoteId(1)
  expect not is_allowed(green => { _ = green.secrets.read_aloud(note) })
  expect not is_allowed(green => { _ = green.braid.lift_thumb(0) })
  expect not is_allowed(green => green.braid.tuck(1, note) catch _ { panic("there's room") })
  expect is_allowed(green => {
    _ = green.braid.lift_thumb(0)
    _ = green.secrets.read_aloud(note)
  })
}
