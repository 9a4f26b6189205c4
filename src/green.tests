test "a listener who falls far behind is told so, and hears the latest news" {
  var green = Green.new()
  for number in 0..=max_news { green.announce("line {number}") }

  expect green.news_from(max_news + 1) == ""
  expect green.news_from(max_news) == "line 1000\n"
  expect green.news_from(1).starts_with("line 1\nline 2\n")
  expect green.news_from(0).starts_with("(You were daydreaming")
  expect green.news_from(0).lines().size == max_news + 1
}
