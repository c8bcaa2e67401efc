import test_tabs { css, open_tab, wait }

test "the dog starts at his post, and is dragged off it" with test_tabs {
  tab = open_tab("/")
  wait(50ms)
  expect tab.color_at(css("#bank"), 760.0, 355.0).r < 40
  wait(5s)
  expect tab.color_at(css("#bank"), 760.0, 355.0).r > 180
}

test "the first arrival steps off the jetty" with test_tabs {
  tab = open_tab("/")
  wait(500ms)
  expect tab.color_at(css("#bank"), 250.0, 410.0).b < 120
  wait(1400ms)
  expect tab.color_at(css("#bank"), 250.0, 410.0).b > 200
}
