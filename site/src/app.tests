import test_tabs { BrowserTab, becomes_true, css, open_tab, wait }
import ./helpers { color_on_bank, scoreboard, start_shift }

with test_tabs

test "the dog starts at his post, and is dragged off it" {
  tab = open_tab("/")
  tab.set_frame_rate(10)
  wait(100ms)
  expect color_on_bank(tab, 760.0, 355.0).r < 40
  wait(5s)
  expect color_on_bank(tab, 760.0, 355.0).r > 180
}

test "the first arrival steps off the jetty" {
  tab = open_tab("/")
  tab.set_frame_rate(10)
  wait(500ms)
  expect color_on_bank(tab, 250.0, 410.0).b < 120
  wait(1400ms)
  expect color_on_bank(tab, 250.0, 410.0).b > 200
}

fn wait_for_clock(tab: BrowserTab, time: Str) {
  expect becomes_true(20s, () => scoreboard(tab)[2] == time)
}

test "README.md's first shift goes as it says" {
  set_time_limit(120s)
  tab = start_shift()
  expect scoreboard(tab) == ["0", "0", "1:15"]

  wait_for_clock(tab, "1:13")
  for key in ["1", "s"] { tab.press(key) }
  expect tab.texts(css(".gobble .doing")) == ["Sent to a shade"]
  expect becomes_true(5s, () => scoreboard(tab)[0] == "1")

  wait_for_clock(tab, "1:09")
  expect becomes_true(1s, () => tab.texts(css(".twig .doing")) == ["Craving the stick"])
  expect becomes_true(9s, () => scoreboard(tab)[0] == "2")

  wait_for_clock(tab, "0:59")
  for key in ["3", "b"] { tab.press(key) }
  expect becomes_true(8s, () => tab.texts(css(".doze .doing")) == ["Barking at a tomb robber"])
  expect becomes_true(3s, () => scoreboard(tab)[0] == "3")
}

test "clicking and typing at random breaks nothing in a single shift" {
  set_time_limit(120s)
  tab = start_shift("Night of Heroes")
  tab.run_random_steps(40)
}
