import test_tabs { open_tab, wait }
import ./helpers { color_on_bank, start_shift }

with test_tabs

test "the dog starts at his post, and is dragged off it" {
  tab = open_tab("/")
  tab.set_frame_rate(10)
  wait(100ms)
  expect color_on_bank(tab, 760.0, 355.0).r < 40
  wait(5s)
  expect color_on_bank(tab, 760.0, 355.0).r > 180
}

test "the first arrival steps off the jetty" {
  tab = open_tab("/")
  tab.set_frame_rate(10)
  wait(500ms)
  expect color_on_bank(tab, 250.0, 410.0).b < 120
  wait(1400ms)
  expect color_on_bank(tab, 250.0, 410.0).b > 200
}

test "clicking and typing at random breaks nothing in a single shift" {
  set_time_limit(120s)
  tab = start_shift("Night of Heroes")
  tab.run_random_steps(40)
}
