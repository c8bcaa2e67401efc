// The clock, and what stops it.
import test_tabs { wait }
import ./helpers { scoreboard, start_shift }

with test_tabs

test "the clock stops for a pause, and giving up starts afresh" {
  set_time_limit(120s)
  tab = start_shift("Plague Season")
  expect scoreboard(tab) == ["0", "0", "1:30"]
  wait(2500ms)
  tab.click("Pause")
  wait(20s)
  expect scoreboard(tab) == ["0", "0", "1:28"]
  tab.click("Back to work")
  wait(1s)
  expect scoreboard(tab) == ["0", "0", "1:27"]
  tab.click("Pause")
  tab.click("Give up the shift")
  tab.click("Start First Night")
  expect scoreboard(tab) == ["0", "0", "1:15"]
}

test "a long press of Escape leaves the game paused" {
  tab = start_shift()
  tab.key_down("escape")
  tab.key_repeat("escape")
  tab.key_up("escape")
  wait(3s)
  expect tab.is_visible("Back to work") and scoreboard(tab) == ["0", "0", "1:15"]
}

test "holding a key pauses, or resumes, just once" {
  set_time_limit(120s)
  key = each("escape", "enter")
  tab = start_shift()
  tab.focus("Pause")
  for is_paused in [true, false] {
    tab.key_down(key)
    for repeats in 0..4 {
      expect (repeats, tab.is_visible("Back to work")) == (repeats, is_paused)
      tab.key_repeat(key)
    }

    tab.key_up(key)
  }
}

test "no time passes at the gate while the tab is hidden" {
  tab = start_shift()
  wait(500ms)
  tab.hide()
  wait(30s)
  tab.show()
  wait(5s)
  expect tab.is_visible("Back to work") and scoreboard(tab) == ["0", "0", "1:15"]
}
