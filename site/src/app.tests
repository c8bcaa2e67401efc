import test_tabs { css, open_tab, wait }
import ./helpers { color_on_bank, continue_week, scoreboard, start_shift, week_json }

test "the dog starts at his post, and is dragged off it" with test_tabs {
  tab = open_tab("/")
  tab.set_frame_rate(10)
  wait(100ms)
  expect color_on_bank(tab, 760.0, 355.0).r < 40
  wait(5s)
  expect color_on_bank(tab, 760.0, 355.0).r > 180
}

test "the first arrival steps off the jetty" with test_tabs {
  tab = open_tab("/")
  tab.set_frame_rate(10)
  wait(500ms)
  expect color_on_bank(tab, 250.0, 410.0).b < 120
  wait(1400ms)
  expect color_on_bank(tab, 250.0, 410.0).b > 200
}

test "the clock stops for a pause, and giving up starts afresh" with test_tabs {
  set_time_limit(120s)
  tab = start_shift("Plague Season")
  expect scoreboard(tab) == ["0", "0", "1:30"]
  wait(2500ms)
  tab.click("Pause")
  wait(20s)
  expect scoreboard(tab) == ["0", "0", "1:28"]
  tab.click("Back to work")
  wait(1s)
  expect scoreboard(tab) == ["0", "0", "1:27"]
  tab.click("Pause")
  tab.click("Give up the shift")
  tab.click("Start First Night")
  expect scoreboard(tab) == ["0", "0", "1:15"]
}

test "a long press of Escape leaves the game paused" with test_tabs {
  tab = start_shift()
  tab.key_down("escape")
  tab.key_repeat("escape")
  tab.key_up("escape")
  wait(3s)
  expect tab.is_visible("Back to work") and scoreboard(tab) == ["0", "0", "1:15"]
}

test "holding a key pauses, or resumes, just once" with test_tabs {
  set_time_limit(120s)
  key = each("escape", "enter")
  tab = start_shift()
  tab.focus("Pause")
  for is_paused in [true, false] {
    tab.key_down(key)
    for repeats in 0..4 {
      expect (repeats, tab.is_visible("Back to work")) == (repeats, is_paused)
      tab.key_repeat(key)
    }

    tab.key_up(key)
  }
}

test "no time passes at the gate while the tab is hidden" with test_tabs {
  tab = start_shift()
  wait(500ms)
  tab.hide()
  wait(30s)
  tab.show()
  wait(5s)
  expect tab.is_visible("Back to work") and scoreboard(tab) == ["0", "0", "1:15"]
}

test "records that can't be read are ignored" with test_tabs {
  tab = open_tab("/")
  tab.store(:local, "records", `{"best":{"first":900}}`)
  tab.reload()
  expect tab.is_visible("Start First Night") and tab.count(css(".best")) == 0
}

test "the picture and the Unbraid button fit on a phone or a laptop" with test_tabs {
  tab = start_shift()
  for (width, height) in [(360, 700), (844, 390), (667, 375), (1366, 650)] {
    tab.resize(width, height)
    expect not tab.overflows_horizontally(css("html"))
    for target in [css("#bank"), "Unbraid"] {
      box = tab.bounding_box(target)
      expect box.y >= 0.0 and box.y + box.height <= F64(height)
    }
  }
}

test "so do they and every figure in a week, with the longest figures and three strikers"
    with test_tabs {
  tab = continue_week(week_json([15, 43, 43, 61], strikers: ["gobble", "twig", "doze"]))
  tab.click("Start night 5")
  for (width, height) in [
    (360, 700), (844, 390), (667, 375), (1000, 700), (1366, 650), (1200, 730),
  ] {
    tab.resize(width, height)
    expect not tab.overflows_horizontally(css("html"))
    for target in [css("#bank"), "Unbraid", css(".of-week"), "Pause"] {
      box = tab.bounding_box(target)
      expect box.y >= 0.0 and box.y + box.height <= F64(height)
    }
  }
}

test "clicking and typing at random breaks nothing" with test_tabs {
  set_time_limit(120s)
  tab = start_shift("Night of Heroes")
  tab.run_random_steps(40)
}
