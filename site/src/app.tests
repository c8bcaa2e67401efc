import test_tabs { BrowserTab, becomes_true, css, open_tab, wait }
import ./helpers {
  color_on_bank, continue_week, is_inside, scoreboard, start_shift, week_board, window_box,
}
import ./rules/fixtures { twisted, week_json }

test "the dog starts at his post, and is dragged off it" with test_tabs {
  tab = open_tab("/")
  tab.set_frame_rate(10)
  wait(100ms)
  expect color_on_bank(tab, 760.0, 355.0).r < 40
  wait(5s)
  expect color_on_bank(tab, 760.0, 355.0).r > 180
}

test "the first arrival steps off the jetty" with test_tabs {
  tab = open_tab("/")
  tab.set_frame_rate(10)
  wait(500ms)
  expect color_on_bank(tab, 250.0, 410.0).b < 120
  wait(1400ms)
  expect color_on_bank(tab, 250.0, 410.0).b > 200
}

test "the clock stops for a pause, and giving up starts afresh" with test_tabs {
  set_time_limit(120s)
  tab = start_shift("Plague Season")
  expect scoreboard(tab) == ["0", "0", "1:30"]
  wait(2500ms)
  tab.click("Pause")
  wait(20s)
  expect scoreboard(tab) == ["0", "0", "1:28"]
  tab.click("Back to work")
  wait(1s)
  expect scoreboard(tab) == ["0", "0", "1:27"]
  tab.click("Pause")
  tab.click("Give up the shift")
  tab.click("Start First Night")
  expect scoreboard(tab) == ["0", "0", "1:15"]
}

test "a long press of Escape leaves the game paused" with test_tabs {
  tab = start_shift()
  tab.key_down("escape")
  tab.key_repeat("escape")
  tab.key_up("escape")
  wait(3s)
  expect tab.is_visible("Back to work") and scoreboard(tab) == ["0", "0", "1:15"]
}

test "holding a key pauses, or resumes, just once" with test_tabs {
  set_time_limit(120s)
  key = each("escape", "enter")
  tab = start_shift()
  tab.focus("Pause")
  for is_paused in [true, false] {
    tab.key_down(key)
    for repeats in 0..4 {
      expect (repeats, tab.is_visible("Back to work")) == (repeats, is_paused)
      tab.key_repeat(key)
    }

    tab.key_up(key)
  }
}

test "no time passes at the gate while the tab is hidden" with test_tabs {
  tab = start_shift()
  wait(500ms)
  tab.hide()
  wait(30s)
  tab.show()
  wait(5s)
  expect tab.is_visible("Back to work") and scoreboard(tab) == ["0", "0", "1:15"]
}

test "records that can't be read are ignored" with test_tabs {
  tab = open_tab("/")
  tab.store(:local, "records", `{"best":{"first":900}}`)
  tab.reload()
  expect tab.is_visible("Start First Night") and tab.count(css(".best")) == 0
}

test "the picture and the Unbraid button fit on a phone or a laptop" with test_tabs {
  tab = start_shift()
  for (width, height) in [(360, 700), (844, 390), (667, 375), (1366, 650)] {
    tab.resize(width, height)
    expect not tab.overflows_horizontally(css("html"))
    for target in [css("#bank"), "Unbraid"] {
      box = tab.bounding_box(target)
      expect box.y >= 0.0 and box.y + box.height <= F64(height)
    }
  }
}

test "so do they and every figure in a week, with the longest figures and three strikers"
    with test_tabs {
  tab = continue_week(week_json([15, 43, 43, 61], strikers: [:gobble, :twig, :doze]))
  tab.click("Start night 5")
  for (width, height) in [
    (360, 700), (844, 390), (667, 375), (1000, 700), (1366, 650), (1200, 730),
  ] {
    tab.resize(width, height)
    expect not tab.overflows_horizontally(css("html"))
    for target in [css("#bank"), "Unbraid", css(".of-week"), "Pause"] {
      box = tab.bounding_box(target)
      expect box.y >= 0.0 and box.y + box.height <= F64(height)
    }
  }
}

// Night 5, with three strikers, six crossings and a purse of three figures.
fn fullest_night(has_touch: Bool) -> BrowserTab {
  saved = week_json(
    [15, 43, 43, 61],
    spent: 12,
    moods: [100, 100, 100],
    strikers: [:gobble, :twig, :doze],
    braid: twisted(6),
  )
  tab = continue_week(saved, has_touch: has_touch)
  tab.click("Start night 5")
  expect tab.is_visible("Peace") and tab.count(css(".braid li")) == 6
  tab
}

// A touch screen's buttons are larger.
fn any_kind_of_shift() -> BrowserTab {
  has_touch = each(false, true)
  if each(false, true) { fullest_night(has_touch) } else { start_shift(has_touch: has_touch) }
}

fn expect_whole_cards(tab: BrowserTab) {
  expect not tab.overflows_horizontally(css(".head, .doing"))
  room = tab.bounding_boxes(css(".doing"))
  for i, words in tab.bounding_boxes(css(".doing span")) { expect is_inside(words, room[i]) }
}

// All that a shift is played with is in the window, and no part of it is over another.
fn expect_to_fit(tab: BrowserTab, width: Int, height: Int) {
  tab.resize(width, height)
  expect (width, height, tab.overflows_horizontally(css("html"))) == (width, height, false)
  controls = tab.bounding_boxes(css(".panel button"))
  expect controls.size >= 9 and controls.all(box => box.height >= 44.0)
  picture = tab.bounding_box(css("#bank"))
  expect picture.width >= 200.0 and (picture.height - picture.width * 0.75).abs() < 1.0
  parts = controls + [picture] + tab.bounding_boxes(css("#top :is(dt, dd, button)"))
  for i, box in parts {
    expect (width, height, is_inside(box, window_box(width, height))) == (width, height, true)
    expect (width, height, parts[..i].filter(other => other.overlaps(box))) == (width, height, [])
  }

  expect_whole_cards(tab)
}

test "a shift and the fullest night fit small phones and nearly square windows" with test_tabs {
  set_time_limit(120s)
  tab = any_kind_of_shift()
  for (width, height) in [
    (568, 320), (576, 320), (320, 454), (320, 568), (375, 553), (414, 622), (800, 900), (960, 970),
    (1280, 800),
  ] {
    expect_to_fit(tab, width, height)
  }

  expect tab.bounding_box(css("#bank")).width == 912.0
}

test "on a touch screen, the fullest night's picture has a known width in each layout"
    with test_tabs {
  tab = fullest_night(true)
  expect week_board(tab)[2] == "155"
  for (width, height, expected) in [
    (568, 320, 240.0), (320, 454, 206.0), (375, 553, 337.0), (667, 375, 339.0), (700, 700, 533.0),
    (960, 970, 889.0),
  ] {
    tab.resize(width, height)
    error = tab.bounding_box(css("#bank")).width - expected
    expect (width, height, error.abs() <= 1.0) == (width, height, true)
  }
}

// The least that the picture's width may be. One above the controls spans the window, if that
// leaves them 310 of its height. One beside them takes all that they, the header and the advice
// leave.
fn least_picture(width: Int, height: Int) -> Int {
  if height >= width or width <= 576 {
    return if height >= (width - 16) * 3 / 4 + 310 { width - 16 } else { 200 }
  }

  (above_and_below, beside) = if height <= 544 { (84, 360) } else { (116, 368) }
  min((height - above_and_below) * 4 / 3, width - beside)
}

fn expect_to_fit_if_promised(tab: BrowserTab, width: Int, height: Int) {
  if height < 454 and width < 568 { return }
  expect_to_fit(tab, width, height)
  shortfall = F64(least_picture(width, height)) - tab.bounding_box(css("#bank")).width
  expect (width, height, shortfall < 0.5) == (width, height, true)
}

// A window is slow to try, so these are drawn within the test, and are the same on every run.
test "so do they any window of at least 320 by 454 or 568 by 320, with no smaller a picture"
    with test_tabs {
  set_time_limit(240s)
  tab = any_kind_of_shift()
  for _ in 0..40 {
    expect_to_fit_if_promised(tab, 320 + Random.below(900), 320 + Random.below(700))
  }
}

test "and on either side of each size at which the layout changes" with test_tabs {
  set_time_limit(240s)
  tab = any_kind_of_shift()
  for width in [320, 353, 454, 455, 567, 568, 576, 577, 640, 641, 736, 737, 864, 865, 1184, 1185] {
    for height in [320, 454, 544, 545, 721, 1185] { expect_to_fit_if_promised(tab, width, height) }
  }
}

test "whatever the heads are doing, the narrowest cards have room for it, and no button moves"
    with test_tabs {
  set_time_limit(240s)
  tab = start_shift("Night of Heroes")
  tab.resize(320, 454)
  places = tab.bounding_boxes(css("button"))
  var said = Set<Text>()
  for second in 0..60 {
    tab.press("{second % 3 + 1}")
    tab.press(["s", "f", "b", "t", "b", "s", "f"][second % 7])
    wait(1s)
    expect_whole_cards(tab)
    expect tab.bounding_boxes(css("button")) == places
    for words in tab.texts(css(".doing")) { said.add(words) }
  }

  expect said.size >= 25
}

test "all of Twig's begging can be read on a narrow card, and no button moves" with test_tabs {
  (width, height) = each((320, 568), (667, 375))
  tab = start_shift()
  tab.resize(width, height)
  places = tab.bounding_boxes(css("button"))
  for key in ["2", "t"] { tab.press(key) }
  expect becomes_true(5s, () => tab.is_visible("Begging Charon for a throw"))
  expect_whole_cards(tab)
  expect tab.bounding_boxes(css("button")) == places
}

test "clicking and typing at random breaks nothing" with test_tabs {
  set_time_limit(120s)
  tab = start_shift("Night of Heroes")
  tab.run_random_steps(40)
}
