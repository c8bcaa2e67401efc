// How a shift fits its window. style.css lists the layouts.
import test_tabs { BrowserTab, becomes_true, css, wait }
import ./helpers { continue_week, is_inside, purse, start_shift, window_box }
import ./rules/fixtures { twisted, week_json }

with test_tabs

// Night 5, with three strikers, six crossings and a purse of three figures.
fn fullest_night(has_touch: Bool) -> BrowserTab {
  saved = week_json(
    [15, 43, 43, 61],
    spent: 12,
    moods: [100, 100, 100],
    strikers: [:gobble, :twig, :doze],
    braid: twisted(6),
  )
  tab = continue_week(saved, has_touch: has_touch)
  tab.click("Start night 5")
  expect tab.is_visible("Peace") and tab.count(css(".braid li")) == 6
  tab
}

// A touch screen's buttons are larger.
fn any_kind_of_shift() -> BrowserTab {
  has_touch = each(false, true)
  if each(false, true) { fullest_night(has_touch) } else { start_shift(has_touch: has_touch) }
}

fn expect_whole_cards(tab: BrowserTab) {
  expect not tab.overflows_horizontally(css(".head, .doing"))
  room = tab.bounding_boxes(css(".doing"))
  for i, words in tab.bounding_boxes(css(".doing span")) { expect is_inside(words, room[i]) }
}

// All that a shift is played with is in the window, and no part of it is over another.
fn expect_to_fit(tab: BrowserTab, width: Int, height: Int) {
  tab.resize(width, height)
  expect (width, height, tab.overflows_horizontally(css("html"))) == (width, height, false)
  controls = tab.bounding_boxes(css(".panel button"))
  expect controls.size >= 9 and controls.all(box => box.height >= 44.0)
  picture = tab.bounding_box(css("#bank"))
  expect picture.width >= 200.0 and (picture.height - picture.width * 0.75).abs() < 1.0
  parts = controls + [picture] + tab.bounding_boxes(css("#top :is(dt, dd, button)"))
  for i, box in parts {
    expect (width, height, is_inside(box, window_box(width, height))) == (width, height, true)
    expect (width, height, parts[..i].filter(other => other.overlaps(box))) == (width, height, [])
  }

  for board in tab.bounding_boxes(css(".scoreboard")) {
    expect (width, height, is_inside(board, window_box(width, height))) == (width, height, true)
  }

  expect_whole_cards(tab)
}

test "a shift and the fullest night fit phones, laptops and nearly square windows" {
  set_time_limit(120s)
  tab = any_kind_of_shift()
  for (width, height) in [
    (568, 320), (576, 320), (320, 454), (320, 568), (375, 553), (414, 622), (360, 700), (667, 375),
    (844, 390), (800, 900), (960, 970), (1000, 700), (1200, 730), (1366, 650), (1280, 800),
  ] {
    expect_to_fit(tab, width, height)
  }

  expect tab.bounding_box(css("#bank")).width == 912.0
}

test "on a touch screen, the fullest night's picture has a known width in each layout" {
  tab = fullest_night(true)
  expect purse(tab) == "155"
  for (width, height, expected) in [
    (568, 320, 240.0), (320, 454, 206.0), (375, 553, 337.0), (667, 375, 339.0), (700, 700, 533.0),
    (960, 970, 889.0),
  ] {
    tab.resize(width, height)
    error = tab.bounding_box(css("#bank")).width - expected
    expect (width, height, error.abs() <= 1.0) == (width, height, true)
  }
}

// The least that the picture's width may be. One above the controls spans the window, if that
// leaves them 310 of its height. One beside them takes all that they, the header and the advice
// leave.
fn least_picture(width: Int, height: Int) -> Int {
  if height >= width or width <= 576 {
    return if height >= (width - 16) * 3 / 4 + 310 { width - 16 } else { 200 }
  }

  (above_and_below, beside) = if height <= 544 { (84, 360) } else { (116, 368) }
  min((height - above_and_below) * 4 / 3, width - beside)
}

fn expect_to_fit_if_promised(tab: BrowserTab, width: Int, height: Int) {
  if height < 454 and width < 568 { return }
  expect_to_fit(tab, width, height)
  shortfall = F64(least_picture(width, height)) - tab.bounding_box(css("#bank")).width
  expect (width, height, shortfall < 0.5) == (width, height, true)
}

// A window is slow to try, so these are drawn within the test, and are the same on every run.
test "a shift fits any window of at least 320 by 454 or 568 by 320, and its picture fills its room" {
  set_time_limit(240s)
  tab = any_kind_of_shift()
  for _ in 0..40 {
    expect_to_fit_if_promised(tab, 320 + Random.below(900), 320 + Random.below(700))
  }
}

test "a shift fits the windows on either side of each size at which the layout changes" {
  set_time_limit(240s)
  tab = any_kind_of_shift()
  for width in [320, 353, 454, 455, 567, 568, 576, 577, 640, 641, 736, 737, 864, 865, 1184, 1185] {
    for height in [320, 454, 544, 545, 721, 1185] { expect_to_fit_if_promised(tab, width, height) }
  }
}

test "whatever the heads are doing, the narrowest cards have room for it, and no button moves" {
  set_time_limit(240s)
  tab = start_shift("Night of Heroes")
  tab.resize(320, 454)
  places = tab.bounding_boxes(css("button"))
  var said = Set<Text>()
  for second in 0..60 {
    tab.press("{second % 3 + 1}")
    tab.press(["s", "f", "b", "t", "b", "s", "f"][second % 7])
    wait(1s)
    expect_whole_cards(tab)
    expect tab.bounding_boxes(css("button")) == places
    for words in tab.texts(css(".doing")) { said.add(words) }
  }

  expect said.size >= 25
}

test "all of Twig's begging can be read on a narrow card, and no button moves" {
  (width, height) = each((320, 568), (667, 375))
  tab = start_shift()
  tab.resize(width, height)
  places = tab.bounding_boxes(css("button"))
  for key in ["2", "t"] { tab.press(key) }
  expect becomes_true(5s, () => tab.is_visible("Begging Charon for a throw"))
  expect_whole_cards(tab)
  expect tab.bounding_boxes(css("button")) == places
}
