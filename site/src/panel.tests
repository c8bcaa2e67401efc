import test_tabs { BrowserTab, becomes_true, css, open_blank_tab, open_tab, wait }
import ./helpers { click_on_bank, continue_week, purse, scoreboard, start_shift }
import ./rules/fixtures { twisted, week_json }

with test_tabs

fn statuses(tab: BrowserTab) -> List<Text> { tab.texts(css(".doing")) }

fn necks(tab: BrowserTab) -> List<Text> { tab.texts(css(".gauge:last-child b")) }

fn moods(tab: BrowserTab) -> List<Text> { tab.texts(css(".gauge:first-child b")) }

fn strand_at(tab: BrowserTab, x: F64, y: F64) -> Text {
  scale = tab.bounding_box(css("#braid")).width / 300.0
  color = tab.color_at(css("#braid"), x * scale, y * scale)
  if color.r > 240 {
    "gold"
  } else if color.b > 240 {
    "blue"
  } else if color.g > 200 {
    "green"
  } else {
    "none"
  }
}

// The top, middle and bottom strands, at the right of the braid's picture.
fn strands(tab: BrowserTab) -> List<Text> { [17.0, 32.0, 47.0].map(y => strand_at(tab, 265.0, y)) }

test "idle heads follow their own cravings" {
  tab = start_shift()
  wait(2s)
  expect statuses(tab) == ["Licking the dish", "Craving the ferry", "Napping"]
}

test "an order goes to the chosen head, and only when there's such a duty" {
  tab = start_shift()
  expect tab.is_disabled("Sniff") and tab.is_disabled("Bark") and tab.is_disabled("Unbraid")
  wait(2s)
  tab.press("b")
  tab.click("Doze")
  tab.click("Sniff")
  expect statuses(tab) == ["Licking the dish", "Craving the ferry", "Waking up"]
  expect becomes_true(5s, () => statuses(tab)[2] == "Sniffing a shade")
  expect becomes_true(2s, () => scoreboard(tab)[0] == "1")
}

test "the keys choose a head, pat it and pause, and do nothing in a pause" {
  tab = start_shift()
  tab.press("2")
  tab.press("p")
  tab.press("p")
  wait(2s)
  expect moods(tab) == ["67%", "79%", "67%"]
  tab.press("escape")
  tab.press("1")
  expect tab.is_visible("Back to work")
  tab.press("escape")
  expect not tab.is_visible("Back to work") and tab.attribute("Twig", "aria-pressed") == "true"
}

test "crossings are listed in order, and unbraiding gives their length back" {
  tab = start_shift()
  wait(600ms)
  expect necks(tab) == ["100%", "100%", "100%"] and strands(tab) == ["gold", "green", "blue"]

  // Gobble goes from the top of the bank to the bottom, past both of the others.
  click_on_bank(tab, 760.0, 660.0)
  expect becomes_true(3s, () => tab.count(css(".braid li")) == 2)
  tab.press("escape")
  wait(400ms)
  expect tab.texts(css(".braid li")) == ["Gobble over Twig", "Gobble over Doze"]
  expect tab.is_visible("To undo the last, send Gobble back past Doze.")
  expect necks(tab) == ["73%", "80%", "80%"] and strands(tab) == ["green", "blue", "gold"]
  expect strand_at(tab, 37.0, 24.5) == "gold" and strand_at(tab, 75.0, 39.5) == "gold"

  tab.click("Back to work")
  tab.click("Unbraid")
  expect statuses(tab) == ["Unbraiding", "Unbraiding", "Unbraiding"]
  expect becomes_true(3s, () => tab.is_visible("Every neck is at its full length."))
  expect necks(tab) == ["100%", "100%", "100%"]
}

test "the braid's picture keeps its shape in a window that's 338 wide" {
  tab = open_tab("/")
  tab.resize(338, 700)
  tab.click("Start First Night")
  expect strands(tab) == ["gold", "green", "blue"]
}

test "whatever the window and the screen, each canvas has as many rows as its shape needs" {
  set_time_limit(120s)
  (width, ratio) = each((316, 1.0), (337, 1.0), (338, 1.0), (278, 1.25), (390, 3.0), (1280, 1.0))
  tab = open_tab("/")
  tab.set_frame_rate(5)
  tab.resize(width, 800, pixel_ratio: ratio)
  tab.click("Start First Night")
  wait(400ms)
  for canvas in [css("#bank"), css("#braid"), css(".gobble .portrait")] {
    box = tab.bounding_box(canvas)

    // A canvas that hasn't been given a size is 300 by 150.
    columns = tab.attribute(canvas, "width")?.to_float() else 300.0
    rows = tab.attribute(canvas, "height")?.to_float() else 150.0
    expect (rows - columns * box.height / box.width).abs() <= 1.0
  }
}

// From here on, frames come often enough to time half a second by.
fn watch_closely(tab: BrowserTab) {
  tab.set_frame_rate(60)
  expect statuses(tab)[2] == "Napping"
}

// Returns what Doze's card says just after the half second, of which `gone` has passed already.
fn doze_after_waking(tab: BrowserTab, gone: Duration = 0ms) -> Text {
  wait(100ms)
  expect statuses(tab)[2] == "Waking up"
  wait(370ms - gone)
  expect statuses(tab)[2] == "Waking up"
  wait(80ms)
  copy statuses(tab)[2]
}

test "Doze is as slow to wake from the lullaby as from his cushion" {
  set_time_limit(120s)
  tab = start_shift("Night of Heroes")
  tab.press("3")
  wait(17s)
  watch_closely(tab)
  tab.press("b")
  expect doze_after_waking(tab) == "Sent to Orpheus"
  expect becomes_true(2s, () => statuses(tab)[2] == "Barking at Orpheus")
}

test "an order straight after Unbraid waits for Doze to wake" {
  tab = start_shift()
  wait(1s)
  tab.press("1")
  click_on_bank(tab, 400.0, 480.0)
  wait(1s)
  expect tab.count(css(".braid li")) == 1
  watch_closely(tab)
  for key in ["u", "3", "p"] { tab.press(key) }
  expect doze_after_waking(tab) == "Being patted"
}

test "Doze naps on if he's sent to the cushion that he's on" {
  tab = start_shift()
  wait(2s)
  watch_closely(tab)
  for key in ["3", "t"] { tab.press(key) }
  for _ in 0..7 {
    expect statuses(tab)[2] == "Napping"
    wait(100ms)
  }
}

test "a second order neither shortens Doze's waking nor starts it again" {
  tab = start_shift()
  wait(2s)
  watch_closely(tab)
  for key in ["3", "s"] { tab.press(key) }
  wait(250ms)
  tab.press("p")
  expect doze_after_waking(tab, gone: 250ms) == "Being patted"
}

fn card_heights(tab: BrowserTab) -> List<F64> {
  [(1280, 800), (667, 375), (390, 800), (320, 568)].map(((width, height)) => {
    tab.resize(width, height)
    expect not tab.overflows_horizontally(css(".doze .doing"))
    tab.bounding_box(css(".head.doze")).height
  })
}

test "a lone barker's card says that he needs help with Heracles, and has room to" {
  set_time_limit(120s)
  plea = "Barking at Heracles, and needs help"
  tab = start_shift("Night of Heroes")
  usual_heights = card_heights(tab)
  tab.press("3")
  wait(42s)
  for _ in 0..60 {
    if statuses(tab)[2] == plea { break }
    tab.press("b")
    wait(200ms)
  }

  expect card_heights(tab) == usual_heights
  expect statuses(tab)[2] == plea and tab.is_visible(css(".doze .doing.long"))
}

test "a striker's card says so, his order's button is disabled, and its key only shows his refusal" {
  tab = continue_week(week_json([12], strikers: [:gobble]))
  tab.click("Start night 2")
  wait(2s)
  expect tab.texts(css(".head .strike")) == ["On strike"] and tab.is_visible(css(".gobble .strike"))
  expect tab.is_disabled("Sniff") and not tab.is_disabled("Treat")
  expect tab.texts(css(".advice"))[0].starts_with("Drag Twig or Doze to a shade")
  tab.press("s")
  expect statuses(tab)[0] == "Licking the dish"
    and tab.is_visible("Gobble is on strike, and won’t sniff.")
  tab.press("2")
  tab.click("Sniff")
  expect becomes_true(5s, () => purse(tab) == "18")
}

test "Unbraid empties the purse and stops, and then its button and its key do nothing" {
  tab = continue_week(week_json([12], spent: 15, braid: twisted(5)))
  tab.click("Start night 2")
  expect purse(tab) == "2"
  tab.click("Unbraid")
  expect becomes_true(3s, () => purse(tab) == "0")
  for key in ["1", "p", "2", "p", "3", "p", "u"] { tab.press(key) }
  expect tab.count(css(".braid li")) == 3 and tab.is_disabled("Unbraid")
  expect statuses(tab) == ["Sent to be patted", "Sent to be patted", "Sent to be patted"]
}

test "Peace is there only for a picked striker, and ends just his strike" {
  set_time_limit(120s)
  tab = continue_week(week_json([15, 20, 20], strikers: [:gobble, :twig]))
  tab.click("Start night 4")
  for key in ["3", "o"] { tab.press(key) }
  expect not tab.is_visible("Peace") and purse(tab) == "60"

  // By now there's an oar on the bank.
  wait(7s)
  for key in ["2", "t"] { tab.press(key) }
  expect statuses(tab)[1] == "Sent to the ferry" and tab.is_disabled("Fetch")
  expect tab.texts(css(".peace small")) == ["25 obols"]
  tab.press_in("Peace", "enter")
  expect purse(tab) == "35" and not tab.is_visible("Peace") and not tab.is_disabled("Fetch")
  expect not tab.is_visible(css(".twig .strike")) and tab.is_visible(css(".gobble .strike"))

  // The keys still work, though the button that had the focus has gone.
  for key in ["t", "o", "1", "s"] { tab.press(key) }
  expect statuses(tab)[1] == "Sent to the oar" and purse(tab) == "35"
  expect tab.is_visible("Gobble is on strike, and won’t sniff.") and tab.is_disabled("Sniff")
  tab.press("o")
  expect purse(tab) == "10" and not tab.is_disabled("Sniff")
  expect not tab.has_text(css("main"), "n strike")
}

test "a single shift never shows Peace" {
  tab = start_shift()
  for head in ["1", "2", "3"] {
    for key in [head, "o"] { tab.press(key) }
    expect not tab.is_visible("Peace") and tab.count(css(".orders button")) == 5
  }
}

test "Peace can be tapped on any screen, and its coming and going moves no other button" {
  set_time_limit(120s)
  (width, height) = each((320, 568), (667, 375), (1366, 650))
  tab = open_blank_tab()
  tab.add_touch_screen()
  tab.resize(width, height)
  tab.visit("/")
  tab.set_frame_rate(5)
  tab.store(:local, "week", week_json([35], strikers: [:doze]))
  for button in ["Continue the week", "Start night 2"] { tab.tap(button) }
  others = ["Gobble", "Twig", "Doze", "Sniff", "Bark", "Fetch", "Treat", "Pat", "Unbraid"]
  places = others.map(button => tab.bounding_box(button))
  tab.tap("Doze")
  peace = tab.bounding_box("Peace")
  expect peace.width >= 44.0 and peace.height >= 44.0 and peace.y + peace.height <= F64(height)
  expect not [css("html"), css(".peace")].any(target => tab.overflows_horizontally(target))
  expect others.map(button => tab.bounding_box(button)) == places
  tab.tap("Peace")
  expect purse(tab) == "15" and not tab.is_visible("Peace")
  expect others.map(button => tab.bounding_box(button)) == places
}
