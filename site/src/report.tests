import test_tabs { BrowserTab, becomes_true, css, open_tab, role, wait }
import ./helpers { continue_week, scoreboard, start_shift, week_board }
import ./rules/fixtures { week_json }

with test_tabs

fn wait_for_report(tab: BrowserTab) {
  tab.set_frame_rate(4)
  expect becomes_true(80s, () => tab.is_visible(css(".report")))
}

test "the report tallies the duties, and names the head that got no attention" {
  set_time_limit(120s)
  tab = start_shift()
  tab.press("2")
  tab.press("p")
  wait(2s)
  tab.press("1")
  tab.press("s")
  wait_for_report(tab)

  // Gobble sniffed one shade, and Twig fetched both sticks by himself.
  expect tab.texts(css(".tally div")) == [
    "Arrivals sniffed 1 of 7",
    "Sneaks turned back 0 of 3",
    "Throws fetched 2 of 5",
    "Duties done 20%",
  ]
  expect scoreboard(tab) == ["3", "12", "0:00"]
  expect tab.is_visible(role(:img, "0 of 3 laurels"))
  expect tab.is_visible("Doze felt the most neglected.")
  expect tab.texts(css(".feelings li > span")) == ["1 duty", "2 duties", "0 duties"]

  // Doze fell from 70% by one and a half each second, which adds up to 1657 over 76 readings.
  expect tab.texts(css(".neglected small")) == ["Average mood 21%"]
  doze = tab.attribute(css(".doze polyline"), "points") else ""
  expect doze.starts_with("0,30 1,32 2,33 ") and doze.ends_with(" 75,100")
  expect (tab.attribute(css(".twig polyline"), "points") else "").starts_with("0,30 1,32 2,21 ")

  tab.click("On to Plague Season")
  expect scoreboard(tab) == ["0", "0", "1:30"] and not tab.is_visible(css(".report"))
  tab.reload()
  expect tab.texts(css(".best")) == ["Best 20%"]
}

test "the report gives the neglected head's complaint, and working the shift again starts afresh" {
  set_time_limit(120s)
  tab = start_shift()
  for key in ["2", "p"] { tab.press(key) }
  wait(2s)
  for key in ["1", "p"] { tab.press(key) }
  wait_for_report(tab)
  expect tab.is_visible("Doze felt the most neglected.")
  expect tab.texts(css(".neglected small")) == ["Average mood 21%"]
  expect tab.is_visible("He was only pretending to sleep, to see whether you’d notice.")

  tab.click("Work it again")
  expect scoreboard(tab) == ["0", "0", "1:15"] and tab.count(css(".braid li")) == 0
  expect tab.texts(css(".gauge:first-child b")) == ["70%", "70%", "70%"]
}

test "a shared duty counts once, and the report says who helped" {
  set_time_limit(120s)
  tab = start_shift()
  wait(2s)
  for key in ["1", "s", "2", "s"] { tab.press(key) }
  wait_for_report(tab)
  expect tab.texts(css(".tally dd"))[0] == "1 of 7"

  // Twig also fetched both sticks by himself.
  expect tab.texts(css(".feelings .gobble > span")) == ["1 duty"]
  expect tab.texts(css(".feelings .twig > span")) == ["2 duties", "Helped with 1"]
  expect tab.texts(css(".feelings .doze > span")) == ["0 duties"]
  expect tab.is_visible("Doze felt the most neglected.")

  // The graphs are level, which can be measured only once the dialog has slid into place.
  (twig, doze) = (css(".feelings .twig svg"), css(".feelings .doze svg"))
  expect becomes_true(30s, () => tab.bounding_box(twig).y == tab.bounding_box(doze).y)

  // On a phone, the line on helping is no taller than the one above, and has room for another
  // digit.
  for width in [320, 360, 390, 430, 600] {
    tab.resize(width, 800)
    helped = tab.bounding_box(css(".feelings .twig > span", text: "Helped with 1"))
    expect (width, helped.height) == (width, tab.bounding_box(css(".feelings .doze > span")).height)
    expect helped.width * 1.1 < tab.bounding_box(css(".feelings .twig")).width - 4.0
  }
}

test "a worse shift leaves the record alone, and three ignored heads tie" {
  set_time_limit(120s)
  tab = start_shift()
  tab.store(:local, "records", `{"best":{"first":75}}`)
  wait_for_report(tab)
  expect tab.is_visible("All three felt equally neglected.") and tab.count(css(".neglected")) == 3
  tab.click("All shifts")
  expect tab.texts(css(".best")) == ["Best 75%"] and tab.is_visible(role(:img, "2 of 3 laurels"))
  expect tab.texts(css(".night.primary strong")) == ["Plague Season"]
}

// Whether all of the target is in the part of the dialog that it's scrolled to.
fn is_in_view(tab: BrowserTab, target: Str) -> Bool {
  (frame, box) = (tab.bounding_box(css("dialog")), tab.bounding_box(target))
  frame.y <= box.y and box.y + box.height <= frame.y + frame.height
}

test "on a phone that's held sideways, the report opens at the tally" {
  set_time_limit(120s)
  tab = start_shift()
  tab.resize(667, 375)
  wait_for_report(tab)
  expect is_in_view(tab, css(".tally"))
}

fn expect_open_at_top(tab: BrowserTab) {
  expect is_in_view(tab, css("dialog h2")) and is_in_view(tab, css("dialog :focus"))
}

test "on the smallest screens, each dialog opens at its top, and all of it can be scrolled to" {
  set_time_limit(120s)
  (width, height) = each((320, 568), (568, 320))
  tab = start_shift()
  tab.resize(width, height)
  tab.press("escape")
  expect_open_at_top(tab)
  tab.press("escape")
  wait_for_report(tab)
  expect_open_at_top(tab)
  buttons = css(".report footer")
  expect not tab.bounding_box(css(".tally")).overlaps(tab.bounding_box(buttons))
  tab.scroll_by(css(".tally"), 0.0, 1000.0)
  wait(1s)
  expect is_in_view(tab, css(".report .doze small"))
  expect not tab.bounding_box(css(".feelings")).overlaps(tab.bounding_box(buttons))
}

test "a key that's held through the bell doesn't dismiss the report, though a fresh press does" {
  set_time_limit(120s)
  key = each("escape", "enter")
  tab = start_shift()
  tab.resize(568, 320)
  tab.set_frame_rate(4)
  expect becomes_true(80s, () => scoreboard(tab)[2] == "0:00")
  tab.key_down(key)
  wait_for_report(tab)
  tab.key_repeat(key)
  tab.key_up(key)
  expect tab.is_visible(css(".report"))
  tab.press(key)
  expect not tab.is_visible(css(".report"))
}

// This is the only test in which the whole cast is painted, and a panic there would stop the clock.
test "the hardest night runs to the bell, with every duty in the report" {
  set_time_limit(120s)
  tab = start_shift("Night of Heroes")
  tab.set_frame_rate(4)
  expect becomes_true(110s, () => tab.is_visible(css(".report")))
  due = tab.texts(css(".tally div:not(.total) dd"))
  expect due[..2] == ["0 of 27", "0 of 12"] and due[2].ends_with(" of 16")
  expect tab.texts(css(".report footer button")) == ["All shifts", "Work it again"]
}

test "the shift beside the menu starts again at its bell, with no report and no score" {
  set_time_limit(120s)
  tab = open_tab("/")
  tab.set_frame_rate(4)
  wait(78s)
  expect tab.is_visible("Start First Night") and not tab.is_visible(css(".report"))
  expect tab.count(css(".best")) == 0 and tab.stored(:local, "records") is none
}

// Presses 1 S, 2 F, 3 B, or U at four crossings, which is good enough for the first night.
fn press_blindly_until_report(tab: BrowserTab) {
  tab.set_frame_rate(4)
  while not tab.is_visible(css(".report")) {
    if not tab.texts(css(".doing")).has("Unbraiding") {
      keys = if tab.count(css(".braid li")) >= 4 and not tab.is_disabled("Unbraid") {
        "u"
      } else {
        "1 s 2 f 3 b"
      }

      for key in keys.words() { tab.press(key) }
    }

    wait(2s)
  }
}

test "a week's report gives the quota, the purse and the strike, which reach the stall after a reload" {
  set_time_limit(120s)
  tab = continue_week(week_json([], seed: 2))
  tab.click("Start night 1")
  press_blindly_until_report(tab)
  expect tab.texts(css(".report hgroup p")) == ["Night 1: First Night"]
    and scoreboard(tab)[0] == "14"
  expect tab.is_visible("That meets the quota of 60%. The purse has 9 obols.")
  expect tab.texts(css(".report .strike"))
    == ["Doze is on strike for the next night, and won’t bark."]
  braid = tab.texts(css(".braid li"))
  expect not braid.is_empty()

  for is_reloaded in [false, true] {
    if is_reloaded {
      tab.reload()
      tab.click("Continue the week")
    } else {
      tab.press("enter")
    }

    expect week_board(tab) == ["2 of 5", "70%", "9"] and tab.is_focused("Start night 2")
    expect tab.texts(css(".braid li")) == braid and tab.is_visible(css(".doze .strike"))
    expect tab.texts(css(".gauge b")) == ["40%", "40%", "40%"]
  }

  expect tab.stored(:local, "records") is none
}
