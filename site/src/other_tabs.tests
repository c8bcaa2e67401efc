// Every tab shares the one week, so a change in one can end a night in another.
import test_tabs { BrowserTab, becomes_true, css, open_tab, role, wait }
import ./helpers {
  back_to_stall, continue_week, is_inside, moods_at_stall, open_menu, purse, window_box,
}
import ./rules/fixtures { week_json }

with test_tabs

test "two tabs share one purse, and a purchase in one calls off the other's night" {
  first = continue_week(week_json([5]))
  second = open_tab("/")
  second.set_frame_rate(5)
  second.click("Continue the week")
  first.click("Supper for Twig")
  wait(200ms)
  expect purse(second) == "5" and moods_at_stall(second) == ["70%", "95%", "70%"]
  first.click("Start night 2")
  second.click("Supper for Doze")
  wait(200ms)
  expect purse(first) == "0" and moods_at_stall(first) == ["70%", "95%", "95%"]
}

test "two tabs in the same night pay once for one peace, and only the buyer's night goes on" {
  first = continue_week(week_json([55], strikers: [:gobble]))
  second = open_tab("/")
  second.set_frame_rate(5)
  second.click("Continue the week")
  for tab in [first, second] { tab.click("Start night 2") }
  for tab in [first, second] { tab.press("o") }
  wait(400ms)
  expect purse(first) == "35" and first.is_visible("Pat")
  expect purse(second) == "35" and second.is_visible("Start night 2")
}

const given_up = "The week was changed in another tab, so that night was given up."

fn says_given_up(tab: BrowserTab) -> Bool {
  wait(200ms)
  expect tab.is_visible(given_up) == tab.texts(role(:alert)).has(given_up)
  tab.is_visible(given_up)
}

fn buy_supper_in_another_tab() -> BrowserTab {
  tab = open_menu()
  for button in ["Continue the week", "Supper for Twig"] { tab.click(button) }
  tab
}

test "a night that another tab's purchase ends says so at the stall, until it's started again" {
  first = continue_week(week_json([]))
  for button in ["Start night 1", "Pause"] { first.click(button) }
  second = buy_supper_in_another_tab()
  expect says_given_up(first) and not says_given_up(second)
  expect purse(first) == "0" and first.texts(css(".twig .gauge b")) == ["95%"]
  first.click("Start night 1")
  expect not says_given_up(first)
  back_to_stall(first, :give_up)
  expect first.is_visible("Start night 1") and not says_given_up(first)
}

fn dismissed_week() -> Text { week_json([2], score: 13) }

test "a night that another tab's dismissal ends says so at the menu, however long that stays up" {
  set_time_limit(120s)
  tab = continue_week(week_json([]))
  tab.resize(360, 700)
  for button in ["Start night 1", "Pause"] { tab.click(button) }
  tab.store(:local, "week", dismissed_week())
  expect says_given_up(tab) and tab.is_visible("How the last week ended")

  // By then the dog beside the menu has begun another shift.
  wait(77s)
  expect says_given_up(tab)
  tab.click("Start a week")
  expect not says_given_up(tab)
}

test "another tab's purchase ends no night at the stall or in a single shift, which goes on" {
  tab = continue_week(week_json([]))
  is_single = each(false, true)
  if is_single {
    for button in ["Back to the menu", "Start First Night"] { tab.click(button) }
  }

  _ = buy_supper_in_another_tab()
  expect not says_given_up(tab) and tab.is_visible(if is_single { "Pat" } else { "Start night 1" })
}

// A tab that was frozen doesn't hear of a change, and finds out when it next saves the week.
//
// This test logs that the picture "moved from under the resting pointer". It does move, to make
// room for word of the lost night.
test "however a night finds the week changed, and to whatever, word that it's lost is in view" {
  set_time_limit(240s)
  finds_out = each("at work", "in a pause", "making peace", "at the bell")
  (changed, button) =
    each((week_json([55], spent: 5), "Start night 2"), (dismissed_week(), "Start a week"))

  tab = continue_week(week_json([55], strikers: [:gobble]))
  tab.resize(320, 454)
  tab.click("Start night 2")
  if finds_out == "in a pause" { tab.click("Pause") }
  tab.store(:local, "week", changed, is_heard: finds_out is "at work" | "in a pause")
  if finds_out == "making peace" { tab.press("o") }
  if finds_out == "at the bell" {
    tab.set_frame_rate(4)
    wait(91s)
  }

  expect says_given_up(tab) and tab.is_visible(button)
  for (width, height) in [(320, 454), (568, 320), (1280, 800)] {
    tab.resize(width, height)
    expect is_inside(tab.bounding_box(role(:alert)), window_box(width, height))
  }
}

test "word of a lost night outlasts a purchase in either tab, and goes on leaving the stall" {
  tab = continue_week(week_json([55]))
  tab.click("Start night 2")
  _ = buy_supper_in_another_tab()
  expect says_given_up(tab)
  tab.click("Supper for Doze")
  _ = buy_supper_in_another_tab()
  expect says_given_up(tab) and purse(tab) == "45"
  for button in ["Back to the menu", "Continue the week"] {
    tab.click(button)
    expect not says_given_up(tab)
  }
}

test "a purchase at a stall that's out of date buys nothing, and shows the week as it now is" {
  tab = continue_week(week_json([55]))
  tab.store(:local, "week", week_json([55], spent: 30), is_heard: false)
  tab.click("Supper for Twig")
  expect purse(tab) == "30" and moods_at_stall(tab) == ["70%", "70%", "70%"]
  expect not says_given_up(tab)

  tab.store(:local, "week", dismissed_week(), is_heard: false)
  tab.click("Supper for Twig")
  expect tab.is_visible("How the last week ended") and not says_given_up(tab)
}

test "another tab's change leaves a night's report alone, since its bell has been saved" {
  set_time_limit(120s)
  tab = continue_week(week_json([55]))
  tab.resize(320, 454)
  tab.click("Start night 2")
  tab.set_frame_rate(4)
  expect becomes_true(95s, () => tab.is_visible(css(".report")))
  tab.store(:local, "week", week_json([], spent: 5))
  expect not says_given_up(tab) and tab.is_visible(css(".report"))
}
