// Making peace during a night: when it can be bought, and what the browser keeps of it.
import test_tabs { BrowserTab, becomes_true, css, open_tab, role, wait }
import ./helpers {
  WayOut, back_to_stall, continue_week, is_inside, open_menu, scoreboard, week_board, window_box,
}
import ./rules/fixtures { week_json }

with test_tabs

fn purse(tab: BrowserTab) -> Text { copy week_board(tab)[2] }

fn is_doze_striking(tab: BrowserTab) -> Bool { tab.is_visible(css(".doze .strike")) }

// Keeps the heads at work until this many duties are done, and leaves Doze picked.
fn work_until(tab: BrowserTab, done: Int) {
  // A small picture is quicker to paint.
  tab.resize(360, 700)
  while scoreboard(tab)[0] != "{done}" {
    expect not tab.is_visible(css(".report"))
    for key in ["1", "s", "2", "f", "3"] { tab.press(key) }
    for _ in 0..5 {
      if scoreboard(tab)[0] != "{done}" { wait(200ms) }
    }
  }
}

fn peace_from_six_duties() -> BrowserTab {
  tab = continue_week(week_json([14], strikers: [:doze]))
  tab.click("Start night 2")
  work_until(tab, 5)
  tab.press("o")
  expect tab.is_disabled("Peace") and purse(tab) == "24" and is_doze_striking(tab)
  work_until(tab, 6)
  expect not tab.is_disabled("Peace")
  tab.press("o")
  expect purse(tab) == "0" and not is_doze_striking(tab)
  tab
}

test "19 obols and six duties buy peace, and the report and the next stall have paid for it once" {
  set_time_limit(240s)
  tab = peace_from_six_duties()
  tab.press("b")
  expect becomes_true(5s, () => tab.is_visible("Barking at a tomb robber"))
  tab.set_frame_rate(4)
  while not tab.is_visible(css(".report")) {
    for key in "1 s 2 s f 3 s b".words() { tab.press(key) }
    wait(2s)
  }

  left = 19 + (scoreboard(tab)[0].to_int() else panic("it's a number")) - 25
  expect tab.is_visible("That meets the quota of 70%. The purse has {left} obols.")
  tab.click("On to the stall")
  expect week_board(tab) == ["3 of 5", "80%", "{left}"]
}

test "peace that needed tonight's wages is undone with them, and costs nothing" {
  set_time_limit(120s)
  tab = peace_from_six_duties()
  back_to_stall(tab, each(WayOut.all))
  expect week_board(tab) == ["2 of 5", "70%", "19"] and is_doze_striking(tab)
}

// What the cards and the advice say in the first seconds of the night, with nobody giving orders.
fn opening(tab: BrowserTab) -> List<Text> {
  tab.click("Start night 4")
  List.filled_by(8, _ => {
    wait(1s)
    tab.texts(css(":is(.doing, .gauge b, .advice)")).join("|")
  })
}

test "peace that the stall's purse covers outlasts a reload or giving up, and nothing else does" {
  set_time_limit(120s)
  braid = [(Head.twig, Head.gobble), (:doze, :gobble)]
  tab = continue_week(week_json([15, 20, 20], moods: [82, 55, 40], strikers: [:doze], braid: braid))
  seen = opening(tab)
  work_until(tab, 10)
  tab.press("o")
  wait(200ms)
  expect purse(tab) == "45" and scoreboard(tab)[0] == "10"
  back_to_stall(tab, each(WayOut.all))
  expect week_board(tab) == ["4 of 5", "85%", "35"] and tab.count(css(".strike")) == 0
  expect tab.texts(css(".gauge b")) == ["82%", "55%", "40%"]
  expect tab.texts(css(".braid li")) == ["Twig over Gobble", "Doze over Gobble"]
  expect opening(tab) == seen
}

test "O does nothing at the stall, in a pause or after the bell" {
  set_time_limit(120s)
  tab = continue_week(week_json([35], strikers: [:gobble]))
  tab.press("o")
  tab.click("Start night 2")
  for key in ["escape", "o", "escape"] { tab.press(key) }
  expect purse(tab) == "40" and not tab.is_disabled("Peace")
  tab.set_frame_rate(4)
  wait(89s)
  expect becomes_true(2s, () => tab.is_visible("There goes the bell. The shift is over."))
  at_bell = purse(tab)
  tab.press("o")
  expect not tab.is_visible(css(".report")) and tab.is_disabled("Peace")
  expect purse(tab) == at_bell and tab.is_visible(css(".gobble .strike"))
}

test "two tabs in the same night pay once for one peace, and only the buyer's night goes on" {
  first = continue_week(week_json([55], strikers: [:gobble]))
  second = open_tab("/")
  second.set_frame_rate(5)
  second.click("Continue the week")
  for tab in [first, second] { tab.click("Start night 2") }
  for tab in [first, second] { tab.press("o") }
  wait(400ms)
  expect purse(first) == "35" and first.is_visible("Pat")
  expect purse(second) == "35" and second.is_visible("Start night 2")
}

test "a night goes on after peace in a browser that can't save it" {
  tab = continue_week(week_json([55], strikers: [:gobble]))
  tab.click("Start night 2")
  tab.set_storage_full(true)
  tab.press("o")
  wait(400ms)
  expect purse(tab) == "35" and tab.is_visible("Pat") and not tab.is_visible("Peace")
}

const given_up = "The week was changed in another tab, so that night was given up."

fn says_given_up(tab: BrowserTab) -> Bool {
  wait(200ms)
  expect tab.is_visible(given_up) == tab.texts(role(:alert)).has(given_up)
  tab.is_visible(given_up)
}

fn buy_supper_in_another_tab() -> BrowserTab {
  tab = open_menu()
  for button in ["Continue the week", "Supper for Twig"] { tab.click(button) }
  tab
}

test "a night that another tab's purchase ends says so at the stall, until it's started again" {
  first = continue_week(week_json([]))
  for button in ["Start night 1", "Pause"] { first.click(button) }
  second = buy_supper_in_another_tab()
  expect says_given_up(first) and not says_given_up(second)
  expect purse(first) == "0" and first.texts(css(".twig .gauge b")) == ["95%"]
  first.click("Start night 1")
  expect not says_given_up(first)
  back_to_stall(first, :give_up)
  expect first.is_visible("Start night 1") and not says_given_up(first)
}

fn dismissed_week() -> Text { week_json([2], score: 13) }

test "after another tab's dismissal it says so at the menu, however long that stays up" {
  set_time_limit(120s)
  tab = continue_week(week_json([]))
  tab.resize(360, 700)
  for button in ["Start night 1", "Pause"] { tab.click(button) }
  tab.store(:local, "week", dismissed_week())
  expect says_given_up(tab) and tab.is_visible("How the last week ended")

  // By then the dog beside the menu has begun another shift.
  wait(77s)
  expect says_given_up(tab)
  tab.click("Start a week")
  expect not says_given_up(tab)
}

test "another tab's purchase gets no such word at the stall or in a single shift, which goes on" {
  tab = continue_week(week_json([]))
  is_single = each(false, true)
  if is_single {
    for button in ["Back to the menu", "Start First Night"] { tab.click(button) }
  }

  _ = buy_supper_in_another_tab()
  expect not says_given_up(tab) and tab.is_visible(if is_single { "Pat" } else { "Start night 1" })
}

// A tab that was frozen doesn't hear of a change, and finds out when it next saves the week.
test "however a night finds the week changed, and to whatever, it says so in view" {
  set_time_limit(240s)
  finds_out = each("at work", "in a pause", "making peace", "at the bell")
  (changed, button) =
    each((week_json([55], spent: 5), "Start night 2"), (dismissed_week(), "Start a week"))

  tab = continue_week(week_json([55], strikers: [:gobble]))
  tab.resize(320, 454)
  tab.click("Start night 2")
  if finds_out == "in a pause" { tab.click("Pause") }
  tab.store(:local, "week", changed, is_heard: finds_out is "at work" | "in a pause")
  if finds_out == "making peace" { tab.press("o") }
  if finds_out == "at the bell" {
    tab.set_frame_rate(4)
    wait(91s)
  }

  expect says_given_up(tab) and tab.is_visible(button)
  for (width, height) in [(320, 454), (568, 320), (1280, 800)] {
    tab.resize(width, height)
    expect is_inside(tab.bounding_box(role(:alert)), window_box(width, height))
  }
}

test "it's still said after a purchase in either tab, and goes on leaving the stall" {
  tab = continue_week(week_json([55]))
  tab.click("Start night 2")
  _ = buy_supper_in_another_tab()
  expect says_given_up(tab)
  tab.click("Supper for Doze")
  _ = buy_supper_in_another_tab()
  expect says_given_up(tab) and purse(tab) == "45"
  for button in ["Back to the menu", "Continue the week"] {
    tab.click(button)
    expect not says_given_up(tab)
  }
}
