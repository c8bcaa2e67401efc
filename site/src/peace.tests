// Making peace during a night: when it can be bought, and what the browser keeps of it.
import test_tabs { BrowserTab, becomes_true, css, wait }
import ./helpers { WayOut, back_to_stall, continue_week, purse, scoreboard, week_board }
import ./rules/fixtures { week_json }
import ./rules/heads { Head }

with test_tabs

fn is_doze_striking(tab: BrowserTab) -> Bool { tab.is_visible(css(".doze .strike")) }

// Keeps the heads at work until this many duties are done, and leaves Doze picked.
fn work_until(tab: BrowserTab, done: Int) {
  // A small picture is quicker to paint.
  tab.resize(360, 700)
  while scoreboard(tab)[0] != "{done}" {
    expect not tab.is_visible(css(".report"))
    for key in ["1", "s", "2", "f", "3"] { tab.press(key) }
    for _ in 0..5 {
      if scoreboard(tab)[0] != "{done}" { wait(200ms) }
    }
  }
}

fn peace_from_six_duties() -> BrowserTab {
  tab = continue_week(week_json([14], strikers: [:doze]))
  tab.click("Start night 2")
  work_until(tab, 5)
  tab.press("o")
  expect tab.is_disabled("Peace") and purse(tab) == "24" and is_doze_striking(tab)
  work_until(tab, 6)
  expect not tab.is_disabled("Peace")
  tab.press("o")
  expect purse(tab) == "0" and not is_doze_striking(tab)
  tab
}

test "19 obols and six duties buy peace, and the report and the next stall have paid for it once" {
  set_time_limit(240s)
  tab = peace_from_six_duties()
  tab.press("b")
  expect becomes_true(5s, () => tab.is_visible("Barking at a tomb robber"))
  tab.set_frame_rate(4)
  while not tab.is_visible(css(".report")) {
    for key in "1 s 2 s f 3 s b".words() { tab.press(key) }
    wait(2s)
  }

  left = 19 + (scoreboard(tab)[0].to_int() else panic("it's a number")) - 25
  expect tab.is_visible("That meets the quota of 70%. The purse has {left} obols.")
  tab.click("On to the stall")
  expect week_board(tab) == ["3 of 5", "80%", "{left}"]
}

test "peace that needed tonight's wages is undone with them, and costs nothing" {
  set_time_limit(120s)
  tab = peace_from_six_duties()
  back_to_stall(tab, each(WayOut.all))
  expect week_board(tab) == ["2 of 5", "70%", "19"] and is_doze_striking(tab)
}

// What the cards and the advice say in the first seconds of the night, with nobody giving orders.
fn opening(tab: BrowserTab) -> List<Text> {
  tab.click("Start night 4")
  List.filled_by(8, _ => {
    wait(1s)
    tab.texts(css(":is(.doing, .gauge b, .advice)")).join("|")
  })
}

test "peace that the stall's purse covers outlasts a reload or giving up, and nothing else does" {
  set_time_limit(120s)
  braid = [(Head.twig, Head.gobble), (:doze, :gobble)]
  tab = continue_week(week_json([15, 20, 20], moods: [82, 55, 40], strikers: [:doze], braid: braid))
  seen = opening(tab)
  work_until(tab, 10)
  tab.press("o")
  wait(200ms)
  expect purse(tab) == "45" and scoreboard(tab)[0] == "10"
  back_to_stall(tab, each(WayOut.all))
  expect week_board(tab) == ["4 of 5", "85%", "35"] and tab.count(css(".strike")) == 0
  expect tab.texts(css(".gauge b")) == ["82%", "55%", "40%"]
  expect tab.texts(css(".braid li")) == ["Twig over Gobble", "Doze over Gobble"]
  expect opening(tab) == seen
}

test "O does nothing at the stall, in a pause or after the bell" {
  set_time_limit(120s)
  tab = continue_week(week_json([35], strikers: [:gobble]))
  tab.press("o")
  tab.click("Start night 2")
  for key in ["escape", "o", "escape"] { tab.press(key) }
  expect purse(tab) == "40" and not tab.is_disabled("Peace")
  tab.set_frame_rate(4)
  wait(89s)
  expect becomes_true(2s, () => tab.is_visible("There goes the bell. The shift is over."))
  at_bell = purse(tab)
  tab.press("o")
  expect not tab.is_visible(css(".report")) and tab.is_disabled("Peace")
  expect purse(tab) == at_bell and tab.is_visible(css(".gobble .strike"))
}

test "a night goes on after peace in a browser that can't save it" {
  tab = continue_week(week_json([55], strikers: [:gobble]))
  tab.click("Start night 2")
  tab.set_storage_full(true)
  tab.press("o")
  wait(400ms)
  expect purse(tab) == "35" and tab.is_visible("Pat") and not tab.is_visible("Peace")
}
