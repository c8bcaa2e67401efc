import test_tabs { BrowserTab, becomes_true, css, open_tab, wait }
import ./helpers { continue_week, purse, week_board }
import ./rules/fixtures { week_json }

with test_tabs

fn cells(tab: BrowserTab) -> List<Text> { tab.texts(css(".ending td")) }

// Left alone on the third night, Twig fetches both sticks and both oars, of 39 duties, and all
// three heads are neglected.
fn dismissed_with_best(best: Str) -> BrowserTab {
  tab = continue_week(week_json([12, 40]))
  tab.store(:local, "records", `{"best":{"plague":2}}`)
  tab.store(:local, "best_week", best)
  tab.click("Start night 3")
  tab.set_frame_rate(4)
  expect becomes_true(95s, () => tab.is_visible(css(".report")))
  expect tab.is_visible("That’s under the quota of 80%, so you’re dismissed.")
  expect tab.count(css(".report .strike")) == 0
  tab
}

test "a dismissal leads to the ending, and the week replaces a best that it beats" {
  set_time_limit(120s)
  tab = dismissed_with_best(`{"nights_passed":2,"duties_done":55}`)
  tab.press("enter")
  expect tab.is_visible("Dismissed on night 3")
  expect cells(tab) == [
    "1. First Night", "100%", "60%", "Twig",
    "2. Plague Season", "100%", "70%", "Twig",
    "3. Plague Season", "10%", "80%", "Gobble, Twig, Doze",
  ]
  expect tab.is_visible("This week: 2 nights passed, 56 duties done.")
  tab.press("escape")
  expect tab.is_visible("Best week: 2 nights passed, 56 duties done.")
    and tab.texts(css(".best")) == ["Best 2%"]
}

test "reloading at the report doesn't undo a dismissal, and a better week stays the best" {
  set_time_limit(120s)
  tab = dismissed_with_best(`{"nights_passed":3,"duties_done":50}`)
  tab.reload()
  expect not tab.is_visible("Continue the week")
    and tab.is_visible("Best week: 3 nights passed, 50 duties done.")
  tab.click("How the last week ended")
  expect tab.is_visible("Dismissed on night 3")
  tab.click("Back to the menu")
  tab.click("Start a week")
  expect week_board(tab) == ["1 of 5", "60%", "5"]
}

test "a finished week's ending lists all five nights, and fits a phone" {
  tab = open_tab("/")
  tab.set_frame_rate(5)
  tab.resize(320, 568)
  saved = week_json([15, 43, 43, 61, 61], neglected: [:gobble, :twig, :doze])
  tab.store(:local, "week", saved)
  tab.click("How the last week ended")
  expect tab.is_visible("The week is done")
    and tab.is_visible("This week: 5 nights passed, 223 duties done.")
  expect tab.texts(css(".ending th")) == ["Night", "Score", "Quota", "Neglected"]
  expect cells(tab) == [
    "1. First Night", "100%", "60%", "Gobble, Twig, Doze",
    "2. Plague Season", "100%", "70%", "Gobble, Twig, Doze",
    "3. Plague Season", "100%", "80%", "Gobble, Twig, Doze",
    "4. Night of Heroes", "100%", "85%", "Gobble, Twig, Doze",
    "5. Night of Heroes", "100%", "90%", "Gobble, Twig, Doze",
  ]
  (frame, table) = (tab.bounding_box(css(".ending")), tab.bounding_box(css(".ending table")))
  expect table.x + table.width <= frame.x + frame.width
    and not tab.overflows_horizontally(css(".ending"))
  total = tab.bounding_box(css(".ending > p"))
  expect total.y + total.height <= tab.bounding_box(css(".ending footer")).y
}

test "a best week that can't be read leaves the shifts' bests alone" {
  tab = open_tab("/")
  tab.store(:local, "records", `{"best":{"first":75}}`)
  tab.store(:local, "best_week", `{"nights_passed":"all"}`)
  tab.reload()
  expect tab.texts(css(".best")) == ["Best 75%"] and tab.count(css(".best-week")) == 0
}

test "a first night that's left alone ends in a tie, a full braid and a dismissal" {
  set_time_limit(120s)
  tab = continue_week(week_json([], seed: 69))
  tab.click("Start night 1")
  tab.set_frame_rate(4)
  expect becomes_true(80s, () => tab.is_visible(css(".report")))
  expect tab.texts(css(".report h2")) == ["Hades is asking about cats."]
  expect tab.texts(css(".tally dd")) == ["0 of 7", "0 of 3", "2 of 5", "13%"]
  expect tab.is_visible("It’s the first thing that they’ve ever agreed on.")
  expect purse(tab) == "7"
  expect tab.texts(css(".braid li")) == [
    "Doze over Twig", "Gobble over Doze", "Twig over Gobble", "Twig over Doze", "Doze over Gobble",
    "Gobble over Doze",
  ]

  tab.click("See how the week went")
  expect tab.is_visible("Dismissed on night 1") and tab.is_visible("The cat starts tomorrow.")
  expect tab.is_visible("This week: 0 nights passed, 2 duties done.")
}
