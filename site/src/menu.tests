import test_tabs { css, open_tab }
import ./helpers { open_menu, week_board }
import ./rules/fixtures { week_json }

with test_tabs

test "the menu highlights the first shift that's short of two laurels, or else the last" {
  tab = open_menu()
  for (bests, highlighted) in [
    (`{"best":{"first":69,"plague":90}}`, "First Night"),
    (`{"best":{"first":90,"plague":89,"heroes":70}}`, "Night of Heroes"),
  ] {
    tab.store(:local, "records", bests)
    tab.reload()
    expect tab.texts(css(".night.primary strong")) == [highlighted]
  }
}

test "records that can't be read are ignored" {
  tab = open_tab("/")
  tab.store(:local, "records", `{"best":{"first":900}}`)
  tab.reload()
  expect tab.is_visible("Start First Night") and tab.count(css(".best")) == 0
}

test "one best that can't be read hides all three, but not the week or the best week" {
  tab = open_menu()
  tab.store(:local, "records", `{"best":{"first":75,"plague":900}}`)
  tab.store(:local, "week", week_json([12]))
  tab.store(:local, "best_week", `{"nights_passed":1,"duties_done":1}`)
  tab.reload()
  expect tab.count(css(".best")) == 0 and tab.is_visible("Best week: 1 night passed, 1 duty done.")
  tab.click("Continue the week")
  expect week_board(tab) == ["2 of 5", "70%", "17"]
}
