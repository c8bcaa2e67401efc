import test_tabs { BrowserTab, css, open_tab, wait }
import ./helpers {
  WayOut, back_to_stall, color_on_bank, continue_week, moods_at_stall, purse, scoreboard,
  week_board,
}
import ./rules/fixtures { week_json }
import ./rules/terms { Lesson }

with test_tabs

fn start_week() -> BrowserTab {
  tab = open_tab("/")
  tab.set_frame_rate(5)
  tab.click("Start a week")
  tab
}

fn on_offer(tab: BrowserTab) -> List<Text> {
  all = Head.all.flat_map(head => Ware.all.map(ware => "{ware.title} for {head.title}"))
  all.filter(button => not tab.is_disabled(button))
}

test "a new week's stall sells one supper, and the night starts with it" {
  tab = start_week()
  expect week_board(tab) == ["1 of 5", "60%", "5"]
    and tab.texts(css(".stall > header h2")) == ["First Night"]
  expect moods_at_stall(tab) == ["70%", "70%", "70%"]
    and tab.texts(css(".braid h2")) == ["Crossings: 0 of 6"]
  expect on_offer(tab) == ["Supper for Gobble", "Supper for Twig", "Supper for Doze"]
  tab.click("Supper for Twig")
  wait(3s)
  expect purse(tab) == "0"
    and moods_at_stall(tab) == ["70%", "95%", "70%"]
    and on_offer(tab).is_empty()
  tab.click("Start night 1")
  expect tab.texts(css(".gauge:first-child b")) == ["70%", "95%", "70%"]
  expect week_board(tab) == ["1 of 5", "60%", "0"] and scoreboard(tab) == ["0", "0", "1:15"]
}

test "the stall shows a strike and the braid, and the night starts with both" {
  braid = [(Head.twig, Head.gobble), (:doze, :gobble)]
  tab = continue_week(
    week_json([12], spent: 4, moods: [82, 55, 40], strikers: [:doze], braid: braid)
  )
  expect week_board(tab) == ["2 of 5", "70%", "13"] and moods_at_stall(tab) == ["82%", "55%", "40%"]
  expect tab.texts(css(".doze .strike")) == ["On strike: won’t bark"]
    and tab.count(css(".strike")) == 1
  expect tab.is_disabled("Peace offering for Doze")
  expect tab.texts(css(".braid li")) == ["Twig over Gobble", "Doze over Gobble"]
  tab.click("Start night 2")
  expect tab.texts(css(".braid li")) == ["Twig over Gobble", "Doze over Gobble"]
  expect tab.texts(css(".gauge b")) == ["82%", "73%", "55%", "80%", "40%", "80%"]
}

test "each ware gives its price or says that there's no need, and only what's affordable is sold" {
  lessons = [Lesson { head: :twig, duty: :bark }].list()
  tab = continue_week(
    week_json([24], neglected: [:doze], moods: [100, 70, 40], strikers: [:doze], lessons: lessons)
  )
  expect purse(tab) == "29"
  expect tab.texts(css(".customer button small")) == [
    "No need", "No need", "No need", "30 obols",
    "5 obols", "No need", "30 obols", "No need",
    "5 obols", "25 obols", "30 obols", "No need",
  ]
  expect on_offer(tab) == ["Supper for Twig", "Supper for Doze", "Peace offering for Doze"]
}

test "after a reload or giving up, the stall is as it was left, and so is the night" {
  set_time_limit(120s)
  tab = continue_week(week_json([15, 20, 20], strikers: [:doze]))
  tab.click("Peace offering for Doze")
  expect tab.is_disabled("Barking lesson for Doze")
  tab.click("Barking lesson for Twig")
  var nights = Set<List<Text>>()
  for way_out in WayOut.all {
    tab.click("Start night 4")
    var seen = List<Text>()
    for _ in 0..14 {
      wait(1s)
      seen.push(tab.texts(css(":is(.doing, .gauge b, .advice)")).join("|"))
    }

    nights.add(seen)
    expect purse(tab) != "5"
    back_to_stall(tab, way_out)
    expect week_board(tab) == ["4 of 5", "85%", "5"] and tab.count(css(".strike")) == 0
    expect tab.texts(css(".lessons")) == ["", "Barks like Doze", ""]
    expect on_offer(tab) == ["Supper for Gobble", "Supper for Twig", "Supper for Doze"]
  }

  expect nights.size == 1
}

test "starting afresh asks first" {
  tab = continue_week(week_json([12]))
  tab.click("Back to the menu")
  tab.click("Start a new week")
  tab.click("Keep it")
  expect tab.is_visible("Night 2 is next, and you have 17 obols.")
  tab.click("Start a new week")
  tab.click("Start afresh")
  expect week_board(tab) == ["1 of 5", "60%", "5"]
}

test "a week that can't be read is dropped, and the best scores stay" {
  tab = open_tab("/")
  tab.store(:local, "records", `{"best":{"first":75}}`)
  for damaged in [
    `{`,
    `{}`,
    week_json([12], spent: 18),
    week_json([12], braid: [(:doze, :gobble)]),
  ] {
    tab.store(:local, "week", damaged)
    tab.reload()
    expect not tab.is_visible("Continue the week") and tab.texts(css(".best")) == ["Best 75%"]
    tab.click("Start a week")
    expect week_board(tab) == ["1 of 5", "60%", "5"]
  }
}

test "a week goes on in a browser that can't save it" {
  tab = open_tab("/")
  tab.set_storage_full(true)
  tab.click("Start a week")
  tab.click("Supper for Twig")
  expect purse(tab) == "0" and moods_at_stall(tab) == ["70%", "95%", "70%"]
}

test "the stall works by keyboard, even when a purchase disables its own button" {
  tab = start_week()
  expect tab.is_focused("Start night 1")
  for key in ["tab", "tab", "enter"] { tab.press(key) }
  expect moods_at_stall(tab) == ["70%", "95%", "70%"]
  tab.press("shift+tab")
  expect tab.is_focused("Start night 1")
  for key in ["enter", "2", "p"] { tab.press(key) }
  expect tab.texts(css(".twig .doing")) == ["Sent to be patted"]
}

test "the picture shows the stall's awning, and a placard until its striker is appeased" {
  tab = continue_week(week_json([30], strikers: [:twig]))
  wait(400ms)
  awning = color_on_bank(tab, 90.0, 145.0)
  expect (awning.r, awning.g, awning.b) == (140, 35, 32)
  expect color_on_bank(tab, 765.0, 238.0).g == 220
  tab.click("Peace offering for Twig")
  wait(400ms)
  expect color_on_bank(tab, 765.0, 238.0).g < 140
}

test "the stall fits a phone's width, and opens with its picture and its first button in view" {
  set_time_limit(120s)
  (width, height) = each((320, 568), (667, 375), (1366, 650))
  tab = open_tab("/")
  tab.set_frame_rate(5)
  tab.resize(width, height)
  tab.store(:local, "week", week_json([15, 43, 43, 61], strikers: [:gobble, :twig, :doze]))
  tab.click("Continue the week")
  for lesson in ["Sniffing", "Barking"] { tab.click("{lesson} lesson for Twig") }
  expect not tab.overflows_horizontally(css("html"))
    and not tab.overflows_horizontally(css(".customer.twig"))
  tab.click("Back to the menu")
  tab.click("Continue the week")
  for target in [css("#bank"), "Start night 5"] {
    box = tab.bounding_box(target)
    expect box.y >= 0.0 and box.y + box.height <= F64(height)
  }
}

test "clicking, typing and reloading at random breaks nothing in a week" {
  set_time_limit(120s)
  tab = continue_week(week_json([15, 43, 43], strikers: [:twig], braid: [(:twig, :doze)]))
  tab.run_random_steps(40)
}
