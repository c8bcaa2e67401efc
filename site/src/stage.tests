import test_tabs { BrowserTab, css, wait }
import ./helpers { color_on_bank, point_at, scoreboard, start_shift }

with test_tabs

// By now the first shade is near the jetty, and each head is at or near its own place.
fn settled_shift() -> BrowserTab {
  tab = start_shift()
  wait(1600ms)
  tab
}

fn point_at_doze(tab: BrowserTab) { point_at(tab, 610.0, 565.0) }

fn point_at_shade(tab: BrowserTab) { point_at(tab, 235.0, 420.0) }

// By the time that this returns, the first shade has been sniffed if a head was sent to it.
fn duties_done(tab: BrowserTab) -> Text {
  wait(6s)
  copy scoreboard(tab)[0]
}

test "dragging a head to a shade gets it sniffed" {
  tab = settled_shift()
  point_at_doze(tab)
  tab.pointer_down()
  point_at_shade(tab)
  tab.pointer_up()
  expect tab.texts(css("[aria-pressed=true] :is(strong, .doing)")) == ["Doze", "Waking up"]
  expect duties_done(tab) == "1"
}

test "so does clicking the shade" {
  tab = settled_shift()
  point_at_shade(tab)
  tab.pointer_down()
  tab.pointer_up()
  expect duties_done(tab) == "1"
}

test "a drag that ends off the picture gives no order" {
  tab = settled_shift()
  point_at_doze(tab)
  tab.pointer_down()
  point_at_shade(tab)
  point_at(tab, 235.0, -20.0)
  tab.pointer_up()
  expect duties_done(tab) == "0"
}

test "time slows during a drag, and a touch that's interrupted gives no order" {
  tab = settled_shift()
  scale = tab.bounding_box(css("#bank")).width / 960.0
  tab.finger_down(css("#bank"), 610.0 * scale, 565.0 * scale)
  tab.finger_move(css("#bank"), 235.0 * scale, 420.0 * scale)
  wait(2500ms)
  expect scoreboard(tab)[2] == "1:13"
  tab.cancel_touch()
  wait(4s)
  expect scoreboard(tab) == ["0", "0", "1:09"]
}

test "a second finger neither gives an order nor ends the first one's drag" {
  tab = settled_shift()
  scale = tab.bounding_box(css("#bank")).width / 960.0
  tab.finger_down(css("#bank"), 610.0 * scale, 565.0 * scale)
  tab.finger_move(css("#bank"), 235.0 * scale, 420.0 * scale)
  tab.finger_down(css("#bank"), 800.0 * scale, 100.0 * scale, finger: 2)
  tab.finger_up(finger: 2)
  expect tab.texts(css(".doze .doing")) == ["Napping"]
  tab.finger_up()
  expect duties_done(tab) == "1"
}

test "the pale circle ends where the chosen head's neck does" {
  tab = start_shift()
  wait(200ms)

  // These are 250 and 290 from the dog's post, and a whole neck is 270.
  expect color_on_bank(tab, 503.0, 193.0).b > 70
  expect color_on_bank(tab, 475.0, 165.0).b == 63
}
