import test_tabs { BrowserTab, TestColor, becomes_true, css, wait }
import ./helpers {
  click_on_bank, color_on_bank, continue_week, finger_down_at, finger_move_to, point_at, scale,
  scoreboard, start_shift,
}
import ./rules/fixtures { week_json }
import ./rules/vector { polar }

with test_tabs

// By now the first shade is near the jetty, and each head is at or near its own place.
fn settled_shift() -> BrowserTab {
  tab = start_shift()
  wait(1600ms)
  tab
}

fn point_at_doze(tab: BrowserTab) { point_at(tab, 610.0, 565.0) }

fn point_at_shade(tab: BrowserTab) { point_at(tab, 235.0, 420.0) }

// By the time that this returns, the first shade has been sniffed if a head was sent to it.
fn duties_done(tab: BrowserTab) -> Text {
  wait(6s)
  copy scoreboard(tab)[0]
}

test "dragging a head to a shade gets it sniffed" {
  tab = settled_shift()
  point_at_doze(tab)
  tab.pointer_down()
  point_at_shade(tab)
  tab.pointer_up()
  expect tab.texts(css("[aria-pressed=true] :is(strong, .doing)")) == ["Doze", "Waking up"]
  expect duties_done(tab) == "1"
}

test "clicking a shade gets it sniffed by the picked head" {
  tab = settled_shift()
  point_at_shade(tab)
  tab.pointer_down()
  tab.pointer_up()
  expect duties_done(tab) == "1"
}

fn point_at_gobble(tab: BrowserTab) { point_at(tab, 595.0, 180.0) }

test "dragging a head to the boat's hull sends it to the ferry" {
  tab = settled_shift()
  point_at_gobble(tab)
  tab.pointer_down()
  point_at(tab, 84.0, 415.0)
  tab.pointer_up()
  expect tab.texts(css(".gobble .doing")) == ["Sent to the ferry"]
}

test "a click on any part of the ferry that's painted finds it, and one on the open river doesn't" {
  set_time_limit(120s)
  tab = start_shift()
  wait(200ms)
  var parts = 0
  for y in 250..=490 by 15 {
    for x in 12..=147 by 15 {
      // The boat, Charon and his pole are far brighter than the river and its waves.
      if color_on_bank(tab, F64(x), F64(y)).r < 200 { continue }
      tab.press("p")
      click_on_bank(tab, F64(x), F64(y))
      expect (x, y, tab.texts(css(".gobble .doing"))) == (x, y, ["Sent to the ferry"])
      parts += 1
    }
  }

  expect parts >= 25
  for (x, y) in [(84.0, 260.0), (84.0, 470.0), (200.0, 432.0)] {
    tab.press("p")
    click_on_bank(tab, x, y)
    expect tab.texts(css(".gobble .doing")) == ["Sent to a spot"]
  }
}

// This test logs that the picture "moved from under the resting pointer", but nothing moves. The
// canvas keeps the pointer for as long as a drag lasts, so it only hears that the pointer has left
// when the button comes up, and the test browser takes that for a move. A bare canvas that has an
// on.pointerleave logs the same.
test "a drag that ends off the picture gives no order" {
  tab = settled_shift()
  box = tab.bounding_box(css("#bank"))
  point_at_doze(tab)
  tab.pointer_down()
  point_at_shade(tab)
  point_at(tab, 235.0, -20.0)
  expect tab.count(css("#bank.dragging")) == 1 and tab.bounding_box(css("#bank")) == box
  tab.pointer_up()
  expect tab.count(css("#bank.dragging")) == 0 and tab.bounding_box(css("#bank")) == box
  expect duties_done(tab) == "0"
}

test "the picture stays where it is while the advice and the panel change" {
  set_time_limit(120s)
  (width, height) = each((1280, 800), (360, 700), (667, 375))
  tab = start_shift()
  tab.resize(width, height)
  box = tab.bounding_box(css("#bank"))
  var advice = Set<Text>()
  click_on_bank(tab, 760.0, 660.0)
  for _ in 0..16 {
    wait(1s)
    advice.add(copy tab.texts(css(".advice"))[0])
    expect tab.bounding_box(css("#bank")) == box
  }

  expect advice.size >= 3
}

test "time slows during a drag, and a touch that's interrupted gives no order" {
  tab = settled_shift()
  finger_down_at(tab, 610.0, 565.0)
  finger_move_to(tab, 235.0, 420.0)
  wait(2500ms)
  expect scoreboard(tab)[2] == "1:13"
  tab.cancel_touch()
  wait(4s)
  expect scoreboard(tab) == ["0", "0", "1:09"]
}

test "a second finger neither gives an order nor ends the first one's drag" {
  tab = settled_shift()
  finger_down_at(tab, 610.0, 565.0)
  finger_move_to(tab, 235.0, 420.0)
  finger_down_at(tab, 800.0, 100.0, finger: 2)
  tab.finger_up(finger: 2)
  expect tab.texts(css(".doze .doing")) == ["Napping"]
  tab.finger_up()
  expect duties_done(tab) == "1"
}

test "picking another head during a drag doesn't hand the drag to him" {
  tab = settled_shift()
  point_at_doze(tab)
  tab.pointer_down()
  point_at_shade(tab)
  for key in ["1", "p"] { tab.press(key) }
  tab.pointer_up()
  expect tab.texts(css(".doing")) == ["Sent to be patted", "Craving the ferry", "Waking up"]
}

// Where each head's face is, in a settled shift.
const faces = [("Gobble", 595.0, 180.0), ("Twig", 330.0, 355.0), ("Doze", 610.0, 565.0)]

test "whoever is picked meanwhile, by key or by card, a drag sends its own head and no other" {
  set_time_limit(120s)
  dragged = each(0..3)
  is_by_card = each(false, true)
  (name, x, y) = faces[dragged]
  tab = settled_shift()
  before = tab.texts(css(".doing"))
  for other, face in faces {
    finger_down_at(tab, x, y)
    expect picked(tab) == name
    finger_move_to(tab, 800.0, 100.0)
    if is_by_card { tab.click(face.0) } else { tab.press("{other + 1}") }
    tab.finger_up()
    expect picked(tab) == face.0
    for head, status in tab.texts(css(".doing")) {
      sent = if name == "Doze" { "Waking up" } else { "Sent to a spot" }
      expect status == if head == dragged { sent } else { before[head] }
    }
  }
}

test "the pale circle ends where the chosen head's neck does" {
  tab = start_shift()
  wait(200ms)

  // These are 250 and 290 from the dog's post, and a whole neck is 270.
  expect color_on_bank(tab, 503.0, 193.0).b > 70
  expect color_on_bank(tab, 475.0, 165.0).b == 63
}

fn picked(tab: BrowserTab) -> Text { copy tab.texts(css("[aria-pressed=true] strong"))[0] }

// Gobble and Doze nap on the one cushion, with their faces almost on top of each other.
fn piled_shift() -> BrowserTab {
  tab = start_shift()
  wait(1s)
  for key in ["3", "t", "1"] { tab.press(key) }
  click_on_bank(tab, 590.0, 645.0)
  wait(2s)
  expect tab.texts(css(":is(.gobble, .doze) .doing")) == ["Napping", "Napping"]
  tab
}

test "a click on Doze's eye, nightcap or nose picks him, and not the head behind" {
  tab = piled_shift()
  for (x, y) in [(588.0, 567.0), (582.0, 535.0), (573.0, 598.0)] {
    tab.press("2")
    click_on_bank(tab, x, y)
    expect picked(tab) == "Doze"
  }
}

test "a buried head comes to the front when it's picked, and can be dragged from there" {
  tab = piled_shift()

  // Gobble's gold ear and Doze's blue nightcap are both at this spot.
  tab.press("2")
  wait(200ms)
  expect color_on_bank(tab, 591.0, 540.0).b == 255
  tab.press("1")
  wait(200ms)
  expect color_on_bank(tab, 591.0, 540.0).r == 255

  point_at(tab, 592.0, 572.0)
  tab.pointer_down()
  point_at(tab, 590.0, 135.0)
  tab.pointer_up()
  expect picked(tab) == "Gobble" and tab.texts(css(".doze .doing")) == ["Napping"]
  expect becomes_true(4s, () => tab.texts(css(".gobble .doing")) == ["Licking the dish"])
}

test "a click on the ground beside a face picks that head" {
  tab = start_shift()
  wait(2s)
  tab.press("2")
  expect color_on_bank(tab, 572.0, 198.0).r > 180
  click_on_bank(tab, 572.0, 198.0)
  expect picked(tab) == "Gobble"
}

// The head whose own color a pixel is. In the pile, that's an ear, the cap or an outline.
fn owner_of(color: TestColor) -> Text? {
  match (color.r, color.g, color.b) {
    (255, 207, 64) => "Gobble"
    (147, 188, 255) => "Doze"
    else => none
  }
}

test "whoever is picked, a click in the pile picks the head whose color is painted there" {
  set_time_limit(120s)
  key = each("1", "2", "3")
  tab = piled_shift()
  tab.press(key)
  wait(200ms)
  var seen = Set<Text>()
  for y in 534..=558 by 6 {
    for x in 572..=608 by 6 {
      owner = owner_of(color_on_bank(tab, F64(x), F64(y))) else continue
      click_on_bank(tab, F64(x), F64(y))
      expect (key, x, y, picked(tab)) == (key, x, y, owner)
      seen.add(owner)
      tab.press(key)
    }
  }

  expect seen.size == 2
}

test "dragging a striking Doze to a robber strikes the robber through, and leaves Doze napping" {
  set_time_limit(120s)
  tab = continue_week(week_json([], strikers: [:doze]))
  tab.click("Start night 1")
  wait(17s)
  for key in ["3", "t", "1"] { tab.press(key) }
  wait(2s)
  expect tab.texts(css(".doze .doing")) == ["Napping"]
  point_at(tab, 565.0, 575.0)
  tab.pointer_down()
  point_at(tab, 476.0, 607.0)
  wait(200ms)

  // This is on the ring, to the robber's left.
  ring = color_on_bank(tab, 442.0, 607.0)
  expect picked(tab) == "Doze" and (ring.r, ring.g, ring.b) == (140, 35, 32)
  tab.pointer_up()
  wait(200ms)
  expect tab.texts(css(".doze .doing")) == ["Napping"] and tab.is_disabled("Bark")
  expect tab.is_visible("Doze is on strike, and won’t bark.")
}

// Whether the red edge of a caption crosses the gate at this height.
fn has_caption_on_gate(tab: BrowserTab, y: F64) -> Bool {
  colors = List.filled_by(20, i => color_on_bank(tab, 832.0 + 3.0 * F64(i), y))
  colors.count(color => (color.r, color.g, color.b) == (140, 35, 32)) >= 3
}

test "two walkers who get past the gate a fifth of a second apart have a caption each" {
  set_time_limit(120s)
  tab = continue_week(week_json([15, 43, 43], seed: 6))
  tab.click("Start night 4")
  wait(31400ms)
  rows = [286.0, 307.0, 331.0]
  expect not rows.any(y => has_caption_on_gate(tab, y))
  wait(800ms)
  expect rows.map(y => has_caption_on_gate(tab, y)) == [true, false, true]
}

fn has_olive_leaves_on_cushion(tab: BrowserTab) -> Bool {
  colors = List.filled_by(12, i => color_on_bank(tab, 600.0 + 5.0 * F64(i), 590.0))
  colors.any(color => (color.r, color.g, color.b) == (111, 220, 150))
}

test "an olive branch comes to Doze as he accepts peace, and he naps on at the same mood" {
  set_time_limit(120s)
  tab = continue_week(week_json([35], moods: [70, 70, 55], strikers: [:doze]))
  tab.click("Start night 2")
  tab.press("3")
  wait(3s)
  expect not has_olive_leaves_on_cushion(tab)
  tab.press("o")
  expect tab.texts(css(".doze .gauge b"))[0] == "50%"
  wait(600ms)
  expect has_olive_leaves_on_cushion(tab) and tab.texts(css(".doze .doing")) == ["Napping"]
  wait(1600ms)
  expect not has_olive_leaves_on_cushion(tab)
}

// Doze has just been sent to a shade, and Gobble is picked. Returns where Doze's face is, in
// pixels.
fn send_doze_to_shade(tab: BrowserTab) -> (F64, F64) {
  wait(1600ms)
  for key in ["3", "s", "1"] { tab.press(key) }
  (610.0 * scale(tab), 565.0 * scale(tab))
}

fn doze_once_awake(tab: BrowserTab) -> Text {
  wait(600ms)
  copy tab.texts(css(".doze .doing"))[0]
}

test "a finger that slides 15 pixels on a head only picks him, and one that slides 40 sends him" {
  tab = start_shift(has_touch: true)
  tab.resize(each(320, 390), 700)
  (slide, status) = each((15.0, "Sent to a shade"), (40.0, "Sent to a spot"))
  (x, y) = send_doze_to_shade(tab)
  tab.finger_down(css("#bank"), x, y)
  tab.finger_move(css("#bank"), x, y - slide)
  tab.finger_up()
  expect picked(tab) == "Doze" and doze_once_awake(tab) == status
}

test "time keeps its pace under a finger that has slid 15 pixels" {
  tab = start_shift(has_touch: true)
  tab.resize(each(320, 390), 700)
  (x, y) = send_doze_to_shade(tab)
  tab.finger_down(css("#bank"), x, y)
  tab.finger_move(css("#bank"), x, y - 15.0)
  wait(3s)
  expect picked(tab) == "Doze" and scoreboard(tab)[2] == "1:11"
}

test "on a laptop, a mouse that moves 20 pixels on a head only picks him, and 30 is a drag" {
  tab = start_shift()
  (slide, status) = each((20.0, "Sent to a shade"), (30.0, "Sent to a spot"))
  (x, y) = send_doze_to_shade(tab)
  tab.point_at(css("#bank"), x, y)
  tab.pointer_down()
  tab.point_at(css("#bank"), x, y - slide)
  tab.pointer_up()
  expect picked(tab) == "Doze" and doze_once_awake(tab) == status
}

test "on any screen, a press on any head that wanders up to 16 pixels only picks him" {
  set_time_limit(240s)
  tab = start_shift(has_touch: true)
  wait(1600ms)
  before = tab.texts(css(".doing"))
  for _ in 0..12 {
    (width, height) = (320 + Random.below(900), 454 + Random.below(500))
    tab.resize(width, height)
    for (name, x, y) in faces {
      start = Vector { x, y } * scale(tab)
      tab.finger_down(css("#bank"), start.x, start.y)
      for slide in [Vector { x: 16.0 }, polar(F64(Random.below(628)) / 100.0, 15.9)] {
        tab.finger_move(css("#bank"), start.x + slide.x, start.y + slide.y)
        expect (width, height, tab.count(css("#bank.dragging"))) == (width, height, 0)
      }

      tab.finger_up()
      expect picked(tab) == name and tab.texts(css(".doing")) == before
    }
  }
}
