import json
import test_tabs { BoundingBox, BrowserTab, TestColor, css, open_blank_tab }

// Few frames make a whole shift quick to play, and the rules take the same ticks either way.
pub fn open_menu(has_touch: Bool = false) -> BrowserTab {
  tab = open_blank_tab()
  if has_touch { tab.add_touch_screen() }
  tab.visit("/")
  tab.set_frame_rate(5)
  tab
}

pub fn start_shift(night: Str = "First Night", has_touch: Bool = false) -> BrowserTab {
  tab = open_menu(has_touch: has_touch)
  tab.click("Start {night}")
  tab
}

// The duties done, the duties missed, and the clock.
pub fn scoreboard(tab: BrowserTab) -> List<Text> { tab.texts(css(".scoreboard:not(.of-week) dd")) }

// The canvas is drawn at any size, so this turns the bank's units into its pixels.
fn scale(tab: BrowserTab) -> F64 { tab.bounding_box(css("#bank")).width / 960.0 }

pub fn color_on_bank(tab: BrowserTab, x: F64, y: F64) -> TestColor {
  unit = scale(tab)
  tab.color_at(css("#bank"), x * unit, y * unit)
}

pub fn point_at(tab: BrowserTab, x: F64, y: F64) {
  unit = scale(tab)
  tab.point_at(css("#bank"), x * unit, y * unit)
}

pub fn click_on_bank(tab: BrowserTab, x: F64, y: F64) {
  point_at(tab, x, y)
  tab.pointer_down()
  tab.pointer_up()
}

// The night, its quota and the purse.
pub fn week_board(tab: BrowserTab) -> List<Text> { tab.texts(css(".of-week dd")) }

// A saved week, whose nights so far were all perfect and had this many duties each.
pub fn week_json(
  done: [Int],
  spent: Int = 0,
  moods: Str = "70,70,70",
  strikers: [Str] = [],
  braid: [(Str, Str)] = [],
) -> Text {
  worked = done.map(count => `{"score":100,"unbraided":0,"neglected":["twig"],"done":` + "{count}}")
  crossings = braid.map(((over, under)) => json.fill(`{"over":?,"under":?}`, over, under))
  `{"seed":1,"lessons":[],`
    + "\"worked\":[{worked.join(",")}],\"spent_at_stall\":{spent},\"moods\":[{moods}],"
    + "\"strikers\":{json.encode(strikers)},\"braid\":[{crossings.join(",")}]}"
}

pub fn continue_week(saved: Str, has_touch: Bool = false) -> BrowserTab {
  tab = open_menu(has_touch: has_touch)
  tab.store(:local, "week", saved)
  tab.click("Continue the week")
  tab
}

// Layout works in fractions of a pixel, so this allows half of one.
pub fn is_inside(inner: BoundingBox, outer: BoundingBox) -> Bool {
  inner.x >= outer.x - 0.5
    and inner.y >= outer.y - 0.5
    and inner.x + inner.width <= outer.x + outer.width + 0.5
    and inner.y + inner.height <= outer.y + outer.height + 0.5
}

pub fn window_box(width: Int, height: Int) -> BoundingBox {
  BoundingBox { x: 0.0, y: 0.0, width: F64(width), height: F64(height) }
}
