// What the page tests share. Those of the rules are in rules/fixtures.tests.
import test_tabs { BoundingBox, BrowserTab, TestColor, css, open_blank_tab }

// Few frames make a whole shift quick to play, and the rules take the same ticks either way.
pub fn open_menu(has_touch: Bool = false) -> BrowserTab {
  tab = open_blank_tab()
  if has_touch { tab.add_touch_screen() }
  tab.visit("/")
  tab.set_frame_rate(5)
  tab
}

pub fn start_shift(night: Str = "First Night", has_touch: Bool = false) -> BrowserTab {
  tab = open_menu(has_touch: has_touch)
  tab.click("Start {night}")
  tab
}

// The duties done, the duties missed, and the clock.
pub fn scoreboard(tab: BrowserTab) -> List<Text> { tab.texts(css(".of-shift dd")) }

// The canvas is drawn at any size, so this turns the bank's units into its pixels.
pub fn scale(tab: BrowserTab) -> F64 { tab.bounding_box(css("#bank")).width / 960.0 }

pub fn color_on_bank(tab: BrowserTab, x: F64, y: F64) -> TestColor {
  unit = scale(tab)
  tab.color_at(css("#bank"), x * unit, y * unit)
}

pub fn point_at(tab: BrowserTab, x: F64, y: F64) {
  unit = scale(tab)
  tab.point_at(css("#bank"), x * unit, y * unit)
}

pub fn finger_down_at(tab: BrowserTab, x: F64, y: F64, finger: Int = 1) {
  unit = scale(tab)
  tab.finger_down(css("#bank"), x * unit, y * unit, finger: finger)
}

pub fn finger_move_to(tab: BrowserTab, x: F64, y: F64) {
  unit = scale(tab)
  tab.finger_move(css("#bank"), x * unit, y * unit)
}

pub fn click_on_bank(tab: BrowserTab, x: F64, y: F64) {
  point_at(tab, x, y)
  tab.pointer_down()
  tab.pointer_up()
}

// The night, its quota and the purse.
pub fn week_board(tab: BrowserTab) -> List<Text> { tab.texts(css(".of-week dd")) }

pub fn purse(tab: BrowserTab) -> Text { copy week_board(tab)[2] }

pub fn moods_at_stall(tab: BrowserTab) -> List<Text> { tab.texts(css(".customer .gauge b")) }

pub fn continue_week(saved: Str, has_touch: Bool = false) -> BrowserTab {
  tab = open_menu(has_touch: has_touch)
  tab.store(:local, "week", saved)
  tab.click("Continue the week")
  tab
}

pub type WayOut = reload | give_up

pub fn back_to_stall(tab: BrowserTab, way_out: WayOut) {
  match way_out {
    :reload => {
      tab.reload()
      tab.set_frame_rate(5)
      tab.click("Continue the week")
    }
    :give_up => {
      tab.press("escape")
      tab.click("Give up the night")
    }
  }
}

// Layout works in fractions of a pixel, so this allows half of one.
pub fn is_inside(inner: BoundingBox, outer: BoundingBox) -> Bool {
  inner.x >= outer.x - 0.5
    and inner.y >= outer.y - 0.5
    and inner.x + inner.width <= outer.x + outer.width + 0.5
    and inner.y + inner.height <= outer.y + outer.height + 0.5
}

pub fn window_box(width: Int, height: Int) -> BoundingBox {
  BoundingBox { x: 0.0, y: 0.0, width: F64(width), height: F64(height) }
}
