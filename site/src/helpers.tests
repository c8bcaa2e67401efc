import test_tabs { BrowserTab, TestColor, css, open_tab }

// Few frames make a whole shift quick to play, and the rules take the same ticks either way.
pub fn start_shift(night: Str = "First Night") -> BrowserTab {
  tab = open_tab("/")
  tab.set_frame_rate(5)
  tab.click("Start {night}")
  tab
}

// The duties done, the duties missed, and the clock.
pub fn scoreboard(tab: BrowserTab) -> List<Text> { tab.texts(css(".scoreboard dd")) }

// The canvas is drawn at any size, so this turns the bank's units into its pixels.
fn scale(tab: BrowserTab) -> F64 { tab.bounding_box(css("#bank")).width / 960.0 }

pub fn color_on_bank(tab: BrowserTab, x: F64, y: F64) -> TestColor {
  unit = scale(tab)
  tab.color_at(css("#bank"), x * unit, y * unit)
}

pub fn point_at(tab: BrowserTab, x: F64, y: F64) {
  unit = scale(tab)
  tab.point_at(css("#bank"), x * unit, y * unit)
}

pub fn click_on_bank(tab: BrowserTab, x: F64, y: F64) {
  point_at(tab, x, y)
  tab.pointer_down()
  tab.pointer_up()
}
