// Opens the page in a window of some size, and asks where things are in it.
import test_tabs { BrowserTab, css, open_blank_tab, open_tab }

pub fn open_window(width: Int, height: Int, address: Str = "/") -> BrowserTab {
  tab = open_tab(address)
  tab.resize(width, height)
  tab
}

pub fn open_touch_screen(width: Int, height: Int) -> BrowserTab {
  tab = open_blank_tab(browser: "touch")
  tab.add_touch_screen()
  tab.resize(width, height)
  tab.visit("/")
  tab
}

// Whether it's all between the selection's bar and the foot of a window that's this high, apart
// from `overhang` pixels at the foot.
pub fn is_in_view(tab: BrowserTab, selector: Str, height: Int, overhang: F64 = 0.0) -> Bool {
  (box, bar) = (tab.bounding_box(css(selector)), tab.bounding_box(css(".selection-bar")))
  0.0 <= bar.y and bar.y + bar.height <= box.y and box.y + box.height <= F64(height) + overhang
}

// The charts place things by attributes such as `cx="12.5%"`.
pub fn percent_at(tab: BrowserTab, target: Str, attribute: Str) -> F64 {
  text = tab.attribute(target, attribute) else panic("{target} has no {attribute}")
  text.strip_suffix("%")?.to_float() else panic("{text} isn't a percent")
}

// Clicks this many pixels from the target's corner.
pub fn click_at(tab: BrowserTab, target: Str, x: F64, y: F64) {
  tab.point_at(target, x, y)
  tab.pointer_down()
  tab.pointer_up()
}
