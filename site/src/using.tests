// Helpers that use the page by mouse and keyboard.
import test_tabs { BrowserTab, css, wait }
import ./terms { Wish }

// Types an amount, and leaves its field so that it counts.
pub fn enter(tab: BrowserTab, field: Str, typed: Str) {
  tab.type(field, typed)
  tab.press("tab")
}

// Adds a limit, and slides it to the amount.
pub fn add_limit(tab: BrowserTab, wish: Wish, amount: Int) {
  tab.click("Add limit on {wish.label.lower_ascii()}")
  tab.type("{wish.label} limit", "{amount}")
}

pub fn find_home(tab: BrowserTab, address: Str) {
  tab.type("Find a listing", address)
  tab.press("enter")
}

// Clicks a place on the map's scale of 600 by 600, and returns the address that's then picked.
pub fn pick(tab: BrowserTab, x: F64, y: F64) -> List<Text> {
  tab.point_at(css("#map"), x, y)
  tab.pointer_down()
  tab.pointer_up()
  wait(1s)
  tab.texts(css("#picked h3"))
}

// Scrolls a control toward the middle of the window, so that a finger has room around it.
pub fn make_room(tab: BrowserTab, control: Str) {
  tab.hover(control)
  tab.scroll_by(control, 0.0, tab.bounding_box(control).y - 400.0)
}
