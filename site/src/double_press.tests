import test_tabs { BrowserTab, css, wait }
import ./limits { Limits }
import ./reading { deals, limits_shown, test_day, verdict }
import ./touching { open_drawer, open_touch_screen, tap }

with test_tabs

// A point in the window, some share of the way across and down the target.
fn spot(tab: BrowserTab, target: Str, across: F64 = 0.5, down: F64 = 0.5) -> (F64, F64) {
  box = tab.bounding_box(target)
  (box.x + box.width * across, box.y + box.height * down)
}

fn top_layer(tab: BrowserTab) -> Text {
  css(if tab.count(css("dialog")) == 0 { "html" } else { "dialog" })
}

// Taps whatever is at that point of the window.
fn tap_spot(tab: BrowserTab, at: (F64, F64)) {
  layer = top_layer(tab)
  box = tab.bounding_box(layer)
  tab.finger_down(layer, at.0 - box.x, at.1 - box.y)
  tab.finger_up()
}

fn double_tap(tab: BrowserTab, at: (F64, F64), gap: Duration = 150ms) {
  tap_spot(tab, at)
  wait(gap)
  tap_spot(tab, at)
}

test "a double tap on a limit's ✕ leaves the date alone, and a tap a second later sets it" {
  set_time_limit(2m)
  tab = open_touch_screen()
  open_drawer(tab)
  tap(tab, "Add limit on moving date")
  tab.scroll_by("Moving date", 0.0, 2000.0)
  at = spot(tab, "Remove limit on moving date")
  double_tap(tab, at, gap: each(150ms, 300ms))
  expect limits_shown(tab) == Limits {} and tab.value("Moving date") == "{test_day + 30}"
  wait(1s)
  tap_spot(tab, at)
  expect tab.texts(css("dialog .wish-move_in .amount")) == ["May 27"]
}

test "a double tap that opens a tablet's drawer leaves the rent and its bargain alone" {
  set_time_limit(2m)
  tab = open_touch_screen(768, 1024)
  tap(tab, "Accept: Pay $600 more")
  tab.scroll_by(css("h1"), 0.0, -2000.0)
  double_tap(tab, spot(tab, "Change or lock wishes", across: each(0.5, 0.2)))
  wait(1s)
  expect tab.count(css("dialog")) == 1 and tab.value("Rent") == "2100"
  expect verdict(tab) == "5 homes match." and deals(tab) == ["Agreed: Pay $600 more"]
}
