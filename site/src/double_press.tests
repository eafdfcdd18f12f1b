import random
import test_tabs { BrowserTab, css, wait }
import ./limits { Limits }
import ./opening { open_touch_screen, open_window, save_of }
import ./reading { deals, limits_shown, locks, test_day, verdict }
import ./touching { open_drawer, swipe, tap }
import ./using { make_room }

with test_tabs

// A point in the window, some share of the way across and down the target.
fn spot(tab: BrowserTab, target: Str, across: F64 = 0.5, down: F64 = 0.5) -> (F64, F64) {
  box = tab.bounding_box(target)
  (box.x + box.width * across, box.y + box.height * down)
}

fn top_layer(tab: BrowserTab) -> Text {
  css(if tab.count(css("dialog")) == 0 { "html" } else { "dialog" })
}

// Taps whatever is at that point of the window.
fn tap_spot(tab: BrowserTab, at: (F64, F64)) {
  layer = top_layer(tab)
  box = tab.bounding_box(layer)
  tab.finger_down(layer, at.0 - box.x, at.1 - box.y)
  tab.finger_up()
}

fn double_tap(tab: BrowserTab, at: (F64, F64), gap: Duration = 150ms) {
  tap_spot(tab, at)
  wait(gap)
  tap_spot(tab, at)
}

test "a double tap on a limit's ✕ leaves the date alone, and a tap a second later sets it" {
  set_time_limit(2m)
  tab = open_touch_screen()
  open_drawer(tab)
  tap(tab, "Add limit on moving date")
  tab.scroll_by("Moving date", 0.0, 2000.0)
  at = spot(tab, "Remove limit on moving date")
  double_tap(tab, at, gap: each(150ms, 300ms))
  expect limits_shown(tab) == Limits {} and tab.value("Moving date") == "{test_day + 30}"
  wait(1s)
  tap_spot(tab, at)
  expect tab.texts(css("dialog .wish-move_in .amount")) == ["May 27"]
}

test "a double tap that opens a tablet's drawer leaves the rent and its bargain alone" {
  set_time_limit(2m)
  tab = open_touch_screen(768, 1024)
  tap(tab, "Accept: Pay $600 more")
  tab.scroll_by(css("h1"), 0.0, -2000.0)
  double_tap(tab, spot(tab, "Change or lock wishes", across: each(0.5, 0.2)))
  wait(1s)
  expect tab.count(css("dialog")) == 1 and tab.value("Rent") == "2100"
  expect verdict(tab) == "5 homes match." and deals(tab) == ["Agreed: Pay $600 more"]
}

table Device | width: Int | height: Int | has_touch: Bool {
  phone      | 390        | 800         | true
  tablet     | 768        | 1024        | true
  laptop     | 1400       | 900         | false
  narrow     | 768        | 700         | false
}

// A session in which each button moves, opens, closes or scrolls something.
const moving_buttons: List<Text> = [
  "Accept: Take 50 sq ft less", "Jump to your matches ↓", "Undo",
  "Accept: Commute 19 minutes longer", "Change or lock wishes", "Add limit on rent",
  "Add limit on commute", "Add limit on moving date", "Remove limit on moving date",
  "Remove limit on commute", "Remove limit on rent", "See 6 homes", "A student", "Cancel",
  "A family with a dog", "Start over",
]

// What's saved, what's said, and whether a field or a menu has been pressed.
fn outcome(tab: BrowserTab) -> (Text?, Text, Int) {
  (save_of(tab), tab.screen(), tab.count(css("input:focus, select:focus")))
}

test "a double tap or click on any part of a button that moves things does just what one does" {
  set_time_limit(5m)
  device = Device.all[each(0..4)]
  var rng = random.new(u64(Int(device)))
  once = open_window(device.width, device.height, has_touch: device.has_touch, browser: "once")
  twice = open_window(device.width, device.height, has_touch: device.has_touch, browser: "twice")
  for button in moving_buttons {
    if device == :laptop and button is "Change or lock wishes" | "See 6 homes" { continue }
    (across, down) = (0.2 + 0.6 * rng.float(), 0.1 + 0.8 * rng.float())
    for tab in [once, twice] {
      make_room(tab, button)

      // At the end of their scroll, the wishes above a limit that goes slide down into its place.
      if button is "Remove limit on moving date" | "Remove limit on commute" {
        tab.scroll_by(button, 0.0, 2000.0)
      }

      if device.has_touch {
        at = spot(tab, button, across: across, down: down)
        tap_spot(tab, at)

        if tab == twice {
          // A finger never lands on the very same point.
          wait(Duration.from_ms(rng.below(301)))
          tap_spot(tab, (at.0 + 24.0 * rng.float() - 12.0, at.1 + 24.0 * rng.float() - 12.0))
        }
      } else {
        box = tab.bounding_box(button)
        tab.point_at(button, box.width * across, box.height * down)
        if tab == twice {
          tab.double_click(button)
        } else {
          tab.pointer_down()
          tab.pointer_up()
        }
      }

      wait(1s)
    }

    expect outcome(twice) == outcome(once)
  }
}

test "a double click near the top of the date's ✕ leaves the date alone" {
  set_time_limit(2m)
  tab = open_window(1400, 900)
  tab.click("Add limit on moving date")
  tab.scroll_by("Moving date", 0.0, 2000.0)
  wait(1s)
  tab.point_at("Remove limit on moving date", 16.0, 4.0)
  tab.double_click("Remove limit on moving date")
  expect limits_shown(tab) == Limits {} and tab.value("Moving date") == "{test_day + 30}"
}

test "quick taps all count if they're on one button, or on controls that are apart" {
  set_time_limit(2m)
  tab = open_touch_screen()
  open_drawer(tab)
  double_tap(tab, spot(tab, "Lock rent"))
  wait(150ms)
  tap_spot(tab, spot(tab, "Lock bedrooms"))
  wait(150ms)
  tap_spot(tab, spot(tab, "Rent"))
  expect locks(tab) == [:rooms, :pets] and tab.value("Rent") == "2150"
}

test "a swipe that begins as a double tap would still scrolls" {
  set_time_limit(2m)
  tab = open_touch_screen()
  open_drawer(tab)
  tap_spot(tab, spot(tab, "Add limit on commute", down: 0.2))
  expect swipe(tab, "Commute", 0.1) and tab.value("Commute") == "25"
}
