import test_tabs { css }
import ./reading { add_limit, deals, verdict }
import ./touching { open_drawer, open_touch_screen, summary, swipe, tap, touch_at }

with test_tabs

test "a swipe up from the commute's slider scrolls the drawer, and keeps the bargain" {
  set_time_limit(2m)
  tab = open_touch_screen()
  tap(tab, "Accept: Commute 19 minutes longer")
  open_drawer(tab)
  expect swipe(tab, "Commute", 0.1)
  expect tab.value("Commute") == "44" and tab.value("Commute in min") == "44"
  tap(tab, "See 6 homes")
  for _ in 0..2 {
    expect summary(tab)[3] == "44 min" and verdict(tab) == "6 homes match."
    expect deals(tab) == ["Agreed: Commute 19 minutes longer"]
    tab.reload()
  }

  tap(tab, "Undo")
  expect summary(tab)[3] == "25 min"
}

test "a swipe up from a limit's slider scrolls the drawer, and keeps the limit" {
  set_time_limit(2m)
  tab = open_touch_screen()
  open_drawer(tab)
  add_limit(tab, :rent, 1600)
  expect swipe(tab, "Rent limit", 0.8)
  expect tab.value("Rent limit") == "1600" and tab.value("Rent limit in $/mo") == "1600"
}

test "a tap on a slider sets it, and so does a sideways drag" {
  set_time_limit(2m)
  tab = open_touch_screen()
  tap(tab, "Accept: Pay $600 more")
  open_drawer(tab)
  touch_at(tab, "Rent", [1800])
  expect tab.is_visible("See 1 home") and deals(tab) == ["Agreed: Pay $300 more"]
  touch_at(tab, "Rent", [1800, 1200, 2100])
  expect tab.is_visible("See 5 homes") and deals(tab) == ["Agreed: Pay $600 more"]
}
