// The page as the days go by.
import test_tabs { BrowserTab, css, open_blank_tab, open_tab, wait }
import ./reading { deals, matches, verdict }

with test_tabs

// Returns how many homes should then match.
fn accept_last(tab: BrowserTab) -> Int {
  gain = tab.texts(css(".bargain:last-child .gain strong"))[0].to_int() else panic("no gain")
  promised = matches(tab).size + gain
  tab.click(css(".bargain:last-child .accept"))
  promised
}

test "a tab that was left open for three days promises the homes that are there now" {
  set_time_limit(2m)
  tab = open_tab("/")
  tab.click("20 homes")
  tab.hide()
  wait(24h * 3)
  tab.show()
  promised = accept_last(tab)
  expect verdict(open_tab("/")) == "{promised} homes match."
}

fn open_tab_in(zone: Str) -> BrowserTab {
  tab = open_blank_tab()
  tab.set_time_zone(zone)
  tab.visit("/")
  tab
}

fn expect_same_after_reload(tab: BrowserTab) {
  tab.hover(css("h1"))  // A bargain under the pointer would show on the sliders.
  screen = tab.screen()
  tab.reload()
  expect tab.screen() == screen
}

// A test starts at 09:00 UTC.
test "a minute into each of the renter's days, an open tab shows what a reload would" {
  set_time_limit(3m)
  (zone, until_midnight) = each(("Pacific/Honolulu", 1h), ("Asia/Kathmandu", 9h + 15m))
  tab = open_tab_in(zone)
  match each(0..3) {
    0 => {}  // Nothing is saved.
    1 => {
      tab.type("Moving date", tab.attribute("Moving date", "min") else "")
      tab.click("Lock moving date")
    }
    else => {
      tab.type("Rent", "3700")
      tab.click("Next page")
    }
  }

  for time in [until_midnight + 1m, 24h] {
    wait(time)
    expect_same_after_reload(tab)
  }
}

test "a press just after midnight doesn't go by the day before" {
  set_time_limit(2m)
  late = each(20s, 50s)
  wait(late)
  tab = open_tab_in("Pacific/Honolulu")
  tab.type("Moving date", tab.attribute("Moving date", "min") else "")
  tab.type("Rent", "3700")
  tab.type("Commute", "80")
  tab.click("20 homes")
  expect matches(tab).size > 0  // These go at midnight.

  wait(1h - late)
  if each(true, false) {
    promised = accept_last(tab)
    expect_same_after_reload(tab)
    expect deals(tab).is_empty() or verdict(tab) == "{promised} homes match."
  } else {
    tab.click("A newcomer in a hurry")
    tab.click("Start over")
    expect_same_after_reload(tab)
    expect tab.texts(css(".wish-move_in .amount")) == ["Mar 11"]
  }
}
