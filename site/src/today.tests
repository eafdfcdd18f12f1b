// The page as the days go by.
import test_tabs { BrowserTab, css, open_tab, wait }
import ./opening { open_tab_in }
import ./reading { bargains, deals, matches, verdict }

with test_tabs

test "a locked moving date doesn't slip as the days go by" {
  tab = open_tab("/")
  tab.click("Lock moving date")
  tab.close()
  wait(24h * 40)
  later = open_tab("/")
  expect later.is_visible("Mar 31") and later.is_visible("has passed")
  expect later.is_visible("Your locks rule out every home")
  later.click("Unlock moving date")
  expect bargains(later).size > 0 and bargains(later).all(sentence => sentence.ends_with("later"))
}

test "today is the renter's own day" {
  tab = open_tab_in("Pacific/Honolulu")

  // It's still February 28 there, and the first search is for 30 days on.
  expect tab.texts(css(".wish-move_in .amount")) == ["Mar 30"]
}

// Returns how many homes should then match.
fn accept_last(tab: BrowserTab) -> Int {
  gain = tab.texts(css("li:last-child > .bargain .gain strong"))[0].to_int() else panic("no gain")
  promised = matches(tab).size + gain
  tab.click(css("li:last-child > .bargain .accept"))
  promised
}

test "a tab that was left open for three days promises the homes that are there now" {
  set_time_limit(2m)
  tab = open_tab("/")
  tab.click("20 homes")
  tab.hide()
  wait(24h * 3)
  tab.show()
  promised = accept_last(tab)
  expect verdict(open_tab("/")) == "{promised} homes match."
}

fn expect_same_after_reload(tab: BrowserTab) {
  tab.hover(css("h1"))  // A bargain under the pointer would show on the sliders.
  screen = tab.screen()
  tab.reload()
  expect tab.screen() == screen
}

// The line under the headline, and the date in a phone's summary.
fn date_marks(tab: BrowserTab) -> List<Text> { tab.texts(css("#passed, .summary li:last-child")) }

fn marks_once_passed(date: Str) -> List<Text> {
  ["{date} has passed", "Your moving date, {date}, has passed. No home is free by then."]
}

// Closes the tab, and opens another in a phone's window some days later.
fn come_back(tab: BrowserTab, days: Int) -> BrowserTab {
  tab.close()
  wait(24h * days)
  later = open_tab("/")
  later.resize(390, 800)
  later
}

test "a phone says that the moving date has passed for just as long as it's before today" {
  set_time_limit(2m)
  tab = open_tab("/")
  tab.click("Accept: Commute 19 minutes longer")
  march_31 = come_back(tab, 30)
  expect date_marks(march_31) == ["Mar 31"] and not march_31.screen().contains("passed")
  april_1 = come_back(march_31, 1)
  expect date_marks(april_1) == marks_once_passed("Mar 31")

  april_5 = come_back(april_1, 4)
  april_5.click("Accept: Pay $20 more and move 9 days later")
  expect verdict(april_5) == "1 home matches." and date_marks(april_5) == ["Apr 9"]
  april_5.click("Undo")
  expect date_marks(april_5) == marks_once_passed("Mar 31")
}

test "a moving date from last year shows its year wherever it appears" {
  tab = open_tab("/")
  tab.click("Accept: Commute 19 minutes longer")
  later = come_back(tab, 401)  // This is April 5, 2028.
  later.resize(320, 800)
  expect date_marks(later) == marks_once_passed("Mar 31, 2027")
  expect not later.overflows_horizontally(css("html"))

  later.resize(1440, 900)
  expect later.texts(css(".wish-move_in .amount")) == ["Mar 31, 2027"]
  expect later.attribute("Moving date", "aria-valuetext") == "Mar 31, 2027"
  later.hover("Accept: Pay $20 more and move 373 days later")
  expect later.texts(css(".shown .changes li")) == ["$1,500 → $1,520", "Mar 31, 2027 → Apr 7"]
}

test "a locked date that has passed is spelled out at every width" {
  tab = open_tab("/")
  tab.click("Lock moving date")
  later = come_back(tab, 31)
  for width in [320, 820, 1440] {
    later.resize(width, 800)
    expect later.is_visible("Your moving date, Mar 31, has passed. No home is free by then.")
    expect not later.overflows_horizontally(css("html"))
  }
}

// A test starts at 09:00 UTC.
test "an open tab says that the moving date has passed after the renter's midnight" {
  tab = open_tab_in("Pacific/Honolulu")
  tab.type("Moving date", tab.attribute("Moving date", "min") else "")
  tab.resize(390, 800)
  wait(59m)
  expect date_marks(tab) == ["Feb 28"]
  wait(2m)
  expect date_marks(tab) == marks_once_passed("Feb 28")

  tab.click("Change or lock wishes")
  tab.type("Moving date", tab.attribute("Moving date", "max") else "")
  tab.press("escape")
  expect date_marks(tab) == ["May 30"]
}

test "a minute into each of the renter's days, an open tab shows what a reload would" {
  set_time_limit(3m)
  (zone, until_midnight) = each(("Pacific/Honolulu", 1h), ("Asia/Kathmandu", 9h + 15m))
  tab = open_tab_in(zone)
  match each(0..3) {
    0 => {}  // Nothing is saved.
    1 => {
      tab.type("Moving date", tab.attribute("Moving date", "min") else "")
      tab.click("Lock moving date")
    }
    else => {
      tab.type("Rent", "3700")
      tab.click("Next page")
    }
  }

  for time in [until_midnight + 1m, 24h] {
    wait(time)
    expect_same_after_reload(tab)
  }
}

test "a press just after midnight doesn't go by the day before" {
  set_time_limit(2m)
  late = each(20s, 50s)
  wait(late)
  tab = open_tab_in("Pacific/Honolulu")
  tab.type("Moving date", tab.attribute("Moving date", "min") else "")
  tab.type("Rent", "3700")
  tab.type("Commute", "80")
  tab.click("20 homes")
  expect matches(tab).size > 0  // These go at midnight.

  wait(1h - late)
  if each(true, false) {
    promised = accept_last(tab)
    expect_same_after_reload(tab)
    expect deals(tab).is_empty() or verdict(tab) == "{promised} homes match."
  } else {
    tab.click("A newcomer in a hurry")
    tab.click("Start over")
    expect_same_after_reload(tab)
    expect tab.texts(css(".wish-move_in .amount")) == ["Mar 11"]
  }
}

test "a stretch just after midnight doesn't go by the day before" {
  wait(20s)
  tab = open_tab_in("Pacific/Honolulu")
  tab.type("Moving date", tab.attribute("Moving date", "min") else "")
  tab.click("Lock moving date")
  tab.click("Add limit on rent")
  tab.click("20 homes")
  stretch = tab.texts(css("#advice button"))[0]
  expect stretch.starts_with("Stretch rent")  // Its homes go at midnight.

  wait(1h - 20s)
  tab.click(stretch)
  expect tab.value("Rent limit") == "1500"
  expect tab.is_visible("Your locks and limits rule out every home")
}

test "a new limit on a date that has passed starts today, and holds the wish once it has passed too" {
  set_time_limit(2m)
  tab = open_tab("/")
  tab.click("10 homes")
  april_5 = come_back(tab, 35)
  april_5.click("Change or lock wishes")
  april_5.click("Add limit on moving date")
  april_7 = come_back(april_5, 2)
  april_7.click("Change or lock wishes")
  april_7.press_in("Moving date", "right")
  expect april_7.is_visible("Stopped at your limit.")
  april_7.press("escape")
  expect date_marks(april_7)[0] == "Apr 5 has passed limit Apr 5"
}
