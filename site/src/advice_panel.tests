import test_tabs { BrowserTab, css, open_tab, wait }
import ./listings { listings }
import ./opening { open_tab_apart, put_behind, put_save, save_of }
import ./reading { bargains, gain, limits_shown, test_day }
import ./using { add_limit }

with test_tabs

test "locks that rule out every home are explained, and unlocking one brings bargains" {
  homes = listings(:city_hall, test_day).map(home => home.terms)
  tab = open_tab("/")
  tab.type("Rent", "600")
  tab.click("Lock rent")
  expect tab.is_visible("Your locks rule out every home") and bargains(tab).is_empty()
  expect tab.texts(css("#advice li > span")) == [
    "brings {homes.count(home => home.pets >= 1)} homes within reach",
    "wouldn’t help by itself",
  ]

  tab.click("Unlock rent")
  expect tab.value("Rent") == "600" and bargains(tab).size > 0
  expect tab.count(css("#advice")) == 0
}

test "locks that leave too few homes still get bargains for those" {
  homes = listings(:city_hall, test_day).map(home => home.terms)
  cheap = homes.filter(home => home.rent <= 800)
  possible = cheap.count(home => home.pets >= 1)
  tab = open_tab("/")
  tab.type("Rent", "800")
  tab.click("Lock rent")
  tab.click("20 homes")
  expect tab.is_visible("Your locks leave only {possible} homes")
  expect tab.texts(css("#advice li > span"))[1]
    == "brings {cheap.size - possible} homes within reach"
  expect tab.texts(css(".gain")).last() == "+{possible} homes"
}

test "there's no advice when the locks leave just enough homes" {
  tab = open_tab("/")
  tab.type("Rent", "2000")
  for wish in ["rent", "bedrooms", "floor area", "commute", "moving date"] {
    tab.click("Lock {wish}")
  }

  expect tab.is_visible("Your locks leave only 3 homes")
  tab.click("3 homes")
  expect tab.count(css("#advice")) == 0
}

test "a double click doesn't also unlock the wish that moves under the pointer" {
  tab = open_tab("/")
  tab.type("Rent", "600")
  for wish in ["rent", "bedrooms", "floor area"] { tab.click("Lock {wish}") }
  place = tab.bounding_box("Unlock bedrooms")
  tab.double_click("Unlock bedrooms")
  expect tab.is_enabled("Bedrooms") and tab.is_disabled("Floor area")
  expect tab.bounding_box("Unlock floor area").overlaps(place)
}

const april_14 = test_day + 44
const four_limits = Limits { rent: 1600, area: 800, commute: 30, move_in: april_14 }

fn open_tab_with_four_limits() -> BrowserTab {
  tab = open_tab("/")
  for wish in Wish.all { add_limit(tab, wish, four_limits.at(wish) else continue) }
  tab
}

fn advice_lines(tab: BrowserTab) -> List<Text> { tab.texts(css("#advice h2, #advice li")) }

test "each limit has its smallest stretch, and pressing one moves only that limit" {
  set_time_limit(2m)
  tab = open_tab_with_four_limits()
  expect advice_lines(tab) == [
    "Your locks and limits leave only 4 homes",
    "Stretch rent to $1,610 brings 1 home within reach",
    "Stretch floor area to 790 sq ft brings 1 home within reach",
    "Stretch commute to 32 min brings 2 homes within reach",
    "Unlock pets wouldn’t help by itself",
    "Stretching moving date wouldn’t help by itself",
  ]
  all_four = "Pay $30 more, take 50 sq ft less, commute 5 minutes longer and move 9 days later"
  expect gain(tab, all_four) == "+4"

  tab.click("Stretch commute to 32 min")
  expect limits_shown(tab) == Limits { ..four_limits, commute: 32 }
  expect tab.value("Commute") == "25" and advice_lines(tab).is_empty()
  five = "Pay $30 more, take 30 sq ft less, commute 7 minutes longer and move 9 days later"
  expect gain(tab, five) == "+5"
}

test "a locked wish keeps its limit, which Unlock's count respects" {
  set_time_limit(2m)
  tab = open_tab_with_four_limits()
  tab.click("Lock rent")
  expect advice_lines(tab)[..2]
    == ["Your locks and limits leave only 3 homes", "Unlock rent brings 1 home within reach"]
  expect advice_lines(tab).count(line => line.contains("rent")) == 1
  expect ["Rent limit", "Rent limit in $/mo", "Remove limit on rent"].all(it => tab.is_disabled(it))

  for wish in ["rent", "pets"] { tab.click("Unlock {wish}") }
  expect limits_shown(tab) == four_limits
  expect advice_lines(tab)[0] == "Your limits leave only 4 homes"
  expect advice_lines(tab)[3..] == [
    "Stretch commute to 31 min brings 1 home within reach",
    "Stretch moving date to May 11 brings 1 home within reach",
  ]
}

test "a limit on the moving date stays on its day, even once that has passed" {
  tab = open_tab("/")
  add_limit(tab, :move_in, april_14)
  tab.close()
  wait(24h * 45)
  later = open_tab("/")
  expect later.texts(css(".limit .amount")) == ["Apr 14"] and bargains(later).is_empty()
  expect advice_lines(later)[0] == "Your locks and limits rule out every home"
  expect advice_lines(later).last() == "Stretch moving date to Apr 15 brings 4 homes within reach"
  later.click("Stretch moving date to Apr 15")
  expect bargains(later)[0]
    == "Take 10 sq ft less, commute 12 minutes longer and move 15 days later"
}

test "Stretch only brings the page up to date if another tab has changed its row" {
  set_time_limit(2m)
  (other, tab) = (open_tab_with_four_limits(), open_tab_apart())
  put_save(tab, save_of(other))
  missed = each(0..7)
  match missed {
    0 => other.click("10 homes")  // This one leaves the row as it was.
    1 => other.click("3 homes")
    2 => other.click("Lock commute")
    3 => other.click("Remove limit on commute")
    4 => other.type("Commute limit", "40")
    5 => other.type("Floor area limit", "850")
    else => other.type("Workplace", "To the harbor")
  }

  put_behind(tab, other)
  tab.click("Stretch commute to 32 min")
  if missed == 0 { other.click("Stretch commute to 32 min") }
  expect (limits_shown(tab).commute == 32) == (missed == 0)
  expect save_of(tab) == save_of(other)
  expect advice_lines(tab) == advice_lines(other)
}

test "a double click stretches a limit once" {
  tab = open_tab_with_four_limits()
  tab.click("20 homes")
  tab.scroll_by(css("h1"), 0.0, -500.0)  // Otherwise the first press would scroll its row away.
  tab.double_click("Stretch commute to 32 min")
  expect limits_shown(tab) == Limits { ..four_limits, commute: 32 }
}
