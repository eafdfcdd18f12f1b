import test_tabs { css, open_tab }
import ./listings { listings }
import ./reading { bargains, test_day }

with test_tabs

test "locks that rule out every home are explained, and unlocking one brings bargains" {
  homes = listings(:city_hall, test_day).map(home => home.terms)
  tab = open_tab("/")
  tab.type("Rent", "600")
  tab.click("Lock rent")
  expect tab.is_visible("Your locks rule out every home") and bargains(tab).is_empty()
  expect tab.texts(css("#advice li > span")) == [
    "brings {homes.count(home => home.pets >= 1)} homes within reach",
    "wouldn’t help by itself",
  ]

  tab.click("Unlock rent")
  expect tab.value("Rent") == "600" and bargains(tab).size > 0
  expect tab.count(css("#advice")) == 0
}

test "locks that leave too few homes still get bargains for those" {
  homes = listings(:city_hall, test_day).map(home => home.terms)
  cheap = homes.filter(home => home.rent <= 800)
  possible = cheap.count(home => home.pets >= 1)
  tab = open_tab("/")
  tab.type("Rent", "800")
  tab.click("Lock rent")
  tab.click("20 homes")
  expect tab.is_visible("Your locks leave only {possible} homes")
  expect tab.texts(css("#advice li > span"))[1]
    == "brings {cheap.size - possible} homes within reach"
  expect tab.texts(css(".gain")).last() == "+{possible} homes"
}

test "there's no advice when the locks leave just enough homes" {
  tab = open_tab("/")
  tab.type("Rent", "2000")
  for wish in ["rent", "bedrooms", "floor area", "commute", "moving date"] {
    tab.click("Lock {wish}")
  }

  expect tab.is_visible("Your locks leave only 3 homes")
  tab.click("3 homes")
  expect tab.count(css("#advice")) == 0
}

test "a double click doesn't also unlock the wish that moves under the pointer" {
  tab = open_tab("/")
  tab.type("Rent", "600")
  for wish in ["rent", "bedrooms", "floor area"] { tab.click("Lock {wish}") }
  place = tab.bounding_box("Unlock bedrooms")
  tab.double_click("Unlock bedrooms")
  expect tab.is_enabled("Bedrooms") and tab.is_disabled("Floor area")
  expect tab.bounding_box("Unlock floor area").overlaps(place)
}
