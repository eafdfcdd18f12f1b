import test_tabs { css, open_tab }
import ./listings { listings }
import ./reading { bargains, test_day }

with test_tabs

test "locks that rule out every home are explained, and unlocking one brings bargains" {
  homes = listings(:city_hall, test_day).map(home => home.terms)
  tab = open_tab("/")
  tab.type("Rent", "600")
  tab.click("Lock rent")
  expect tab.is_visible("Your locks rule out every home") and bargains(tab).is_empty()
  expect tab.texts(css("#advice li > span")) == [
    "brings {homes.count(home => home.pets >= 1)} homes within reach",
    "wouldn’t help by itself",
  ]

  tab.click("Unlock rent")
  expect tab.value("Rent") == "600" and bargains(tab).size > 0
  expect tab.count(css("#advice")) == 0
}

test "locks that leave too few homes still get bargains for those" {
  homes = listings(:city_hall, test_day).map(home => home.terms)
  cheap = homes.filter(home => home.rent <= 800)
  possible = cheap.count(home => home.pets >= 1)
  tab = open_tab("/")
  tab.type("Rent", "800")
  tab.click("Lock rent")
  tab.click("20 homes")
  expect tab.is_visible("Your locks leave only {possible} homes")
  expect tab.texts(css("#advice li > span"))[1]
    == "brings {cheap.size - possible} homes within reach"
  expect tab.texts(css(".gain")).last() == "+{possible} homes"
}
