import test_tabs { becomes_true, css, open_tab }
import ./listings { listings }
import ./opening { open_window }
import ./reading { matches, matches_on_every_page, test_day, verdict }

with test_tabs

test "the list has the homes that meet every wish, cheapest first, a page at a time" {
  tab = open_tab("/")
  tab.type("Rent", "2400")
  tab.type("Workplace", "To the hospital")
  homes = listings(:hospital, test_day).filter(home => {
    it = home.terms
    it.rent <= 2400
      and it.rooms >= 2
      and it.area >= 850
      and it.commute <= 25
      and it.pets >= 1
      and it.move_in <= test_day + 30
  })

  expected = homes.sorted_by(home => home.terms.rent).map(home => home.address)

  expect verdict(tab) == "{expected.size} homes match."
  expect matches(tab) == expected[..12]
  tab.click("Next page")
  expect matches(tab) == expected[12..min(24, expected.size)]

  tab.type("Rent", "1500")
  expect matches(tab) == expected[..homes.count(home => home.terms.rent <= 1500)]
}

test "a card gives its home's facts, and the list can be put in another order" {
  tab = open_tab("/")
  tab.type("Rent", "2000")
  expect matches(tab) == ["440 Garnet St", "220 Willow Row", "310 Baker Ave"]
  expect tab.texts(css("#matches .home:first-child li"))
    == ["$1,690", "2 bedrooms", "960 sq ft", "25 min", "Cats OK", "Mar 6"]
  tab.type("Order", "Largest first")
  expect matches(tab) == ["440 Garnet St", "310 Baker Ave", "220 Willow Row"]
}

test "each order has every match once, from its first page to its last" {
  set_time_limit(2m)
  tab = open_tab("/")
  tab.type("Rent", "3700")
  tab.type("Commute", "45")
  homes = listings(:city_hall, test_day).filter(home => {
    it = home.terms
    it.rooms >= 2
      and it.area >= 850
      and it.commute <= 45
      and it.pets >= 1
      and it.move_in <= test_day + 30
  })

  expect homes.size > 40 and homes.size % page_size != 0
  expect tab.count(css(".pin.match")) == homes.size
  for (order, sorted) in [
    ("Most bedrooms first", homes.sorted_by(home => -home.terms.rooms)),
    ("Largest first", homes.sorted_by(home => -home.terms.area)),
    ("Nearest first", homes.sorted_by(home => home.terms.commute)),
    ("Best for pets first", homes.sorted_by(home => -home.terms.pets)),
    ("Soonest first", homes.sorted_by(home => home.terms.move_in)),
    ("Cheapest first", homes.sorted_by(home => home.terms.rent)),
  ] {
    tab.type("Order", order)
    expect matches_on_every_page(tab) == sorted.map(home => home.address)
  }
}

test "matches that are below the bargains can be jumped to" {
  tab = open_window(1440, 600)
  tab.type("Rent", "2000")
  expect tab.bounding_box(css("#matches")).y > 600.0
  tab.click("Jump to your matches ↓")
  expect becomes_true(2s, () => tab.bounding_box(css("#matches")).y < 350.0)
}
