import test_tabs { open_tab }
import ./reading { deals, verdict }
import ./using { enter }

with test_tabs

test "a bargain outlasts a nudge of its slider, and a reload" {
  tab = open_tab("/")
  tab.click("Accept: Pay $600 more")
  tab.press_in("Rent", "left")
  for _ in 0..2 {
    expect tab.value("Rent") == "2090" and verdict(tab) == "4 homes match."
    expect deals(tab) == ["Agreed: Pay $590 more"]
    tab.reload()
  }

  tab.click("Undo")
  expect tab.value("Rent") == "1500" and verdict(tab) == "Nothing matches. Yet."
  expect deals(tab).is_empty()
}

test "each of a bargain's concessions grows, shrinks or goes by itself" {
  tab = open_tab("/")
  tab.click("Accept: Pay $290 more and take 100 sq ft less")
  enter(tab, "Rent in $/mo", "1850")
  expect deals(tab) == ["Agreed: Pay $350 more and take 100 sq ft less"]
  enter(tab, "Floor area in sq ft", "800")
  expect deals(tab) == ["Agreed: Pay $350 more and take 50 sq ft less"]
  expect verdict(tab) == "2 homes match."
  enter(tab, "Rent in $/mo", "1450")
  expect deals(tab) == ["Agreed: Take 50 sq ft less"]
  tab.click("Undo")
  expect (tab.value("Rent"), tab.value("Floor area")) == ("1450", "850")
}

test "the latest bargain that concedes a wish is the one to grow, and the first to shrink" {
  tab = open_tab("/")
  tab.click("Accept: Pay $30 more and commute 5 minutes longer")
  tab.click("Accept: Commute 9 minutes longer")
  enter(tab, "Rent in $/mo", "1560")
  enter(tab, "Commute in min", "42")
  expect deals(tab)
    == ["Agreed: Pay $60 more and commute 5 minutes longer", "Agreed: Commute 12 minutes longer"]
  expect verdict(tab) == "6 homes match."
  enter(tab, "Commute in min", "28")
  expect deals(tab) == ["Agreed: Pay $60 more and commute 3 minutes longer"]
  tab.click("Undo")
  expect (tab.value("Rent"), tab.value("Commute")) == ("1500", "25")
}

test "Undo works straight from a field that was typed in" {
  tab = open_tab("/")
  tab.click("Accept: Pay $600 more")
  tab.type("Rent in $/mo", "2050")
  tab.click("Undo")
  expect tab.value("Rent in $/mo") == "1500" and deals(tab).is_empty()
}
