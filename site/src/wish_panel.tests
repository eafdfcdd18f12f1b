import test_tabs { css, open_tab }
import ./reading { deals, lock_button, locks }
import ./using { enter }

with test_tabs

// A test's clock starts on March 1, 2027.
test "each wish shows its amount" {
  tab = open_tab("/")
  expect ["Rent in $/mo", "Floor area in sq ft", "Commute in min"].map(field => tab.value(field))
    == ["1500", "850", "25"]
  expect tab.texts(css(".amount")) == ["$/mo", "2 bedrooms", "sq ft", "min", "Cats OK", "Mar 31"]
}

test "with every slider at its loosest, every home matches" {
  tab = open_tab("/")
  tab.click("Lock pets")
  for slider in ["Rent", "Commute", "Moving date"] {
    tab.type(slider, tab.attribute(slider, "max") else "")
  }

  for slider in ["Bedrooms", "Floor area", "Pets"] {
    tab.type(slider, tab.attribute(slider, "min") else "")
  }

  expect tab.texts(css("h1")) == ["640 homes match."]
}

test "a locked wish can't be moved until it's unlocked" {
  tab = open_tab("/")
  tab.click("Lock rent")
  expect tab.attribute("Lock rent", "aria-pressed") == "true"
  expect tab.is_disabled("Rent") and tab.is_disabled("Rent in $/mo")
  tab.click("Lock rent")
  expect tab.is_enabled("Rent") and tab.is_enabled("Rent in $/mo")
}

test "a typed amount is kept on the scale, and nonsense is turned down" {
  tab = open_tab("/")
  for (typed, kept) in [
    ("1720", "1720"), ("lots", "1720"), ("", "1720"), ("99999999999", "3700"), ("-5", "600"),
  ] {
    enter(tab, "Rent in $/mo", typed)
    expect tab.value("Rent in $/mo") == kept and tab.value("Rent") == kept
  }
}

test "a rent may have one dollar sign, and Undo leaves it alone if no bargain concedes it" {
  tab = open_tab("/")
  tab.click("Accept: Take 50 sq ft less")
  enter(tab, "Rent in $/mo", "$1,600")
  expect tab.value("Rent") == "1600" and deals(tab) == ["Agreed: Take 50 sq ft less"]
  tab.click("Undo")
  expect (tab.value("Rent"), tab.value("Floor area")) == ("1600", "850")
  for typed in ["$", "$$1700"] {
    enter(tab, "Rent in $/mo", typed)
    expect tab.value("Rent in $/mo") == "1600" and tab.value("Rent") == "1600"
  }

  enter(tab, "Floor area in sq ft", "$900")
  expect tab.value("Floor area") == "850"
}

test "an amount that's typed and then locked at once is kept" {
  tab = open_tab("/")
  tab.type("Rent in $/mo", "1234")
  tab.click("Lock rent")
  tab.reload()
  expect tab.value("Rent in $/mo") == "1234" and tab.is_disabled("Rent")
}

test "each lock holds just its own wish, and leaves the deals to be undone" {
  tab = open_tab("/")
  tab.click("Accept: Take 50 sq ft less")
  tab.click("Lock pets")
  screen = tab.screen()
  for wish in Wish.all {
    tab.click(lock_button(wish))
    expect locks(tab) == [wish] and Wish.all.filter(it => tab.is_disabled(it.label)) == [wish]
    tab.click(lock_button(wish))
    expect locks(tab).is_empty() and tab.screen() == screen
  }

  tab.click("Undo")
  expect tab.value("Floor area") == "850"
}

test "a new goal and a new workplace keep each other, the locks and the deals" {
  tab = open_tab("/")
  tab.click("Accept: Commute 14 minutes longer")
  tab.click("Lock commute")
  tab.click("10 homes")
  tab.type("Workplace", "To the harbor")
  expect tab.attribute("10 homes", "aria-pressed") == "true"
  tab.click("3 homes")
  expect tab.value("Workplace") == "harbor"
  expect locks(tab) == [:commute, :pets] and tab.value("Commute") == "39"
  expect deals(tab) == ["Agreed: Commute 14 minutes longer"]
}
