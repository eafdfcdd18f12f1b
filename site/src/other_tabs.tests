// Tabs that share one search, even if one hasn't yet heard of another's change.
import test_tabs { css, open_tab }
import ./limits { Limits }
import ./opening { open_tab_apart, open_tab_behind, put_behind }
import ./reading { bargains, deals, limits_shown, locks, matches, verdict }
import ./using { add_limit }

with test_tabs

test "two tabs share their locks and their bargains" {
  (first, second) = (open_tab("/"), open_tab("/"))
  first.click("Accept: Take 50 sq ft less")
  second.click("Lock rent")
  expect matches(second) == ["325 Rowan Road"]
  expect not bargains(first).any(sentence => sentence.starts_with("Pay"))
  second.click("Undo")
  expect deals(first).is_empty() and first.is_disabled("Rent")
}

test "a bargain isn't accepted once another tab has changed the workplace that it counted on" {
  other = open_tab("/")
  other.type("Workplace", "To the harbor")
  tab = open_tab_behind(other)
  tab.click("Accept: Pay $30 more and commute 5 minutes longer")
  expect (tab.value("Workplace"), verdict(tab)) == ("harbor", "Nothing matches. Yet.")
  expect deals(tab).is_empty() and bargains(tab) == bargains(other)
}

test "a tab that's behind can't loosen or unlock a wish that another has locked" {
  other = open_tab("/")
  other.click("Lock rent")
  tab = open_tab_behind(other)
  match each(0..4) {
    0 => tab.click("Accept: Pay $30 more and commute 5 minutes longer")
    1 => tab.type("Rent", "2000")
    2 => tab.click("Lock rent")
    else => {
      tab.click("A student")
      tab.click("Cancel")
    }
  }

  expect locks(tab) == [:rent, :pets] and tab.value("Rent") == "1500"
}

test "a bargain isn't accepted once another tab has set a limit that it passes" {
  limit = each(1520, 1530)
  other = open_tab("/")
  add_limit(other, :rent, limit)
  tab = open_tab_behind(other)
  tab.click("Accept: Pay $30 more and commute 5 minutes longer")
  expect limits_shown(tab) == limits_shown(other) and deals(tab).is_empty() == (limit == 1520)
}

test "a tab that's behind can't pass or replace a limit that another has added" {
  other = open_tab("/")
  add_limit(other, :rent, 1650)
  tab = open_tab_behind(other)
  if each(true, false) {
    tab.type("Rent", "2000")
    expect tab.value("Rent") == "1650" and tab.has_text(css(".stopped"), "Stopped at your limit")
  } else {
    tab.click("Add limit on rent")
  }

  expect limits_shown(tab) == Limits { rent: 1650 }
}

test "Undo doesn't take back a bargain that another tab has accepted since" {
  (other, tab) = (open_tab("/"), open_tab_apart())
  for it in [other, tab] { it.click("Accept: Take 50 sq ft less") }
  other.click("Accept: Take 10 sq ft less")
  put_behind(tab, other)
  tab.click("Undo")
  expect deals(tab) == ["Agreed: Take 50 sq ft less", "Agreed: Take 10 sq ft less"]
}

test "Lock beside a rent of $1,500 doesn't lock the $2,500 that another tab has set since" {
  other = open_tab("/")
  other.type("Rent", "2500")
  tab = open_tab_behind(other)
  tab.click("Lock rent")
  expect locks(tab) == [:pets] and tab.value("Rent") == "2500"
}
