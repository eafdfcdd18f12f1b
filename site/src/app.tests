import test_tabs { css, open_tab, wait }
import ./limits { Limits }
import ./opening { open_tab_apart, open_tab_behind, open_tab_in, put_behind, put_save, save_of }
import ./reading { bargains, deals, limits_shown, locks, matches, verdict }
import ./using { add_limit }

with test_tabs

test "the page opens on a search that nothing matches" {
  tab = open_tab("/")
  expect tab.texts(css("h1")) == ["Nothing matches. Yet."]
}

test "a search outlasts a reload, and can still be undone" {
  tab = open_tab("/")
  tab.click("Accept: Take 50 sq ft less")
  tab.click("Lock rent")
  tab.click("10 homes")
  screen = tab.screen()
  tab.reload()
  expect tab.screen() == screen
  tab.click("Undo")
  expect tab.value("Floor area") == "850"
}

test "two tabs share their locks and their bargains" {
  (first, second) = (open_tab("/"), open_tab("/"))
  first.click("Accept: Take 50 sq ft less")
  second.click("Lock rent")
  expect matches(second) == ["325 Rowan Road"]
  expect not bargains(first).any(sentence => sentence.starts_with("Pay"))
  second.click("Undo")
  expect deals(first).is_empty() and first.is_disabled("Rent")
}

test "a bargain isn't accepted once another tab has changed the workplace that it counted on" {
  other = open_tab("/")
  other.type("Workplace", "To the harbor")
  tab = open_tab_behind(other)
  tab.click("Accept: Pay $30 more and commute 5 minutes longer")
  expect (tab.value("Workplace"), verdict(tab)) == ("harbor", "Nothing matches. Yet.")
  expect deals(tab).is_empty() and bargains(tab) == bargains(other)
}

test "a tab that's behind can't loosen or unlock a wish that another has locked" {
  other = open_tab("/")
  other.click("Lock rent")
  tab = open_tab_behind(other)
  match each(0..4) {
    0 => tab.click("Accept: Pay $30 more and commute 5 minutes longer")
    1 => tab.type("Rent", "2000")
    2 => tab.click("Lock rent")
    else => {
      tab.click("A student")
      tab.click("Cancel")
    }
  }

  expect locks(tab) == [:rent, :pets] and tab.value("Rent") == "1500"
}

test "a bargain isn't accepted once another tab has set a limit that it passes" {
  limit = each(1520, 1530)
  other = open_tab("/")
  add_limit(other, :rent, limit)
  tab = open_tab_behind(other)
  tab.click("Accept: Pay $30 more and commute 5 minutes longer")
  expect limits_shown(tab) == limits_shown(other) and deals(tab).is_empty() == (limit == 1520)
}

test "a tab that's behind can't pass or replace a limit that another has added" {
  other = open_tab("/")
  add_limit(other, :rent, 1650)
  tab = open_tab_behind(other)
  if each(true, false) {
    tab.type("Rent", "2000")
    expect tab.value("Rent") == "1650" and tab.has_text(css(".stopped"), "Stopped at your limit")
  } else {
    tab.click("Add limit on rent")
  }

  expect limits_shown(tab) == Limits { rent: 1650 }
}

test "Undo doesn't take back a bargain that another tab has accepted since" {
  (other, tab) = (open_tab("/"), open_tab_apart())
  for it in [other, tab] { it.click("Accept: Take 50 sq ft less") }
  other.click("Accept: Take 10 sq ft less")
  put_behind(tab, other)
  tab.click("Undo")
  expect deals(tab) == ["Agreed: Take 50 sq ft less", "Agreed: Take 10 sq ft less"]
}

test "Lock beside a rent of $1,500 doesn't lock the $2,500 that another tab has set since" {
  other = open_tab("/")
  other.type("Rent", "2500")
  tab = open_tab_behind(other)
  tab.click("Lock rent")
  expect locks(tab) == [:pets] and tab.value("Rent") == "2500"
}

test "a locked moving date doesn't slip as the days go by" {
  tab = open_tab("/")
  tab.click("Lock moving date")
  tab.close()
  wait(24h * 40)
  later = open_tab("/")
  expect later.is_visible("Mar 31") and later.is_visible("has passed")
  expect later.is_visible("Your locks rule out every home")
  later.click("Unlock moving date")
  expect bargains(later).size > 0 and bargains(later).all(sentence => sentence.ends_with("later"))
}

test "today is the renter's own day" {
  tab = open_tab_in("Pacific/Honolulu")

  // It's still February 28 there, and the first search is for 30 days on.
  expect tab.texts(css(".wish-move_in .amount")) == ["Mar 30"]
}

test "a saved search is turned down if Undo would loosen its locked wish" {
  tab = open_tab("/")
  tab.click("Accept: Take 50 sq ft less")
  tab.click("Lock floor area")
  saved = save_of(tab) else panic("nothing was saved")
  for (area_before, agreed) in [(900, "Agreed: Take 100 sq ft less"), (700, "")] {
    put_save(tab, saved.replace(`"area":850`, `"area":` + "{area_before}"))
    tab.reload()
    expect deals(tab).join("") == agreed
  }
}

test "the page works when what was saved is damaged, or nothing more can be saved" {
  tab = open_tab("/")
  put_save(tab, `{"search": 7}`)
  tab.reload()
  tab.set_storage_full(true)
  tab.click("Accept: Take 50 sq ft less")
  expect verdict(tab) == "1 home matches."
}

test "random use doesn't break the page" {
  set_time_limit(2m)
  open_tab("/").run_random_steps(120)
}
