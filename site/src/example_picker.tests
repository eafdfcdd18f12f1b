import test_tabs { open_tab }
import ./reading { deals }

with test_tabs

test "one untouched example gives way to another at once" {
  tab = open_tab("/")
  tab.click("A student")
  expect tab.value("Rent") == "1050" and tab.value("Workplace") == "university"
  expect tab.is_disabled("Rent") and tab.is_enabled("Pets")
  expect tab.attribute("A student", "aria-pressed") == "true"
}

test "any one change makes a search one's own" {
  tab = open_tab("/")
  match each(0..4) {
    0 => tab.click("Lock rent")
    1 => tab.type("Rent", "1600")
    2 => tab.type("Workplace", "To the harbor")
    else => tab.click("10 homes")
  }

  tab.click("A student")
  expect tab.is_visible("Start a new search?")
}

test "a search of one's own is only replaced after a yes" {
  tab = open_tab("/")
  tab.click("Accept: Take 50 sq ft less")
  tab.click("A student")
  tab.click("Cancel")
  expect tab.value("Rent") == "1500" and deals(tab).size == 1
  tab.click("A student")
  tab.click("Start over")
  expect tab.value("Rent") == "1050" and deals(tab).is_empty()
}
