import test_tabs { css, open_tab }
import ./reading { verdict }

test "on a phone, the wishes are changed in a drawer, and the page fits" with test_tabs {
  tab = open_tab("/")
  tab.resize(360, 740)
  tab.click("Preview: Commute 19 minutes longer")
  expect not tab.overflows_horizontally(css("html"))

  tab.click("Change or lock wishes")
  tab.type("Rent", "2000")
  tab.click("See 3 homes")
  expect verdict(tab) == "3 homes match."
  expect tab.texts(css(".summary li"))
    == ["$2,000", "2 bedrooms", "850 sq ft", "25 min", "Locked: Cats OK", "Mar 31"]
}

test "a rent that's typed in the drawer is kept when Escape closes it" with test_tabs {
  tab = open_tab("/")
  tab.resize(390, 800)
  tab.click("Change or lock wishes")
  tab.type("Rent in $/mo", "1200")
  tab.press("escape")
  expect tab.count(css("dialog")) == 0 and tab.texts(css(".summary li"))[0] == "$1,200"
}
