// The page as the days go by.
import test_tabs { css, open_tab, wait }
import ./reading { verdict }

with test_tabs

test "a tab that was left open for three days promises the homes that are there now" {
  set_time_limit(2m)
  tab = open_tab("/")
  tab.click("20 homes")
  tab.hide()
  wait(24h * 3)
  tab.show()
  promised = tab.texts(css(".bargain:last-child .gain strong")).join("").to_int() else 0
  tab.click(css(".bargain:last-child .accept"))
  expect verdict(open_tab("/")) == "{promised} homes match."
}
