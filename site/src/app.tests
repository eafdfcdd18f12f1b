import test_tabs { css, open_tab }

with test_tabs

test "the page opens on a search that nothing matches" {
  tab = open_tab("/")
  expect tab.texts(css("h1")) == ["Nothing matches. Yet."]
}

test "a search outlasts a reload, and can still be undone" {
  tab = open_tab("/")
  tab.click("Accept: Take 50 sq ft less")
  tab.click("Lock rent")
  tab.click("10 homes")
  screen = tab.screen()
  tab.reload()
  expect tab.screen() == screen
  tab.click("Undo")
  expect tab.value("Floor area") == "850"
}

test "random use doesn't break the page" {
  set_time_limit(2m)
  open_tab("/").run_random_steps(120)
}
