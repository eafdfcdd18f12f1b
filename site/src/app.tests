import test_tabs { css, open_tab }

with test_tabs

test "the page opens on a search that nothing matches" {
  tab = open_tab("/")
  expect tab.texts(css("h1")) == ["Nothing matches. Yet."]
}
