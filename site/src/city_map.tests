import test_tabs { BrowserTab, css, open_tab, wait }

with test_tabs

fn center(tab: BrowserTab, circle: Str) -> Text {
  ["cx", "cy"].map(name => tab.attribute(css(circle), name) else "").join(",")
}

test "pointing at a bargain shows its home and its commute, and accepting it keeps them" {
  tab = open_tab("/")
  expect tab.count(css(".pin")) == 0 and tab.attribute(css("circle.ring"), "r") == "160"

  tab.hover("Accept: Pay $30 more and commute 5 minutes longer")
  expect center(tab, ".pin.offered") == "120,300"
  expect tab.attribute(css(".stretched"), "r") == "200"
  tab.hover(css("h1"))
  expect tab.count(css(".pin")) == 0

  tab.click("Accept: Pay $30 more and commute 5 minutes longer")
  tab.hover(css("#matches .home"))
  expect tab.is_visible("Within 30 min")
  expect tab.count(css(".pin.offered")) == 0 and tab.attribute(css("circle.ring"), "r") == "200"
  expect center(tab, ".pin.match") == "120,300" and center(tab, ".halo") == "120,300"
}

test "an open preview stays on the map until its bargain is withdrawn" {
  tab = open_tab("/")
  tab.click("Preview: Commute 19 minutes longer")
  tab.click(css("h1"))
  expect tab.count(css(".pin.offered")) == 6
  tab.click("Lock commute")
  expect tab.count(css(".pin.offered")) == 0
}

test "the commute's circle follows the workplace" {
  tab = open_tab("/")
  tab.type("Workplace", "To the harbor")
  expect center(tab, "circle.ring") == "462,414"
}

fn pick(tab: BrowserTab, x: F64, y: F64) -> List<Text> {
  tab.point_at(css("#map"), x, y)
  tab.pointer_down()
  tab.pointer_up()
  wait(1s)
  tab.texts(css("#picked h3"))
}

test "a click on a dot shows that listing, at any zoom, and a click on the sea puts it away" {
  tab = open_tab("/")
  tab.resize(1440, 900)
  expect pick(tab, 121.0, 299.0) == ["423 Anchor Ave"]
  expect pick(tab, 585.0, 420.0).is_empty()
  tab.click("Zoom in")
  wait(1s)
  expect pick(tab, 264.0, 384.0) == ["310 Baker Ave"]
}

test "the keyboard can show where a match is" {
  tab = open_tab("/")
  tab.press_in("Accept: Pay $30 more and commute 5 minutes longer", "enter")
  tab.press_in("Order", "tab")
  expect tab.count(css(".halo")) == 1 and center(tab, ".halo") == "120,300"
}

test "the keyboard can show a listing that doesn't match" {
  tab = open_tab("/")
  tab.type("Find a listing", "310 baker")
  tab.press("enter")
  expect tab.texts(css("#picked h3")) == ["310 Baker Ave"] and center(tab, ".halo") == "264,384"
}
