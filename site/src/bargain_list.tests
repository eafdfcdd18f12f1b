import test_tabs { css, open_tab }
import ./reading { bargains, deals, matches, matches_on_every_page, verdict }

with test_tabs

const dearer_and_farther = "Pay $30 more and commute 5 minutes longer"

test "each bargain says what it asks and how many homes it adds" {
  tab = open_tab("/")
  expect bargains(tab)[..4] == [
    "Take 50 sq ft less",
    dearer_and_farther,
    "Commute 14 minutes longer",
    "Commute 19 minutes longer",
  ]
  expect tab.texts(css(".gain"))[2..4] == ["+1 home", "+6 homes"]
  expect tab.texts(css("li:nth-child(2) > .bargain .changes li"))
    == ["$1,500 → $1,530", "25 min → 30 min"]
}

test "each bargain yields the homes that it promised, and Undo puts the page back" {
  set_time_limit(2m)
  tab = open_tab("/")
  tab.type("Rent", each("1500", "1700", "2000"))
  (screen, count) = (tab.screen(), matches(tab).size)
  gains = tab.texts(css(".gain strong")).filter_map(text => text.to_int())
  expect gains.size >= 3
  for at, sentence in bargains(tab) {
    tab.click("Accept: {sentence}")
    expect verdict(tab).starts_with("{count + gains[at]} home")
    expect matches(tab).size == count + gains[at]
    expect deals(tab) == ["Agreed: {sentence}"] and tab.is_focused(css("h1"))
    tab.click("Undo")
    expect tab.screen() == screen
  }
}

test "bargains pile up and move the sliders, and Undo spares what was set by hand" {
  tab = open_tab("/")
  tab.click("Accept: {dearer_and_farther}")
  expect tab.value("Rent") == "1530" and tab.value("Commute") == "30"
  tab.click("Accept: {bargains(tab)[0]}")
  expect deals(tab).size == 2 and tab.texts(css("#deals li:last-child button")) == ["Undo"]
  tab.click("Undo")
  tab.type("Rent", "1400")
  tab.click("Lock rent")
  expect deals(tab) == ["Agreed: Commute 5 minutes longer"]
  tab.click("Undo")
  expect tab.value("Rent") == "1400" and tab.value("Commute") == "25"
}

test "locking a wish withdraws the bargains that loosen it" {
  tab = open_tab("/")
  expect bargains(tab).any(sentence => sentence.starts_with("Pay"))
  tab.click("Lock rent")
  expect bargains(tab).size > 0 and not bargains(tab).any(sentence => sentence.starts_with("Pay"))
}

test "bargains stop when there are enough homes, and come back for a higher goal" {
  tab = open_tab("/")
  tab.type("Rent", "2000")
  tab.click("3 homes")
  expect verdict(tab) == "3 homes match." and bargains(tab).is_empty()
  tab.click("10 homes")
  expect tab.texts(css(".gain")).has("+7 homes")
  gains = tab.texts(css(".gain strong"))
  expect tab.texts(css(".enough strong")) == gains.filter(gain => (gain.to_int() else 0) >= 7)
}

test "a double click accepts one bargain, and doesn't press what moves under the pointer" {
  tab = open_tab("/")
  tab.double_click("Accept: {bargains(tab)[each(0..3)]}")
  expect deals(tab).size == 1
}

test "a preview shows the homes that accepting brings back, and changes nothing" {
  tab = open_tab("/")
  for sentence in bargains(tab) {
    tab.click("Preview: {sentence}")
    previewed = tab.texts(css(".added h3"))
    expect verdict(tab) == "Nothing matches. Yet."
    tab.click("Accept: {sentence}")
    expect matches(tab).sorted() == previewed.sorted()
    expect tab.count(css(".added")) == 0
    tab.click("Undo")
  }
}

test "a large bargain previews and maps every home that it adds, and no other" {
  set_time_limit(2m)
  tab = open_tab("/")
  tab.type("Rent", each("1500", "2000"))
  tab.click("20 homes")
  kept = matches(tab)
  gains = tab.texts(css(".gain strong")).filter_map(text => text.to_int())
  expect gains.any(gain => kept.size + gain >= 20)
  for at, sentence in bargains(tab) {
    tab.click("Preview: {sentence}")
    previewed = tab.texts(css(".added h3"))
    expect previewed.size == gains[at] and tab.count(css(".pin.offered")) == gains[at]

    // If this stayed open, the next preview would close it and move another row under the pointer.
    tab.click("Preview: {sentence}")
    tab.click("Accept: {sentence}")
    expect matches_on_every_page(tab).sorted() == (kept + previewed).sorted()
    expect tab.count(css(".pin.match")) == kept.size + gains[at]
    tab.click("Undo")
  }
}

test "a preview marks where a home falls short, and closes at a second click" {
  tab = open_tab("/")
  tab.click("Preview: {dearer_and_farther}")
  expect tab.texts(css(".added h3")) == ["423 Anchor Ave"]
  expect tab.texts(css(".short")) == ["$1,530 (a concession)", "30 min (a concession)"]
  tab.click("Preview: {dearer_and_farther}")
  expect tab.count(css(".added")) == 0
}
