import test_tabs { css, open_tab, wait }
import ./reading { bargains, deals, gain, matches, verdict }

with test_tabs

test "the page opens on a search that nothing matches" {
  tab = open_tab("/")
  expect tab.texts(css("h1")) == ["Nothing matches. Yet."]
}

test "README.md's example runs as shown, on a first visit and on later ones" {
  set_time_limit(2m)
  for days_later in [0, 1, 45, 400] {
    wait(24h * days_later)
    tab = open_tab("/")
    tab.click("A couple with a cat")
    if days_later > 0 { tab.click("Start over") }
    tab.press_in("Moving date", "end")
    expect verdict(tab) == "Nothing matches. Yet." and bargains(tab).size == 6
    expect gain(tab, "Pay $400 more") == "+5"

    tab.click("Preview: Pay $400 more")
    previewed = tab.texts(css(".added h3"))
    expect previewed.size == 5 and tab.count(css(".pin.offered")) == 5
    expect tab.value("Rent") == "1500"

    tab.click("Accept: Pay $400 more")
    expect tab.value("Rent") == "1900" and matches(tab).sorted() == previewed.sorted()
    expect verdict(tab) == "5 homes match." and deals(tab) == ["Agreed: Pay $400 more"]

    tab.click("Undo")
    expect tab.value("Rent") == "1500" and verdict(tab) == "Nothing matches. Yet."
    tab.close()
  }
}

test "a search outlasts a reload, and can still be undone" {
  tab = open_tab("/")
  tab.click("Accept: Take 50 sq ft less")
  tab.click("Lock rent")
  tab.click("10 homes")
  screen = tab.screen()
  tab.reload()
  expect tab.screen() == screen
  tab.click("Undo")
  expect tab.value("Floor area") == "850"
}

test "random use doesn't break the page" {
  set_time_limit(2m)
  open_tab("/").run_random_steps(120)
}
