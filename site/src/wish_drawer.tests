import test_tabs { css, open_tab, wait }
import ./opening { open_window }
import ./reading { summary, verdict }

test "on a phone, the wishes are changed in a drawer, and the page fits" with test_tabs {
  tab = open_window(360, 740)
  tab.click("Preview: Commute 19 minutes longer")
  expect not tab.overflows_horizontally(css("html"))

  tab.click("Change or lock wishes")
  tab.type("Rent", "2000")
  tab.click("See 3 homes")
  expect verdict(tab) == "3 homes match."
  expect summary(tab)
    == ["$2,000", "2 bedrooms", "850 sq ft", "25 min", "Locked: Cats OK", "Mar 31"]
}

test "a rent that's typed in the drawer is kept when Escape closes it" with test_tabs {
  tab = open_window(390, 800)
  tab.click("Change or lock wishes")
  tab.type("Rent in $/mo", "1200")
  tab.press("escape")
  expect tab.count(css("dialog")) == 0 and summary(tab)[0] == "$1,200"
}

type Exit = button | escape | swipe | tap_outside | turn_tablet

test "an amount that's been typed is kept, however its field goes away" with test_tabs {
  set_time_limit(2m)
  exit = Exit.all[each(0..5)]
  tab = open_tab("/")
  for (field, typed, shown) in [
    ("Rent in $/mo", "1200", "$1,200"),
    ("Floor area in sq ft", "900", "900 sq ft"),
    ("Commute in min", "40", "40 min"),
    ("Commute in min", "soon", "40 min"),
  ] {
    tab.resize(if exit == :turn_tablet { 1180 } else { 820 }, 820)
    if exit != :turn_tablet { tab.click("Change or lock wishes") }
    wait(1s)
    tab.type(field, typed)
    match exit {
      :button => tab.tap(css(".done"))
      :escape => tab.press("escape")
      :swipe => {
        tab.finger_down(css("dialog h2"), 280.0, 8.0)
        tab.finger_move(css("dialog h2"), 0.0, 8.0)
        tab.finger_up()
      }
      :tap_outside => {
        tab.finger_down(css("dialog"), 700.0, 300.0)
        tab.finger_up()
      }
      :turn_tablet => tab.resize(820, 1180)
    }

    wait(1s)
    expect tab.count(css("dialog")) == 0 and summary(tab).has(shown)
  }
}
