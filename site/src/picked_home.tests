import test_tabs { BrowserTab, css, open_tab, wait }
import ./listings { listings }
import ./opening { open_tab_apart, open_touch_screen, open_window, put_behind }
import ./reading { bargains, deals, matches, prospect, summary, test_day, verdict }
import ./terms { Wish }
import ./using { add_limit, enter, find_home, pick }

with test_tabs

const button = "Bargain for this home"

fn offered(gain: Str, sentence: Str) -> Text { "{gain} {sentence} {button}" }

fn wishes(tab: BrowserTab) -> List<Text> { Wish.all.map(wish => tab.value(wish.label)) }

fn expect_in_window(tab: BrowserTab, width: Int, height: Int) {
  box = tab.bounding_box(css("#picked"))
  expect box.x >= 0.0 and box.x + box.width <= F64(width)
  expect box.y >= 0.0 and box.y + box.height <= F64(height)
  expect not tab.overflows_horizontally(css("html, #picked, #picked .prospect"))
}

test "a home that's picked on the map is bargained for in one press, and stays picked" {
  set_time_limit(2m)
  tab = open_window(1400, 900)
  listed = bargains(tab)
  (place, map) = (listings(:city_hall, test_day)[439].place, tab.bounding_box(css("#map")))
  expect pick(tab, F64(place.x), F64(place.y)) == ["440 Garnet St"]
  expect prospect(tab) == offered("+1 home", "Pay $190 more")
  expect listed.size == 6 and bargains(tab) == listed
  expect tab.bounding_box(css("#map")) == map
  expect_in_window(tab, 1400, 900)

  tab.click(button)
  expect tab.value("Rent") == "1690" and verdict(tab) == "1 home matches."
  expect deals(tab) == ["Agreed: Pay $190 more"]
  expect tab.texts(css("#picked h3")) == ["440 Garnet St"]
  expect prospect(tab) == "This home matches." and tab.count(button) == 0

  tab.click("Undo")
  expect tab.value("Rent") == "1500" and prospect(tab) == offered("+1 home", "Pay $190 more")
}

test "the keyboard alone can bargain for a home, which can be undone after a reload" {
  set_time_limit(2m)
  tab = open_tab("/")
  first_wishes = wishes(tab)
  find_home(tab, "369 Maple St")
  expect prospect(tab)
    == offered("+3 homes", "Pay $60 more, commute 10 minutes longer and move 8 days later")
  for _ in 0..2 { tab.press("tab") }
  expect tab.is_focused(button)
  tab.press(each("enter", "space"))
  expect wishes(tab) == ["1560", "2", "850", "35", "1", "{test_day + 38}"]
  expect matches(tab).sorted() == ["275 Maple St", "369 Maple St", "423 Anchor Ave"]
  expect tab.is_focused(css("h1"))

  tab.reload()
  tab.press_in("Undo", "enter")
  expect wishes(tab) == first_wishes
}

test "a home has its bargain even when enough homes match" {
  set_time_limit(2m)
  tab = open_tab("/")
  tab.click("Accept: Commute 19 minutes longer")
  expect verdict(tab) == "6 homes match." and bargains(tab).is_empty()
  find_home(tab, "2 Tanner Road")
  expect prospect(tab) == "This home matches."
  find_home(tab, "440 Garnet St")
  expect prospect(tab) == offered("+4 homes", "Pay $190 more")

  tab.click(button)
  expect verdict(tab) == "10 homes match."
  expect deals(tab) == ["Agreed: Commute 19 minutes longer", "Agreed: Pay $190 more"]
  tab.click("Undo")
  expect (tab.value("Rent"), tab.value("Commute"), verdict(tab)) == ("1500", "44", "6 homes match.")
}

test "a home's bargain follows the wishes and the workplace" {
  set_time_limit(2m)
  tab = open_tab("/")
  find_home(tab, "440 Garnet St")
  enter(tab, "Rent in $/mo", "1600")
  expect prospect(tab) == offered("+1 home", "Pay $90 more")
  enter(tab, "Rent in $/mo", "1500")
  tab.type("Workplace", "To the university")
  expect prospect(tab) == offered("+5 homes", "Pay $190 more and commute 20 minutes longer")
  tab.click(button)
  expect verdict(tab) == "5 homes match."
}

test "on a phone, a home's bargain is in view once it's found, and a tap accepts it" {
  set_time_limit(2m)
  tab = open_touch_screen()
  find_home(tab, "1 Willow Ave")
  expect prospect(tab) == offered("+14 homes", "Pay $670 more and move 6 weeks later")
  expect_in_window(tab, 390, 800)

  tab.tap(button)
  expect summary(tab)
    == ["$2,170", "2 bedrooms", "850 sq ft", "25 min", "Locked: Cats OK", "May 12"]
  expect verdict(tab) == "14 homes match."
}

fn previewed(tab: BrowserTab) -> (Int, List<Text>) {
  (tab.count(css(".pin.offered")), tab.texts(css(".wish .previewed")))
}

test "the pointer and the focus preview a home's bargain, for as long as it's on offer" {
  set_time_limit(2m)
  tab = open_tab("/")
  find_home(tab, "369 Maple St")
  expect previewed(tab) == (0, [])
  tab.hover(button)
  expect previewed(tab) == (3, ["→ $1,560", "→ 35 min", "→ Apr 8"])
  tab.hover(css("h1"))
  expect previewed(tab) == (0, [])
  tab.focus(button)
  expect previewed(tab) == (3, ["→ $1,560", "→ 35 min", "→ Apr 8"])
  open_tab("/").click("Lock rent")
  expect previewed(tab) == (0, [])
}

test "an open preview gives way to a home's bargain while that's pointed at, and then returns" {
  set_time_limit(2m)
  tab = open_window(1400, 900)
  tab.click("Preview: Commute 19 minutes longer")
  find_home(tab, "369 Maple St")
  tab.hover(css("h1"))
  expect previewed(tab) == (6, ["→ 44 min"])
  tab.hover(button)
  expect previewed(tab) == (3, ["→ $1,560", "→ 35 min", "→ Apr 8"])
  tab.hover(css("h1"))
  expect previewed(tab) == (6, ["→ 44 min"]) and tab.count(css(".added .home")) == 6
}

fn because_of(causes: Str) -> Text { "There’s no bargain for this home, because of {causes}." }

test "a home has no bargain while a lock or a limit is in its way, and a line names each" {
  set_time_limit(2m)
  tab = open_tab("/")
  find_home(tab, "369 Maple St")
  tab.click("Lock floor area")
  add_limit(tab, :rent, 1550)
  expect prospect(tab) == because_of("your limit on rent") and tab.count(button) == 0
  for lock in ["Lock rent", "Lock moving date"] { tab.click(lock) }
  expect prospect(tab)
    == because_of("your lock on rent, your lock on moving date and your limit on rent")

  tab.click("Lock rent")
  tab.type("Rent limit", "1560")
  expect prospect(tab) == because_of("your lock on moving date") and tab.count(button) == 0
  tab.click("Lock moving date")
  tab.click(button)
  expect tab.value("Rent") == "1560" and verdict(tab) == "3 homes match."
}

test "a tab that's behind only catches up, if another has made its bargain out of date" {
  set_time_limit(2m)
  (other, tab) = (open_tab("/"), open_tab_apart())
  for it in [other, tab] { find_home(it, "440 Garnet St") }
  match each(0..4) {
    0 => other.click("Lock rent")
    1 => add_limit(other, :rent, 1680)
    2 => other.type("Commute", "44")
    else => other.type("Workplace", "To the university")
  }

  put_behind(tab, other)
  expect prospect(tab) != prospect(other)
  tab.click(button)
  expect deals(tab).is_empty() and wishes(tab) == wishes(other) and prospect(tab) == prospect(other)
}

test "a click doesn't accept a bargain that a typed amount has changed on the way" {
  set_time_limit(2m)
  tab = open_window(1400, 900)
  find_home(tab, "440 Garnet St")
  tab.type("Commute in min", "44")
  expect prospect(tab) == offered("+1 home", "Pay $190 more")
  tab.click(button)
  expect deals(tab).is_empty() and prospect(tab) == offered("+4 homes", "Pay $190 more")
}

test "no phone breaks a title between sq and ft, under the card or in the list" {
  set_time_limit(2m)
  tab = open_tab("/")
  tab.click("A family with a dog")
  find_home(tab, "369 Maple St")
  tab.click("Lock pets")
  tab.click("20 homes")
  for width in 320..=430 by 10 {
    tab.resize(width, 800)
    for title in ["#bargains h3", "#picked h4"] {
      units = tab.bounding_boxes(css("{title} .unit"))
      expect units.size == tab.texts(css(title)).count(text => text.contains("sq ft")) > 0

      // Two lines would be over 40 pixels high.
      expect units.all(box => box.height < 30.0)
    }
  }
}

test "a bargain that touches every wish fits a small phone" {
  set_time_limit(2m)
  tab = open_tab("/")
  tab.click("Lock pets")
  strictest = ["600", "4", "1600", "5", "3", "{test_day}"]
  for at, wish in Wish.all { tab.type(wish.label, strictest[at]) }
  tab.resize(320, 568)
  find_home(tab, "369 Maple St")
  expect tab.texts(css("#picked h4")) == [
    "Pay $960 more, give up a bedroom, take 660 sq ft less, commute 30 minutes longer, "
      + "bring no dog and move 38 days later",
  ]
  expect_in_window(tab, 320, 568)
}

test "a home's bargain follows the day, once the home's date has gone by" {
  set_time_limit(2m)
  tab = open_tab("/")
  tab.click("10 homes")            // This saves the search, so that its date stays on March 31.
  find_home(tab, "440 Garnet St")  // It's free on March 6, and then on June 5.
  tab.hide()
  wait(24h * 6 + 1m)
  tab.show()
  expect tab.texts(css("#picked h4")) == ["Pay $190 more and move 66 days later"]
  tab.click(button)
  expect prospect(tab) == "This home matches."
}
