import test_tabs { css, open_tab }
import ./limits { Limits }
import ./opening { open_touch_screen, open_window }
import ./reading { bargains, deals, gain, limits_shown, summary, test_day, verdict, why }
import ./using { add_limit, enter, find_home }

with test_tabs

const at_limit = "Stopped at your limit."
const at_wish = "A limit can’t be stricter than its wish."

test "limits hold the bargains, and outlast Accept, a reload and Undo" {
  set_time_limit(2m)
  tab = open_tab("/")
  at_first = bargains(tab)
  expect limits_shown(tab) == Limits {} and at_first.size == 6
  add_limit(tab, :rent, 1650)
  add_limit(tab, :commute, 35)
  expect (tab.value("Rent"), tab.value("Commute")) == ("1500", "25")
  expect bargains(tab)[0] == "Take 50 sq ft less"
  asked = tab.texts(css(".changes b")).map(it => it.replace(",", ""))
  expect asked.filter_map(it => it.strip_prefix("$")?.to_int()).max() is some(1501..=1650)
  expect asked.filter_map(it => it.strip_suffix(" min")?.to_int()).max() is some(26..=35)

  tab.click("Accept: Take 60 sq ft less, commute 7 minutes longer and move 9 days later")
  expect verdict(tab) == "5 homes match."
  tab.reload()
  tab.click("Undo")
  expect limits_shown(tab) == Limits { rent: 1650, commute: 35 }
  tab.resize(390, 800)
  expect summary(tab).filter(it => it.contains("limit"))
    == ["$1,500 limit $1,650", "25 min limit 35 min"]

  tab.resize(1400, 900)
  for wish in ["rent", "commute"] { tab.click("Remove limit on {wish}") }
  expect bargains(tab) == at_first
}

test "a limit can bring up a bargain that wasn't listed, and a card says what's past it" {
  sentence = "Take 20 sq ft less and commute 4 minutes longer"
  tab = open_tab("/")
  expect gain(tab, sentence) is none
  add_limit(tab, :area, 800)
  expect bargains(tab)[0] == "Take 50 sq ft less"
  find_home(tab, "325 Rowan Road")
  expect tab.texts(css("#picked .short")) == ["800 sq ft (a concession)"]

  enter(tab, "Floor area limit in sq ft", "801")
  expect tab.texts(css("#picked .short")) == ["800 sq ft is past your limit"]
  expect bargains(tab)[0] == sentence and gain(tab, sentence) == "+1"
}

test "a wish and its limit stop at each other, and the page says why" {
  tab = open_tab("/")
  tab.click("Accept: Pay $30 more and commute 5 minutes longer")
  tab.click("Add limit on rent")
  expect why(tab) == ""
  enter(tab, "Rent limit in $/mo", "1510")
  expect tab.value("Rent limit in $/mo") == "1530" and why(tab) == at_wish
  enter(tab, "Rent limit in $/mo", "$1,650")
  expect why(tab) == ""
  enter(tab, "Rent in $/mo", "1800")
  expect tab.value("Rent in $/mo") == "1650" and why(tab) == at_limit
  expect deals(tab) == ["Agreed: Pay $150 more and commute 5 minutes longer"]
  tab.click("Undo")
  expect (tab.value("Rent"), tab.value("Commute")) == ("1500", "25")
  expect limits_shown(tab) == Limits { rent: 1650 } and why(tab) == ""
}

test "a typed limit is kept on its wish's scale, and nonsense is turned down" {
  tab = open_tab("/")
  tab.click("Add limit on rent")
  for (typed, kept) in [("1720", "1720"), ("lots", "1720"), ("", "1720"), ("99999999999", "3700")] {
    enter(tab, "Rent limit in $/mo", typed)
    expect tab.value("Rent limit in $/mo") == kept and tab.value("Rent limit") == kept
  }
}

test "an amount past the end of its scale is said to stop, if a limit or a wish is at that end" {
  tab = open_window(1400, 900)
  add_limit(tab, :rent, 3700)
  enter(tab, "Rent in $/mo", "3700")
  expect verdict(tab) == "15 homes match." and why(tab) == ""
  enter(tab, "Rent in $/mo", "5000")
  expect tab.value("Rent in $/mo") == "3700" and why(tab) == at_limit
  enter(tab, "Rent in $/mo", "550")
  expect tab.value("Rent in $/mo") == "600" and why(tab) == ""
  enter(tab, "Rent limit in $/mo", "550")
  expect tab.value("Rent limit in $/mo") == "600" and why(tab) == at_wish
}

test "the keyboard can add, change and remove a limit" {
  tab = open_tab("/")
  tab.press_in("Add limit on bedrooms", "enter")
  for key in ["tab", "right"] { tab.press(key) }
  expect limits_shown(tab) == Limits { rooms: 2 } and why(tab) == at_wish
  tab.press("left")
  expect limits_shown(tab) == Limits { rooms: 1 } and why(tab) == ""
  tab.press_in("Bedrooms", "home")
  expect tab.value("Bedrooms") == "1" and why(tab) == at_limit
  for key in ["tab", "enter"] { tab.press(key) }
  expect limits_shown(tab) == Limits {} and tab.is_focused("Add limit on bedrooms")
}

test "a new search asks before it clears a limit, and pets can be limited too" {
  tab = open_tab("/")
  add_limit(tab, :commute, 35)
  for (answer, left) in [("Cancel", Limits { commute: 35 }), ("Start over", Limits {})] {
    tab.click("A family with a dog")
    tab.click(answer)
    expect limits_shown(tab) == left
  }

  expect tab.is_disabled("Add limit on pets")
  tab.click("Lock pets")
  add_limit(tab, :rent, 1900)
  no_dog = "Take 20 sq ft less, commute 2 minutes longer and bring no dog"
  expect gain(tab, no_dog) == "+5"
  add_limit(tab, :pets, 2)
  small_dog = "Pay $70 more, take 10 sq ft less, commute 4 minutes longer, bring no large dog"
  expect gain(tab, no_dog) is none and gain(tab, "{small_dog} and move 30 days later") == "+5"
}

test "tabs share their limits, and one doesn't say that a wish stopped where it no longer is" {
  (tab, other) = (open_tab("/"), open_tab("/"))
  add_limit(other, :rent, 1650)
  tab.type("Rent", "1800")
  expect other.value("Rent") == "1650" and (why(tab), why(other)) == (at_limit, "")
  other.type("Rent limit", "1700")
  expect limits_shown(tab) == Limits { rent: 1700 } and why(tab) == ""
}

test "the wishes fit in 1400 by 900, and the last can still be reached once they have limits" {
  tab = open_window(1400, 900)
  panel = tab.bounding_box(css(".wishes"))
  expect panel.y + panel.height <= 900.0

  tab.click("Lock pets")
  for wish in Wish.all { tab.click("Add limit on {wish.label.lower_ascii()}") }
  height = tab.bounding_box(css(".wishes")).height
  tab.type("Moving date", "{test_day + 40}")
  expect why(tab) == at_limit and tab.bounding_box(css(".wishes")).height == height
  expect not tab.overflows_horizontally(css(".left, .wishes"))
  tab.click("Remove limit on moving date")
}

test "a limit's mark is at its amount on the wish's slider" {
  tab = open_tab("/")
  expect tab.count(css(".mark")) == 0
  add_limit(tab, :commute, 70)
  (mark, slider) = (tab.bounding_box(css(".mark")), tab.bounding_box("Commute"))
  expect mark.overlaps(slider)
  tab.point_at("Commute", mark.x + mark.width / 2.0 - slider.x, slider.height / 2.0)
  tab.pointer_down()
  tab.pointer_up()
  expect tab.value("Commute") == "70" and why(tab) == ""
}

test "a finger can add, change and remove a limit in a phone's drawer" {
  tab = open_touch_screen(width: 320, height: 740)
  tab.tap("Change or lock wishes")
  tab.tap("Add limit on bedrooms")
  slider = tab.bounding_box("Bedrooms limit")
  tab.finger_down("Bedrooms limit", slider.width / 2.0, slider.height / 2.0)
  tab.finger_move("Bedrooms limit", slider.width / 4.0, slider.height / 2.0)
  tab.finger_up()
  expect limits_shown(tab) == Limits { rooms: 1 }
  expect not tab.overflows_horizontally(css("html, dialog, .summary"))
  tab.tap("Remove limit on bedrooms")
  expect limits_shown(tab) == Limits {}
}

test "on a small phone, saying why moves nothing, and closing the drawer keeps a typed limit" {
  tab = open_window(320, 740)
  tab.click("Change or lock wishes")
  tab.click("Add limit on rent")
  height = tab.bounding_box(css(".wish-rent")).height
  for (field, typed, line) in [
    ("Rent in $/mo", "1800", at_limit),
    ("Rent limit in $/mo", "900", at_wish),
  ] {
    enter(tab, field, typed)
    expect why(tab) == line and tab.bounding_box(css(".wish-rent")).height == height
  }

  tab.type("Rent limit in $/mo", "1650")
  tab.press("escape")
  expect summary(tab)[0] == "$1,500 limit $1,650"
}
