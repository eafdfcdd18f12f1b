// One drag of a wish's slider is one change.
import test_tabs { BrowserTab, css, open_tab }
import ./limits { Limits }
import ./opening { open_tab_on }
import ./reading { deals, limits_shown, place_of, verdict }
import ./touching { open_drawer }
import ./using { add_limit }

with test_tabs

// This is what the page saved after "Pay $600 more", before there were limits.
fn old_save() -> Text {
  rest = `"rooms":2,"area":850,"commute":25,"pets":1,"move_in":20908}`
  (from, to) = (`{"rent":1500,` + rest, `{"rent":2100,` + rest)
  deal = `{"from":` + from + `,"to":` + to + `}`
  search = `{"wishes":` + to + `,"locks":["pets"],"deals":[` + deal + `]}`
  `{"search":` + search + `,"workplace":"city_hall","goal":5}`
}

fn open_old_save() -> BrowserTab { open_tab_on(old_save()) }

// This names the track, since a step can't name a slider that another tab has just locked.
fn point_at_rent(tab: BrowserTab, rent: Int) {
  tab.point_at(css(".wish-rent .track"), place_of(tab, "Rent", rent).0, 10.0)
}

fn start_dragging(tab: BrowserTab, rent: Int) {
  point_at_rent(tab, 2100)
  tab.pointer_down()
  point_at_rent(tab, rent)
}

test "an old save opens as it was, and its bargain outlasts a drag below it and back" {
  tab = open_old_save()
  expect tab.value("Rent") == "2100" and deals(tab) == ["Agreed: Pay $600 more"]
  expect limits_shown(tab) == Limits {} and tab.count(css("#lost")) == 0

  start_dragging(tab, 1200)
  expect tab.value("Rent in $/mo") == "1200" and verdict(tab) == "Nothing matches. Yet."
  expect deals(tab).is_empty()
  point_at_rent(tab, 2000)
  expect deals(tab) == ["Agreed: Pay $500 more"]
  tab.pointer_up()
  expect deals(tab) == ["Agreed: Pay $500 more"] and deals(open_tab("/")) == deals(tab)
  tab.click("Undo")
  expect tab.value("Rent") == "1500"
}

test "a bargain doesn't return once the slider is let go below it, even far from the slider" {
  tab = open_old_save()
  start_dragging(tab, 1200)
  tab.point_at("Rent", place_of(tab, "Rent", 1200).0, 300.0)
  tab.pointer_up()
  start_dragging(tab, 2000)
  tab.pointer_up()
  expect tab.value("Rent") == "2000" and deals(tab).is_empty()
}

test "a drag that ends where it began changes nothing, and a key is then saved at once" {
  tab = open_old_save()
  start_dragging(tab, 1200)
  point_at_rent(tab, 2100)
  tab.pointer_up()
  expect deals(tab) == ["Agreed: Pay $600 more"]
  tab.press("left")
  expect deals(open_tab("/")) == ["Agreed: Pay $590 more"]
}

test "a drag stops at the limit, and says why for as long as it's past it" {
  tab = open_old_save()
  add_limit(tab, :rent, 2300)
  start_dragging(tab, 3000)
  expect tab.value("Rent") == "2300" and tab.has_text(css(".stopped"), "Stopped at your limit")
  point_at_rent(tab, 1200)
  expect not tab.has_text(css(".limit"), "Stopped")
  point_at_rent(tab, 3000)
  tab.pointer_up()
  expect tab.value("Rent") == "2300" and tab.has_text(css(".stopped"), "Stopped at your limit")
  expect deals(tab) == ["Agreed: Pay $800 more"]
}

test "a drag keeps what another tab does meanwhile" {
  set_time_limit(2m)
  (tab, other) = (open_old_save(), open_tab("/"))
  start_dragging(tab, 1200)
  (missed, rent, agreed) = each(
    (0, "2000", "Agreed: Pay $500 more"),
    (1, "2100", "Agreed: Pay $600 more"),
    (2, "2000", ""),
  )
  match missed {
    0 => other.type("Commute", "40")
    1 => other.click("Lock rent")
    else => other.click("Undo")
  }

  expect tab.value("Rent") == if missed == 1 { "2100" } else { "1200" }
  point_at_rent(tab, 2000)
  tab.pointer_up()
  if missed == 1 { other.click("Lock rent") }
  for it in [tab, other] {
    expect it.value("Rent") == rent and deals(it).join("") == agreed
    expect it.value("Commute") == if missed == 0 { "40" } else { "25" }
  }
}

test "a finger's drag is one change too, whether it's lifted or interrupted" {
  tab = open_old_save()
  tab.resize(390, 800)
  open_drawer(tab)
  tab.finger_down("Rent", place_of(tab, "Rent", 2100).0, 10.0)
  for rent in [1200, 2000] { tab.finger_move("Rent", place_of(tab, "Rent", rent).0, 10.0) }
  if each(true, false) { tab.finger_up() } else { tab.cancel_touch() }
  expect deals(open_tab("/")) == ["Agreed: Pay $500 more"]
}

test "a drag is saved even if its drawer closes or the page reloads" {
  tab = open_old_save()
  tab.resize(820, 800)
  tab.click("Change or lock wishes")
  start_dragging(tab, 2000)
  if each(true, false) { tab.press("escape") } else { tab.reload() }
  tab.pointer_up()
  expect deals(open_tab("/")) == ["Agreed: Pay $500 more"]
}
