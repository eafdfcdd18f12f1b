import random { Rng }
import test_tabs { BrowserTab, css, open_tab, wait }
import ./opening { open_tab_apart, open_touch_screen, put_save, save_of }
import ./reading { deals, locks, place_of, summary, test_day, verdict, why }
import ./scale { Scale }
import ./terms { Wish }
import ./touching { open_drawer, swipe, tap, touch_at }
import ./using { add_limit, enter, make_room }

with test_tabs

test "a swipe up from the commute's slider scrolls the drawer, and keeps the bargain" {
  set_time_limit(2m)
  tab = open_touch_screen()
  tap(tab, "Accept: Commute 19 minutes longer")
  open_drawer(tab)
  expect swipe(tab, "Commute", 0.1)
  expect tab.value("Commute") == "44" and tab.value("Commute in min") == "44"
  tap(tab, "See 6 homes")
  for _ in 0..2 {
    expect summary(tab)[3] == "44 min" and verdict(tab) == "6 homes match."
    expect deals(tab) == ["Agreed: Commute 19 minutes longer"]
    tab.reload()
  }

  tap(tab, "Undo")
  expect summary(tab)[3] == "25 min"
}

test "a swipe up from a limit's slider scrolls the drawer, and keeps the limit" {
  set_time_limit(2m)
  tab = open_touch_screen()
  open_drawer(tab)
  add_limit(tab, :rent, 1600)
  expect swipe(tab, "Rent limit", 0.8)
  expect tab.value("Rent limit") == "1600" and tab.value("Rent limit in $/mo") == "1600"
}

// The drawer, once "Pay $600 more" has made the rent $2,100.
fn open_drawer_with_deal(width: Int = 390, height: Int = 800) -> BrowserTab {
  tab = open_touch_screen(width: width, height: height)
  tap(tab, "Accept: Pay $600 more")
  open_drawer(tab)
  tab
}

fn expect_rent(tab: BrowserTab, rent: Str, count: Int, agreed: [Text]) {
  expect tab.value("Rent") == rent and tab.value("Rent in $/mo") == rent
  expect verdict(tab) == "{count} homes match." and deals(tab) == agreed
}

test "a tap on a slider sets it, and so does a sideways drag" {
  set_time_limit(2m)
  tab = open_drawer_with_deal()
  touch_at(tab, "Rent", [1800])
  expect tab.value("Rent") == "1800" and tab.value("Rent in $/mo") == "1800"
  expect tab.is_visible("See 1 home") and deals(tab) == ["Agreed: Pay $300 more"]
  touch_at(tab, "Rent", [1800, 1200, 2100])
  expect tab.is_visible("See 5 homes") and deals(tab) == ["Agreed: Pay $600 more"]
}

test "a tap stops at a limit or a wish, and no finger moves a locked wish" {
  set_time_limit(2m)
  tab = open_drawer_with_deal()
  add_limit(tab, :rent, 2300)
  wait(1s)
  touch_at(tab, "Rent", [3000])
  expect_rent(tab, "2300", 7, ["Agreed: Pay $800 more"])
  expect why(tab) == "Stopped at your limit."
  wait(1s)
  touch_at(tab, "Rent limit", [900])
  expect tab.value("Rent limit") == "2300"
  expect why(tab) == "A limit can’t be stricter than its wish."

  wait(1s)
  tap(tab, "Lock rent")

  // These name the track, since a step can't name a locked slider.
  track = css(".wish-rent .track")
  for is_drag in [false, true] {
    (x, y) = place_of(tab, "Rent", 1200)
    tab.finger_down(track, x, y)
    if is_drag { tab.finger_move(track, place_of(tab, "Rent", 2000).0, y) }
    tab.finger_up()
    wait(1s)
    expect_rent(tab, "2300", 7, ["Agreed: Pay $800 more"])
  }
}

test "a finger that rests on a slider sets nothing until it lifts" {
  set_time_limit(2m)
  tab = open_touch_screen()
  open_drawer(tab)
  (x, y) = place_of(tab, "Rent", 2000)
  tab.finger_down("Rent", x, y)
  wait(2s)
  expect tab.value("Rent in $/mo") == "1500" and verdict(tab) == "Nothing matches. Yet."
  tab.finger_up()
  expect_rent(tab, "2000", 3, [])
}

test "a drag stays a drag once it turns upward" {
  set_time_limit(2m)
  tab = open_drawer_with_deal()
  top = tab.bounding_box("Rent").y
  ((from, y), (to, _)) = (place_of(tab, "Rent", 2100), place_of(tab, "Rent", 2500))
  tab.finger_down("Rent", from, y)
  tab.finger_move("Rent", to, y)
  tab.finger_move("Rent", to, y - 70.0)
  tab.finger_up()
  wait(1s)
  expect tab.bounding_box("Rent").y == top
  expect_rent(tab, "2500", 9, ["Agreed: Pay $1,000 more"])
}

test "a scroll stays a scroll once it turns sideways" {
  set_time_limit(2m)
  tab = open_drawer_with_deal()
  top = tab.bounding_box("Rent").y
  ((from, y), (to, _)) = (place_of(tab, "Rent", 2100), place_of(tab, "Rent", 1200))
  tab.finger_down("Rent", from, y)
  tab.finger_move("Rent", from, y - 50.0)
  scrolled = top - tab.bounding_box("Rent").y
  tab.finger_move("Rent", to, y - 50.0 + scrolled)
  tab.finger_up()
  wait(1s)
  expect tab.bounding_box("Rent").y < top
  expect_rent(tab, "2100", 5, ["Agreed: Pay $600 more"])
}

test "two fingers can drag two sliders at once, and each drag is one change" {
  set_time_limit(2m)
  tab = open_drawer_with_deal(width: 768, height: 1024)
  (x, y) = place_of(tab, "Rent", 2100)
  tab.finger_down("Rent", x, y)
  tab.finger_move("Rent", place_of(tab, "Rent", 1200).0, y)
  tab.finger_down("Commute", place_of(tab, "Commute", 25).0, y, finger: 2)
  tab.finger_move("Commute", place_of(tab, "Commute", 44).0, y, finger: 2)
  tab.finger_up(finger: 2)
  tab.finger_move("Rent", place_of(tab, "Rent", 2000).0, y)
  tab.finger_up()
  for _ in 0..2 {
    expect_rent(tab, "2000", 27, ["Agreed: Pay $500 more"])
    expect tab.value("Commute") == "44"
    tab.reload()
    open_drawer(tab)
  }
}

test "after a swipe, a tap or a touch that's interrupted, a slider follows keys and other tabs" {
  set_time_limit(2m)
  tab = open_touch_screen()
  open_drawer(tab)
  match each(0..3) {
    0 => expect swipe(tab, "Commute", 0.9)
    1 => touch_at(tab, "Commute", [25])
    else => {
      tab.finger_down("Commute", 200.0, 10.0)
      tab.cancel_touch()
    }
  }

  expect tab.value("Commute") == "25"
  other = open_tab("/")
  open_drawer(other)
  other.type("Commute", "40")
  expect tab.value("Commute") == "40"
  tab.press_in("Commute", "right")
  expect tab.value("Commute in min") == "41"
}

const sliders = Wish.all.flat_map(wish => ["{wish.label}", "{wish.label} limit"])

// A search with a bargain to lose, and with every slider there is.
fn open_every_slider(width: Int) -> BrowserTab {
  tab = open_touch_screen(1280, 800)
  tab.press_in("Accept: Pay $30 more and commute 5 minutes longer", "enter")
  tab.press_in("Lock pets", "enter")
  for wish in Wish.all {
    tab.press_in("Add limit on {wish.label.lower_ascii()}", "enter")
    tab.press_in("{wish.label} limit", if wish is :rooms | :area | :pets { "home" } else { "end" })
  }

  tab.resize(width, 800)
  if tab.is_visible("Change or lock wishes") { open_drawer(tab) }
  tab
}

// What's saved, what's said and where each thumb is.
fn everything(tab: BrowserTab) -> (Text?, Text, List<Text>) {
  (save_of(tab), tab.screen(), sliders.map(slider => tab.value(slider)))
}

test "a swipe that's more up or down than sideways scrolls and changes nothing, from any control" {
  set_time_limit(4m)
  width = each(390, 1280)
  tab = open_every_slider(width)
  var rng = random.new(u64(width))
  at_first = everything(tab)
  for control in sliders + ["Rent in $/mo", "Lock commute", "Remove limit on pets", "Workplace"] {
    var has_scrolled = false
    for up in [50.0, -50.0] {
      make_room(tab, control)
      share = 0.05 + 0.9 * rng.float()
      if swipe(tab, control, share, right: 90.0 * rng.float() - 45.0, up: up) {
        has_scrolled = true
      }

      expect everything(tab) == at_first
    }

    expect has_scrolled
  }
}

test "a slanting swipe scrolls or sets its slider, and never does both" {
  set_time_limit(3m)
  slider = each("Floor area", "Commute limit")
  tab = open_every_slider(390)
  for right in [40.0, -59.0, 59.0, 60.0, -60.0, 61.0, -61.0, 90.0] {
    tab.type(slider, if slider == "Floor area" { "850" } else { "30" })
    make_room(tab, slider)
    before = everything(tab)
    has_scrolled = swipe(tab, slider, 0.6, right: right, up: 60.0)
    has_changed = everything(tab) != before
    expect not (has_scrolled and has_changed)
    if right.abs() != 60.0 { expect has_changed == (right.abs() > 60.0) }
  }
}

// Opens the phone's drawer, and types a rent without Enter.
fn type_rent(typed: Str, limit: Int? = none) -> BrowserTab {
  tab = open_touch_screen()
  open_drawer(tab)
  if limit is some(amount) { add_limit(tab, :rent, amount) }
  tab.type("Rent in $/mo", typed)
  tab
}

test "a finger's drag comes after an amount that was typed before it" {
  set_time_limit(2m)
  tab = type_rent("1800")
  touch_at(tab, "Rent", [1500, 2760])
  expect tab.value("Rent in $/mo") == "2760"
  tap(tab, "See 12 homes")
  expect verdict(tab) == "12 homes match."
}

test "a typed rent can drop a bargain before a tap counts, and nonsense can't" {
  set_time_limit(2m)
  tab = open_drawer_with_deal()
  typed = each("1200", "lots")
  tab.type("Rent in $/mo", typed)
  touch_at(tab, "Rent", [2000])
  expect_rent(tab, "2000", 3, if typed == "lots" { ["Agreed: Pay $500 more"] } else { [] })
}

test "Lock holds the rent that was dragged to, and not the one that was typed before" {
  set_time_limit(2m)
  tab = type_rent("2500")
  touch_at(tab, "Rent", [1500, 1700])
  tap(tab, "Lock rent")
  expect locks(tab) == [:rent, :pets] and tab.value("Rent") == "1700"
  expect tab.is_visible("See 1 home")
}

test "a typed rent stops at the limit that it had before a finger moved that" {
  set_time_limit(2m)
  tab = type_rent("2500", limit: 1600)
  touch_at(tab, "Rent limit", [1600, 2700])
  tap(tab, css(".done"))
  expect summary(tab)[0] == "$1,600 limit $2,700"
}

test "a typed limit stops at the rent that it had before a tap moved that" {
  set_time_limit(2m)
  tab = open_touch_screen()
  open_drawer(tab)
  add_limit(tab, :rent, 2000)
  tab.type("Rent limit in $/mo", "800")
  wait(1s)  // The tap is near enough to "Add limit" to be the second half of that press.
  touch_at(tab, "Rent", [930])
  expect (tab.value("Rent"), tab.value("Rent limit")) == ("930", "1500")
}

test "a swipe leaves a typed rent waiting, since it may be half typed" {
  set_time_limit(2m)
  tab = type_rent("1800")
  expect swipe(tab, "Rent", 0.8)
  expect tab.value("Rent") == "1500" and tab.is_focused("Rent in $/mo")
  tap(tab, css(".done"))
  expect summary(tab)[0] == "$1,800"
}

const typed_wishes: List<(Wish, Text)> = [(:rent, "$/mo"), (:area, "sq ft"), (:commute, "min")]

fn any_amount(edit rng: Rng, wish: Wish) -> Int {
  scale = Scale.for_wish(wish, test_day)
  scale.low + rng.below((scale.high - scale.low) / scale.step + 1) * scale.step
}

type Hand = finger_tap | finger_drag | mouse_drag

fn Hand.set(self, tab: BrowserTab, wish: Wish, slider: Str, amount: Int) {
  scale = Scale.for_wish(wish, test_day)
  far_end: Int = if scale.fraction(amount) < 0.5 { scale.high } else { scale.low }
  make_room(tab, slider)
  match self {
    :finger_tap => touch_at(tab, slider, [amount])
    :finger_drag => touch_at(tab, slider, [far_end, amount])
    :mouse_drag => {
      for stop in [far_end, amount] {
        (x, y) = place_of(tab, slider, stop)
        tab.point_at(slider, x, y)
        if stop == far_end { tab.pointer_down() }
      }

      tab.pointer_up()
    }
  }
}

test "typing in any field and then moving any slider ends as if each had been finished in turn" {
  set_time_limit(5m)
  hand = Hand.all[each(0..3)]
  var rng = random.new(u64(Int(hand)))
  tab = open_every_slider(390)
  plain = open_tab_apart()
  put_save(plain, save_of(tab))
  for (wish, unit) in typed_wishes {
    for typed_name in ["{wish.label}", "{wish.label} limit"] {
      other = Wish.all[rng.below(6)]
      for (moved, slider) in [
        (wish, "{wish.label}"),
        (wish, "{wish.label} limit"),
        (other, "{other.label}"),
      ] {
        (typed, amount) = (any_amount(edit rng, wish), any_amount(edit rng, moved))
        enter(plain, "{typed_name} in {unit}", "{typed}")
        plain.type(slider, "{amount}")

        tab.type("{typed_name} in {unit}", "{typed}")
        if rng.below(4) == 0 { tab.press("enter") }
        hand.set(tab, moved, slider, amount)
        expect save_of(tab) == save_of(plain)
        for name in ["{wish.label}", "{wish.label} limit"] {
          expect tab.value(name) == plain.value(name)
          expect tab.value("{name} in {unit}") == tab.value(name)
        }
      }
    }
  }
}
