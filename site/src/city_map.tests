import random
import test_tabs { BoundingBox, BrowserTab, css, open_tab, wait }
import ./listings { listings }
import ./opening { open_touch_screen, open_window }
import ./reading { prospect, test_day }
import ./using { find_home, pick }

with test_tabs

fn center(tab: BrowserTab, circle: Str) -> Text {
  ["cx", "cy"].map(name => tab.attribute(css(circle), name) else "").join(",")
}

test "pointing at a bargain shows its home and its commute, and accepting it keeps them" {
  tab = open_tab("/")
  expect tab.count(css(".pin")) == 0 and tab.attribute(css("circle.ring"), "r") == "160"

  tab.hover("Accept: Pay $30 more and commute 5 minutes longer")
  expect center(tab, ".pin.offered") == "120,300"
  expect tab.attribute(css(".ring.previewed"), "r") == "200"
  tab.hover(css("h1"))
  expect tab.count(css(".pin")) == 0

  tab.click("Accept: Pay $30 more and commute 5 minutes longer")
  tab.hover(css("#matches .home"))
  expect tab.is_visible("Within 30 min")
  expect tab.count(css(".pin.offered")) == 0 and tab.attribute(css("circle.ring"), "r") == "200"
  expect center(tab, ".pin.match") == "120,300" and center(tab, ".halo") == "120,300"
}

test "an open preview stays on the map until its bargain is withdrawn" {
  tab = open_tab("/")
  tab.click("Preview: Commute 19 minutes longer")
  tab.click(css("h1"))
  expect tab.count(css(".pin.offered")) == 6
  tab.click("Lock commute")
  expect tab.count(css(".pin.offered")) == 0
}

test "the commute's circle follows the workplace" {
  tab = open_tab("/")
  tab.type("Workplace", "To the harbor")
  expect center(tab, "circle.ring") == "462,414"
}

test "a click on a dot shows that listing, at any zoom, and a click on the sea puts it away" {
  tab = open_window(1440, 900)
  expect pick(tab, 121.0, 299.0) == ["423 Anchor Ave"]
  expect pick(tab, 585.0, 420.0).is_empty()
  tab.click("Zoom in")
  wait(1s)
  expect pick(tab, 264.0, 384.0) == ["310 Baker Ave"]
}

test "dragging the map keeps the picked home and its bargain" {
  set_time_limit(2m)
  tab = open_window(1400, 900)
  bargain = "+3 homes Pay $380 more Bargain for this home"
  expect pick(tab, 264.0, 384.0) == ["310 Baker Ave"] and prospect(tab) == bargain
  tab.click("Zoom in")
  wait(1s)
  before = tab.bounding_box(css("#map"))
  tab.point_at(css("#map"), 300.0, 300.0)
  tab.pointer_down()
  tab.point_at(css("#map"), 360.0, 360.0)
  tab.pointer_up()
  wait(1s)
  after = tab.bounding_box(css("#map"))
  expect after.x > before.x and after.y > before.y
  expect tab.texts(css("#picked h3")) == ["310 Baker Ave"] and prospect(tab) == bargain
}

test "a click on a pin picks its home, though a neighbor's dot is nearer" {
  set_time_limit(2m)
  tab = open_window(1400, 900)
  tab.click("Accept: Commute 19 minutes longer")
  for x in [89.0, 103.0] {
    expect pick(tab, x, 468.0) == ["456 Mercer Row"] and prospect(tab) == "This home matches."
  }

  expect pick(tab, 84.0, 468.0) == ["186 Canal Road"]
}

test "so does a click on a previewed pin, even if the click takes the focus and ends the preview" {
  set_time_limit(2m)
  tab = open_window(1400, 900)
  preview = "Preview: Commute 19 minutes longer"
  if each(true, false) { tab.click(preview) } else { tab.focus(preview) }
  expect pick(tab, 89.0, 468.0) == ["456 Mercer Row"]
}

data Disc { x: F64, y: F64, radius: F64 }

// The pins as they're drawn, with the half of their outline that's outside their radius.
fn drawn_pins(tab: BrowserTab) -> List<Disc> {
  List.filled_by(tab.count(css(".pin")), at => {
    pin = css(":nth-child({at + 1} of .pin)")
    number =
      ["cx", "cy", "r"].map(name => tab.attribute(pin, name)?.to_float() else panic("{name}"))
    Disc { x: number[0], y: number[1], radius: number[2] + 1.25 }
  })
}

// The address that a press there should pick, going only by what's drawn.
fn address_at(pins: [Disc], x: F64, y: F64) -> List<Text> {
  var best: (Bool, F64, List<Text>) = (true, 20.0, [])
  for home in listings(:city_hall, test_day) {
    (home_x, home_y) = (F64(home.place.x), F64(home.place.y))
    away = (home_x - x).hypot(home_y - y)
    is_off_pin = not pins.any(pin => (pin.x, pin.y) == (home_x, home_y) and away <= pin.radius)
    if (is_off_pin, away) < (best.0, best.1) { best = (is_off_pin, away, [home.address]) }
  }

  best.2
}

test "a press on or near any pin picks the home that's drawn there, at any zoom" {
  set_time_limit(4m)
  (width, zooms, is_crowded, by_finger) = each(
    (1400, 0, false, false),
    (1400, 2, true, false),
    (320, 0, true, false),
    (390, 1, false, true),
  )
  tab = open_tab("/")
  tab.click("20 homes")
  tab.type("Rent", "2300")
  if is_crowded {
    for (wish, amount) in [("Bedrooms", "0"), ("Floor area", "300")] { tab.type(wish, amount) }
  } else {
    tab.click(css("li:last-child > .bargain .peek"))
  }

  tab.resize(width, 900)
  for _ in 0..zooms { tab.click("Zoom in") }
  wait(1s)

  pins = drawn_pins(tab)
  expect Set.of(pins.map(pin => pin.radius.to_fixed(2))).into_list().join(" ")
    == if is_crowded { "7.25" } else { "10.25 11.25" }
  reach = 300.0 / F64(2.pow(zooms)) - 15.0
  in_view = pins.filter(pin => max((pin.x - 300.0).abs(), (pin.y - 300.0).abs()) < reach)
  var rng = random.new(u64(width + zooms))
  for _ in 0..30 {
    pin = in_view[rng.below(in_view.size)]
    (x, y) = (pin.x + 26.0 * rng.float() - 13.0, pin.y + 26.0 * rng.float() - 13.0)
    if by_finger {
      tab.finger_down(css("#map"), x, y)
      tab.finger_up()
      wait(1s)
    }

    picked = if by_finger { tab.texts(css("#picked h3")) } else { pick(tab, x, y) }
    expect picked == address_at(pins, x, y)
  }
}

test "a home in the map's bottom corner can be picked, and the zoom buttons still work" {
  set_time_limit(2m)
  (width, height) = each((1400, 900), (320, 568))
  tab = open_window(width, height)
  whole = tab.bounding_box(css("#map")).width
  expect pick(tab, 444.0, 564.0) == ["376 Heron Ave"]
  expect tab.bounding_box(css("#map")).width == whole
  expect prospect(tab)
    == "+20 homes Pay $260 more, commute 15 minutes longer and move 31 days later "
      + "Bargain for this home"
  for (button, scale) in [
    ("Zoom in", 2.0), ("Zoom in", 4.0), ("Zoom out", 2.0), ("Show all", 1.0),
  ] {
    tab.click(button)
    wait(1s)
    expect (tab.bounding_box(css("#map")).width - whole * scale).abs() < 0.5
  }
}

test "no control or legend covers any home's dot, in any window from 320 pixels wide" {
  set_time_limit(4m)
  tab = if each(true, false) { open_touch_screen() } else { open_tab("/") }
  homes = listings(:city_hall, test_day)

  // These take in both sides of each width at which the layout changes.
  for width in [320, 360, 390, 520, 735, 736, 768, 1024, 1151, 1152, 1200, 1400, 1920, 2560] {
    for height in [568, 900] {
      tab.resize(width, height)
      map = tab.bounding_box(css("#map"))
      unit = map.width / 600.0
      for box in tab.bounding_boxes(css("button, input, select, .legend li")) {
        covered = homes.filter(home => box.overlaps(BoundingBox {
          x: map.x + F64(home.place.x - 3) * unit,
          y: map.y + F64(home.place.y - 3) * unit,
          width: 6.0 * unit,
          height: 6.0 * unit,
        }))

        expect covered.map(home => home.address) == []
      }

      expect not tab.overflows_horizontally(css("html, .right"))
    }
  }
}

test "the keyboard can show where a match is" {
  tab = open_tab("/")
  tab.press_in("Accept: Pay $30 more and commute 5 minutes longer", "enter")
  tab.press_in("Order", "tab")
  expect tab.count(css(".halo")) == 1 and center(tab, ".halo") == "120,300"

  // The mark goes with its card.
  open_tab("/").click("Undo")
  expect tab.count(css(".halo")) == 0
}

test "the keyboard can show a listing that doesn't match" {
  tab = open_tab("/")
  find_home(tab, "310 baker")
  expect tab.texts(css("#picked h3")) == ["310 Baker Ave"] and center(tab, ".halo") == "264,384"
}

// Where the map marks a home, a longer commute and the first home that a bargain adds.
fn highlights(tab: BrowserTab) -> List<Text> {
  [".halo", ".ring.previewed", ":nth-child(1 of .pin.offered)"].map(
    circle => if tab.count(css(circle)) == 0 { "" } else { center(tab, circle) }
  )
}

test "Tab reaches every bargain and card, and lights up the map as the pointer does" {
  set_time_limit(2m)
  tab = open_window(1440, 2400)  // Scrolling would move things under the pointer.
  tab.type("Rent", "2000")
  tab.click(css("li:last-child > .bargain .peek"))
  tab.click(css("h1"))

  var seen = List<(Text, List<Text>)>()
  for kind in ["#bargains > ol > li", ".added .home", "#matches .home"] {
    expect tab.count(css(kind)) >= 2
    for number in 1..=tab.count(css(kind)) {
      item = "{kind}:nth-child({number})"
      tab.point_at(css(item), 20.0, 20.0)
      expect highlights(tab).any(place => place != "")
      seen.push((item, highlights(tab)))
    }
  }

  tab.hover(css("h1"))
  for (item, by_pointer) in seen {
    for _ in 0..10 {
      if tab.count(css("{item}:focus-within")) == 0 { tab.press("tab") }
    }

    expect tab.count(css("{item}:focus-within")) == 1 and highlights(tab) == by_pointer
  }
}

test "the keyboard finds the same listing as a click on its dot" {
  set_time_limit(2m)
  (mouse, keyboard) = (open_tab("/"), open_tab("/"))
  homes = listings(:city_hall, test_day)
  for id in 0..homes.size by 71 {
    home = homes[id]
    expect pick(mouse, F64(home.place.x), F64(home.place.y)) == [home.address]
    find_home(keyboard, home.address)
    expect keyboard.texts(css("#picked")) == mouse.texts(css("#picked"))
    expect highlights(keyboard) == highlights(mouse)
  }
}
