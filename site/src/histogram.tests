import test_tabs { css, open_tab }
import ./listings { listings }
import ./reading { test_day }

expect bars_path([4, 0, 1], 4) == "M0.5 100v-100M2.5 100v-25"

test "the bars count the homes that a wish allows, and those that a bargain would" with test_tabs {
  homes = listings(:city_hall, test_day)
  counts = List.filled_by(5, rooms => homes.count(home => home.terms.rooms == rooms))
  tab = open_tab("/")
  tab.click("Accept: Take 50 sq ft less")
  tab.hover("Accept: Give up a bedroom and take 220 sq ft less")

  for (layer, least_rooms) in [("all", 0), ("offered", 1), ("allowed", 2)] {
    shown = List.filled_by(5, rooms => if rooms >= least_rooms { counts[rooms] } else { 0 })
    expect tab.attribute(css(".wish-rooms .{layer}"), "d") == bars_path(shown, counts[2])
  }

  expect tab.texts(css(".wish .previewed")) == ["→ 1 bedroom", "→ 580 sq ft"]
}
