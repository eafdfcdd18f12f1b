import ./city { commute_radius, distance }

const today: i32 = 20_000

test "every home has an address and a lot of its own, on dry land" {
  homes = listings(:city_hall, today)
  expect Set.of(homes.map(home => home.address)).size == 640
  expect Set.of(homes.map(home => home.place)).size == 640
  expect homes.all(home => is_buildable(home.place))
}

test "a home keeps its date until that has passed, and is then listed again" {
  tomorrow = listings(:city_hall, today + 1)
  for id, home in listings(:city_hall, today) {
    expect today <= home.terms.move_in <= today + 90
    move_in = if home.terms.move_in == today { today + 91 } else { home.terms.move_in }
    expect tomorrow[id].terms == Terms { ..home.terms, move_in }
  }
}

test "a commute's circle holds exactly the homes that are that close to work" {
  workplace = Workplace.all[each(0..4)]
  work = Point { x: workplace.x, y: workplace.y }
  for home in listings(workplace, today) {
    minutes = home.terms.commute
    expect F64(commute_radius(minutes - 1))
      < distance(home.place, work)
      <= F64(commute_radius(minutes))
  }
}
