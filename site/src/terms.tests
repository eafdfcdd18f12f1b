import ./samples { wanted }

test "a home that's exactly at every wish is admitted" {
  expect wanted.admits(wanted)
  expect wanted.unmet_by(wanted).is_empty()
}

test "one step past any wish rules a home out, and one step inside doesn't" {
  steps: List<(Wish, i32, i32)> = [
    (:rent, 1501, 1499), (:rooms, 1, 3), (:area, 699, 701),
    (:commute, 31, 29), (:pets, 0, 2), (:move_in, 101, 99),
  ]
  for (wish, worse, better) in steps {
    var home = copy wanted
    home.set(wish, better)
    expect wanted.admits(home)
    home.set(wish, worse)
    expect not wanted.admits(home)
    expect wanted.unmet_by(home) == [wish]
  }
}

test "loosening gives up only what the home lacks" {
  home = Terms { rent: 1540, rooms: 3, area: 650, commute: 10, pets: 3, move_in: 107 }
  expect wanted.loosened_for(home) == Terms { ..wanted, rent: 1540, area: 650, move_in: 107 }
  expect wanted.can_reach(home, [:rooms, :pets])
  expect not wanted.can_reach(home, [:pets, :area])
}
