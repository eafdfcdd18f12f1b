import ./samples { Nearby, wanted }

expect strain(wanted, wanted) == 0
expect strain(wanted, Terms { ..wanted, rent: 1540, move_in: 107, area: 900 }) == 70 + 65

test "the gentlest pair needn't include the nearest home" {
  homes = [
    Terms { ..wanted, commute: 35 },
    Terms { ..wanted, rent: 1560 },
    Terms { ..wanted, rent: 1570 },
  ]
  expect gentlest_bounds(wanted, homes, [], 1) == Terms { ..wanted, commute: 35 }
  expect gentlest_bounds(wanted, homes, [], 2) == Terms { ..wanted, rent: 1570 }
  expect gentlest_bounds(wanted, homes, [:commute], 1) == Terms { ..wanted, rent: 1560 }
  expect gentlest_bounds(wanted, homes, [:rent], 2) is none
}

// Tries every group of `count` homes.
fn least_strain_of_any_group(homes: [Terms], held: [Wish], count: Int) -> Int? {
  var groups: List<List<Terms>> = [[]]
  for home in homes { groups += groups.map(group => group + [home]) }

  groups
    .filter(group => group.size == count)
    .filter_map(group => {
      var bounds = wanted
      for home in group { bounds = bounds.loosened_for(home) }
      if held.any(wish => bounds.at(wish) != wanted.at(wish)) { return none }
      some(strain(wanted, bounds))
    })
    .min()
}

test "it agrees with trying every group of homes" (nearby: List<Nearby>, held: List<Wish>) {
  homes = nearby[..min(nearby.size, 9)].map(it => it.terms())
  for count in 1..=4 {
    found = gentlest_bounds(wanted, homes, held, count)
    expect found.map(it => strain(wanted, it)) == least_strain_of_any_group(homes, held, count)
    if found is some(bounds) { expect homes.count(home => bounds.admits(home)) >= count }
  }
}
