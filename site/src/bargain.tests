import ./samples { homes_with, ids, wanted }

const street = homes_with([
  wanted,
  Terms { ..wanted, rent: 1540 },
  Terms { ..wanted, rent: 1400, move_in: 107 },
  Terms { ..wanted, rent: 1510, rooms: 1 },
])

test "a bargain asks only what its homes need, and leaves out those that match already" {
  bounds = Terms { ..wanted, rent: 1900, commute: 60, move_in: 130 }
  bargain = Bargain.within(bounds, wanted, street)
  expect ids(bargain.added) == [1, 2]
  expect bargain.to == Terms { ..wanted, rent: 1540, move_in: 107 }
  expect bargain.concessions() == [:rent, :move_in]
}

test "a bargain that brings back nothing asks nothing" {
  bargain = Bargain.within(Terms { ..wanted, rent: 1539 }, wanted, street)
  expect bargain.added.is_empty() and bargain.to == wanted
}
