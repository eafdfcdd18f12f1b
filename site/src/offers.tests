import ./samples { Nearby, homes_with, ids, wanted }

const street = homes_with([
  Terms { ..wanted, rent: 1540, move_in: 107 },
  Terms { ..wanted, rent: 1520, move_in: 103 },
  Terms { ..wanted, commute: 38 },
  Terms { ..wanted, rooms: 1 },
  Terms { ..wanted, rooms: 1, rent: 1200 },
])

test "the smallest steps and the ways to the goal are listed together, gentlest first" {
  listed = offers(street, wanted, [], 2)
  expect listed.map(offer => ids(offer.added)) == [[1], [2], [0, 1], [3, 4]]
  expect listed[2].to == Terms { ..wanted, rent: 1540, move_in: 107 }
}

test "if the locks put the goal out of reach, one bargain brings back all that they allow" {
  listed = offers(street, wanted, [:rent], 20)
  expect listed.map(offer => ids(offer.added)) == [[2], [3, 4], [2, 3, 4]]
}

test "nothing is offered with enough homes, no homes or every wish locked" {
  expect offers(street, Terms { ..wanted, rooms: 1 }, [], 2).is_empty()
  expect offers([], wanted, [], 5).is_empty()
  expect offers(street, wanted, Wish.all, 5).is_empty()
}

test "asking one unit less on any wish loses a home" (nearby: List<Nearby>, locks: List<Wish>) {
  homes = homes_with(nearby.map(it => it.terms()))
  listed = offers(homes, wanted, locks, 5)
  for offer in listed {
    expect listed.count(other => other.added == offer.added) == 1
    for wish in offer.concessions() {
      var less = copy offer.to
      less.set(wish, offer.to.at(wish) + (wanted.at(wish) - offer.to.at(wish)).clamp(-1, 1))
      expect offer.added.any(home => not less.admits(home.terms))
    }
  }
}
