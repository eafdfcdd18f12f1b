import ./samples { wanted }

const dearer_and_later = Terms { ..wanted, rent: 1540, move_in: 107 }
const first_offer = Bargain { from: wanted, to: dearer_and_later, added: [] }

test "deals are undone from the latest back" {
  var search = Search(wanted, [])
  smaller = Terms { ..dearer_and_later, area: 600 }
  expect search.accept(first_offer)
  expect search.accept(Bargain { from: dearer_and_later, to: smaller, added: [] })
  expect search.wishes == smaller
  search.undo()
  expect search.wishes == dearer_and_later
  search.undo()
  search.undo()
  expect search == Search(wanted, [])
}

test "a bargain is refused a second time, or once one of its wishes is locked" {
  var search = Search(wanted, [:move_in])
  expect not search.accept(first_offer)
  search.toggle_lock(:move_in)
  expect search.accept(first_offer)
  expect not search.accept(first_offer)
}

test "a locked wish can't be set" {
  var search = Search(wanted, [:rent])
  search.set(:rent, 2000)
  expect search.wishes == wanted
}

test "undo doesn't loosen a wish that was tightened and locked after the deal" {
  var search = Search(wanted, [])
  expect search.accept(first_offer)
  search.set(:rent, 1400)
  search.toggle_lock(:rent)
  search.undo()
  expect search.wishes == Terms { ..wanted, rent: 1400 }
}

test "a deal is dropped once it has nothing left to concede, and doesn't return" {
  var search = Search(wanted, [])
  expect search.accept(first_offer)
  search.set(:rent, 1500)
  search.set(:move_in, 101)
  expect search.deals == [Deal { from: wanted, to: Terms { ..wanted, move_in: 101 } }]
  search.set(:move_in, 100)
  expect search.deals.is_empty()
  search.set(:move_in, 107)
  expect search.deals.is_empty()
}

test "in a save that was loosened by editing it, setting that wish puts its deals right" {
  deal = Deal { from: wanted, to: dearer_and_later }
  edited = Terms { ..dearer_and_later, rent: 2500, commute: 60 }
  var search = Search { wishes: edited, locks: [], deals: [deal] }
  search.set(:rent, 2400)
  search.set(:commute, 50)
  expect search.deals == [Deal { from: Terms { ..wanted, commute: 50 }, to: search.wishes }]
}

fn loosened(terms: Terms, wish: Wish, steps: Int) -> Terms {
  var changed = terms
  changed.set(
    wish,
    terms.at(wish) + i32(if wish is :rooms | :area | :pets { -steps } else { steps }),
  )
  changed
}

// README.md's rule, for what each deal concedes on a wish that's made this much looser.
fn nudged(concessions: [Int], steps: Int) -> List<Int> {
  var sizes: List<Int> = concessions
  for _ in 0..steps.abs() {
    latest = sizes.find_last_where(size => size > 0) else break
    sizes[latest] += if steps > 0 { 1 } else { -1 }
  }

  sizes
}

type Concession = Int where 0 <= it <= 2
type Nudge = Int where -8 <= it <= 3

test "concessions grow and shrink from the latest back" (
  wish: Wish,
  asked: List<(Concession, Concession)>,
  nudges: List<Nudge>,
) {
  other = if wish == :rent { Wish.area } else { Wish.rent }
  struck = asked.filter(it => it != (0, 0))
  var search = Search(wanted, [])
  for (size, other_size) in struck {
    to = loosened(loosened(search.wishes, wish, size), other, other_size)
    expect search.accept(Bargain { from: search.wishes, to, added: [] })
  }

  var sizes: List<Int> = struck.map(it => Int(it.0))
  for steps in nudges {
    search.set(wish, loosened(search.wishes, wish, steps).at(wish))
    sizes = nudged(sizes, steps)
  }

  for at, (_, other_size) in reverse struck {
    if sizes[at] == 0 and other_size == 0 { continue }
    from = loosened(loosened(search.wishes, wish, -sizes[at]), other, -other_size)
    expect search.deals.last() == Deal { from, to: search.wishes }
    search.undo()
    expect search.wishes == from
  }

  expect search.deals.is_empty()
}

test "a wish and its limit stop at each other, whichever way the wish bends" {
  wish = Wish.all[each(0..6)]
  (stricter, limit) = (loosened(wanted, wish, -1), loosened(wanted, wish, 2))
  var search = Search(wanted, [])
  search.set_limit(wish, stricter.at(wish))
  expect search.limits.at(wish) == wanted.at(wish)

  search.set_limit(wish, limit.at(wish))
  expect search.accept(Bargain { from: wanted, to: loosened(wanted, wish, 1), added: [] })
  search.set(wish, loosened(wanted, wish, 3).at(wish))
  expect search.wishes == limit and search.deals == [Deal { from: wanted, to: limit }]
  search.undo()
  expect search.limits.at(wish) == limit.at(wish)
  search.set_limit(wish, none)
  expect search == Search(wanted, [])
}

test "a bargain may reach a limit, but not pass it" {
  var search = Search(wanted, [])
  search.set_limit(:rent, 1539)
  expect not search.accept(first_offer)
  search.set_limit(:rent, 1540)
  expect search.accept(first_offer)
}

test "a locked wish's limit can't be added, changed or removed" {
  var search = Search(wanted, [:area])
  search.set_limit(:rent, 1650)
  search.toggle_lock(:rent)
  search.set_limit(:area, 600)
  search.set_limit(:rent, 1700)
  search.set_limit(:rent, none)
  expect search.limits == Limits { rent: 1650 }
}
