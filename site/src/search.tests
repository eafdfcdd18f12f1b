import ./samples { wanted }

const dearer_and_later = Terms { ..wanted, rent: 1540, move_in: 107 }
const first_offer = Bargain { from: wanted, to: dearer_and_later, added: [] }

test "deals are undone from the latest back" {
  var search = Search(wanted, [])
  smaller = Terms { ..dearer_and_later, area: 600 }
  expect search.accept(first_offer)
  expect search.accept(Bargain { from: dearer_and_later, to: smaller, added: [] })
  expect search.wishes == smaller
  search.undo()
  expect search.wishes == dearer_and_later
  search.undo()
  search.undo()
  expect search == Search(wanted, [])
}

test "a bargain is refused a second time, or once one of its wishes is locked" {
  var search = Search(wanted, [:move_in])
  expect not search.accept(first_offer)
  search.toggle_lock(:move_in)
  expect search.accept(first_offer)
  expect not search.accept(first_offer)
}

test "a locked wish can't be set" {
  var search = Search(wanted, [:rent])
  search.set(:rent, 2000)
  expect search.wishes == wanted
}

test "undo doesn't loosen a wish that was tightened and locked after the deal" {
  var search = Search(wanted, [])
  expect search.accept(first_offer)
  search.set(:rent, 1400)
  search.toggle_lock(:rent)
  search.undo()
  expect search.wishes == Terms { ..wanted, rent: 1400 }
}

test "a deal is forgotten once all that it conceded has been set by hand" {
  var search = Search(wanted, [])
  expect search.accept(first_offer)
  search.set(:rent, 1600)
  search.set(:move_in, 107)
  expect search.deals.size == 1
  search.set(:move_in, 110)
  expect search.deals.is_empty()
}
