import ./home { matching }
import ./samples { Nearby, homes_with, ids, wanted }

const street = homes_with([
  wanted,
  Terms { ..wanted, rent: 1540, area: 900, move_in: 107 },
  Terms { ..wanted, rent: 1540 },
  Terms { ..wanted, rent: 1550 },
  Terms { ..wanted, rent: 1400, pets: 0 },
])

expect prospect_of(street[0], street, Search(wanted, Wish.all)) == :matches

test "a home's bargain moves only the wishes that it falls short of, and counts every home" {
  :on_offer(offer) = prospect_of(street[1], street, Search(wanted, [:area])) else panic("no offer")
  expect offer.to == Terms { ..wanted, rent: 1540, move_in: 107 } and ids(offer.added) == [1, 2]
}

test "a home may reach a limit, but is ruled out by one that it's past, or by a lock" {
  var search = Search(wanted, [:pets])
  search.set_limit(:rent, 1540)
  expect prospect_of(street[1], street, search) is :on_offer(_)
  expect prospect_of(street[3], street, search) == :ruled_out([], [:rent])
  expect prospect_of(street[4], street, search) == :ruled_out([:pets], [])
  search.toggle_lock(:rent)
  expect prospect_of(street[3], street, search) == :ruled_out([:rent], [:rent])
}

test "a home's bargain does what copying its amounts by hand would, and can be undone" (
  market: List<Nearby>,
  locked: Wish?,
  limited: List<Wish>,
  farthest: Nearby,
) {
  homes = homes_with(market.map(it => it.terms()))
  var search = Search(wanted, [])
  for wish in limited { search.set_limit(wish, farthest.terms().at(wish)) }
  if locked is some(wish) { search.toggle_lock(wish) }

  for home in homes {
    var by_hand = copy search
    for wish in Wish.all {
      if wish.is_looser(home.terms.at(wish), wanted.at(wish)) {
        by_hand.set(wish, home.terms.at(wish))
      }
    }

    match prospect_of(home, homes, search) {
      :matches => expect matching(homes, wanted).has(home)
      :ruled_out(_, _) => expect not matching(homes, by_hand.wishes).has(home)
      :on_offer(offer) => {
        var changed = copy search
        expect changed.accept(offer) and changed.wishes == by_hand.wishes
        now = matching(homes, changed.wishes)
        expect now.has(home) and now.size == matching(homes, wanted).size + offer.added.size
        changed.undo()
        expect changed == search
      }
    }
  }
}
