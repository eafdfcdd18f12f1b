import ./samples { Nearby, homes_with, wanted }

// Moves the limit a unit at a time, until it's past every home.
fn first_stretch_that_helps(homes: [Home], search: Search, wish: Wish) -> Stretch? {
  var to = try search.limits.at(wish), stretched = copy search
  for _ in 0..200 {
    to += if wish is :rooms | :area | :pets { -1 } else { 1 }
    stretched.set_limit(wish, to)
    gain = count_within_reach(homes, stretched) - count_within_reach(homes, search)
    if gain > 0 { return Stretch { wish, to, gain } }
  }

  none
}

test "the advice agrees with trying each stretch and each unlocking" (
  nearby: List<Nearby>,
  lock: Wish?,
  loosest: Nearby,
  with_limits: List<Wish>,
  wish: Wish,
) {
  homes = homes_with(nearby.map(it => it.terms()))
  var search = Search(wanted, Wish.all.filter(it => it == lock))
  for it in with_limits { search.set_limit(it, loosest.terms().at(it)) }
  expect smallest_stretch(homes, search, wish) == first_stretch_that_helps(homes, search, wish)

  locked = lock else return
  promised = count_within_reach(homes, search) + unlocking_gain(homes, search, locked)
  search.toggle_lock(locked)
  expect count_within_reach(homes, search) == promised
}
