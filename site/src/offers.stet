// Which bargains the page lists. The brief's rules about bargains are claimed here.
import ./bargain { Bargain, is_honest, is_tight }
import ./gentlest { admitted, alternatives, is_gentlest, is_way, spares, strain }
import ./home { Home, matching }
import ./search { Search, accepted }
import ./terms { Terms, Wish }

part proofs/offers

const bargains_per_size = 3

// The homes that don't match, but that some bargain could add. With the matches, they're all the
// homes within reach.
pub fn addable(homes: [Home], search: Search) -> List<Home> {
  claim result.size + matching(homes, search.wishes).size == homes.count(home => {
    search.limits.allow(home.terms)
      and search.locks.all(wish => search.wishes.gap(home.terms, wish) <= 0)
  })

  homes.filter(
    home => not search.wishes.admits(home.terms)
      and search.wishes.can_reach(home.terms, search.locks)
      and search.limits.allow(home.terms)
  )
}

// The bargains for someone who'd like `goal` homes to choose from, gentlest first.
pub fn offers(homes: [Home], search: Search, goal: Size) -> List<Bargain> {
  claim every offer in result { is_fair(offer, homes, search) }
  claim every offer in result {
    every other in result { not undercuts(other, offer) }
  }

  // Nobody is left without an offer, unless they have enough homes, or their locks and limits allow
  // no more.
  spec now = matching(homes, search.wishes).size
  claim result.is_empty() == (now >= goal or addable(homes, search).is_empty())

  // The first is the smallest concession that adds a home. Another, or the same one, is the
  // smallest that reaches the goal, or gets as near as the locks and limits allow.
  spec target = min(goal, now + addable(homes, search).size)
  claim result.is_empty() or is_smallest(result[0], homes, search, now + 1)
  claim result.is_empty() or any offer in result { is_smallest(offer, homes, search, target) }

  // The list is short and in order, and has no bargain twice.
  claim result.size <= 7 and is_gentlest_first(result, search.wishes) and are_distinct(result)

  wishes = search.wishes
  missing = goal - matching(homes, wishes).size
  if missing <= 0 { return [] }
  candidates = addable(homes, search)
  nearest = candidates.min_by(home => strain(wishes, home.terms)) else return []

  var listed: List<Bargain> = [Bargain.within(wishes.loosened_for(nearest.terms), wishes, homes)]
  proposed = proposals(candidates.map(home => home.terms), wishes, search.locks, missing)
  for at, bounds in proposed {
    invariant every offer in listed { is_fair(offer, homes, search) }
    invariant every done in proposed[..at] { is_covered(done, listed, homes, search) }

    // Each proposal adds one new bargain at most.
    invariant 1 <= listed.size <= at + 1 and are_distinct(listed)

    if not bounds.admits(wishes) or not wishes.can_reach(bounds, search.locks) { continue }
    if not search.limits.allow(bounds) { continue }
    offer = Bargain.within(bounds, wishes, homes)
    if not offer.added.is_empty() and listed.all(other => other.to != offer.to) {
      listed.push(offer)
    }
  }

  proof gentlest_is_listed(proposed, listed, homes, search, 1)
  proof gentlest_is_listed(proposed, listed, homes, search, min(missing, candidates.size))
  sort_gentlest_first(edit listed, wishes)
  prove every offer in listed { is_fair(offer, homes, search) }
  proof first_is_smallest(listed, homes, search)
  proof none_is_undercut(listed, homes, search)
  listed
}

// Any bargain that `offers` lists can be accepted. It then yields exactly the number of homes that
// it promised, which are those that it previewed and those that matched before.
pub proof fn keeps_its_promise(search: Search, offer: Bargain, homes: [Home]) {
  require is_fair(offer, homes, search)

  spec wishes = accepted(search, offer).wishes
  claim matching(homes, wishes).size == matching(homes, search.wishes).size + offer.added.size
  claim every home in homes {
    wishes.admits(home.terms) == (search.wishes.admits(home.terms) or offer.added.has(home))
  }
}

fn sort_gentlest_first(edit listed: List<Bargain>, wishes: Terms) {
  claim is_permutation(listed, old listed)
  claim is_gentlest_first(listed, wishes)
  claim if are_distinct(old listed) { are_distinct(listed) }

  listed.sort_by(offer => strain(wishes, offer.to))
}

// A few of the smallest steps there are, and a few ways to bring back all the homes that are
// missing.
fn proposals(homes: [Terms], wishes: Terms, locks: [Wish], missing: Int) -> List<Terms> {
  proved require missing >= 1
    and homes.count(home => wishes.can_reach(home, locks)) == homes.size >= 1
  claim result.size <= 6
  claim any bounds in result { is_gentlest(bounds, wishes, homes, locks, 1) }
  claim any bounds in result {
    is_gentlest(bounds, wishes, homes, locks, min(missing, homes.size))
  }

  alternatives(wishes, homes, locks, 1, bargains_per_size)
    + alternatives(wishes, homes, locks, min(missing, homes.size), bargains_per_size)
}

pub spec fn is_fair(offer: Bargain, homes: [Home], search: Search) -> Bool {
  offer.from == search.wishes
    and offer.added.size > 0
    and is_honest(offer, homes)
    and is_tight(offer)
    and search.limits.allow(offer.to)
    and every wish in search.locks { offer.to.at(wish) == search.wishes.at(wish) }
}

// The bounds loosen only the unlocked wishes, and only within their limits.
spec fn is_allowed(bounds: Terms, search: Search) -> Bool {
  bounds.admits(search.wishes)
    and spares(bounds, search.wishes, search.locks)
    and search.limits.allow(bounds)
}

// The offer leaves `total` homes or more. No other way that's allowed, listed or not, does that
// with less strain.
spec fn is_smallest(offer: Bargain, homes: [Home], search: Search, total: Int) -> Bool {
  opaque

  matching(homes, offer.to).size >= total and every rival: Terms {
    if is_allowed(rival, search) and matching(homes, rival).size >= total {
      strain(search.wishes, offer.to) <= strain(search.wishes, rival)
    }
  }
}

spec fn is_gentlest_first(listed: [Bargain], wishes: Terms) -> Bool {
  every later in 0..listed.size {
    every earlier in 0..later {
      strain(wishes, listed[earlier].to) <= strain(wishes, listed[later].to)
    }
  }
}

spec fn are_distinct(listed: [Bargain]) -> Bool {
  every later in 0..listed.size {
    every earlier in 0..later { listed[earlier].to != listed[later].to }
  }
}

// `rival` brings back the same homes, while asking less on some wish and no more on any.
spec fn undercuts(rival: Bargain, offer: Bargain) -> Bool {
  rival.added == offer.added
    and (any wish: Wish {
      rival.from.gap(rival.to, wish) < offer.from.gap(offer.to, wish)
    })
    and (every wish: Wish {
      rival.from.gap(rival.to, wish) <= offer.from.gap(offer.to, wish)
    })
}
