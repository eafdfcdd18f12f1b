// Which bargains the page lists. The brief's rules about bargains are claimed here.
import ./bargain { Bargain, is_honest, is_tight }
import ./gentlest { admitted, alternatives, is_gentlest, is_way, spares, strain }
import ./home { Home, matching }
import ./limits { Limits }
import ./terms { Terms, Wish }

part proofs/offers

const bargains_per_size = 3

// The homes that don't match, but that some bargain could add. With the matches, they're all the
// homes within reach.
pub fn addable(homes: [Home], wishes: Terms, locks: [Wish], limits: Limits) -> List<Home> {
  claim if limits.allow(wishes) {
    result.size + matching(homes, wishes).size == homes.count(
      home => limits.allow(home.terms) and locks.all(wish => wishes.gap(home.terms, wish) <= 0)
    )
  }

  homes.filter(
    home => not wishes.admits(home.terms)
      and wishes.can_reach(home.terms, locks)
      and limits.allow(home.terms)
  )
}

// The bargains for someone who'd like `goal` homes to choose from, gentlest first.
pub fn offers(
  homes: [Home],
  wishes: Terms,
  locks: [Wish],
  limits: Limits,
  goal: Size,
) -> List<Bargain> {
  proved require limits.allow(wishes)
  claim every offer in result { is_fair(offer, homes, wishes, locks, limits) }
  claim every offer in result {
    every other in result { not undercuts(other, offer) }
  }

  // Nobody is left without an offer, unless they have enough homes, or their locks and limits allow
  // no more.
  claim result.is_empty()
    == (matching(homes, wishes).size >= goal or addable(homes, wishes, locks, limits).is_empty())

  // The first is the smallest concession that adds a home. Another, or the same one, is the
  // smallest that reaches the goal, or gets as near as the locks and limits allow.
  spec now = matching(homes, wishes).size
  spec target = min(goal, now + addable(homes, wishes, locks, limits).size)
  claim result.is_empty() or is_smallest(result[0], homes, locks, limits, now + 1)
  claim result.is_empty()
    or any offer in result { is_smallest(offer, homes, locks, limits, target) }

  // The list is short and in order, and has no bargain twice.
  claim result.size <= 7 and is_gentlest_first(result, wishes) and are_distinct(result)

  missing = goal - matching(homes, wishes).size
  if missing <= 0 { return [] }
  candidates = addable(homes, wishes, locks, limits)
  nearest = candidates.min_by(home => strain(wishes, home.terms)) else return []

  var listed: List<Bargain> = [Bargain.within(wishes.loosened_for(nearest.terms), wishes, homes)]
  proposed = proposals(candidates.map(home => home.terms), wishes, locks, missing)
  for at, bounds in proposed {
    invariant every offer in listed { is_fair(offer, homes, wishes, locks, limits) }
    invariant every done in proposed[..at] {
      is_covered(done, listed, homes, wishes, locks, limits)
    }

    // Each proposal adds one new bargain at most.
    invariant 1 <= listed.size <= at + 1 and are_distinct(listed)

    if not bounds.admits(wishes) or not wishes.can_reach(bounds, locks) { continue }
    if not limits.allow(bounds) { continue }
    offer = Bargain.within(bounds, wishes, homes)
    if not offer.added.is_empty() and listed.all(other => other.to != offer.to) {
      listed.push(offer)
    }
  }

  proof gentlest_is_listed(proposed, listed, homes, wishes, locks, limits, 1)
  proof gentlest_is_listed(
    proposed,
    listed,
    homes,
    wishes,
    locks,
    limits,
    min(missing, candidates.size),
  )
  sort_gentlest_first(edit listed, wishes)
  prove every offer in listed { is_fair(offer, homes, wishes, locks, limits) }
  proof first_is_smallest(listed, homes, wishes, locks, limits)
  proof none_is_undercut(listed, homes, wishes, locks, limits)
  listed
}

fn sort_gentlest_first(edit listed: List<Bargain>, wishes: Terms) {
  claim is_permutation(listed, old listed)
  claim is_gentlest_first(listed, wishes)
  claim if are_distinct(old listed) { are_distinct(listed) }

  listed.sort_by(offer => strain(wishes, offer.to))
}

// A few of the smallest steps there are, and a few ways to bring back all the homes that are
// missing.
fn proposals(homes: [Terms], wishes: Terms, locks: [Wish], missing: Int) -> List<Terms> {
  proved require missing >= 1
    and homes.count(home => wishes.can_reach(home, locks)) == homes.size >= 1
  claim result.size <= 6
  claim any bounds in result { is_gentlest(bounds, wishes, homes, locks, 1) }
  claim any bounds in result {
    is_gentlest(bounds, wishes, homes, locks, min(missing, homes.size))
  }

  alternatives(wishes, homes, locks, 1, bargains_per_size)
    + alternatives(wishes, homes, locks, min(missing, homes.size), bargains_per_size)
}

pub spec fn is_fair(
  offer: Bargain,
  homes: [Home],
  wishes: Terms,
  locks: [Wish],
  limits: Limits,
) -> Bool {
  offer.from == wishes
    and offer.added.size > 0
    and is_honest(offer, homes)
    and is_tight(offer)
    and limits.allow(offer.to)
    and every wish in locks { offer.to.at(wish) == wishes.at(wish) }
}

// The offer leaves `total` homes or more. No other way to loosen the unlocked wishes within their
// limits, listed or not, does that with less strain.
spec fn is_smallest(
  offer: Bargain,
  homes: [Home],
  locks: [Wish],
  limits: Limits,
  total: Int,
) -> Bool {
  opaque

  matching(homes, offer.to).size >= total and every rival: Terms {
    if rival.admits(offer.from)
        and spares(rival, offer.from, locks)
        and limits.allow(rival)
        and matching(homes, rival).size >= total {
      strain(offer.from, offer.to) <= strain(offer.from, rival)
    }
  }
}

spec fn is_gentlest_first(listed: [Bargain], wishes: Terms) -> Bool {
  every later in 0..listed.size {
    every earlier in 0..later {
      strain(wishes, listed[earlier].to) <= strain(wishes, listed[later].to)
    }
  }
}

spec fn are_distinct(listed: [Bargain]) -> Bool {
  every later in 0..listed.size {
    every earlier in 0..later { listed[earlier].to != listed[later].to }
  }
}

// `rival` brings back the same homes, while asking less on some wish and no more on any.
spec fn undercuts(rival: Bargain, offer: Bargain) -> Bool {
  rival.added == offer.added
    and (any wish: Wish {
      rival.from.gap(rival.to, wish) < offer.from.gap(offer.to, wish)
    })
    and (every wish: Wish {
      rival.from.gap(rival.to, wish) <= offer.from.gap(offer.to, wish)
    })
}
