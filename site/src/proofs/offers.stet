// Why the listed bargains are the smallest, and why none of them undercuts another.
part of offers

spec fn addable_terms(homes: [Home], wishes: Terms, locks: [Wish], limits: Limits) -> [Terms] {
  addable(homes, wishes, locks, limits).map(home => home.terms)
}

// Every home that some bounds add is addable, if they respect the locks and limits.
proof fn adds_only_addable(
  bounds: Terms,
  homes: [Home],
  wishes: Terms,
  locks: [Wish],
  limits: Limits,
) {
  require bounds.admits(wishes) and spares(bounds, wishes, locks) and limits.allow(bounds)
  claim matching(homes, bounds).size
    == matching(homes, wishes).size + admitted(addable_terms(homes, wishes, locks, limits), bounds)

  if homes.size > 0 {
    adds_only_addable(bounds, homes[..homes.size - 1], wishes, locks, limits)
  }
}

// If the bounds respect the locks and limits and add a home, a listed bargain adds as many and asks
// no more.
spec fn is_covered(
  bounds: Terms,
  listed: [Bargain],
  homes: [Home],
  wishes: Terms,
  locks: [Wish],
  limits: Limits,
) -> Bool {
  if bounds.admits(wishes)
      and spares(bounds, wishes, locks)
      and limits.allow(bounds)
      and matching(homes, bounds).size > matching(homes, wishes).size {
    any offer in listed {
      bounds.admits(offer.to) and matching(homes, offer.to).size == matching(homes, bounds).size
    }
  }
}

// Bounds that passed a limit could stop at it instead, with less strain and the same homes.
proof fn gentlest_is_within_limits(
  bounds: Terms,
  wishes: Terms,
  homes: [Terms],
  locks: [Wish],
  limits: Limits,
  count: Int,
) {
  require limits.allow(wishes) and every home in homes { limits.allow(home) }
  require is_gentlest(bounds, wishes, homes, locks, count)
  claim limits.allow(bounds)

  stopped = Terms {
    rent: limits.stop(:rent, bounds.rent),
    rooms: limits.stop(:rooms, bounds.rooms),
    area: limits.stop(:area, bounds.area),
    commute: limits.stop(:commute, bounds.commute),
    pets: limits.stop(:pets, bounds.pets),
    move_in: limits.stop(:move_in, bounds.move_in),
  }

  prove is_way(stopped, wishes, homes, locks, count)
}

proof fn gentlest_is_listed(
  proposed: [Terms],
  listed: [Bargain],
  homes: [Home],
  wishes: Terms,
  locks: [Wish],
  limits: Limits,
  count: Int,
) {
  spec candidates = addable_terms(homes, wishes, locks, limits)

  require count >= 1 and limits.allow(wishes) and every offer in listed { offer.from == wishes }
  require any bounds in proposed { is_gentlest(bounds, wishes, candidates, locks, count) }
  require every bounds in proposed { is_covered(bounds, listed, homes, wishes, locks, limits) }

  claim any offer in listed {
    is_smallest(offer, homes, locks, limits, matching(homes, wishes).size + count)
  }

  if proposed.first_where(it => is_gentlest(it, wishes, candidates, locks, count)) is some(bounds) {
    gentlest_is_within_limits(bounds, wishes, candidates, locks, limits, count)
    adds_only_addable(bounds, homes, wishes, locks, limits)
    if listed.first_where(
      it => bounds.admits(it.to) and matching(homes, it.to).size == matching(homes, bounds).size
    ) is some(offer) {
      gentlest_is_smallest(bounds, offer, homes, locks, limits, count)
    }
  }
}

proof fn gentlest_is_smallest(
  bounds: Terms,
  offer: Bargain,
  homes: [Home],
  locks: [Wish],
  limits: Limits,
  count: Int,
) {
  spec total = matching(homes, offer.from).size + count

  require is_gentlest(
    bounds,
    offer.from,
    addable_terms(homes, offer.from, locks, limits),
    locks,
    count,
  )
  require bounds.admits(offer.to) and matching(homes, offer.to).size >= total

  claim is_smallest(offer, homes, locks, limits, total)

  prove every rival: Terms {
    if rival.admits(offer.from)
        and spares(rival, offer.from, locks)
        and limits.allow(rival)
        and matching(homes, rival).size >= total {
      is_way(rival, offer.from, addable_terms(homes, offer.from, locks, limits), locks, count)
    }
  } by {
    adds_only_addable(rival, homes, offer.from, locks, limits)
  }
}

// Every offer adds a home, so the gentlest of them is as small as any that's listed.
proof fn first_is_smallest(
  listed: [Bargain],
  homes: [Home],
  wishes: Terms,
  locks: [Wish],
  limits: Limits,
) {
  spec total = matching(homes, wishes).size + 1

  require any offer in listed { is_smallest(offer, homes, locks, limits, total) }
  require every offer in listed {
    is_fair(offer, homes, wishes, locks, limits)
      and strain(wishes, listed[0].to) <= strain(wishes, offer.to)
  }

  claim is_smallest(listed[0], homes, locks, limits, total)
}

proof fn none_is_undercut(
  listed: [Bargain],
  homes: [Home],
  wishes: Terms,
  locks: [Wish],
  limits: Limits,
) {
  require every offer in listed { is_fair(offer, homes, wishes, locks, limits) }
  claim every offer in listed {
    every other in listed { not undercuts(other, offer) }
  } by {
    tight_is_not_undercut(other, offer)
  }
}

// If the rival asked less on some wish, it would lose the home that needs all of that concession.
proof fn tight_is_not_undercut(rival: Bargain, offer: Bargain) {
  require is_tight(offer) and rival.from == offer.from and rival.to.admits(rival.from)
  require every home in rival.added { rival.to.admits(home.terms) }
  claim not undercuts(rival, offer)
}
