// Why the listed bargains are the smallest, and why none of them undercuts another.
part of offers

spec fn addable_terms(homes: [Home], search: Search) -> [Terms] {
  addable(homes, search).map(home => home.terms)
}

// Bounds that are allowed add only addable homes.
proof fn adds_only_addable(bounds: Terms, homes: [Home], search: Search) {
  require is_allowed(bounds, search)
  claim matching(homes, bounds).size
    == matching(homes, search.wishes).size + admitted(addable_terms(homes, search), bounds)

  if homes.size > 0 { adds_only_addable(bounds, homes[..homes.size - 1], search) }
}

// If the bounds are allowed and add a home, a listed bargain adds as many and asks no more.
spec fn is_covered(bounds: Terms, listed: [Bargain], homes: [Home], search: Search) -> Bool {
  total = matching(homes, bounds).size
  if is_allowed(bounds, search) and total > matching(homes, search.wishes).size {
    any offer in listed {
      bounds.admits(offer.to) and matching(homes, offer.to).size == total
    }
  }
}

// Bounds that passed a limit could stop at it instead, with less strain and the same homes.
proof fn gentlest_is_within_limits(bounds: Terms, homes: [Terms], search: Search, count: Int) {
  require every home in homes { search.limits.allow(home) }
  require is_gentlest(bounds, search.wishes, homes, search.locks, count)
  claim search.limits.allow(bounds)

  stopped = Terms {
    rent: search.limits.stop(:rent, bounds.rent),
    rooms: search.limits.stop(:rooms, bounds.rooms),
    area: search.limits.stop(:area, bounds.area),
    commute: search.limits.stop(:commute, bounds.commute),
    pets: search.limits.stop(:pets, bounds.pets),
    move_in: search.limits.stop(:move_in, bounds.move_in),
  }

  prove is_way(stopped, search.wishes, homes, search.locks, count)
}

// The bounds are the gentlest that admit `count` of the addable homes.
spec fn adds_gentlest(bounds: Terms, homes: [Home], search: Search, count: Int) -> Bool {
  is_gentlest(bounds, search.wishes, addable_terms(homes, search), search.locks, count)
}

proof fn gentlest_is_listed(
  proposed: [Terms],
  listed: [Bargain],
  homes: [Home],
  search: Search,
  count: Int,
) {
  require count >= 1
  require any bounds in proposed { adds_gentlest(bounds, homes, search, count) }
  require every bounds in proposed { is_covered(bounds, listed, homes, search) }

  claim any offer in listed {
    is_smallest(offer, homes, search, matching(homes, search.wishes).size + count)
  }

  if proposed.first_where(it => adds_gentlest(it, homes, search, count)) is some(bounds) {
    gentlest_is_within_limits(bounds, addable_terms(homes, search), search, count)
    adds_only_addable(bounds, homes, search)
    if listed.first_where(
      it => bounds.admits(it.to) and matching(homes, it.to).size == matching(homes, bounds).size
    ) is some(offer) {
      gentlest_is_smallest(bounds, offer, homes, search, count)
    }
  }
}

proof fn gentlest_is_smallest(
  bounds: Terms,
  offer: Bargain,
  homes: [Home],
  search: Search,
  count: Int,
) {
  spec total = matching(homes, search.wishes).size + count

  require adds_gentlest(bounds, homes, search, count)
  require bounds.admits(offer.to) and matching(homes, offer.to).size >= total

  claim is_smallest(offer, homes, search, total)

  prove every rival: Terms {
    if is_allowed(rival, search) and matching(homes, rival).size >= total {
      is_way(rival, search.wishes, addable_terms(homes, search), search.locks, count)
    }
  } by {
    adds_only_addable(rival, homes, search)
  }
}

// Every offer adds a home, so the gentlest of them is as small as any that's listed.
proof fn first_is_smallest(listed: [Bargain], homes: [Home], search: Search) {
  spec total = matching(homes, search.wishes).size + 1

  require any offer in listed { is_smallest(offer, homes, search, total) }
  require every offer in listed {
    is_fair(offer, homes, search)
      and strain(search.wishes, listed[0].to) <= strain(search.wishes, offer.to)
  }

  claim is_smallest(listed[0], homes, search, total)
}

proof fn none_is_undercut(listed: [Bargain], homes: [Home], search: Search) {
  require every offer in listed { is_fair(offer, homes, search) }
  claim every offer in listed {
    every other in listed { not undercuts(other, offer) }
  } by {
    tight_is_not_undercut(other, offer)
  }
}

// If the rival asked less on some wish, it would lose the home that needs all of that concession.
proof fn tight_is_not_undercut(rival: Bargain, offer: Bargain) {
  require is_tight(offer) and rival.from == offer.from and rival.to.admits(rival.from)
  require every home in rival.added { rival.to.admits(home.terms) }
  claim not undercuts(rival, offer)
}
