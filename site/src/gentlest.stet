// The search for the gentlest way to admit some homes. It only proposes limits, which offers.stet
// turns into bargains.
import ./terms { Terms, Wish }

part proofs/gentlest

// What one unit of each concession is taken to be worth, in dollars a month. These only rank
// bargains, and are a matter of taste.
pub table dollars_per_unit(wish: Wish) -> Int {
  :rent    => 1
  :rooms   => 300
  :area    => 1
  :commute => 10
  :pets    => 250
  :move_in => 5
}

// Touching a wish at all has a cost, so that two real concessions beat five tiny ones.
pub const dollars_per_wish = 30

// How hard it is for a renter to go from their wishes to these limits.
pub fn strain(wishes: Terms, limits: Terms) -> Int {
  // These are the rates that README.md gives.
  claim result
    == worth(limits.rent - wishes.rent, 1)
      + worth(wishes.rooms - limits.rooms, 300)
      + worth(wishes.area - limits.area, 1)
      + worth(limits.commute - wishes.commute, 10)
      + worth(wishes.pets - limits.pets, 250)
      + worth(limits.move_in - wishes.move_in, 5)

  Wish.all.sum(wish => {
    gap = wishes.gap(limits, wish)
    if gap > 0 { dollars_per_wish + gap * dollars_per_unit(wish) } else { 0 }
  })
}

spec fn worth(given_up: Int, rate: Int) -> Int {
  if given_up > 0 { 30 + given_up * rate } else { 0 }
}

// Up to `most` different ways to admit `count` of the homes, gentlest first. Each after the first
// is the gentlest that spares a wish which an earlier one loosened, so they're real alternatives.
pub fn alternatives(
  wishes: Terms,
  homes: [Terms],
  locks: [Wish],
  count: Int,
  most: Int,
) -> List<Terms> {
  claim result.is_empty() == (homes.count(home => wishes.can_reach(home, locks)) < count)
  claim result.is_empty() or is_gentlest(result[0], wishes, homes, locks, count)
  claim result.size <= max(most, 1)

  first = gentlest_limits(wishes, homes, locks, count) else return []
  var found = List<Terms>()
  var waiting: List<(Terms, List<Wish>)> = [(first, locks)]
  while waiting.pop() is some((limits, held)) {
    invariant found.size < max(most, 1)
    invariant if found.is_empty() {
      waiting.size == 1 and waiting[0].0 == first
    } else {
      found[0] == first
    }

    if not found.has(limits) { found.push(limits) }
    if found.size >= most { break }
    for spared in wishes.unmet_by(limits) {
      more_held = held + [spared]
      other = gentlest_limits(wishes, homes, more_held, count) else continue
      waiting.push((other, more_held))
    }

    waiting.sort_by(way => -strain(wishes, way.0))
  }

  found
}

// The limits with the least strain that admit `count` of the homes, and loosen none of the `held`
// wishes. It's none if too few homes are within reach.
fn gentlest_limits(wishes: Terms, homes: [Terms], held: [Wish], count: Int) -> Terms? {
  require count >= 1
  claim (result is none) == (homes.count(home => wishes.can_reach(home, held)) < count)
  claim if result is some(limits) { is_gentlest(limits, wishes, homes, held, count) }

  var hunt = Hunt { wishes, count }
  hunt.settle(
    Wish.all.filter(wish => not held.has(wish)),
    wishes,
    homes.filter(home => wishes.can_reach(home, held)),
  )
  prove every rival: Terms {
    if is_way(rival, wishes, homes, held, count) { hunt.best_strain <= strain(wishes, rival) }
  }

  proof loosest_admits_all(wishes, homes, held)
  proof if hunt.best is some(best) { admits_only_reachable(best, wishes, homes, held) }
  hunt.best
}

// The limits admit `count` of the homes, tighten nothing, and leave the `held` wishes alone.
pub spec fn is_way(limits: Terms, wishes: Terms, homes: [Terms], held: [Wish], count: Int) -> Bool {
  limits.admits(wishes) and spares(limits, wishes, held) and admitted(homes, limits) >= count
}

// The limits are such a way, and no other has less strain.
pub spec fn is_gentlest(
  limits: Terms,
  wishes: Terms,
  homes: [Terms],
  held: [Wish],
  count: Int,
) -> Bool {
  is_way(limits, wishes, homes, held, count) and every rival: Terms {
    if is_way(rival, wishes, homes, held, count) { strain(wishes, limits) <= strain(wishes, rival) }
  }
}

pub spec fn spares(limits: Terms, wishes: Terms, held: [Wish]) -> Bool {
  every wish in held { limits.at(wish) == wishes.at(wish) }
}

pub spec fn admitted(homes: [Terms], limits: Terms) -> Int {
  homes.count(home => limits.admits(home))
}

// The rival widens the limits to admit enough of the homes, and is gentler than the best so far.
spec fn beats(rival: Terms, hunt: Hunt, limits: Terms, homes: [Terms]) -> Bool {
  rival.admits(limits)
    and admitted(homes, rival) >= hunt.count
    and strain(hunt.wishes, rival) < hunt.best_strain
}

// The hunt is as it was, or has found something gentler by widening only the open wishes.
spec fn improves_on(
  hunt: Hunt,
  earlier: Hunt,
  open: [Wish],
  limits: Terms,
  homes: [Terms],
) -> Bool {
  if hunt == earlier { return true }
  best = hunt.best else return false
  hunt.wishes == earlier.wishes
    and hunt.count == earlier.count
    and strain(hunt.wishes, best) == hunt.best_strain < earlier.best_strain
    and best.admits(limits)
    and admitted(homes, best) >= hunt.count
    and every wish: Wish { open.has(wish) or best.at(wish) == limits.at(wish) }
}

type Hunt { wishes: Terms, count: Int, best: Terms? = none, best_strain: Int = Int.max_value() }

// This is a branch and bound. It tries each useful amount for the first open wish, from the
// strictest on, and drops the homes that can't be part of anything gentler than the best so far.
fn Hunt.settle(edit self, open: [Wish], limits: Terms, homes: [Terms]) {
  proved require @count >= 1
  proved require every home in homes {
    every wish: Wish { open.has(wish) or limits.gap(home, wish) <= 0 }
  }

  claim improves_on(self, old self, open, limits, homes)
  claim every rival: Terms { not beats(rival, self, limits, homes) }

  hopeful = homes.filter(home => strain(@wishes, limits.loosened_for(home)) < @best_strain)
  proof rivals_admit_only_hopeful(self, limits, homes, hopeful)
  if hopeful.size < @count { return }
  wish = open.first() else {
    @best = limits
    @best_strain = strain(@wishes, limits)
    return
  }

  spec unsorted = hopeful
  nearest = hopeful.sorted_by(home => limits.gap(home, wish))
  prove every rival: Terms {
    admitted(nearest, rival) == admitted(unsorted, rival) <= admitted(homes, rival)
  }

  proof rivals_admit_only_nearer(limits, wish, nearest, @count - 1)
  for taken in @count..=nearest.size {
    invariant improves_on(self, old self, open, limits, homes)

    // Any rival that's still gentler goes at least as far on this wish as this round does.
    invariant every rival: Terms {
      if beats(rival, self, limits, homes) {
        taken <= nearest.size and rival.gap(nearest[taken - 1], wish) <= 0
      }
    }

    var wider = limits
    wider.set(wish, limits.loosened_for(nearest[taken - 1]).at(wish))

    // Any rival that still beats the best is at least as loose as this round.
    prove every rival: Terms {
      if beats(rival, self, limits, homes) { rival.admits(wider) }
    }

    // So if this round is no gentler than the best, no such rival is left.
    proof looser_is_harder(@wishes, wider)
    if strain(@wishes, wider) >= @best_strain { break }

    // If the next home needs no more than this one, the next round covers both.
    if nearest.get(taken) is some(next) and wider.gap(next, wish) <= 0 { continue }
    @settle(open[1..], wider, nearest[..taken])
    proof rivals_admit_only_nearer(limits, wish, nearest, taken)
  }
}
