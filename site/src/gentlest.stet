// The search for the gentlest way to admit some homes. It only proposes bounds, which offers.stet
// turns into bargains.
import ./terms { Terms, Wish }

part proofs/gentlest

// What one unit of each concession is taken to be worth, in dollars a month. These only rank
// bargains, and are a matter of taste.
pub table dollars_per_unit(wish: Wish) -> Int {
  :rent    => 1
  :rooms   => 300
  :area    => 1
  :commute => 10
  :pets    => 250
  :move_in => 5
}

// Touching a wish at all has a cost, so that two real concessions beat five tiny ones.
pub const dollars_per_wish = 30

// How hard it is for a renter to go from their wishes to these bounds.
pub fn strain(wishes: Terms, bounds: Terms) -> Int {
  // These are the rates that README.md gives.
  claim result
    == worth(bounds.rent - wishes.rent, 1)
      + worth(wishes.rooms - bounds.rooms, 300)
      + worth(wishes.area - bounds.area, 1)
      + worth(bounds.commute - wishes.commute, 10)
      + worth(wishes.pets - bounds.pets, 250)
      + worth(bounds.move_in - wishes.move_in, 5)

  Wish.all.sum(wish => {
    gap = wishes.gap(bounds, wish)
    if gap > 0 { dollars_per_wish + gap * dollars_per_unit(wish) } else { 0 }
  })
}

spec fn worth(given_up: Int, rate: Int) -> Int {
  if given_up > 0 { 30 + given_up * rate } else { 0 }
}

// Up to `most` different ways to admit `count` of the homes, gentlest first. Each after the first
// is the gentlest that spares a wish which an earlier one loosened, so they're real alternatives.
pub fn alternatives(
  wishes: Terms,
  homes: [Terms],
  locks: [Wish],
  count: Int,
  most: Int,
) -> List<Terms> {
  claim result.is_empty() == (homes.count(home => wishes.can_reach(home, locks)) < count)
  claim result.is_empty() or is_gentlest(result[0], wishes, homes, locks, count)
  claim result.size <= max(most, 1)

  first = gentlest_bounds(wishes, homes, locks, count) else return []
  var found = List<Terms>()
  var waiting: List<(Terms, List<Wish>)> = [(first, locks)]
  while waiting.pop() is some((bounds, held)) {
    invariant found.size < max(most, 1)
    invariant if found.is_empty() {
      waiting.size == 1 and waiting[0].0 == first
    } else {
      found[0] == first
    }

    if not found.has(bounds) { found.push(bounds) }
    if found.size >= most { break }
    for spared in wishes.unmet_by(bounds) {
      more_held = held + [spared]
      other = gentlest_bounds(wishes, homes, more_held, count) else continue
      waiting.push((other, more_held))
    }

    waiting.sort_by(way => -strain(wishes, way.0))
  }

  found
}

// The bounds with the least strain that admit `count` of the homes, and loosen none of the `held`
// wishes. It's none if too few homes are within reach.
fn gentlest_bounds(wishes: Terms, homes: [Terms], held: [Wish], count: Int) -> Terms? {
  require count >= 1
  claim (result is none) == (homes.count(home => wishes.can_reach(home, held)) < count)
  claim if result is some(bounds) { is_gentlest(bounds, wishes, homes, held, count) }

  var hunt = Hunt { wishes, count }
  hunt.settle(
    Wish.all.filter(wish => not held.has(wish)),
    wishes,
    homes.filter(home => wishes.can_reach(home, held)),
  )
  prove every rival: Terms {
    if is_way(rival, wishes, homes, held, count) { hunt.best_strain <= strain(wishes, rival) }
  }

  proof loosest_admits_all(wishes, homes, held)
  proof if hunt.best is some(best) { admits_only_reachable(best, wishes, homes, held) }
  hunt.best
}

// The bounds admit `count` of the homes, tighten nothing, and leave the `held` wishes alone.
pub spec fn is_way(bounds: Terms, wishes: Terms, homes: [Terms], held: [Wish], count: Int) -> Bool {
  bounds.admits(wishes) and spares(bounds, wishes, held) and admitted(homes, bounds) >= count
}

// The bounds are such a way, and no other has less strain.
pub spec fn is_gentlest(
  bounds: Terms,
  wishes: Terms,
  homes: [Terms],
  held: [Wish],
  count: Int,
) -> Bool {
  is_way(bounds, wishes, homes, held, count) and every rival: Terms {
    if is_way(rival, wishes, homes, held, count) { strain(wishes, bounds) <= strain(wishes, rival) }
  }
}

pub spec fn spares(bounds: Terms, wishes: Terms, held: [Wish]) -> Bool {
  every wish in held { bounds.at(wish) == wishes.at(wish) }
}

pub spec fn admitted(homes: [Terms], bounds: Terms) -> Int {
  homes.count(home => bounds.admits(home))
}

// The rival widens the bounds to admit enough of the homes, and is gentler than the best so far.
spec fn beats(rival: Terms, hunt: Hunt, bounds: Terms, homes: [Terms]) -> Bool {
  rival.admits(bounds)
    and admitted(homes, rival) >= hunt.count
    and strain(hunt.wishes, rival) < hunt.best_strain
}

// The hunt is as it was, or has found something gentler by widening only the open wishes.
spec fn improves_on(
  hunt: Hunt,
  earlier: Hunt,
  open: [Wish],
  bounds: Terms,
  homes: [Terms],
) -> Bool {
  if hunt == earlier { return true }
  best = hunt.best else return false
  hunt.wishes == earlier.wishes
    and hunt.count == earlier.count
    and strain(hunt.wishes, best) == hunt.best_strain < earlier.best_strain
    and best.admits(bounds)
    and admitted(homes, best) >= hunt.count
    and every wish: Wish { open.has(wish) or best.at(wish) == bounds.at(wish) }
}

type Hunt { wishes: Terms, count: Int, best: Terms? = none, best_strain: Int = Int.max_value() }

// This is a branch and bound. It tries each useful amount for the first open wish, from the
// strictest on, and drops the homes that can't be part of anything gentler than the best so far.
fn Hunt.settle(edit self, open: [Wish], bounds: Terms, homes: [Terms]) {
  proved require @count >= 1
  proved require every home in homes {
    every wish: Wish { open.has(wish) or bounds.gap(home, wish) <= 0 }
  }

  claim improves_on(self, old self, open, bounds, homes)
  claim every rival: Terms { not beats(rival, self, bounds, homes) }

  hopeful = homes.filter(home => strain(@wishes, bounds.loosened_for(home)) < @best_strain)
  proof rivals_admit_only_hopeful(self, bounds, homes, hopeful)
  if hopeful.size < @count { return }
  wish = open.first() else {
    @best = bounds
    @best_strain = strain(@wishes, bounds)
    return
  }

  spec unsorted = hopeful
  nearest = hopeful.sorted_by(home => bounds.gap(home, wish))
  prove every rival: Terms {
    admitted(nearest, rival) == admitted(unsorted, rival) <= admitted(homes, rival)
  }

  proof rivals_admit_only_nearer(bounds, wish, nearest, @count - 1)
  for taken in @count..=nearest.size {
    invariant improves_on(self, old self, open, bounds, homes)

    // Any rival that's still gentler goes at least as far on this wish as this round does.
    invariant every rival: Terms {
      if beats(rival, self, bounds, homes) {
        taken <= nearest.size and rival.gap(nearest[taken - 1], wish) <= 0
      }
    }

    var wider = bounds
    wider.set(wish, bounds.loosened_for(nearest[taken - 1]).at(wish))

    // Any rival that still beats the best is at least as loose as this round.
    prove every rival: Terms {
      if beats(rival, self, bounds, homes) { rival.admits(wider) }
    }

    // So if this round is no gentler than the best, no such rival is left.
    proof looser_is_harder(@wishes, wider)
    if strain(@wishes, wider) >= @best_strain { break }

    // If the next home needs no more than this one, the next round covers both.
    if nearest.get(taken) is some(next) and wider.gap(next, wish) <= 0 { continue }
    @settle(open[1..], wider, nearest[..taken])
    proof rivals_admit_only_nearer(bounds, wish, nearest, taken)
  }
}
