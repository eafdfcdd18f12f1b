// Why each shortcut in the hunt is safe.
part of gentlest

// Bounds that spare the held wishes lose nothing if the homes out of reach are dropped.
proof fn admits_only_reachable(bounds: Terms, wishes: Terms, homes: [Terms], held: [Wish]) {
  require spares(bounds, wishes, held)
  claim admitted(homes.filter(home => wishes.can_reach(home, held)), bounds)
    == admitted(homes, bounds)

  if homes.size > 0 {
    admits_only_reachable(bounds, wishes, homes[..homes.size - 1], held)
  }
}

// These bounds give up every wish that isn't held.
spec fn loosest(wishes: Terms, held: [Wish]) -> Terms {
  (low, high) = (i32.min_value(), i32.max_value())
  Terms {
    rent: if held.has(:rent) { wishes.rent } else { high },
    rooms: if held.has(:rooms) { wishes.rooms } else { low },
    area: if held.has(:area) { wishes.area } else { low },
    commute: if held.has(:commute) { wishes.commute } else { high },
    pets: if held.has(:pets) { wishes.pets } else { low },
    move_in: if held.has(:move_in) { wishes.move_in } else { high },
  }
}

// So if enough homes are within reach, there is a way for the hunt to find.
proof fn loosest_admits_all(wishes: Terms, homes: [Terms], held: [Wish]) {
  claim is_way(
    loosest(wishes, held),
    wishes,
    homes,
    held,
    homes.count(home => wishes.can_reach(home, held)),
  )
}

proof fn looser_is_harder(wishes: Terms, bounds: Terms) {
  claim every looser: Terms {
    if looser.admits(bounds) { strain(wishes, bounds) <= strain(wishes, looser) }
  }
}

// A rival that's gentler than the best so far loses nothing if the hopeless homes are dropped.
proof fn rivals_admit_only_hopeful(hunt: Hunt, bounds: Terms, homes: [Terms], hopeful: [Terms]) {
  require hopeful
    == homes.filter(home => strain(hunt.wishes, bounds.loosened_for(home)) < hunt.best_strain)
  claim every rival: Terms {
    if beats(rival, hunt, bounds, homes) { admitted(hopeful, rival) == admitted(homes, rival) }
  } by {
    prove every home in homes {
      if rival.admits(home) {
        strain(hunt.wishes, bounds.loosened_for(home)) < hunt.best_strain
      }
    } by {
      looser_is_harder(hunt.wishes, bounds.loosened_for(home))
    }
  }
}

spec fn is_nearest_first(homes: [Terms], bounds: Terms, wish: Wish) -> Bool {
  every later in 0..homes.size {
    every earlier in 0..later {
      bounds.gap(homes[earlier], wish) <= bounds.gap(homes[later], wish)
    }
  }
}

// If one home asks too much of a rival on this wish, so do all those after it.
proof fn rivals_admit_only_nearer(bounds: Terms, wish: Wish, nearest: [Terms], at: Int) {
  require is_nearest_first(nearest, bounds, wish) and 0 <= at <= nearest.size
  claim every rival: Terms {
    admitted(nearest[..at], rival) <= min(at, admitted(nearest, rival))
  }

  claim every rival: Terms {
    if at == nearest.size or rival.gap(nearest[at], wish) > 0 {
      admitted(nearest, rival) == admitted(nearest[..at], rival)
    }
  }
}
