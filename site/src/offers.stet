// Which bargains the page lists. The brief's rules about bargains are claimed here.
import ./bargain { Bargain, is_honest, is_tight }
import ./gentlest { alternatives, strain }
import ./home { Home, matching }
import ./terms { Terms, Wish }

const bargains_per_size = 3

// The homes that don't match, but that some bargain could bring back.
pub fn within_reach(homes: [Home], wishes: Terms, locks: [Wish]) -> List<Home> {
  claim result.size + matching(homes, wishes).size
    == homes.count(home => locks.all(wish => wishes.gap(home.terms, wish) <= 0))

  homes.filter(home => not wishes.admits(home.terms) and wishes.can_reach(home.terms, locks))
}

// The bargains for someone who'd like `goal` homes to choose from, gentlest first.
pub fn offers(homes: [Home], wishes: Terms, locks: [Wish], goal: Size) -> List<Bargain> {
  claim every offer in result { is_fair(offer, homes, wishes, locks) }
  claim every offer in result {
    every other in result { not undercuts(other, offer) }
  }

  // Nobody is left without an offer, unless they have enough homes or their locks allow no more.
  claim result.is_empty()
    == (matching(homes, wishes).size >= goal or within_reach(homes, wishes, locks).is_empty())

  missing = goal - matching(homes, wishes).size
  if missing <= 0 { return [] }
  reachable = within_reach(homes, wishes, locks)
  nearest = reachable.min_by(home => strain(wishes, home.terms)) else return []

  var listed: List<Bargain> = [Bargain.within(wishes.loosened_for(nearest.terms), wishes, homes)]
  for limits in proposals(reachable, wishes, locks, missing) {
    invariant every offer in listed { is_fair(offer, homes, wishes, locks) }

    if not limits.admits(wishes) or not wishes.can_reach(limits, locks) { continue }
    offer = Bargain.within(limits, wishes, homes)
    if not offer.added.is_empty() and listed.all(other => other.to != offer.to) {
      listed.push(offer)
    }
  }

  listed.sort_by(offer => strain(wishes, offer.to))
  prove every offer in listed {
    every other in listed { not undercuts(other, offer) }
  } by {
    tight_is_not_undercut(other, offer)
  }

  listed
}

// A few of the smallest steps there are, and a few ways to bring back all the homes that are
// missing.
fn proposals(reachable: [Home], wishes: Terms, locks: [Wish], missing: Int) -> List<Terms> {
  homes = reachable.map(home => home.terms)
  alternatives(wishes, homes, locks, 1, bargains_per_size)
    + alternatives(wishes, homes, locks, min(missing, homes.size), bargains_per_size)
}

pub spec fn is_fair(offer: Bargain, homes: [Home], wishes: Terms, locks: [Wish]) -> Bool {
  offer.from == wishes
    and offer.added.size > 0
    and is_honest(offer, homes)
    and is_tight(offer)
    and every wish in locks { offer.to.at(wish) == wishes.at(wish) }
}

// `rival` brings back the same homes, while asking less on some wish and no more on any.
spec fn undercuts(rival: Bargain, offer: Bargain) -> Bool {
  rival.added == offer.added
    and (any wish: Wish {
      rival.from.gap(rival.to, wish) < offer.from.gap(offer.to, wish)
    })
    and (every wish: Wish {
      rival.from.gap(rival.to, wish) <= offer.from.gap(offer.to, wish)
    })
}

// If the rival asked less on some wish, it would lose the home that needs all of that concession.
proof fn tight_is_not_undercut(rival: Bargain, offer: Bargain) {
  require is_tight(offer) and rival.from == offer.from and rival.to.admits(rival.from)
  require every home in rival.added { rival.to.admits(home.terms) }
  claim not undercuts(rival, offer)
}
