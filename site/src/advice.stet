// What each lock and limit costs, for a renter whom they leave too few homes.
import ./home { Home, matching }
import ./offers { addable }
import ./search { Search }
import ./terms { Terms, Wish }

part proofs/advice

// Moving one wish's limit `to` this amount brings `gain` more homes within reach.
pub data Stretch { wish: Wish, to: i32, gain: Int }

// How many homes would match if every unlocked wish were loosened as far as its limit allows.
pub fn count_within_reach(homes: [Home], search: Search) -> Int {
  claim result == homes.count(home => {
    search.limits.allow(home.terms)
      and search.locks.all(wish => search.wishes.gap(home.terms, wish) <= 0)
  })

  homes.count(
    home => search.wishes.can_reach(home.terms, search.locks) and search.limits.allow(home.terms)
  )
}

// How many homes unlocking the wish brings within reach. Its own limit still holds.
pub fn unlocking_gain(homes: [Home], search: Search, wish: Wish) -> Int {
  claim result
    == matching_or_addable(homes, unlocked(search, wish)) - matching_or_addable(homes, search)

  // This can't try the unlocking on a copy, since app.stet lets only a control call toggle_lock.
  others = search.locks.filter(other => other != wish)
  once_unlocked = homes.count(
    home => search.wishes.can_reach(home.terms, others) and search.limits.allow(home.terms)
  )
  once_unlocked - count_within_reach(homes, search)
}

// The smallest stretch of this wish's limit alone that brings another home within reach.
pub fn smallest_stretch(homes: [Home], search: Search, wish: Wish) -> Stretch? {
  claim if result is some(stretch) {
    stretch.wish == wish
      and stretch.gain > 0
      and matching_or_addable(homes, limited(search, wish, stretch.to))
        == matching_or_addable(homes, search) + stretch.gain
  }

  // No smaller stretch brings a home, and if there's no result, no stretch does.
  claim every amount: i32 {
    if matching_or_addable(homes, limited(search, wish, amount))
        > matching_or_addable(homes, search) {
      result is some(stretch) and not wish.is_looser(stretch.to, amount)
    }
  }

  // A stretch never adds or tightens a limit, nor touches a locked wish's.
  claim if result is some(stretch) {
    search.limits.rule_out(wish, stretch.to) and not search.locks.has(wish)
  }

  beyond = homes.filter(home => is_only_past(home.terms, search, wish))
  prove every amount: i32 {
    if matching_or_addable(homes, limited(search, wish, amount))
        > matching_or_addable(homes, search) {
      any home in beyond { not wish.is_looser(home.terms.at(wish), amount) }
    }
  } by {
    stretching_adds(homes, search, wish, amount)
  }

  nearest = try beyond.min_by(home => search.wishes.gap(home.terms, wish))
  to = nearest.terms.at(wish)
  proof stretching_adds(homes, search, wish, to)
  Stretch { wish, to, gain: beyond.count(home => home.terms.at(wish) == to) }
}

// Whether this wish's limit is all that keeps the home out of reach.
fn is_only_past(home: Terms, search: Search, wish: Wish) -> Bool {
  search.limits.rule_out(wish, home.at(wish))
    and search.limits.replacing(wish, none).allow(home)
    and search.wishes.can_reach(home, search.locks)
}

// The homes that match, and those that the bargains are drawn from.
spec fn matching_or_addable(homes: [Home], search: Search) -> Int {
  matching(homes, search.wishes).size + addable(homes, search).size
}

spec fn unlocked(search: Search, wish: Wish) -> Search {
  var changed = search
  if search.locks.has(wish) { changed.toggle_lock(wish) }
  changed
}

spec fn limited(search: Search, wish: Wish, amount: i32) -> Search {
  var changed = search
  changed.set_limit(wish, amount)
  changed
}
