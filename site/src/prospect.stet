// What it would take to have one particular home among the matches.
import ./bargain { Bargain }
import ./home { Home, matching }
import ./offers { is_fair }
import ./search { Search, accepted }
import ./terms { Terms, Wish, replaced }

// A home is ruled out by the locked wishes that it falls short of, and the limits that it's past.
pub type Prospect = matches | on_offer(Bargain) | ruled_out(locks: List<Wish>, limits: List<Wish>)

pub fn prospect_of(home: Home, homes: [Home], search: Search) -> Prospect {
  require homes.has(home)
  claim (result is :matches) == search.wishes.admits(home.terms)

  // The bargain keeps the rules of a listed one. It moves each wish that the home falls short of to
  // the home's own amount, and no other.
  claim if result is :on_offer(offer) {
    is_fair(offer, homes, search) and offer.added.has(home) and every wish: Wish {
      offer.to.at(wish)
        == if search.wishes.gap(home.terms, wish) > 0 {
          home.terms.at(wish)
        } else {
          search.wishes.at(wish)
        }
    }
  }

  // Only a lock or a limit stands in the way of a bargain, and each one that does is named.
  claim if result is :ruled_out(locks, limits) {
    locks.size + limits.size > 0 and every wish: Wish {
      locks.has(wish) == (search.locks.has(wish) and search.wishes.gap(home.terms, wish) > 0)
        and limits.has(wish)
          == not search.limits.allow(replaced(search.wishes, wish, home.terms.at(wish)))
    }
  }

  unmet = search.wishes.unmet_by(home.terms)
  if unmet.is_empty() { return :matches }
  locked = unmet.filter(wish => search.locks.has(wish))
  passed = unmet.filter(wish => search.limits.rule_out(wish, home.terms.at(wish)))
  if not locked.is_empty() or not passed.is_empty() { return :ruled_out(locked, passed) }
  :on_offer(Bargain.within(search.wishes.loosened_for(home.terms), search.wishes, homes))
}

// What a renter is left with once they've accepted a home's bargain.
pub proof fn brings_the_home(home: Home, homes: [Home], search: Search, offer: Bargain) {
  require homes.has(home) and prospect_of(home, homes, search) == :on_offer(offer)

  spec after = accepted(search, offer)
  claim matching(homes, after.wishes).has(home)
  claim matching(homes, after.wishes).size == matching(homes, search.wishes).size + offer.added.size

  // No wish has moved further than the home needs: any other way to have it gives up as much.
  claim every rival: Terms {
    if rival.admits(search.wishes) and rival.admits(home.terms) { rival.admits(after.wishes) }
  }

  // Undo puts back the wishes, and all the rest of the search.
  claim accepted_and_undone(search, offer) == some(search)
}

spec fn accepted_and_undone(search: Search, offer: Bargain) -> Search? {
  var changed = search
  if not changed.accept(offer) { return none }
  changed.undo()
  changed
}
