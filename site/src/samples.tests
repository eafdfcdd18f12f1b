// Wishes and homes that several tests share.
import ./home { Home }
import ./limits { Limits }
import ./search { Search }
import ./terms { Terms, Wish }

pub const wanted = Terms { rent: 1500, rooms: 2, area: 700, commute: 30, pets: 1, move_in: 100 }

// Each home's id is its place in the list.
pub fn homes_with(all_terms: [Terms]) -> List<Home> {
  List.filled_by(all_terms.size, id => Home { id, terms: all_terms[id] })
}

pub fn ids(homes: [Home]) -> List<Int> { homes.map(home => home.id) }

// Generated homes differ from `wanted` by a few steps on each wish, so that they often tie.
pub type Steps = i32 where -1 <= it <= 2
pub data Nearby { rent: Steps, rooms: Steps, area: Steps, commute: Steps, pets: Steps, days: Steps }

pub fn Nearby.terms(self) -> Terms {
  Terms {
    rent: wanted.rent + 90 * @rent,
    rooms: wanted.rooms - @rooms,
    area: wanted.area - 70 * @area,
    commute: wanted.commute + 8 * @commute,
    pets: wanted.pets - @pets,
    move_in: wanted.move_in + 14 * @days,
  }
}

// Limits on some of `wanted`'s wishes, which let them bend just as far as this home needs.
pub fn Nearby.limits_on(self, limited: [Wish]) -> Limits {
  var limits = Limits {}
  for wish in limited {
    limits = limits.replacing(wish, wanted.loosened_for(@terms()).at(wish))
  }

  limits
}

pub fn search_with(wishes: Terms, locks: [Wish], limits: Limits) -> Search {
  var search = Search(wishes, [])

  // A locked wish's limit can't be set, so the locks come last.
  for wish in Wish.all { search.set_limit(wish, limits.at(wish)) }
  for wish in Wish.all.filter(it => locks.has(it)) { search.toggle_lock(wish) }
  expect search.limits == limits
  search
}
