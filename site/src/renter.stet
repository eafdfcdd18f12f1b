import json { Json }
import ./advice { count_within_reach }
import ./bargain { Bargain }
import ./city { Workplace }
import ./home { Home }
import ./offers { offers }
import ./search { Search }
import ./terms { Terms, Wish }

// How many homes someone would like to choose from. With fewer, they're offered bargains.
pub type Goal = Int where 1 <= it <= 20

// All that a renter has told the page.
pub data Renter { search: Search, workplace: Workplace, goal: Goal = 5 }
pub Renter is Json

// The claims in app.stet make this the only way to change a renter's workplace.
pub fn Renter.set_workplace(edit self, chosen: Workplace) { @workplace = chosen }

// Whether both ask the same of this wish, and both or neither have locked it.
pub fn Renter.agrees_on(self, wish: Wish, other: Renter) -> Bool {
  @search.wishes.at(wish) == other.search.wishes.at(wish)
    and @search.locks.has(wish) == other.search.locks.has(wish)
    and (wish != :commute or @workplace == other.workplace)
}

pub fn Renter.bargains(self, homes: [Home]) -> List<Bargain> { offers(homes, @search, @goal) }

// How many of the homes their locks and limits leave, if that's fewer than they'd like.
pub fn Renter.too_few_left(self, homes: [Home]) -> Int? {
  possible = count_within_reach(homes, @search)
  if possible < @goal { possible } else { none }
}

// Renters to start from. Each asks for more than the city has.
pub table Example | label: Str {
  couple          | "A couple with a cat"
  student         | "A student"
  family          | "A family with a dog"
  newcomer        | "A newcomer in a hurry"
}

pub fn Example.renter(self, today: i32) -> Renter {
  match self {
    :couple => {
      wishes = Terms { rent: 1500, rooms: 2, area: 850, commute: 25, pets: 1, move_in: today + 30 }
      Renter { search: Search(wishes, [:pets]), workplace: :city_hall }
    }
    :student => {
      wishes = Terms { rent: 1050, rooms: 1, area: 520, commute: 20, pets: 0, move_in: today + 21 }
      Renter { search: Search(wishes, [:rent]), workplace: :university }
    }
    :family => {
      wishes = Terms { rent: 1800, rooms: 3, area: 1100, commute: 25, pets: 3, move_in: today + 42 }
      Renter { search: Search(wishes, [:rooms, :pets]), workplace: :hospital }
    }
    :newcomer => {
      wishes = Terms { rent: 1400, rooms: 1, area: 650, commute: 20, pets: 0, move_in: today + 10 }
      Renter { search: Search(wishes, [:move_in]), workplace: :harbor }
    }
  }
}
