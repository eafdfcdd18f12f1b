// The six things that a renter can wish for, and what it means to meet or loosen each of them.
import json { Json }

pub table Wish | label: Str {
  rent         | "Rent"
  rooms        | "Bedrooms"
  area         | "Floor area"
  commute      | "Commute"
  pets         | "Pets"
  move_in      | "Moving date"
}

pub Wish is Json

// Its name in the middle of a sentence, as in "Lock floor area".
pub fn Wish.noun(self) -> Text { @label.lower_ascii() }

// Whether a renter gives up more with this amount than with the other.
pub fn Wish.is_looser(self, amount: Int, other: Int) -> Bool {
  if self is :rent | :commute | :move_in { amount > other } else { amount < other }
}

// An amount for each wish. It describes both what a renter asks for and what a home has.
pub data Terms {
  rent: i32,     // This is in dollars a month.
  rooms: i32,    // A studio has none.
  area: i32,     // This is in square feet.
  commute: i32,  // This is in minutes.
  pets: i32,     // 0 is no pets, 1 adds cats, 2 adds small dogs and 3 adds large dogs.
  move_in: i32,  // This is a day, counted from the start of 1970.
}

pub Terms is Json

pub fn Terms.at(self, wish: Wish) -> i32 {
  match wish {
    :rent => @rent
    :rooms => @rooms
    :area => @area
    :commute => @commute
    :pets => @pets
    :move_in => @move_in
  }
}

pub fn Terms.set(edit self, wish: Wish, amount: i32) {
  claim @at(wish) == amount
  claim every other: Wish { other == wish or @at(other) == old @at(other) }

  match wish {
    :rent => @rent = amount
    :rooms => @rooms = amount
    :area => @area = amount
    :commute => @commute = amount
    :pets => @pets = amount
    :move_in => @move_in = amount
  }
}

// The terms, with just this wish at the amount.
pub spec fn replaced(terms: Terms, wish: Wish, amount: i32) -> Terms {
  var changed = terms
  changed.set(wish, amount)
  changed
}

// How much a renter gives up on one wish by going from these terms to the others. It's negative
// if the others are better for them.
pub fn Terms.gap(self, other: Terms, wish: Wish) -> Int {
  rise = Int(other.at(wish)) - @at(wish)
  if wish is :rent | :commute | :move_in { rise } else { -rise }
}

// Whether a home with the other terms meets all of these wishes.
pub fn Terms.admits(self, other: Terms) -> Bool {
  claim result == every wish: Wish { @gap(other, wish) <= 0 }

  other.rent <= @rent
    and other.commute <= @commute
    and other.move_in <= @move_in
    and other.rooms >= @rooms
    and other.area >= @area
    and other.pets >= @pets
}

// These wishes, each loosened just enough to admit the other terms.
pub fn Terms.loosened_for(self, other: Terms) -> Terms {
  claim every wish: Wish { @gap(result, wish) == max(0, @gap(other, wish)) }

  Terms {
    rent: max(@rent, other.rent),
    rooms: min(@rooms, other.rooms),
    area: min(@area, other.area),
    commute: max(@commute, other.commute),
    pets: min(@pets, other.pets),
    move_in: max(@move_in, other.move_in),
  }
}

// Whether these wishes could admit the other terms without loosening any that are `held`.
pub fn Terms.can_reach(self, other: Terms, held: [Wish]) -> Bool {
  claim result == every wish in held { @loosened_for(other).at(wish) == @at(wish) }

  held.all(wish => @gap(other, wish) <= 0)
}

// The wishes that the other terms fall short of.
pub fn Terms.unmet_by(self, other: Terms) -> List<Wish> {
  claim every wish: Wish { result.has(wish) == (@gap(other, wish) > 0) }

  Wish.all.filter(wish => @gap(other, wish) > 0)
}
