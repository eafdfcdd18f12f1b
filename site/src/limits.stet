// How far each wish may bend.
import json { Json }
import ./terms { Terms, Wish }

// The loosest amount that a renter would ever accept, for each wish that has one.
pub data Limits {
  rent: i32? = none,
  rooms: i32? = none,
  area: i32? = none,
  commute: i32? = none,
  pets: i32? = none,
  move_in: i32? = none,
}

pub Limits is Json

pub fn Limits.at(self, wish: Wish) -> i32? {
  match wish {
    :rent => @rent
    :rooms => @rooms
    :area => @area
    :commute => @commute
    :pets => @pets
    :move_in => @move_in
  }
}

// These limits, with one of them set or removed.
pub fn Limits.replacing(self, wish: Wish, limit: i32?) -> Limits {
  claim every other: Wish {
    result.at(other) == if other == wish { limit } else { @at(other) }
  }

  match wish {
    :rent => Limits { ..self, rent: limit }
    :rooms => Limits { ..self, rooms: limit }
    :area => Limits { ..self, area: limit }
    :commute => Limits { ..self, commute: limit }
    :pets => Limits { ..self, pets: limit }
    :move_in => Limits { ..self, move_in: limit }
  }
}

// Whether the amount is past the wish's limit.
pub fn Limits.rule_out(self, wish: Wish, amount: Int) -> Bool {
  @at(wish) is some(limit) and wish.is_looser(amount, limit)
}

// Whether the terms pass none of the limits. They may reach them.
pub fn Limits.allow(self, terms: Terms) -> Bool {
  // The other claims about limits count on this one, so it spells out each wish.
  claim result
    == (terms.rent <= (@rent else terms.rent)
      and terms.rooms >= (@rooms else terms.rooms)
      and terms.area >= (@area else terms.area)
      and terms.commute <= (@commute else terms.commute)
      and terms.pets >= (@pets else terms.pets)
      and terms.move_in <= (@move_in else terms.move_in))

  Wish.all.all(wish => not @rule_out(wish, terms.at(wish)))
}

// The amount, or the wish's limit if it's past that.
pub fn Limits.stop(self, wish: Wish, amount: i32) -> i32 {
  if @at(wish) is some(limit) and wish.is_looser(amount, limit) { limit } else { amount }
}
