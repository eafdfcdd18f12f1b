import ./terms { Terms }

// A place on the city's map.
pub data Point { x: Int, y: Int }

pub data Home {
  key id: Int,
  terms: Terms,
  address: Text = "",
  district: Text = "",
  place: Point = Point { x: 0, y: 0 },
}

// The homes that meet every wish.
pub fn matching(homes: [Home], wishes: Terms) -> List<Home> {
  // Most other claims count on this one, so it spells out each wish.
  claim result == homes.filter(home => {
    home.terms.rent <= wishes.rent
      and home.terms.rooms >= wishes.rooms
      and home.terms.area >= wishes.area
      and home.terms.commute <= wishes.commute
      and home.terms.pets >= wishes.pets
      and home.terms.move_in <= wishes.move_in
  })

  homes.filter(home => wishes.admits(home.terms))
}
