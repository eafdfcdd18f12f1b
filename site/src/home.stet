import ./terms { Terms }

// A place on the city's map.
pub data Point { x: Int, y: Int }

pub data Home {
  key id: Int,
  terms: Terms,
  address: Text = "",
  district: Text = "",
  place: Point = Point { x: 0, y: 0 },
}

// The homes that meet every wish.
pub fn matching(homes: [Home], wishes: Terms) -> List<Home> {
  homes.filter(home => wishes.admits(home.terms))
}
