// Wishes and homes that several tests share.
import ./home { Home }
import ./terms { Terms }

pub const wanted = Terms { rent: 1500, rooms: 2, area: 700, commute: 30, pets: 1, move_in: 100 }

// Each home's id is its place in the list.
pub fn homes_with(all_terms: [Terms]) -> List<Home> {
  List.filled_by(all_terms.size, id => Home { id, terms: all_terms[id] })
}

pub fn ids(homes: [Home]) -> List<Int> { homes.map(home => home.id) }
