// Makes up the city's homes, the same ones on every visit.
import random { Rng }
import ./city { District, Workplace, district_at, is_buildable }
import ./home { Home, Point }
import ./terms { Terms }

pub const home_count = 640

// Each home comes free once in this many days. So its date stays put until that has passed, and
// the listings never run out.
pub const relisting_days = 91

const lot_size = 12

const street_names: List<Text> = [
  "Alder", "Anchor", "Baker", "Beacon", "Canal", "Cedar", "Chapel", "Cooper", "Elm", "Ferry",
  "Foundry", "Garnet", "Hazel", "Heron", "Juniper", "Lantern", "Larch", "Maple", "Mercer",
  "Orchard", "Pilot", "Quarry", "Rowan", "Sparrow", "Tanner", "Union", "Walnut", "Willow",
]

const street_kinds: List<Text> = ["St", "Ave", "Lane", "Row", "Road"]

// The homes as they are today, for someone who commutes to this workplace. A home's id is its place
// in the list.
pub fn listings(workplace: Workplace, today: i32) -> List<Home> {
  var rng = random.new(7)
  var homes = List<Home>()
  for id, place in choose_lots(edit rng) {
    district = district_at(place)
    rooms = pick(edit rng, [0, 0, 1, 1, 1, 1, 2, 2, 2, 2, 2, 3, 3, 4])
    area = about(edit rng, 390 + 225 * rooms, percent: 22)
    rent =
      about(edit rng, (520 + area * 5 / 4 + 90 * rooms) * district.price_percent / 100, percent: 12)
    terms = Terms {
      rent: i32(rent),
      rooms: i32(rooms),
      area: i32(area),
      commute: i32(workplace.minutes_from(place)),
      pets: i32(pick(edit rng, [0, 0, 0, 1, 1, 2, 2, 3, 3])),
      move_in: today + i32((rng.below(relisting_days) - today).floor_mod(relisting_days)),
    }

    // No two homes have the same number, so an address names just one.
    address = "{id + 1} {pick(edit rng, street_names)} {pick(edit rng, street_kinds)}"
    homes.push(Home { id, terms, address, district: district.label, place })
  }

  homes
}

// A different lot for each home. They cluster round the districts' centers.
fn choose_lots(edit rng: Rng) -> List<Point> {
  var lots = Set<Point>()
  while lots.size < home_count {
    district = pick(edit rng, District.all)
    place = Point { x: lot_near(edit rng, district.x), y: lot_near(edit rng, district.y) }
    if is_buildable(place) { lots.add(place) }
  }

  lots.into_list()
}

fn lot_near(edit rng: Rng, center: Int) -> Int {
  (center / lot_size + rng.below(9) - rng.below(9)) * lot_size
}

// A multiple of ten that's within some percent of the typical amount.
fn about(edit rng: Rng, typical: Int, percent: Int = 10) -> Int {
  typical * (100 - percent + rng.below(2 * percent + 1)) / 1000 * 10
}

fn pick<T: Copy>(edit rng: Rng, choices: [T]) -> T { choices[rng.below(choices.size)] }
