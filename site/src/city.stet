// The geography of Port Alder, which is made up.
import json { Json }
import ./home { Point }

pub const map_size = 600

pub table District | label: Str     | x: Int | y: Int | price_percent: Int {
  northfield       | "Northfield"   | 110    | 80     | 78
  college_hill     | "College Hill" | 290    | 110    | 102
  gull_point       | "Gull Point"   | 470    | 90     | 96
  the_mills        | "The Mills"    | 90     | 235    | 88
  old_town         | "Old Town"     | 320    | 240    | 130
  the_wharves      | "The Wharves"  | 450    | 350    | 118
  linden_park      | "Linden Park"  | 250    | 400    | 110
  brickyard        | "Brickyard"    | 95     | 500    | 76
  south_shore      | "South Shore"  | 380    | 520    | 90
}

pub table Workplace | label: Str       | x: Int | y: Int {
  city_hall         | "City Hall"      | 318    | 318
  university        | "the university" | 258    | 162
  harbor            | "the harbor"     | 462    | 414
  hospital          | "the hospital"   | 150    | 414
}

pub Workplace is Json

pub data Park { center: Point, radius: Int }

pub const parks: List<Park> = [
  Park { center: Point { x: 246, y: 474 }, radius: 40 },
  Park { center: Point { x: 402, y: 162 }, radius: 30 },
  Park { center: Point { x: 174, y: 162 }, radius: 26 },
]

pub fn river_y(x: Int) -> F64 { 292.0 + 38.0 * (F64(x) / 92.0).sin() }
pub fn coast_x(y: Int) -> F64 { 575.0 - F64(y) / 8.0 + 20.0 * (F64(y) / 48.0).sin() }

pub fn distance(a: Point, b: Point) -> F64 { F64((a.x - b.x).pow(2) + (a.y - b.y).pow(2)).sqrt() }

// Whether a place is on the map, and clear of the water and the parks.
pub fn is_buildable(place: Point) -> Bool {
  0 < place.x
    and 0 < place.y < map_size
    and F64(place.x) < coast_x(place.y) - 10.0
    and (F64(place.y) - river_y(place.x)).abs() > 17.0
    and parks.all(park => distance(place, park.center) > F64(park.radius + 6))
}

pub fn district_at(place: Point) -> District {
  District.all.min_by(it => distance(place, Point { x: it.x, y: it.y })) else panic("no districts")
}

// A commute is a walk at each end, and a ride in a straight line.
const walking_minutes = 5
const distance_per_minute = 8

pub fn Workplace.minutes_from(self, place: Point) -> Int {
  ride = distance(place, Point { x: @x, y: @y }).ceil().to_int() else panic("off the map")
  walking_minutes + ride.ceil_div(distance_per_minute)
}

// How far from work a home can be, for its commute to take no more than this.
pub fn commute_radius(minutes: Int) -> Int {
  max(0, minutes - walking_minutes) * distance_per_minute
}
