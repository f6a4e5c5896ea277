// The places on the hill that a rope can be tied to. Distances are in whole meters.

pub const width = 50
pub const height = 42

pub type Role = shop | landing | home

pub table Place | title: Str | role: Role | x: u8 | y: u8 {
  bakery        | "Bakery"   | :shop      | 12    | 2
  grocer        | "Grocer"   | :shop      | 34    | 2
  bruno         | "Bruno"    | :home      | 45    | 10
  well          | "Well"     | :landing   | 23    | 12
  ada           | "Ada"      | :home      | 5     | 14
  cleo          | "Cleo"     | :home      | 13    | 22
  chapel        | "Chapel"   | :landing   | 30    | 20
  dov           | "Dov"      | :home      | 45    | 24
  edda          | "Edda"     | :home      | 20    | 30
  finn          | "Finn"     | :home      | 40    | 32
  gita          | "Gita"     | :home      | 30    | 36
}

pub fn homes() -> List<Place> {
  Place.all.filter(place => place.role is :home).sorted_by(home => home.title)
}

// The straight distance between two places, rounded down.
pub fn distance(from: Place, to: Place) -> Int {
  across = Int(from.x) - to.x
  up = Int(from.y) - to.y
  (across * across + up * up).isqrt()
}

pub table Direction | x: Int | y: Int {
  left              | -1     | 0
  right             | 1      | 0
  up                | 0      | 1
  down              | 0      | -1
}

// The nearest place in a direction, preferring those that are straight ahead.
pub fn neighbor(from: Place, direction: Direction) -> Place? {
  candidates = Place.all.filter_map(place => {
    (x, y) = (Int(place.x) - from.x, Int(place.y) - from.y)
    ahead = x * direction.x + y * direction.y
    aside = (x * direction.y + y * direction.x).abs()
    if ahead > 0 and aside <= 2 * ahead { (place, 4 * ahead + 5 * aside) } else { none }
  })

  (nearest, _) = try candidates.min_by(((_, cost)) => cost)
  nearest
}

test "the arrows lead from every place to every other" {
  var reached = Set.of([each(Place.all)])
  for _ in Place.all {
    for place in reached.keys() {
      reached.extend(Direction.all.filter_map(way => neighbor(place, way)))
    }
  }

  expect reached.size == Place.all.size
}

test "every home and landing is above every shop" {
  (shop, other) = (each(Place.all), each(Place.all))
  if shop.role is :shop and other.role is not :shop { expect other.y > shop.y }
}

expect distance(:bakery, :grocer) == 22 and distance(:well, :bakery) == 14
