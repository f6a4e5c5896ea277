import ./cargo { Cargo }
import ./helpers/game { Game, up }
import ./helpers/setup { on_day, step_to }
import ./pulley { Length }

fn loops_between(ends: [(Place, Place)]) -> List<Loop> {
  ends.map(((bottom, top)) => Loop.new(bottom, top, Length(hill.distance(bottom, top))))
}

// The places that a parcel of Cleo's may ride to next.
fn next_stops(loops: [Loop], cargo: Cargo, place: Place) -> List<Place> {
  parcel = Parcel { id: 0, cargo, home: :cleo, packed_at: 0 }
  loops.filter_map(rope => rope.end(try side_to_ride(loops, rope, parcel, place)))
}

fn two_ways() -> List<Loop> {
  loops_between([(:bakery, :well), (:well, :cleo), (:bakery, :ada), (:ada, :cleo)])
}

test "shopping takes the shortest way" {
  expect next_stops(two_ways(), :bread, :bakery) == [Place.ada]
  expect next_stops(two_ways(), :bread, :well) == [Place.cleo]
}

test "it goes around a loop that bars it" {
  var loops = two_ways()
  step_to(edit loops[3].rules, :bread, :barred)
  expect next_stops(loops, :bread, :bakery) == [Place.well]
  expect next_stops(loops, :bread, :ada) == [Place.bakery]
}

test "it stays where it is if there's no way" {
  expect next_stops(loops_between([(:bakery, :well)]), :bread, :bakery).is_empty()
}

test "laundry takes any way down to a shop, but no dead end" {
  expect next_stops(two_ways(), :laundry, :cleo) == [Place.well, Place.ada]
  expect next_stops(two_ways()[1..], :laundry, :cleo) == [Place.ada]
  expect next_stops(two_ways()[1..], :laundry, :well).is_empty()
}

test "a household that no loop reaches is marked" {
  var game = Game()
  expect game.skip_to(on_day(1, 6)).contains("Ada    ···      B no way")
  expect not game.screen().contains("Cleo   ···      B no way")
  expect not game.press("\r{up}\r").contains("Ada    ···      B no way")
}
