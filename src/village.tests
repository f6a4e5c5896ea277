// The helpers that come first set the village's private fields, so other tests get them from here.
import ./helpers/setup {
  connected_village, is_on_its_way, on_day, run_until, set_everywhere, string_every_loop,
  village_without_loops,
}

// Jumps to the minute before this one, with nothing happening on the way, and lets that pass.
pub fn jump_to(edit village: Village, minute: Int) {
  village.now = minute - 1
  village.errands.clear()
  village.pass_minute()
}

// Jumps to the last minute of a day that has gone perfectly, or that brought no bread at all.
pub fn jump_to_bedtime(edit village: Village, is_feast: Bool) {
  village.now = on_day(village.day_number(), 23, 59)
  village.errands.clear()
  loaf = Loaf { baked_at: 0, came_at: 0, was_warm: true }
  for edit family in village.households {
    family.loaves = List.filled(if is_feast { 3 } else { 0 }, loaf)
  }
}

// Lets time pass with no rain, and no errands of the households' own.
pub fn run_quietly_until(edit village: Village, minute: Int, errands: [Errand] = []) {
  while village.now < minute {
    village.weather = Weather.new(:dry, :summer, edit village.rng)
    village.errands = errands.filter(errand => errand.due > village.now)
    village.pass_minute()
  }
}

// A village at this minute, with no loops, no parcels and empty butts.
pub fn bare_village(seed: Int, now: Int) -> Village {
  Village { ..Village.new(seed), now, cableway: Cableway.new(first_rope) }
}

// A bare village at this minute, with just these loops strung.
pub fn quiet_village(now: Int, loops: [(Place, Place)] = first_loops) -> Village {
  var village = bare_village(0, now - 1)
  for (from, to) in loops { village.cableway.string(from, to) }
  run_quietly_until(edit village, now)
  village
}

test "parcels don't pile up for ever in a village with no loops" {
  var village = village_without_loops(0)
  run_until(edit village, 4 * day)

  // Each of the seven households waits for three things, and has two loads of laundry.
  expect village.cableway.parcels().size == 7 * 5
  expect village.yesterday == Report { warm_loaves: 0, content_homes: 0, feast_days_running: 0 }
}

test "feast days can be won, and a poor day ends the run" {
  var village = connected_village(1)
  set_everywhere(edit village.cableway, :laundry, :for_shopping)
  run_until(edit village, 2 * day)
  expect village.yesterday == Report { warm_loaves: 21, content_homes: 7, feast_days_running: 2 }

  set_everywhere(edit village.cableway, :bread, :barred)
  run_until(edit village, 3 * day)
  expect village.yesterday == Report { warm_loaves: 0, content_homes: 0, feast_days_running: 0 }
}

test "warm bread alone doesn't make a household content" {
  var village = connected_village(1)
  set_everywhere(edit village.cableway, :laundry, :for_shopping)
  set_everywhere(edit village.cableway, :milk, :barred)
  run_until(edit village, day)
  expect village.yesterday == Report { warm_loaves: 21, content_homes: 0, feast_days_running: 0 }
}

test "jars are sent six hours after the milk comes" {
  var village = Village.new(each(0..4))
  run_until(edit village, 6 * hour)
  while not is_on_its_way(village, :milk, :cleo) { village.pass_minute() }
  while is_on_its_way(village, :milk, :cleo) and village.now < day { village.pass_minute() }
  run_until(edit village, village.now + 6 * hour - 1)
  expect not is_on_its_way(village, :jars, :cleo)
  village.pass_minute()
  expect is_on_its_way(village, :jars, :cleo)
}

test "in autumn, nobody orders potatoes until the last ones have come" {
  var village = village_without_loops(0)
  jump_to(edit village, on_day(9))
  run_until(edit village, on_day(each(9, 12), 18))
  expect village.cableway.parcels().count(parcel => parcel.cargo is :potatoes) == 7
}

test "the village runs with every loop that can be strung" {
  set_time_limit(120s)
  var village = Village.new(2)
  string_every_loop(edit village.cableway)
  run_until(edit village, day)
  expect village.cableway.loops.size > 25 and village.yesterday?.warm_loaves == 21
}
