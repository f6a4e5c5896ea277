// The helpers that come first set the village's private fields, so other tests get them from here.
import ./cargo { Cargo }
import ./helpers/careless_play { before_next_loading, meddle, watch_loading, water_on_the_hill }
import ./helpers/setup {
  connected_village, is_on_its_way, loaves_received, on_day, run_until, set_everywhere, status_of,
  step_to, string_every_loop, village_without_loops,
}
import ./model
import ./pulley { Basket, Loop }
import ./routes

// Jumps to the minute before this one, with nothing happening on the way, and lets that pass.
pub fn jump_to(edit village: Village, minute: Int) {
  village.now = minute - 1
  village.errands.clear()
  village.pass_minute()
}

// Jumps to the last minute of a day that has gone perfectly, or that brought no bread at all.
pub fn jump_to_bedtime(edit village: Village, is_feast: Bool) {
  village.now = on_day(village.day_number(), 23, 59)
  village.errands.clear()
  loaf = Loaf { baked_at: 0, came_at: 0, was_warm: true }
  for edit family in village.households {
    family.loaves = List.filled(if is_feast { 3 } else { 0 }, loaf)
  }
}

// Lets time pass with no rain, and no errands of the households' own.
pub fn run_quietly_until(edit village: Village, minute: Int, errands: [Errand] = []) {
  while village.now < minute {
    village.weather = Weather.new(:dry, :summer, edit village.rng)
    village.errands = errands.filter(errand => errand.due > village.now)
    village.pass_minute()
  }
}

// A village at this minute, with no loops, no parcels and empty butts.
pub fn bare_village(seed: Int, now: Int) -> Village {
  Village { ..Village.new(seed), now, cableway: Cableway.new(first_rope) }
}

// A bare village at this minute, with just these loops strung.
pub fn quiet_village(now: Int, loops: [(Place, Place)] = first_loops) -> Village {
  var village = bare_village(0, now - 1)
  for (from, to) in loops { village.cableway.string(from, to) }
  run_quietly_until(edit village, now)
  village
}

test "parcels don't pile up for ever in a village with no loops" {
  var village = village_without_loops(0)
  run_until(edit village, 4 * day)

  // Each of the seven households waits for three things, and has two loads of laundry.
  expect village.cableway.parcels().size == 7 * 5
  expect village.yesterday == Report { warm_loaves: 0, content_homes: 0, feast_days_running: 0 }
}

test "feast days can be won, and a poor day ends the run" {
  var village = connected_village(1)
  set_everywhere(edit village.cableway, :laundry, :for_shopping)
  run_until(edit village, 2 * day)
  expect village.yesterday == Report { warm_loaves: 21, content_homes: 7, feast_days_running: 2 }

  set_everywhere(edit village.cableway, :bread, :barred)
  run_until(edit village, 3 * day)
  expect village.yesterday == Report { warm_loaves: 0, content_homes: 0, feast_days_running: 0 }
}

test "warm bread alone doesn't make a household content" {
  var village = connected_village(1)
  set_everywhere(edit village.cableway, :laundry, :for_shopping)
  set_everywhere(edit village.cableway, :milk, :barred)
  run_until(edit village, day)
  expect village.yesterday == Report { warm_loaves: 21, content_homes: 0, feast_days_running: 0 }
}

test "jars are sent six hours after the milk comes" {
  var village = Village.new(each(0..4))
  run_until(edit village, 6 * hour)
  while not is_on_its_way(village, :milk, :cleo) { village.pass_minute() }
  while is_on_its_way(village, :milk, :cleo) and village.now < day { village.pass_minute() }
  run_until(edit village, village.now + 6 * hour - 1)
  expect not is_on_its_way(village, :jars, :cleo)
  village.pass_minute()
  expect is_on_its_way(village, :jars, :cleo)
}

test "in autumn, nobody orders potatoes until the last ones have come" {
  var village = village_without_loops(0)
  jump_to(edit village, on_day(9))
  run_until(edit village, on_day(each(9, 12), 18))
  expect village.cableway.parcels().count(parcel => parcel.cargo is :potatoes) == 7
}

fn carries(baskets: [Basket], cargoes: [Cargo]) -> Bool {
  baskets.any(basket => cargoes.has(basket.load.cargo()))
}

// Whether the basket at this position, which has just clipped on, was allowed to.
fn kept_its_rule(rope: Loop, at: Size) -> Bool {
  shopping: List<Cargo> = [:bread, :milk, :potatoes]
  match rope.rules.on(rope.baskets[at].load.cargo()) {
    :always => true
    :barred => false
    :for_bread => carries(rope.baskets, [:bread])
    :for_shopping => carries(rope.baskets, shopping)
    :if_it_lifts => {
      // Shopping that clipped on after it may still have stalled the loop.
      later = rope.baskets[at + 1..].filter(basket => basket.side is :up)
      rope.shortfall() <= later.sum(basket => Int(basket.load.kilos()))
    }
  }
}

// Whether a loop runs for its whole length on just the weight that's aboard now.
fn goes_all_the_way(rope: Loop) -> Bool {
  var alone = copy rope
  for _ in 0..rope.length {
    _ = alone.turn()
    if not alone.is_running { return false }
  }

  true
}

test "in random play, shopping that waited until it would lift has the weight to go all the way" {
  set_time_limit(120s)
  var lifted_behind_others = 0
  for seed in 0..8 {
    var village = connected_village(seed)
    for cargo in [Cargo.bread, Cargo.milk, Cargo.potatoes] {
      set_everywhere(edit village.cableway, cargo, :if_it_lifts)
    }

    watch_loading(village, seed, (before, after, line) => {
      rope = after.loops[line]
      added = rope.baskets[before.loops[line].baskets.size..].map(basket => basket.load.cargo())

      // Shopping that always clips on may still stall the loop, so it's the last one that counts.
      last = added.last_where(cargo => cargo.is_shopping()) else return
      if rope.rules.on(last) is not :if_it_lifts { return }
      expect goes_all_the_way(rope)
      if before.loops[line].weight(:down) > 0 { lifted_behind_others += 1 }
    })
  }

  // The play has to reach the hard case, where other weight is already going down.
  expect lifted_behind_others >= 10
}

test "in random play, routes, loading and stalls agree with a plain model" {
  set_time_limit(120s)
  seed = each(0..12)
  var village = connected_village(seed)

  // The last games are in winter, with some of the butts wrapped.
  if seed >= 8 {
    jump_to(edit village, on_day(13))
    village.cableway.add_rope(45)
    for place in [Place.well, Place.cleo, Place.bruno] {
      _ = village.cableway.improve_butt(place, :wrap)
    }
  }

  // Half of the games start with rules that hold more back, so that parcels have to queue.
  if seed % 2 == 1 {
    set_everywhere(edit village.cableway, :laundry, :for_shopping)
    set_everywhere(edit village.cableway, :milk, :if_it_lifts)
    set_everywhere(edit village.cableway, :potatoes, :if_it_lifts)
    set_everywhere(edit village.cableway, :water, :for_bread)
  }

  watch_loading(village, seed, (before, after, line) => {
    expect after.loops[line].baskets == model.baskets_after_loading(before, line)

    if line == after.loops.size - 1 {
      for at, status in loading.statuses(after) {
        expect model.kilos_short(after, at) == if status is :stalled(kilos) { kilos } else { none }
      }
    }

    expect water_on_the_hill(after) == water_on_the_hill(before)
    home = after.loops[line].top
    expect routes.is_cut_off(after, home) == after.waiting.any(
      each => each.parcel.home == home
        and each.parcel.cargo.is_shopping()
        and model.has_no_way(after, each)
    )
  })
}

fn is_holding_anything_up(cableway: Cableway, rope: Loop) -> Bool {
  rope.baskets.any(basket => basket.load is :parcel(_))
    or cableway.waiting.any(
      waiting => waiting.parcel.cargo.is_shopping()
        and routes.side_to_ride(cableway.loops, rope, waiting.parcel, waiting.place) is not none
    )
}

test "whatever the player does, rules are kept, stalls are shown and water only comes from the sky" {
  set_time_limit(120s)
  seed = each(0..8)
  var village = connected_village(seed), luck = random.new(seed + 100)
  for _ in 0..3 * day {
    if luck.below(20) == 0 { meddle(edit village, edit luck) }
    before = copy village.cableway
    village.pass_minute()

    caught = Place.all.sum(place => Int(village.weather.catch_at(place.role, village.now)))
    expect water_on_the_hill(village.cableway) <= water_on_the_hill(before) + caught

    statuses = loading.statuses(village.cableway)
    for line, rope in village.cableway.loops {
      var turned = copy before.loops[line], next = copy rope
      _ = turned.turn()
      for at in turned.baskets.size..rope.baskets.size { expect kept_its_rule(rope, at) }

      _ = next.turn()
      status = statuses[line]
      expect (status is :running) == next.is_running
      expect (status is :stalled(_))
        == (not next.is_running and is_holding_anything_up(village.cableway, rope))
    }
  }
}

test "the village runs with every loop that can be strung" {
  set_time_limit(120s)
  var village = Village.new(2)
  string_every_loop(edit village.cableway)
  run_until(edit village, day)
  expect village.cableway.loops.size > 25 and village.yesterday?.warm_loaves == 21
}

// Does what a few keys might do between two minutes.
fn Village.meddle_while_paused(edit self, edit luck: Rng) {
  for _ in 0..=luck.below(4) {
    match luck.below(4) {
      0 if not @cableway.loops.is_empty() => loading.clear_stall(
        edit @cableway,
        luck.below(@cableway.loops.size),
      ) catch _ {}
      1 => _ = @cableway.improve_butt(Place.all[luck.below(Place.all.size)], :wrap) catch _ {}
      else => meddle(edit self, edit luck)
    }
  }
}

// The cableway after a minute in which nothing is packed, caught or frozen. It's none if a basket
// comes off in that minute, since what that brings isn't at hand yet.
fn after_quiet_minute(cableway: Cableway) -> Cableway? {
  var next = copy cableway
  for line, rope in cableway.loops {
    next.turn(line)
    if next.loops[line].baskets.size != rope.baskets.size { return none }
  }

  for line in 0..next.loops.size { loading.load(edit next, line) }
  next
}

test "after any keys, a loop that isn't moving is stalled just as it will be in the next minute" {
  set_time_limit(120s)
  var stalled_by_keys = 0, freed_by_keys = 0
  for seed in 0..8 {
    var village = connected_village(seed), luck = random.new(seed + 600)
    jump_to(edit village, on_day(if seed % 2 == 0 { 9 } else { 13 }))
    village.cableway.add_rope(60)
    for _ in 0..day {
      village.pass_minute()
      if luck.below(20) == 0 { meddle(edit village, edit luck) }
      if luck.below(3) != 0 { continue }

      var paused = copy village
      paused.meddle_while_paused(edit luck)
      next = after_quiet_minute(paused.cableway) else continue
      statuses = loading.statuses(paused.cableway)
      for line, rope in next.loops {
        expected: loading.Status = if rope.is_running {
          :running
        } else if model.kilos_short(next, line) is some(kilos) {
          :stalled(kilos)
        } else {
          :resting
        }

        expect statuses[line] == expected
        if rope.is_running or rope.baskets == paused.cableway.loops[line].baskets { continue }
        if expected is :resting { freed_by_keys += 1 } else { stalled_by_keys += 1 }
      }
    }
  }

  // The keys have to reach the hard case, where the answer depends on what has yet to clip on.
  expect stalled_by_keys >= 100 and freed_by_keys >= 100
}
