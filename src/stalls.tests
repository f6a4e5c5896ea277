// When a loop is called stalled, the kilos that it lacks, and how the panel shows that.
import random { Rng }
import ./clearing
import ./clock { day }
import ./helpers/careless_play { meddle }
import ./helpers/drawn_loops { drawn_loop, draws }
import ./helpers/game { Game, up }
import ./helpers/one_loop { adas_loop, loaded, with_groceries }
import ./helpers/setup { connected_village, on_day }
import ./hill { Place }
import ./model
import ./village { Village, jump_to }

test "a loop is stalled while shopping waits at its foot" {
  cableway = with_groceries(adas_loop(5, [], [(:potatoes, :if_it_lifts)]), [:potatoes])
  expect loaded(cableway) == ": 3 short"
}

test "under \"always\", weight isn't set aside, and if another loop takes it, the stall is shown" {
  var cableway = adas_loop(3, [:laundry])
  loading.load(edit cableway, 0)
  cableway.turn(0)
  cableway.pack(:bread, :ada, 0)
  expect loaded(cableway) == "laundry 5, bread 1: running"

  loading.load(edit cableway, 0)
  cableway.string(:well, :ada)
  cableway.clip_water(1, 3)
  for _ in 0..13 { cableway.turn(0) }
  expect loaded(cableway) == "bread 1: 4 short"
}

test "a loop that has just lost its weight lacks what it will take to start it again" {
  var cableway = adas_loop(0, [:laundry])
  loading.load(edit cableway, 0)
  cableway.turn(0)
  cableway.pack(:bread, :ada, 0)
  loading.load(edit cableway, 0)
  for _ in 0..12 { cableway.turn(0) }
  expect loaded(cableway) == "bread 1: 4 short"
}

test "a stalled loop lacks the same kilos a minute later, if nothing has come or gone" {
  var cableway = drawn_loop(each(0..draws))
  loading.load(edit cableway, 0)
  :stalled(kilos) = statuses(cableway)[0] else return
  cableway.turn(0)
  loading.load(edit cableway, 0)
  expect statuses(cableway)[0] == :stalled(kilos)
}

// Does what a few keys might do between two minutes.
fn meddle_while_paused(edit village: Village, edit luck: Rng) {
  for _ in 0..=luck.below(4) {
    match luck.below(4) {
      0 if not village.cableway.loops.is_empty() => clearing.clear_stall(
        edit village.cableway,
        luck.below(village.cableway.loops.size),
      ) catch _ {}
      1 => _ = village.cableway.improve_butt(
        Place.all[luck.below(Place.all.size)],
        :wrap,
      ) catch _ {}
      else => meddle(edit village, edit luck)
    }
  }
}

// The cableway after a minute in which nothing is packed, caught or frozen. It's none if a basket
// comes off in that minute, since what that brings isn't at hand yet.
fn after_quiet_minute(cableway: Cableway) -> Cableway? {
  var next = copy cableway
  for line, rope in cableway.loops {
    next.turn(line)
    if next.loops[line].baskets.size != rope.baskets.size { return none }
  }

  for line in 0..next.loops.size { loading.load(edit next, line) }
  next
}

test "after any keys, a loop that isn't moving is stalled just as it will be in the next minute" {
  set_time_limit(120s)
  var stalled_by_keys = 0, freed_by_keys = 0
  for seed in 0..8 {
    var village = connected_village(seed), luck = random.new(seed + 600)
    jump_to(edit village, on_day(if seed % 2 == 0 { 9 } else { 13 }))
    village.cableway.add_rope(60)
    for _ in 0..day {
      village.pass_minute()
      if luck.below(20) == 0 { meddle(edit village, edit luck) }
      if luck.below(3) != 0 { continue }

      var paused = copy village
      meddle_while_paused(edit paused, edit luck)
      next = after_quiet_minute(paused.cableway) else continue
      statuses = statuses(paused.cableway)
      for line, rope in next.loops {
        expected: Status = if rope.is_running {
          :running
        } else if model.kilos_short(next, line) is some(kilos) {
          :stalled(kilos)
        } else {
          :resting
        }

        expect statuses[line] == expected
        if rope.is_running or rope.baskets == paused.cableway.loops[line].baskets { continue }
        if expected is :resting { freed_by_keys += 1 } else { stalled_by_keys += 1 }
      }
    }
  }

  // The keys have to reach the hard case, where the answer depends on what has yet to clip on.
  expect stalled_by_keys >= 100 and freed_by_keys >= 100
}

test "a stalled loop is named with what it lacks, and starts when it's given that" {
  var game = Game()
  expect game.press("66").contains("6 ~ water    never")
  screen = game.skip_to(on_day(1, 6))
  expect screen.contains("1 loop has stalled") and screen.contains("Bakery-Well   4 kg short")
  expect screen.contains("stalled, 4 kg short") and screen.contains("↓0 ↑1 friction 2 kg")

  _ = game.press("66")
  game.wait_out_hold()
  expect game.wait(150ms).contains("No loop is stalled.") and game.screen().contains("running")
}

test "every stalled loop is counted and flagged, and as many as fit are named" {
  (rows, named) = each((24, 2), (25, 3))
  var game = Game((80, rows))
  _ = game.press("\r{up}\r4445566a")  // No laundry, jars or water may go down anywhere.
  screen = game.skip_to(on_day(1, 12))
  expect screen.contains("3 loops have stalled") and screen.count("!") == 3

  // The milk for both Cleo and Ada hangs below the well.
  expect ["Bakery-Well   4", "Grocer-Well   9", "Bakery-Ada    4"].count(
    start => screen.contains("{start} kg short")
  ) == named
}

test "a loop that's strung in a paused game shows at once whether its shopping will move" {
  (keys, verdict, next_verdict, weights) = each(
    ("", "stalled, 5 kg short", "stalled, 5 kg short", "↑32"),
    ("3", "resting", "running", "↓30 ↑27"),
  )

  var game = Game(seed: 0)
  _ = game.skip_to(on_day(2, 19))
  _ = game.press(" ")
  game.string([(:grocer, :bruno), (:bruno, :dov), (:dov, :finn), (:finn, :gita)])
  screen = game.press("ljj{keys}")
  expect screen.contains("Grocer-Bruno 13 m") and screen.contains("↓0 ↑0 friction 2 kg")
  expect screen.contains(verdict)
  screen_later = game.skip_to(on_day(2, 19, 1))
  expect screen_later.contains(next_verdict) and screen_later.contains(weights)
}
