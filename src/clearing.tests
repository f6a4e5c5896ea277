// Clearing a stalled loop: where its loads go, when it's refused, and what `c` shows.
import random
import ./cableway { Waiting }
import ./cargo { Cargo }
import ./clock { day, hour }
import ./helpers/careless_play { meddle }
import ./helpers/drawn_loops { drawn_or_busy_loop, draws }
import ./helpers/game { Game, shift_tab }
import ./helpers/setup {
  connected_village, loaves_received, on_day, run_until, set_everywhere, status_of,
}
import ./hill { Place }
import ./household { Errand, Loaf }
import ./loading
import ./model
import ./village { Village, jump_to, quiet_village, run_quietly_until }

// What's waiting and where, oldest first.
fn Village.floors(self) -> Text {
  oldest_first = @cableway.waiting.sorted_by(each => each.parcel.id)
  oldest_first.map(each => "{each.parcel.cargo.name} at {each.place.title}").join(", ")
}

test "clearing a loop lifts nothing: what's partway down is lowered to the bottom" {
  (meters, place) = each((0, Place.cleo), (1, Place.well), (13, Place.well))
  var cableway = Cableway.new(20)
  cableway.string(:well, :cleo)
  cableway.pack(:laundry, :cleo, 0)
  cableway.clip_parcel(0, :down, cableway.waiting[0])
  cableway.fill_butt(:cleo, 4)
  cableway.clip_water(0, 4)
  for _ in 0..meters { cableway.turn(0) }

  cableway.clear(0)
  expect cableway.loops[0].baskets.is_empty()
  expect cableway.waiting.map(each => each.place) == [place]
  expect cableway.butts.kilos(place) == 4
  expect cableway.butts.kilos(:cleo) + cableway.butts.kilos(:well) == 4
}

// The first loops at 12:20. Cleo's noon loaf and her potatoes hang at the very bottom of Well-Cleo,
// and her butt holds 5 kg.
fn stalled_by_potatoes() -> Village {
  due = on_day(1, 12)
  var village = quiet_village(due - 1)
  village.cableway.fill_butt(:well, 4 + 8)
  village.cableway.fill_butt(:cleo, 5)
  errands = [Cargo.bread, Cargo.potatoes].map(cargo => Errand { due, cargo, home: :cleo })
  run_quietly_until(edit village, on_day(1, 12, 20), errands)
  village
}

test "once a loop is cleared, the loaf goes without the potatoes if their rule has changed" {
  var village = stalled_by_potatoes()
  expect status_of(village, 2) == :stalled(4)
  set_everywhere(edit village.cableway, :potatoes, :if_it_lifts)
  clear_stall(edit village.cableway, 2)
  expect village.floors() == "bread at Well, potatoes at Well"

  run_quietly_until(edit village, on_day(1, 12, 21))
  expect village.cableway.loops[2].weight(:up) == 1 and village.cableway.loops[2].weight(:down) == 4
  run_quietly_until(edit village, on_day(1, 12, 35))
  expect loaves_received(village, :cleo)
    == [Loaf { baked_at: on_day(1, 12), came_at: on_day(1, 12, 35), was_warm: true }]
  expect village.floors() == "potatoes at Well" and status_of(village, 2) == :stalled(7)
}

test "a cleared loop stalls again if no rule has changed" {
  var village = stalled_by_potatoes()
  clear_stall(edit village.cableway, 2)
  run_quietly_until(edit village, on_day(1, 12, 21))
  expect village.cableway.loops[2].weight(:up) == 6 and status_of(village, 2) == :stalled(4)
  expect village.cableway.butts.kilos(:cleo) == 5
}

// Day 1 at 06:08, when Ada's laundry has just come off and left her loaf hanging, 8 m up.
fn loaf_left_hanging() -> Village {
  var village = quiet_village(on_day(1, 5, 54), [(:bakery, :ada)])
  run_quietly_until(edit village, on_day(1, 6, 8), [
    Errand { due: on_day(1, 5, 55), cargo: :laundry, home: :ada },
    Errand { due: on_day(1, 6), cargo: :bread, home: :ada },
  ])

  village
}

test "a loaf that's cleared loses its climb, and gets no fresher" {
  (is_cleared, came_at) = each((true, on_day(1, 7, 3)), (false, on_day(1, 6, 55)))
  var village = loaf_left_hanging()
  run_quietly_until(edit village, on_day(1, 6, 30))
  expect village.cableway.loops[0].baskets.map(basket => basket.height) == [8]
  if is_cleared {
    clear_stall(edit village.cableway, 0)
    expect village.floors() == "bread at Bakery"
    run_quietly_until(edit village, on_day(1, 6, 31))
    expect village.cableway.loops[0].baskets.map(basket => basket.height) == [0]
  }

  laundry = Errand { due: on_day(1, 6, 50), cargo: :laundry, home: :ada }
  run_quietly_until(edit village, on_day(1, 8), [laundry])
  expect loaves_received(village, :ada)
    == [Loaf { baked_at: 6 * hour, came_at, was_warm: not is_cleared }]
}

test "a loop that's cleared in the minute that it stalls has to start again from rest" {
  var village = loaf_left_hanging()
  clear_stall(edit village.cableway, 0)
  village.cableway.fill_butt(:ada, 3)
  expect status_of(village, 0) == :stalled(1)
  run_quietly_until(edit village, on_day(1, 6, 10))
  expect status_of(village, 0) == :stalled(1) and village.cableway.butts.kilos(:ada) == 3
}

test "clearing puts back what hasn't moved, and water goes in its butt if it fits, frozen or not" {
  ((gained, kilos), has_frost) = (each((u16(0), 2), (u16(19), 20)), each(false, true))
  due = on_day(1, 14)
  var village = quiet_village(due - 1, [(:grocer, :bruno)])
  set_everywhere(edit village.cableway, :water, :always)
  village.cableway.fill_butt(:bruno, 2)
  errands = [Cargo.potatoes, Cargo.laundry].map(cargo => Errand { due, cargo, home: :bruno })
  run_quietly_until(edit village, due, errands)
  expect status_of(village, 0) == :stalled(1) and village.cableway.butts.kilos(:bruno) == 0

  if gained > 0 { set_everywhere(edit village.cableway, :water, :barred) }
  village.cableway.fill_butt(:bruno, gained)
  village.cableway.set_frost(has_frost)
  clear_stall(edit village.cableway, 0)
  expect village.floors() == "potatoes at Grocer, laundry at Bruno"
  expect village.cableway.butts.kilos(:bruno) == kilos
}

test "a cleared loop keeps its rope, and its turn at a shared landing" {
  due = on_day(1, 6)
  var village = quiet_village(due - 1)
  errands = [Cargo.bread, Cargo.milk].map(cargo => Errand { due, cargo, home: :cleo })
  run_quietly_until(edit village, due, errands)
  clear_stall(edit village.cableway, 0)
  expect village.floors() == "bread at Bakery" and village.cableway.spare_rope() == 48

  village.cableway.fill_butt(:well, 6)
  run_quietly_until(edit village, due + 1)
  expect village.cableway.loops[0].weight(:down) == 4 and status_of(village, 1) == :stalled(4)
}

test "a loop that's running isn't cleared, and its loaf arrives when it would have" {
  var village = Village.new(0)
  run_until(edit village, 6 * hour + each(0..14))
  expect clear_stall(edit village.cableway, 0) fails :not_stalled
  run_until(edit village, 7 * hour)
  expect loaves_received(village, :cleo)
    == [Loaf { baked_at: 6 * hour, came_at: 6 * hour + 28, was_warm: true }]
}

// Grocer-Bruno with an empty butt, and milk that waits at the grocer's under "if it lifts".
fn stalled_with_no_baskets() -> Village {
  due = on_day(1, 8)
  var village = quiet_village(due - 1, [(:grocer, :bruno)])
  set_everywhere(edit village.cableway, :milk, :if_it_lifts)
  run_quietly_until(edit village, due, [Errand { due, cargo: :milk, home: :bruno }])
  village
}

test "a stalled loop is only cleared if it has a basket, though water will do" {
  var village = stalled_with_no_baskets()
  expect status_of(village, 0) == :stalled(6)
  expect clear_stall(edit village.cableway, 0) fails :no_baskets

  set_everywhere(edit village.cableway, :water, :always)
  village.cableway.fill_butt(:bruno, 2)
  run_quietly_until(edit village, village.now + 1)
  expect status_of(village, 0) == :stalled(4) and village.cableway.butts.kilos(:bruno) == 0
  clear_stall(edit village.cableway, 0)
  expect village.floors() == "milk at Grocer" and village.cableway.butts.kilos(:bruno) == 2
}

test "drawn loops are cleared as the plain model says, or else left just as they were" {
  set_time_limit(120s)
  var cleared = 0, lowered = 0
  for seed in 0..2 * draws {
    var cableway = drawn_or_busy_loop(seed)
    cableway.set_frost(seed % 3 == 0)
    loading.load(edit cableway, 0)
    rope = copy cableway.loops[0]
    can_clear = model.kilos_short(cableway, 0) is not none and not rope.baskets.is_empty()

    var waiting = copy cableway.waiting
    var water = Map.of(Place.all, place => (place, Int(cableway.butts.kilos(place))))
    if can_clear {
      for basket in rope.baskets {
        place = model.place_after_clearing(rope, basket)
        match basket.load {
          :parcel(parcel) => waiting.push(Waiting { parcel, place })
          :water(kilos) => water[place] = min((water.get(place) else 0) + kilos, 20)
        }

        if place != rope.start(basket.side) { lowered += 1 }
      }

      clear_stall(edit cableway, 0)
      cleared += 1
      expect cableway.loops[0].baskets.is_empty() and cableway.loops[0].rules == rope.rules
    } else {
      expect clear_stall(edit cableway, 0) fails _
      expect cableway.loops[0] == rope
    }

    expect cableway.waiting.sorted_by(each => each.parcel.id)
      == waiting.sorted_by(each => each.parcel.id)
    expect water.all((place, kilos) => cableway.butts.kilos(place) == kilos)
  }

  // The draws have to reach the hard case, where a loop stalls with a basket partway down.
  expect cleared >= 300 and lowered >= 100
}

// Every load in a basket or on a floor, and all the water in butts, times its height on the hill.
fn stored_power(cableway: Cableway) -> F64 {
  on_floors = cableway.waiting.sum(each => Int(each.parcel.cargo.kilos) * each.place.y)
  in_butts = Place.all.sum(place => Int(cableway.butts.kilos(place)) * place.y)
  F64(on_floors + in_butts) + cableway.loops.sum(rope => rope.baskets.sum(basket => {
    climbed = F64(basket.height * (Int(rope.top.y) - rope.bottom.y)) / F64(rope.length)
    F64(basket.load.kilos()) * (F64(rope.bottom.y) + climbed)
  }))
}

test "in random play, `c` lifts nothing, changes no parcel and leaves every loop as it was strung" {
  set_time_limit(120s)
  var cleared_partway_down = 0
  for seed in 0..12 {
    var village = connected_village(seed), luck = random.new(seed + 500)
    jump_to(edit village, on_day(if seed % 2 == 0 { 9 } else { 13 }))

    // Water that always clips on is soon spent, so loops stall more often on their way.
    if seed >= 6 { set_everywhere(edit village.cableway, :water, :always) }
    for _ in 0..2 * day {
      if luck.below(20) == 0 { meddle(edit village, edit luck) }
      village.pass_minute()
      line = luck.below(20)
      before = copy village.cableway
      rope = before.loops.get(line) else continue
      clear_stall(edit village.cableway, line) catch _ { continue }

      after = village.cableway
      expect stored_power(after) <= stored_power(before) + 0.001
      expect after.parcels().sorted_by(each => each.id)
        == before.parcels().sorted_by(each => each.id)
      expect after.loops.map(each => (each.title(), each.rules))
        == before.loops.map(each => (each.title(), each.rules))
      expect after.spare_rope() == before.spare_rope()
      if rope.baskets.any(basket => basket.side is :down and basket.height < rope.length) {
        cleared_partway_down += 1
      }
    }
  }

  // The play has to reach the hard case, where going back would be a lift.
  expect cleared_partway_down >= 10
}

test "`c` clears the selected loop at once, even while paused, and leaves it selected" {
  var game = Game()
  game.app.village = stalled_by_potatoes()
  expect game.press("{shift_tab}3{each("", " ")}").contains("stalled, 4 kg short")

  screen = game.press("c")
  expect game.status() == "Cleared Well-Cleo."
  expect screen.contains("12:20") and screen.contains("Well-Cleo 14 m")
  expect screen.contains("↓0 ↑0 friction 2 kg") and screen.contains("3 p potatoes if it lifts")

  screen_later = game.skip_to(on_day(1, 12, 35))
  expect screen_later.contains("Cleo   ·●· warm") and screen_later.contains("stalled, 7 kg short")
}

test "`c` doesn't hold the clock" {
  var game = Game()
  game.app.village = stalled_by_potatoes()
  _ = game.press("{shift_tab}c")
  screen = game.wait(150ms)
  expect screen.contains("12:21") and screen.contains("↓0 ↑6 friction 2 kg")
}

test "`c` says why it can't clear a loop, and changes nothing" {
  (start, keys, reason) = each<(Village, Str, Str)>(
    (Village.new(1), "", "That loop isn't stalled."),
    (stalled_by_potatoes(), "", "That loop isn't stalled."),
    (stalled_by_potatoes(), "x", "No loop is selected."),
    (stalled_with_no_baskets(), "", "Nothing hangs on that loop."),
  )

  var game = Game()
  game.app.village = start
  _ = game.press(keys)
  before = copy game.app
  _ = game.press("c")
  expect game.status() == reason
  expect game.app.village.cableway.loops == before.village.cableway.loops
  expect game.app.village.cableway.waiting == before.village.cableway.waiting
  expect game.app.village.cableway.butts == before.village.cableway.butts
  expect game.app.selected == before.selected and game.app.held_for == 0s
}

// Cleo's loaf and potatoes hang on Well-Cleo, which is selected.
fn paused_at_cleos_stall() -> Game {
  var game = Game(seed: 4)
  _ = game.skip_to(on_day(2, 19))
  expect game.press(" {shift_tab}").contains("stalled, 3 kg short")
  game
}

test "a loop that's cleared in a paused game, and is still stuck, is shown as stalled" {
  var game = paused_at_cleos_stall()
  screen = game.press("c")
  expect screen.contains("stalled, 3 kg short") and screen.contains("↓0 ↑0 friction 2 kg")
  expect screen.contains("1 loop has stalled") and screen.count("!") == 1

  at_well = game.app.village.cableway.waiting.filter(waiting => waiting.place is :well)
  expect at_well.map(waiting => waiting.parcel.cargo).sorted_by(kind => Int(kind))
    == [Cargo.bread, Cargo.potatoes]
  expect game.refusal_of("c") == "Nothing hangs on that loop."
}

test "a loop that's cleared after a change of rule that frees it rests until the next minute" {
  var game = paused_at_cleos_stall()
  screen = game.press("3c")
  expect screen.contains("resting") and screen.contains("No loop is stalled.")
  screen_later = game.skip_to(on_day(2, 19, 1))
  expect screen_later.contains("running") and screen_later.contains("↑1 friction")
}
