// When there is frost, what it does to butts and loops, and how the panel shows it.
import ./helpers/drawn_loops { drain_butt, drawn_or_busy_loop, draws, load_and_list }
import ./helpers/game { Game, up }
import ./helpers/setup { is_on_its_way, loaves_received, on_day, set_everywhere, status_of }
import ./hill { Place }
import ./household { Errand, Loaf }
import ./model
import ./rules { Rules }
import ./stalls
import ./village { Village, jump_to, quiet_village, run_quietly_until }

test "there's frost on winter's nights and mornings, and at no other time" {
  var village = Village.new(0)
  (number, (hours, minutes, is_cold)) = (
    each(2..=33),
    each(
      (0, 0, true),
      (8, 59, true),
      (9, 0, false),
      (16, 59, false),
      (17, 0, true),
      (23, 59, true),
    ),
  )
  jump_to(edit village, on_day(number, hours, minutes))
  frozen = Place.all.count(place => village.cableway.butts.is_frozen(place))
  expect frozen == if is_cold and number is 13..=16 | 29..=32 { 9 } else { 0 }
}

// Day 13 at 06:00, when Ada's loaf has just been baked and her butt holds 10 kg.
fn frosty_baking() -> Village {
  var village = quiet_village(on_day(13, 5, 59), [(:bakery, :ada)])
  village.cableway.fill_butt(:ada, 10)
  due = on_day(13, 6)
  run_quietly_until(edit village, due, [Errand { due, cargo: :bread, home: :ada }])
  village
}

test "a loaf hangs below a frozen butt until 09:00, and arrives cold" {
  var village = frosty_baking()
  for minute in [on_day(13, 6), on_day(13, 8, 59)] {
    run_quietly_until(edit village, minute)
    expect village.cableway.loops[0].weight(:up) == 1 and status_of(village, 0) == :stalled(4)
    expect village.cableway.butts.kilos(:ada) == 10
  }

  run_quietly_until(edit village, on_day(13, 9))
  expect village.cableway.loops[0].weight(:down) == 4 and village.cableway.butts.kilos(:ada) == 6
  run_quietly_until(edit village, on_day(13, 10))
  expect loaves_received(village, :ada)
    == [Loaf { baked_at: on_day(13, 6), came_at: on_day(13, 9, 13), was_warm: false }]
}

test "wrapping a butt thaws it at once, in time for a warm loaf" {
  var village = frosty_baking()
  village.cableway.add_rope(15)
  run_quietly_until(edit village, on_day(13, 6, 30))
  expect village.cableway.improve_butt(:ada, :wrap) == 15
  expect not village.cableway.butts.is_frozen(:ada) and village.cableway.butts.is_frozen(:well)

  run_quietly_until(edit village, on_day(13, 6, 31))
  expect village.cableway.loops[0].weight(:down) == 4
  run_quietly_until(edit village, on_day(13, 7))
  expect loaves_received(village, :ada)
    == [Loaf { baked_at: on_day(13, 6), came_at: on_day(13, 6, 44), was_warm: true }]
}

// The minute in which Bruno's milk is packed, under "if it lifts" and with 10 kg in his butt.
fn milk_for_bruno(due: Int) -> Village {
  var village = quiet_village(due - 1, [(:grocer, :bruno)])
  set_everywhere(edit village.cableway, :milk, :if_it_lifts)
  village.cableway.fill_butt(:bruno, 10)
  run_quietly_until(edit village, due, [Errand { due, cargo: :milk, home: :bruno }])
  village
}

test "milk that sets off a minute before the frost keeps its water, and arrives" {
  var village = milk_for_bruno(on_day(13, 16, 59))
  expect village.cableway.loops[0].weight(:down) == 6
  run_quietly_until(edit village, on_day(13, 17, 11))
  expect is_on_its_way(village, :milk, :bruno)
  run_quietly_until(edit village, on_day(13, 17, 12))
  expect not is_on_its_way(village, :milk, :bruno)
}

test "milk that's packed as the frost falls doesn't count on the water until morning" {
  var village = milk_for_bruno(on_day(13, 17))
  for minute in [on_day(13, 17), on_day(14, 8, 59)] {
    run_quietly_until(edit village, minute)
    expect village.cableway.waiting.map(each => each.place) == [Place.grocer]
    expect status_of(village, 0) == :stalled(6)
  }

  run_quietly_until(edit village, on_day(14, 9))
  expect village.cableway.waiting.is_empty() and status_of(village, 0) == :running
}

test "a frozen butt takes in ballast and dew, and keeps them even under \"always\"" {
  var village = quiet_village(on_day(13, 16, 54))
  set_everywhere(edit village.cableway, :water, :always)
  village.cableway.set_rules(1, Rules.new())
  village.cableway.fill_butt(:cleo, 10)
  run_quietly_until(edit village, on_day(13, 16, 55))
  expect village.cableway.loops[2].weight(:down) == 10

  for (minute, kilos) in [
    (on_day(13, 17, 8), 0),
    (on_day(13, 17, 9), 10),
    (on_day(14, 3, 59), 10),
    (on_day(14, 4), 13),
    (on_day(14, 8, 59), 13),
    (on_day(14, 9), 0),
  ] {
    run_quietly_until(edit village, minute)
    expect village.cableway.butts.kilos(:well) == kilos
  }

  expect village.cableway.loops[0].weight(:down) == 13
}

test "a loop under a frozen butt is loaded, and stalls, just as if the butt were empty" {
  set_time_limit(120s)
  var frozen = drawn_or_busy_loop(each(0..2 * draws))
  var drained = copy frozen
  top = frozen.loops[0].top
  water = frozen.butts.kilos(top)
  frozen.set_frost(true)
  drain_butt(edit drained)

  expected = model.baskets_after_loading(frozen, 0)
  expect load_and_list(edit frozen) == load_and_list(edit drained)
  expect frozen.loops[0].baskets == expected and frozen.butts.kilos(top) == water
  expect stalls.statuses(frozen)[0] == stalls.statuses(drained)[0]
}

test "the panel says \"frozen\" only while the selected loop is stalled below frozen water" {
  var game = Game()
  _ = game.press("x\tx\tx")
  for _ in 1..13 { _ = game.end_day() }
  _ = game.skip_to(on_day(13, 5, 59))
  _ = game.press("\r{up}\r")
  game.app.cursor = :bakery  // Ada's status line would say it too.
  expect game.screen().contains("resting") and not game.screen().contains("frozen")

  screen = game.skip_to(on_day(13, 6))
  expect screen.contains("Bakery-Ada 13 m     frozen") and screen.contains("stalled, 4 kg short")

  game.app.village.cableway.add_rope(15)
  expect not game.press("{up}w").contains("frozen")
  expect game.wait(150ms).contains("running")
}

test "the panel doesn't say \"frozen\" of an empty butt, or of one that's wrapped" {
  var game = Game()
  edit cableway = game.app.village.cableway
  cableway.add_rope(15)
  if each(true, false) {
    cableway.clip_water(1, 15)
  } else {
    _ = cableway.improve_butt(:well, :wrap)
  }

  _ = game.press("66")
  _ = game.skip_to(on_day(1, 6))
  game.app.village.cableway.set_frost(true)
  expect game.screen().contains("stalled, 4 kg short") and not game.screen().contains("frozen")
}
