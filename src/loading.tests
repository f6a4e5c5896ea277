// What clips on to a loop: cases by hand, and then drawn loops and random play.
import random
import ./clock { day }
import ./helpers/careless_play { meddle, watch_loading, water_on_the_hill }
import ./helpers/drawn_loops { drawn_or_busy_loop, draws, load_and_list }
import ./helpers/game { Game }
import ./helpers/one_loop { adas_loop, loaded, pass_minutes, with_groceries }
import ./helpers/setup { connected_village, on_day, set_everywhere }
import ./hill { Place }
import ./model
import ./pulley { Basket }
import ./rules { Rule }
import ./stalls
import ./village { jump_to }

test "just enough water is poured, or none if there isn't enough" {
  expect loaded(adas_loop(20, [:bread])) == "bread 1, water 4: running"
  expect loaded(adas_loop(4, [:bread])) == "bread 1, water 4: running"
  expect loaded(adas_loop(3, [:bread])) == "bread 1: 1 short"
}

test "water stays in its butt if it would lift one loaf, but two clip on" {
  expect loaded(adas_loop(4, [:bread, :bread])) == "bread 1, bread 1: 1 short"
}

test "jars go before water, and wait until there's shopping to lift" {
  expect loaded(adas_loop(20, [:jars, :bread])) == "bread 1, jars 2, water 2: running"
  expect loaded(adas_loop(20, [:jars])) == ": resting"
}

test "once there's enough weight, the rest keeps waiting" {
  held = [(Cargo.laundry, Rule.for_shopping)]
  expect loaded(adas_loop(20, [:laundry, :laundry, :jars, :bread], held))
    == "bread 1, laundry 5: running"

  // Two loads of jars are just enough, so no water is poured.
  expect loaded(adas_loop(20, [:jars, :jars, :laundry, :bread], held))
    == "bread 1, jars 2, jars 2: running"
}

test "the oldest weight goes down first" {
  held = [(Cargo.laundry, Rule.for_shopping)]
  expect loaded(adas_loop(0, [:laundry, :jars, :bread], held)) == "bread 1, laundry 5: running"
  expect loaded(adas_loop(0, [:jars, :laundry, :bread], held))
    == "bread 1, jars 2, laundry 5: running"
}

test "the oldest shopping goes up first, unless there's bread" {
  careful = [(Cargo.milk, Rule.if_it_lifts), (Cargo.potatoes, Rule.if_it_lifts)]
  expect loaded(with_groceries(adas_loop(8, [], careful), [:milk, :potatoes]))
    == "milk 3, water 6: running"
  expect loaded(with_groceries(adas_loop(8, [], careful), [:potatoes, :milk]))
    == "potatoes 5, water 8: running"

  var cableway = with_groceries(adas_loop(8, [], careful), [:potatoes, :milk])
  cableway.pack(:bread, :ada, 0)
  expect loaded(cableway) == "bread 1, milk 3, water 7: running"
}

test "laundry and jars aren't spent if all of them together aren't enough" {
  expect loaded(adas_loop(1, [:jars, :bread])) == "bread 1: 1 short"
}

test "what always clips on goes down with nothing to lift, if it's heavy enough" {
  expect loaded(adas_loop(0, [:laundry])) == "laundry 5: running"
  expect loaded(adas_loop(0, [:jars], [(:jars, :always)])) == "jars 2: 1 short"
  expect loaded(adas_loop(9, [], [(:water, :always)])) == "water 9: running"
}

test "what's barred never clips on" {
  expect loaded(adas_loop(20, [:bread, :laundry], [(:water, :barred), (:laundry, :barred)]))
    == "bread 1: 4 short"
  expect loaded(adas_loop(20, [:bread], [(:bread, :barred)])) == ": resting"
}

test "potatoes that always clip on hold up the bread" {
  cableway = with_groceries(adas_loop(6, [:bread]), [:potatoes])
  expect loaded(cableway) == "bread 1, potatoes 5: 3 short"
}

test "water that's kept for bread isn't spent on milk" {
  expect loaded(with_groceries(adas_loop(20, [], [(:water, :for_bread)]), [:milk]))
    == "milk 3: 6 short"
  expect loaded(adas_loop(20, [:bread], [(:water, :for_bread)])) == "bread 1, water 4: running"
}

test "a loaf that always clips on gets no water until the laundry has come off" {
  var cableway = adas_loop(10, [:laundry])
  pass_minutes(edit cableway, 5)
  cableway.pack(:bread, :ada, 5)
  pass_minutes(edit cableway, 8)
  expect cableway.butts.kilos(:ada) == 10 and loaded(cableway) == "bread 1, water 3: running"
}

// Strings loops from the grocer up to Bruno's, Dov's and Finn's, and selects Grocer-Well. Their
// three loaves have to ride down that loop, and together they beat its friction of 2.
const by_way_of_the_grocer = "l\rl\r\rk\r\rk\r\t\t"

test "loaves that only clip on if they lift go down together if they're heavy enough together" {
  var game = Game()
  _ = game.press("{by_way_of_the_grocer}166")
  screen = game.skip_to(on_day(1, 6, 14))
  expect screen.contains("1 B bread    if it lifts") and screen.contains("6 ~ water    never")
  expect screen.contains("↓3 ↑0 friction 2 kg") and screen.contains("No loop is stalled.")
}

test "no water is poured for loaves that are heavy enough to go down by themselves" {
  var game = Game()
  _ = game.press(by_way_of_the_grocer)
  expect game.skip_to(on_day(1, 6, 14)).contains("↓3 ↑0 friction 2 kg")
}

// The loop's shortfall in each of the next minutes, or none if it would stop in one of them.
fn shortfalls(rope: Loop, minutes: Int) -> List<Int>? {
  var later = copy rope, found = List<Int>()
  for _ in 0..minutes {
    found.push(later.shortfall_now())
    _ = later.turn()
    if not later.is_running { return none }
  }

  found
}

test "weight that was held back only clips on if the loaded loop moves, and wouldn't with less" {
  set_time_limit(120s)
  var cableway = drawn_or_busy_loop(each(0..3 * draws))
  before = copy cableway.loops[0]
  added = load_and_list(edit cableway)
  rope = cableway.loops[0]
  loads = added.filter(basket => basket.side is :down).map(basket => basket.load)
  held = loads.filter(each => rope.rules.on(each.cargo()) is :for_shopping | :for_bread)
  last = held.last() else return
  expect rope.shortfall_now() <= 0

  // Weight is for the next minute alone, unless it takes "if it lifts" shopping all the way.
  is_promised = added.any(basket => rope.rules.on(basket.load.cargo()) is :if_it_lifts)
  has_fresh_loaf =
    rope.baskets.any(basket => basket.load.cargo() is :bread and basket.height % rope.length == 0)
  may_be_early = is_promised and (has_fresh_loaf or rope.rules.on(last.cargo()) is :for_shopping)
  whole_trip = if may_be_early { shortfalls(rope, rope.length) } else { none }
  tightest = whole_trip?.max() else rope.shortfall_now()

  // Groceries can't count on weight that's kept for a loaf which set off earlier, so under "if it
  // lifts" they can't stand in for it either.
  was_for_earlier_loaf = shopping_aboard(before) == :bread
    and held.any(each => rope.rules.on(each.cargo()) is :for_bread)
  followers = loads.filter(
    each => was_for_earlier_loaf
      and each.cargo() is not :bread
      and rope.rules.on(each.cargo()) is :if_it_lifts
  )

  expect tightest + last.cargo().kilos + followers.sum(each => Int(each.kilos())) > 0
}

test "drawn loops are loaded as the plain model loads them" {
  set_time_limit(120s)
  var cableway = drawn_or_busy_loop(each(0..3 * draws))
  expected = model.baskets_after_loading(cableway, 0)
  load(edit cableway, 0)
  expect cableway.loops[0].baskets == expected
}

test "in random play, routes, loading and stalls agree with a plain model" {
  set_time_limit(120s)
  seed = each(0..12)
  var village = connected_village(seed)

  // The last games are in winter, with some of the butts wrapped.
  if seed >= 8 {
    jump_to(edit village, on_day(13))
    village.cableway.add_rope(45)
    for place in [Place.well, Place.cleo, Place.bruno] {
      _ = village.cableway.improve_butt(place, :wrap)
    }
  }

  // Half of the games start with rules that hold more back, so that parcels have to queue.
  if seed % 2 == 1 {
    set_everywhere(edit village.cableway, :laundry, :for_shopping)
    set_everywhere(edit village.cableway, :milk, :if_it_lifts)
    set_everywhere(edit village.cableway, :potatoes, :if_it_lifts)
    set_everywhere(edit village.cableway, :water, :for_bread)
  }

  watch_loading(village, seed, (before, after, line) => {
    expect after.loops[line].baskets == model.baskets_after_loading(before, line)

    if line == after.loops.size - 1 {
      for at, status in stalls.statuses(after) {
        expect model.kilos_short(after, at) == if status is :stalled(kilos) { kilos } else { none }
      }
    }

    expect water_on_the_hill(after) == water_on_the_hill(before)
    home = after.loops[line].top
    expect routes.is_cut_off(after, home) == after.waiting.any(
      each => each.parcel.home == home
        and each.parcel.cargo.is_shopping()
        and model.has_no_way(after, each)
    )
  })
}

fn carries(baskets: [Basket], cargoes: [Cargo]) -> Bool {
  baskets.any(basket => cargoes.has(basket.load.cargo()))
}

// Whether the basket at this position, which has just clipped on, was allowed to.
fn kept_its_rule(rope: Loop, at: Size) -> Bool {
  shopping: List<Cargo> = [:bread, :milk, :potatoes]
  match rope.rules.on(rope.baskets[at].load.cargo()) {
    :always => true
    :barred => false
    :for_bread => carries(rope.baskets, [:bread])
    :for_shopping => carries(rope.baskets, shopping)
    :if_it_lifts => {
      // Shopping that clipped on after it may still have stalled the loop.
      later = rope.baskets[at + 1..].filter(basket => basket.side is :up)
      rope.shortfall_now() <= later.sum(basket => Int(basket.load.kilos()))
    }
  }
}

fn is_holding_anything_up(cableway: Cableway, rope: Loop) -> Bool {
  rope.baskets.any(basket => basket.load is :parcel(_))
    or cableway.waiting.any(
      waiting => waiting.parcel.cargo.is_shopping()
        and routes.side_to_ride(cableway.loops, rope, waiting.parcel, waiting.place) is not none
    )
}

test "whatever the player does, rules are kept, stalls are shown and water only comes from the sky" {
  set_time_limit(120s)
  seed = each(0..8)
  var village = connected_village(seed), luck = random.new(seed + 100)
  for _ in 0..3 * day {
    if luck.below(20) == 0 { meddle(edit village, edit luck) }
    before = copy village.cableway
    village.pass_minute()

    caught = Place.all.sum(place => Int(village.weather.catch_at(place.role, village.now)))
    expect water_on_the_hill(village.cableway) <= water_on_the_hill(before) + caught

    statuses = stalls.statuses(village.cableway)
    for line, rope in village.cableway.loops {
      var turned = copy before.loops[line], next = copy rope
      _ = turned.turn()
      for at in turned.baskets.size..rope.baskets.size { expect kept_its_rule(rope, at) }

      _ = next.turn()
      status = statuses[line]
      expect (status is :running) == next.is_running
      expect (status is :stalled(_))
        == (not next.is_running and is_holding_anything_up(village.cableway, rope))
    }
  }
}
