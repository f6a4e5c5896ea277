// The water that butts gain, and spending rope on them.
import random
import ./clock { day, hour }
import ./helpers/careless_play { before_next_loading, meddle }
import ./helpers/game { Game, up }
import ./helpers/setup { connected_village, on_day, run_until, string_whole_hill }
import ./pulley { Loop }
import ./village { bare_village, jump_to }

test "a bigger butt catches no more rain than a plain one, but keeps it" {
  var village = bare_village(1, day - 1)
  village.cableway.fill_butt(:ada, 20)
  village.cableway.add_rope(35)
  for price in [10, 20] {
    expect village.cableway.improve_butt(:ada, :enlarge) == price
  }

  run_until(edit village, on_day(2, 23, 59))
  expect village.weather.today is :rain
  expect village.cableway.butts.kilos(:ada) == 59 and village.cableway.butts.kilos(:cleo) == 20
}

fn ballast_arriving(rope: Loop) -> Int {
  var next = copy rope
  next.turn().sum(basket => if basket.load is :water(kilos) { Int(kilos) } else { 0 })
}

test "in random play, each butt gains just its rain and the ballast that comes down to it" {
  set_time_limit(120s)
  seed = each(0..4)
  var village = connected_village(seed), luck = random.new(seed + 300)
  for _ in 0..2 * day {
    if luck.below(20) == 0 { meddle(edit village, edit luck) }
    before = copy village.cableway
    after = before_next_loading(village)
    village.pass_minute()
    for place in Place.all {
      ballast =
        before.loops.filter(rope => rope.bottom == place).sum(rope => ballast_arriving(rope))
      rain = village.weather.catch_at(place.role, village.now)
      capacity = match place.role {
        :shop => 0
        :home => 20
        :landing => 60
      }

      expect after.butts.kilos(place) == min(ballast + before.butts.kilos(place) + rain, capacity)
    }
  }
}

test "nothing can be bought at a shop, or with the first 90 m" {
  var game = Game()
  expect game.refusal_of(each("b", "w")) == "A shop has no butt."
  game.app.cursor = :well
  expect game.refusal_of("b") == "That costs 30 m, and you can spend 0 m."
  expect game.screen().contains("Rope 48 m")
}

test "`b` makes a butt bigger without filling it, and 90 m is kept even with no loops strung" {
  var game = Game()
  game.app.village.cableway.add_rope(35)
  game.app.village.cableway.fill_butt(:ada, 5)
  expect game.press("\r{up}\rb").contains("Rope 60 m")
  expect game.status() == "The butt at Ada can now hold 40 kg. That cost 10 m of rope."
  expect game.press("\t").contains("Ada: water 20/40 kg")
  expect game.press("b").contains("Rope 40 m") and game.press("\t").contains("Ada: water 20/60 kg")
  expect game.refusal_of("w") == "That costs 15 m, and you can spend 5 m."

  expect game.press("x\tx\tx\tx").contains("Rope 95 m")
  expect game.refusal_of("w") == "That costs 15 m, and you can spend 5 m."
}

test "a butt stops growing at 80 kg, and strung rope can't be spent" {
  var game = Game()
  string_whole_hill(edit game.app.village.cableway)
  game.app.village.cableway.add_rope(40)
  game.app.cursor = :well
  expect game.app.village.cableway.rope_owned == 170 and game.screen().contains("Rope 41 m")
  expect game.press("b").contains("Rope 11 m") and game.press("\t").contains("Well: water 15/80 kg")
  expect game.refusal_of("b") == "That butt is as big as they come."
  expect game.refusal_of("w") == "That costs 15 m, and you can spend 11 m."
}

test "a butt is wrapped once, stays wrapped as it grows, and can take the last meter over 90" {
  var game = Game()
  game.app.village.cableway.add_rope(15 + 10 + 20 + 30)
  _ = game.press("{up}w")
  expect game.status() == "The butt at Ada is now wrapped against frost. That cost 15 m of rope."
  _ = game.press("bbb")
  expect game.app.village.cableway.rope_owned == 90
  expect game.refusal_of("w") == "That butt is wrapped already."
  expect game.refusal_of("b") == "That butt is as big as they come."
}

// A plain account of the rope and the butts, kept by hand from NOTES.md and README.md.
type Ledger { owned: Int, capacities: Map<Place, Int>, wrapped: Set<Place> = Set() }

fn Ledger.buy(edit self, place: Place, improvement: Improvement, strung: Int) {
  capacity = @capacities.get(place) else return
  (price, is_for_sale) = match improvement {
    :enlarge => (capacity / 2, capacity < 80)
    :wrap => (15, not @wrapped.has(place))
  }

  if not is_for_sale or @owned - price < max(90, strung) { return }
  @owned -= price
  match improvement {
    :enlarge => @capacities[place] = capacity + 20
    :wrap => @wrapped.add(place)
  }
}

test "through a winter of careless buying, no frozen butt loses water and no rope goes astray" {
  set_time_limit(120s)
  seed = each(0..3)
  var village = connected_village(seed), luck = random.new(seed + 400)
  with_butts = Place.all.filter(place => place.role is not :shop)
  var ledger = Ledger {
    owned: 130,
    capacities: Map.of(with_butts, place => (place, if place.role is :home { 20 } else { 60 })),
  }

  jump_to(edit village, on_day(13))
  while village.now < on_day(16, 23, 59) {
    if luck.below(120) == 0 { meddle(edit village, edit luck) }
    if luck.below(10) == 0 {
      (place, improvement) = (Place.all[luck.below(Place.all.size)], Improvement.all[luck.below(2)])
      ledger.buy(place, improvement, village.cableway.loops.sum(rope => Int(rope.length)))

      // The ledger refuses it too.
      _ = village.cableway.improve_butt(place, improvement) catch _ {}
    }

    // Careless play earns too little to buy much.
    if luck.below(500) == 0 {
      village.cableway.add_rope(30)
      ledger.owned += 30
    }

    before = copy village.cableway.butts
    village.pass_minute()
    loaves = village.households.flat_map(family => family.loaves)
    ledger.owned += loaves.count(loaf => loaf.was_warm and loaf.came_at == village.now)
    expect village.cableway.rope_owned == ledger.owned and ledger.owned >= 90

    after = village.cableway.butts
    for place, capacity in ledger.capacities {
      expect after.kilos(place) <= capacity and after.capacity(place) == capacity
      is_frozen = village.now % day / hour is not 9..=16 and not ledger.wrapped.has(place)
      expect after.is_frozen(place) == is_frozen
      if is_frozen { expect after.kilos(place) >= before.kilos(place) }
    }
  }

  expect not ledger.wrapped.is_empty() and ledger.capacities.any((_, kilos) => kilos is 40 | 80)
}
