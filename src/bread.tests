// Whether bread comes warm, what that earns, and how the screen shows it.
import random
import ./cargo { Cargo }
import ./clock { hour }
import ./helpers/game { Game, up }
import ./helpers/setup {
  loaves_received, on_day, run_until, string_whole_hill, village_without_loops,
}
import ./hill { Place }
import ./household { Loaf }
import ./village { Village }

test "the first loops bring Cleo a warm loaf, which earns a meter of rope" {
  var village = Village.new(each(0..4))
  run_until(edit village, 7 * hour)
  expect loaves_received(village, :cleo)
    == [Loaf { baked_at: 6 * hour, came_at: 6 * hour + 28, was_warm: true }]
  expect loaves_received(village, :ada).is_empty() and village.cableway.rope_owned == 91
}

test "a loaf that waited for its loop arrives cold, and earns nothing" {
  var village = Village.new(0)
  run_until(edit village, 8 * hour)
  village.cableway.string(:bakery, :ada)
  run_until(edit village, 9 * hour)
  expect loaves_received(village, :ada).map(loaf => loaf.was_warm) == [false]
  expect village.cableway.rope_owned == 91
}

test "a loaf that comes an hour after its baking is warm, and one a minute later is cold" {
  (came_at, was_warm, rope) = each((7 * hour, true, 91), (7 * hour + 1, false, 90))
  var village = village_without_loops(0)

  // It clips on in the minute after the loop is strung, and then rides for 13.
  run_until(edit village, came_at - 14)
  village.cableway.string(:bakery, :ada)
  run_until(edit village, 8 * hour)
  expect loaves_received(village, :ada) == [Loaf { baked_at: 6 * hour, came_at, was_warm }]
  expect village.cableway.rope_owned == rope
}

test "a loaf goes on cooling while it waits to change lines" {
  (came_at, was_warm) = each((7 * hour, true), (7 * hour + 1, false))
  var village = Village.new(0)
  run_until(edit village, 6 * hour)
  village.cableway.take_down(2)
  run_until(edit village, came_at - 15)
  expect village.cableway.waiting.any(each => each.place is :well and each.parcel.home is :cleo)

  village.cableway.string(:well, :cleo)
  run_until(edit village, 8 * hour)
  expect loaves_received(village, :cleo) == [Loaf { baked_at: 6 * hour, came_at, was_warm }]
}

test "the loaves that have no loop wait at the bakery, and go cold" {
  var game = Game()
  expect game.skip_to(on_day(1, 7)).contains("B6")
  expect game.skip_to(on_day(1, 7, 1)).contains("b6")
}

test "a loaf goes cold at the same minute in its basket and in the panel" {
  var game = Game()
  _ = game.press("44466")  // With no laundry or water, Cleo's loaf hangs at the bakery.
  expect game.skip_to(on_day(1, 7)).contains("▖B") and game.screen().contains("Cleo   ···      B")
  expect game.skip_to(on_day(1, 7, 1)).contains("▖b")
    and game.screen().contains("Cleo   ···      b")
}

test "a household calls out when its bread comes" {
  var game = Game()
  expect not game.skip_to(on_day(1, 6, 27)).contains("warm!")
  expect game.skip_to(on_day(1, 6, 28)).contains("warm!")
  expect not game.skip_to(on_day(1, 7)).contains("warm!")
}

test "a household that gets cold bread doesn't call it warm" {
  var game = Game()
  _ = game.skip_to(on_day(1, 7))
  _ = game.press("\r{up}\r")
  screen = game.skip_to(on_day(1, 7, 14))
  expect screen.contains("cold…") and not screen.contains("warm!")
}

test "the panel shows who got their bread warm, and who got it cold" {
  var game = Game()
  expect game.skip_to(on_day(1, 8)).contains("Cleo   ●·· warm")
  _ = game.press("\r{up}\r")
  expect game.skip_to(on_day(1, 9)).contains("Ada    ○·· cold")
  expect game.skip_to(on_day(1, 13)).contains("Ada    ○●· warm")
}

test "yesterday's late loaf takes none of today's marks" {
  var game = Game(seed: 5)
  game.string([(:bakery, :ada)])
  for (hours, row) in [(6, "●·· warm"), (12, "●●· warm"), (18, "●●● warm")] {
    expect game.skip_to(on_day(4, hours, 30)).contains("Ada    {row}")
  }
}

// Has Ada's waiting loaf come at this hour, by stringing her a loop just in time.
fn Game.bring_adas_loaf(edit self, number: Int, hours: Int) -> Text {
  _ = @skip_to(on_day(number, hours, -14))
  @app.village.cableway.fill_butt(:ada, 20)
  @string([(:bakery, :ada)])
  expect @skip_to(on_day(number, hours, -1)).contains("Ada    ···")
  @skip_to(on_day(number, hours))
}

test "a baking that a late loaf has cost keeps its empty mark" {
  var game = Game()
  expect game.bring_adas_loaf(1, 13).contains("Ada    ○·· cold")
  expect game.skip_to(on_day(1, 18, 30)).contains("Ada    ○·● warm")
}

test "a loaf from the evening before gets no mark, and no word" {
  var game = Game()
  game.string([(:bakery, :ada)])
  expect game.skip_to(on_day(1, 17)).contains("Ada    ●●· warm")
  _ = game.press("x")
  screen = game.bring_adas_loaf(2, 7)
  expect screen.contains("cold…") and screen.contains("Ada    ···\n")
  expect game.skip_to(on_day(2, 12, 30)).contains("Ada    ·●· warm")
}

// A household's row, going by the loaves that were seen to leave the cableway, and when they did.
fn true_row(home: Place, delivered: [(cargo.Parcel, Int)], now: Int) -> Text {
  var marks = "", word = "    "
  for baked_at in [360, 720, 1080].map(minute => now / 1440 * 1440 + minute) {
    found = delivered.first_where(((loaf, _)) => loaf.home == home and loaf.packed_at == baked_at)
    (_, came_at) = found else {
      marks.add("·")
      continue
    }

    marks.add(if came_at <= baked_at + 60 { "●" } else { "○" })
    word = if came_at <= baked_at + 60 { "warm" } else { "cold" }
  }

  "{home.title.pad_end(7)}{marks} {word} "
}

test "in random play, each mark tells how the loaf from that baking came" {
  set_time_limit(120s)
  var days_late = 0
  for seed in 0..4 {
    var game = Game(seed: seed), luck = random.new(seed), delivered = List<(cargo.Parcel, Int)>()
    string_whole_hill(edit game.app.village.cableway)
    for _ in 0..4 * clock.day {
      if luck.below(100) == 0 {
        game.app.selected = luck.below(10)
        game.app.step_rule(Cargo.all[luck.below(Cargo.all.size)])
      }

      loaves = game.app.village.cableway.parcels().filter(parcel => parcel.cargo is :bread)
      game.app.village.pass_minute()
      (now, on_their_way) = (game.app.village.now, game.app.village.cableway.parcels())
      came = loaves.filter(loaf => not on_their_way.has(loaf))
      delivered += came.map(loaf => (loaf, now))
      days_late += came.count(loaf => loaf.packed_at / 1440 < now / 1440)
      if came.is_empty() and now % 360 != 0 { continue }

      screen = game.screen().replace("\n", "      \n")  // Its lines have been trimmed.
      for home in hill.homes() { expect screen.contains(true_row(home, delivered, now)) }
    }
  }

  // The play has to reach the hard case, where a loaf comes on a later day.
  expect days_late >= 10
}
