// The reports of days and years, the warnings of seasons, and how long they stay on the status
// line.
import ./helpers/game { Game, all_keys, up }
import ./helpers/setup { on_day, string_whole_hill }

test "each day is summed up at midnight" {
  var game = Game()
  _ = game.skip_to(on_day(1, 23, 59))
  expect game.wait(150ms).contains("Day 1: 3 warm loaves, and 1 of 7 households content.")
}

test "a feast day is announced" {
  var game = Game()
  string_whole_hill(edit game.app.village.cableway)
  _ = game.press("4a")
  game.wait_out_hold()
  _ = game.skip_to(on_day(1, 23, 59))
  screen = game.wait(150ms)
  expect screen.contains("Day 1 was a feast day! 21 warm loaves") and screen.contains("Feasts 1")
}

test "a year's report takes the place of the day's, and the run of feasts carries on" {
  var game = Game()
  years: List<(List<Int>, Text)> = [
    ([1, 2, 3, 4, 9, 10, 11, 15, 16], "Year 1: 9 feast days of 16. Your best is 9."),
    ([1, 2, 3, 4, 5, 15, 16], "Year 2: 7 feast days of 16. Your best is 9."),
    ([8], "Year 3: 1 feast day of 16. Your best is 9."),
    ([1, 2, 3, 4, 5, 6, 7, 8, 15, 16], "Year 4: 10 feast days of 16. Your best is 10."),
  ]

  for (feasts, report) in years {
    for number in 1..16 {
      screen = game.end_day(feasts.has(number))
      expect screen.contains("Year's feasts {feasts.count(feast => feast <= number)} ")
      expect game.status().starts_with("Day {game.app.village.day_number() - 1}")
    }

    screen = game.end_day(feasts.has(16))
    expect game.status() == report and screen.contains("Year's feasts 0 ")
    expect screen.contains("Feasts 2 ") == feasts.has(16)
  }

  expect game.end_day(true).contains("Feasts 3 ") and game.screen().contains("Day 66 00:00")
}

test "at noon on a season's last day, the status line says what the next will bring" {
  (number, line) = each(
    (3, ""),
    (4, "Summer comes tomorrow: four dry days, with only the dew to fill the butts."),
    (5, ""),
    (8, "Autumn comes tomorrow: showers or rain, and potatoes for everyone, every day."),
    (12, "Winter comes tomorrow: frost freezes unwrapped butts from 17:00 to 09:00."),
    (16, "Spring comes tomorrow: no more frost, and a mix of wet and dry days."),
  )

  // At the fastest speed, noon can fall anywhere in a beat.
  (keys, minutes_early) = each(("\t", 1), ("++", 1), ("++", 2), ("++", 4))
  var game = Game()
  for _ in 1..number { _ = game.end_day() }
  _ = game.skip_to(on_day(number, 12) - minutes_early)
  expect not game.press(keys).contains("tomorrow")
  screen = game.wait(game.app.speed.beat)
  expect screen.contains(line) and screen.contains("tomorrow") == (line != "")
}

test "the warning of summer and the year's report stay while the player pauses to read them" {
  set_time_limit(120s)
  var game = Game(seed: 3)
  game.tick_into(on_day(4, 12))
  _ = game.press(" +-? ")
  expect game.status().starts_with("Summer comes tomorrow")

  _ = game.press(" ")
  game.tick_into(on_day(17))
  _ = game.skip_to(on_day(17, 0, 12))
  _ = game.press(" +-? ")
  expect game.status() == "Year 1: 0 feast days of 16. Your best is 0."
  expect game.press(up).contains("Best 0 ") and game.status().starts_with("Ada: water")
}

type NewsKind = day_report | season_warning | year_report

fn game_with(news: NewsKind) -> Game {
  var game = Game()
  days = match news {
    :day_report => 1
    :season_warning => 3
    :year_report => 16
  }

  for _ in 0..days { _ = game.end_day() }
  if news is :season_warning { game.tick_into(on_day(4, 12)) }
  game
}

test "news stays through the keys for the clock and the help, and any other key replaces it" {
  set_time_limit(120s)
  var start = game_with(each(NewsKind.all))
  news = start.status()
  for key in all_keys().filter(other => other != "q") {
    var game = Game()
    game.app = copy start.app
    _ = game.press("?{key}")
    if game.app.mode is :help(_) { _ = game.press(key) }
    expect game.status() == news

    _ = game.press(key)
    if game.app.mode is :help(_) { _ = game.press("x") }
    expect (game.status() == news) == (key is " " | "+" | "=" | "-" | "?")
  }
}

test "later news replaces news and replies alike, and a reply goes at the next key" {
  var game = game_with(:season_warning)
  _ = game.press(each("  ", "b"))
  _ = game.end_day()
  expect game.status().starts_with("Day 4: ")
  _ = game.press("b")
  expect game.status() == "A shop has no butt."
  _ = game.press(each(" ", "+", "-", "? "))
  expect game.status().starts_with("Bakery: ")
}
