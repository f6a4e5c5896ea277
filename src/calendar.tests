// The season, its day and the feast days, along the top of the map.
import ./helpers/game { Game, up }
import ./helpers/setup { string_whole_hill }

test "the season and its day are in view, even behind the help" {
  var game = Game(each((80, 24), (200, 60)))
  for season in ["Spring", "Summer", "Autumn", "Winter", "Spring"] {
    for number in 1..=4 {
      for key in ["?", " "] {
        screen = game.press(key)
        expect screen.contains("{season} day {number} of 4") and screen.contains("Year's feasts 0")
      }

      _ = game.end_day()
    }
  }
}

test "once a year has ended, the best year's feast days are in view, even behind the help" {
  var game = Game(each((80, 24), (200, 60))), best: Int? = none
  for feasts in [3, 1, 12] {
    for number in 1..=16 {
      for key in ["?", " "] {
        screen = game.press(key)
        expect screen.contains("Best") == (best is not none)
        if best is some(most) { expect screen.contains("Best {most} ") }
      }

      _ = game.end_day(number <= feasts)
    }

    best = max(feasts, best else 0)
  }

  expect game.press(up).contains("Best 12 ")
}

test "Gita's call from the hilltop, the year's feasts and the best are all shown in full" {
  (days, feasts) = each((0, 0), (10, 10), (26, 10))
  var game = Game()
  for _ in 0..days { _ = game.end_day(true) }
  string_whole_hill(edit game.app.village.cableway)
  while not game.app.village.households.any(
    family => family.home is :gita and not family.loaves.is_empty()
  ) {
    game.app.village.pass_minute()
  }

  screen = game.screen()
  top_of_map = screen.lines()[1]
  expect top_of_map.contains("warm!") and top_of_map.contains(" Year's feasts {feasts} ")
  expect top_of_map.contains(" Best 16 ") == (days > 16)
}
