// The two pages of help.
import ./helpers/game { Game }

test "the village waits while the help is open, and the key that closes it does nothing else" {
  var game = Game()
  expect game.press("?").contains("Press any key to play.") and game.wait(1s).contains("05:40")
  expect not game.press("x").contains("Press any key") and game.app.village.cableway.loops.size == 3
  _ = game.press("?qq")
  expect game.session.has_quit()
}

test "the first page of help lists `c` beside `x`, and fits" {
  var game = Game()
  screen = game.press("?")
  expect screen.contains("x c  take it down, clear its stall")
  expect screen.contains("Press any key to play.") and not screen.contains("…")
}

test "a second `?` explains the seasons and butts, and one key then starts the game" {
  var game = Game()
  expect game.press("?").contains("? explains the seasons and butts.")
  screen = game.press("?")
  for words in [
    "Summer",
    "Autumn",
    "Winter",
    "b       20 kg bigger",
    "w       wrapped",
    "keep 90 m",
    "* if frozen",
    "Press any key to play.",
    "Spring day 1 of 4",
  ] {
    expect screen.contains(words)
  }

  expect not screen.contains("…") and game.wait(1s).contains("05:40")
  expect not game.press(each("?", "b", " ")).contains("Press any key")
  expect game.status() == "Bakery: nothing is waiting" and game.wait(150ms).contains("05:41")
}
