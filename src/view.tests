// The layout, on terminals that are large, just large enough or too small.
import ./helpers/game { Game, all_keys, up }
import ./hill { Place }

test "every place is on the screen" {
  var game = Game(each((80, 24), (200, 60)))
  screen = game.screen()
  for place in Place.all { expect screen.contains(place.title) }
}

test "the village waits while the terminal is too small" {
  var game = Game()
  game.session.resize(each((79, 24), (80, 23), (20, 6)))
  expect game.screen().contains("The village is")
  _ = game.wait(1s)
  game.session.resize((80, 24))
  expect game.screen().contains("05:40") and game.wait(150ms).contains("05:41")
}

test "`x` doesn't take down a loop that can't be seen" {
  var game = Game()
  game.session.resize((79, 24))
  _ = game.screen()
  _ = game.press("x")
  expect game.loop_titles() == "Bakery-Well Grocer-Well Well-Cleo"
}

test "while the terminal is too small, q quits and no key changes the game" {
  (earlier, key) = (each("", "?", "\r{up}", "q"), each(all_keys()))
  var game = Game()
  before = game.press(earlier)
  game.session.resize((40, 6))
  _ = game.screen()
  _ = game.press(key)
  expect game.session.has_quit() == (key == "q")

  game.session.resize((80, 24))
  expect key == "q" or game.screen() == before
}
