// A Session runs the view with no terminal.
import ./hill { Place }

type Game { app: App, session: ui.Session }

fn Game.new(size: (Int, Int) = (80, 24)) -> Game {
  var game = Game { app: App.new(1), session: ui.Session.new(size) }
  _ = game.screen()
  game
}

fn Game.screen(edit self) -> Text {
  edit app = @app
  @session.render((edit provider) => with ui.View = edit provider { show(edit app) }).text()
}

// Types some keys, and returns the screen.
fn Game.press(edit self, keys: Str) -> Text {
  @session.send_keys(keys)
  @screen()
}

// Lets some real time pass, and returns the screen.
fn Game.wait(edit self, time: Duration) -> Text {
  @session.advance(time)
  @screen()
}

fn Game.skip_to(edit self, minute: Int) -> Text {
  while @app.village.now < minute { @app.village.pass_minute() }
  @screen()
}

test "every place is on the screen" {
  var game = Game(each((80, 24), (200, 60)))
  screen = game.screen()
  for place in Place.all { expect screen.contains(place.title) }
}

test "the clock runs, pauses and speeds up" {
  var game = Game()
  expect game.wait(150ms).contains("05:41")
  expect game.press(" ").contains("PAUSED") and game.wait(1s).contains("05:41")
  expect game.press(" +++").contains("12×") and game.wait(50ms).contains("05:45")
  expect game.press("-----").contains("½×")
}

test "the loaves that have no loop wait at the bakery, and go cold" {
  var game = Game()
  expect game.skip_to(7 * 60).contains("B6")
  expect game.skip_to(7 * 60 + 1).contains("b6")
}
