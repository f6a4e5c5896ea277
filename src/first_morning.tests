// Plays the first morning that README.md shows, and compares the screen with what's printed there.
import ./helpers/game { Game, up }
import ./helpers/setup { on_day }

const readme: [u8] = embed "../README.md"

test "the first morning goes as README.md says, however long the first pause takes" {
  var game = Game(seed: 0)
  for _ in 0..each(0..20) { _ = game.wait(150ms) }
  expect game.press(" ").contains("PAUSED") and game.screen().contains("Rope 48 m")

  for (key, line) in [
    ("\r", "Tied on at Bakery. Now move to the other end."),
    (up, "Bakery-Ada would take 13 m of rope, with 2 kg of friction."),
    ("\r", "Strung a loop from Bakery to Ada."),
  ] {
    _ = game.press(key)
    expect game.status() == line and readme.contains(line)
  }

  expect game.press(" ").contains("Rope 35 m")
  while game.app.village.now < on_day(1, 6, 30) { _ = game.wait(150ms) }
  expect readme.contains(game.screen())
}
