// Changing a loop's rules with the keys.
import ./helpers/game { Game, paused_game, shift_tab }

test "a digit changes one loop's rule, and `a` gives its rules to every loop" {
  var game = Game()
  expect game.press("44").contains("4 L laundry  for bread")
  expect game.press("\t").contains("4 L laundry  always")
  expect game.press("{shift_tab}a\t").contains("4 L laundry  for bread")
}

test "the status line says what each change of rule means" {
  var game = paused_game()
  for (key, line) in [
    ("3", "On this loop, potatoes (5 kg) will wait until there's the weight to move it."),
    ("3", "On this loop, potatoes (5 kg) may not clip on."),
    ("3", "On this loop, potatoes (5 kg) will clip on at once."),
    ("6", "On this loop, water (1 kg) will only go down when bread needs it."),
    ("a", "Every loop now has these rules."),
    ("4", "On this loop, laundry (5 kg) will only go down when shopping needs it."),
  ] {
    _ = game.press(key)
    expect game.status() == line
  }
}

test "stepping through the rules for water doesn't pour any away" {
  var game = Game()
  for _ in 0..4 {
    _ = game.press("6")
    for _ in 0..3 { _ = game.wait(150ms) }  // That's half as long as the clock is held.
  }

  expect game.app.village.cableway.butts.kilos(:well) == 15
}
