// Changing a loop's rules with the keys.
import ./helpers/game { Game, shift_tab }

test "a digit changes one loop's rule, and `a` gives its rules to every loop" {
  var game = Game()
  expect game.press("44").contains("4 L laundry  for bread")
  expect game.press("\t").contains("4 L laundry  always")
  expect game.press("{shift_tab}a\t").contains("4 L laundry  for bread")
}

test "stepping through the rules for water doesn't pour any away" {
  var game = Game()
  for _ in 0..4 {
    _ = game.press("6")
    for _ in 0..3 { _ = game.wait(150ms) }  // That's half as long as the clock is held.
  }

  expect game.app.village.cableway.butts.kilos(:well) == 15
}
