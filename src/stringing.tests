// Stringing loops, selecting them and taking them down.
import random
import ./helpers/cells { has_rope_in, read_back, red, yellow }
import ./helpers/game { Game, left, paused_game, right, shift_tab, up }

test "a loop is previewed, strung and taken down again" {
  var game = Game()
  expect game.press("\r{up}").contains("Bakery-Ada would take 13 m of rope, with 2 kg of friction.")
  expect game.press("\r").contains("Rope 35 m") and game.app.selected == 3
  expect game.press("x").contains("Rope 48 m")
  expect game.loop_titles() == "Bakery-Well Grocer-Well Well-Cleo"
}

test "a loop that can't be strung says why, and can be given up" {
  var game = Game()
  expect game.press("\r{right}\r").contains("One end has to be higher")
  expect game.press("{up}{up}{up}\r").contains("too far")
  game.press_escape()
  expect game.screen().contains("arrows move") and game.app.village.cableway.loops.size == 3
}

test "a second Enter at the same place gives a loop up" {
  var game = paused_game()
  usual_keys = game.hints()
  _ = game.press("\r")
  expect game.status() == "Tied on at Bakery. Now move to the other end."
  expect game.hints() == "arrows other end  enter string it  esc cancel"

  expect game.press("\r").contains("Rope 48 m") and game.app.village.cableway.loops.size == 3
  expect game.hints() == usual_keys and usual_keys.starts_with("arrows move  enter string")
}

test "a loose rope is red where a loop is already strung, and stays tied on when it's refused" {
  var game = paused_game()
  _ = game.press("\r")
  game.app.cursor = :well
  for key in ["", "\r"] {
    _ = game.press(key)
    expect game.status() == "There's a loop there already." and game.app.tied_at == :bakery
    expect has_rope_in(red, read_back(game.frame()))
  }

  _ = game.press(left)
  expect game.app.cursor == :ada and not has_rope_in(red, read_back(game.frame()))
  _ = game.press("\r")
  expect game.status() == "Strung a loop from Bakery to Ada."
}

test "a loop that takes more than the spare rope says how much more" {
  var game = paused_game()
  game.string([(:bakery, :ada), (:grocer, :bruno), (:well, :chapel)])
  expect game.screen().contains("Rope 12 m")

  _ = game.press("\r{right}\r")
  expect game.app.tied_at == :chapel and game.app.cursor == :dov
  expect game.status() == "You need 3 m more rope. Each warm loaf earns 1 m."
  expect game.app.village.cableway.loops.size == 6
}

test "Tab goes around the loops, and moving to a home selects its loop" {
  var game = Game()
  _ = game.press("\t")
  expect game.app.selected == 1
  _ = game.press("{shift_tab}{shift_tab}")
  expect game.app.selected == 2
  _ = game.press("\t{up}{up}")
  expect game.app.cursor == :cleo and game.app.selected == 2
}

test "`x` takes down the selected loop, and no other" {
  var game = Game()
  expect game.press("\tx").contains("Took down Grocer-Well, and got 14 m of rope back.")
  expect game.loop_titles() == "Bakery-Well Well-Cleo"
}

test "a second `x` takes nothing down, and no loop is selected until one is chosen" {
  (key, title) = each(("\t", "Grocer-Well"), (shift_tab, "Well-Cleo"))
  var game = Game()
  screen = game.press(" xx1a")
  expect game.loop_titles() == "Grocer-Well Well-Cleo" and screen.contains("Rope 62 m")
  expect game.app.village.cableway.loops.all(rope => rope.rules.on(:bread) is :always)

  // Both the panel and the status line say so.
  expect screen.count("No loop is selected.") == 2
  expect game.press(key).contains("{title} 14 m")
  expect not game.screen().contains("No loop is selected.")
}

test "after `x`, moving to a loop or stringing one selects it" {
  (keys, selected) = each<(Text, Size?)>((up, none), ("{up}{up}", 1), ("\r{up}\r", 2))
  var game = Game()
  _ = game.press("x{keys}")
  expect game.app.selected == selected
}

test "the keys still work when every loop is gone" {
  var game = Game()
  expect game.press("x\tx\txx\t{shift_tab}1a{left}").contains("Rope 90 m")
    and game.app.selected is none
  _ = game.press("\r{up}\r")
  expect game.app.selected == 0 and game.app.village.cableway.loops.size == 1
}

test "`x` takes down just the loop that's shown as selected, and no key then acts on another" {
  keys = ["h", "j", "k", "l", "\r", "\r", "\rk\r", "\t", shift_tab, "x", "1", "6"]
  var game = Game(), luck = random.new(each(0..60))
  for _ in 0..luck.below(12) { _ = game.press(keys[luck.below(keys.size)]) }
  game.wait_out_hold()

  screen = game.screen()
  loops = copy game.app.village.cableway.loops
  others = loops.filter(rope => not screen.contains("{rope.title()} {rope.length} m"))
  expect has_rope_in(yellow, read_back(game.frame())) == (others.size < loops.size)

  _ = game.press("x")
  for key in ["x", "c", "a", "1", "2", "3", "4", "5", "6"] {
    after = game.press(key)
    expect game.app.village.cableway.loops == others
      and not has_rope_in(yellow, read_back(game.frame()))
    expect after.count("No loop is selected.") == if others.is_empty() { 1 } else { 2 }
    expect after.contains("No loops are strung.") == others.is_empty()
  }

  // None of those keys held the clock.
  now = game.app.village.now
  _ = game.wait(150ms)
  expect game.app.village.now == now + 1
}
