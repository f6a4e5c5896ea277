import random
import ./helpers/game { Game, all_keys, at_opening_page, left, right, shift_tab, up }
import ./helpers/setup { on_day }

test "every place is on the screen" {
  var game = Game(each((80, 24), (200, 60)))
  screen = game.screen()
  for place in Place.all { expect screen.contains(place.title) }
}

test "the clock runs, pauses and speeds up" {
  var game = Game()
  expect game.wait(150ms).contains("05:41")
  expect game.press(" ").contains("PAUSED") and game.wait(1s).contains("05:41")
  expect game.press(" +++").contains("12×") and game.wait(50ms).contains("05:45")
  expect game.press("-----").contains("½×")
}

test "a loop is previewed, strung and taken down again" {
  var game = Game()
  expect game.press("\r{up}").contains("Bakery-Ada would take 13 m of rope, with 2 kg of friction.")
  expect game.press("\r").contains("Rope 35 m") and game.app.selected == 3
  expect game.press("x").contains("Rope 48 m")
  expect game.loop_titles() == "Bakery-Well Grocer-Well Well-Cleo"
}

test "`x` takes down the selected loop, and no other" {
  var game = Game()
  expect game.press("\tx").contains("Took down Grocer-Well, and got 14 m of rope back.")
  expect game.loop_titles() == "Bakery-Well Well-Cleo"
}

test "a second `x` takes nothing down, and no loop is selected until one is chosen" {
  (key, title) = each(("\t", "Grocer-Well"), (shift_tab, "Well-Cleo"))
  var game = Game()
  screen = game.press(" xx1a")
  expect game.loop_titles() == "Grocer-Well Well-Cleo" and screen.contains("Rope 62 m")
  expect game.app.village.cableway.loops.all(rope => rope.rules.on(:bread) is :always)

  // Both the panel and the status line say so.
  expect screen.count("No loop is selected.") == 2
  expect game.press(key).contains("{title} 14 m")
  expect not game.screen().contains("No loop is selected.")
}

test "a loop that can't be strung says why, and can be given up" {
  var game = Game()
  expect game.press("\r{right}\r").contains("One end has to be higher")
  expect game.press("{up}{up}{up}\r").contains("too far")
  game.press_escape()
  expect game.screen().contains("arrows move") and game.app.village.cableway.loops.size == 3
}

test "Tab goes around the loops, and moving to a home selects its loop" {
  var game = Game()
  _ = game.press("\t")
  expect game.app.selected == 1
  _ = game.press("{shift_tab}{shift_tab}")
  expect game.app.selected == 2
  _ = game.press("\t{up}{up}")
  expect game.app.cursor == :cleo and game.app.selected == 2
}

test "after `x`, moving to a loop or stringing one selects it" {
  (keys, selected) = each<(Text, Size?)>((up, none), ("{up}{up}", 1), ("\r{up}\r", 2))
  var game = Game()
  _ = game.press("x{keys}")
  expect game.app.selected == selected
}

test "the keys still work when every loop is gone" {
  var game = Game()
  expect game.press("x\tx\txx\t{shift_tab}1a{left}").contains("Rope 90 m")
    and game.app.selected is none
  _ = game.press("\r{up}\r")
  expect game.app.selected == 0 and game.app.village.cableway.loops.size == 1
}

test "a digit changes one loop's rule, and `a` gives its rules to every loop" {
  var game = Game()
  expect game.press("44").contains("4 L laundry  for bread")
  expect game.press("\t").contains("4 L laundry  always")
  expect game.press("{shift_tab}a\t").contains("4 L laundry  for bread")
}

test "the village waits while the terminal is too small" {
  var game = Game()
  game.session.resize(each((79, 24), (80, 23), (20, 6)))
  expect game.screen().contains("The village is")
  _ = game.wait(1s)
  game.session.resize((80, 24))
  expect game.screen().contains("05:40") and game.wait(150ms).contains("05:41")
}

test "`x` doesn't take down a loop that can't be seen" {
  var game = Game()
  game.session.resize((79, 24))
  _ = game.screen()
  _ = game.press("x")
  expect game.loop_titles() == "Bakery-Well Grocer-Well Well-Cleo"
}

test "while the terminal is too small, q quits and no key changes the game" {
  (earlier, key) = (each("", "?", "\r{up}", "q"), each(all_keys()))
  var game = Game()
  before = game.press(earlier)
  game.session.resize((40, 6))
  _ = game.screen()
  _ = game.press(key)
  expect game.session.has_quit() == (key == "q")

  game.session.resize((80, 24))
  expect key == "q" or game.screen() == before
}

test "a household that no loop reaches is marked" {
  var game = Game()
  expect game.skip_to(on_day(1, 6)).contains("Ada    ···      B no way")
  expect not game.screen().contains("Cleo   ···      B no way")
  expect not game.press("\r{up}\r").contains("Ada    ···      B no way")
}

test "no keys lose a parcel or a meter of rope, or leave a loop selected that isn't there" {
  set_time_limit(120s)
  seed = each(0..4)
  keys = [
    "h",
    "j",
    "k",
    "l",
    "\r",
    "\r",
    "\r",
    "\t",
    shift_tab,
    "x",
    "c",
    "a",
    "1",
    "2",
    "3",
    "4",
    "5",
    "6",
    "?",
  ]
  var game = Game(), luck = random.new(seed)
  for _ in 0..150 {
    before = copy game.app.village.cableway
    (key, had_selection) = (keys[luck.below(keys.size)], game.app.selected is not none)
    _ = game.press(key)
    after = copy game.app.village.cableway
    expect after.parcels().sorted_by(parcel => parcel.id)
      == before.parcels().sorted_by(parcel => parcel.id)
    expect after.spare_rope() + after.loops.sum(rope => Int(rope.length)) == before.rope_owned
    if game.app.selected is some(line) {
      expect line < after.loops.size
    } else {
      expect not had_selection or key == "x"
    }

    _ = game.skip_to(game.app.village.now + luck.below(30))
  }
}

fn Game.has_yellow_rope(edit self) -> Bool {
  @frame().runs().any(runs => runs.any(run => run.style.color == :rgb(0xff, 0xe9, 0x4a)))
}

test "`x` takes down just the loop that's shown as selected, and no key then acts on another" {
  keys = ["h", "j", "k", "l", "\r", "\r", "\rk\r", "\t", shift_tab, "x", "1", "6"]
  var game = Game(), luck = random.new(each(0..60))
  for _ in 0..luck.below(12) { _ = game.press(keys[luck.below(keys.size)]) }
  game.wait_out_hold()

  screen = game.screen()
  loops = copy game.app.village.cableway.loops
  others = loops.filter(rope => not screen.contains("{rope.title()} {rope.length} m"))
  expect game.has_yellow_rope() == (others.size < loops.size)

  _ = game.press("x")
  for key in ["x", "c", "a", "1", "2", "3", "4", "5", "6"] {
    after = game.press(key)
    expect game.app.village.cableway.loops == others and not game.has_yellow_rope()
    expect after.count("No loop is selected.") == if others.is_empty() { 1 } else { 2 }
    expect after.contains("No loops are strung.") == others.is_empty()
  }

  // None of those keys held the clock.
  now = game.app.village.now
  _ = game.wait(150ms)
  expect game.app.village.now == now + 1
}

test "stepping through the rules for water doesn't pour any away" {
  var game = Game()
  for _ in 0..4 {
    _ = game.press("6")
    for _ in 0..3 { _ = game.wait(150ms) }  // That's half as long as the clock is held.
  }

  expect game.app.village.cableway.butts.kilos(:well) == 15
}

const question = "Nothing is saved. Press q again to quit."

test "`q` stops the clock and asks, another key takes that back, and a second `q` quits" {
  is_paused = each(false, true)
  var game = Game()
  _ = game.press(if is_paused { " q" } else { "q" })
  expect not game.session.has_quit() and game.status() == question
  expect game.wait(1s).contains("05:40")

  _ = game.press("x")
  expect game.status() != question and game.loop_titles() == "Bakery-Well Grocer-Well Well-Cleo"
  expect game.wait(150ms).contains(if is_paused { "05:40  PAUSED" } else { "05:41  1×" })

  expect not game.press(each("?q", "??q")).contains("Press any key")
  expect not game.session.has_quit() and game.status() == question
  _ = game.press("q")
  expect game.session.has_quit()
}

test "one `q` quits on the opening page" {
  var game = at_opening_page()
  _ = game.press("q")
  expect game.session.has_quit()
}

// Keys that leave a game with a page of help, a reply, a loose end, a held clock or a pause.
const earlier_keys: List<Text> = ["", "?", "??", "x", "\r{up}", "6", " "]

test "no one key ends a game that has begun, except for Ctrl-C" {
  set_time_limit(120s)
  var game = Game()
  _ = game.press(each(earlier_keys + ["qx", "qx?"]))
  _ = game.press(each(all_keys()))
  expect not game.session.has_quit()
}

test "each of the game's keys takes back the question and does nothing else, and no other does" {
  set_time_limit(120s)
  var start = Game()
  _ = start.end_day()
  _ = start.press(each(earlier_keys))
  before = start.press(if start.app.help_page is none { "" } else { " " })
  for key in all_keys().filter(other => other != "q") + ["\x1b[B", "\x1b"] {
    var game = Game()
    game.app = copy start.app
    _ = game.press("q")
    if key == "\x1b" { game.press_escape() } else { _ = game.press(key) }
    is_the_games = key.size > 1 or "hjkl123456axcbw +=-?\r\t\x1b".contains(key)
    expect (game.status() == question) == not is_the_games
    expect (game.screen() == before) == is_the_games

    _ = game.press("q")
    expect game.session.has_quit() == not is_the_games
  }
}
