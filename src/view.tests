import random
import ./helpers/game { Game, all_keys, at_opening_page, left, right, shift_tab, up }
import ./helpers/setup { on_day, run_until, string_whole_hill }

test "every place is on the screen" {
  var game = Game(each((80, 24), (200, 60)))
  screen = game.screen()
  for place in Place.all { expect screen.contains(place.title) }
}

test "the clock runs, pauses and speeds up" {
  var game = Game()
  expect game.wait(150ms).contains("05:41")
  expect game.press(" ").contains("PAUSED") and game.wait(1s).contains("05:41")
  expect game.press(" +++").contains("12×") and game.wait(50ms).contains("05:45")
  expect game.press("-----").contains("½×")
}

test "a loop is previewed, strung and taken down again" {
  var game = Game()
  expect game.press("\r{up}").contains("Bakery-Ada would take 13 m of rope, with 2 kg of friction.")
  expect game.press("\r").contains("Rope 35 m") and game.app.selected == 3
  expect game.press("x").contains("Rope 48 m")
  expect game.loop_titles() == "Bakery-Well Grocer-Well Well-Cleo"
}

test "`x` takes down the selected loop, and no other" {
  var game = Game()
  expect game.press("\tx").contains("Took down Grocer-Well, and got 14 m of rope back.")
  expect game.loop_titles() == "Bakery-Well Well-Cleo"
}

test "a second `x` takes nothing down, and no loop is selected until one is chosen" {
  (key, title) = each(("\t", "Grocer-Well"), (shift_tab, "Well-Cleo"))
  var game = Game()
  screen = game.press(" xx1a")
  expect game.loop_titles() == "Grocer-Well Well-Cleo" and screen.contains("Rope 62 m")
  expect game.app.village.cableway.loops.all(rope => rope.rules.on(:bread) is :always)

  // Both the panel and the status line say so.
  expect screen.count("No loop is selected.") == 2
  expect game.press(key).contains("{title} 14 m")
  expect not game.screen().contains("No loop is selected.")
}

test "a loop that can't be strung says why, and can be given up" {
  var game = Game()
  expect game.press("\r{right}\r").contains("One end has to be higher")
  expect game.press("{up}{up}{up}\r").contains("too far")
  game.press_escape()
  expect game.screen().contains("arrows move") and game.app.village.cableway.loops.size == 3
}

test "Tab goes around the loops, and moving to a home selects its loop" {
  var game = Game()
  _ = game.press("\t")
  expect game.app.selected == 1
  _ = game.press("{shift_tab}{shift_tab}")
  expect game.app.selected == 2
  _ = game.press("\t{up}{up}")
  expect game.app.cursor == :cleo and game.app.selected == 2
}

test "after `x`, moving to a loop or stringing one selects it" {
  (keys, selected) = each<(Text, Size?)>((up, none), ("{up}{up}", 1), ("\r{up}\r", 2))
  var game = Game()
  _ = game.press("x{keys}")
  expect game.app.selected == selected
}

test "the keys still work when every loop is gone" {
  var game = Game()
  expect game.press("x\tx\txx\t{shift_tab}1a{left}").contains("Rope 90 m")
    and game.app.selected is none
  _ = game.press("\r{up}\r")
  expect game.app.selected == 0 and game.app.village.cableway.loops.size == 1
}

test "the status line counts what's at the cursor" {
  var game = Game()
  expect game.skip_to(on_day(1, 6)).contains("Bakery: bread ×6")
  expect game.press(up).contains("Ada: water 15/20 kg")
}

test "a digit changes one loop's rule, and `a` gives its rules to every loop" {
  var game = Game()
  expect game.press("44").contains("4 L laundry  for bread")
  expect game.press("\t").contains("4 L laundry  always")
  expect game.press("{shift_tab}a\t").contains("4 L laundry  for bread")
}

test "the village waits while the help is open, and the key that closes it does nothing else" {
  var game = Game()
  expect game.press("?").contains("Press any key to play.") and game.wait(1s).contains("05:40")
  expect not game.press("x").contains("Press any key") and game.app.village.cableway.loops.size == 3
  _ = game.press("?qq")
  expect game.session.has_quit()
}

test "the village waits while the terminal is too small" {
  var game = Game()
  game.session.resize(each((79, 24), (80, 23), (20, 6)))
  expect game.screen().contains("The village is")
  _ = game.wait(1s)
  game.session.resize((80, 24))
  expect game.screen().contains("05:40") and game.wait(150ms).contains("05:41")
}

test "`x` doesn't take down a loop that can't be seen" {
  var game = Game()
  game.session.resize((79, 24))
  _ = game.screen()
  _ = game.press("x")
  expect game.loop_titles() == "Bakery-Well Grocer-Well Well-Cleo"
}

test "while the terminal is too small, q quits and no key changes the game" {
  (earlier, key) = (each("", "?", "\r{up}", "q"), each(all_keys()))
  var game = Game()
  before = game.press(earlier)
  game.session.resize((40, 6))
  _ = game.screen()
  _ = game.press(key)
  expect game.session.has_quit() == (key == "q")

  game.session.resize((80, 24))
  expect key == "q" or game.screen() == before
}

test "a household that no loop reaches is marked" {
  var game = Game()
  expect game.skip_to(on_day(1, 6)).contains("Ada    ···      B no way")
  expect not game.screen().contains("Cleo   ···      B no way")
  expect not game.press("\r{up}\r").contains("Ada    ···      B no way")
}

test "each day is summed up at midnight" {
  var game = Game()
  _ = game.skip_to(on_day(1, 23, 59))
  expect game.wait(150ms).contains("Day 1: 3 warm loaves, and 1 of 7 households content.")
}

test "a feast day is announced" {
  var game = Game()
  string_whole_hill(edit game.app.village.cableway)
  _ = game.press("4a")
  game.wait_out_hold()
  _ = game.skip_to(on_day(1, 23, 59))
  screen = game.wait(150ms)
  expect screen.contains("Day 1 was a feast day! 21 warm loaves") and screen.contains("Feasts 1")
}

test "no keys lose a parcel or a meter of rope, or leave a loop selected that isn't there" {
  set_time_limit(120s)
  seed = each(0..4)
  keys = [
    "h",
    "j",
    "k",
    "l",
    "\r",
    "\r",
    "\r",
    "\t",
    shift_tab,
    "x",
    "c",
    "a",
    "1",
    "2",
    "3",
    "4",
    "5",
    "6",
    "?",
  ]
  var game = Game(), luck = random.new(seed)
  for _ in 0..150 {
    before = copy game.app.village.cableway
    (key, had_selection) = (keys[luck.below(keys.size)], game.app.selected is not none)
    _ = game.press(key)
    after = copy game.app.village.cableway
    expect after.parcels().sorted_by(parcel => parcel.id)
      == before.parcels().sorted_by(parcel => parcel.id)
    expect after.spare_rope() + after.loops.sum(rope => Int(rope.length)) == before.rope_owned
    if game.app.selected is some(line) {
      expect line < after.loops.size
    } else {
      expect not had_selection or key == "x"
    }

    _ = game.skip_to(game.app.village.now + luck.below(30))
  }
}

fn Game.has_yellow_rope(edit self) -> Bool {
  @frame().runs().any(runs => runs.any(run => run.style.color == :rgb(0xff, 0xe9, 0x4a)))
}

test "`x` takes down just the loop that's shown as selected, and no key then acts on another" {
  keys = ["h", "j", "k", "l", "\r", "\r", "\rk\r", "\t", shift_tab, "x", "1", "6"]
  var game = Game(), luck = random.new(each(0..60))
  for _ in 0..luck.below(12) { _ = game.press(keys[luck.below(keys.size)]) }
  game.wait_out_hold()

  screen = game.screen()
  loops = copy game.app.village.cableway.loops
  others = loops.filter(rope => not screen.contains("{rope.title()} {rope.length} m"))
  expect game.has_yellow_rope() == (others.size < loops.size)

  _ = game.press("x")
  for key in ["x", "c", "a", "1", "2", "3", "4", "5", "6"] {
    after = game.press(key)
    expect game.app.village.cableway.loops == others and not game.has_yellow_rope()
    expect after.count("No loop is selected.") == if others.is_empty() { 1 } else { 2 }
    expect after.contains("No loops are strung.") == others.is_empty()
  }

  // None of those keys held the clock.
  now = game.app.village.now
  _ = game.wait(150ms)
  expect game.app.village.now == now + 1
}

test "stepping through the rules for water doesn't pour any away" {
  var game = Game()
  for _ in 0..4 {
    _ = game.press("6")
    for _ in 0..3 { _ = game.wait(150ms) }  // That's half as long as the clock is held.
  }

  expect game.app.village.cableway.butts.kilos(:well) == 15
}

test "a place's status line has its butt's size and state, and the prices of what's for sale" {
  var game = Game()
  game.app.village.cableway.add_rope(75)
  expect game.status() == "Bakery: nothing is waiting"
  _ = game.press(up)
  expect game.status() == "Ada: water 15/20 kg · b bigger 10 m · w wrap 15 m"

  game.app.village.cableway.set_frost(true)
  for (keys, line) in [
    ("b", "Ada: water 15/40 kg, frozen · b bigger 20 m · w wrap 15 m"),
    ("w", "Ada: water 15/40 kg, wrapped · b bigger 20 m"),
    ("bb", "Ada: water 15/80 kg, wrapped"),
  ] {
    _ = game.press("{keys}\t")
    expect game.status() == line
  }
}

test "however crowded a place is, its status line has every parcel and both prices" {
  words = "bread ×7, milk ×7, potatoes ×7, laundry ×14, jars ×14"
  (columns, ending) = each(
    (80, "B7 m7 p7 L14 j14 · b 30 m · w 15 m"),
    (103, "B7 m7 p7 L14 j14 · b 30 m · w 15 m"),
    (104, "{words} · b 30 m · w 15 m"),
    (116, "{words} · b bigger 30 m · w wrap 15 m"),
  )

  var game = Game((columns, 24))
  _ = game.press("x\tx\tx\t")
  edit cableway = game.app.village.cableway

  // This is as many parcels as the village can have at once.
  for kind in [Cargo.bread, Cargo.milk, Cargo.potatoes] {
    cableway.string(if kind is :bread { :bakery } else { :grocer }, :well)
    cableway.string(:well, :chapel)
    for home in hill.homes() { cableway.pack(kind, home, 340) }
    for _ in 0..2 {
      rope = copy cableway.loops[0]
      for waiting in cableway.waiting.filter(other => other.place == rope.bottom) {
        cableway.clip_parcel(0, :up, waiting)
      }

      cableway.fill_butt(rope.top, 60)
      cableway.clip_water(0, 40)
      for _ in 0..rope.length { cableway.turn(0) }
      cableway.take_down(0)
    }
  }

  for kind in [Cargo.laundry, Cargo.jars] {
    for _ in 0..14 { cableway.pack(kind, :chapel, 340) }
  }

  cableway.set_frost(true)
  game.app.cursor = :chapel
  expect game.status() == "Chapel: water 20/60 kg, frozen, {ending}"
}

test "a year's report takes the place of the day's, and the run of feasts carries on" {
  var game = Game()
  years: List<(List<Int>, Text)> = [
    ([1, 2, 3, 4, 9, 10, 11, 15, 16], "Year 1: 9 feast days of 16. Your best is 9."),
    ([1, 2, 3, 4, 5, 15, 16], "Year 2: 7 feast days of 16. Your best is 9."),
    ([8], "Year 3: 1 feast day of 16. Your best is 9."),
    ([1, 2, 3, 4, 5, 6, 7, 8, 15, 16], "Year 4: 10 feast days of 16. Your best is 10."),
  ]

  for (feasts, report) in years {
    for number in 1..16 {
      screen = game.end_day(feasts.has(number))
      expect screen.contains("Year's feasts {feasts.count(feast => feast <= number)} ")
      expect game.status().starts_with("Day {game.app.village.day_number() - 1}")
    }

    screen = game.end_day(feasts.has(16))
    expect game.status() == report and screen.contains("Year's feasts 0 ")
    expect screen.contains("Feasts 2 ") == feasts.has(16)
  }

  expect game.end_day(true).contains("Feasts 3 ") and game.screen().contains("Day 66 00:00")
}

test "the season and its day are in view, even behind the help" {
  var game = Game(each((80, 24), (200, 60)))
  for season in ["Spring", "Summer", "Autumn", "Winter", "Spring"] {
    for number in 1..=4 {
      for key in ["?", " "] {
        screen = game.press(key)
        expect screen.contains("{season} day {number} of 4") and screen.contains("Year's feasts 0")
      }

      _ = game.end_day()
    }
  }
}

test "once a year has ended, the best year's feast days are in view, even behind the help" {
  var game = Game(each((80, 24), (200, 60))), best: Int? = none
  for feasts in [3, 1, 12] {
    for number in 1..=16 {
      for key in ["?", " "] {
        screen = game.press(key)
        expect screen.contains("Best") == (best is not none)
        if best is some(most) { expect screen.contains("Best {most} ") }
      }

      _ = game.end_day(number <= feasts)
    }

    best = max(feasts, best else 0)
  }

  expect game.press(up).contains("Best 12 ")
}

test "Gita's call from the hilltop, the year's feasts and the best are all shown in full" {
  (days, feasts) = each((0, 0), (10, 10), (26, 10))
  var game = Game()
  for _ in 0..days { _ = game.end_day(true) }
  string_whole_hill(edit game.app.village.cableway)
  while not game.app.village.households.any(
    family => family.home is :gita and not family.loaves.is_empty()
  ) {
    game.app.village.pass_minute()
  }

  screen = game.screen()
  top_of_map = screen.lines()[1]
  expect top_of_map.contains("warm!") and top_of_map.contains(" Year's feasts {feasts} ")
  expect top_of_map.contains(" Best 16 ") == (days > 16)
}

test "at noon on a season's last day, the status line says what the next will bring" {
  (number, line) = each(
    (3, ""),
    (4, "Summer comes tomorrow: four dry days, with only the dew to fill the butts."),
    (5, ""),
    (8, "Autumn comes tomorrow: showers or rain, and potatoes for everyone, every day."),
    (12, "Winter comes tomorrow: frost freezes unwrapped butts from 17:00 to 09:00."),
    (16, "Spring comes tomorrow: no more frost, and a mix of wet and dry days."),
  )

  // At the fastest speed, noon can fall anywhere in a beat.
  (keys, minutes_early) = each(("\t", 1), ("++", 1), ("++", 2), ("++", 4))
  var game = Game()
  for _ in 1..number { _ = game.end_day() }
  _ = game.skip_to(on_day(number, 12) - minutes_early)
  expect not game.press(keys).contains("tomorrow")
  screen = game.wait(game.app.speed.beat)
  expect screen.contains(line) and screen.contains("tomorrow") == (line != "")
}

test "a second `?` explains the seasons and butts, and one key then starts the game" {
  var game = Game()
  expect game.press("?").contains("? explains the seasons and butts.")
  screen = game.press("?")
  for words in [
    "Summer",
    "Autumn",
    "Winter",
    "b       20 kg bigger",
    "w       wrapped",
    "keep 90 m",
    "* if frozen",
    "Press any key to play.",
    "Spring day 1 of 4",
  ] {
    expect screen.contains(words)
  }

  expect not screen.contains("…") and game.wait(1s).contains("05:40")
  expect not game.press(each("?", "b", " ")).contains("Press any key")
  expect game.status() == "Bakery: nothing is waiting" and game.wait(150ms).contains("05:41")
}

test "the first page of help lists `c` beside `x`, and fits" {
  var game = Game()
  screen = game.press("?")
  expect screen.contains("x c  take it down, clear its stall")
  expect screen.contains("Press any key to play.") and not screen.contains("…")
}

test "the warning of summer and the year's report stay while the player pauses to read them" {
  set_time_limit(120s)
  var game = Game(seed: 3)
  game.tick_into(on_day(4, 12))
  _ = game.press(" +-? ")
  expect game.status().starts_with("Summer comes tomorrow")

  _ = game.press(" ")
  game.tick_into(on_day(17))
  _ = game.skip_to(on_day(17, 0, 12))
  _ = game.press(" +-? ")
  expect game.status() == "Year 1: 0 feast days of 16. Your best is 0."
  expect game.press(up).contains("Best 0 ") and game.status().starts_with("Ada: water")
}

type News = day_report | season_warning | year_report

fn game_with(news: News) -> Game {
  var game = Game()
  days = match news {
    :day_report => 1
    :season_warning => 3
    :year_report => 16
  }

  for _ in 0..days { _ = game.end_day() }
  if news is :season_warning { game.tick_into(on_day(4, 12)) }
  game
}

test "news stays through the keys for the clock and the help, and any other key replaces it" {
  set_time_limit(120s)
  var start = game_with(each(News.all))
  news = start.status()
  for key in all_keys().filter(other => other != "q") {
    var game = Game()
    game.app = copy start.app
    _ = game.press("?{key}")
    if game.app.help_page is not none { _ = game.press(key) }
    expect game.status() == news

    _ = game.press(key)
    if game.app.help_page is not none { _ = game.press("x") }
    expect (game.status() == news) == (key is " " | "+" | "=" | "-" | "?")
  }
}

test "later news replaces news and replies alike, and a reply goes at the next key" {
  var game = game_with(:season_warning)
  _ = game.press(each("  ", "b"))
  _ = game.end_day()
  expect game.status().starts_with("Day 4: ")
  _ = game.press("b")
  expect game.status() == "A shop has no butt."
  _ = game.press(each(" ", "+", "-", "? "))
  expect game.status().starts_with("Bakery: ")
}

const question = "Nothing is saved. Press q again to quit."

test "`q` stops the clock and asks, another key takes that back, and a second `q` quits" {
  is_paused = each(false, true)
  var game = Game()
  _ = game.press(if is_paused { " q" } else { "q" })
  expect not game.session.has_quit() and game.status() == question
  expect game.wait(1s).contains("05:40")

  _ = game.press("x")
  expect game.status() != question and game.loop_titles() == "Bakery-Well Grocer-Well Well-Cleo"
  expect game.wait(150ms).contains(if is_paused { "05:40  PAUSED" } else { "05:41  1×" })

  expect not game.press(each("?q", "??q")).contains("Press any key")
  expect not game.session.has_quit() and game.status() == question
  _ = game.press("q")
  expect game.session.has_quit()
}

test "one `q` quits on the opening page" {
  var game = at_opening_page()
  _ = game.press("q")
  expect game.session.has_quit()
}

// Keys that leave a game with a page of help, a reply, a loose end, a held clock or a pause.
const earlier_keys: List<Text> = ["", "?", "??", "x", "\r{up}", "6", " "]

test "no one key ends a game that has begun, except for Ctrl-C" {
  set_time_limit(120s)
  var game = Game()
  _ = game.press(each(earlier_keys + ["qx", "qx?"]))
  _ = game.press(each(all_keys()))
  expect not game.session.has_quit()
}

test "each of the game's keys takes back the question and does nothing else, and no other does" {
  set_time_limit(120s)
  var start = game_with(:day_report)
  _ = start.press(each(earlier_keys))
  before = start.press(if start.app.help_page is none { "" } else { " " })
  for key in all_keys().filter(other => other != "q") + ["\x1b[B", "\x1b"] {
    var game = Game()
    game.app = copy start.app
    _ = game.press("q")
    if key == "\x1b" { game.press_escape() } else { _ = game.press(key) }
    is_the_games = key.size > 1 or "hjkl123456axcbw +=-?\r\t\x1b".contains(key)
    expect (game.status() == question) == not is_the_games
    expect (game.screen() == before) == is_the_games

    _ = game.press("q")
    expect game.session.has_quit() == not is_the_games
  }
}
