// The question that `q` asks, and when it quits without asking.
import ./helpers/game { Game, all_keys, at_opening_page, up }

const question = "Nothing is saved. Press q again to quit."

test "`q` stops the clock and asks, another key takes that back, and a second `q` quits" {
  is_paused = each(false, true)
  var game = Game()
  _ = game.press(if is_paused { " q" } else { "q" })
  expect not game.session.has_quit() and game.status() == question
  expect game.wait(1s).contains("05:40")

  _ = game.press("x")
  expect game.status() != question and game.loop_titles() == "Bakery-Well Grocer-Well Well-Cleo"
  expect game.wait(150ms).contains(if is_paused { "05:40  PAUSED" } else { "05:41  1×" })

  expect not game.press(each("?q", "??q")).contains("Press any key")
  expect not game.session.has_quit() and game.status() == question
  _ = game.press("q")
  expect game.session.has_quit()
}

test "one `q` quits on the opening page" {
  var game = at_opening_page()
  _ = game.press("q")
  expect game.session.has_quit()
}

test "`q` asks on the page after the opening one, and taking that back starts the game" {
  var game = at_opening_page(seed: 0)
  _ = game.press("?q")
  expect not game.session.has_quit() and game.status() == question

  screen = game.press(" ")
  expect screen.contains("05:40  1×") and not screen.contains("Press any key")
  expect game.status() != question and game.wait(150ms).contains("05:41  1×")
}

// Keys that leave a game with a page of help, a reply, a loose end, a held clock or a pause.
const earlier_keys: List<Text> = ["", "?", "??", "x", "\r{up}", "6", " "]

test "no one key ends a game that has begun, except for Ctrl-C" {
  set_time_limit(120s)
  var game = Game()
  _ = game.press(each(earlier_keys + ["qx", "qx?"]))
  _ = game.press(each(all_keys()))
  expect not game.session.has_quit()
}

test "each of the game's keys takes back the question and does nothing else, and no other does" {
  set_time_limit(120s)
  var start = Game()
  _ = start.end_day()
  _ = start.press(each(earlier_keys))
  before = start.press(if start.app.mode is :help(_) { " " } else { "" })
  for key in all_keys().filter(other => other != "q") + ["\x1b[B", "\x1b"] {
    var game = Game()
    game.app = copy start.app
    _ = game.press("q")
    if key == "\x1b" { game.press_escape() } else { _ = game.press(key) }
    is_the_games = key.size > 1 or "hjkl123456axcbw +=-?\r\t\x1b".contains(key)
    expect (game.status() == question) == not is_the_games
    expect (game.screen() == before) == is_the_games

    _ = game.press("q")
    expect game.session.has_quit() == not is_the_games
  }
}
