// Plays the game through its keys and its screen, with no terminal.
import extra/term_ui as ui
import extra/tui
import ../app { App }
import ../hill { Place }
import ../view
import ../village
import ./setup { run_until }

pub const up = "\x1b[A"
pub const right = "\x1b[C"
pub const left = "\x1b[D"
pub const shift_tab = "\x1b[Z"

pub fn all_keys() -> List<Text> {
  List.filled_by(95, at => "{Char(u8(at + 32))}") + ["\r", "\t", shift_tab, up, right, left]
}

pub data Game { app: App, session: ui.Session }

pub fn at_opening_page(size: (Int, Int) = (80, 24), seed: Int = 1) -> Game {
  var game = Game { app: App.new(seed), session: ui.Session.new(size) }
  _ = game.screen()
  game
}

// A game whose opening page has been dismissed.
pub fn Game.new(size: (Int, Int) = (80, 24), seed: Int = 1) -> Game {
  var game = at_opening_page(size, seed)
  _ = game.press(" ")
  game
}

// A new game with seed 0, paused at 05:40.
pub fn paused_game() -> Game {
  var game = Game(seed: 0)
  expect game.press(" ").contains("05:40  PAUSED")
  game
}

pub fn Game.frame(edit self) -> tui.Frame {
  edit app = @app
  @session.render((edit provider) => with ui.View = edit provider { view.show(edit app) })
}

pub fn Game.screen(edit self) -> Text { @frame().text() }

fn Game.line_from_bottom(edit self, number: Int) -> Text {
  screen = @screen()
  lines = screen.lines()
  lines[lines.size - number].trim()
}

// The status line.
pub fn Game.status(edit self) -> Text { @line_from_bottom(2) }

// The bottom line, which lists the keys.
pub fn Game.hints(edit self) -> Text { @line_from_bottom(1) }

pub fn Game.loop_titles(self) -> Text {
  @app.village.cableway.loops.map(rope => rope.title()).join(" ")
}

// Types some keys, and returns the screen.
pub fn Game.press(edit self, keys: Str) -> Text {
  @session.send_keys(keys)
  @screen()
}

// `press` can't send this, since its byte could be the start of another key.
pub fn Game.press_escape(edit self) { @session.send_event(:key(:escape, :plain)) }

// Strings each loop as the player would, with Enter at both of its ends.
pub fn Game.string(edit self, loops: [(Place, Place)]) {
  for (from, to) in loops {
    for place in [from, to] {
      @app.cursor = place
      _ = @press("\r")
    }

    expect @status().starts_with("Strung")
  }
}

// Presses a key that has to change nothing, and returns the status line.
pub fn Game.refusal_of(edit self, key: Str) -> Text {
  before = copy @app.village.cableway
  _ = @press(key)
  expect @app.village.cableway.butts == before.butts
  expect @app.village.cableway.rope_owned == before.rope_owned
  @status()
}

// Lets some real time pass, and returns the screen.
pub fn Game.wait(edit self, time: Duration) -> Text {
  @session.advance(time)
  @screen()
}

// A change of rule holds the clock for 900 ms, which is six beats. This waits until the next beat
// will move the clock again, or lets six minutes pass if it isn't held.
pub fn Game.wait_out_hold(edit self) {
  for _ in 0..6 { _ = @wait(150ms) }
}

// Runs the village to this minute without the timer, so with no news, and returns the screen.
pub fn Game.skip_to(edit self, minute: Int) -> Text {
  run_until(edit @app.village, minute)
  @screen()
}

// Lets the timer bring this minute, so that its news is announced.
pub fn Game.tick_into(edit self, minute: Int) {
  _ = @skip_to(minute - 1)
  _ = @wait(150ms)
}

// Ends the day at once, lets midnight come, and returns the screen.
pub fn Game.end_day(edit self, is_feast: Bool = false) -> Text {
  village.jump_to_bedtime(edit @app.village, is_feast)
  @wait(@app.speed.beat)
}
