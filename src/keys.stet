// What each key does.
import extra/term_ui as ui
import extra/tui
import ./app { App, HelpPage }
import ./butts { Improvement }
import ./cargo { Cargo }
import ./hill { Direction }

type Action =
  | move(Direction)
  | tie
  | untie
  | select(steps: Int)
  | step_rule(Cargo)
  | share_rules
  | take_down
  | clear_stall
  | improve_butt(Improvement)
  | pause
  | change_speed(steps: Int)
  | open_help
  | quit

// It's none if the key isn't one of the game's.
fn action_of(key: tui.Key, is_shifted: Bool) -> Action? {
  match key {
    :left | :char('h') => :move(:left)
    :right | :char('l') => :move(:right)
    :up | :char('k') => :move(:up)
    :down | :char('j') => :move(:down)
    :enter => :tie
    :escape => :untie
    :tab => :select(if is_shifted { -1 } else { 1 })
    :char(digit) if digit is '1'..='6' => :step_rule(Cargo.all[Int(digit) - Int('1')])
    :char('a') => :share_rules
    :char('x') => :take_down
    :char('c') => :clear_stall
    :char('b') => :improve_butt(:enlarge)
    :char('w') => :improve_butt(:wrap)
    :char(' ') => :pause
    :char('+') | :char('=') => :change_speed(1)
    :char('-') => :change_speed(-1)
    :char('?') => :open_help
    :char('q') => :quit
    else => none
  }
}

// Returns whether the key was used.
pub fn handle(edit app: App, event: tui.Event) -> Bool {
  :key(key, mods) = event else return false
  if mods is not :plain | :shift { return false }
  action = action_of(key, mods is :shift)
  match app.mode {
    :playing => {
      clear_messages(edit app, action)
      act(edit app, action else return false)
    }
    :help(page) => leave_page(edit app, page, action)
    :asking_to_quit => answer_question(edit app, action else return false)
  }

  true
}

// Even a key that isn't the game's clears the status line.
fn clear_messages(edit app: App, action: Action?) {
  match action {
    // The question only covers the status line, so that taking it back loses nothing.
    some(:quit) => {}
    // The news stays while the player stops the clock to read it.
    some(:pause | :change_speed(_) | :open_help) => app.reply = none
    else => (app.reply, app.news) = (none, none)
  }
}

fn act(edit app: App, action: Action) {
  match action {
    :move(direction) => app.move_cursor(direction)
    :tie => app.tie()
    :untie => app.tied_at = none
    :select(steps) => app.select_next(steps)
    :step_rule(kind) => app.step_rule(kind)
    :share_rules => app.share_rules()
    :take_down => app.take_down()
    :clear_stall => app.clear_stall()
    :improve_butt(improvement) => app.improve_butt(improvement)
    :pause => app.is_paused = not app.is_paused
    :change_speed(steps) => app.change_speed(steps)
    :open_help => app.mode = :help(:basics)
    :quit => app.mode = :asking_to_quit
  }
}

// Any key leaves a page of help. On the opening page, there's no game to lose by quitting.
fn leave_page(edit app: App, page: HelpPage, action: Action?) {
  match (page, action) {
    (:opening, some(:quit)) => ui.quit()
    (_, some(:quit)) => app.mode = :asking_to_quit
    (:opening | :basics, some(:open_help)) => app.mode = :help(:seasons)
    else => app.mode = :playing
  }
}

fn answer_question(edit app: App, action: Action) {
  if action is :quit { ui.quit() } else { app.mode = :playing }
}

// This takes the place of `handle` while the game can't be seen, so it doesn't ask first.
pub fn only_listen_for_quit() {
  if ui.is_pressed(:char('q')) { ui.quit() }
}

// The keys that the bottom line lists.
pub fn hints(app: App) -> Str {
  if app.tied_at is not none { return "arrows other end  enter string it  esc cancel" }
  "arrows move  enter string  tab loop  1-6 rules  space pause  ? help  q quit"
}
