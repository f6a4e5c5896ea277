// What the screen shows, and what each key does.
import extra/term_ui as ui
import extra/tui { Style }
import ./app { App, explain }
import ./butts { Butts, Improvement }
import ./canvas { Canvas }
import ./cargo { Cargo, Load }
import ./help
import ./hill { Direction, Place }
import ./panel
import ./picture
import ./tokens
import ./village { Village }
import ./weather

const min_columns = 80
const min_rows = 24

// This runs again after every key or timer, so the state only changes inside a handler.
pub fn show(edit app: App) {
  ui.with_size((columns, rows) => {
    if columns < min_columns or rows < min_rows {
      if ui.is_pressed(:char('q')) { ui.quit() }
      return ui.text(
        "The village is waiting for a terminal of at least {min_columns} by {min_rows}. Press q to quit."
      )
    }

    ui.intercept_keys(event => handle_key(edit app, event))
    if not app.is_clock_stopped() and ui.every("clock", app.speed.beat) { app.beat() }

    game(app, columns)
    if app.help_page is some(page) { help.show(page) }
  })
}

fn game(app: App, columns: Int) {
  header(app)
  ui.row(height: :fill, () => {
    ui.canvas((edit frame) => {
      var canvas = Canvas.new(frame.columns, frame.rows)
      picture.draw(edit canvas, app)
      canvas.paint(edit frame)
    })

    panel.show(app)
  })

  ui.label(" {status_line(app, columns - 1)}")
  ui.label(" {key_line(app)}", style: Style { dim: true })
}

type Action =
  | move(Direction)
  | tie
  | untie
  | select(steps: Int)
  | step_rule(Cargo)
  | share_rules
  | take_down
  | clear_stall
  | improve_butt(Improvement)
  | pause
  | change_speed(steps: Int)
  | open_help
  | quit

// It's none if the key isn't one of the game's.
fn action_of(key: tui.Key, is_shifted: Bool) -> Action? {
  match key {
    :left | :char('h') => :move(:left)
    :right | :char('l') => :move(:right)
    :up | :char('k') => :move(:up)
    :down | :char('j') => :move(:down)
    :enter => :tie
    :escape => :untie
    :tab => :select(if is_shifted { -1 } else { 1 })
    :char(digit) if digit is '1'..='6' => :step_rule(Cargo.all[Int(digit) - Int('1')])
    :char('a') => :share_rules
    :char('x') => :take_down
    :char('c') => :clear_stall
    :char('b') => :improve_butt(:enlarge)
    :char('w') => :improve_butt(:wrap)
    :char(' ') => :pause
    :char('+') | :char('=') => :change_speed(1)
    :char('-') => :change_speed(-1)
    :char('?') => :open_help
    :char('q') => :quit
    else => none
  }
}

// Returns whether the key was used.
fn handle_key(edit app: App, event: tui.Event) -> Bool {
  :key(key, mods) = event else return false
  if mods is not :plain | :shift { return false }
  action = action_of(key, mods is :shift)

  // `q` leaves the status line's text alone, so that taking its question back loses nothing.
  if action != :quit {
    if app.is_about_to_quit {
      if action is none { return false }
      app.is_about_to_quit = false
      return true
    }

    if app.help_page is some(page) {
      app.help_page = if page is not :seasons and action == :open_help { :seasons } else { none }
      return true
    }

    // The news stays while the player stops the clock to read it.
    if action is not some(:pause | :change_speed(_) | :open_help) { app.news.clear() }
    app.notice.clear()
  }

  act(edit app, action else return false)
  true
}

fn act(edit app: App, action: Action) {
  match action {
    :move(direction) => app.move_cursor(direction)
    :tie => app.tie()
    :untie => app.tied_at = none
    :select(steps) => app.select_next(steps)
    :step_rule(kind) => app.step_rule(kind)
    :share_rules => app.share_rules()
    :take_down => app.take_down()
    :clear_stall => app.clear_stall()
    :improve_butt(improvement) => app.improve_butt(improvement)
    :pause => app.is_paused = not app.is_paused
    :change_speed(steps) => app.change_speed(steps)
    :open_help => app.help_page = :basics
    :quit if app.is_about_to_quit or app.help_page == :opening => ui.quit()
    :quit => (app.is_about_to_quit, app.help_page) = (true, none)
  }
}

fn status_line(app: App, room: Int) -> Text {
  if app.is_about_to_quit { return "Nothing is saved. Press q again to quit." }
  if not app.notice.is_empty() { return app.notice }
  if not app.news.is_empty() { return app.news }
  from = app.tied_at else return describe_place(app.village, app.cursor, room)
  if from == app.cursor { return "Tied on at {from.title}. Now move to the other end." }
  rope = app.village.cableway.plan(from, app.cursor) catch refusal { return explain(refusal) }
  "{rope.title()} would take {rope.length} m of rope, with {rope.friction()} kg of friction."
}

// At a crowded place, the prices and then the parcels are shortened to fit in `room` columns.
fn describe_place(village: Village, place: Place, room: Int) -> Text {
  cableway = village.cableway
  loads = cableway.waiting.filter(each => each.place == place).map(each => Load.parcel(each.parcel))
  names = loads
    .group_by(load => load.cargo())
    .map((kind, all) => if all.size > 1 { "{kind.name} ×{all.size}" } else { "{kind.name}" })
  if place.role is :shop {
    return "{place.title}: {if names.is_empty() { "nothing is waiting" } else { names.join(", ") }}"
  }

  butt = "{place.title}: {describe_butt(cableway.butts, place)}"
  in_words = butt + names.map(name => ", {name}").join("")
  prices = price_list(cableway.butts, place, "b", "w")
  for ending in [price_list(cableway.butts, place, "b bigger", "w wrap"), prices] {
    if in_words.char_count() + ending.char_count() <= room { return in_words + ending }
  }

  letters = tokens.of_loads(loads, village.now).map(token => token.text)
  "{butt}, {letters.join(" ")}{prices}"
}

fn describe_butt(butts: Butts, place: Place) -> Text {
  var facts = "water {butts.kilos(place)}/{butts.capacity(place)} kg"
  if butts.is_frozen(place) { facts.add(", frozen") }
  if butts.is_wrapped(place) { facts.add(", wrapped") }
  facts
}

// The prices of what can still be bought at a place, each after its label.
fn price_list(butts: Butts, place: Place, enlarge_label: Str, wrap_label: Str) -> Text {
  var prices = ""
  for (improvement, label) in [
    (Improvement.enlarge, enlarge_label),
    (Improvement.wrap, wrap_label),
  ] {
    price = butts.price(place, improvement) catch _ { continue }  // It isn't for sale.
    prices.add(" · {label} {price} m")
  }

  prices
}

fn key_line(app: App) -> Str {
  if app.tied_at is not none { return "arrows other end  enter string it  esc cancel" }
  "arrows move  enter string  tab loop  1-6 rules  space pause  ? help  q quit"
}

fn header(app: App) {
  village = app.village
  ui.row(gap: 2, padding: (1, 0), () => {
    ui.label("Day {village.day_number()} {weather.clock_face(village.now)}", style: Style {
      bold: true,
    })

    ui.label(if app.is_paused { "PAUSED" } else { app.speed.title }, width: :fixed(6))
    ui.label("Today {village.weather.today.name}, then {village.weather.tomorrow.name}")
    ui.spacer()
    feasts = village.yesterday?.feast_days_running else 0
    if feasts > 0 {
      ui.label("Feasts {feasts}", style: Style { color: :yellow, bold: true })
    }

    ui.label("Rope {village.cableway.spare_rope()} m", style: Style { bold: true })
  })
}
