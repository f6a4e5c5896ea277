// What the screen shows, and what each key does.
import extra/term_ui as ui
import extra/tui { Style }
import ./app { App, explain }
import ./cableway { Cableway }
import ./canvas { Canvas }
import ./cargo { Cargo }
import ./help
import ./hill { Place }
import ./panel
import ./picture
import ./weather

const min_columns = 80
const min_rows = 24

// This runs again after every key or timer, so the state only changes inside a handler.
pub fn show(edit app: App) {
  ui.with_size((columns, rows) => {
    if columns < min_columns or rows < min_rows {
      if ui.is_pressed(:char('q')) { ui.quit() }
      return ui.text(
        "The village is waiting for a terminal of at least {min_columns} by {min_rows}. Press q to quit."
      )
    }

    ui.intercept_keys(event => handle_key(edit app, event))
    if not app.is_paused and not app.shows_help and ui.every("clock", app.speed.beat) { app.beat() }
    game(app)
    if app.shows_help { help.show() }
  })
}

fn game(app: App) {
  header(app)
  ui.row(height: :fill, () => {
    ui.canvas((edit frame) => {
      var canvas = Canvas.new(frame.columns, frame.rows)
      picture.draw(edit canvas, app)
      canvas.paint(edit frame)
    })

    panel.show(app)
  })

  ui.label(" {status_line(app)}")
  ui.label(" {key_line(app)}", style: Style { dim: true })
}

// Returns whether the key was one of the game's.
fn handle_key(edit app: App, event: tui.Event) -> Bool {
  :key(key, mods) = event else return false
  if mods is not :plain | :shift { return false }

  if app.shows_help and key is not :char('q') {
    app.shows_help = false
    return true
  }

  app.notice.clear()
  match key {
    :left | :char('h') => app.move_cursor(:left)
    :right | :char('l') => app.move_cursor(:right)
    :up | :char('k') => app.move_cursor(:up)
    :down | :char('j') => app.move_cursor(:down)
    :enter => app.tie()
    :escape => app.tied_at = none
    :tab => app.select_next(if mods is :shift { -1 } else { 1 })
    :char(digit) if digit is '1'..='6' => app.step_rule(Cargo.all[Int(digit) - Int('1')])
    :char('a') => app.share_rules()
    :char('x') => app.take_down()
    :char('b') => app.improve_butt(:enlarge)
    :char('w') => app.improve_butt(:wrap)
    :char(' ') => app.is_paused = not app.is_paused
    :char('+') | :char('=') => app.change_speed(1)
    :char('-') => app.change_speed(-1)
    :char('?') => app.shows_help = true
    :char('q') => ui.quit()
    else => return false
  }

  true
}

fn status_line(app: App) -> Text {
  if not app.notice.is_empty() { return app.notice }
  from = app.tied_at else return describe_place(app.village.cableway, app.cursor)
  if from == app.cursor { return "Tied on at {from.title}. Now move to the other end." }
  rope = app.village.cableway.plan(from, app.cursor) catch refusal { return explain(refusal) }
  "{rope.title()} would take {rope.length} m of rope, with {rope.friction()} kg of friction."
}

fn describe_place(cableway: Cableway, place: Place) -> Text {
  var facts = List<Text>()
  room = cableway.butts.capacity(place)
  if room > 0 { facts.push("water {cableway.butts.kilos(place)}/{room} kg") }
  for waiting in cableway.waiting {
    if waiting.place == place { facts.push(waiting.parcel.cargo.name) }
  }

  counted = facts
    .group_by(fact => fact)
    .map((fact, all) => if all.size > 1 { "{fact} ×{all.size}" } else { fact })
  "{place.title}: {if counted.is_empty() { "nothing is waiting" } else { counted.join(", ") }}"
}

fn key_line(app: App) -> Str {
  if app.tied_at is not none { return "arrows other end  enter string it  esc cancel" }
  "arrows move  enter string  tab loop  1-6 rules  space pause  ? help  q quit"
}

fn header(app: App) {
  village = app.village
  ui.row(gap: 2, padding: (1, 0), () => {
    ui.label("Day {village.day_number()} {weather.clock_face(village.now)}", style: Style {
      bold: true,
    })

    ui.label(if app.is_paused { "PAUSED" } else { app.speed.title }, width: :fixed(6))
    ui.label("Today {village.weather.today.name}, then {village.weather.tomorrow.name}")
    ui.spacer()
    feasts = village.yesterday?.feast_days_running else 0
    if feasts > 0 {
      ui.label("Feasts {feasts}", style: Style { color: :yellow, bold: true })
    }

    ui.label("Rope {village.cableway.spare_rope()} m", style: Style { bold: true })
  })
}
