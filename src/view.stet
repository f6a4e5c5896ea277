// Lays out the screen, and runs the clock and the keys while there's room to show the game.
import extra/term_ui as ui
import extra/tui { Style }
import ./app { App, explain_stringing }
import ./butts { Butts, Improvement }
import ./canvas { Canvas }
import ./cargo { Load }
import ./help
import ./hill { Place }
import ./keys
import ./panel
import ./picture
import ./tokens
import ./village { Village }
import ./weather

const min_columns = 80
const min_rows = 24

// This runs again after every key or timer, so the state only changes inside a handler.
pub fn show(edit app: App) {
  ui.with_size((columns, rows) => {
    if columns < min_columns or rows < min_rows {
      keys.only_listen_for_quit()
      return ui.text(
        "The village is waiting for a terminal of at least {min_columns} by {min_rows}. Press q to quit."
      )
    }

    ui.intercept_keys(event => keys.handle(edit app, event))
    if not app.is_clock_stopped() and ui.every("clock", app.speed.beat) { app.beat() }

    game(app, columns)
    if app.mode is :help(page) { help.show(page) }
  })
}

fn game(app: App, columns: Int) {
  header(app)
  ui.row(height: :fill, () => {
    ui.canvas((edit frame) => {
      var canvas = Canvas.new(frame.columns, frame.rows)
      picture.draw(edit canvas, app)
      canvas.paint(edit frame)
    })

    panel.show(app)
  })

  ui.label(" {status_line(app, columns - 1)}")
  ui.label(" {keys.hints(app)}", style: Style { dim: true })
}

fn status_line(app: App, room: Int) -> Text {
  if app.mode is :asking_to_quit { return "Nothing is saved. Press q again to quit." }
  if not app.reply.is_empty() { return app.reply }
  if not app.news.is_empty() { return app.news }
  from = app.tied_at else return describe_place(app.village, app.cursor, room)
  if from == app.cursor { return "Tied on at {from.title}. Now move to the other end." }
  rope = app.village.cableway.plan(from, app.cursor) catch refusal {
    return explain_stringing(refusal)
  }

  "{rope.title()} would take {rope.length} m of rope, with {rope.friction()} kg of friction."
}

// At a crowded place, the prices and then the parcels are shortened to fit in `room` columns.
fn describe_place(village: Village, place: Place, room: Int) -> Text {
  cableway = village.cableway
  loads = cableway.waiting.filter(each => each.place == place).map(each => Load.parcel(each.parcel))
  names = loads
    .group_by(load => load.cargo())
    .map((kind, all) => if all.size > 1 { "{kind.name} ×{all.size}" } else { "{kind.name}" })
  if place.role is :shop {
    return "{place.title}: {if names.is_empty() { "nothing is waiting" } else { names.join(", ") }}"
  }

  butt = "{place.title}: {describe_butt(cableway.butts, place)}"
  in_words = butt + names.map(name => ", {name}").join("")
  prices = price_list(cableway.butts, place, "b", "w")
  for ending in [price_list(cableway.butts, place, "b bigger", "w wrap"), prices] {
    if in_words.char_count() + ending.char_count() <= room { return in_words + ending }
  }

  letters = tokens.of_loads(loads, village.now).map(token => token.text)
  "{butt}, {letters.join(" ")}{prices}"
}

fn describe_butt(butts: Butts, place: Place) -> Text {
  var facts = "water {butts.kilos(place)}/{butts.capacity(place)} kg"
  if butts.is_frozen(place) { facts.add(", frozen") }
  if butts.is_wrapped(place) { facts.add(", wrapped") }
  facts
}

// The prices of what can still be bought at a place, each after its label.
fn price_list(butts: Butts, place: Place, enlarge_label: Str, wrap_label: Str) -> Text {
  var prices = ""
  for (improvement, label) in [
    (Improvement.enlarge, enlarge_label),
    (Improvement.wrap, wrap_label),
  ] {
    price = butts.price(place, improvement) catch _ { continue }  // It isn't for sale.
    prices.add(" · {label} {price} m")
  }

  prices
}

fn header(app: App) {
  village = app.village
  ui.row(gap: 2, padding: (1, 0), () => {
    ui.label("Day {village.day_number()} {weather.clock_face(village.now)}", style: Style {
      bold: true,
    })

    ui.label(if app.is_paused { "PAUSED" } else { app.speed.title }, width: :fixed(6))
    ui.label("Today {village.weather.today.name}, then {village.weather.tomorrow.name}")
    ui.spacer()
    feasts = village.yesterday?.feast_days_running else 0
    if feasts > 0 {
      ui.label("Feasts {feasts}", style: Style { color: :yellow, bold: true })
    }

    ui.label("Rope {village.cableway.spare_rope()} m", style: Style { bold: true })
  })
}
