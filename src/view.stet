// Lays out the screen, and runs the clock and the keys while the terminal is large enough.
import extra/term_ui as ui
import extra/tui { Style }
import ./app { App }
import ./canvas { Canvas }
import ./clock
import ./help
import ./keys
import ./panel
import ./picture
import ./stalls
import ./status_line

const min_columns = 80
const min_rows = 24

// This runs again after every key or timer, so the state only changes inside a handler.
pub fn show(edit app: App) {
  ui.with_size((columns, rows) => {
    if columns < min_columns or rows < min_rows {
      keys.only_listen_for_quit()
      return ui.text(
        "The village is waiting for a terminal of at least {min_columns} by {min_rows}. Press q to quit."
      )
    }

    ui.intercept_keys(event => keys.handle(edit app, event))
    if not app.is_clock_stopped() and ui.every("clock", app.speed.beat) { app.beat() }

    game(app, columns)
    if app.mode is :help(page) { help.show(page) }
  })
}

fn game(app: App, columns: Int) {
  statuses = stalls.statuses(app.village.cableway)
  header(app)
  ui.row(height: :fill, () => {
    ui.canvas((edit frame) => {
      var canvas = Canvas.new(frame.columns, frame.rows)
      picture.draw(edit canvas, app, statuses)
      canvas.paint(edit frame)
    })

    panel.show(app, statuses)
  })

  ui.label(" {status_line.text(app, columns - 1)}")
  ui.label(" {keys.hints(app)}", style: Style { dim: true })
}

fn header(app: App) {
  village = app.village
  ui.row(gap: 2, padding: (1, 0), () => {
    ui.label("Day {village.day_number()} {clock.face(village.now)}", style: Style { bold: true })

    ui.label(if app.is_paused { "PAUSED" } else { app.speed.title }, width: :fixed(6))
    ui.label("Today {village.weather.today.name}, then {village.weather.tomorrow.name}")
    ui.spacer()
    feasts = village.yesterday?.feast_days_running else 0
    if feasts > 0 {
      ui.label("Feasts {feasts}", style: Style { color: :yellow, bold: true })
    }

    ui.label("Rope {village.cableway.spare_rope()} m", style: Style { bold: true })
  })
}
