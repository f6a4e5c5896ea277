// What the screen shows, and what each key does.
import extra/term_ui as ui
import extra/tui { Style }
import ./app { App }
import ./canvas { Canvas }
import ./picture
import ./weather

// This runs again after every key or timer, so the state only changes inside a handler.
pub fn show(edit app: App) {
  if not app.is_paused and ui.every("clock", app.speed.beat) { app.beat() }
  if ui.is_pressed(:char(' '), help: "pause") { app.is_paused = not app.is_paused }
  if ui.is_pressed(:char('+')) or ui.is_pressed(:char('=')) { app.change_speed(1) }
  if ui.is_pressed(:char('-')) { app.change_speed(-1) }
  if ui.is_pressed(:char('q'), help: "quit") { ui.quit() }

  header(app)
  ui.canvas((edit frame) => {
    var canvas = Canvas.new(frame.columns, frame.rows)
    picture.draw(edit canvas, app.village)
    canvas.paint(edit frame)
  })

  ui.key_help()
}

fn header(app: App) {
  village = app.village
  ui.row(gap: 3, padding: (1, 0), () => {
    ui.label("Day {village.day_number()}  {weather.clock_face(village.now)}", style: Style {
      bold: true,
    })

    ui.label(if app.is_paused { "PAUSED" } else { app.speed.title }, width: :fixed(6))
    ui.label("Today {village.weather.today.name}, tomorrow {village.weather.tomorrow.name}")
    ui.spacer()
    ui.label("Rope {village.cableway.spare_rope()} m", style: Style { bold: true })
  })
}
