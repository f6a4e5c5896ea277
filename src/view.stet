// What the screen shows, and what each key does.
import extra/term_ui as ui
import ./canvas { Canvas }
import ./hill { Place }
import ./scenery

pub fn show() {
  ui.canvas((edit frame) => {
    var canvas = Canvas.new(frame.columns, frame.rows)
    scenery.draw_land(edit canvas)
    for place in Place.all { scenery.draw_building(edit canvas, place) }
    canvas.paint(edit frame)
  })

  if ui.is_pressed(:char('q'), help: "quit") { ui.quit() }
  ui.key_help()
}
