// Draws the hill and its buildings, stretched to fit the canvas.
import ./canvas { Canvas, Rgb, rgb }
import ./hill { Place }

// The height of the hill's outline at every fifth meter across.
const skyline = [17, 21, 27, 31, 36, 39, 40, 39, 37, 32, 29]

// The cells of a building's front, which has its name. Its roof is on the row above.
pub data Front { left: Int, size: Int, row: Int }

pub fn front(canvas: Canvas, place: Place) -> Front {
  size = place.title.size
  row = canvas.rows - 1 - place.y * canvas.rows / hill.height
  Front { left: place.x * canvas.columns / hill.width - size / 2, size, row }
}

// The first row of this column that's ground and not sky.
fn horizon(canvas: Canvas, column: Int) -> Int {
  position = column * (skyline.size - 1) * 100 / canvas.columns
  (left, right) = (skyline[position / 100], skyline[position / 100 + 1])
  centimeters = left * 100 + (right - left) * (position % 100)
  canvas.rows - centimeters * canvas.rows / (hill.height * 100)
}

pub fn draw_land(edit canvas: Canvas) {
  for column in 0..canvas.columns {
    ground_row = horizon(canvas, column)
    for row in 0..canvas.rows {
      depth = row * 100 / canvas.rows
      paper = if row < ground_row {
        rgb(0x4a8fd0).toward(rgb(0xbfe0f0), depth)
      } else {
        rgb(0x4c7a3c).toward(rgb(0x2c4f2c), depth)
      }

      canvas.write(column, row, " ", paper, paper)
    }
  }
}

table roof(role: hill.Role) -> Rgb {
  :home    => rgb(0xc0583a)
  :shop    => rgb(0xd9a441)
  :landing => rgb(0x8d99a6)
}

pub const highlight = rgb(0xffe94a)

pub fn draw_building(edit canvas: Canvas, place: Place) {
  Front { left, size, row } = front(canvas, place)
  canvas.write(left - 1, row - 1, "▗{"▄".repeat(size)}▖", roof(place.role))
  canvas.write(left, row, place.title, rgb(0x30241c), rgb(0xeadfc4))
}

pub fn draw_cursor(edit canvas: Canvas, place: Place) {
  Front { left, row, .. } = front(canvas, place)
  canvas.write(left - 1, row, "[{place.title}]", rgb(0), highlight, is_bold: true)
}
