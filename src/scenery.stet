// Draws the hill, its weather and its buildings, stretched to fit the canvas.
import ./canvas { Canvas, Rgb, rgb }
import ./hill { Place }
import ./seasons { Season, season_at }
import ./sky { Sky }

// The height of the hill's outline at every fifth meter across.
const skyline = [17, 22, 28, 34, 38, 40, 41, 40, 39, 36, 31]

// The cells of a building's front, which has its name. Its roof is on the row above.
pub data Front { left: Int, size: Int, row: Int }

pub fn front(canvas: Canvas, place: Place) -> Front {
  size = place.title.size
  row = canvas.rows - 1 - place.y * canvas.rows / hill.height
  Front { left: place.x * canvas.columns / hill.width - size / 2, size, row }
}

// The height of the ground in this column, in eighths of a row.
fn ground_eighths(canvas: Canvas, column: Int) -> Int {
  position = column * (skyline.size - 1) * 100 / canvas.columns
  (left, right) = (skyline[position / 100], skyline[position / 100 + 1])
  centimeters = left * 100 + (right - left) * (position % 100)
  centimeters * canvas.rows * 8 / (hill.height * 100)
}

// Picks about one cell in `odds`, and the same ones each time.
fn is_picked(column: Int, row: Int, odds: Int) -> Bool {
  mixed = (u32.wrap(column) *% 0x9e3779b1) ^ (u32.wrap(row) *% 0x85ebca6b)
  Int(((mixed ^ (mixed >> 15)) *% 0x2c1b3c6d) >> 12) % odds == 0
}

const part_blocks = [" ", "▁", "▂", "▃", "▄", "▅", "▆", "▇"]

// The ground's color at the top and the foot of the hill, and what grows on it.
data Ground { top: Rgb, foot: Rgb, plant: Str, leaf: Rgb }

// Winter's is gray and not white, so that a running rope still shows against it.
table ground_in(season: Season) -> Ground {
  :spring => Ground { top: rgb(0x4c7a3c), foot: rgb(0x2c4f2c), plant: "♣", leaf: rgb(0x86b85c) }
  :summer => Ground { top: rgb(0x7f7a30), foot: rgb(0x545424), plant: "✿", leaf: rgb(0xffe8a0) }
  :autumn => Ground { top: rgb(0x70492a), foot: rgb(0x443020), plant: "♠", leaf: rgb(0xff9a30) }
  :winter => Ground { top: rgb(0x667a90), foot: rgb(0x3e4c62), plant: "↟", leaf: rgb(0xffffff) }
}

pub fn draw_land(edit canvas: Canvas, sky: Sky) {
  ground = ground_in(season_at(sky.now))
  for row in 0..canvas.rows {
    depth = row * 100 / canvas.rows
    air = sky.color(depth)
    grass = sky.shade(ground.top.toward(ground.foot, depth))
    for column in 0..canvas.columns {
      filled = ground_eighths(canvas, column) - (canvas.rows - 1 - row) * 8
      if filled >= 8 {
        plant = if is_picked(column, row, 37) { ground.plant } else { " " }
        canvas.write(column, row, plant, grass.toward(sky.shade(ground.leaf), 40), grass)
      } else if filled > 0 {
        canvas.write(column, row, part_blocks[filled], grass, air)
      } else {
        has_star = not sky.is_raining and sky.is_dark() and is_picked(column, row, 13)
        canvas.write(
          column,
          row,
          if has_star { "·" } else { " " },
          rgb(0xc8d0ff).toward(air, sky.daylight()),
          air,
        )
      }
    }
  }

  if sky.is_raining { draw_rain(edit canvas, sky) } else { draw_lamp(edit canvas, sky.lamp()) }
}

// It crosses the sky in an arc, and sets behind the hill.
fn draw_lamp(edit canvas: Canvas, lamp: sky.Lamp) {
  column = lamp.progress * canvas.columns / 100
  row = (lamp.progress - 50).pow(2) * canvas.rows / 4000
  if (canvas.rows - 1 - row) * 8 >= ground_eighths(canvas, column) {
    canvas.write(column, row, lamp.glyph, lamp.color, is_bold: true)
  }
}

fn draw_rain(edit canvas: Canvas, sky: Sky) {
  for column in 0..canvas.columns {
    skyline_row = canvas.rows - 1 - ground_eighths(canvas, column) / 8
    for row in 0..canvas.rows {
      if row != skyline_row and is_picked(column, row - sky.now, 17) {
        canvas.write(column, row, "╎", sky.shade(rgb(0x8fc0f0)))
      }
    }
  }
}

table roof(role: hill.Role) -> Rgb {
  :home    => rgb(0xc0583a)
  :shop    => rgb(0xd9a441)
  :landing => rgb(0x8d99a6)
}

// Homes light their lamps after dark.
pub fn draw_building(edit canvas: Canvas, place: Place, sky: Sky) {
  Front { left, size, row } = front(canvas, place)
  plaster = rgb(0xeadfc4)
  wall = if place.role is :home and sky.is_dark() {
    rgb(0xe8a868)
  } else {
    plaster.toward(sky.shade(plaster), 60)
  }

  canvas.write(left - 1, row - 1, "▗{"▄".repeat(size)}▖", sky.shade(roof(place.role)))
  canvas.write(left, row, place.title, rgb(0x30241c), wall)
}

pub const highlight = rgb(0xffe94a)

pub fn draw_cursor(edit canvas: Canvas, place: Place) {
  Front { left, row, .. } = front(canvas, place)
  canvas.write(left - 1, row, "[{place.title}]", rgb(0), highlight, is_bold: true)
}
