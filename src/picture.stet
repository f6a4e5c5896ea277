// Draws the cableway on the hillside: ropes, baskets, and what's waiting at each place.
import ./app { App }
import ./butts { Butts }
import ./canvas { Canvas, Rgb, rgb }
import ./cargo { Load }
import ./hill { Place }
import ./household { Household }
import ./pulley { Loop, Side }
import ./room { Margin, Room, Strip }
import ./scenery
import ./seasons
import ./sky { Sky }
import ./stalls { Status }
import ./tokens
import ./village { Village }

// A position in the canvas's dots.
data Dot { x: Int, y: Int }

fn middle_of(column: Int, row: Int) -> Dot { Dot { x: column * 2 + 1, y: row * 4 + 2 } }

// The point that's `part` of `whole` along the way to `other`.
fn Dot.toward(self, other: Dot, part: Int, whole: Int) -> Dot {
  Dot { x: @x + (other.x - @x) * part / whole, y: @y + (other.y - @y) * part / whole }
}

// A loop runs from a corner of the lower roof to the near side of the upper building.
fn pulleys(canvas: Canvas, bottom: Place, top: Place) -> (Dot, Dot) {
  (low, high) = (scenery.front(canvas, bottom), scenery.front(canvas, top))
  (from, to) = if top.x > bottom.x + 5 {
    (low.left + low.size, high.left - 1)
  } else if top.x < bottom.x - 5 {
    (low.left - 1, high.left + high.size)
  } else {
    (low.left + low.size, high.left + high.size)
  }

  (middle_of(from, low.row - 1), middle_of(to, high.row))
}

// Draws a loop's two strands. If it has `travel`, gaps run up one strand and down the other.
fn draw_strands(edit canvas: Canvas, bottom: Place, top: Place, color: Rgb, travel: Int?) {
  (from, to) = pulleys(canvas, bottom, top)
  (across, up) = ((to.x - from.x).abs(), (to.y - from.y).abs())
  steps = max(max(across, up), 1)
  for step in 0..=steps {
    dot = from.toward(to, step, steps)
    for side in [-1, 1] {
      if travel is some(meters) and (step + side * meters).floor_mod(4) == 0 { continue }
      if across > up {
        canvas.dot(dot.x, dot.y + side, color)
      } else {
        canvas.dot(dot.x + side, dot.y, color)
      }
    }
  }
}

// This is for a stalled loop and its flag, and for a loose end that can't be tied.
const warning_red = rgb(0xff5f52)

table status_color(status: Status) -> Rgb {
  :running    => rgb(0xffffff)
  :resting    => rgb(0xb8ab8c)
  :stalled(_) => warning_red
}

// The one cell that a dot is in.
fn Dot.cell(self) -> Strip { Strip { column: @x / 2, row: @y / 4, width: 1 } }

// Climbing baskets hang to the left of the rope, and descending ones to its right, or as near as
// there's room. Returns how many there was no room for.
fn draw_baskets(edit canvas: Canvas, edit room: Room, rope: Loop, now: Int) -> Int {
  (from, to) = pulleys(canvas, rope.bottom, rope.top)
  var bunches = Map<(Side, Strip), List<Load>>(), left_out = 0
  for basket in rope.baskets {
    dot = from.toward(to, basket.height + 2, rope.length + 4)
    bunches.get_or_insert((basket.side, dot.cell()), []).push(basket.load)
  }

  for (side, cell), loads in bunches {
    tiles = tokens.of_loads(loads, now)
    width = tokens.width(tiles)
    column = if side is :up { cell.column + 1 - width } else { cell.column + 1 }
    match room.reserve_near(Strip { column, row: cell.row, width }) {
      some(strip) => tokens.draw(edit canvas, strip.column, strip.row, tiles)
      none => left_out += loads.size
    }
  }

  left_out
}

// No rope crosses this corner of the sky.
const left_out_corner = Strip { column: 0, row: 1, width: 24 }

// Stalled loops have the first choice of room, since their baskets stay for hours.
fn draw_all_baskets(edit canvas: Canvas, edit room: Room, village: Village, statuses: [Status]) {
  room.reserve(left_out_corner)
  var left_out = 0
  lines = List.filled_by(statuses.size, line => line)
  for line in lines.sorted_by(each => statuses[each] is not :stalled(_)) {
    left_out += draw_baskets(edit canvas, edit room, village.cableway.loops[line], village.now)
  }

  if left_out == 0 { return }
  words = " {left_out.with_noun("basket", "baskets")} not shown "
  canvas.write(left_out_corner.column, left_out_corner.row, words, rgb(0xffffff), tokens.ink)
}

// The places for a flag, in sixteenths of the way along a rope, from the middle outward.
const flag_places = [8, 7, 9, 6, 10, 5, 11, 4, 12, 3, 13, 2, 14, 1, 15]

// A flag goes on its rope, or beside the middle of that if labels and other flags take it all.
fn draw_stall_flag(edit canvas: Canvas, edit room: Room, rope: Loop) {
  (from, to) = pulleys(canvas, rope.bottom, rope.top)
  cells = flag_places.map(part => from.toward(to, part, 16).cell())
  cell = room.reserve_near(cells.first_where(each => room.is_free(each)) else cells[0])
    else panic("labels and flags never fill all the room around a rope")
  canvas.write(cell.column, cell.row, "!", rgb(0xffffff), warning_red, is_bold: true)
}

// Whatever hung on a roof or under a name would look like the place's own, even with none there.
fn reserve_building(edit room: Room, front: scenery.Front) {
  name = Strip { column: front.left, row: front.row, width: front.size }
  roof = Strip { ..name, row: front.row - 1 }
  room.reserve_around(roof, Margin { sides: 1 })
  room.reserve_around(name, Margin { sides: 2, below: 1 })
}

// The parcels that wait at a place are under its name, and nothing may touch them.
fn draw_waiting(edit canvas: Canvas, edit room: Room, village: Village, place: Place) {
  loads = village.cableway.loads_waiting_at(place)
  if loads.is_empty() { return }

  front = scenery.front(canvas, place)
  tiles = tokens.of_loads(loads, village.now)
  width = tokens.width(tiles)
  column = (front.left + (front.size - width) / 2).clamp(0, canvas.columns - width)
  strip = Strip { column, row: front.row + 1, width }
  tokens.draw(edit canvas, strip.column, strip.row, tiles)
  room.reserve_around(strip, Margin { sides: 1, below: 1 })
}

// The water in a butt is on its roof, with the butt's marks after it, and nothing may touch them.
fn draw_butt(edit canvas: Canvas, edit room: Room, butts: Butts, place: Place) {
  if place.role is :shop { return }

  var marks = ""
  if butts.is_frozen(place) { marks.add("*") }
  if butts.is_wrapped(place) { marks.add("#") }
  if butts.is_enlarged(place) { marks.add("+") }

  front = scenery.front(canvas, place)
  strip = Strip {
    column: front.left + (front.size - 2) / 2,
    row: front.row - 1,
    width: 2 + marks.size,
  }

  water = butts.kilos(place)
  if water > 0 {
    canvas.write(strip.column, strip.row, "{water}".pad_start(2), rgb(0xd8ecff), rgb(0x2a5f9e))
  }

  canvas.write(strip.column + 2, strip.row, marks, tokens.ink, rgb(0xd8ecff), is_bold: true)
  room.reserve_around(strip, Margin { sides: 1, above: 1 })
}

const shout_minutes = 25

// A household calls out from its roof for a while after its bread has come.
fn draw_shout(edit canvas: Canvas, edit room: Room, family: Household, now: Int) {
  loaf = family.loaves.last() else return
  if now - loaf.came_at > shout_minutes { return }
  front = scenery.front(canvas, family.home)
  (words, token) = if loaf.was_warm {
    ("warm!", tokens.of_cargo(:bread))
  } else {
    ("cold…", tokens.cold_bread)
  }

  strip = Strip {
    column: front.left + front.size / 2 - 2,
    row: front.row - 2,
    width: words.char_count(),
  }

  canvas.write(strip.column, strip.row, words, token.color, tokens.ink, is_bold: true)
  room.reserve_around(strip, Margin { sides: 1 })
}

// The loop that's being strung, which is red where it can't go.
fn draw_loose_end(edit canvas: Canvas, app: App) {
  from = app.tied_at else return
  if from == app.cursor { return }
  var color = rgb(0x7cf5e8)
  _ = app.village.cableway.plan(from, app.cursor) catch _ { color = warning_red }
  (bottom, top) = if from.y < app.cursor.y { (from, app.cursor) } else { (app.cursor, from) }
  draw_strands(edit canvas, bottom, top, color, 0)
}

// The header is full, so this goes along the top of the sky, which the help leaves in view. At 80
// by 24 it's on both sides of Gita's call, so the words can't be any longer.
fn draw_calendar(edit canvas: Canvas, village: Village) {
  season = seasons.season_at(village.now)
  date = " {season.title} day {seasons.day_of_season(village.now)} of {seasons.days_in_season} "
  best = if village.last_year is some(report) { "· Best {report.best} " } else { "" }
  feasts = " Year's feasts {village.feasts_this_year} "
  canvas.write(0, 0, date + best, rgb(0xffffff), tokens.ink)
  canvas.write(canvas.columns - feasts.size, 0, feasts, rgb(0xffffff), tokens.ink)
}

// `statuses` has one for each loop.
pub fn draw(edit canvas: Canvas, app: App, statuses: [Status]) {
  village = app.village
  loops = village.cableway.loops
  sky = Sky { now: village.now, is_raining: village.weather.is_raining(village.now) }
  scenery.draw_land(edit canvas, sky)
  draw_calendar(edit canvas, village)
  for line, rope in loops {
    travel = if statuses[line] is :running { village.now } else { none }
    color = if line == app.selected { scenery.highlight } else { status_color(statuses[line]) }
    draw_strands(edit canvas, rope.bottom, rope.top, color, travel)
  }

  draw_loose_end(edit canvas, app)

  var room = Room.new(canvas.columns, canvas.rows)
  room.reserve(Strip { column: 0, row: 0, width: canvas.columns })  // This is the calendar's.
  for place in Place.all {
    scenery.draw_building(edit canvas, place, sky)
    reserve_building(edit room, scenery.front(canvas, place))
    draw_butt(edit canvas, edit room, village.cableway.butts, place)
    draw_waiting(edit canvas, edit room, village, place)
  }

  for family in village.households { draw_shout(edit canvas, edit room, family, village.now) }
  scenery.draw_cursor(edit canvas, app.cursor)

  // The flags get their room before the baskets, since the panel may not name every stalled loop.
  for line, rope in loops {
    if statuses[line] is :stalled(_) { draw_stall_flag(edit canvas, edit room, rope) }
  }

  draw_all_baskets(edit canvas, edit room, village, statuses)
}
