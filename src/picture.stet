// Draws the cableway on the hillside: ropes, baskets, and what's waiting at each place.
import ./app { App }
import ./butts { Butts }
import ./canvas { Canvas, Rgb, rgb }
import ./cargo { Load }
import ./hill { Place }
import ./household { Household }
import ./loading { Status }
import ./pulley { Loop, Side }
import ./scenery
import ./seasons
import ./sky { Sky }
import ./tokens
import ./village { Village }

// A position in the canvas's dots.
data Dot { x: Int, y: Int }

fn middle_of(column: Int, row: Int) -> Dot { Dot { x: column * 2 + 1, y: row * 4 + 2 } }

// The point that's `part` of `whole` along the way to `other`.
fn Dot.toward(self, other: Dot, part: Int, whole: Int) -> Dot {
  Dot { x: @x + (other.x - @x) * part / whole, y: @y + (other.y - @y) * part / whole }
}

// A loop runs from a corner of the lower roof to the near side of the upper building.
fn pulleys(canvas: Canvas, bottom: Place, top: Place) -> (Dot, Dot) {
  (low, high) = (scenery.front(canvas, bottom), scenery.front(canvas, top))
  (from, to) = if top.x > bottom.x + 5 {
    (low.left + low.size, high.left - 1)
  } else if top.x < bottom.x - 5 {
    (low.left - 1, high.left + high.size)
  } else {
    (low.left + low.size, high.left + high.size)
  }

  (middle_of(from, low.row - 1), middle_of(to, high.row))
}

// Draws a loop's two strands. If it has `travel`, gaps run up one strand and down the other.
fn draw_strands(edit canvas: Canvas, bottom: Place, top: Place, color: Rgb, travel: Int?) {
  (from, to) = pulleys(canvas, bottom, top)
  (across, up) = ((to.x - from.x).abs(), (to.y - from.y).abs())
  steps = max(max(across, up), 1)
  for step in 0..=steps {
    dot = from.toward(to, step, steps)
    for side in [-1, 1] {
      if travel is some(meters) and (step + side * meters).floor_mod(4) == 0 { continue }
      if across > up {
        canvas.dot(dot.x, dot.y + side, color)
      } else {
        canvas.dot(dot.x + side, dot.y, color)
      }
    }
  }
}

pub table status_color(status: Status) -> Rgb {
  :running    => rgb(0xffffff)
  :resting    => rgb(0xb8ab8c)
  :stalled(_) => rgb(0xff5f52)
}

// Climbing baskets hang to the left of the rope, and descending ones to its right.
fn draw_baskets(edit canvas: Canvas, rope: Loop, now: Int) {
  (from, to) = pulleys(canvas, rope.bottom, rope.top)
  var bunches = Map<(Side, Int, Int), List<Load>>()
  for basket in rope.baskets {
    dot = from.toward(to, basket.height + 2, rope.length + 4)
    bunches.get_or_insert((basket.side, dot.x / 2, dot.y / 4), []).push(basket.load)
  }

  for (side, column, row), loads in bunches {
    tiles = tokens.of_loads(loads, now)
    tokens.draw(
      edit canvas,
      if side is :up { column + 1 - tokens.width(tiles) } else { column + 1 },
      row,
      tiles,
    )
  }
}

// The places for a flag, in sixteenths of the way along a rope, from the middle outward.
const flag_places = [8, 7, 9, 6, 10, 5, 11, 4, 12, 3, 13, 2, 14, 1, 15]

// How bad it is to draw a flag over this. Rope is drawn in braille, and the signs mark butts.
table harm_of_covering(glyph: Char?) -> Int {
  some('\u{2800}'..='\u{28ff}') => 0
  some('!') or none             => 3
  some('*' | '#' | '+')         => 2
  else                          => 1
}

// A flag goes on bare rope if there is any, so that it hides no basket, name or other flag.
fn draw_stall_flag(edit canvas: Canvas, rope: Loop, status: Status) {
  (from, to) = pulleys(canvas, rope.bottom, rope.top)
  dots = flag_places.map(part => from.toward(to, part, 16))
  dot = dots.min_by(each => harm_of_covering(canvas.glyph_at(each.x / 2, each.y / 4)))
    else panic("there are places for a flag")
  canvas.write(dot.x / 2, dot.y / 4, "!", rgb(0xffffff), status_color(status), is_bold: true)
}

// Where the two digits for a butt's water begin.
fn butt_column(front: scenery.Front) -> Int { front.left + (front.size - 2) / 2 }

// The parcels that wait at a place are under its name, and the water in its butt is on its roof.
fn draw_stores(edit canvas: Canvas, village: Village, place: Place) {
  front = scenery.front(canvas, place)
  here = village.cableway.waiting.filter(waiting => waiting.place == place)
  tiles = tokens.of_loads(here.map(waiting => Load.parcel(waiting.parcel)), village.now)
  tokens.draw(
    edit canvas,
    front.left + (front.size - tokens.width(tiles)) / 2,
    front.row + 1,
    tiles,
  )

  water = village.cableway.butts.kilos(place)
  if water > 0 {
    canvas.write(
      butt_column(front),
      front.row - 1,
      "{water}".pad_start(2),
      rgb(0xd8ecff),
      rgb(0x2a5f9e),
    )
  }
}

// The cells in part of a row that are off the canvas, or have a name, a basket or a number.
fn cells_taken(canvas: Canvas, column: Int, row: Int, width: Size) -> Int {
  List
    .filled_by(width, at => canvas.glyph_at(column + at, row))
    .count(glyph => glyph is none | some('!'..='~'))
}

// A butt's marks go beside its water, or elsewhere on its building if baskets are in the way.
fn draw_butt_marks(edit canvas: Canvas, butts: Butts, place: Place) {
  var marks = ""
  if butts.is_frozen(place) { marks.add("*") }
  if butts.is_wrapped(place) { marks.add("#") }
  if butts.is_enlarged(place) { marks.add("+") }

  front = scenery.front(canvas, place)
  spots = [
    (butt_column(front) + 2, front.row - 1),
    (butt_column(front) - marks.size, front.row - 1),
    (front.left + front.size, front.row),
    (front.left - marks.size, front.row),
    (butt_column(front), front.row - 2),
    (front.left + front.size + 1, front.row),
    (front.left - marks.size - 1, front.row),
  ]

  (column, row) = spots.min_by(spot => cells_taken(canvas, spot.0, spot.1, marks.size))
    else panic("there are spots for the marks")
  canvas.write(column, row, marks, tokens.ink, rgb(0xd8ecff), is_bold: true)
}

const shout_minutes = 25

// A household calls out from its roof for a while after its bread has come.
fn draw_shout(edit canvas: Canvas, family: Household, now: Int) {
  loaf = family.loaves.last() else return
  if now - loaf.came_at > shout_minutes { return }
  front = scenery.front(canvas, family.home)
  (words, token) = if loaf.was_warm {
    ("warm!", tokens.of_cargo(:bread))
  } else {
    ("cold…", tokens.cold_bread)
  }

  canvas.write(
    front.left + front.size / 2 - 2,
    front.row - 2,
    words,
    token.color,
    tokens.ink,
    is_bold: true,
  )
}

// The loop that's being strung, which is red where it can't go.
fn draw_loose_end(edit canvas: Canvas, app: App) {
  from = app.tied_at else return
  if from == app.cursor { return }
  var color = rgb(0x7cf5e8)
  _ = app.village.cableway.plan(from, app.cursor) catch _ { color = status_color(:stalled(0)) }
  (bottom, top) = if from.y < app.cursor.y { (from, app.cursor) } else { (app.cursor, from) }
  draw_strands(edit canvas, bottom, top, color, 0)
}

// The header is full, so this goes along the top of the sky, which the help leaves in view. At 80
// by 24 it shares that row with Gita's call, so the words can't be any longer.
fn draw_calendar(edit canvas: Canvas, village: Village) {
  season = seasons.season_at(village.now)
  date = " {season.title} day {seasons.day_of_season(village.now)} of {seasons.days_in_season} "
  feasts = " Year's feasts {village.feasts_this_year} "
  canvas.write(0, 0, date, rgb(0xffffff), tokens.ink)
  canvas.write(canvas.columns - feasts.size, 0, feasts, rgb(0xffffff), tokens.ink)
}

pub fn draw(edit canvas: Canvas, app: App) {
  village = app.village
  loops = village.cableway.loops
  statuses = loading.statuses(village.cableway)
  sky = Sky { now: village.now, is_raining: village.weather.is_raining(village.now) }
  scenery.draw_land(edit canvas, sky)
  draw_calendar(edit canvas, village)
  for line, rope in loops {
    travel = if statuses[line] is :running { village.now } else { none }
    color = if line == app.selected { scenery.highlight } else { status_color(statuses[line]) }
    draw_strands(edit canvas, rope.bottom, rope.top, color, travel)
  }

  draw_loose_end(edit canvas, app)

  for place in Place.all {
    scenery.draw_building(edit canvas, place, sky)
    draw_stores(edit canvas, village, place)
  }

  for family in village.households { draw_shout(edit canvas, family, village.now) }
  scenery.draw_cursor(edit canvas, app.cursor)
  for rope in loops { draw_baskets(edit canvas, rope, village.now) }
  for place in Place.all { draw_butt_marks(edit canvas, village.cableway.butts, place) }

  // The flags come last, since the panel may not have room to name every stalled loop.
  for line, rope in loops {
    if statuses[line] is :stalled(_) { draw_stall_flag(edit canvas, rope, statuses[line]) }
  }
}
