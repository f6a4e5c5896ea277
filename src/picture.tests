// What the map shows: flags and ropes, the marks on butts, labels among baskets, and the seasons.
import random
import extra/tui { Frame }
import ./cableway { Cableway }
import ./cargo { Cargo }
import ./helpers/cells { Seen, count_tiles, flags_on, has_rope_in, read_back, red, words_in }
import ./helpers/game { paused_game }
import ./helpers/setup { bring, on_day, run_until, string_every_loop, village_without_loops }

// The canvas that a terminal of 80 by 24 leaves for the picture.
const smallest = (52, 21)

fn drawn(app: App, size: (Int, Int) = smallest) -> Canvas {
  var canvas = Canvas.new(Size(size.0), Size(size.1))
  draw(edit canvas, app, stalls.statuses(app.village.cableway))
  canvas
}

fn painted(canvas: Canvas) -> Frame {
  var frame = Frame.new((canvas.columns, canvas.rows))
  canvas.paint(edit frame)
  frame
}

fn cells_of(canvas: Canvas) -> List<List<Seen>> { read_back(painted(canvas)) }

// A game in which these loops were strung at 05:40, and nothing was changed until this minute.
fn left_until(minute: Int, loops: [(Place, Place)]) -> App {
  var app = App.new(0)
  for (from, to) in loops { app.village.cableway.string(from, to) }
  run_until(edit app.village, minute)
  app
}

// Whether a flag is in the rows and columns that this loop's rope crosses.
fn is_along(canvas: Canvas, flag: Seen, rope: Loop) -> Bool {
  (from, to) = pulleys(canvas, rope.bottom, rope.top)
  min(from.x, to.x) / 2 <= flag.column <= max(from.x, to.x) / 2
    and to.y / 4 <= flag.row <= from.y / 4
}

// What can be read on a place's roof, on its front and under it.
fn labels_at(canvas: Canvas, map: [List<Seen>], place: Place) -> List<Text> {
  front = scenery.front(canvas, place)
  List.filled_by(
    3,
    at => words_in(map[front.row - 1 + at], front.left - 1, front.left + front.size),
  )
}

test "a stalled loop's flag and its basket both show, wherever the basket hangs" {
  height = each(1..13)
  var app = App.new(0)
  app.village = village_without_loops(0)
  edit cableway = app.village.cableway
  cableway.string(:bakery, :ada)

  // The water sets off first, so it comes off first and leaves the loaf hanging.
  cableway.pack(:bread, :ada, 340)
  cableway.clip_water(0, 15)
  for _ in height..13 { cableway.turn(0) }
  cableway.clip_parcel(0, :up, cableway.waiting[0])
  for _ in 0..13 { cableway.turn(0) }
  expect cableway.loops[0].baskets.map(basket => basket.height) == [height]

  canvas = drawn(app)
  [flag] = flags_on(cells_of(canvas)) else panic("there should be one flag")
  expect is_along(canvas, flag, app.village.cableway.loops[0])

  // The other two are in "Bakery" and "Bruno".
  expect painted(canvas).text().count("B") == 3
}

test "a rope is red when its loop has stalled, and not before" {
  var app = App.new(0)
  app.selected = 2
  app.village.cableway.clip_water(0, 15)  // This leaves the well dry.
  for minute in [5 * 60 + 59, 6 * 60] {
    run_until(edit app.village, minute)
    expect has_rope_in(red, cells_of(drawn(app))) == (minute == 6 * 60)
  }
}

test "loops that cross each have a flag of their own" {
  // At the last two sizes, some loops cross in the middle.
  (columns, rows) = each(smallest, (172, 57), (72, 27), (92, 37))
  var cableway = Cableway.new(0), canvas = Canvas.new(Size(columns), Size(rows))
  var room = Room.new(columns, rows)
  string_every_loop(edit cableway)
  for line, rope in cableway.loops {
    before = flags_on(cells_of(canvas))
    draw_stall_flag(edit canvas, edit room, rope)
    after = flags_on(cells_of(canvas))
    expect after.size == line + 1
    expect after.all(flag => before.has(flag) or is_along(canvas, flag, rope))
  }
}

test "on a crowded hill, the map flags each stalled loop and no other" {
  set_time_limit(120s)
  seed = each(0..3)
  var app = App.new(seed), luck = random.new(seed), most_stalled = 0
  string_every_loop(edit app.village.cableway)
  for line in 0..app.village.cableway.loops.size {
    var rules = copy app.village.cableway.loops[line].rules
    for _ in 0..6 { rules.step(Cargo.all[luck.below(Cargo.all.size)]) }
    app.village.cableway.set_rules(line, rules)
  }

  for _ in 0..40 {
    for _ in 0..20 { app.village.pass_minute() }
    cableway = app.village.cableway
    var stalled = List<Loop>()
    for line, status in stalls.statuses(cableway) {
      if status is :stalled(_) { stalled.push(cableway.loops[line]) }
    }

    canvas = drawn(app)
    flags = flags_on(cells_of(canvas))
    expect flags.size == stalled.size
    expect stalled.all(rope => flags.any(flag => is_along(canvas, flag, rope)))
    most_stalled = max(most_stalled, stalled.size)
  }

  expect most_stalled > 2  // That's more than the panel can name.
}

// The marks for a butt that are on this place's building, or next to it.
fn marks_at(canvas: Canvas, map: [List<Seen>], place: Place) -> Text {
  front = scenery.front(canvas, place)
  var marks = ""
  for row in front.row - 2..=front.row {
    for column in front.left - 3..front.left + front.size + 3 {
      glyph = map[row].get(column)?.glyph else continue
      if glyph is '*' | '#' | '+' { marks.push_char(glyph) }
    }
  }

  marks
}

test "frozen, wrapped and bigger butts are marked, even if they're empty" {
  place = each(Place.all.filter(other => other.role is not :shop))
  (has_frost, is_wrapped, is_bigger, marks) = each(
    (false, false, false, ""),
    (false, false, true, "+"),
    (false, true, false, "#"),
    (true, false, false, "*"),
    (true, false, true, "*+"),
    (true, true, true, "#+"),
  )

  var app = App { ..App.new(0), cursor: place, selected: none }
  edit cableway = app.village.cableway
  cableway = Cableway.new(90)
  cableway.add_rope(45)
  cableway.fill_butt(place, u16(each(0, 20)))
  cableway.set_frost(has_frost)
  if is_wrapped { app.improve_butt(:wrap) }
  if is_bigger { app.improve_butt(:enlarge) }

  canvas = drawn(app)
  map = cells_of(canvas)
  expect marks_at(canvas, map, place) == marks and marks_at(canvas, map, :bakery) == ""
}

test "on a crowded hill in winter, baskets and flags hide no butt's marks" {
  set_time_limit(120s)
  var app = App.new(each(0..2))
  string_every_loop(edit app.village.cableway)
  for place in Place.all {
    app.cursor = place
    app.improve_butt(:enlarge)
  }

  for step in 0..200 {
    for _ in 0..3 { app.village.pass_minute() }
    app.village.cableway.set_frost(true)
    app.cursor = Place.all[step % Place.all.size]
    canvas = drawn(app)
    map = cells_of(canvas)
    for place in Place.all {
      expect marks_at(canvas, map, place) == if place.role is :shop { "" } else { "*+" }
    }
  }
}

test "water that's passing the well isn't joined to the number on its roof" {
  canvas = drawn(left_until(on_day(1, 6, 27), []))
  expect labels_at(canvas, cells_of(canvas), :well)[0] == "11"
}

test "a stalled loop's baskets hide neither Cleo's water nor Edda's jars" {
  app = left_until(on_day(6, 21), [
    (:bakery, :ada),
    (:grocer, :bruno),
    (:cleo, :edda),
    (:edda, :gita),
  ])
  canvas = drawn(app)
  map = cells_of(canvas)
  expect labels_at(canvas, map, :cleo)[0] == "1" and labels_at(canvas, map, :edda)[2] == "j"
  expect flags_on(map).any(flag => is_along(canvas, flag, app.village.cableway.loops[5]))
}

test "the baskets that have stalled at Cleo's leave a clear row above her roof's number" {
  var game = paused_game()
  game.string([(:bakery, :ada), (:grocer, :bruno), (:cleo, :edda), (:edda, :gita)])
  _ = game.skip_to(on_day(6, 21))
  map = read_back(game.frame())
  front = scenery.front(Canvas.new(Size(smallest.0), Size(smallest.1)), :cleo)
  number = map[front.row][front.left + 2]  // The header moves the map down by a row.
  expect number.glyph == '1'
  expect words_in(map[number.row - 2], number.column, number.column) == "b2mp2"

  just_above = map[number.row - 1][number.column - 2..number.column + 2]
  expect just_above.all(cell => not cell.is_tile() and cell.glyph != '!')
}

test "the baskets of two loops that have stalled at the chapel can all be seen" {
  canvas = drawn(left_until(on_day(6, 14), [(:well, :chapel), (:chapel, :dov), (:chapel, :finn)]))
  map = cells_of(canvas)
  front = scenery.front(canvas, :chapel)
  nearby = map[front.row - 3..front.row + 1].flat_map(row => copy row[front.left..front.left + 12])
  expect count_tiles(nearby) == Map.of_pairs([('b', 2), ('m', 1), ('p', 1)])
  expect labels_at(canvas, map, :chapel)[0] == "27"
}

fn letter_of(load: Load, now: Int) -> Char { tokens.of_loads([load], now)[0].text.char_list()[0] }

// What a place's roof, its front and the row under it ought to read. It finds what waits there by
// itself, so that a slip in `loads_waiting_at` would show.
fn true_labels(app: App, place: Place) -> List<Text> {
  cableway = app.village.cableway
  var roof = if cableway.butts.kilos(place) > 0 { "{cableway.butts.kilos(place)}" } else { "" }
  if cableway.butts.is_frozen(place) { roof.add("*") }
  if cableway.butts.is_wrapped(place) { roof.add("#") }
  if cableway.butts.is_enlarged(place) { roof.add("+") }

  here = cableway.waiting.filter(waiting => waiting.place == place)
  tiles = tokens.of_loads(here.map(waiting => Load.parcel(waiting.parcel)), app.village.now)
  name = if place == app.cursor { "[{place.title}]" } else { "{place.title}" }
  [roof, name, tiles.map(token => token.text).join("")]
}

// The number of baskets that the map says it has left out.
fn baskets_left_out(map: [List<Seen>]) -> Int {
  (number, rest) = words_in(map[1], 0, 20).cut(' ')
  if rest is not ("basket not shown" | "baskets not shown") { return 0 }
  number.to_int() else panic("they're counted")
}

// Reads the whole map back, and compares it with the village. Returns the baskets left out.
fn check_map(app: App, size: (Int, Int)) -> Int {
  cableway = app.village.cableway
  canvas = drawn(app, size)
  map = cells_of(canvas)
  for place in Place.all {
    expect labels_at(canvas, map, place) == true_labels(app, place)
  }

  flags = flags_on(map)
  statuses = stalls.statuses(cableway)
  expect flags.size == statuses.count(status => status is :stalled(_))
  for line, rope in cableway.loops {
    if statuses[line] is :stalled(_) { expect flags.any(flag => is_along(canvas, flag, rope)) }
  }

  // Every parcel and every kilo in a basket is on the map once, unless it says otherwise.
  var unseen = Map<Char, Int>()
  loads = cableway.waiting.map(waiting => Load.parcel(waiting.parcel))
    + cableway.loops.flat_map(rope => rope.baskets.map(basket => basket.load))
  for load in loads {
    amount = if load is :water(kilos) { Int(kilos) } else { 1 }
    unseen.get_or_insert(letter_of(load, app.village.now), 0) += amount
  }

  for row in map {
    for letter, count in count_tiles(row) { unseen.get_or_insert(letter, 0) -= count }
  }

  left_out = baskets_left_out(map)
  expect unseen.all((_, count) => count >= 0)
  expect unseen.values().sum() >= left_out >= unseen.values().sum() - (unseen.get('~') else 0)
  expect (left_out == 0) == (unseen.values().sum() == 0)
  left_out
}

fn drawn_size(edit luck: random.Rng) -> (Int, Int) {
  (smallest.0 + luck.below(3) * luck.below(30), smallest.1 + luck.below(3) * luck.below(10))
}

test "in random play at any size, every label can be read, and every basket is seen" {
  set_time_limit(120s)
  seed = each(0..12)
  var app = App.new(seed), luck = random.new(seed)
  string_every_loop(edit app.village.cableway)
  for _ in 0..2 * seed {
    app.village.cableway.take_down(luck.below(app.village.cableway.loops.size))
  }

  for _ in 0..60 {
    for _ in 0..luck.below(40) { app.village.pass_minute() }
    app.selected = luck.below(app.village.cableway.loops.size)
    app.step_rule(Cargo.all[luck.below(Cargo.all.size)])
    app.cursor = Place.all[luck.below(Place.all.size)]
    if luck.below(6) == 0 { app.improve_butt(butts.Improvement.all[luck.below(2)]) }
    app.village.cableway.set_frost(luck.below(2) == 0)
    expect check_map(app, smallest) == 0 and check_map(app, drawn_size(edit luck)) == 0
  }
}

// Leaves as long a row of parcels at a place as the village can have: b3B4m7p7L14j14.
fn pile_up(edit cableway: Cableway, place: Place, now: Int) {
  stops: List<Place> = match place {
    :well | :bruno => [:well]
    :dov | :finn | :gita => [:well, :chapel, place]
    else => [:well, place]
  }

  for at, home in hill.homes() {
    bring(edit cableway, :bread, home, stops, if at < 3 { 0 } else { now })
    for kind in [Cargo.milk, Cargo.potatoes] { bring(edit cableway, kind, home, stops) }
    for kind in [Cargo.laundry, Cargo.jars, Cargo.laundry, Cargo.jars] {
      cableway.pack(kind, place, 0)
    }
  }

  // Bruno lives below the well, so his are lowered from there.
  if place is not :bruno { return }
  cableway.string(:bruno, :well)
  for waiting in cableway.waiting.filter(other => other.place is :well) {
    cableway.clip_parcel(0, :down, waiting)
  }

  cableway.take_down(0)
}

test "the longest row of parcels can be read at any place, among the flags of stalled loops" {
  set_time_limit(120s)
  place = each(Place.all.filter(other => other.role is not :shop))
  var app = App.new(0), luck = random.new(Int(place))
  edit cableway = app.village.cableway
  cableway = Cableway.new(90)
  pile_up(edit cableway, place, 340)
  string_every_loop(edit cableway)
  cableway.set_frost(true)
  expect true_labels(app, place)[2] == "b3B4m7p7L14j14"
  for size in [smallest] + List.filled_by(4, _ => drawn_size(edit luck)) {
    expect check_map(app, size) == 0
  }
}

test "with water on every meter of every loop, the map says how many baskets it has no room for" {
  var app = App.new(0)
  edit cableway = app.village.cableway
  string_every_loop(edit cableway)
  for line, rope in copy cableway.loops {
    for _ in 1..rope.length {
      cableway.fill_butt(rope.top, 10)
      cableway.clip_water(line, 10)
      cableway.turn(line)
    }
  }

  // Each basket has 10 kg, so the kilos on the map say how many it shows.
  baskets = cableway.loops.sum(rope => rope.baskets.size)
  kilos_shown = cells_of(drawn(app)).sum(row => count_tiles(row).get('~') else 0)
  expect kilos_shown < 10 * baskets and check_map(app, smallest) == baskets - kilos_shown / 10
  expect check_map(app, (172, 57)) == 0
}

test "the hill has its own plants and its own color in each season" {
  var colors = List<tui.Color>()
  for at, plant in ["♣", "✿", "♠", "↟"] {
    var canvas = Canvas.new(Size(smallest.0), Size(smallest.1))
    noon = on_day(4 * at + 1, 12)
    scenery.draw_land(edit canvas, Sky { now: noon, is_raining: false })
    frame = painted(canvas)
    foot = frame.runs()[canvas.rows - 1][0].style.background
    expect frame.text().contains(plant) and not colors.has(foot)
    colors.push(foot)
  }
}
