// Keeps track of the cells of the map that are spoken for, so that nothing is drawn over another.

// Some cells side by side.
pub data Strip { column: Int, row: Int, width: Int }

fn Strip.moved(self, right: Int, down: Int) -> Strip {
  Strip { ..self, column: @column + right, row: @row + down }
}

spec fn Strip.has(self, column: Int, row: Int) -> Bool {
  row == @row and @column <= column < @column + @width
}

pub type Room { columns: Int, rows: Int, taken: List<Strip> = [] }

pub fn Room.new(columns: Int, rows: Int) -> Room { Room { columns, rows } }

pub fn Room.reserve(edit self, strip: Strip) { @taken.push(strip) }

// The cells to keep clear around a strip: columns on each side of it, and rows above and below.
pub data Margin { sides: Int, above: Int = 0, below: Int = 0 }

pub fn Room.reserve_around(edit self, strip: Strip, margin: Margin) {
  (column, width) = (strip.column - margin.sides, strip.width + 2 * margin.sides)
  for row in strip.row - margin.above..=strip.row + margin.below {
    @reserve(Strip { column, row, width })
  }
}

// Whether each of a strip's cells is on the map, and in no strip that has been reserved.
spec fn Room.has_cells_for(self, strip: Strip) -> Bool {
  every column in strip.column..strip.column + strip.width {
    0 <= column < @columns
      and 0 <= strip.row < @rows
      and every other in @taken { not other.has(column, strip.row) }
  }
}

pub fn Room.is_free(self, strip: Strip) -> Bool {
  claim if result { @has_cells_for(strip) }

  end = strip.column + strip.width
  0 <= strip.column
    and end <= @columns
    and 0 <= strip.row < @rows
    and @taken.all(
      other => other.row != strip.row
        or end <= other.column
        or other.column + other.width <= strip.column
    )
}

// How many columns something may be moved from where it belongs. A row is as far as two columns.
const reach = 8

// Every move that's within reach, as columns to the right and rows down, shortest first.
const moves = moves_within_reach()

fn moves_within_reach() -> List<(Int, Int)> {
  var found = List<(Int, Int)>()
  for down in -reach / 2..=reach / 2 {
    aside = reach - 2 * down.abs()
    for right in -aside..=aside { found.push((right, down)) }
  }

  found.sorted_by(((right, down)) => (right * right + 4 * down * down, down.abs()))
}

// Reserves the free strip that's nearest to this one, and returns it. It's none if none is in
// reach.
pub fn Room.reserve_near(edit self, wanted: Strip) -> Strip? {
  claim if result is some(strip) {
    strip.width == wanted.width
      and (old self).has_cells_for(strip)
      and @taken == old @taken + [strip]
  } else {
    @taken == old @taken
  }

  (right, down) = try moves.first_where(move => @is_free(wanted.moved(move.0, move.1)))
  strip = wanted.moved(right, down)
  @reserve(strip)
  strip
}

test "a strip stays where it belongs if it can, and otherwise goes as near as it can" {
  var room = Room.new(20, 9)
  wanted = Strip { column: 9, row: 4, width: 1 }
  for (right, down) in [(0, 0), (-1, 0), (1, 0), (-2, 0), (2, 0), (0, -1), (0, 1)] {
    expect room.reserve_near(wanted) == wanted.moved(right, down)
  }
}

test "a strip is moved in from the edge, but no further than its reach" {
  var room = Room.new(20, 1)
  expect room.reserve_near(Strip { column: 18, row: 0, width: 4 })?.column == 16
  expect room.reserve_near(Strip { column: 17, row: 0, width: 8 }) is none
  expect room.reserve_near(Strip { column: 16, row: 0, width: 8 })?.column == 8
}

test "a margin keeps its cells clear, corners and all, and no others" {
  var room = Room.new(20, 9)
  room.reserve_around(Strip { column: 8, row: 4, width: 3 }, Margin { sides: 2, above: 1 })
  (column, row) = (each(0..20), each(0..9))
  expect room.is_free(Strip { column, row, width: 1 }) == not (column is 6..=12 and row is 3 | 4)
}
