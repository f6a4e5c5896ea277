// Reads a frame back into cells, as the player sees them.
import extra/tui { Frame }
import ../cargo { Cargo }
import ../tokens

pub data Seen { column: Int, row: Int, glyph: Char, ink: tui.Color, paper: tui.Color }

pub const red = tui.Color.rgb(0xff, 0x5f, 0x52)
pub const yellow = tui.Color.rgb(0xff, 0xe9, 0x4a)

// Each row of cells, from the top.
pub fn read_back(frame: Frame) -> List<List<Seen>> {
  var rows = List<List<Seen>>()
  for row, runs in frame.runs() {
    var cells = List<Seen>()
    for run in runs {
      (ink, paper) = (run.style.color, run.style.background)
      for glyph in run.text.chars {
        cells.push(Seen { column: cells.size, row, glyph, ink, paper })
      }
    }

    rows.push(cells)
  }

  rows
}

// Baskets and waiting parcels are both tiles.
pub fn Seen.is_tile(self) -> Bool {
  if @ink != tokens.ink.color() { return false }
  looks = Cargo.all.map(kind => tokens.of_cargo(kind)) + [tokens.cold_bread]
  looks.any(look => @paper == look.color.color())
}

// The cells that show a stall's flag, which is a `!` on red.
pub fn flags_on(map: [List<Seen>]) -> List<Seen> {
  map.flat_map(row => row.filter(cell => cell.glyph == '!' and cell.paper == red))
}

// Only ropes are drawn in this red or this yellow.
pub fn has_rope_in(color: tui.Color, map: [List<Seen>]) -> Bool {
  map.any(row => row.any(cell => cell.ink == color))
}

// The words and numbers of a row that reach into these columns, each in full. A flag isn't one.
pub fn words_in(cells: [Seen], first: Int, last: Int) -> Text {
  var words = List<Text>(), word = ""
  for column in 0..=cells.size {
    if cells.get(column) is some(cell) and cell.glyph is '"'..='~' {
      word.push_char(cell.glyph)
    } else if not word.is_empty() {
      if column > first and column - word.size <= last { words.push(copy word) }
      word.clear()
    }
  }

  words.join(" ")
}

// How many of each letter the tiles in these cells come to.
pub fn count_tiles(cells: [Seen]) -> Map<Char, Int> {
  var counts = Map<Char, Int>()
  for at, cell in cells {
    if not cell.is_tile() or cell.glyph.is_digit() { continue }
    var digits = ""
    for next in cells[at + 1..] {
      if not next.is_tile() or not next.glyph.is_digit() { break }
      digits.push_char(next.glyph)
    }

    counts.get_or_insert(cell.glyph, 0) += digits.to_int() else 1
  }

  counts
}
