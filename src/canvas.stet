// A grid of colored cells, on which text keeps the background that's already behind it.
import extra/tui { Frame, Style }

pub data Rgb { red: u8, green: u8, blue: u8 }

pub fn rgb(code: u32) -> Rgb {
  Rgb { red: u8.wrap(code >> 16), green: u8.wrap(code >> 8), blue: u8.wrap(code) }
}

pub type Percent = Int where 0 <= it <= 100

// Returns the color that's `share` of the way from this one to `other`.
pub fn Rgb.toward(self, other: Rgb, share: Percent) -> Rgb {
  Rgb {
    red: blend(@red, other.red, share),
    green: blend(@green, other.green, share),
    blue: blend(@blue, other.blue, share),
  }
}

fn blend(from: Int, to: Int, share: Percent) -> u8 { u8(from + (to - from) * share / 100) }

pub fn Rgb.color(self) -> tui.Color { :rgb(@red, @green, @blue) }

type Cell { glyph: Char = ' ', ink: Rgb = rgb(0), paper: Rgb = rgb(0), is_bold: Bool = false }

pub type Canvas { pub readonly columns: Size, pub readonly rows: Size, cells: List<Cell> }

pub fn Canvas.new(columns: Size, rows: Size) -> Canvas {
  Canvas { columns, rows, cells: List.filled(columns * rows, Cell {}) }
}

// Whatever is drawn outside the canvas is clipped.
fn Canvas.cell(self, column: Int, row: Int) -> edit Cell? {
  if not (0 <= column < @columns and 0 <= row < @rows) { return none }
  @cells[row * @columns + column]
}

// Writes text whose characters are each one cell wide. Without `paper`, the background stays.
pub fn Canvas.write(
  edit self,
  column: Int,
  row: Int,
  text: Str,
  ink: Rgb,
  paper: Rgb? = none,
  is_bold: Bool = false,
) {
  for offset, glyph in text.char_list() {
    edit cell = @cell(column + offset, row) else continue
    cell = Cell { glyph, ink, paper: paper else cell.paper, is_bold }
  }
}

// The bit of a braille character for each of its dots, by row and then column.
const dot_bits: [[u32; 2]; 4] = [[1, 8], [2, 16], [4, 32], [64, 128]]
const blank_braille: u32 = 0x2800

// Adds one dot. A cell is two dots wide and four high, so dots are about square.
pub fn Canvas.dot(edit self, x: Int, y: Int, ink: Rgb) {
  edit cell = @cell(x.floor_div(2), y.floor_div(4)) else return
  had = if cell.glyph is '\u{2800}'..='\u{28ff}' { u32(Int(cell.glyph)) } else { blank_braille }
  glyph = Char.of(had | dot_bits[y.floor_mod(4)][x.floor_mod(2)]) else panic("all braille is valid")
  cell = Cell { glyph, ink, paper: cell.paper }
}

pub fn Canvas.paint(self, edit frame: Frame) {
  for at, cell in @cells {
    style = Style { color: cell.ink.color(), background: cell.paper.color(), bold: cell.is_bold }
    frame.put(at % @columns, at / @columns, "{cell.glyph}", style)
  }
}

test "text is clipped at the edges, and doesn't wrap" {
  var canvas = Canvas.new(3, 2), frame = Frame.new((3, 2))
  canvas.write(-1, 0, "abcde", rgb(0))
  canvas.write(0, 2, "below", rgb(0))
  canvas.paint(edit frame)
  expect frame.text().trim() == "bcd"
}

test "dots in one cell add up" {
  var canvas = Canvas.new(1, 1), frame = Frame.new((1, 1))
  canvas.dot(0, 0, rgb(0))
  canvas.dot(1, 3, rgb(0))
  canvas.paint(edit frame)
  expect frame.text().trim() == "⢁"
}

expect rgb(0x00ff10).toward(rgb(0xc80010), 50) == rgb(0x648010)
