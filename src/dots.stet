// Draws lines on the terminal with braille characters, which have 2 by 4 dots in each cell. A cell
// is about twice as tall as it's wide, so the dots are square.
import extra/tui { Frame, Style }
import ./geometry { Point }

const dot_bits: [[u8; 4]; 2] = [[0x01, 0x02, 0x04, 0x40], [0x08, 0x10, 0x20, 0x80]]

data Cell { bits: u8 = 0, style: Style = Style {} }

pub type Dots { columns: Size, rows: Size, cells: List<Cell> }

pub fn Dots.new(columns: Size, rows: Size) -> Dots {
  Dots { columns, rows, cells: List.filled(columns * rows, Cell {}) }
}

// Places are counted in dots. A cell has one style, so a later line recolours the cells it crosses.
pub fn Dots.line(edit self, start: Point, end: Point, style: Style) {
  count = (end - start).max_abs_component().ceil().to_int_clamped(1, 1 << 16)
  for i in 0..=count { @dot(start.mix(end, F64(i) / F64(count)), style) }
}

pub fn Dots.dot(edit self, place: Point, style: Style) {
  x = place.x.floor().to_int(0, max(@columns * 2, 1) - 1) else return
  y = place.y.floor().to_int(0, max(@rows * 4, 1) - 1) else return
  edit cell = @cells.get(y / 4 * @columns + x / 2) else return
  cell = Cell { bits: cell.bits | dot_bits[x % 2][y % 4], style }
}

pub fn Dots.put_on(self, edit frame: Frame) {
  for i, cell in @cells {
    if cell.bits == 0 { continue }
    pattern = Char.of(0x2800 + u32(cell.bits)) else panic("all 256 braille patterns exist")
    frame.put(i % @columns, i / @columns, "{pattern}", cell.style)
  }
}

test "a line is drawn in dots, and what's off the edge is left out" {
  var dots = Dots(3, 1), frame = Frame.new((3, 1))
  dots.line(geometry.point(-9.0, 0.0), geometry.point(9.0, 0.0), Style {})
  dots.line(geometry.point(0.0, -9.0), geometry.point(0.0, 9.0), Style {})
  dots.put_on(edit frame)
  expect frame.text().trim() == "⡏⠉⠉"
}
