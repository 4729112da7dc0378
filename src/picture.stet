// A picture in terminal cells. Each cell has two pixels, one above the other, and may be covered
// by a character or by braille dots, of which there are two across and four down.
import unicode
import extra/tui { Frame, Style }
import ./light { Look, Rgb }

// `shade` stands in for the color when there is none.
pub data Pixel { color: Rgb, shade: Char }

type Cell {
  top: Pixel,
  bottom: Pixel,
  dots: u8 = 0,
  ink: Rgb = light.rgb(0.0, 0.0, 0.0),
  is_taken: Bool = false,
}

type Label { column: Int, row: Int, text: Text, ink: Rgb, is_reversed: Bool = false }

pub type Picture {
  pub readonly columns: Size,
  pub readonly rows: Size,
  cells: List<Cell>,
  labels: List<Label> = [],
}

const braille_blank = 0x2800
const braille_bits: [[u8; 2]; 4] = [[0x01, 0x08], [0x02, 0x10], [0x04, 0x20], [0x40, 0x80]]

// Positions in a picture are given as how far across and down they are, from 0 to 1. `paint` is
// called with the middle of each pixel.
pub fn Picture.new(columns: Size, rows: Size, paint: fn(F64, F64) -> Pixel) -> Picture {
  var cells = List<Cell>()
  for row in 0..rows {
    for column in 0..columns {
      across = (F64(column) + 0.5) / F64(columns)
      top = paint(across, (F64(row) + 0.25) / F64(rows))
      cells.push(Cell { top, bottom: paint(across, (F64(row) + 0.75) / F64(rows)) })
    }
  }

  Picture { columns, rows, cells }
}

// Returns which of `count` equal parts a position is in, or none if it's outside the picture.
fn part(position: F64, count: Int) -> Int? {
  if count < 1 or not (0.0 <= position <= 1.0) { return none }
  (position * F64(count)).floor().to_int_clamped(0, count - 1)
}

// Returns the column and row of a position.
fn Picture.cell_at(self, position: (F64, F64)) -> (Int, Int)? {
  (try part(position.0, @columns), try part(position.1, @rows))
}

fn Picture.dot(edit self, position: (F64, F64), ink: Rgb) {
  x = part(position.0, @columns * 2) else return
  y = part(position.1, @rows * 4) else return
  edit cell = @cells[y / 4 * @columns + x / 2]
  cell.dots |= braille_bits[y % 4][x % 2]
  cell.ink = ink
}

pub fn Picture.line(edit self, from: (F64, F64), to: (F64, F64), ink: Rgb) {
  (across, down) = (to.0 - from.0, to.1 - from.1)
  dots = max(across.abs() * F64(@columns * 2), down.abs() * F64(@rows * 4))

  // Each step is shorter than a dot, so that rounding can't skip one.
  steps = (dots.ceil().to_int() else panic("a line is finite")) + 1
  for step in 0..=steps {
    share = F64(step) / F64(steps)
    @dot((from.0 + across * share, from.1 + down * share), ink)
  }
}

// Writes text, unless it would leave the picture or touch earlier text. Returns whether it did.
fn Picture.write(edit self, take label: Label) -> Bool {
  (column, row) = (label.column, label.row)
  end = column + tui.display_width(label.text)
  if column < 0 or end > @columns or row < 0 or row >= @rows { return false }
  edit covered = @cells[row * @columns + column..row * @columns + end]
  if covered.any(cell => cell.is_taken) { return false }
  for edit cell in covered { cell.is_taken = true }
  @labels.push(label)
  true
}

// Whether the position is inside the picture, with no line or text on it.
pub fn Picture.is_blank(self, position: (F64, F64)) -> Bool {
  (column, row) = @cell_at(position) else return false
  cell = @cells[row * @columns + column]
  cell.dots == 0 and not cell.is_taken
}

pub fn Picture.mark(
  edit self,
  position: (F64, F64),
  symbol: Str,
  ink: Rgb,
  is_reversed: Bool = false,
) -> Bool {
  (column, row) = @cell_at(position) else return false
  @write(Label { column, row, text: symbol, ink, is_reversed })
}

// Writes a name beside a position, in the first place where it doesn't cover a line or other text.
pub fn Picture.name(edit self, position: (F64, F64), name: Str, ink: Rgb) {
  (column, row) = @cell_at(position) else return
  width = tui.display_width(name)
  centered = column - width / 2
  for (start, line) in [
    (column + 2, row),
    (column - 1 - width, row),
    (centered, row + 1),
    (centered, row - 1),
  ] {
    if not @is_clear(start - 1, start + width + 1, line) { continue }
    if @write(Label { column: start, row: line, text: name, ink }) { return }
  }
}

fn Picture.is_clear(self, start: Int, end: Int, row: Int) -> Bool {
  if start < 0 or end > @columns or row < 0 or row >= @rows { return false }

  // The cell at each end is only a margin, which a line may cross.
  cells = @cells[row * @columns + start..row * @columns + end]
  cells.all(cell => not cell.is_taken) and cells[1..cells.size - 1].all(cell => cell.dots == 0)
}

pub fn Picture.draw(self, edit frame: Frame, look: Look) {
  for at, cell in @cells {
    (column, row) = (at % @columns, at / @columns)
    if cell.dots != 0 {
      dots = Char.of(braille_blank + u32(cell.dots)) else panic("braille has all 256 patterns")
      frame.put(column, row, "{dots}", cell.style(cell.ink, look))
    } else if look is :colored {
      frame.put(column, row, "▀", Style {
        color: cell.top.color.color(),
        background: cell.bottom.color.color(),
      })
    } else {
      frame.put(column, row, "{cell.top.shade}", Style {})
    }
  }

  for label in @labels {
    var column = label.column
    for grapheme in unicode.graphemes(label.text) {
      if column >= @columns { break }
      style = @cells[label.row * @columns + column].style(label.ink, look)
      reversed = Style {
        ..style,
        background: if look is :colored { :black } else { :usual },
        reverse: true,
      }

      frame.put(column, label.row, grapheme, if label.is_reversed { reversed } else { style })
      column += tui.display_width(grapheme)
    }
  }
}

// The style for a character that covers the cell.
fn Cell.style(self, ink: Rgb, look: Look) -> Style {
  match look {
    :colored => Style {
      color: ink.color(),
      background: @top.color.toward(@bottom.color, 0.5).color(),
    }
    :shaded => Style {}
  }
}
