// A grid of cells that can be painted in layers, with text, braille dots and block pixels.
import extra/tui { Color, Frame, Style }
import ./shape { Dot }
import ./support { Cell }

pub const columns = 80
pub const rows = 20

// `dots` and `pixels` have a bit for each part of the cell that's inked.
type Mark = letter(Char) | dots(u8) | pixels(u8)

type Tile { mark: Mark = :letter(' '), style: Style = Style {}, piece: Size? = none }

pub type Picture { tiles: List<Tile> }

const braille_bits: [[u8; 2]; 4] = [[0x01, 0x08], [0x02, 0x10], [0x04, 0x20], [0x40, 0x80]]
const quadrants = " ▘▝▀▖▌▞▛▗▚▐▜▄▙▟█".char_list()

pub fn Picture.new() -> Picture { Picture { tiles: List.filled(columns * rows, Tile {}) } }

// Whatever is painted outside the picture is clipped.
fn index(column: Int, row: Int) -> Size? {
  if 0 <= column < columns and 0 <= row < rows { row * columns + column } else { none }
}

// Blanks a box, and gives it a background.
pub fn Picture.fill(edit self, column: Int, row: Int, width: Int, height: Int, paper: Color) {
  for y in row..row + height {
    for x in column..column + width {
      if index(x, y) is some(at) { @tiles[at] = Tile { style: Style { background: paper } } }
    }
  }
}

// A style with no background of its own keeps the one that's there.
fn Tile.ink(edit self, mark: Mark, style: Style) {
  @mark = mark
  @style = if style.background is :usual {
    Style { ..style, background: @style.background }
  } else {
    style
  }
}

pub fn Picture.write(edit self, column: Int, row: Int, text: Str, style: Style) {
  for offset, letter in text.char_list() {
    if index(column + offset, row) is some(at) { @tiles[at].ink(:letter(letter), style) }
  }
}

// Like `write` for several rows, except that what's behind a space shows through.
pub fn Picture.stamp(edit self, column: Int, row: Int, art: [Str], style: Style) {
  for down, line in art {
    for offset, letter in line.char_list() {
      if letter != ' ' and index(column + offset, row + down) is some(at) {
        @tiles[at].ink(:letter(letter), style)
      }
    }
  }
}

// Adds to the dots that are there. A cell has one color, which is the last that it was given.
pub fn Picture.plot(edit self, dots: [Dot], style: Style) {
  for dot in dots {
    edit tile = @tiles[index(dot.cell().column, dot.cell().row) else continue]
    had: u8 = if tile.mark is :dots(bits) { bits } else { 0 }
    tile.ink(:dots(had | braille_bits[dot.y % 4][dot.x % 2]), style)
  }
}

// Like `plot`, but first clears the cells that these dots are in.
pub fn Picture.plot_alone(edit self, dots: [Dot], style: Style) {
  for dot in dots { @write(dot.cell().column, dot.cell().row, " ", style) }
  @plot(dots, style)
}

// Draws a piece of the nest whole and on top, in reverse so that it stands out even with no color.
pub fn Picture.highlight(edit self, dots: [Dot], piece: Size, style: Style) {
  @plot_alone(dots, Style { ..style, reverse: true })
  @label(dots, piece)
}

// Underlines the cells that these dots are in, whatever they show.
pub fn Picture.underline(edit self, dots: [Dot]) {
  for dot in dots {
    if index(dot.cell().column, dot.cell().row) is some(at) { @tiles[at].style.underline = true }
  }
}

// Whether this dot has been plotted, and can still be seen in this color.
pub fn Picture.shows(self, dot: Dot, color: Color) -> Bool {
  tile = @tiles[index(dot.cell().column, dot.cell().row) else return false]
  :dots(bits) = tile.mark else return false
  tile.style.color == color and (bits & braille_bits[dot.y % 4][dot.x % 2]) != 0
}

// Notes that this piece of the nest is now the top one in these dots' cells.
pub fn Picture.label(edit self, dots: [Dot], piece: Size) {
  for dot in dots {
    if index(dot.cell().column, dot.cell().row) is some(at) { @tiles[at].piece = piece }
  }
}

// Returns the piece of the nest that shows in this cell.
pub fn Picture.piece_at(self, cell: Cell) -> Size? {
  @tiles[try index(cell.column, cell.row)].piece
}

// Inks a solid pixel, which is one dot wide and two tall.
pub fn Picture.pixel(edit self, dot: Dot, style: Style) {
  edit tile = @tiles[index(dot.cell().column, dot.cell().row) else return]
  had: u8 = if tile.mark is :pixels(bits) { bits } else { 0 }
  tile.ink(:pixels(had | (u8(1) << (dot.y % 4 / 2 * 2 + dot.x % 2))), style)
}

pub fn Picture.put_on(self, edit frame: Frame, left: Int, top: Int) {
  for at, tile in @tiles {
    letter = match tile.mark {
      :letter(letter) => letter
      :dots(bits) => Char.of(0x2800 + u32(bits)) else panic("braille has a character for each byte")
      :pixels(bits) => quadrants[bits]
    }

    frame.put(left + at % columns, top + at / columns, "{letter}", tile.style)
  }
}

test "dots and pixels add up within a cell, and are clipped at the edges" {
  var picture = Picture.new(), frame = Frame.new((columns, rows))
  picture.plot(
    [(0, 0), (1, 3), (-1, 0), (0, -1), (160, 0), (0, 80)].map(((x, y)) => Dot { x, y }),
    Style {},
  )
  picture.pixel(Dot { x: 2, y: 1 }, Style {})
  picture.pixel(Dot { x: 3, y: 2 }, Style {})
  picture.write(2, 0, "abc", Style {})
  picture.stamp(2, 0, ["x z"], Style {})
  picture.put_on(edit frame, 0, 0)
  expect frame.text().trim() == "⢁▚xbz"
}
