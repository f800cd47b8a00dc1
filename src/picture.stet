// A grid of cells that can be painted in layers, with text, braille dots and block pixels.
import colors { ColorSupport }
import extra/tui { Color, Frame, Style }
import ./shape { Dot }
import ./support { Cell }

pub const columns = 80
pub const rows = 20

// `dots` and `pixels` have a bit for each part of the cell that's inked.
type Mark = letter(Char) | dots(u8) | pixels(u8)

type Tile { mark: Mark = :letter(' '), style: Style = Style {}, piece: Size? = none }

pub type Picture { tiles: List<Tile>, pub readonly palette: ColorSupport }

const braille_bits: [[u8; 2]; 4] = [[0x01, 0x08], [0x02, 0x10], [0x04, 0x20], [0x40, 0x80]]
const quadrants = " ▘▝▀▖▌▞▛▗▚▐▜▄▙▟█".char_list()

// `palette` has the colors of the terminal that it's for.
pub fn Picture.new(palette: ColorSupport = :true_color) -> Picture {
  Picture { tiles: List.filled(columns * rows, Tile {}), palette }
}

// A terminal shows the nearest color that it has. Where that's a poor one of 16, this names
// another.
pub fn Picture.pick(self, color: Color, of_16: Color) -> Color {
  if @palette is :ansi16 { of_16 } else { color }
}

// Whatever is painted outside the picture is clipped.
fn index(column: Int, row: Int) -> Size? {
  if 0 <= column < columns and 0 <= row < rows { row * columns + column } else { none }
}

// Blanks a box, and gives it a background.
pub fn Picture.fill(edit self, column: Int, row: Int, width: Int, height: Int, paper: Color) {
  for y in row..row + height {
    for x in column..column + width {
      if index(x, y) is some(at) { @tiles[at] = Tile { style: Style { background: paper } } }
    }
  }
}

// A style with no background of its own keeps the one that's there.
fn Tile.ink(edit self, mark: Mark, style: Style) {
  @mark = mark
  @style = if style.background is :usual {
    Style { ..style, background: @style.background }
  } else {
    style
  }
}

pub fn Picture.write(edit self, column: Int, row: Int, text: Str, style: Style) {
  for offset, letter in text.char_list() {
    if index(column + offset, row) is some(at) { @tiles[at].ink(:letter(letter), style) }
  }
}

// Like `write` for several rows, except that what's behind a space shows through.
pub fn Picture.stamp(edit self, column: Int, row: Int, art: [Str], style: Style) {
  for down, line in art {
    for offset, letter in line.char_list() {
      if letter != ' ' and index(column + offset, row + down) is some(at) {
        @tiles[at].ink(:letter(letter), style)
      }
    }
  }
}

// Adds to the dots that are there. A cell has one color, which is the last that it was given.
pub fn Picture.plot(edit self, dots: [Dot], style: Style) {
  for dot in dots {
    edit tile = @tiles[index(dot.cell().column, dot.cell().row) else continue]
    had: u8 = if tile.mark is :dots(bits) { bits } else { 0 }
    tile.ink(:dots(had | braille_bits[dot.y % 4][dot.x % 2]), style)
  }
}

// Like `plot`, but first clears the cells that these dots are in.
pub fn Picture.plot_alone(edit self, dots: [Dot], style: Style) {
  for dot in dots { @write(dot.cell().column, dot.cell().row, " ", style) }
  @plot(dots, style)
}

// Draws a piece of the nest whole and on top, in reverse so that it stands out even with no color.
pub fn Picture.highlight(edit self, dots: [Dot], piece: Size, style: Style) {
  @plot_alone(dots, Style { ..style, reverse: true })
  @label(dots, piece)
}

// Underlines the cells that these dots are in, whatever they show.
pub fn Picture.underline(edit self, dots: [Dot]) {
  for dot in dots {
    if index(dot.cell().column, dot.cell().row) is some(at) { @tiles[at].style.underline = true }
  }
}

// Whether this dot has been plotted, and can still be seen in this color.
pub fn Picture.shows(self, dot: Dot, color: Color) -> Bool {
  tile = @tiles[index(dot.cell().column, dot.cell().row) else return false]
  :dots(bits) = tile.mark else return false
  tile.style.color == color and (bits & braille_bits[dot.y % 4][dot.x % 2]) != 0
}

// Notes that this piece of the nest is now the top one in these dots' cells.
pub fn Picture.label(edit self, dots: [Dot], piece: Size) {
  for dot in dots {
    if index(dot.cell().column, dot.cell().row) is some(at) { @tiles[at].piece = piece }
  }
}

// Returns the piece of the nest that shows in this cell.
pub fn Picture.piece_at(self, cell: Cell) -> Size? {
  @tiles[try index(cell.column, cell.row)].piece
}

// Inks a solid pixel, which is one dot wide and two tall.
pub fn Picture.pixel(edit self, dot: Dot, style: Style) {
  edit tile = @tiles[index(dot.cell().column, dot.cell().row) else return]
  had: u8 = if tile.mark is :pixels(bits) { bits } else { 0 }
  tile.ink(:pixels(had | (u8(1) << (dot.y % 4 / 2 * 2 + dot.x % 2))), style)
}

// Returns the number of the nearest of the 16 colors, in which 8 to 15 are the bright shades.
//
// extra/tui picks that color as it writes to the terminal, and has no call that returns it. A copy
// of its rule could disagree with what's shown, so this reads the escape code that it would send.
fn nearest_of_16(color: Color) -> Int {
  sent = tui.format_runs([tui.Run { text: " ", style: Style { color } }], :ansi16)
  match sent.cut('m').0.cut_last(';').1?.to_int() {
    some(code) if 30 <= code <= 37 => code - 30
    some(code) if 90 <= code <= 97 => code - 90 + 8
    else => panic("each tile that's inked has a color and a background")
  }
}

// Many terminals show what's bold in the bright shade of its color.
fn is_lost_in_16(style: Style) -> Bool {
  (front, back) = (nearest_of_16(style.color), nearest_of_16(style.background))
  if style.bold { front % 8 == back % 8 } else { front == back }
}

// With 16 colors, no background suits all that can pass in front of it, so a cell may need its own.
fn legible_in_16(style: Style) -> Style {
  if not is_lost_in_16(style) { return style }
  on_white = Style { ..style, background: :white }
  if is_lost_in_16(on_white) { Style { ..style, background: :black } } else { on_white }
}

pub fn Picture.put_on(self, edit frame: Frame, left: Int, top: Int) {
  for at, tile in @tiles {
    letter = match tile.mark {
      :letter(letter) => letter
      :dots(bits) => Char.of(0x2800 + u32(bits)) else panic("braille has a character for each byte")
      :pixels(bits) => quadrants[bits]
    }

    style = if @palette is :ansi16 and letter != ' ' {
      legible_in_16(tile.style)
    } else {
      tile.style
    }

    frame.put(left + at % columns, top + at / columns, "{letter}", style)
  }
}

test "dots and pixels add up within a cell, and are clipped at the edges" {
  var picture = Picture.new(), frame = Frame.new((columns, rows))
  picture.plot(
    [(0, 0), (1, 3), (-1, 0), (0, -1), (160, 0), (0, 80)].map(((x, y)) => Dot { x, y }),
    Style {},
  )
  picture.pixel(Dot { x: 2, y: 1 }, Style {})
  picture.pixel(Dot { x: 3, y: 2 }, Style {})
  picture.write(2, 0, "abc", Style {})
  picture.stamp(2, 0, ["x z"], Style {})
  picture.put_on(edit frame, 0, 0)
  expect frame.text().trim() == "⢁▚xbz"
}

test "with 16 colors, no color is lost against any other" (
  front: [u8; 3],
  back: [u8; 3],
  bold: Bool,
) {
  color: Color = :rgb(front[0], front[1], front[2])
  background: Color = each(color, :rgb(back[0], back[1], back[2]))
  shown = legible_in_16(Style { color, background, bold })
  expect shown.color == color and nearest_of_16(shown.background) != nearest_of_16(color)
}
