// Helpers that read back what a screen shows.
import colors { ColorSupport }
import extra/tui { Color, Frame, Style }
import ./shape { Dot }
import ./support { Cell }
import ./wall

// The things in the street are told apart by their colors.
pub const my_color: Color = :rgb(20, 60, 160)
pub const cat_color: Color = :rgb(255, 190, 110)
pub const crow_color: Color = :rgb(18, 18, 26)
pub const van_color: Color = :rgb(232, 178, 50)
pub const awning_colors: List<Color> = [:rgb(200, 60, 60), :rgb(255, 255, 255)]
pub const shade_color: Color = :rgb(176, 172, 168)

pub data Glyph { cell: Cell, letter: Char, style: Style }

pub fn glyphs(frame: Frame) -> List<Glyph> {
  var found = List<Glyph>()
  for row, runs in frame.runs() {
    var column = 0
    for run in runs {
      for letter in run.text.chars {
        found.push(Glyph { cell: Cell { column, row }, letter, style: run.style })
        column += 1
      }
    }
  }

  found
}

// Returns the glyphs that have braille dots, in which only pieces and the legend are drawn.
pub fn dotted(frame: Frame) -> List<Glyph> {
  glyphs(frame).filter(each => each.letter is '⠁'..='⣿')
}

// Returns the style of each cell below the legend that shows part of a piece.
pub fn inked_cells(frame: Frame) -> Map<Cell, Style> {
  Map.of(dotted(frame).filter(each => each.cell.row > 0), each => (each.cell, each.style))
}

// Returns the cells that have this letter in this color.
pub fn cells_with(frame: Frame, letter: Char, color: Color) -> List<Cell> {
  glyphs(frame)
    .filter(each => each.letter == letter and each.style.color == color)
    .map(each => each.cell)
}

// Returns the columns below the wall in which one of these colors is drawn.
pub fn columns_in(frame: Frame, colors: [Color]) -> Set<Int> {
  drawn = glyphs(frame).filter(each => each.cell.row > wall.rows and colors.has(each.style.color))
  Set.of(drawn.map(each => each.cell.column))
}

// Returns the top dot of each block pixel that's in the crows' color.
pub fn crow_pixels(frame: Frame) -> List<Dot> {
  quadrants = " ▘▝▀▖▌▞▛▗▚▐▜▄▙▟█".char_list()
  var pixels = List<Dot>()
  for each in glyphs(frame).filter(glyph => glyph.style.color == crow_color) {
    bits = quadrants.find(each.letter) else panic("a crow is made of blocks")
    for bit in 0..4 {
      if (bits >> bit) % 2 == 1 {
        pixels.push(Dot { x: 2 * each.cell.column + bit % 2, y: 4 * each.cell.row + bit / 2 * 2 })
      }
    }
  }

  pixels
}

// Returns the style that a terminal with this palette is sent.
pub fn as_sent(style: Style, palette: ColorSupport) -> Style {
  sent = tui.format_runs([tui.Run { text: "x", style }], palette)
  Style {}.after_codes(sent.cut('m').0[2..])
}

// Returns a number that's the same for the dark and the bright shade of one of the 16 colors.
pub fn hue(color: Color) -> Int {
  dark: [Color; 8] = [:black, :red, :green, :yellow, :blue, :magenta, :cyan, :white]
  if color is :numbered(number) and number < 16 { return number % 8 }
  dark.find(color) else panic("{color} isn't one of the 16")
}
