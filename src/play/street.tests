// Leaving and kicking pieces, and what the street shows.
import ../crow
import ../readback {
  awning_colors, cat_color, cells_with, columns_in, crow_color, crow_pixels, glyphs, my_color,
  van_color,
}
import ../support { Cell }
import ./player { Game, left, opened, paused, right }

test "leaving things takes them from the bag, until it's empty" {
  var game = Game()
  expect game.screen().contains("12 hangers, 18 twigs, 6 strings, 3 pegs")
  screen = game.press("htt" + "s".repeat(7))
  expect screen.contains("11 hangers, 16 twigs, 0 strings") and screen.contains("no strings left")
  expect screen.contains("Street 9+beaks 0+nest 0=9")
}

test "k kicks a piece the way that I last walked" {
  var game = Game()
  expect game.press("k").contains("nothing here to kick")
  (arrow, spot) = each((left, 32), (right, 48))
  _ = game.press(arrow + "tk")
  expect game.app.spring.site.pieces.all[0].place is :street(landed) and landed == spot
}

// Returns what column 40 shows on rows 16 to 19.
fn Game.pile(edit self) -> Text {
  cells = glyphs(@frame()).filter(each => each.cell.column == 40 and 16 <= each.cell.row <= 19)
  cells.map(each => "{each.letter}").join("")
}

test "a pile shows its first three pieces, and a plus if it has more" {
  var game = paused()
  _ = game.press("hts" + left.repeat(3))
  expect game.pile().ends_with("~/∆") and not game.pile().starts_with("+")
  expect game.press(right.repeat(3) + "hh" + left.repeat(3)).contains("Street 5+beaks 0+nest 0=5")
  expect game.pile() == "+~/∆"
}

test "a crow comes only once the player has stepped away, and shows its tries" {
  var game = Game()
  _ = game.press("p\rph")
  expect game.wait(80).contains("Street 1+beaks 0") and game.screen().contains("Step away")
  _ = game.press(left.repeat(3))
  screens = List.filled_by(140, _ => game.wait(1))
  expect screens.any(screen => screen.contains("beaks 1") and screen.contains(" tries "))
  expect screens.any(screen => screen.contains("the red hanger"))
}

test "a crow is seen to leave its perch, and to pick the hanger up" {
  var game = Game()
  _ = game.press("h" + left.repeat(10))
  while not game.screen().contains("beaks 1") { _ = game.wait(1) }

  // The scene is one row down the screen.
  cells = crow_pixels(game.frame()).map(pixel => pixel.moved(0, -4).cell())
  expect cells.has(Cell { column: 40, row: 18 })
  :beak(bird) = game.app.spring.site.pieces.all[0].place else panic("no crow has it")
  expect not cells.has(crow.perch(bird).cell())
}

fn columns(first: Int, last: Int) -> Set<Int> {
  Set.of(List.filled_by(last - first + 1, at => first + at))
}

test "the street shows me, the cat, the van and the awning where we are" {
  var game = opened(66)
  _ = game.press("v")
  _ = game.watch_until(13)
  frame = game.frame()
  expect cells_with(frame, 'O', my_color).map(cell => cell.column) == [46]
  expect cells_with(frame, '.', cat_color).map(cell => cell.column) == [30]
  expect columns_in(frame, [van_color]) == columns(49, 59)
  expect columns_in(frame, awning_colors) == columns(3, 13)
}

test "all spring, either view shows the same street, with me and the cat where we are" {
  var game = opened(105)
  for day in 1..=19 {
    _ = game.press((if day % 6 < 3 { left } else { right }).repeat(7))
    _ = game.watch_until(day, 50)
    (street, frame) = (copy game.app.spring.street, game.frame())

    // A crow can fly in front of me, and so can a piece that's carried or falling.
    head = glyphs(frame)[17 * 80 + street.player]
    is_hidden = head.style.color == crow_color or head.letter is '⠁'..='⣿'
    heads: List<Cell> = if is_hidden { [] } else { [head.cell] }
    expect cells_with(frame, 'O', my_color) == heads
    expect cells_with(frame, '.', cat_color).map(cell => cell.column) == [street.cat.at]

    // The street is on rows 16 to 20 of the screen.
    _ = game.press("v")
    expect glyphs(game.frame())[16 * 80..21 * 80] == glyphs(frame)[16 * 80..21 * 80]
  }
}
