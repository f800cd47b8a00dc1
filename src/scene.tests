import extra/tui { Frame }
import ./fixtures { good_pegs, hanging_nest, peg }
import ./season { calm_with }
import ./support { Cell }

fn text_of(spring: Season) -> Text {
  var frame = Frame.new((picture.columns, picture.rows))
  draw(spring, spring.ticks).put_on(edit frame, 0, 0)
  frame.text()
}

pub fn color_of(pieces: Pieces, piece: Size) -> Color { style(pieces, piece).color }

test "what's left in the street is drawn there" {
  var spring = Season(1)
  expect not text_of(spring).contains("∆")
  _ = spring.leave(:hanger)
  spring.walk(-10)
  expect text_of(spring).lines()[ground_row].char_list()[40] == '∆'
}

// Returns the cells that have braille dots, in which only pieces are drawn.
fn dotted_cells(spring: Season) -> List<Cell> {
  var cells = List<Cell>()
  for row, line in text_of(spring).lines() {
    for column, letter in line.char_list() {
      if letter is '⠁'..='⣿' { cells.push(Cell { column, row }) }
    }
  }

  cells
}

test "every dot of the nest is drawn, in the color of a piece that's in its cell" {
  site = hanging_nest()
  painted = draw(calm_with(site), 0)
  for (_, body) in site.surroundings().bodies {
    for dot in body.dots.filter(each => each.cell() != peg) {
      expect painted.piece_at(dot.cell()) is some(top)
        and painted.shows(dot, color_of(site.pieces, top))
    }
  }
}

test "what loses its peg is seen to fall, and then lies in the street" {
  var spring = calm_with(hanging_nest()), tops = List<Int>()
  _ = spring.pull_peg(peg)
  while spring.litter().is_empty() {
    tops.push(dotted_cells(spring).map(cell => cell.row).min() else panic("nothing is drawn"))
    _ = spring.tick()
  }

  expect tops.is_sorted() and tops[0] < wall.ledge_row < tops[tops.size - 1]
  expect dotted_cells(spring).is_empty() and text_of(spring).count("∆") == 2
}

test "a crow is seen with what it carries" {
  var spring = Season(0)
  _ = spring.leave(each(Kind.all))
  spring.walk(-20)
  while spring.site.pieces.all[0].place is :street(_) { _ = spring.tick() }
  expect dotted_cells(spring).size > 0
  expect dotted_cells(spring).all(cell => (cell.column - 40).abs() <= 5)
}

test "every hanger has a name of its own" {
  var pieces = Pieces.new()
  while pieces.leave(:twig, 0) { _ = pieces.leave(:hanger, 0) }
  names = Set.of(List.filled_by(pieces.all.size, at => name(pieces, at)))
  expect names.size == Kind.hanger.supply + 1
}

test "a whole spring can be drawn, and ends with chicks in place of eggs" {
  set_time_limit(120s)
  var spring = Season(0), has_shown_eggs = false
  for (column, row) in good_pegs { spring.fix_peg(Cell { column, row }) }
  for kind in Kind.all {
    while spring.leave(kind) {}
    spring.walk(-10)
  }

  spring.walk(36)
  while spring.ending is none {
    _ = spring.tick()
    if spring.ticks % 7 == 0 and text_of(spring).contains("●") { has_shown_eggs = true }
  }

  expect spring.ending is some(:hatched(_)) and has_shown_eggs and not text_of(spring).contains("●")
}
