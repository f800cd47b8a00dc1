import extra/tui { Frame }
import ./fixtures { good_pegs }
import ./support { Cell }

fn text_of(spring: Season) -> Text {
  var frame = Frame.new((picture.columns, picture.rows))
  draw(spring, spring.ticks).put_on(edit frame, 0, 0)
  frame.text()
}

pub fn color_of(pieces: Pieces, piece: Size) -> Color { style(pieces, piece).color }

test "what's left in the street is drawn there" {
  var spring = Season(1)
  expect not text_of(spring).contains("∆")
  _ = spring.leave(:hanger)
  spring.walk(-10)
  expect text_of(spring).lines()[ground_row].char_list()[40] == '∆'
}

test "every hanger has a name of its own" {
  var pieces = Pieces.new()
  while pieces.leave(:twig, 0) { _ = pieces.leave(:hanger, 0) }
  names = Set.of(List.filled_by(pieces.all.size, at => name(pieces, at)))
  expect names.size == Kind.hanger.supply + 1
}

test "a whole spring can be drawn, and ends with chicks in place of eggs" {
  set_time_limit(120s)
  var spring = Season(0), has_shown_eggs = false
  for (column, row) in good_pegs { spring.fix_peg(Cell { column, row }) }
  for kind in Kind.all {
    while spring.leave(kind) {}
    spring.walk(-10)
  }

  spring.walk(36)
  while spring.ending is none {
    _ = spring.tick()
    if spring.ticks % 7 == 0 and text_of(spring).contains("●") { has_shown_eggs = true }
  }

  expect spring.ending is some(:hatched(_)) and has_shown_eggs and not text_of(spring).contains("●")
}
