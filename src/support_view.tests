import extra/tui { Frame }
import ./fixtures { good_pegs }
import ./shape { Kind }

fn frame_of(spring: Season) -> Frame {
  var painted = Picture.new(), frame = Frame.new((picture.columns, picture.rows))
  draw(edit painted, spring, 0)
  painted.put_on(edit frame, 0, 0)
  frame
}

// The hangers are left outside the laundry, and the rest outside the bakery.
fn spring_with_eggs(seed: Int) -> Season {
  var spring = Season(seed)
  for (column, row) in good_pegs { spring.fix_peg(Cell { column, row }) }
  for kind in Kind.all {
    spring.walk((if kind is :hanger { 20 } else { 26 }) - spring.street.player)
    while spring.leave(kind) {}
  }

  spring.walk(20)
  while spring.clutch.lying.is_empty() and spring.ending is none { _ = spring.tick() }
  spring
}

test "an empty ledge holds nothing" {
  expect frame_of(Season(1)).text().contains("Nothing is under the cup yet.")
}

test "no hanger is named when an egg hangs by twigs and string" {
  text = frame_of(spring_with_eggs(each(0, 2))).text()
  expect text.contains("No hanger is taking the weight.") and text.contains("└ tied to a peg")
}

test "the keystone is named, and just its cells are lit" {
  spring = spring_with_eggs(each(1, 3))
  hanger = eggs.keystone(spring.site, spring.clutch.lying) else panic("no hanger holds the eggs")
  frame = frame_of(spring)
  expect frame.text().contains("HOLDING UP THE EGGS")
  expect frame.text().lower_ascii().contains(scene.name(spring.site.pieces, hanger.piece) + ",")
  expect frame.text().contains("stolen from the laundry.")

  body = Map.of_pairs(spring.site.surroundings().bodies).get(hanger.piece) else panic("it fell")
  cells = Set.of(body.dots.map(dot => dot.cell()).filter(cell => not spring.site.pegs.has(cell)))
  var lit = Set<Cell>()
  for row, runs in frame.runs() {
    var column = 0
    for run in runs {
      for letter in run.text.chars {
        is_key = run.style.color == key_style.color and letter is '⠁'..='⣿'
        if is_key and row > 0 { lit.add(Cell { column, row }) }
        column += 1
      }
    }
  }

  expect lit == cells
}

test "a long chain is shortened, and still ends at the wall" {
  spring = spring_with_eggs(0)
  size = each(1..12)
  chain = List.filled_by(size, at => {
    Joint {
      piece: at,
      holder: if at == size - 1 { :ledge } else { :piece(at + 1) },
      grip: :leaning,
    }
  })

  lines = explanation(spring, none, chain).map(((text, _)) => text)
  expect lines.size == 4 + min(size, max_chain_rows) and lines.last() == " └ leaning on the ledge"
  expect lines.all(line => panel_column + line.char_count() <= picture.columns)
}
