// The cursor at the wall, the piece that Tab selects, and its preview.
import extra/tui { Frame, Style }
import ../fixtures { good_pegs, twig_on_a_hanger }
import ../picture { Picture }
import ../readback { glyphs, inked_cells }
import ../scene { color_of }
import ../season { Season, calm_with, left_alone }
import ../support { Cell }
import ../support_view { legend_colors }
import ../words
import ./player { Game, at_the_wall, back_tab, down, forecasts, left, opened, previews, right, up }

test "the cursor stays on the wall" {
  var game = Game()
  _ = game.press("p" + right.repeat(12) + down.repeat(12))
  expect game.app.cursor == Cell { column: 44, row: 13 }
}

test "the cursor describes the key hanger, and not a twig that's hidden behind it" {
  var game = opened(77)
  expect game.watch_until(19).contains("The blue hanger,")
  expect game.point_at(Cell { column: 21, row: 9 })
    == "The blue hanger, resting on some string, with a hold of 13."
}

fn description(spring: Season, piece: Size) -> Text {
  pieces = spring.site.pieces
  joint = pieces.links[piece]?.joint else panic("it isn't in the nest")
  how = "{joint.grip.phrase} {words.holder(spring, joint.holder)}"
  words.capitalized("{scene.name(pieces, piece)}, {how}, with a hold of {pieces.hold(piece)}.")
}

test "in either view, the cursor describes a piece that has the color of its cell" {
  set_time_limit(120s)
  (seed, day) = each((1, 7), (36, 17), (42, 19))
  var game = opened(seed)
  game.app.shows_support = each(false, true)
  _ = game.watch_until(day)

  // The crows fly off, so that the nest is all that's drawn on the wall.
  game.app.spring = left_alone(game.app.spring, game.app.spring.ticks + 29)
  spring = copy game.app.spring
  (pieces, bodies) = (spring.site.pieces, spring.site.surroundings().bodies)
  colors = if game.app.shows_support {
    legend_colors(spring)
  } else {
    List.filled_by(pieces.all.size, piece => color_of(pieces, piece))
  }

  inked = inked_cells(game.frame())
  var pointed = 0
  for cell in Set.of(bodies.flat_map(((_, body)) => body.dots.map(dot => dot.cell()))) {
    // The calendar's row is above the scene.
    style = inked.get(Cell { ..cell, row: cell.row + 1 }) else continue
    said = game.point_at(cell)
    expect bodies.any(((piece, body)) => {
      colors[piece] == style.color
        and body.dots.any(dot => dot.cell() == cell)
        and said == description(spring, piece)
    })

    pointed += 1
  }

  expect pointed > 50
}

test "Tab goes round the pieces at risk and then the rest, and Shift-Tab goes back" {
  var game = at_the_wall(75, 19)
  before = game.app.spring.forecast() else panic("a gale is coming")
  order = List.filled_by(23, _ => game.select("\t"))
  expect order[..11].is_sorted() and order[..11].all(piece => before.pieces.has(piece))
  expect order[11..].is_sorted() and not order[11..].any(piece => before.pieces.has(piece))
  expect Set.of(order).size == 23 and game.select("\t") == order[0]
  expect List.filled_by(23, _ => game.select(back_tab)) == order.reversed()

  // With nothing selected, Shift-Tab starts at the last.
  expect game.select(left + back_tab) == order[22]
  expect game.screen().contains("3 peanuts") and game.app.spring.forecast() == before
}

test "Tab goes on from the place of a piece that has just been woven" {
  var game = Game()
  game.app.spring = calm_with(fixtures.build(0, good_pegs))
  order = game.app.spring.site.pieces.weavable()
  expect game.select("p\t\t\tw") == order[2]
  _ = game.wait_for(" wove ")
  (key, at) = each(("", 2), ("\t", 3), (back_tab, 1), ("\t" + back_tab, 1))
  expect game.select(key) == order[at]
}

test "Tab says so if there's nothing to select" {
  var game = Game()
  expect game.press("p\t").contains("No piece has anything to weave.") and game.app.selected is none
}

test "in either view, just the selected piece is in reverse, whole, and the cursor describes it" {
  set_time_limit(120s)
  (seed, day) = each((75, 19), (1658, 18), (1, 7))
  var game = at_the_wall(seed, day)
  game.app.shows_support = each(false, true)
  spring = copy game.app.spring
  pieces = spring.site.pieces
  for _ in pieces.weavable() {
    piece = game.select("\t")
    var alone = Picture.new(), frame = Frame.new((80, 24))
    alone.plot(pieces.body(piece).dots, Style { reverse: true })
    alone.put_on(edit frame, 0, 1)
    (shown, whole) = (
      glyphs(game.frame()).filter(each => each.style.reverse),
      glyphs(frame).filter(each => each.style.reverse),
    )
    expect shown.map(each => (each.cell, each.letter))
      == whole.map(each => (each.cell, each.letter))

    color = if game.app.shows_support {
      legend_colors(spring)[piece]
    } else {
      color_of(pieces, piece)
    }

    expect shown.all(each => each.style.color == color)
    expect game.cells_of(piece).has(game.app.cursor) and game.status() == description(spring, piece)
    row = game.screen().lines()[game.app.cursor.row + 1]
    expect row.contains("[") and row.contains("]")

    _ = game.press("w")
    expect game.app.spring.offer == piece
  }
}

test "with no color, the selected piece looks like nothing else on the screen" {
  var game = at_the_wall(75, 19)
  game.app.shows_support = each(false, true)
  own = game.cells_of(game.select("\t".repeat(each(1, 2, 12))))
  var selected = Set<Text>(), others = Set<Text>()
  for glyph in glyphs(game.frame()) {
    look = tui.format_runs([tui.Run { text: "⣿", style: glyph.style }], :no_color)
    is_own = own.has(Cell { ..glyph.cell, row: glyph.cell.row - 1 })
    if is_own { selected.add(look) } else { others.add(look) }
  }

  expect selected.size == 1 and not others.has_any(selected)
}

test "an arrow or leaving the wall ends the selection" {
  var game = at_the_wall(1, 7)
  _ = game.select("\tv")
  _ = game.press(each(left, right, up, down, "p", "pp", "\x1b", "p\t"))
  expect game.app.selected is none and game.cells_where(style => style.reverse).is_empty()
}

test "the selection lasts until its piece falls" {
  var game = at_the_wall(75, 19)
  piece = game.select("\t ")
  while game.app.spring.site.pieces.is_built_in(piece) {
    expect game.app.selected == piece
    game.app.beat()
  }

  expect game.app.selected is none and game.cells_where(style => style.reverse).is_empty()
}

test "each piece that I select shows what weaving it would do" {
  var game = at_the_wall(75, 19)
  game.app.shows_support = each(false, true)
  expect previews(game.press("\t"), 13, 14, "7 pieces and no egg")
  expect game.status().starts_with("The blue hanger,")
  expect previews(game.press("\t"), 14, 14, "12 pieces and 4 eggs")
  expect game.status().starts_with("The black hanger,")
  expect previews(game.press("\t".repeat(9)), 11, 12, "11 pieces and 1 egg")
  expect game.status().starts_with("A twig,")
  _ = game.press("\t")
  expect game.status().starts_with("The orange hanger,")
  _ = game.press("\t".repeat(12))
  expect game.status().starts_with("The blue hanger,")

  game.app.shows_support = true
  expect forecasts(game.screen(), 19, "12 pieces and 4 eggs")
    and game.screen().contains("3 peanuts")
}

test "with no forecast the preview gives just the holds, and it can say that nothing would fall" {
  var game = Game()
  game.app.spring = calm_with(twig_on_a_hanger())
  expect game.press("p\t").contains(" Hold 10, or 11 if woven. ")
  game = at_the_wall(0, 13)
  expect game.press("\t").contains("if woven, and then nothing would fall.")
}
