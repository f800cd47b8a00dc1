// Whether each thing can be seen against what's behind it, even with 16 colors.
import extra/tui
import ../app { App }
import ../crow
import ../fixtures
import ../readback { Glyph, as_sent, cat_color, crow_color, glyphs, hue, my_color }
import ../scene { color_of }
import ../season { Season, left_alone, ticks_per_day, with_crows, with_site, with_street }
import ../shape { Kind }
import ../street
import ../wall
import ./player { Game, offered_at, opened }

// Returns what a terminal with 16 colors shows.
fn Game.in_16_colors(edit self) -> List<Glyph> {
  glyphs(@frame(:ansi16)).map(each => Glyph { ..each, style: as_sent(each.style, :ansi16) })
}

test "with 16 colors, no piece of the nest is a shade of the wall's color" {
  var game = opened(75)
  _ = game.press("v")
  _ = game.watch_until(12)
  shown = game.in_16_colors()
  wall_color = shown[2 * 80].style.background
  pieces = shown.filter(each => each.cell.column < wall.columns and each.letter is '⠁'..='⣿')
  expect pieces.size > 50 and pieces.all(each => hue(each.style.color) != hue(wall_color))
}

test "with 16 colors, I can be seen east of the shops on a gale's day, in either view" {
  var game = opened(75)
  game.app.shows_support = each(false, true)
  _ = game.watch_until(13)
  me = game.in_16_colors()
    .filter(each => 45 <= each.cell.column <= 47 and 17 <= each.cell.row <= 19)
  expect me.map(each => "{each.letter}").join("") == " O /█─/ \\"
  expect me.all(each => each.letter == ' ' or hue(each.style.color) != hue(each.style.background))
}

// Whether this is part of me, the cat, a crow, a piece, an egg, a chick or a peg.
fn is_a_thing(glyph: Glyph, piece_colors: [tui.Color]) -> Bool {
  others: List<tui.Color> = [
    my_color,
    cat_color,
    crow_color,
    :rgb(140, 150, 180),
    :rgb(0, 170, 170),
    :rgb(60, 56, 64),
  ]

  (color, letter) = (glyph.style.color, glyph.letter)
  letter is '⠁'..='⣿' | '◉' or (letter != ' ' and (others.has(color) or piece_colors.has(color)))
}

// Checks that each thing on the screen differs from what's behind it, on any terminal that has
// colors. Returns the things, in full color.
fn Game.expect_all_in_sight(edit self) -> List<Glyph> {
  pieces = copy @app.spring.site.pieces
  piece_colors = List.filled_by(pieces.all.size, piece => color_of(pieces, piece))
  things = glyphs(@frame()).filter(each => is_a_thing(each, piece_colors))
  few = glyphs(@frame(:ansi16))
  wall_color = as_sent(few[2 * 80].style, :ansi16).background
  for thing in things {
    many = as_sent(thing.style, :ansi256)
    expect thing.style.color != thing.style.background and many.color != many.background

    // Many terminals show what's bold in the bright shade of its color.
    style = as_sent(few[thing.cell.row * 80 + thing.cell.column].style, :ansi16)
    expect style.color != style.background
    if style.bold { expect hue(style.color) != hue(style.background) }
    if thing.cell.column < wall.columns
        and thing.cell.row <= wall.rows
        and thing.letter is '⠁'..='⣿' {
      expect hue(style.color) != hue(wall_color)
    }
  }

  things
}

test "each piece and each crow can be seen against every background, in any weather" {
  set_time_limit(120s)
  weather = left_alone(Season(0), each(0, 4 * ticks_per_day))

  // At this beat the hen's wings are down, and so can reach the pavement.
  var game = Game { ..Game(), app: App { ..App(0), spring: weather, beats: 2 } }
  backgrounds = Set.of(glyphs(game.frame())[80..21 * 80].map(each => each.style.background))

  // The pieces after the hangers are the two shades of twig, and string.
  var site = fixtures.bare_nest()
  for kind in List.filled(12, Kind.hanger) + [:twig, :twig, :string] { _ = site.leave(kind, 20) }
  piece = each(0..15)
  site.pick_up(piece, :hen)

  var behind_piece = Set<tui.Color>(), behind_crow = Set<tui.Color>()
  for x in [10, 60, 104, 108, 112, 136, 138, 148] {
    for y in -6..=72 by 6 {
      hen = crow.Crow { bird: :hen, at: shape.Dot { x, y }, errand: :carrying }
      game.app.spring = with_crows(with_site(weather, site), [hen, crow.Crow(:cock)])
      for thing in game.expect_all_in_sight() {
        if thing.letter is '⠁'..='⣿' { behind_piece.add(thing.style.background) }
        if thing.style.color == crow_color { behind_crow.add(thing.style.background) }
      }
    }
  }

  expect behind_piece == backgrounds and behind_crow == backgrounds
}

test "the cat and I can be seen all along the street, in any weather and either view" {
  var game = Game()
  game.app.shows_support = each(false, true)
  weather = left_alone(Season(0), each(0, 4 * ticks_per_day))
  for spot in 0..80 {
    game.app.spring =
      with_street(weather, street.Street { player: spot, cat: street.Cat { at: spot } })
    things = game.expect_all_in_sight()
    expect [my_color, cat_color].all(color => things.any(each => each.style.color == color))
  }
}

test "all can be seen in either view, as crows weave and as eggs fall or hatch" {
  set_time_limit(120s)
  (seed, has_chicks): (app.Seed, Bool) = each((3, true), (77, false))
  var game = offered_at(seed, 1500)
  game.app.shows_support = each(false, true)
  _ = game.wait_for("is weaving")
  while game.app.spring.ending is none {
    spring = game.app.spring
    if spring.offer is not none or not spring.falls.is_empty() or spring.ticks % 20 == 0 {
      _ = game.expect_all_in_sight()
    }

    game.app.beat()
  }

  _ = game.expect_all_in_sight()
  expect (game.app.spring.ending is some(:hatched(_))) == has_chicks
}
