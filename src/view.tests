// A Session runs the view with no terminal.
import random
import ./crow
import ./fixtures { good_pegs, peg, twig_on_a_hanger }
import ./instinct
import ./pieces { Bird, Spot }
import ./readback { Glyph, as_sent, cat_color, crow_color, glyphs, hue, inked_cells, my_color }
import ./scene { color_of }
import ./season {
  Season, before_a_hurricane, calm_with, left_alone, ticks_per_day, with_crows, with_hen_flying_in,
  with_pegs, with_site, with_street,
}
import ./shape { Kind }
import ./street
import ./support_view { legend_colors }
import ./play/player {
  Game, at_the_wall, back_tab, down, forecasts, left, listed_chain, offered_at,
  offered_for_the_twig, opened, previews, right, up, weaving_advice,
}

test "the cursor stays on the wall" {
  var game = Game()
  _ = game.press("p" + right.repeat(12) + down.repeat(12))
  expect game.app.cursor == Cell { column: 44, row: 13 }
}

test "any keys leave the screen whole" (choices: List<u8>) {
  var game = Game()
  _ = game.screen()
  for choice in choices.first_items(20) {
    events = game.session.active_events().filter(event => event != :key(:char('q'), :plain))
    game.session.send_event(events[choice % events.size])
    for _ in 0..choice / 16 { game.app.beat() }
    expect game.screen().lines().all(line => line.char_count() <= 80)
  }
}

test "whatever is said in a spring fits on its row" {
  set_time_limit(120s)
  seed: app.Seed = each(0..3)
  var app = App { seed, spring: with_pegs(seed) }, said = Set<Text>()
  while app.spring.ending is none {
    if app.beats % 25 == 0 { app.leave(Kind.all[app.beats / 25 % 3]) }
    if app.beats % 25 == 1 {
      app.step(if app.beats / 500 % 2 == 0 { -1 } else { 1 }, 0)
    }

    app.beat()
    said.add(status(app, none))
    if app.beats % 10 == 0 {
      cell = Cell { column: app.beats / 10 % 45, row: 6 }
      said.add(words.at_cursor(app.spring, cell, scene.draw(app.spring, 0).piece_at(cell)))
      said.add("{words.calendar(app.spring)} {words.forecast(app.spring)}")
      said.add("{words.bag(app.spring)} {words.ledger(app.spring)}")
    }
  }

  for line in said { expect line.char_count() <= 78 }
}

test "the cursor describes the key hanger, and not a twig that's hidden behind it" {
  var game = opened(77)
  expect game.watch_until(19).contains("The blue hanger,")
  expect game.point_at(Cell { column: 21, row: 9 })
    == "The blue hanger, resting on some string, with a hold of 13."
}

fn description(spring: Season, piece: Size) -> Text {
  pieces = spring.site.pieces
  joint = pieces.links[piece]?.joint else panic("it isn't in the nest")
  how = "{joint.grip.phrase} {words.holder(spring, joint.holder)}"
  words.capitalized("{scene.name(pieces, piece)}, {how}, with a hold of {pieces.hold(piece)}.")
}

test "in either view, the cursor describes a piece that has the color of its cell" {
  set_time_limit(120s)
  (seed, day) = each((1, 7), (36, 17), (42, 19))
  var game = opened(seed)
  game.app.shows_support = each(false, true)
  _ = game.watch_until(day)

  // The crows fly off, so that the nest is all that's drawn on the wall.
  game.app.spring = left_alone(game.app.spring, game.app.spring.ticks + 29)
  spring = copy game.app.spring
  (pieces, bodies) = (spring.site.pieces, spring.site.surroundings().bodies)
  colors = if game.app.shows_support {
    legend_colors(spring)
  } else {
    List.filled_by(pieces.all.size, piece => color_of(pieces, piece))
  }

  inked = inked_cells(game.frame())
  var pointed = 0
  for cell in Set.of(bodies.flat_map(((_, body)) => body.dots.map(dot => dot.cell()))) {
    // The calendar's row is above the scene.
    style = inked.get(Cell { ..cell, row: cell.row + 1 }) else continue
    said = game.point_at(cell)
    expect bodies.any(((piece, body)) => {
      colors[piece] == style.color
        and body.dots.any(dot => dot.cell() == cell)
        and said == description(spring, piece)
    })

    pointed += 1
  }

  expect pointed > 50
}

test "the keys fit after a hard spring with the longest seed" {
  var game = Game { ..Game(), app: App(999_999_999, is_hard: true) }
  expect game.watch_until(21).lines()[23]
    == " n next spring (hard)  r try this one again (seed 999999999)  v support  q quit"
}

test "all of the help fits, and it gives the keys" {
  var game = Game()
  screen = game.press("?")
  expect help.lines().all(line => screen.contains(line)) and screen.contains("─".repeat(73) + "╯")
  expect screen.contains("  {each("Tab", "w", "n", "r")}  ") and screen.contains("Shift-Tab")
}

test "the bag and the ledger fit on their row, wherever the pieces are" {
  var site = fixtures.build(0, good_pegs), game = Game()
  expect game.screen().contains(" 12 hangers, 18 twigs, 6 strings, 3 pegs, 3 peanuts ")
  game.app.spring = calm_with(site)
  expect game.screen().contains(" 0 hangers, 0 twigs, 0 strings, 0 pegs, 3 peanuts ")

  // The row is longest with ten pieces in the street, ten in the nest and ten twigs in the bag.
  site = fixtures.bare_nest()
  var rng = random.new(0)
  for piece in 0..20 {
    _ = site.leave(if piece < 8 { :twig } else if piece < 16 { :hanger } else { :string }, 30)
    while piece < 10 and not site.pieces.is_built_in(piece) {
      site.pick_up(piece, :hen)
      site.keep_best(piece, instinct.positions_to_try(site, piece, edit rng), 30)
    }
  }

  game.app.spring = calm_with(site)
  expect game.screen().lines()[22]
    == " 4 hangers, 10 twigs, 2 strings, 3 pegs, 3 peanuts Street 10+beaks 0+nest 10=20"
}

const on_the_hanger = Cell { column: 40, row: 7 }

test "w offers a peanut for the piece at the cursor, and again withdraws it" {
  var game = offered_for_the_twig()
  game.app.shows_support = each(false, true)
  screen = game.screen()
  expect screen.contains("Peanut offered for the underlined twig.") and screen.contains("3 peanuts")

  // It's still shown from the street, where w does nothing.
  expect game.press("pw").contains("Peanut offered")
  expect game.cells_where(style => style.underline) == game.cells_of(1)

  expect not game.press("pw").contains("Peanut offered") and game.screen().contains("3 peanuts")
  expect game.cells_where(style => style.underline).is_empty()
}

test "w says why it's refused, and leaves the offer as it was" {
  (cell, reason) = each(
    (Cell { column: 3, row: 3 }, "There's no piece here"),
    (peg, "There's no piece here"),
    (on_the_hanger, "That has nothing to weave."),
  )

  var game = offered_for_the_twig()
  _ = game.point_at(cell)
  expect game.press("w").contains(reason) and game.app.spring.offer == 1
}

test "in either view, a crow is seen to work at the piece, and then I'm told its new hold" {
  var game = offered_for_the_twig()
  game.app.shows_support = each(false, true)
  feathers = if game.app.shows_support { ink(140, 150, 180).color } else { crow_color }
  _ = game.wait_for("The hen is weaving the underlined twig.")
  for _ in 0..20 {
    expect game.screen().contains("is weaving") and game.screen().contains("3 peanuts")
    expect game
      .cells_where(style => style.color == feathers)
      .has(game.app.spring.crows[0].at.cell())
    _ = game.wait(1)
  }

  screen = game.screen()
  expect screen.contains("The hen wove a twig: hold 11.") and screen.contains("2 peanuts")
  expect screen.contains("A twig, woven around the red hanger, with a hold of 11.")
  expect not game.wait(35).contains("wove a twig")
}

test "if I pull the peg while the crow is at work, I'm told what fell and that the offer lapsed" {
  var game = offered_for_the_twig()
  _ = game.wait_for("is weaving")
  _ = game.point_at(peg)
  screen = game.press(" \r\r")
  expect screen.contains("brings down 2 pieces") and screen.contains("Offer lapsed: a twig fell.")
  expect screen.contains("3 peanuts")
}

test "if I pull the peg after the weave, the peanut is gone" {
  var game = offered_for_the_twig()
  _ = game.wait_for("wove a twig")
  _ = game.point_at(peg)
  screen = game.press("\r\r")
  expect screen.contains("brings down 2 pieces") and not screen.contains("lapsed")
  expect screen.contains("2 peanuts")
}

test "a gust's news doesn't push out the lapse that it causes" {
  var game = offered_for_the_twig(before_a_hurricane(twig_on_a_hanger()))
  game.app.is_fast = each(false, true)
  expect game.wait_for("brings down 2 pieces").contains("Offer lapsed: a twig fell.")
}

test "Tab goes round the pieces at risk and then the rest, and Shift-Tab goes back" {
  var game = at_the_wall(75, 19)
  before = game.app.spring.forecast() else panic("a gale is coming")
  order = List.filled_by(23, _ => game.select("\t"))
  expect order[..11].is_sorted() and order[..11].all(piece => before.pieces.has(piece))
  expect order[11..].is_sorted() and not order[11..].any(piece => before.pieces.has(piece))
  expect Set.of(order).size == 23 and game.select("\t") == order[0]
  expect List.filled_by(23, _ => game.select(back_tab)) == order.reversed()

  // With nothing selected, Shift-Tab starts at the last.
  expect game.select(left + back_tab) == order[22]
  expect game.screen().contains("3 peanuts") and game.app.spring.forecast() == before
}

test "in either view, just the selected piece is in reverse, whole, and the cursor describes it" {
  set_time_limit(120s)
  (seed, day) = each((75, 19), (1658, 18), (1, 7))
  var game = at_the_wall(seed, day)
  game.app.shows_support = each(false, true)
  spring = copy game.app.spring
  pieces = spring.site.pieces
  for _ in pieces.weavable() {
    piece = game.select("\t")
    var alone = Picture.new(), frame = Frame.new((80, 24))
    alone.plot(pieces.body(piece).dots, Style { reverse: true })
    alone.put_on(edit frame, 0, 1)
    (shown, whole) = (
      glyphs(game.frame()).filter(each => each.style.reverse),
      glyphs(frame).filter(each => each.style.reverse),
    )
    expect shown.map(each => (each.cell, each.letter))
      == whole.map(each => (each.cell, each.letter))

    color = if game.app.shows_support {
      legend_colors(spring)[piece]
    } else {
      color_of(pieces, piece)
    }

    expect shown.all(each => each.style.color == color)
    expect game.cells_of(piece).has(game.app.cursor) and game.status() == description(spring, piece)
    row = game.screen().lines()[game.app.cursor.row + 1]
    expect row.contains("[") and row.contains("]")

    _ = game.press("w")
    expect game.app.spring.offer == piece
  }
}

test "an arrow or leaving the wall ends the selection" {
  var game = at_the_wall(1, 7)
  _ = game.select("\tv")
  _ = game.press(each(left, right, up, down, "p", "pp", "\x1b", "p\t"))
  expect game.app.selected is none and game.cells_where(style => style.reverse).is_empty()
}

test "the selection lasts until its piece falls" {
  var game = at_the_wall(75, 19)
  piece = game.select("\t ")
  while game.app.spring.site.pieces.is_built_in(piece) {
    expect game.app.selected == piece
    game.app.beat()
  }

  expect game.app.selected is none and game.cells_where(style => style.reverse).is_empty()
}

test "Tab goes on from the place of a piece that has just been woven" {
  var game = Game()
  game.app.spring = calm_with(fixtures.build(0, good_pegs))
  order = game.app.spring.site.pieces.weavable()
  expect game.select("p\t\t\tw") == order[2]
  _ = game.wait_for(" wove ")
  (key, at) = each(("", 2), ("\t", 3), (back_tab, 1), ("\t" + back_tab, 1))
  expect game.select(key) == order[at]
}

test "Tab says so if there's nothing to select" {
  var game = Game()
  expect game.press("p\t").contains("No piece has anything to weave.") and game.app.selected is none
}

test "each piece that I select shows what weaving it would do" {
  var game = at_the_wall(75, 19)
  game.app.shows_support = each(false, true)
  expect previews(game.press("\t"), 13, 14, "7 pieces and no egg")
  expect game.status().starts_with("The blue hanger,")
  expect previews(game.press("\t"), 14, 14, "12 pieces and 4 eggs")
  expect game.status().starts_with("The black hanger,")
  expect previews(game.press("\t".repeat(9)), 11, 12, "11 pieces and 1 egg")
  expect game.status().starts_with("A twig,")
  _ = game.press("\t")
  expect game.status().starts_with("The orange hanger,")
  _ = game.press("\t".repeat(12))
  expect game.status().starts_with("The blue hanger,")

  game.app.shows_support = true
  expect forecasts(game.screen(), 19, "12 pieces and 4 eggs")
    and game.screen().contains("3 peanuts")
}

test "with no forecast the preview gives just the holds, and it can say that nothing would fall" {
  var game = Game()
  game.app.spring = calm_with(twig_on_a_hanger())
  expect game.press("p\t").contains(" Hold 10, or 11 if woven. ")
  game = at_the_wall(0, 13)
  expect game.press("\t").contains("if woven, and then nothing would fall.")
}

fn offered_for_the_maroon_hanger() -> Game {
  var game = at_the_wall(1658, 18)
  screen = game.screen()
  expect screen.contains("nest 34") and screen.contains("Eggs 2")
  expect forecasts(screen, 19, "11 pieces and 2 eggs")
  expect previews(game.press("\t".repeat(4)), 14, 15, "8 pieces and no egg")
  expect game.press("w").contains("Peanut offered for the maroon hanger.")
  expect game.status().ends_with("with a hold of 14.") and game.screen().contains("3 peanuts")
  game
}

test "a peanut for the maroon hanger saves both eggs" {
  var game = offered_for_the_maroon_hanger()
  _ = game.press(" ")
  screen = game.wait_for("The hen wove the maroon hanger: hold 15.")
  expect screen.contains("Day 18/20") and screen.contains("2 peanuts")
  expect game.status() == "The maroon hanger, woven around a peg, with a hold of 15."
  expect listed_chain(screen).contains("the maroon hanger")
  expect listed_chain(screen).ends_with("└ woven around a peg")
  expect forecasts(screen, 19, "8 pieces") and not screen.contains("if woven")
  expect game.watch_until(20).contains("2 chicks have hatched")
  expect game.cells_where(style => style.reverse).is_empty()
}

test "if I move the offer to the green hanger, only that is woven" {
  var game = offered_for_the_maroon_hanger()
  expect previews(game.press("\t".repeat(8)), 14, 15, "9 pieces and no egg")
  green = game.select("w ")
  expect game.screen().contains("Peanut offered for the green hanger.")
  expect game.watch_until(19).contains("2 peanuts") and game.woven_pieces() == Set.of([green])
  expect game.press("w").contains("That has nothing to weave.")
  expect game.app.spring.offer is none and game.watch_until(20).contains("2 peanuts")
}

test "if I withdraw the offer, I'm advised to weave, and the eggs fall as they would have" {
  var game = offered_for_the_maroon_hanger(), watched = opened(1658)
  _ = game.press("w p")
  expect game.app.message is none and game.status().starts_with(weaving_advice)
  _ = game.watch_until(18, 119)
  expect game.status().starts_with(weaving_advice)

  expect game.watch_until(20).contains("3 peanuts") and game.woven_pieces().is_empty()
  expect game.app.spring.ending == :eggs_lost and game.app.spring.day() == 19
  expect game.screen() == watched.watch_until(20)
}

test "with no color, the selected piece looks like nothing else on the screen" {
  var game = at_the_wall(75, 19)
  game.app.shows_support = each(false, true)
  own = game.cells_of(game.select("\t".repeat(each(1, 2, 12))))
  var selected = Set<Text>(), others = Set<Text>()
  for glyph in glyphs(game.frame()) {
    look = tui.format_runs([tui.Run { text: "⣿", style: glyph.style }], :no_color)
    is_own = own.has(Cell { ..glyph.cell, row: glyph.cell.row - 1 })
    if is_own { selected.add(look) } else { others.add(look) }
  }

  expect selected.size == 1 and not others.has_any(selected)
}

test "an offer that still stands at the end of the spring isn't shown, or carried over" {
  var game = opened(3)
  _ = game.watch_until(19, 115)
  expect game.press("p\tw").contains("Peanut offered")
  screen = game.watch_until(20)
  expect not screen.contains("Peanut offered") and not screen.contains("if woven")
  expect game.cells_where(style => style.underline or style.reverse).is_empty()
  expect game.press(each("n", "r")).contains("3 peanuts") and game.app.spring.offer is none
}

const hen_lets_go = "The hen lets go of a twig, to come and weave."

test "I'm told who let go of what, in the street or at the wall, in either view" {
  var game = offered_for_the_twig(with_hen_flying_in(calm_with(twig_on_a_hanger()), 60))
  _ = game.press(each("", "p", "v", "pv"))
  expect game.wait(1).count(hen_lets_go) == 1 and game.status() == hen_lets_go
  expect game.screen().contains("Peanut offered") and game.wait(34).contains(hen_lets_go)
  expect not game.wait(1).contains("lets go")
}

test "a gust's news doesn't push out a crow's letting go, even in the same tick" {
  (early, is_fast) = each((1, false), (3, false), (3, true))
  spring = left_alone(before_a_hurricane(twig_on_a_hanger()), 30 - early)
  var game = offered_for_the_twig(with_hen_flying_in(spring, 30))
  (game.app.is_fast, game.app.shows_support) = (is_fast, each(false, true))
  screen = game.wait_for("brings down 2 pieces")
  expect screen.contains(hen_lets_go) and screen.contains("Offer lapsed: a twig fell.")
  expect not game.wait(35).contains("lets go")
}

fn Game.load_of(self, bird: Bird) -> Size {
  @app.spring.site.pieces.carried_by(bird) else panic("its beak is empty")
}

// Whether this piece has landed in this column, and is drawn there.
fn Game.has_landed(edit self, piece: Size, column: Int) -> Bool {
  color = color_of(@app.spring.site.pieces, piece)
  @app.spring.litter().has((piece, Spot(column)))
    and @cells_where(style => style.color == color)
      .any(cell => cell.column == column and cell.row > wall.rows)
}

test "the hen lets go of a twig to weave the pink hanger in time, and three chicks hatch" {
  var game = at_the_wall(425, 19, is_hard: true)
  (twig, crows) = (game.load_of(:hen), copy game.app.spring.crows)
  expect game.press("\t\tw").contains("Peanut offered for the pink hanger.")
  expect game.wait(5).contains("Street 7+beaks 1+nest 28=36") and game.app.spring.crows == crows

  _ = game.press(" ")
  expect game.wait(1).contains("Street 8+beaks 0+nest 28=36") and game.status() == hen_lets_go
  _ = game.wait(12)
  expect game.has_landed(twig, 23)
  expect game.wait(17).contains("The hen wove the pink hanger: hold 15.")
  expect game.screen().contains("2 peanuts")
    and game.watch_until(20).contains("3 chicks have hatched")
}

test "the hen lets go of the blue hanger, and her mate keeps his twig" {
  var game = at_the_wall(30, 19)
  (hanger, twig) = (game.load_of(:hen), game.load_of(:cock))
  expect game.press("\tw ").contains("Street 3+beaks 2+nest 31=36")
  expect game.wait(1).contains("Street 4+beaks 1+nest 31=36") and game.load_of(:cock) == twig
  expect game.status() == "The hen lets go of the blue hanger, to come and weave."
  _ = game.wait(12)
  expect game.has_landed(hanger, 24) and game.wait(17).contains("The hen wove the teal hanger")
}

// Her mate is flying in with the navy hanger, and a peanut is offered for a twig.
fn offered_while_he_has_the_navy_hanger() -> Game {
  var game = at_the_wall(351, 16, is_hard: true)
  expect game.press("\t".repeat(5) + "w").contains("Peanut offered for the underlined twig.")
  expect game.status().ends_with("with a hold of 12.")
  game
}

test "her mate lets go of the navy hanger, since the hen is further off with an empty beak" {
  var game = offered_while_he_has_the_navy_hanger()
  hanger = game.load_of(:cock)
  _ = game.press(" ")
  expect game.wait(1).contains("Her mate lets go of the navy hanger, to come and weave.")
  _ = game.wait(12)
  expect game.has_landed(hanger, 26) and game.wait(17).contains("Her mate wove a twig: hold 13.")
}

test "if I withdraw the offer before I unpause, nothing is let go" {
  var game = offered_while_he_has_the_navy_hanger()
  hanger = game.load_of(:cock)
  _ = game.press("w ")
  expect game.wait(1).contains("Street 11+beaks 1+nest 24=36") and game.load_of(:cock) == hanger
}

test "if I withdraw the offer a second later, the navy hanger still lands, and it costs nothing" {
  var game = offered_while_he_has_the_navy_hanger()
  hanger = game.load_of(:cock)
  _ = game.press(" ")
  _ = game.wait(10)
  _ = game.press("w")
  _ = game.wait(3)
  expect game.has_landed(hanger, 26)
  expect game.watch_until(17).contains("3 peanuts") and game.woven_pieces().is_empty()
}

test "with both beaks empty, her mate takes the job if he's the nearer" {
  var game = at_the_wall(2, 18)
  _ = game.press("\tw ")
  screens = List.filled_by(40, _ => game.wait(1))
  expect screens[39].contains("Her mate wove the red hanger: hold 15.")
  expect not screens.any(screen => screen.contains("lets go"))
}

test "while the hen is on her way to lay her mate keeps his twig, and she weaves afterward" {
  var game = at_the_wall(0, 8)
  twig = game.load_of(:cock)
  _ = game.press("\tw ")
  while not game.wait(1).contains("Eggs 3") { expect game.load_of(:cock) == twig }
  while game.app.spring.offer is not none { expect not game.wait(1).contains("lets go") }
  expect game.screen().contains("The hen wove the green hanger: hold 15.")
}

test "the hen lays the day's egg within 3 seconds of weaving" {
  (seed, offered, woven, hanger, eggs): (app.Seed, Int, Int, Str, Int) =
    each((685, 1330, 1356, "red", 1), (296, 1320, 1348, "red", 3), (202, 720, 745, "orange", 2))
  var game = offered_at(seed, offered)
  expect game.wait_for("The hen wove the {hanger} hanger").contains("Eggs {eggs - 1}")
  expect game.app.spring.ticks == woven and game.wait(30).contains("Eggs {eggs}")

  tomorrow = game.app.spring.day() + 1
  expect game.watch_until(tomorrow).contains("Eggs {eggs}") and game.app.spring.ending is none
}

test "the hen lays the day's egg within 3 seconds of my withdrawing the offer" {
  var game = offered_at(296, 1320)
  _ = game.wait(20)
  expect game.press("w").contains("Eggs 2") and game.wait(30).contains("Eggs 3")
  expect game.screen().contains("3 peanuts") and game.woven_pieces().is_empty()
}

// Returns what a terminal with 16 colors shows.
fn Game.in_16_colors(edit self) -> List<Glyph> {
  glyphs(@frame(:ansi16)).map(each => Glyph { ..each, style: as_sent(each.style, :ansi16) })
}

test "with 16 colors, no piece of the nest is a shade of the wall's color" {
  var game = opened(75)
  _ = game.press("v")
  _ = game.watch_until(12)
  shown = game.in_16_colors()
  wall_color = shown[2 * 80].style.background
  pieces = shown.filter(each => each.cell.column < wall.columns and each.letter is '⠁'..='⣿')
  expect pieces.size > 50 and pieces.all(each => hue(each.style.color) != hue(wall_color))
}

test "with 16 colors, I can be seen east of the shops on a gale's day, in either view" {
  var game = opened(75)
  game.app.shows_support = each(false, true)
  _ = game.watch_until(13)
  me = game.in_16_colors()
    .filter(each => 45 <= each.cell.column <= 47 and 17 <= each.cell.row <= 19)
  expect me.map(each => "{each.letter}").join("") == " O /█─/ \\"
  expect me.all(each => each.letter == ' ' or hue(each.style.color) != hue(each.style.background))
}

// Whether this is part of me, the cat, a crow, a piece, an egg, a chick or a peg.
fn is_a_thing(glyph: Glyph, piece_colors: [tui.Color]) -> Bool {
  others: List<tui.Color> = [
    my_color,
    cat_color,
    crow_color,
    :rgb(140, 150, 180),
    :rgb(0, 170, 170),
    :rgb(60, 56, 64),
  ]

  (color, letter) = (glyph.style.color, glyph.letter)
  letter is '⠁'..='⣿' | '◉' or (letter != ' ' and (others.has(color) or piece_colors.has(color)))
}

// Checks that each thing on the screen differs from what's behind it, on any terminal that has
// colors. Returns the things, in full color.
fn Game.expect_all_in_sight(edit self) -> List<Glyph> {
  pieces = copy @app.spring.site.pieces
  piece_colors = List.filled_by(pieces.all.size, piece => color_of(pieces, piece))
  things = glyphs(@frame()).filter(each => is_a_thing(each, piece_colors))
  few = glyphs(@frame(:ansi16))
  wall_color = as_sent(few[2 * 80].style, :ansi16).background
  for thing in things {
    many = as_sent(thing.style, :ansi256)
    expect thing.style.color != thing.style.background and many.color != many.background

    // Many terminals show what's bold in the bright shade of its color.
    style = as_sent(few[thing.cell.row * 80 + thing.cell.column].style, :ansi16)
    expect style.color != style.background
    if style.bold { expect hue(style.color) != hue(style.background) }
    if thing.cell.column < wall.columns
        and thing.cell.row <= wall.rows
        and thing.letter is '⠁'..='⣿' {
      expect hue(style.color) != hue(wall_color)
    }
  }

  things
}

test "each piece and each crow can be seen against every background, in any weather" {
  set_time_limit(120s)
  weather = left_alone(Season(0), each(0, 4 * ticks_per_day))

  // At this beat the hen's wings are down, and so can reach the pavement.
  var game = Game { ..Game(), app: App { ..App(0), spring: weather, beats: 2 } }
  backgrounds = Set.of(glyphs(game.frame())[80..21 * 80].map(each => each.style.background))

  // The pieces after the hangers are the two shades of twig, and string.
  var site = fixtures.bare_nest()
  for kind in List.filled(12, Kind.hanger) + [:twig, :twig, :string] { _ = site.leave(kind, 20) }
  piece = each(0..15)
  site.pick_up(piece, :hen)

  var behind_piece = Set<tui.Color>(), behind_crow = Set<tui.Color>()
  for x in [10, 60, 104, 108, 112, 136, 138, 148] {
    for y in -6..=72 by 6 {
      hen = crow.Crow { bird: :hen, at: shape.Dot { x, y }, errand: :carrying }
      game.app.spring = with_crows(with_site(weather, site), [hen, crow.Crow(:cock)])
      for thing in game.expect_all_in_sight() {
        if thing.letter is '⠁'..='⣿' { behind_piece.add(thing.style.background) }
        if thing.style.color == crow_color { behind_crow.add(thing.style.background) }
      }
    }
  }

  expect behind_piece == backgrounds and behind_crow == backgrounds
}

test "the cat and I can be seen all along the street, in any weather and either view" {
  var game = Game()
  game.app.shows_support = each(false, true)
  weather = left_alone(Season(0), each(0, 4 * ticks_per_day))
  for spot in 0..80 {
    game.app.spring =
      with_street(weather, street.Street { player: spot, cat: street.Cat { at: spot } })
    things = game.expect_all_in_sight()
    expect [my_color, cat_color].all(color => things.any(each => each.style.color == color))
  }
}

test "all can be seen in either view, as crows weave and as eggs fall or hatch" {
  set_time_limit(120s)
  (seed, has_chicks): (app.Seed, Bool) = each((3, true), (77, false))
  var game = offered_at(seed, 1500)
  game.app.shows_support = each(false, true)
  _ = game.wait_for("is weaving")
  while game.app.spring.ending is none {
    spring = game.app.spring
    if spring.offer is not none or not spring.falls.is_empty() or spring.ticks % 20 == 0 {
      _ = game.expect_all_in_sight()
    }

    game.app.beat()
  }

  _ = game.expect_all_in_sight()
  expect (game.app.spring.ending is some(:hatched(_))) == has_chicks
}

test "the hen takes the job if I offer it just as she has laid" {
  (seed, tick, piece): (app.Seed, Int, Str) =
    each((273, 818, "a twig"), (161, 868, "the purple hanger"))
  var game = opened(seed)
  expect not game.watch_until_tick(tick - 1).contains("has laid")
  expect game.watch_until_tick(tick).contains("The hen has laid an egg!")
  _ = game.press(" p\tw ")
  _ = game.wait(1)
  expect game.app.spring.crows[0].is_hired() and game.wait(29).contains("The hen wove {piece}:")
}
