// A Session runs the view with no terminal.
import random
import ./fixtures { good_pegs, peg, twig_on_a_hanger }
import ./instinct
import ./pieces { Bird, Spot }
import ./readback { crow_color }
import ./scene { color_of }
import ./season { before_a_hurricane, calm_with, left_alone, with_hen_flying_in, with_pegs }
import ./shape { Kind }
import ./play/player {
  Game, at_the_wall, forecasts, listed_chain, offered_at, offered_for_the_twig, opened, previews,
  weaving_advice,
}

test "any keys leave the screen whole" (choices: List<u8>) {
  var game = Game()
  _ = game.screen()
  for choice in choices.first_items(20) {
    events = game.session.active_events().filter(event => event != :key(:char('q'), :plain))
    game.session.send_event(events[choice % events.size])
    for _ in 0..choice / 16 { game.app.beat() }
    expect game.screen().lines().all(line => line.char_count() <= 80)
  }
}

test "whatever is said in a spring fits on its row" {
  set_time_limit(120s)
  seed: app.Seed = each(0..3)
  var app = App { seed, spring: with_pegs(seed) }, said = Set<Text>()
  while app.spring.ending is none {
    if app.beats % 25 == 0 { app.leave(Kind.all[app.beats / 25 % 3]) }
    if app.beats % 25 == 1 {
      app.step(if app.beats / 500 % 2 == 0 { -1 } else { 1 }, 0)
    }

    app.beat()
    said.add(status(app, none))
    if app.beats % 10 == 0 {
      cell = Cell { column: app.beats / 10 % 45, row: 6 }
      said.add(words.at_cursor(app.spring, cell, scene.draw(app.spring, 0).piece_at(cell)))
      said.add("{words.calendar(app.spring)} {words.forecast(app.spring)}")
      said.add("{words.bag(app.spring)} {words.ledger(app.spring)}")
    }
  }

  for line in said { expect line.char_count() <= 78 }
}

test "the keys fit after a hard spring with the longest seed" {
  var game = Game { ..Game(), app: App(999_999_999, is_hard: true) }
  expect game.watch_until(21).lines()[23]
    == " n next spring (hard)  r try this one again (seed 999999999)  v support  q quit"
}

test "all of the help fits, and it gives the keys" {
  var game = Game()
  screen = game.press("?")
  expect help.lines().all(line => screen.contains(line)) and screen.contains("─".repeat(73) + "╯")
  expect screen.contains("  {each("Tab", "w", "n", "r")}  ") and screen.contains("Shift-Tab")
}

test "the bag and the ledger fit on their row, wherever the pieces are" {
  var site = fixtures.build(0, good_pegs), game = Game()
  expect game.screen().contains(" 12 hangers, 18 twigs, 6 strings, 3 pegs, 3 peanuts ")
  game.app.spring = calm_with(site)
  expect game.screen().contains(" 0 hangers, 0 twigs, 0 strings, 0 pegs, 3 peanuts ")

  // The row is longest with ten pieces in the street, ten in the nest and ten twigs in the bag.
  site = fixtures.bare_nest()
  var rng = random.new(0)
  for piece in 0..20 {
    _ = site.leave(if piece < 8 { :twig } else if piece < 16 { :hanger } else { :string }, 30)
    while piece < 10 and not site.pieces.is_built_in(piece) {
      site.pick_up(piece, :hen)
      site.keep_best(piece, instinct.positions_to_try(site, piece, edit rng), 30)
    }
  }

  game.app.spring = calm_with(site)
  expect game.screen().lines()[22]
    == " 4 hangers, 10 twigs, 2 strings, 3 pegs, 3 peanuts Street 10+beaks 0+nest 10=20"
}

const on_the_hanger = Cell { column: 40, row: 7 }

test "w offers a peanut for the piece at the cursor, and again withdraws it" {
  var game = offered_for_the_twig()
  game.app.shows_support = each(false, true)
  screen = game.screen()
  expect screen.contains("Peanut offered for the underlined twig.") and screen.contains("3 peanuts")

  // It's still shown from the street, where w does nothing.
  expect game.press("pw").contains("Peanut offered")
  expect game.cells_where(style => style.underline) == game.cells_of(1)

  expect not game.press("pw").contains("Peanut offered") and game.screen().contains("3 peanuts")
  expect game.cells_where(style => style.underline).is_empty()
}

test "w says why it's refused, and leaves the offer as it was" {
  (cell, reason) = each(
    (Cell { column: 3, row: 3 }, "There's no piece here"),
    (peg, "There's no piece here"),
    (on_the_hanger, "That has nothing to weave."),
  )

  var game = offered_for_the_twig()
  _ = game.point_at(cell)
  expect game.press("w").contains(reason) and game.app.spring.offer == 1
}

test "in either view, a crow is seen to work at the piece, and then I'm told its new hold" {
  var game = offered_for_the_twig()
  game.app.shows_support = each(false, true)
  feathers = if game.app.shows_support { ink(140, 150, 180).color } else { crow_color }
  _ = game.wait_for("The hen is weaving the underlined twig.")
  for _ in 0..20 {
    expect game.screen().contains("is weaving") and game.screen().contains("3 peanuts")
    expect game
      .cells_where(style => style.color == feathers)
      .has(game.app.spring.crows[0].at.cell())
    _ = game.wait(1)
  }

  screen = game.screen()
  expect screen.contains("The hen wove a twig: hold 11.") and screen.contains("2 peanuts")
  expect screen.contains("A twig, woven around the red hanger, with a hold of 11.")
  expect not game.wait(35).contains("wove a twig")
}

test "if I pull the peg while the crow is at work, I'm told what fell and that the offer lapsed" {
  var game = offered_for_the_twig()
  _ = game.wait_for("is weaving")
  _ = game.point_at(peg)
  screen = game.press(" \r\r")
  expect screen.contains("brings down 2 pieces") and screen.contains("Offer lapsed: a twig fell.")
  expect screen.contains("3 peanuts")
}

test "if I pull the peg after the weave, the peanut is gone" {
  var game = offered_for_the_twig()
  _ = game.wait_for("wove a twig")
  _ = game.point_at(peg)
  screen = game.press("\r\r")
  expect screen.contains("brings down 2 pieces") and not screen.contains("lapsed")
  expect screen.contains("2 peanuts")
}

test "a gust's news doesn't push out the lapse that it causes" {
  var game = offered_for_the_twig(before_a_hurricane(twig_on_a_hanger()))
  game.app.is_fast = each(false, true)
  expect game.wait_for("brings down 2 pieces").contains("Offer lapsed: a twig fell.")
}

fn offered_for_the_maroon_hanger() -> Game {
  var game = at_the_wall(1658, 18)
  screen = game.screen()
  expect screen.contains("nest 34") and screen.contains("Eggs 2")
  expect forecasts(screen, 19, "11 pieces and 2 eggs")
  expect previews(game.press("\t".repeat(4)), 14, 15, "8 pieces and no egg")
  expect game.press("w").contains("Peanut offered for the maroon hanger.")
  expect game.status().ends_with("with a hold of 14.") and game.screen().contains("3 peanuts")
  game
}

test "a peanut for the maroon hanger saves both eggs" {
  var game = offered_for_the_maroon_hanger()
  _ = game.press(" ")
  screen = game.wait_for("The hen wove the maroon hanger: hold 15.")
  expect screen.contains("Day 18/20") and screen.contains("2 peanuts")
  expect game.status() == "The maroon hanger, woven around a peg, with a hold of 15."
  expect listed_chain(screen).contains("the maroon hanger")
  expect listed_chain(screen).ends_with("└ woven around a peg")
  expect forecasts(screen, 19, "8 pieces") and not screen.contains("if woven")
  expect game.watch_until(20).contains("2 chicks have hatched")
  expect game.cells_where(style => style.reverse).is_empty()
}

test "if I move the offer to the green hanger, only that is woven" {
  var game = offered_for_the_maroon_hanger()
  expect previews(game.press("\t".repeat(8)), 14, 15, "9 pieces and no egg")
  green = game.select("w ")
  expect game.screen().contains("Peanut offered for the green hanger.")
  expect game.watch_until(19).contains("2 peanuts") and game.woven_pieces() == Set.of([green])
  expect game.press("w").contains("That has nothing to weave.")
  expect game.app.spring.offer is none and game.watch_until(20).contains("2 peanuts")
}

test "if I withdraw the offer, I'm advised to weave, and the eggs fall as they would have" {
  var game = offered_for_the_maroon_hanger(), watched = opened(1658)
  _ = game.press("w p")
  expect game.app.message is none and game.status().starts_with(weaving_advice)
  _ = game.watch_until(18, 119)
  expect game.status().starts_with(weaving_advice)

  expect game.watch_until(20).contains("3 peanuts") and game.woven_pieces().is_empty()
  expect game.app.spring.ending == :eggs_lost and game.app.spring.day() == 19
  expect game.screen() == watched.watch_until(20)
}

test "an offer that still stands at the end of the spring isn't shown, or carried over" {
  var game = opened(3)
  _ = game.watch_until(19, 115)
  expect game.press("p\tw").contains("Peanut offered")
  screen = game.watch_until(20)
  expect not screen.contains("Peanut offered") and not screen.contains("if woven")
  expect game.cells_where(style => style.underline or style.reverse).is_empty()
  expect game.press(each("n", "r")).contains("3 peanuts") and game.app.spring.offer is none
}

const hen_lets_go = "The hen lets go of a twig, to come and weave."

test "I'm told who let go of what, in the street or at the wall, in either view" {
  var game = offered_for_the_twig(with_hen_flying_in(calm_with(twig_on_a_hanger()), 60))
  _ = game.press(each("", "p", "v", "pv"))
  expect game.wait(1).count(hen_lets_go) == 1 and game.status() == hen_lets_go
  expect game.screen().contains("Peanut offered") and game.wait(34).contains(hen_lets_go)
  expect not game.wait(1).contains("lets go")
}

test "a gust's news doesn't push out a crow's letting go, even in the same tick" {
  (early, is_fast) = each((1, false), (3, false), (3, true))
  spring = left_alone(before_a_hurricane(twig_on_a_hanger()), 30 - early)
  var game = offered_for_the_twig(with_hen_flying_in(spring, 30))
  (game.app.is_fast, game.app.shows_support) = (is_fast, each(false, true))
  screen = game.wait_for("brings down 2 pieces")
  expect screen.contains(hen_lets_go) and screen.contains("Offer lapsed: a twig fell.")
  expect not game.wait(35).contains("lets go")
}

fn Game.load_of(self, bird: Bird) -> Size {
  @app.spring.site.pieces.carried_by(bird) else panic("its beak is empty")
}

// Whether this piece has landed in this column, and is drawn there.
fn Game.has_landed(edit self, piece: Size, column: Int) -> Bool {
  color = color_of(@app.spring.site.pieces, piece)
  @app.spring.litter().has((piece, Spot(column)))
    and @cells_where(style => style.color == color)
      .any(cell => cell.column == column and cell.row > wall.rows)
}

test "the hen lets go of a twig to weave the pink hanger in time, and three chicks hatch" {
  var game = at_the_wall(425, 19, is_hard: true)
  (twig, crows) = (game.load_of(:hen), copy game.app.spring.crows)
  expect game.press("\t\tw").contains("Peanut offered for the pink hanger.")
  expect game.wait(5).contains("Street 7+beaks 1+nest 28=36") and game.app.spring.crows == crows

  _ = game.press(" ")
  expect game.wait(1).contains("Street 8+beaks 0+nest 28=36") and game.status() == hen_lets_go
  _ = game.wait(12)
  expect game.has_landed(twig, 23)
  expect game.wait(17).contains("The hen wove the pink hanger: hold 15.")
  expect game.screen().contains("2 peanuts")
    and game.watch_until(20).contains("3 chicks have hatched")
}

test "the hen lets go of the blue hanger, and her mate keeps his twig" {
  var game = at_the_wall(30, 19)
  (hanger, twig) = (game.load_of(:hen), game.load_of(:cock))
  expect game.press("\tw ").contains("Street 3+beaks 2+nest 31=36")
  expect game.wait(1).contains("Street 4+beaks 1+nest 31=36") and game.load_of(:cock) == twig
  expect game.status() == "The hen lets go of the blue hanger, to come and weave."
  _ = game.wait(12)
  expect game.has_landed(hanger, 24) and game.wait(17).contains("The hen wove the teal hanger")
}

// Her mate is flying in with the navy hanger, and a peanut is offered for a twig.
fn offered_while_he_has_the_navy_hanger() -> Game {
  var game = at_the_wall(351, 16, is_hard: true)
  expect game.press("\t".repeat(5) + "w").contains("Peanut offered for the underlined twig.")
  expect game.status().ends_with("with a hold of 12.")
  game
}

test "her mate lets go of the navy hanger, since the hen is further off with an empty beak" {
  var game = offered_while_he_has_the_navy_hanger()
  hanger = game.load_of(:cock)
  _ = game.press(" ")
  expect game.wait(1).contains("Her mate lets go of the navy hanger, to come and weave.")
  _ = game.wait(12)
  expect game.has_landed(hanger, 26) and game.wait(17).contains("Her mate wove a twig: hold 13.")
}

test "if I withdraw the offer before I unpause, nothing is let go" {
  var game = offered_while_he_has_the_navy_hanger()
  hanger = game.load_of(:cock)
  _ = game.press("w ")
  expect game.wait(1).contains("Street 11+beaks 1+nest 24=36") and game.load_of(:cock) == hanger
}

test "if I withdraw the offer a second later, the navy hanger still lands, and it costs nothing" {
  var game = offered_while_he_has_the_navy_hanger()
  hanger = game.load_of(:cock)
  _ = game.press(" ")
  _ = game.wait(10)
  _ = game.press("w")
  _ = game.wait(3)
  expect game.has_landed(hanger, 26)
  expect game.watch_until(17).contains("3 peanuts") and game.woven_pieces().is_empty()
}

test "with both beaks empty, her mate takes the job if he's the nearer" {
  var game = at_the_wall(2, 18)
  _ = game.press("\tw ")
  screens = List.filled_by(40, _ => game.wait(1))
  expect screens[39].contains("Her mate wove the red hanger: hold 15.")
  expect not screens.any(screen => screen.contains("lets go"))
}

test "while the hen is on her way to lay her mate keeps his twig, and she weaves afterward" {
  var game = at_the_wall(0, 8)
  twig = game.load_of(:cock)
  _ = game.press("\tw ")
  while not game.wait(1).contains("Eggs 3") { expect game.load_of(:cock) == twig }
  while game.app.spring.offer is not none { expect not game.wait(1).contains("lets go") }
  expect game.screen().contains("The hen wove the green hanger: hold 15.")
}

test "the hen lays the day's egg within 3 seconds of weaving" {
  (seed, offered, woven, hanger, eggs): (app.Seed, Int, Int, Str, Int) =
    each((685, 1330, 1356, "red", 1), (296, 1320, 1348, "red", 3), (202, 720, 745, "orange", 2))
  var game = offered_at(seed, offered)
  expect game.wait_for("The hen wove the {hanger} hanger").contains("Eggs {eggs - 1}")
  expect game.app.spring.ticks == woven and game.wait(30).contains("Eggs {eggs}")

  tomorrow = game.app.spring.day() + 1
  expect game.watch_until(tomorrow).contains("Eggs {eggs}") and game.app.spring.ending is none
}

test "the hen lays the day's egg within 3 seconds of my withdrawing the offer" {
  var game = offered_at(296, 1320)
  _ = game.wait(20)
  expect game.press("w").contains("Eggs 2") and game.wait(30).contains("Eggs 3")
  expect game.screen().contains("3 peanuts") and game.woven_pieces().is_empty()
}

test "the hen takes the job if I offer it just as she has laid" {
  (seed, tick, piece): (app.Seed, Int, Str) =
    each((273, 818, "a twig"), (161, 868, "the purple hanger"))
  var game = opened(seed)
  expect not game.watch_until_tick(tick - 1).contains("has laid")
  expect game.watch_until_tick(tick).contains("The hen has laid an egg!")
  _ = game.press(" p\tw ")
  _ = game.wait(1)
  expect game.app.spring.crows[0].is_hired() and game.wait(29).contains("The hen wove {piece}:")
}
