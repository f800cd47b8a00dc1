// Which crow comes to weave, what it lets go of, and how the hen fits in her laying.
import ../app
import ../fixtures { twig_on_a_hanger }
import ../pieces { Bird, Spot }
import ../scene { color_of }
import ../season { before_a_hurricane, calm_with, left_alone, with_hen_flying_in }
import ../wall
import ./player { Game, at_the_wall, offered_at, offered_for_the_twig, opened }

test "with both beaks empty, her mate takes the job if he's the nearer" {
  var game = at_the_wall(2, 18)
  _ = game.press("\tw ")
  screens = List.filled_by(40, _ => game.wait(1))
  expect screens[39].contains("Her mate wove the red hanger: hold 15.")
  expect not screens.any(screen => screen.contains("lets go"))
}

const hen_lets_go = "The hen lets go of a twig, to come and weave."

test "I'm told who let go of what, in the street or at the wall, in either view" {
  var game = offered_for_the_twig(with_hen_flying_in(calm_with(twig_on_a_hanger()), 60))
  _ = game.press(each("", "p", "v", "pv"))
  expect game.wait(1).count(hen_lets_go) == 1 and game.status() == hen_lets_go
  expect game.screen().contains("Peanut offered") and game.wait(34).contains(hen_lets_go)
  expect not game.wait(1).contains("lets go")
}

test "a gust's news doesn't push out a crow's letting go, even in the same tick" {
  (early, is_fast) = each((1, false), (3, false), (3, true))
  spring = left_alone(before_a_hurricane(twig_on_a_hanger()), 30 - early)
  var game = offered_for_the_twig(with_hen_flying_in(spring, 30))
  (game.app.is_fast, game.app.shows_support) = (is_fast, each(false, true))
  screen = game.wait_for("brings down 2 pieces")
  expect screen.contains(hen_lets_go) and screen.contains("Offer lapsed: a twig fell.")
  expect not game.wait(35).contains("lets go")
}

test "a crow's letting go takes the preview's place, if a refusal takes its own" {
  offered = "Peanut offered for the pink hanger."
  var game = at_the_wall(425, 19, is_hard: true)
  game.app.shows_support = each(false, true)
  _ = game.press("\t\tw ")
  expect game.row(15).starts_with(offered)
  _ = game.wait(1)
  _ = game.press(" ")
  expect game.status() == hen_lets_go and game.row(15).starts_with(offered)
  expect game.row(16)
    .starts_with("Hold 14, or 15 if woven, and then 12 pieces and no egg would fall.")

  _ = game.press("h")
  expect game.status() == "You have no hangers left." and game.row(15).starts_with(offered)
  expect game.row(16).starts_with(hen_lets_go) and not game.row(16).contains("would fall")
}

fn Game.load_of(self, bird: Bird) -> Size {
  @app.spring.site.pieces.carried_by(bird) else panic("its beak is empty")
}

// Whether this piece has landed in this column, and is drawn there.
fn Game.has_landed(edit self, piece: Size, column: Int) -> Bool {
  color = color_of(@app.spring.site.pieces, piece)
  @app.spring.litter().has((piece, Spot(column)))
    and @cells_where(style => style.color == color)
      .any(cell => cell.column == column and cell.row > wall.rows)
}

test "the hen lets go of a twig to weave the pink hanger in time, and three chicks hatch" {
  var game = at_the_wall(425, 19, is_hard: true)
  (twig, crows) = (game.load_of(:hen), copy game.app.spring.crows)
  expect game.press("\t\tw").contains("Peanut offered for the pink hanger.")
  expect game.wait(5).contains("Street 7+beaks 1+nest 28=36") and game.app.spring.crows == crows

  _ = game.press(" ")
  expect game.wait(1).contains("Street 8+beaks 0+nest 28=36") and game.status() == hen_lets_go
  _ = game.wait(12)
  expect game.has_landed(twig, 23)
  expect game.wait(17).contains("The hen wove the pink hanger: hold 15.")
  expect game.screen().contains("2 peanuts")
    and game.watch_until(20).contains("3 chicks have hatched")
}

test "the hen lets go of the blue hanger, and her mate keeps his twig" {
  var game = at_the_wall(30, 19)
  (hanger, twig) = (game.load_of(:hen), game.load_of(:cock))
  expect game.press("\tw ").contains("Street 3+beaks 2+nest 31=36")
  expect game.wait(1).contains("Street 4+beaks 1+nest 31=36") and game.load_of(:cock) == twig
  expect game.status() == "The hen lets go of the blue hanger, to come and weave."
  _ = game.wait(12)
  expect game.has_landed(hanger, 24) and game.wait(17).contains("The hen wove the teal hanger")
}

// Her mate is flying in with the navy hanger, and a peanut is offered for a twig.
fn offered_while_he_has_the_navy_hanger() -> Game {
  var game = at_the_wall(351, 16, is_hard: true)
  expect game.press("\t".repeat(5) + "w").contains("Peanut offered for the underlined twig.")
  expect game.status().ends_with("with a hold of 12.")
  game
}

test "her mate lets go of the navy hanger, since the hen is further off with an empty beak" {
  var game = offered_while_he_has_the_navy_hanger()
  hanger = game.load_of(:cock)
  _ = game.press(" ")
  expect game.wait(1).contains("Her mate lets go of the navy hanger, to come and weave.")
  _ = game.wait(12)
  expect game.has_landed(hanger, 26) and game.wait(17).contains("Her mate wove a twig: hold 13.")
}

test "if I withdraw the offer before I unpause, nothing is let go" {
  var game = offered_while_he_has_the_navy_hanger()
  hanger = game.load_of(:cock)
  _ = game.press("w ")
  expect game.wait(1).contains("Street 11+beaks 1+nest 24=36") and game.load_of(:cock) == hanger
}

test "if I withdraw the offer a second later, the navy hanger still lands, and it costs nothing" {
  var game = offered_while_he_has_the_navy_hanger()
  hanger = game.load_of(:cock)
  _ = game.press(" ")
  _ = game.wait(10)
  _ = game.press("w")
  _ = game.wait(3)
  expect game.has_landed(hanger, 26)
  expect game.watch_until(17).contains("3 peanuts") and game.woven_pieces().is_empty()
}

test "while the hen is on her way to lay her mate keeps his twig, and she weaves afterward" {
  var game = at_the_wall(0, 8)
  twig = game.load_of(:cock)
  _ = game.press("\tw ")
  while not game.wait(1).contains("Eggs 3") { expect game.load_of(:cock) == twig }
  while game.app.spring.offer is not none { expect not game.wait(1).contains("lets go") }
  expect game.screen().contains("The hen wove the green hanger: hold 15.")
}

test "the hen takes the job if I offer it just as she has laid" {
  (seed, tick, piece): (app.Seed, Int, Str) =
    each((273, 818, "a twig"), (161, 868, "the purple hanger"))
  var game = opened(seed)
  expect not game.watch_until_tick(tick - 1).contains("has laid")
  expect game.watch_until_tick(tick).contains("The hen has laid an egg!")
  _ = game.press(" p\tw ")
  _ = game.wait(1)
  expect game.app.spring.crows[0].is_hired() and game.wait(29).contains("The hen wove {piece}:")
}

test "the hen lays the day's egg within 3 seconds of weaving" {
  (seed, offered, woven, hanger, eggs): (app.Seed, Int, Int, Str, Int) =
    each((685, 1330, 1356, "red", 1), (296, 1320, 1348, "red", 3), (202, 720, 745, "orange", 2))
  var game = offered_at(seed, offered)
  expect game.wait_for("The hen wove the {hanger} hanger").contains("Eggs {eggs - 1}")
  expect game.app.spring.ticks == woven and game.wait(30).contains("Eggs {eggs}")

  tomorrow = game.app.spring.day() + 1
  expect game.watch_until(tomorrow).contains("Eggs {eggs}") and game.app.spring.ending is none
}

test "the hen lays the day's egg within 3 seconds of my withdrawing the offer" {
  var game = offered_at(296, 1320)
  _ = game.wait(20)
  expect game.press("w").contains("Eggs 2") and game.wait(30).contains("Eggs 3")
  expect game.screen().contains("3 peanuts") and game.woven_pieces().is_empty()
}
