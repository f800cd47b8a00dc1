// Offering a peanut, and each way that the offer can end.
import ../fixtures { peg, twig_on_a_hanger }
import ../readback { crow_color }
import ../scenery { ink }
import ../season { before_a_hurricane }
import ../support { Cell }
import ./player {
  Game, at_the_wall, forecasts, left, listed_chain, offered_for_the_twig, opened, previews,
  weaving_advice,
}

const on_the_hanger = Cell { column: 40, row: 7 }

test "w offers a peanut for the piece at the cursor, and again withdraws it" {
  var game = offered_for_the_twig()
  game.app.shows_support = each(false, true)
  screen = game.screen()
  expect screen.contains("Peanut offered for the underlined twig.") and screen.contains("3 peanuts")

  // It's still shown from the street, where w does nothing.
  expect game.press("pw").contains("Peanut offered")
  expect game.cells_where(style => style.underline) == game.cells_of(1)

  expect not game.press("pw").contains("Peanut offered") and game.screen().contains("3 peanuts")
  expect game.cells_where(style => style.underline).is_empty()
}

test "w says why it's refused, and leaves the offer as it was" {
  (cell, reason) = each(
    (Cell { column: 3, row: 3 }, "There's no piece here"),
    (peg, "There's no piece here"),
    (on_the_hanger, "That has nothing to weave."),
  )

  var game = offered_for_the_twig()
  _ = game.point_at(cell)
  expect game.press("w").contains(reason) and game.app.spring.offer == 1
}

test "in either view, a crow is seen to work at the piece, and then I'm told its new hold" {
  var game = offered_for_the_twig()
  game.app.shows_support = each(false, true)
  feathers = if game.app.shows_support { ink(140, 150, 180).color } else { crow_color }
  _ = game.wait_for("The hen is weaving the underlined twig.")
  for _ in 0..20 {
    expect game.screen().contains("is weaving") and game.screen().contains("3 peanuts")
    expect game
      .cells_where(style => style.color == feathers)
      .has(game.app.spring.crows[0].at.cell())
    _ = game.wait(1)
  }

  screen = game.screen()
  expect screen.contains("The hen wove a twig: hold 11.") and screen.contains("2 peanuts")
  expect screen.contains("A twig, woven around the red hanger, with a hold of 11.")
  expect not game.wait(35).contains("wove a twig")
}

fn offered_for_the_maroon_hanger() -> Game {
  var game = at_the_wall(1658, 18)
  screen = game.screen()
  expect screen.contains("nest 34") and screen.contains("Eggs 2")
  expect forecasts(screen, 19, "11 pieces and 2 eggs")
  expect previews(game.press("\t".repeat(4)), 14, 15, "8 pieces and no egg")
  expect game.press("w").contains("Peanut offered for the maroon hanger.")
  expect game.status().ends_with("with a hold of 14.") and game.screen().contains("3 peanuts")
  game
}

test "a peanut for the maroon hanger saves both eggs" {
  var game = offered_for_the_maroon_hanger()
  _ = game.press(" ")
  screen = game.wait_for("The hen wove the maroon hanger: hold 15.")
  expect screen.contains("Day 18/20") and screen.contains("2 peanuts")
  expect game.status() == "The maroon hanger, woven around a peg, with a hold of 15."
  expect listed_chain(screen).contains("the maroon hanger")
  expect listed_chain(screen).ends_with("└ woven around a peg")
  expect forecasts(screen, 19, "8 pieces") and not screen.contains("if woven")
  expect game.watch_until(20).contains("2 chicks have hatched")
  expect game.cells_where(style => style.reverse).is_empty()
}

test "the news of a weave stays whatever I press, until I make another offer" {
  woven = "The hen wove the maroon hanger: hold 15."
  var game = offered_for_the_maroon_hanger()
  _ = game.press(each(" ", "v "))
  _ = game.wait_for(woven)
  expect game.press(" w").contains("That has nothing to weave.") and game.row(15).starts_with(woven)
  for key in [left, "p", "p", "\t"] {
    _ = game.press(key)
    expect game.row(15).starts_with(woven)
  }

  _ = game.press("w")
  expect game.row(15).starts_with("Peanut offered for the blue hanger.")
  screen = game.press("w")
  expect game.row(15).contains("LAUNDRY") and game.row(15).contains("BAKERY")
  expect not screen.contains(woven) and not screen.contains("Peanut offered")
}

test "if I move the offer to the green hanger, only that is woven" {
  var game = offered_for_the_maroon_hanger()
  expect previews(game.press("\t".repeat(8)), 14, 15, "9 pieces and no egg")
  green = game.select("w ")
  expect game.screen().contains("Peanut offered for the green hanger.")
  expect game.watch_until(19).contains("2 peanuts") and game.woven_pieces() == Set.of([green])
  expect game.press("w").contains("That has nothing to weave.")
  expect game.app.spring.offer is none and game.watch_until(20).contains("2 peanuts")
}

test "if I withdraw the offer, I'm advised to weave, and the eggs fall as they would have" {
  var game = offered_for_the_maroon_hanger(), watched = opened(1658)
  _ = game.press("w p")
  expect game.app.messages.at(:status_row) is none and game.status().starts_with(weaving_advice)
  _ = game.watch_until(18, 119)
  expect game.status().starts_with(weaving_advice)

  expect game.watch_until(20).contains("3 peanuts") and game.woven_pieces().is_empty()
  expect game.app.spring.ending == :eggs_lost and game.app.spring.day() == 19
  expect game.screen() == watched.watch_until(20)
}

test "if I pull the peg while the crow is at work, I'm told what fell and that the offer lapsed" {
  var game = offered_for_the_twig()
  _ = game.wait_for("is weaving")
  _ = game.point_at(peg)
  screen = game.press(" \r\r")
  expect screen.contains("brings down 2 pieces") and screen.contains("Offer lapsed: a twig fell.")
  expect screen.contains("3 peanuts")
}

test "if I pull the peg after the weave, the peanut is gone" {
  var game = offered_for_the_twig()
  _ = game.wait_for("wove a twig")
  _ = game.point_at(peg)
  screen = game.press("\r\r")
  expect screen.contains("brings down 2 pieces") and not screen.contains("lapsed")
  expect screen.contains("2 peanuts")
}

test "a gust's news doesn't push out the lapse that it causes" {
  var game = offered_for_the_twig(before_a_hurricane(twig_on_a_hanger()))
  game.app.is_fast = each(false, true)
  expect game.wait_for("brings down 2 pieces").contains("Offer lapsed: a twig fell.")
}

test "an offer that still stands at the end of the spring isn't shown, or carried over" {
  var game = opened(3)
  _ = game.watch_until(19, 115)
  expect game.press("p\tw").contains("Peanut offered")
  screen = game.watch_until(20)
  expect not screen.contains("Peanut offered") and not screen.contains("if woven")
  expect game.cells_where(style => style.underline or style.reverse).is_empty()
  expect game.press(each("n", "r")).contains("3 peanuts") and game.app.spring.offer is none
}
