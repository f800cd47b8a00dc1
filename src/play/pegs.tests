// Fixing and pulling pegs, and the warning for one that holds a piece.
import random
import ../app { App }
import ../crow
import ../fixtures { peg, twig_on_a_hanger }
import ../season { before_a_hurricane, calm_with, left_alone, with_crows }
import ../support { Cell }
import ./player { Game, at_the_wall, down, left, opened, paused, right, up }

test "a peg can be fixed and pulled, but not in the nest" {
  var game = Game()
  expect game.press("\r").contains("3 pegs")
  expect game.press("p\r").contains("2 pegs") and game.screen().contains("[◉]")
  expect game.press("\r").contains("3 pegs") and game.screen().contains("nothing falls")
  expect game.press(left.repeat(8) + "\r").contains("can't put anything in their nest")
  expect game.app.spring.site.pegs.is_empty()
}

test "the cursor says why a peg can't go there, and so does Enter" {
  var game = paused()
  _ = game.press("p")
  refusals: List<(Text, Str)> = [
    ("\r{right}".repeat(3), "You have no pegs left, but you can pull one out."),
    (down.repeat(5) + left.repeat(22), "There's something there already."),
  ]

  for (keys, reason) in refusals {
    expect game.press(keys).contains("0 pegs") and game.status() == reason
    expect game.press("\r").contains("0 pegs") and game.status() == reason
  }
}

test "a peg that holds nothing comes out at once" {
  var game = opened(4)
  expect game.press("p").contains("This peg holds 0 pieces. Enter pulls it out.")
  expect game.press("\r").contains("1 peg,")
}

const peg_warning = "This peg holds 5 pieces, and may not go back. Enter again pulls it out."

// The cursor is on the last peg that I fixed, and I've pressed Enter once.
fn warned_of_a_peg() -> Game {
  var game = at_the_wall(4, 14)
  expect game.status() == "This peg holds 5 pieces. Enter twice pulls it out."
  expect game.press("\r").contains("0 pegs") and game.status() == peg_warning
  game
}

test "a stray Enter on a peg that holds pieces only warns me, and four chicks still hatch" {
  var game = warned_of_a_peg()
  expect game.press(left + right + "\r").contains("0 pegs") and game.status() == peg_warning
  _ = game.press("p ")
  expect game.watch_until(20).contains("4 chicks have hatched")
}

test "Enter again pulls the peg out" {
  var game = warned_of_a_peg()
  expect game.press(each("", left + right + "\r") + "\r").contains("1 peg,")
  expect game.status() == "You pull the peg out, and nothing falls."
}

test "the warning lasts for 3.5 seconds of play, and then Enter only warns me again" {
  var game = warned_of_a_peg()
  _ = game.wait(50)
  _ = game.press(" ")
  (beats, is_shown) = each((34, true), (35, false))
  expect game.wait(beats).contains("may not go back") == is_shown
  expect game.press("\r").contains(if is_shown { "1 peg," } else { "may not go back" })
}

test "a gust's news ends the warning, but a crow's adding to the peg doesn't" {
  var game = Game()
  game.app.spring = left_alone(before_a_hurricane(twig_on_a_hanger()), 29)
  _ = game.point_at(peg)
  expect game.press("\r").contains("This peg holds 1 piece, and may not go back.")
  expect not game.wait(1).contains("may not go back")
  expect game.app.messages.at(:status_row)?.kind == :urgent

  var site = fixtures.bare_nest()
  site.fix_peg(peg)
  fixtures.bring(edit site, :hanger, [fixtures.hooked_hanger])
  _ = site.leave(:hanger, 20)
  site.pick_up(1, :hen)
  hen = crow.Crow { ..crow.Crow(:hen), errand: :trying([fixtures.pose(70, 25, 66, 34)], 4) }
  game.app.spring = with_crows(calm_with(site), [hen, crow.Crow(:cock)])
  expect game.press("\r").contains("2 pegs") and game.wait(1).contains("holds 1 piece, and may not")
  expect game.app.spring.site.pieces.on_peg(peg) == 2 and game.press("\r").contains("3 pegs")
}

fn Game.is_loaded(self, cell: Cell) -> Bool {
  @app.spring.site.pieces.joints.any(joint => joint.holder == :peg(cell))
}

// Returns the arrows that take the cursor to this cell.
fn Game.arrows_to(self, cell: Cell) -> Text {
  (east, south) = (cell.column - @app.cursor.column, cell.row - @app.cursor.row)
  (if east < 0 { left } else { right }).repeat(east.abs())
    + (if south < 0 { up } else { down }).repeat(south.abs())
}

test "whatever I press, a peg that holds a piece comes out just at an Enter under its warning" {
  set_time_limit(120s)
  var start = at_the_wall(4, each(2, 5, 13)), rng = random.new(0)
  var has_pulled = false, has_lost_warning = false
  others = [left, up, "p", "pp", "\t", "w", "h", "k", "v", "f", " ", "?", "?\r", "n", "r"]
  for _ in 0..40 {
    var game = Game { ..Game(), app: App { ..start.app, is_paused: false } }
    pegs = copy game.app.spring.site.pegs
    _ = game.press(game.arrows_to(pegs[rng.below(3)]))
    for _ in 0..12 {
      (cursor, loaded) = (game.app.cursor, pegs.filter(cell => game.is_loaded(cell)))
      is_warned = game.status().contains("may not go back") and not game.app.shows_help
      is_enter = rng.below(3) == 0
      if is_enter {
        _ = game.press("\r")
      } else if rng.chance(0.5) {
        _ = game.press(others[rng.below(others.size)])
      } else {
        for _ in 0..rng.below(40) { game.app.beat() }
      }

      for cell in loaded {
        is_pulled = not game.app.spring.site.pegs.has(cell)
        expect is_pulled == (is_enter and is_warned and cell == cursor)
        if is_pulled { has_pulled = true }
      }

      if is_warned and not is_enter and not game.status().contains("may not go back") {
        has_lost_warning = true
      }
    }
  }

  expect has_pulled and has_lost_warning
}
