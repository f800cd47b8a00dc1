// What the tests in this folder share: ways to start a game, press its keys, let time pass and read
// its screen. A Session runs the view with no terminal.
import colors { ColorSupport }
import extra/term_ui as ui
import extra/tui { Frame, Style }
import ../app { App }
import ../fixtures { twig_on_a_hanger }
import ../readback { glyphs }
import ../season { Season, calm_with, ticks_per_day }
import ../support { Cell }
import ../view

pub const left = "\x1b[D"
pub const right = "\x1b[C"
pub const down = "\x1b[B"
pub const up = "\x1b[A"
pub const back_tab = "\x1b[Z"

pub data Game { app: App, session: ui.Session }

pub fn Game.new(size: (Int, Int) = (80, 24)) -> Game {
  Game { app: App(0), session: ui.Session.new(size) }
}

// Seed 0, paused before any time has passed.
pub fn paused(size: (Int, Int) = (80, 24)) -> Game {
  var game = Game(size)
  _ = game.press(" ")
  game
}

// Fixes three pegs and leaves the whole bag before any time has passed, and opens the support view.
pub fn opened(seed: app.Seed, is_hard: Bool = false) -> Game {
  var game = Game { ..Game(), app: App(seed, is_hard) }
  _ = game.press(" p\r" + left.repeat(26) + "\r" + right.repeat(19) + down.repeat(6) + "\rp")
  _ = game.press(left.repeat(5) + "h".repeat(12) + "t".repeat(18) + "s".repeat(6))
  _ = game.press(right.repeat(8) + " v")
  game
}

// After the opening, this watches until a day begins, pauses and goes to the wall.
pub fn at_the_wall(seed: app.Seed, day: Int, is_hard: Bool = false) -> Game {
  var game = opened(seed, is_hard)
  _ = game.watch_until(day)
  _ = game.press(" p")
  game
}

// After the opening, this watches until a tick, and offers a peanut for the first piece in Tab's
// order.
pub fn offered_at(seed: app.Seed, tick: Int) -> Game {
  var game = opened(seed)
  _ = game.watch_until_tick(tick)
  _ = game.press(" p\tw ")
  game
}

const on_the_twig = Cell { column: 42, row: 3 }

// A peanut has been offered for a twig that rests on a hanger.
pub fn offered_for_the_twig(take spring: Season = calm_with(twig_on_a_hanger())) -> Game {
  var game = Game()
  game.app.spring = spring
  _ = game.point_at(on_the_twig)
  _ = game.press("w")
  game
}

pub fn Game.press(edit self, keys: Str) -> Text {
  _ = @screen()
  @session.send_keys(keys)
  @screen()
}

// Presses Tab or Shift-Tab, and returns the piece that's then selected.
pub fn Game.select(edit self, key: Str) -> Size {
  _ = @press(key)
  @app.selected else panic("nothing is selected")
}

// Returns what the status row says with the cursor on this cell.
pub fn Game.point_at(edit self, cell: Cell) -> Text {
  (@app.is_at_wall, @app.cursor) = (true, cell)
  @app.messages.clear_status_row()
  @status()
}

pub fn Game.wait(edit self, beats: Int) -> Text {
  for _ in 0..beats {
    _ = @screen()
    @session.advance(100ms)
  }

  @screen()
}

pub fn Game.wait_for(edit self, text: Str) -> Text {
  for _ in 0..ticks_per_day {
    if not @screen().contains(text) { @app.beat() }
  }

  expect @screen().contains(text)
  @screen()
}

// Lets time pass until this tick or the end of the spring, and draws only the last screen.
pub fn Game.watch_until_tick(edit self, tick: Int) -> Text {
  while @app.spring.ticks < tick and @app.spring.ending is none { @app.beat() }
  @screen()
}

// The same, until this many ticks into a day. A gale's gusts strike after 30, 60 and 90.
pub fn Game.watch_until(edit self, day: Int, ticks: Int = 0) -> Text {
  @watch_until_tick((day - 1) * ticks_per_day + ticks)
}

pub fn Game.frame(edit self, palette: ColorSupport = :true_color) -> Frame {
  edit state = @app
  @session.render((edit provider) => with ui.View = edit provider {
    view.show(edit state, palette)
  })
}

pub fn Game.screen(edit self) -> Text { @frame().text() }

pub fn Game.top_row(edit self) -> Text { @screen().lines()[0] }

pub fn Game.row(edit self, row: Int) -> Text { @screen().lines()[row].trim() }

pub fn Game.status(edit self) -> Text { @row(21) }

// Returns the cells of the scene whose style passes this test.
pub fn Game.cells_where(edit self, is_wanted: fn(Style) -> Bool) -> Set<Cell> {
  found = glyphs(@frame()).filter(each => is_wanted(each.style))
  Set.of(found.map(each => Cell { ..each.cell, row: each.cell.row - 1 }))
}

pub fn Game.cells_of(self, piece: Size) -> Set<Cell> {
  Set.of(@app.spring.site.pieces.body(piece).dots.map(dot => dot.cell()))
}

pub fn Game.woven_pieces(self) -> Set<Size> {
  woven = @app.spring.site.pieces.joints.filter(joint => joint.grip is :woven)
  Set.of(woven.map(joint => joint.piece))
}

pub fn forecasts(screen: Str, day: Int, losses: Str) -> Bool {
  screen.contains("By the end of day {day}'s gale,") and screen.contains(" {losses} would fall.")
}

pub fn previews(screen: Str, now: Int, woven: Int, losses: Str) -> Bool {
  screen.contains(" Hold {now}, or {woven} if woven, and then {losses} would fall.")
}

// Returns the lines of the chain that the support view lists.
pub fn listed_chain(screen: Str) -> Text {
  screen.lines().filter(line => line.contains("An egg ") or line.contains(" └ ")).join("\n")
}

pub const hanger_warning = "This hanger would fall!"
pub const weaving_advice = "Weaving could save an egg."
