// The screen's layout. What the keys do, and what the screen then says, is tested in play/.
import random
import ./fixtures { good_pegs }
import ./instinct
import ./season { calm_with, with_pegs }
import ./shape { Kind }
import ./play/player { Game, paused }

test "the game is in the middle of a large terminal, and ignores keys in one that's too small" {
  var game = paused((100, 30))
  expect game.row(3).starts_with("Day 1/20") and game.row(26).starts_with("←→ walk")
  expect game.screen().lines()[4].starts_with(" ".repeat(10) + "▀█")

  game.session.resize((79, 24))
  expect game.screen().trim() == "The game is paused until the terminal is at least 80 by 24."
  _ = game.press("h")
  game.session.resize((80, 24))
  expect game.row(1).contains("PAUSED") and game.screen().contains("12 hangers")
}

test "any keys leave the screen whole" (choices: List<u8>) {
  var game = Game()
  _ = game.screen()
  for choice in choices.first_items(20) {
    events = game.session.active_events().filter(event => event != :key(:char('q'), :plain))
    game.session.send_event(events[choice % events.size])
    for _ in 0..choice / 16 { game.app.beat() }
    expect game.screen().lines().all(line => line.char_count() <= 80)
  }
}

test "whatever is said in a spring fits on its row" {
  set_time_limit(120s)
  seed: app.Seed = each(0..3)
  var app = App { seed, spring: with_pegs(seed) }, said = Set<Text>()
  while app.spring.ending is none {
    if app.beats % 25 == 0 { app.leave(Kind.all[app.beats / 25 % 3]) }
    if app.beats % 25 == 1 {
      app.step(if app.beats / 500 % 2 == 0 { -1 } else { 1 }, 0)
    }

    app.beat()
    said.add(status(app, none))
    if app.beats % 10 == 0 {
      cell = Cell { column: app.beats / 10 % 45, row: 6 }
      said.add(words.at_cursor(app.spring, cell, scene.draw(app.spring, 0).piece_at(cell)))
      said.add("{words.calendar(app.spring)} {words.gale_warning(app.spring)}")
      said.add("{words.bag(app.spring)} {words.ledger(app.spring)}")
    }
  }

  for line in said { expect line.char_count() <= 78 }
}

test "the keys fit after a hard spring with the longest seed" {
  var game = Game { ..Game(), app: App(999_999_999, is_hard: true) }
  expect game.watch_until(21).lines()[23]
    == " n next spring (hard)  r try this one again (seed 999999999)  v support  q quit"
}

test "all of the help fits, and it gives the keys" {
  var game = Game()
  screen = game.press("?")
  expect help.lines().all(line => screen.contains(line)) and screen.contains("─".repeat(73) + "╯")
  expect screen.contains("  {each("Tab", "w", "n", "r")}  ") and screen.contains("Shift-Tab")
}

test "the bag and the ledger fit on their row, wherever the pieces are" {
  var site = fixtures.build(0, good_pegs), game = Game()
  expect game.screen().contains(" 12 hangers, 18 twigs, 6 strings, 3 pegs, 3 peanuts ")
  game.app.spring = calm_with(site)
  expect game.screen().contains(" 0 hangers, 0 twigs, 0 strings, 0 pegs, 3 peanuts ")

  // The row is longest with ten pieces in the street, ten in the nest and ten twigs in the bag.
  site = fixtures.bare_nest()
  var rng = random.new(0)
  for piece in 0..20 {
    _ = site.leave(if piece < 8 { :twig } else if piece < 16 { :hanger } else { :string }, 30)
    while piece < 10 and not site.pieces.is_built_in(piece) {
      site.pick_up(piece, :hen)
      site.keep_best(piece, instinct.positions_to_try(site, piece, edit rng), 30)
    }
  }

  game.app.spring = calm_with(site)
  expect game.screen().lines()[22]
    == " 4 hangers, 10 twigs, 2 strings, 3 pegs, 3 peanuts Street 10+beaks 0+nest 10=20"
}
