// How time passes, how a spring ends, and which spring comes next.
import ../app
import ../season { without }
import ./player { Game, opened }

test "a day is 12 seconds" {
  var game = Game()
  for _ in 0..240 {
    expect game.screen().contains("Day 1/20")
    game.session.advance(50ms)
  }

  expect game.screen().contains("Day 2/20")
}

test "f runs time four times as fast" {
  var game = Game((120, 40))
  _ = game.wait(5)
  _ = game.press("f")
  expect game.wait(5).contains("FAST") and game.app.spring.ticks == 25
}

test "time stops for a pause, the help and a terminal that's too small" {
  var game = Game(each((80, 24), (79, 24), (80, 23), (1, 1)))
  if game.screen().contains("Day 1") { _ = game.press(each(" ", "?")) }
  _ = game.wait(5)
  expect game.app.spring.ticks == 0
  _ = game.press("q")
  expect game.session.has_quit()
}

test "the top row says that the spring is over, however it ended" {
  (seed, day, ending): (app.Seed, Int, season.Ending) =
    each((109, 13, :no_eggs), (77, 19, :eggs_lost), (3, 20, :hatched(4)))
  var game = opened(seed)
  _ = game.watch_until(21)
  expect game.app.spring.day() == day and game.app.spring.ending == ending
  expect game.top_row().ends_with("The spring is over")
  expect not game.top_row().lower_ascii().contains("gale")
}

test "a gale is announced just while time can still bring it, whenever the spring ends" {
  set_time_limit(120s)
  (seed, last_day) = (each(0..3), each(4, 9, 10, 12, 13, 15, 16, 19, 20))
  var game = opened(seed)
  game.app.shows_support = seed != 0
  while game.app.spring.ending is none {
    expect game.top_row().lower_ascii().contains("gale") and not game.top_row().contains("spring")

    // The whole nest comes down on its last day.
    if game.app.spring.day() == last_day {
      for piece in 0..36 { game.app.spring = without(game.app.spring, piece) }
    }

    _ = game.watch_until(game.app.spring.day() + 1)
  }

  // Only the verdict speaks of gales now, and of those that are past.
  expect game.top_row().ends_with("The spring is over")
  expect not game.screen().lower_ascii().replace("stood through the gales", "").contains("gale")
}

test "only a spring that's over can be started again" {
  var game = Game()
  expect game.press("hnr").contains("11 hangers")
  while game.app.spring.ending is none { game.app.beat() }
  expect game.press("h").contains("given up") and game.screen().contains("11 hangers")
  (key, seed) = each(("r", 0), ("n", 1))
  expect game.press(key).contains("Day 1/20") and game.app.seed == seed
}

test "n starts a hard spring after a win, and says so, and otherwise the kind is kept" {
  (seed, is_hard, is_next_hard): (app.Seed, Bool, Bool) =
    each((12, true, true), (12, false, true), (6, false, false))
  var game = opened(seed, is_hard)
  expect game.watch_until(21).contains("n next spring (hard)") == is_next_hard

  (key, new_seed, is_now_hard) = each(("r", seed, is_hard), ("n", seed + 1, is_next_hard))
  expect game.press(key).contains("Day 1/20") and game.app.seed == new_seed
  expect game.top_row().contains("Hard") == is_now_hard
  expect game.top_row().contains(if is_now_hard { "force 9" } else { "force 8" })
}

test "seed 0 comes after the last seed" {
  var game = Game { ..Game(), app: app.App(999_999_999) }
  expect game.watch_until(21).contains("Day 13/20")
  _ = game.press("n")
  _ = game.watch_until(21)
  expect game.row(23) == "n next spring  r try this one again (seed 0)  v support  q quit"
}

test "a spring that I win by watching is lost when it's hard" {
  var ordinary = opened(12), hard = opened(12, is_hard: true)
  expect not ordinary.top_row().contains("Hard") and ordinary.top_row().contains("day 5: force 8")
  expect hard.top_row().contains("Hard") and hard.top_row().contains("Gale on day 5: force 9")

  _ = hard.watch_until(17)
  expect hard.top_row().contains("Hard  ") and hard.top_row().contains("day 19: force 16")
  expect hard.top_row().char_count() == 79

  _ = ordinary.watch_until(21)
  _ = hard.watch_until(21)
  expect ordinary.app.spring.ending == :hatched(4)
  expect hard.app.spring.ending == :eggs_lost and hard.app.spring.day() <= 19
}
