// What the support view says would fall.
import ../support_view { expect_a_true_forecast }
import ./player { Game, forecasts, hanger_warning, opened }

// What's at risk is in italics, and the top two rows have the calendar and the legend.
fn Game.marks_a_risk(edit self) -> Bool {
  @frame().runs()[2..].any(runs => runs.any(run => run.style.italic))
}

test "the forecast counts all that's still to fall in a gale" {
  var game = opened(77)
  screen = game.watch_until(19)
  expect screen.contains("nest 31") and screen.contains("Eggs 3")
  expect forecasts(screen, 19, "13 pieces and 3 eggs") and game.marks_a_risk()
  expect screen.contains("The blue hanger,") and screen.contains(hanger_warning)

  expect game.watch_until(19, 30).contains("nest 28")
  expect forecasts(game.watch_until(19, each(30, 59)), 19, "10 pieces and 3 eggs")
  expect game.watch_until(19, 60).contains("nest 23")
  expect game.watch_until(19, 90).contains("nest 18") and game.screen().contains("Eggs 0")
}

test "the forecast doesn't warn of a hanger or eggs that would stay" {
  var game = opened(42)
  screen = game.watch_until(19)
  expect screen.contains("nest 30") and forecasts(screen, 19, "9 pieces")
  expect screen.contains("The red hanger,") and not screen.contains(hanger_warning)
}

test "the forecast gives its counts as well as a warning for the hanger" {
  var game = opened(75)
  screen = game.watch_until(19)
  expect forecasts(screen, 19, "12 pieces and 4 eggs")
  expect screen.contains("The blue hanger,") and screen.contains(hanger_warning)
}

test "the forecast moves on to the next gale once the last gust has struck" {
  var game = opened(0)
  expect forecasts(game.watch_until(13), 13, "Nothing") and not game.marks_a_risk()
  screen = game.watch_until(13, 90)
  expect forecasts(screen, 16, "2 pieces") and game.marks_a_risk()
  expect screen.contains("GALE TODAY: force 13")
}

test "there's no forecast after the last gust of the spring" {
  var game = opened(42)
  screen = game.watch_until(19, 90)
  expect not game.marks_a_risk() and not screen.contains("'s gale")
  expect screen.contains("GALE TODAY: force 15")
}

const needs_an_egg = "Spring ends first if no egg comes."

test "I'm warned of day 13's gale before the hen has laid" {
  var game = opened(105)
  screen = game.watch_until(11)
  expect screen.contains("nest 23") and screen.contains("Eggs 0")
  expect forecasts(screen, 13, "3 pieces") and screen.contains(needs_an_egg)
  at_risk = game.app.spring.forecast()?.pieces
  expect game.marks_a_risk()
  expect_a_true_forecast(game.app.spring)

  expect game.watch_until(11, 41).contains("Eggs 0") and game.screen().contains(needs_an_egg)
  laid = game.watch_until(11, 42)
  expect laid.contains("Eggs 1") and forecasts(laid, 13, "3 pieces")
  expect not laid.contains("Spring ends") and not laid.contains("Spring would end")
  expect game.app.spring.forecast()?.pieces == at_risk and game.marks_a_risk()
  expect_a_true_forecast(game.app.spring)
}

test "the forecast goes on past the loss of my only egg, while another can be laid" {
  var game = opened(90)
  screen = game.watch_until(11)
  expect screen.contains("nest 25") and screen.contains("Eggs 1")
  expect forecasts(screen, 13, "3 pieces and 1 egg") and screen.contains(needs_an_egg)
}

test "the forecast stops where the spring would, once no more eggs can be laid" {
  var game = opened(149)
  screen = game.watch_until(19)
  expect screen.contains("Spring would end by day 19's gale.") and not screen.contains(needs_an_egg)
  expect screen.contains(" 1 piece and 3 eggs would fall.")
}

test "a spring plays out the same whether or not the forecast is watched" {
  var watched = opened(77), unwatched = opened(77)
  _ = unwatched.press("v")
  for day in 1..=20 {
    _ = watched.watch_until(day)
    _ = unwatched.watch_until(day)
    (seen, unseen) = (watched.app.spring, unwatched.app.spring)
    expect seen.site.pieces.all == unseen.site.pieces.all and seen.clutch == unseen.clutch
    expect seen.ticks == unseen.ticks
      and seen.crows == unseen.crows
      and seen.street == unseen.street
  }
}
