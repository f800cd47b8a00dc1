// Which hanger the support view says is holding up the eggs.
import ./player { Game, forecasts, hanger_warning, listed_chain, opened }

test "v shows the support view, and hides it again" {
  var game = Game()
  expect game.press("v").contains("key hanger") and not game.press("v").contains("key hanger")
}

test "a hanger that's under every egg is named before one that could be spared" {
  var game = opened(66)
  screen = game.watch_until(13)
  expect screen.contains("nest 28") and screen.contains("Eggs 4")
  expect screen.contains("The gold hanger,") and screen.contains("Only looser chains back it up.")
  expect listed_chain(screen).contains("the gold hanger") and forecasts(screen, 13, "1 piece")
}

test "a hanger is named though a chain of twigs and string is just as tight" {
  var game = opened(70)
  screen = game.watch_until(13)
  expect screen.contains("nest 32") and screen.contains("Eggs 2")
  expect screen.contains("The blue hanger,") and screen.contains("Other chains would do as well.")
  expect listed_chain(screen).contains("the blue hanger")
}

test "a hanger that's only in looser chains isn't named" {
  var game = opened(3)
  screen = game.watch_until(13)
  expect screen.contains("nest 32") and screen.contains("Eggs 4")
  expect screen.contains("No hanger is taking the weight")
}

test "of three hangers that matter as much, the one that I left first is named" {
  var game = opened(75)
  screen = game.watch_until(19)
  expect screen.contains("The blue hanger,") and screen.contains("Other chains would do as well.")
  expect screen.contains(hanger_warning)
}
