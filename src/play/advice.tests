// The advice in the street, and what comes before it on the status row.
import ../words
import ./player { at_the_wall, left, opened, paused, right, weaving_advice }

test "the advice takes me through the first moves" {
  var game = paused()
  for (keys, advice) in [
    ("", "The ledge is too slippery by itself. Press p to fix pegs to the wall."),
    ("p", "Enter fixes a peg here. Hangers hook on pegs at the sides, close to the nest."),
    ("\rp", "Press h to leave a few hangers for a frame, and then step away."),
    ("h", "Step away, and a crow will come for it."),
    (left, "Step away, and a crow will come for it."),
    (left, "Step away, and a crow will come for it."),
    (left, "The hen lays on days 6 to 12, once 8 parts of the cup are built."),
  ] {
    _ = game.press(keys)
    expect game.status() == advice
  }
}

test "I'm told what keeps the crows from the piece at my feet" {
  var game = paused()
  for (arrow, steps, advice) in [
    (right, 5, "Crows can't see what's under the van. Kick it out with k."),
    (right, 10, "The cat is keeping the crows off. Walk up to it to shoo it away."),
    (left, 29, "Crows can't see what's under the awning. Kick it out with k."),
  ] {
    _ = game.press(arrow.repeat(steps) + "t")
    expect game.status() == advice
  }
}

test "I'm not told to leave twigs when I have none" {
  var game = opened(77)
  screen = game.watch_until(11)
  expect screen.contains("0 twigs") and screen.contains("The hen wants a twig under each egg")
  expect not screen.contains("with t")
}

test "I'm not told that the eggs will hatch while the last of them is falling" {
  var game = opened(77)
  expect game.watch_until(19, 90).contains("Eggs 0")
  expect not game.press(left).contains("The eggs hatch")
}

test "I'm not advised to weave while an offer stands, or with no peanut" {
  var game = at_the_wall(1658, 17)
  _ = game.press("p ")
  for _ in 0..3 {
    expect words.advice_to_weave(game.app.spring) is some(said) and said.starts_with(weaving_advice)
    spring = copy game.app.spring
    useless = spring.site.pieces.weavable()
      .first_where(piece => spring.preview(piece).forecast == spring.forecast())
    game.app.spring.toggle_offer(useless else panic("every weave would help"))
    expect words.advice_to_weave(game.app.spring) is none
    while game.app.spring.offer is not none { game.app.beat() }
  }

  expect game.screen().contains("0 peanuts") and game.app.spring.can_a_weave_save_an_egg()
  expect words.advice_to_weave(game.app.spring) is none
  expect game.press("p\tw").contains("You have no peanuts left.")
}

test "the crows' routine news doesn't hide that weaving could save an egg" {
  set_time_limit(120s)
  var game = opened(55, is_hard: true)
  _ = game.watch_until_tick(1954)
  expect game.status() == "Her mate leaves the red hanger resting on a peg: hold 13."
  for tick in 2026..2190 {
    _ = game.watch_until_tick(tick)
    expect game.status() == "{weaving_advice} Press p, then Tab to find the piece, and then w."
  }

  _ = game.watch_until_tick(2190)
  expect game.status() == "A gust of force 14 brings down 3 pieces."
}

test "the street's row has urgent news, or else advice to weave, routine news or other advice" {
  set_time_limit(120s)
  var shown = Set<(Bool, Bool, Bool)>()
  for seed in [55, 75, 77] {
    var game = opened(seed, is_hard: true)
    _ = game.watch_until(15)
    while game.app.spring.ending is none {
      app = game.app
      if app.beats % 5 == 0 {
        advice = words.advice_to_weave(app.spring) else words.other_advice(app.spring)
        news = app.messages.at(:status_row)?.text
        should_weave = advice.starts_with(weaving_advice)
        is_routine = news is some(text) and (text.contains(" leaves ") or text.contains("drops it"))
        expected = if should_weave and is_routine { advice } else { news else advice }
        expect game.status() == expected
        shown.add((should_weave, news is not none, is_routine))
      }

      game.app.beat()
    }
  }

  // Each kind of advice has met urgent news, routine news and none.
  expect shown.size == 6
}
