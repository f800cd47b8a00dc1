import random
import ./fixtures { bare_nest, bring, good_pegs, hanging_nest, peg, pose }
import ./season { before_a_hurricane, left_alone, stocked, with_pegs, with_woven }

const at_my_feet: List<(Kind, Int)> = [(:hanger, 40), (:twig, 40), (:string, 40)]

test "the ledger accounts for every piece, whichever crow has it" {
  var site = hanging_nest()
  for _ in 0..6 { _ = site.leave(:twig, 30) }
  site.pick_up(3, :hen)
  site.pick_up(4, :cock)
  expect ledger(before_a_hurricane(site)) == "Street 4+beaks 2+nest 3=9"
}

test "the cursor gives a piece's joint and its hold" {
  var site = bare_nest()
  bring(edit site, :twig, [pose(26, 39, 42, 39)])
  expect at_cursor(before_a_hurricane(site), Cell { column: 14, row: 9 }, 0)
    == "A twig, resting on the ledge, with a hold of 8."
}

test "the best hold that's shown among a crow's tries is the one that the piece ends up with" {
  var spring = with_pegs(each(0..6)), shown = ""
  _ = spring.leave(:hanger)
  spring.walk(20)
  while not spring.tick().any(event => event is :kept(_, _) | :dropped(_, _)) {
    shown = tries(spring).join("")
  }

  (_, some(found)) = shown.cut_text(" tries ") else panic("no try was shown")
  holds =
    found.words().map(word => if word == "✗" { 0 } else { word.to_int() else panic("not a hold") })
  expect holds.size == 5 and holds.max() == spring.site.pieces.hold(0)
}

test "the news of a gust counts the pieces that fell" {
  var spring = before_a_hurricane(hanging_nest()), said = List<Text>()
  while spring.ticks < 60 {
    said.append(spring.tick().filter_map(event => news(spring, event)))
  }

  expect said
    == ["A gust of force 28 brings down 3 pieces.", "A gust of force 29, and everything holds."]
}

test "the news of a pulled peg counts the pieces that fell" {
  var spring = before_a_hurricane(hanging_nest())
  events = spring.pull_peg(peg)
  expect events.filter_map(event => news(spring, event))
    == ["You pull the peg out, which brings down 3 pieces."]
}

fn advice(spring: Season) -> Text { advice_to_weave(spring) else other_advice(spring) }

// Returns the kinds whose keys are named in this advice.
fn kinds_asked_for(said: Str) -> List<Kind> {
  keys: List<(Kind, Str)> = [(:hanger, "h"), (:twig, "t"), (:string, "s")]
  keys.filter(((_, key)) => said.split_in(ascii_set(" ,.")).has(key)).map(((kind, _)) => kind)
}

test "the advice names only keys that would leave something, and only eggs that are there" {
  set_time_limit(120s)
  var asked_for = Set<Kind>(), has_promised_chicks = false
  for seed in 0..8 {
    // One kind stays in the bag, or none does. The pegs are pulled on day 14.
    piles = at_my_feet.filter(((kind, _)) => Int(kind) != seed % 4)
    var spring = stocked(seed, piles: piles, watch_from: 60)
    while spring.ending is none {
      if spring.ticks == 13 * season.ticks_per_day {
        for (column, row) in good_pegs { _ = spring.pull_peg(Cell { column, row }) }
      }

      said = advice(spring)
      for kind in kinds_asked_for(said) {
        expect spring.site.pieces.in_bag(kind) > 0
        asked_for.add(kind)
      }

      if said.contains("hatch") {
        expect not spring.clutch.lying.is_empty()
        has_promised_chicks = true
      }

      for _ in 0..10 { _ = spring.tick() }
    }
  }

  expect asked_for.has(:twig) and has_promised_chicks
}

test "crows that have used everything ask for just what's still in the bag" {
  var site = hanging_nest(), rng = random.new(0)
  for kind in Kind.all {
    is_used_up = each(false, true)
    while is_used_up and site.leave(kind, 30) {
      piece = site.pieces.all.size - 1
      while not site.pieces.is_built_in(piece) {
        site.pick_up(piece, :hen)
        site.keep_best(piece, instinct.positions_to_try(site, piece, edit rng), 30)
      }
    }
  }

  expect kinds_asked_for(advice(before_a_hurricane(site)))
    == Kind.all.filter(kind => site.pieces.in_bag(kind) > 0)
}

test "the news counts the eggs that fell too, and the verdict counts the chicks" {
  spring = Season(0)
  expect news(spring, :gusted(spring.gales[0].peak, 5, 2))
    == "A gust of force 8 brings down 5 pieces and 2 eggs!"
  expect news(spring, :unpegged(2, 1))
    == "You pull the peg out, which brings down 2 pieces and 1 egg!"
  expect verdict(:hatched(3)) == "The nest stood through the gales, and 3 chicks have hatched!"
}

test "the news of a piece that's kept gives its joint and its hold" {
  expect news(before_a_hurricane(hanging_nest()), :kept(:cock, 1))
    == "Her mate leaves the blue hanger hooked on the red hanger: hold 11."
}

test "the cursor counts the pieces on its own peg" {
  spare = Cell { column: 0, row: 0 }
  var spring = before_a_hurricane(hanging_nest())
  spring.fix_peg(spare)
  expect at_cursor(spring, peg, none) == "This peg holds 1 piece. Enter twice pulls it out."
  expect at_cursor(spring, spare, none) == "This peg holds 0 pieces. Enter pulls it out."
}

test "the top row gives the day, the force and the side of the next gale" {
  (day, at, warning) = each(
    (3, 0, "Gale on day 5: force 8"),
    (4, 0, "Gale tomorrow: force 8"),
    (5, 0, "GALE TODAY: force 8"),
    (6, 1, "Gale on day 9: force 11"),
  )

  spring = left_alone(Season(each(0..6)), (day - 1) * 120)
  side = if spring.gales[at].peak.from is :west { "west" } else { "east" }
  expect gale_warning(spring) == "{warning} from the {side}"
  expect calendar(spring) == "Day {day}/20   Cup 0/9   Eggs 0"
}

test "the news of a weave gives the new hold, and that of a lapse says why" {
  var spring = before_a_hurricane(hanging_nest())
  expect news(spring, :woven(:cock, 2, 10)) == "Her mate wove a twig: hold 10."
  expect news(spring, :lapsed(0)) == "Offer lapsed: nothing is left to weave."
  _ = spring.pull_peg(peg)
  expect news(spring, :lapsed(0)) == "Offer lapsed: the red hanger fell."
}

test "the advice points to weaving just when one weave would really save an egg" {
  set_time_limit(120s)
  var seen = Set<(Bool, Bool)>()
  for seed in 0..12 {
    var spring = stocked(seed, is_hard: true, piles: at_my_feet, watch_from: 60)
    for day in [9, 13, 16, 19] {
      while spring.day() < day - 1 and spring.ending is none { _ = spring.tick() }
      end = day * 120
      broken = left_alone(spring, end).clutch.broken
      can_save = spring.site.surroundings().bodies.any(((piece, _)) => {
        left_alone(with_woven(spring, piece), end).clutch.broken < broken
      })

      expect advice(spring).contains("Weaving") == can_save
      expect advice(spring).char_count() <= 78
      seen.add((broken > spring.clutch.broken, can_save))
    }
  }

  // These springs have eggs that are safe, eggs that can be saved and eggs that can't.
  expect seen.size == 3
}
